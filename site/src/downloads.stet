// Turns a picture that the GPU has drawn into a file, and downloads it.
import browser
import graphics { Texture }
import ./inbox

// Nothing waits between the download and the note of it, so no picture is made twice.
pub action download(picture: Texture) {
  skip if running

  file = await file_of(picture) else return
  Files.download(file)
  inbox.note_download()
}

fn file_of(picture: Texture) -> File? {
  bytes = Uint8ClampedArray(Uint32Array(await picture.read()).buffer)
  canvas = OffscreenCanvas(picture.width, picture.height)
  pen = try canvas.get_context("2d")
  pen.put_image_data(ImageData(bytes, picture.width), 0, 0)
  File([await canvas.convert_to_blob()], "filings-on-paper.png")
}
