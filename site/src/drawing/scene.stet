// Draws a lesson, from the bench upward.
import browser
import gpu
import graphics { Frame, RenderPass, Texture }
import shading { black, vec2 }
import ../engine { Engine }
import ../snapshot { PictureSummary, Sliver, Snapshot }
import ./bench
import ./camera { Camera, paper_size }
import ./dials
import ./gallery
import ./lens
import ./magnets
import ./prints { Plate }
import ./props
import ./slivers

// What stays on the GPU from frame to frame. It can all be made again from the lesson. `owed` is
// the plate for the next picture.
pub type Scene { sheet: Plate, hung: List<Plate> = [], owed: Plate? = none }

pub fn Scene.new() -> Scene { Scene { sheet: full_plate() } }

// It has seven pixels for each millimeter of paper.
fn full_plate() -> Plate { Plate(1960, 1400) }

pub fn Scene.catch_up(edit self, snapshot: Snapshot, source: Engine) {
  @catch_up_owed(snapshot, source)
  @sheet.catch_up(snapshot.sheet, source)

  // A print keeps its plate when the row closes up, so that it needn't be drawn again.
  var plates = replace(edit @hung, [])
  for print in snapshot.hung {
    found = plates.find_where(plate => plate.is_of(print))
    var plate = if found is some(index) { plates.remove(index) } else { Plate(560, 400) }
    plate.catch_up(print, source)
    @hung.push(plate)
  }
}

// A print that goes home takes its plate along from the bench, if it's still there, and one that's
// saved takes a copy.
fn Scene.catch_up_owed(edit self, snapshot: Snapshot, source: Engine) {
  PictureSummary { print, origin } = snapshot.next_picture else {
    @owed = none
    return
  }

  if @sheet.is_of(print) { @owed = replace(edit @sheet, full_plate()) }
  if origin is :saved(original) and @owed?.is_of(print) != true {
    @owed = @sheet.copied_for(print, original)
  }

  var plate = @owed.take() else full_plate()
  plate.catch_up(print, source)
  @owed = plate
}

pub fn Scene.draw(self, snapshot: Snapshot, camera: Camera, canvas: HTMLCanvasElement) {
  var frame = Frame(canvas), magnified: Texture? = none
  if snapshot.lens is some(glass) {
    (size, close) = (lens.picture_size(camera), lens.camera_for(glass, camera))
    magnified = frame.render_to_texture(size, size, black.opaque(), (edit pass) => {
      @draw_sheet(edit pass, close, snapshot)
      prints.draw_pencil(edit pass, close, @sheet, snapshot.magnets)
      lens.draw_close_ups(edit pass, close, glass)
    })
  }

  frame.render_to_screen(black, (edit pass) => {
    @draw_sheet(edit pass, camera, snapshot)
    slivers.draw(edit pass, camera, gpu.Buffer.of(snapshot.slivers))
    prints.draw_pencil(edit pass, camera, @sheet, snapshot.magnets)
    magnets.draw_letters(edit pass, camera, snapshot.magnets)
    dials.draw(edit pass, camera, snapshot)
    gallery.draw(edit pass, camera, @hung, snapshot.arrival)
    props.draw(edit pass, camera, snapshot)
    if snapshot.lens is some(glass) and magnified is some(picture) {
      lens.draw_glass(edit pass, camera, glass, picture)
    }
  })
}

// The next picture, if one is owed and its print has all been drawn. A thick print takes
// several frames to draw again, and till then it lacks its top layers.
pub fn Scene.next_picture(self, snapshot: Snapshot, source: Engine) -> Texture? {
  plate = try @owed
  if not plate.has_all_of(try snapshot.next_picture?.print) { return none }
  picture_of(plate, engine.next_picture_slivers(source))
}

// A picture to keep, of a sheet without the bench, the magnets or the compasses.
fn picture_of(plate: Plate, loose: [Sliver]) -> Texture {
  (width, height) = (plate.texture.width, plate.texture.height)
  camera = Camera {
    center: paper_size / 2,
    size: paper_size,
    pixel: paper_size.x / F32(width),
    turn: vec2(1, 0),
  }

  graphics.create_texture_by_drawing(width, height, bench.paper_white.opaque(), (edit pass) => {
    pass.camera = camera.frame()
    bench.draw_paper(edit pass, camera)
    prints.draw(edit pass, camera, plate)
    slivers.draw(edit pass, camera, gpu.Buffer.of(loose))
    prints.draw_pencil(edit pass, camera, plate, [])
  })
}

// Draws all that lies under the loose filings.
fn Scene.draw_sheet(self, edit pass: RenderPass, camera: Camera, snapshot: Snapshot) {
  pass.camera = camera.frame()
  bench.draw_wood(edit pass, camera)
  bench.draw_paper(edit pass, camera)
  magnets.draw(edit pass, camera, snapshot.magnets)
  prints.draw(edit pass, camera, @sheet)
  bench.draw_taps(edit pass, camera, snapshot.taps)
}
