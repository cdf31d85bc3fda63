// Runs a lesson on the page's canvas.
import browser
import gpu
import graphics
import widgets/toasts
import ./classroom { Command }
import ./drawing/camera { Camera }
import ./drawing/scene { Scene }
import ./engine { Engine }
import ./inbox
import ./physics/motion { step_seconds }
import ./refusals { Refusal }
import ./rules/paper { Vector, vector }
import ./status { Status }

pub var has_gpu: Bool? = none
pub var status = Status {}
var camera = Camera.fitting(1, 1)

// A hidden tab has no frames, so a GPU may go and another come between one frame and the next.
var gpus_lost = 0

var wants_fresh_start = false

// Leaving would lose the prints on the bench and the shelf, and any picture that's still owed.
pub live has_prints_to_lose = @status.has_prints or @status.owed_count > inbox.download_count

// A picture that has been asked for is downloaded before its print is thrown away.
live is_starting_over =
  @wants_fresh_start and not inbox.asks_for_picture and @status.owed_count == 0

// A browser may take its GPU away, as after a long sleep, and then have none for a while.
task find_gpu {
  loop {
    @has_gpu = await gpu.start()
    if @has_gpu == true {
      await gpu.lost()

      // The picture is still owed, so the next GPU makes it afresh.
      deliver.stop()
      @has_gpu = none
      @gpus_lost += 1
    }

    await sleep(2s)
  }
}

// While there's no GPU, nobody can see what they're doing, so they can only let go or save.
pub fn send(command: Command) {
  if @has_gpu == true or command is :lift(_) | :leave | :save { inbox.add(command) }
}

pub fn start_over() { @wants_fresh_start = true }

// The place on the bench that's under a pointer.
pub fn place_of(event: PointerEvent) -> Vector {
  uv = vector(event.x / max(event.width, 1.0), event.y / max(event.height, 1.0))
  @camera.under_pointer(uv.to_f32()).to_f64()
}

// The direction on the bench that looks like this one on the screen.
pub fn direction_of(on_screen: Vector) -> Vector { @camera.to_bench(on_screen.to_f32()).to_f64() }

// The lesson outlives the GPU, so nobody's prints are lost with it.
pub fn run(canvas: HTMLCanvasElement) {
  var running =
    engine.start(has_teacher: not Window.matches_media("(prefers-reduced-motion: reduce)"))
  loop {
    await until @has_gpu == true
    if @is_starting_over {
      @wants_fresh_start = false
      running = engine.start_bare()
    }

    await play(edit running, canvas)
  }
}

fn play(edit running: Engine, canvas: HTMLCanvasElement) {
  lost_before = @gpus_lost
  var scene = Scene(), unspent = step_seconds / 4.0
  var last_frame = await Window.next_frame()
  loop {
    now = await Window.next_frame()
    if @gpus_lost != lost_before or @is_starting_over { return }

    // Steps are all the same length. A slow computer gets slow motion, and not ever longer frames.
    unspent = min(unspent + (now - last_frame) / 1000.0, 2.25 * step_seconds)
    last_frame = now
    steps = (unspent / step_seconds).to_int_clamped()
    unspent -= F64(steps) * step_seconds
    show_frame(edit running, edit scene, steps, canvas)
  }
}

fn show_frame(edit running: Engine, edit scene: Scene, steps: Int, canvas: HTMLCanvasElement) {
  snapshot = inbox.advance(edit running, steps)
  if @status != snapshot.status { @status = snapshot.status }
  if snapshot.refusal is some(refusal) { explain(refusal) }
  graphics.resize_to_display(canvas)
  fitted = Camera.fitting(F32(canvas.width), F32(canvas.height), snapshot.shelf_share)
  if @camera != fitted { @camera = fitted }
  scene.catch_up(snapshot, running)
  scene.draw(snapshot, @camera, canvas)
  if not deliver.running and scene.next_picture(snapshot, running) is some(picture) {
    deliver(picture)
  }
}

// Each notice takes the place of the last, so that a key that's held down doesn't pile them up.
action explain(refusal: Refusal) {
  restart if running

  _ = await toasts.show_with_button(refusal.words, "OK", duration: 5s)
}

// Nothing waits between the download and the note of it, so no picture is made twice.
action deliver(picture: graphics.Texture) {
  skip if running

  file = await file_of(picture) else return
  Files.download(file)
  inbox.note_download()
}

fn file_of(picture: graphics.Texture) -> File? {
  bytes = Uint8ClampedArray(Uint32Array(await picture.read()).buffer)
  canvas = OffscreenCanvas(picture.width, picture.height)
  pen = try canvas.get_context("2d")
  pen.put_image_data(ImageData(bytes, picture.width), 0, 0)
  File([await canvas.convert_to_blob()], "filings-on-paper.png")
}
