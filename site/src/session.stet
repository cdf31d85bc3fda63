// Runs a lesson on the page's canvas, a frame at a time.
import browser
import graphics
import widgets/toasts
import ./classroom { Command }
import ./device
import ./downloads
import ./drawing/camera { Camera }
import ./drawing/scene { Scene }
import ./engine { Engine }
import ./inbox
import ./physics/motion { step_seconds }
import ./refusals { Refusal }
import ./rules/paper { Vector, vector }
import ./status { Status }

pub var status = Status {}
var camera = Camera.fitting(1, 1)
var wants_fresh_start = false

// Leaving would lose the prints on the bench and the shelf, and any picture that's still owed.
pub live has_prints_to_lose = @status.has_prints or @status.owed_count > inbox.download_count

// A picture that has been asked for is downloaded before its print is thrown away.
live is_starting_over =
  @wants_fresh_start and not inbox.asks_for_picture and @status.owed_count == 0

// While there's no GPU, nobody can see what they're doing, so they can only let go or save.
pub fn send(command: Command) {
  if device.has_gpu == true or command is :lift(_) | :leave | :save { inbox.add(command) }
}

pub fn start_over() { @wants_fresh_start = true }

// The place on the bench that's under a pointer.
pub fn place_of(event: PointerEvent) -> Vector {
  uv = vector(event.x / max(event.width, 1.0), event.y / max(event.height, 1.0))
  @camera.under_pointer(uv.to_f32()).to_f64()
}

// The direction on the bench that looks like this one on the screen.
pub fn direction_of(on_screen: Vector) -> Vector { @camera.to_bench(on_screen.to_f32()).to_f64() }

// The lesson outlives the GPU, so nobody's prints are lost with it.
pub fn run(canvas: HTMLCanvasElement) {
  var running =
    engine.start(has_teacher: not Window.matches_media("(prefers-reduced-motion: reduce)"))
  loop {
    await until device.has_gpu == true
    if @is_starting_over {
      @wants_fresh_start = false
      running = engine.start_bare()
    }

    await play(edit running, canvas)
  }
}

fn play(edit running: Engine, canvas: HTMLCanvasElement) {
  lost_before = device.gpus_lost
  var scene = Scene(), unspent = step_seconds / 4.0
  var last_frame = await Window.next_frame()
  loop {
    now = await Window.next_frame()
    if device.gpus_lost != lost_before or @is_starting_over { return }

    // Steps are all the same length. A slow computer gets slow motion, and not ever longer frames.
    unspent = min(unspent + (now - last_frame) / 1000.0, 2.25 * step_seconds)
    last_frame = now
    steps = (unspent / step_seconds).to_int_clamped()
    unspent -= F64(steps) * step_seconds
    show_frame(edit running, edit scene, steps, canvas)
  }
}

fn show_frame(edit running: Engine, edit scene: Scene, steps: Int, canvas: HTMLCanvasElement) {
  snapshot = inbox.advance(edit running, steps)
  if @status != snapshot.status { @status = snapshot.status }
  if snapshot.refusal is some(refusal) { explain(refusal) }
  graphics.resize_to_display(canvas)
  fitted = Camera.fitting(F32(canvas.width), F32(canvas.height), snapshot.shelf_share)
  if @camera != fitted { @camera = fitted }
  scene.catch_up(snapshot, running)
  scene.draw(snapshot, @camera, canvas)
  if not downloads.download.running and scene.next_picture(snapshot, running) is some(picture) {
    downloads.download(picture)
  }
}

// Each notice takes the place of the last, so that a key that's held down doesn't pile them up.
action explain(refusal: Refusal) {
  restart if running

  _ = await toasts.show_with_button(refusal.words, "OK", duration: 5s)
}
