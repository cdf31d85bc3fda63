// Runs a lesson on the page's canvas.
import browser
import gpu
import graphics
import ./drawing/scene
import ./engine
import ./physics/motion { step_seconds }

pub var has_gpu: Bool? = none
var wants_tap = false

// A browser may take its GPU away, as after a long sleep, and then have none for a while.
task find_gpu {
  loop {
    @has_gpu = await gpu.start()
    if @has_gpu == true {
      await gpu.lost()
      @has_gpu = none
    }

    await sleep(2s)
  }
}

pub fn tap() { @wants_tap = true }

pub fn run(canvas: HTMLCanvasElement) {
  var lesson = engine.start(), unspent = step_seconds / 4.0
  var last_frame = await Window.next_frame()
  loop {
    now = await Window.next_frame()

    // Steps are all the same length. A slow computer gets slow motion, and not ever longer frames.
    unspent = min(unspent + (now - last_frame) / 1000.0, 2.25 * step_seconds)
    last_frame = now
    if @has_gpu != true { continue }
    if replace(edit @wants_tap, false) { engine.tap(edit lesson) }
    steps = (unspent / step_seconds).to_int_clamped()
    unspent -= F64(steps) * step_seconds

    graphics.resize_to_display(canvas)
    scene.draw(engine.advance(edit lesson, steps), canvas)
  }
}
