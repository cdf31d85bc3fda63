// Runs a lesson on the page's canvas.
import browser
import gpu
import graphics
import ./drawing/scene
import ./lesson { Lesson }

pub var has_gpu: Bool? = none

// A browser may take its GPU away, as after a long sleep, and then have none for a while.
task find_gpu {
  loop {
    @has_gpu = await gpu.start()
    if @has_gpu == true {
      await gpu.lost()
      @has_gpu = none
    }

    await sleep(2s)
  }
}

pub fn run(canvas: HTMLCanvasElement) {
  lesson = Lesson()
  loop {
    _ = await Window.next_frame()
    if @has_gpu != true { continue }
    graphics.resize_to_display(canvas)
    scene.draw(lesson, canvas)
  }
}
