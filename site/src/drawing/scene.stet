// Draws a lesson, from the bench upward.
import browser
import gpu
import graphics { Frame }
import shading { black }
import ../snapshot { Snapshot }
import ./bench
import ./camera { Camera }
import ./magnets
import ./props
import ./slivers

pub fn draw(snapshot: Snapshot, camera: Camera, canvas: HTMLCanvasElement) {
  frame = Frame(canvas)
  frame.render_to_screen(black, (edit pass) => {
    pass.camera = camera.frame()
    bench.draw_wood(edit pass, camera)
    bench.draw_paper(edit pass, camera)
    magnets.draw(edit pass, camera, snapshot.magnets)
    bench.draw_taps(edit pass, camera, snapshot.taps)
    slivers.draw(edit pass, camera, gpu.Buffer.of(snapshot.slivers))
    props.draw(edit pass, camera, snapshot)
  })
}
