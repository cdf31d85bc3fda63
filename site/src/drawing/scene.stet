// Draws a lesson, from the bench upward.
import browser
import gpu
import graphics { Frame }
import shading { black }
import ../engine { Engine }
import ../snapshot { Snapshot }
import ./bench
import ./camera { Camera }
import ./gallery
import ./magnets
import ./prints { Plate }
import ./props
import ./slivers

// What stays on the GPU from frame to frame. It can all be made again from the lesson.
pub type Scene { sheet: Plate, hung: List<Plate> = [] }

// The plate has seven pixels for each millimeter of paper.
pub fn Scene.new() -> Scene { Scene { sheet: Plate(1960, 1400) } }

pub fn Scene.catch_up(edit self, snapshot: Snapshot, source: Engine) {
  @sheet.catch_up(snapshot.sheet, source)
  while @hung.size < snapshot.hung.size { @hung.push(Plate(560, 400)) }
  for index, edit plate in @hung { plate.catch_up(snapshot.hung[index], source) }
}

pub fn Scene.draw(self, snapshot: Snapshot, camera: Camera, canvas: HTMLCanvasElement) {
  Frame(canvas).render_to_screen(black, (edit pass) => {
    pass.camera = camera.frame()
    bench.draw_wood(edit pass, camera)
    bench.draw_paper(edit pass, camera)
    magnets.draw(edit pass, camera, snapshot.magnets)
    prints.draw(edit pass, camera, @sheet)
    bench.draw_taps(edit pass, camera, snapshot.taps)
    slivers.draw(edit pass, camera, gpu.Buffer.of(snapshot.slivers))
    gallery.draw(edit pass, camera, @hung, snapshot.arrival)
    props.draw(edit pass, camera, snapshot)
  })
}
