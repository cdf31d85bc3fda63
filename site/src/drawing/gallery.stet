// The finished prints. The newest one shrinks from the bench to its place on the shelf.
import gpu
import graphics { RenderPass, Texture }
import shading { Quad, mix, random, smoothstep }
import ../rules/paper
import ../shelf
import ./bench
import ./camera { Camera, paper_size }
import ./prints { Plate }

// Each print's quad is this much larger than the print, to leave room for its shadow.
const with_shadow: F32 = 1.25

// `arrival` is how far the newest print has got, from 0 to 1.
pub fn draw(edit pass: RenderPass, camera: Camera, plates: [Plate], arrival: F32) {
  for index, plate in plates {
    progress = if index == plates.size - 1 { arrival } else { 1 }
    middle = paper.center.mix(shelf.place_of(index, plates.size), progress).to_f32()
    scale = mix(1, shelf.scale, progress)
    askew = (random(index) - 0.5) * 0.09 * progress
    draw_one(
      edit pass,
      camera,
      plate.texture,
      Quad.rectangle(middle, paper_size * (scale * with_shadow), askew),
    )

    small = camera.onto(middle, scale, askew)
    pass.camera = small.frame()
    prints.draw_pencil(edit pass, small, plate, [])
    pass.camera = camera.frame()
  }
}

fn draw_one(edit pass: RenderPass, camera: Camera, texture: Texture, quad: Quad) {
  pass.draw_quads(
    gpu.Buffer.of([quad]),
    :alpha,
    sheet => camera.place(sheet),
    (pixel, sheet) => {
      uv = (pixel.uv - 0.5) * with_shadow + 0.5
      root = pixel.sample(texture, uv).rgb()
      shrinkage = sheet.across.length() * 2 / (paper_size.x * with_shadow)
      coverage = camera.coverage(bench.outside_paper(uv * paper_size) * shrinkage)
      shadow = smoothstep(16, -8, bench.outside_paper(uv * paper_size - camera.shadow() * 9))
      (bench.paper_white * root * root * (coverage * 0.9)).with_alpha(max(coverage, shadow * 0.8))
    },
  )
}
