// The loose filings: dark slivers.
import gpu
import graphics { Fragment, RenderPass }
import shading { Quad, Rgba, Vec2, fract, rgb, saturate }
import ../snapshot { Sliver }
import ./camera { Camera }
import ./shapes

const iron = rgb(0.012, 0.012, 0.016)

pub fn draw(edit pass: RenderPass, camera: Camera, slivers: gpu.Buffer<Sliver>) {
  pass.draw_quads(
    slivers,
    :alpha,
    sliver => camera.place(quad_around(sliver, camera)),
    (pixel, sliver) => color_of(sliver, pixel, camera),
  )
}

fn quad_around(sliver: Sliver, camera: Camera) -> Quad {
  Quad.stroke(
    sliver.middle() - sliver.to_tip(),
    sliver.middle() + sliver.to_tip(),
    0.3 + camera.pixel,
  )
}

fn color_of(sliver: Sliver, pixel: Fragment, camera: Camera) -> Rgba {
  (offset, tip) = (camera.under(pixel) - sliver.middle(), sliver.to_tip())
  along = offset.dot(tip) / tip.length_squared()
  radius = (0.17 + fract(sliver.grain * 37) * 0.11) * (1 - saturate(along * along) * 0.45)
  iron.with_alpha(camera.coverage(shapes.to_segment(offset, tip * -1, tip) - radius))
}
