// The loose filings: dark slivers.
import gpu
import graphics { Fragment, RenderPass }
import shading { Quad, Rgba, Vec2, fract, rgb, saturate }
import ../lesson { Lesson }
import ./camera { Camera }
import ./shapes

const iron = rgb(0.012, 0.012, 0.016)

pub data Sliver { at: Vec2, heading: Vec2, half_length: F32, grain: F32 }

pub fn of(lesson: Lesson) -> gpu.Buffer<Sliver> {
  gpu.Buffer.of(lesson.stock.loose.map(filing => Sliver {
    at: filing.at.to_f32(),
    heading: filing.heading.to_f32(),
    half_length: F32(filing.half_length()),
    grain: F32(filing.grain),
  }))
}

pub fn draw(edit pass: RenderPass, camera: Camera, slivers: gpu.Buffer<Sliver>) {
  pass.draw_quads(
    slivers,
    :alpha,
    sliver => camera.place(sliver.quad(camera)),
    (pixel, sliver) => sliver.color_at(pixel, camera),
  )
}

fn Sliver.quad(self, camera: Camera) -> Quad {
  Quad {
    center: @at,
    across: @heading * (@half_length + 0.2 + camera.pixel),
    down: @heading.perpendicular() * (0.3 + camera.pixel),
  }
}

fn Sliver.color_at(self, pixel: Fragment, camera: Camera) -> Rgba {
  offset = camera.under(pixel) - @at
  along = offset.dot(@heading) / @half_length
  radius = (0.17 + fract(@grain * 37) * 0.11) * (1 - saturate(along * along) * 0.45)
  outside = shapes.to_segment(offset, @heading * -@half_length, @heading * @half_length) - radius
  iron.with_alpha(camera.coverage(outside))
}
