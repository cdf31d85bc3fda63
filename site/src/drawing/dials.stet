// The plotting compasses. A needle is an arrow, so its north end can be told without going by
// color.
import gpu
import graphics { RenderPass }
import shading { Quad, Rgb, Rgba, Vec2, gray, rgb, smoothstep, vec2 }
import ../compasses
import ../snapshot { Dial, Snapshot }
import ./bench
import ./camera { Camera }
import ./magnets { north_red }
import ./shapes

const radius: F32 = compasses.radius
const rim: F32 = 1.1
const brass = rgb(0.42, 0.25, 0.05)
const steel = gray(0.03)

pub fn draw(edit pass: RenderPass, camera: Camera, snapshot: Snapshot) {
  if snapshot.sight is some(at) { draw_sight(edit pass, camera, at.to_f32()) }
  pass.draw_quads(
    gpu.Buffer.of(snapshot.dials),
    :alpha,
    dial => camera.place(Quad.square(dial.at, radius + 5)),
    (pixel, dial) => color_of(dial, camera.under(pixel) - dial.at, camera),
  )
}

// An empty ring shows where the next compass would go, which the keys have no other way to show.
fn draw_sight(edit pass: RenderPass, camera: Camera, at: Vec2) {
  pass.draw_quads(
    gpu.Buffer.of([at]),
    :alpha,
    middle => camera.place(Quad.square(middle, radius + 2)),
    (pixel, middle) => {
      outside = ((camera.under(pixel) - middle).length() - radius + 1).abs() - 0.4
      bench.paper_white.mix(brass, camera.coverage(outside))
        .with_alpha(camera.coverage(outside - 0.6))
    },
  )
}

fn color_of(dial: Dial, offset: Vec2, camera: Camera) -> Rgba {
  outside = offset.length() - radius
  face = if dial.has_direction {
    live_face(dial, offset, camera)
  } else {
    dead_face(offset, camera)
  }

  sheen = 1 - offset.dot(camera.shadow()) / radius * 0.6
  color = (brass * sheen).mix(face, camera.coverage(outside + rim))

  coverage = camera.coverage(outside)
  shadow = smoothstep(2, -2, (offset - camera.shadow() * 1.8).length() - radius) * 0.6
  (color * coverage).with_alpha(max(coverage, shadow))
}

fn live_face(dial: Dial, offset: Vec2, camera: Camera) -> Rgb {
  local = shapes.unrotate(offset, dial.north)
  tail = shapes.to_segment(local, vec2(-5.6, 0), vec2(1, 0)) - 0.65
  head = shapes.to_arrowhead(local - vec2(6.6, 0), 6.4, 2.9)
  gray(0.97).mix(steel, camera.coverage(tail)).mix(north_red * 0.8, camera.coverage(head))
}

// With no direction to show, the face is gray, and has only the needle's pivot.
fn dead_face(offset: Vec2, camera: Camera) -> Rgb {
  gray(0.36).mix(steel, camera.coverage((offset.length() - 1.8).abs() - 0.45))
}
