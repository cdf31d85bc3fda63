// A magnifying glass. Under it, each filing's poles are colored and each link has a bead of gold.
import gpu
import graphics { RenderPass, Texture }
import shading { Quad, Rgb, Rgba, Vec2, rgb, saturate, smoothstep, vec2 }
import ../snapshot { CloseUp, Lens, lens_field }
import ./camera { Camera }
import ./magnets { north_red, south_blue }
import ./shapes
import ./slivers

const radius: F32 = 44
const rim: F32 = 2.4
const brass = rgb(0.62, 0.4, 0.1)
const gold = rgb(1, 0.62, 0.03)

// The size, in pixels, of the picture that's seen through the glass.
pub fn picture_size(outer: Camera) -> Int { (radius * 2 / outer.pixel).to_int_clamped(1, 2048) }

pub fn camera_for(lens: Lens, outer: Camera) -> Camera {
  size = vec2(lens_field, lens_field) * 2
  Camera {
    center: lens.at.to_f32(),
    size,
    pixel: size.x / F32(picture_size(outer)),
    turn: outer.turn,
  }
}

pub fn draw_close_ups(edit pass: RenderPass, camera: Camera, lens: Lens) {
  slivers.draw(edit pass, camera, gpu.Buffer.of(lens.close_ups.map(one => one.sliver)))
  pass.draw_quads(
    gpu.Buffer.of(lens.close_ups),
    :alpha,
    one => camera.place(Quad.square(one.sliver.middle(), 1.6)),
    (pixel, one) => pole_color(one, camera.under(pixel), camera),
  )

  beads = lens.close_ups
    .filter(one => one.is_linked)
    .map(one => one.sliver.middle() + one.sliver.to_tip())
  pass.draw_quads(
    gpu.Buffer.of(beads),
    :alpha,
    at => camera.place(Quad.square(at, 0.4)),
    (pixel, at) => {
      distance = (camera.under(pixel) - at).length()
      (gold * (1.1 - distance * distance * 14)).with_alpha(camera.coverage(distance - 0.21))
    },
  )
}

// The more a filing is magnetized, the farther the colors reach from its tips toward its middle.
fn pole_color(one: CloseUp, at: Vec2, camera: Camera) -> Rgba {
  along = (at - one.sliver.middle()).dot(one.sliver.to_tip()) / one.sliver.to_tip().length_squared()
  strength = smoothstep(0, 0.35, saturate(along.abs()) + one.magnetism * 0.95 - 1)
  color = if along > 0 { north_red } else { south_blue }
  color.with_alpha(strength * camera.coverage(slivers.distance_to(one.sliver, at)))
}

pub fn draw_glass(edit pass: RenderPass, camera: Camera, lens: Lens, picture: Texture) {
  pass.draw_quads(
    gpu.Buffer.of([lens.at.to_f32()]),
    :alpha,
    middle => camera.place(Quad.square(middle, radius * 2)),
    (pixel, middle) => {
      offset = (camera.under(pixel) - middle).rotate(camera.turn)
      edge = offset.length_squared() / (radius * radius)
      seen = pixel.sample(picture, offset * ((0.46 + edge * 0.04) / radius) + 0.5).rgb()
      color = frame_color(offset).mix(
        seen * (1.04 - saturate(edge).powi(8) * 0.4),
        camera.coverage(offset.length() - radius),
      )
      coverage = camera.coverage(outline(offset))
      (color * coverage).with_alpha(
        max(coverage, smoothstep(5, -4, outline(offset - vec2(4, 6))) * 0.55)
      )
    },
  )
}

fn outline(offset: Vec2) -> F32 {
  min(offset.length() - radius - rim, shapes.to_segment(offset, vec2(30, 30), vec2(66, 66)) - 3.6)
}

// The rim is brass, and the handle is dark wood.
fn frame_color(offset: Vec2) -> Rgb {
  beyond = offset.length() - radius
  if beyond < rim + 0.5 {
    sheen = (offset.x + offset.y) / radius * (0.5 - beyond / rim)
    return brass * (0.75 + sheen * 0.8)
  }

  material = if beyond < 9 { brass } else { rgb(0.09, 0.025, 0.012) }
  material * (0.4 + smoothstep(4, 0, (offset.x - offset.y - 1.5).abs()))
}
