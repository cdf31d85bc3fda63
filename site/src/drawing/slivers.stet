// The loose filings: crooked slivers that glint, stand on end over a pole, and hop at a tap.
import gpu
import graphics { RenderPass }
import shading { Quad, Rgba, Vec2, fract, rgb, saturate, sin, smoothstep, vec2 }
import ../snapshot { Sliver }
import ./camera { Camera }
import ./shapes

const iron = rgb(0.006, 0.006, 0.009)
const rust = rgb(0.045, 0.024, 0.014)
const shine = rgb(0.2, 0.22, 0.26)

pub fn draw(edit pass: RenderPass, camera: Camera, slivers: gpu.Buffer<Sliver>) {
  pass.draw_quads(
    slivers,
    :alpha,
    sliver => camera.place(quad_around(sliver, 0.5 + camera.pixel + height_of(sliver) * 1.4)),
    (pixel, sliver) => color_of(sliver, camera.under(pixel), camera),
  )
}

fn quad_around(sliver: Sliver, margin: F32) -> Quad {
  Quad.stroke(sliver.middle() - sliver.to_tip(), sliver.middle() + sliver.to_tip(), margin)
}

fn height_of(sliver: Sliver) -> F32 { 0.25 + sliver.height }

fn color_of(sliver: Sliver, at: Vec2, camera: Camera) -> Rgba {
  outside = distance_to(sliver, at)
  coverage = camera.coverage(outside)
  blur = camera.pixel + height_of(sliver) * 0.35
  shadow = smoothstep(blur, -blur, distance_to(sliver, at - camera.shadow() * height_of(sliver)))

  // If a small step toward the lamp leads out of the sliver, this side of it faces the lamp.
  facing = saturate((distance_to(sliver, at - camera.shadow() * 0.1) - outside) * 10)
  facet = saturate(sin(sliver.grain * 900 + sliver.tip_x * 5 + sliver.height * 4)).powi(3)
  metal = iron.mix(rust, fract(sliver.grain * 71).powi(3)) + shine * (facing * (0.15 + facet))

  // Thin dark lines look paler than they are, so a partly covered pixel gets more than its share.
  opacity = coverage * (2 - coverage)
  (metal * opacity).with_alpha(max(opacity, shadow * 0.4))
}

// How far a place is outside a sliver. Each one tapers to its tips, and has a kink of its own.
pub fn distance_to(sliver: Sliver, at: Vec2) -> F32 {
  half_length = sliver.to_tip().length()
  local = shapes.unrotate(at - sliver.middle(), sliver.to_tip() / half_length)
  along = saturate(local.x.abs() / half_length)
  kink = (fract(sliver.grain * 113) - 0.5) * 0.42 * (1 - along)
  radius = (0.1 + fract(sliver.grain * 37).powi(2) * 0.17) * (1 - along * along * 0.7)
  vec2(max(local.x.abs() - half_length, 0), local.y - kink).length() - radius
}
