// The wooden bench, and the sheet of paper that lies on it.
import gpu
import graphics { RenderPass }
import shading { Quad, Rgb, Vec2, exp, floor, fract, gray, noise, rgb, sin, smoothstep, vec2 }
import ../physics/surface { Tap, ring_speed }
import ./camera { Camera, paper_size }
import ./shapes

pub const paper_white = rgb(0.93, 0.89, 0.8)
const dark_wood = rgb(0.035, 0.017, 0.009)
const light_wood = rgb(0.14, 0.068, 0.03)
const plank_width: F32 = 86

pub fn draw_wood(edit pass: RenderPass, camera: Camera) {
  pass.fill(pixel => {
    at = camera.under(pixel)
    if outside_paper(at) < -1 { return dark_wood }
    shade = smoothstep(6, -3, outside_paper(at - camera.shadow() * 2.5))
    wood(at) * (lamplight(at) * (1 - shade * 0.8))
  })
}

pub fn draw_paper(edit pass: RenderPass, camera: Camera) {
  pass.draw_quads(
    gpu.Buffer.of([Quad.rectangle(paper_size / 2, paper_size + 2, 0)]),
    :alpha,
    sheet => camera.place(sheet),
    (pixel, _) => {
      at = camera.under(pixel)
      (paper_white * (lamplight(at) * tooth(at))).with_alpha(camera.coverage(outside_paper(at)))
    },
  )
}

data Ring { at: Vec2, radius: F32 }

// A tap flexes the paper in a ring, whose slopes catch the light and fall into shade.
pub fn draw_taps(edit pass: RenderPass, camera: Camera, taps: [Tap]) {
  pass.draw_quads(
    gpu.Buffer.of(taps.map(tap => Ring { at: tap.at.to_f32(), radius: F32(tap.age * ring_speed) })),
    :multiply,
    _ => camera.place(Quad.rectangle(paper_size / 2, paper_size, 0)),
    (pixel, ring) => {
      behind = max(ring.radius - (camera.under(pixel) - ring.at).length(), 0)
      fading = exp(-behind / 34) * smoothstep(380, 0, ring.radius)
      gray(1 - sin(behind * 0.13).powi(2) * fading * 0.24).opaque()
    },
  )
}

// How far a place is beyond the paper's edge. It's negative on the paper.
pub fn outside_paper(at: Vec2) -> F32 { shapes.to_box(at - paper_size / 2, paper_size / 2, 0) }

// The color of bare paper, leaving out its tooth.
pub fn lit_paper(at: Vec2) -> Rgb { paper_white * (lamplight(at) * 0.99) }

// A pool of light, which is brightest near the middle of the paper.
fn lamplight(at: Vec2) -> F32 { 1.03 / (1 + (at - vec2(125, 90)).length_squared() / 170_000) }

// The small bumps and cloudy patches in the paper, as a brightness near 1.
fn tooth(at: Vec2) -> F32 {
  0.955 + noise(at.rotate(vec2(1.9, 1.1))) * 0.05 + noise(at.rotate(vec2(0.2, 0.13))) * 0.016
}

fn wood(at: Vec2) -> Rgb {
  across = (at.y + 30) / plank_width
  along = at.x + floor(across) * 371
  rings = sin(at.y * 0.9 + noise(vec2(along * 0.008, at.y * 0.035)) * 22) * 0.5 + 0.5
  pores = noise(vec2(along * 0.07, at.y * 2.1))
  seam = smoothstep(0.5, 0.492, (fract(across) - 0.5).abs())
  dark_wood.mix(light_wood, 0.15 + rings * 0.3 + pores * 0.45) * (0.35 + seam * 0.65)
}
