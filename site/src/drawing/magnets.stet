// The magnets. They're sharp where they stick out on the bench, and show softly through the paper.
import gpu
import graphics { RenderPass }
import shading { Quad, Rgb, Rgba, Vec2, rgb, smoothstep, vec2, white }
import ../physics/magnet { Magnet, Shape }
import ../rules/paper
import ./bench
import ./camera { Camera }
import ./shapes

pub const north_red = rgb(0.72, 0.04, 0.03)
pub const south_blue = rgb(0.03, 0.17, 0.62)

data Body { shape: Shape, at: Vec2, facing: Vec2 }

fn Body.of(magnet: Magnet) -> Body {
  Body {
    shape: magnet.shape,
    at: magnet.at.to_f32(),
    facing: paper.direction(magnet.angle).to_f32(),
  }
}

fn Body.quad(self) -> Quad {
  Quad { center: @at, across: @facing * 50, down: @facing.perpendicular() * 42 }
}

pub fn draw(edit pass: RenderPass, camera: Camera, magnets: [Magnet]) {
  pass.draw_quads(
    gpu.Buffer.of(magnets.map(Body.of)),
    :alpha,
    body => camera.place(body.quad()),
    (pixel, body) => {
      at = camera.under(pixel)
      covered = camera.coverage(bench.outside_paper(at))
      body.in_the_open(at, camera).mix(body.through_paper(at, camera), covered)
    },
  )
}

// Draws the letters that are under the paper again, over the ink and iron that would bury them.
// Each is pale with a dark rim, so that it can be read on anything, and by anyone who can't go by
// color.
pub fn draw_letters(edit pass: RenderPass, camera: Camera, magnets: [Magnet]) {
  pass.draw_quads(
    gpu.Buffer.of(magnets.map(Body.of)),
    :alpha,
    body => camera.place(body.quad()),
    (pixel, body) => {
      at = camera.under(pixel)
      outside = body.to_letters(at, camera)
      color = (body.paint(at, 1) * 0.3).mix(bench.paper_white, camera.coverage(outside))
      color.with_alpha(smoothstep(3, 1, outside) * camera.coverage(bench.outside_paper(at)))
    },
  )
}

fn Body.in_the_open(self, at: Vec2, camera: Camera) -> Rgba {
  outside = @distance_to(at)
  bevel = (@distance_to(at - camera.shadow()) - outside) * smoothstep(-1.6, -0.4, outside)
  paper_shadow = smoothstep(4, -2, bench.outside_paper(at - camera.shadow()))
  lettered = @paint(at, camera.pixel).mix(white, camera.coverage(@to_letters(at, camera)))
  lit = lettered * ((0.8 + bevel * 0.5) * (1 - paper_shadow * 0.7))

  coverage = camera.coverage(outside)
  shadow = smoothstep(4, -2, @distance_to(at - camera.shadow() * 3)) * 0.75
  (lit * coverage).with_alpha(max(coverage, shadow))
}

fn Body.through_paper(self, at: Vec2, camera: Camera) -> Rgba {
  outside = @distance_to(at)
  ghost = smoothstep(0.9, -0.9, outside) * 0.4 + smoothstep(7, -4, outside) * 0.12
  @paint(at, 1).with_alpha(ghost * (1 - smoothstep(0.4, -0.4, @to_letters(at, camera)) * 0.9))
}

fn Body.to_local(self, at: Vec2) -> Vec2 { shapes.unrotate(at - @at, @facing) }

fn Body.distance_to(self, at: Vec2) -> F32 { @shape.outline(@to_local(at)) }

// The north half is red and the south half is blue. They meet over twice the distance `blur`.
fn Body.paint(self, at: Vec2, blur: F32) -> Rgb {
  northward = if @shape == :bar { @to_local(at).x } else { -@to_local(at).y }
  south_blue.mix(north_red, smoothstep(-blur, blur, northward))
}

// The letters stand back from the poles, so as not to hide the tufts, and always stay upright.
fn Body.to_letters(self, at: Vec2, camera: Camera) -> F32 {
  (north, south) = if @shape == :bar {
    (vec2(14, 0), vec2(-14, 0))
  } else {
    (vec2(-3, -24), vec2(-3, 24))
  }

  half_height: F32 = 5
  from_north = (at - @at - north.rotate(@facing)).rotate(camera.turn) / half_height
  from_south = (at - @at - south.rotate(@facing)).rotate(camera.turn) / half_height
  min(shapes.to_letter_n(from_north), shapes.to_letter_s(from_south)) * half_height - 0.9
}
