// The pencil on a print. It has an edge of bare paper, so that it can be read among the filings and
// over ink of its own color.
import gpu
import graphics { RenderPass }
import shading { Quad, Rgb, Vec2, Vec4, smoothstep, vec2 }
import ../physics/magnet { Magnet }
import ../strokes { Letter, Outline, Stroke, Strokes, letters_of }
import ./bench
import ./camera { Camera }
import ./shapes

const line_radius: F32 = 0.55
const edge_width: F32 = 1.1
const arrow_half_width: F32 = 2.3
const letter_half_height: F32 = 4

const corner_sides = [vec2(-1, -1), vec2(1, -1), vec2(-1, 1), vec2(-1, 1), vec2(1, -1), vec2(1, 1)]

// It's kept on the GPU, so that a print on the shelf costs the CPU nothing. On the bench, the
// letters depend on where the magnets lie.
pub type Tracing {
  strokes: gpu.Buffer<Stroke>,
  letters: gpu.Buffer<Letter>,
  outlines: List<Outline>,
}

pub fn Tracing.new(strokes: Strokes) -> Tracing {
  Tracing {
    strokes: gpu.Buffer.of(strokes.all),
    letters: gpu.Buffer.of(letters_of(strokes.outlines, [])),
    outlines: strokes.outlines,
  }
}

// All the edges go down first, so that none of them breaks a line. On the shelf they'd be too thin
// to see.
pub fn draw(edit pass: RenderPass, camera: Camera, tracing: Tracing, magnets: [Magnet]) {
  if camera.pixel < edge_width {
    draw_strokes(edit pass, camera, tracing.strokes, edge_width, (_, at, outside) => {
      (bench.lit_paper(at), edge_at(outside))
    })
  }

  draw_strokes(edit pass, camera, tracing.strokes, camera.pixel, (stroke, _, outside) => {
    (stroke.color, camera.coverage(outside))
  })

  if magnets.is_empty() {
    draw_letters(edit pass, camera, tracing.letters)
  } else {
    draw_letters(edit pass, camera, gpu.Buffer.of(letters_of(tracing.outlines, magnets)))
  }
}

// Covers each stroke, and a margin round it. `paint` is given a stroke, a place, and how far the
// place is outside the stroke. It returns a color and an opacity.
fn draw_strokes(
  edit pass: RenderPass,
  camera: Camera,
  strokes: gpu.Buffer<Stroke>,
  margin: F32,
  paint: fn(Stroke, Vec2, F32) -> (Rgb, F32),
) {
  pass.draw(
    :triangles,
    strokes.size * 6,
    1,
    :alpha,
    (number, _) => corner_of(strokes.items(), number, margin, camera),
    (_, corner, _) => {
      Corner { at, stroke } = corner
      (color, opacity) = paint(stroke, at, distance_to(stroke, at, camera))
      color.with_alpha(opacity * on_paper(at, camera))
    },
  )
}

fn draw_letters(edit pass: RenderPass, camera: Camera, letters: gpu.Buffer<Letter>) {
  pass.draw_quads(
    letters,
    :alpha,
    letter => camera.place(Quad.square(letter.at, letter_half_height * 2)),
    (pixel, letter) => {
      at = camera.under(pixel)
      outside = distance_to_letter(letter, at, camera)
      color = bench.lit_paper(at).mix(letter.color, camera.coverage(outside))
      color.with_alpha(edge_at(outside - 0.6) * on_paper(at, camera))
    },
  )
}

// A line is never thinner than a pixel, so that it still shows on the shelf.
fn radius_for(camera: Camera) -> F32 { max(line_radius, camera.pixel * 0.6) }

data Corner { at: Vec2, stroke: Stroke }

// Each stroke is covered by two triangles. They all make one shape, which a GPU that's drawn in
// software gets through several times faster than it does a quad for each.
fn corner_of(strokes: [Stroke], number: Size, margin: F32, camera: Camera) -> (Vec4, Corner) {
  stroke = strokes[number / 6]
  radius = if stroke.is_arrowhead { arrow_half_width + margin * 1.6 } else { radius_for(camera) }
  quad = Quad.stroke(stroke.from, stroke.to, radius + margin)
  side = corner_sides[number % 6]
  at = quad.center + quad.across * side.x + quad.down * side.y
  (camera.frame().project((at - camera.center).rotate(camera.turn)), Corner { at, stroke })
}

fn distance_to(stroke: Stroke, at: Vec2, camera: Camera) -> F32 {
  if not stroke.is_arrowhead {
    return shapes.to_segment(at, stroke.from, stroke.to) - radius_for(camera)
  }

  along = stroke.to - stroke.from
  local = shapes.unrotate(at - stroke.to, along / along.length())
  shapes.to_arrowhead(local, along.length(), arrow_half_width) - 0.2
}

// Letters stay upright when the bench is turned, since an N on its side would be a Z.
fn distance_to_letter(letter: Letter, at: Vec2, camera: Camera) -> F32 {
  local = (at - letter.at).rotate(camera.turn) / letter_half_height
  to_spine = if letter.is_north { shapes.to_letter_n(local) } else { shapes.to_letter_s(local) }
  to_spine * letter_half_height - radius_for(camera) * 1.15
}

fn edge_at(outside: F32) -> F32 { smoothstep(edge_width, edge_width - 0.5, outside) }

fn on_paper(at: Vec2, camera: Camera) -> F32 { camera.coverage(bench.outside_paper(at)) }
