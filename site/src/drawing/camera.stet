// Which part of the bench a picture shows. In a tall window the bench is turned a quarter, so that
// the paper still fills it.
import graphics { Fragment }
import shading { Camera2d, Quad, Vec2, direction, smoothstep, vec2 }
import ../rules/paper
import ../shelf
import ./shapes

pub const paper_size = vec2(paper.width, paper.height)
const margin: F32 = 11

// `size` is the picture's, in millimeters, and `pixel` is that of one of its pixels. `turn` is the
// direction in the picture of the paper's x axis.
pub data Camera { center: Vec2, size: Vec2, pixel: F32, turn: Vec2 }

// Fits the paper, and some share of the shelf below it, in a picture of this many pixels.
pub fn Camera.fitting(width: F32, height: F32, shelf_share: F32 = 0) -> Camera {
  shown = paper_size + vec2(0, shelf_share * shelf.depth)
  turn = if height > width { vec2(0, 1) } else { vec2(1, 0) }
  wanted = (shown + margin * 2).rotate(turn).abs()
  pixel = max(wanted.x / width, wanted.y / height)
  Camera { center: shown / 2, size: vec2(width, height) * pixel, pixel, turn }
}

pub fn Camera.frame(self) -> Camera2d { Camera2d { top_left: @size * -0.5, size: @size } }

// The camera that puts the paper where a small copy of it lies, at this share of its size and
// turned clockwise by `askew`.
pub fn Camera.onto(self, middle: Vec2, scale: F32, askew: F32) -> Camera {
  Camera {
    center: paper_size / 2 - (middle - @center).rotate(direction(-askew)) / scale,
    size: @size / scale,
    pixel: @pixel / scale,
    turn: @turn.rotate(direction(askew)),
  }
}

// Where a quad on the bench goes in the picture.
pub fn Camera.place(self, quad: Quad) -> Quad {
  Quad {
    center: (quad.center - @center).rotate(@turn),
    across: quad.across.rotate(@turn),
    down: quad.down.rotate(@turn),
  }
}

// The place on the bench that a pixel shows.
pub fn Camera.under(self, pixel: Fragment) -> Vec2 { @center + @to_bench(pixel.position_2d()) }

// The same for a point that runs from (0, 0) to (1, 1) across the picture.
pub fn Camera.under_pointer(self, uv: Vec2) -> Vec2 { @center + @to_bench((uv - 0.5) * @size) }

// The direction on the bench that looks like this one in the picture.
pub fn Camera.to_bench(self, offset: Vec2) -> Vec2 { shapes.unrotate(offset, @turn) }

// The lamp is at the picture's top left. This is where the shadow of a thing 1 mm high falls.
pub fn Camera.shadow(self) -> Vec2 { @to_bench(vec2(0.55, 0.8)) }

// How much of a pixel a shape covers, given how far outside the shape the pixel's middle is.
pub fn Camera.coverage(self, distance: F32) -> F32 {
  smoothstep(@pixel * 0.7, @pixel * -0.7, distance)
}

test "the paper lies across a wide window, and down a tall one" {
  (wide, tall) = (Camera.fitting(604, 444), Camera.fitting(444, 604))
  expect wide.under_pointer(vec2(0, 0)) == vec2(-11, -11)
  expect wide.under_pointer(vec2(1, 1)) == vec2(291, 211)
  expect tall.under_pointer(vec2(1, 0)) == vec2(-11, -11)
  expect tall.place(Quad.square(vec2(-11, -11), 1)).center == vec2(111, -151)
}
