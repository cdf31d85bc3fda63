// Distances to a few plain shapes, from which the shaders cut out what they draw.
import shading { Vec2, saturate, vec2 }

// Undoes `offset.rotate(turn)`, where `turn` has length one. So it says where a place is to a shape
// whose x axis points that way.
pub inline fn unrotate(offset: Vec2, turn: Vec2) -> Vec2 { offset.rotate(vec2(turn.x, -turn.y)) }

pub fn to_segment(at: Vec2, from: Vec2, to: Vec2) -> F32 {
  along = saturate((at - from).dot(to - from) / max((to - from).length_squared(), 1e-6))
  (at - from.mix(to, along)).length()
}

// A box around the origin, with its corners rounded.
pub fn to_box(at: Vec2, half_size: Vec2, rounding: F32) -> F32 {
  past = at.abs() - half_size + rounding
  past.max(Vec2.zero()).length() + min(max(past.x, past.y), 0) - rounding
}

// A triangle whose tip is at the origin, and which points along the x axis. It's exact only beside
// its edges, which keeps its corners sharp.
pub fn to_arrowhead(at: Vec2, length: F32, half_width: F32) -> F32 {
  max(vec2(at.x, at.y.abs()).dot(vec2(half_width, length).normalize_or_zero()), -at.x - length)
}

// Both letters are strokes that reach from a y of -1 to 1.
pub fn to_letter_n(at: Vec2) -> F32 {
  uprights = to_segment(vec2(at.x.abs(), at.y), vec2(0.7, -1), vec2(0.7, 1))
  min(uprights, to_segment(at, vec2(-0.7, -1), vec2(0.7, 1)))
}

pub fn to_letter_s(at: Vec2) -> F32 {
  narrowed = at * vec2(0.8, 1)
  min(to_upper_curl(narrowed), to_upper_curl(narrowed * -1))
}

// The top half of an S is a circle that lacks its lower right part.
fn to_upper_curl(at: Vec2) -> F32 {
  from_center = at - vec2(0, -0.5)
  if from_center.x > 0 and from_center.y > from_center.x * -0.3 {
    return min(at.length(), (from_center - vec2(0.48, -0.14)).length())
  }

  (from_center.length() - 0.5).abs()
}

expect unrotate(vec2(3, 4).rotate(vec2(0, 1)), vec2(0, 1)) == vec2(3, 4)
