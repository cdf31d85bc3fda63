// The magnets that lie under the paper. Their outlines are in F32s, because the shaders draw the
// same shapes that a hand can take hold of.
import math { pi }
import shading { Vec2, vec2 }
import ../rules/paper { Vector, vector }

pub type Shape = bar | horseshoe

// At an angle of zero, a bar has its north pole on the right. A horseshoe opens to the right, with
// its north pole on top.
pub data Magnet { shape: Shape, at: Vector, angle: F64 = 0.0 }

// A place that the field flows out of, or into if its strength is negative.
pub data Pole { at: Vector, strength: F64 }

// A real pole isn't a point, so each north pole is spread over a few. The south mirrors it.
const bar_north: [Pole] = [
  Pole { at: vector(36.0, -5.5), strength: 0.33 },
  Pole { at: vector(36.0, 5.5), strength: 0.33 },
  Pole { at: vector(27.0, -5.5), strength: 0.17 },
  Pole { at: vector(27.0, 5.5), strength: 0.17 },
]

const horseshoe_north: [Pole] = [
  Pole { at: vector(31.0, -24.0), strength: 0.52 },
  Pole { at: vector(22.0, -24.0), strength: 0.3 },
  Pole { at: vector(11.0, -24.0), strength: 0.18 },
]

pub fn Magnet.poles(self) -> List<Pole> {
  (north, mirror) = match @shape {
    :bar => (bar_north, vector(-1.0, 1.0))
    :horseshoe => (horseshoe_north, vector(1.0, -1.0))
  }

  north.flat_map(pole => [
    Pole { at: @to_paper(pole.at), strength: pole.strength },
    Pole { at: @to_paper(pole.at * mirror), strength: -pole.strength },
  ])
}

// These two go between the paper and the magnet's own frame, in which its angle is zero.
pub fn Magnet.to_paper(self, local: Vector) -> Vector {
  @at + local.rotate(paper.direction(@angle))
}

pub fn Magnet.to_local(self, at: Vector) -> Vector { (at - @at).rotate(paper.direction(-@angle)) }

// How far a place on the paper is outside the magnet. It's negative inside.
pub fn Magnet.distance_to(self, at: Vector) -> F64 { @shape.outline(@to_local(at).to_f32()) }

// The same distance, in the magnet's own frame.
pub fn Shape.outline(self, local: Vec2) -> F32 {
  match self {
    :bar => corner_distance(local.abs() - vec2(40, 10))
    :horseshoe => {
      from_spine = (vec2(min(local.x + 8, 0), local.y).length() - 24).abs()
      corner_distance(vec2(local.x - 36, from_spine - 8))
    }
  }
}

// The places that a pencil goes by on its way round the magnet, and back to the first.
pub fn Magnet.rim(self) -> List<Vector> {
  var rim: List<Vector> = match @shape {
    :bar => [vector(40.0, -10.0), vector(40.0, 10.0), vector(-40.0, 10.0), vector(-40.0, -10.0)]
    :horseshoe => horseshoe_side(32.0) + horseshoe_side(16.0).reversed()
  }

  rim.push(rim[0])
  rim.map(local => @to_paper(local))
}

// Along one leg, round the bend at this radius, and back along the other.
fn horseshoe_side(radius: F64) -> List<Vector> {
  bend = List.filled_by(33, k => paper.direction(pi * (0.5 + F64(k) / 32.0)) * radius)
  [vector(36.0, radius)] + bend.map(at => at - vector(8.0, 0.0)) + [vector(36.0, -radius)]
}

// The distance to a slightly rounded corner, given how far a place is past each of its two sides.
fn corner_distance(past: Vec2) -> F32 {
  rounding: F32 = 1.2
  inner = past + rounding
  inner.max(Vec2.zero()).length() + min(max(inner.x, inner.y), 0) - rounding
}
