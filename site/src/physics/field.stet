// The magnets' field where it meets the paper. A field of 1 is about what a pole gives at 30 mm.
import vectors { Vec3, vec3 }
import ../rules/paper { Vector, vector }
import ./lattice { Spot }
import ./magnet { Magnet, Pole }

// How far the poles are under the paper.
const depth = 7.0

// Along the paper, a weaker field than this can't turn a needle.
const weakest = 0.01

// The field of some poles at one place. Its z points up out of the paper.
pub fn of_poles(poles: [Pole], at: Vector) -> Vec3<F64> {
  var sum = vec3(0.0, 0.0, 0.0)
  for pole in poles {
    away = Vec3.of(at - pole.at, depth)
    square = away.length_squared()
    sum += away * (1000.0 * pole.strength / (square * square.sqrt()))
  }

  sum
}

pub fn poles_of(magnets: [Magnet]) -> List<Pole> { magnets.flat_map(one => one.poles()) }

// The way that a needle points at a place, or none where the field gives out. It's worked out from
// the poles, since the lattice is too coarse for that close to one.
pub fn direction_at(poles: [Pole], at: Vector) -> Vector? {
  spec flow = of_poles(poles, at).xy()

  claim (result is not none) == (flow.length() >= 0.01)
  claim if result is some(north) { identical(north, flow / flow.length()) }

  // A needle or an arrow that pointed against the field would teach the wrong thing.
  claim if result is some(north) { not (north.dot(flow) < 0.0) }

  along = of_poles(poles, at).xy()
  if along.length() >= weakest { along / along.length() } else { none }
}

// The field at each point of the lattice. It's worked out once when the magnets move, so that a
// filing's cost doesn't depend on how many there are.
pub type Field {
  magnets: List<Magnet>,
  rightward: List<F64> = [],
  downward: List<F64> = [],
  strength: List<F64> = [],
}

pub fn Field.new(magnets: [Magnet]) -> Field {
  poles = poles_of(magnets)
  var field = Field { magnets }
  for point in 0..lattice.size {
    here = of_poles(poles, lattice.place_of(point))
    field.rightward.push(here.x)
    field.downward.push(here.y)
    field.strength.push(here.length())
  }

  field
}

// Whether these are the magnets that made the field. Which one lies on top makes no difference.
pub fn Field.is_of(self, magnets: [Magnet]) -> Bool {
  magnets.size == @magnets.size
    and magnets.all(
      one => magnets.count(other => other == one) == @magnets.count(other => other == one)
    )
}

// The part of the field that lies along the paper.
pub inline fn Field.along(self, spot: Spot) -> Vector {
  vector(spot.value(@rightward), spot.value(@downward))
}

pub inline fn Field.strength_at(self, spot: Spot) -> F64 { spot.value(@strength) }

// Which way the field gets stronger, and how quickly.
pub inline fn Field.rise(self, spot: Spot) -> Vector { spot.slope(@strength) }
