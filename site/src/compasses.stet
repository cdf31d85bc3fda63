// The plotting compasses. They're kept apart from the lesson, so no filing can feel one.
import math { pi }
import ./physics/field
import ./physics/magnet { Magnet }
import ./rules/paper { Vector }

pub const most_compasses = 12
pub const radius = 8.0

// In each step, a needle swings this share of the way to the field.
const swing_share = 0.25

// `offset` is the way from the pointer to the compass's middle.
data Grip { pointer: Int, offset: Vector }

// `angle` is that of the needle's north end, clockwise from the x axis.
pub type Compass { pub readonly at: Vector, angle: F64 = -pi / 2.0, grip: Grip? = none }

// The way that its north end points, or none if the field is too weak to hold it.
pub fn Compass.needle(self, magnets: [Magnet]) -> Vector? {
  field.direction_at(field.poles_of(magnets), @at).map(_ => paper.direction(@angle))
}

fn Compass.covers(self, at: Vector) -> Bool { (at - @at).length() < radius }

// Later ones lie on top.
pub type Compasses { pub readonly all: List<Compass> = [] }
  claim @all.size <= 12

pub fn Compasses.new() -> Compasses { Compasses {} }

pub fn Compasses.places(self) -> List<Vector> { @all.map(compass => compass.at) }

pub fn Compasses.covers(self, at: Vector) -> Bool { @all.any(compass => compass.covers(at)) }

pub fn Compasses.is_any_held(self) -> Bool { @all.any(compass => compass.grip is not none) }

// Returns false if they're all out already.
pub fn Compasses.set_down(edit self, at: Vector) -> Bool {
  claim result == (old @all.size < 12)
  claim identical(@all, if result { old @all + [Compass { at }] } else { old @all })

  if @all.size == most_compasses { return false }
  @all.push(Compass { at })
  true
}

// The top one at a place, of those that nobody is holding.
fn Compasses.free_at(self, at: Vector) -> Int? {
  @all.find_last_where(compass => compass.covers(at) and compass.grip is none)
}

pub fn Compasses.take_hold(edit self, pointer: Int, at: Vector) {
  edit compass = @all[@free_at(at) else return]
  compass.grip = Grip { pointer, offset: compass.at - at }
}

pub fn Compasses.drag(edit self, pointer: Int, to: Vector) {
  for edit compass in @all {
    if compass.grip is some(grip) and grip.pointer == pointer { compass.at = to + grip.offset }
  }
}

// One that's let go with its middle off the paper is put away.
pub fn Compasses.let_go(edit self, pointer: Int) {
  index = @all.find_where(compass => compass.grip?.pointer == pointer) else return
  if paper.holds(@all[index].at) { @all[index].grip = none } else { _ = @all.remove(index) }
}

pub fn Compasses.take_away(edit self, at: Vector) { _ = @all.remove(@free_at(at) else return) }

pub fn Compasses.put_away(edit self) { @all.clear() }

// Turns each needle for one step, by the shorter way round.
pub fn Compasses.swing(edit self, magnets: [Magnet]) {
  claim identical(@places(), old @places())

  poles = field.poles_of(magnets)
  for edit compass in @all {
    goal = field.direction_at(poles, compass.at) else continue
    north = paper.direction(compass.angle)
    compass.angle += north.cross(goal).atan2(north.dot(goal)) * swing_share
  }
}
