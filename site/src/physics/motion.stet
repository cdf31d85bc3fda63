// One step in the life of the loose filings. The forces are tuned by eye, and not measured.
import ../rules/paper { Vector }
import ../rules/stock { Forces, Stock }
import ./field { Field }
import ./heaps
import ./lattice
import ./surface { Surface }
import ./whiskers

pub const step_seconds = 1.0 / 60.0

// How hard a filing is drawn toward a stronger field.
const attraction = 0.22

// On flat paper no pull is stronger than this, so a filing can't jump past its neighbors.
const strongest_pull = 0.6

// A torque has to be this many times the friction to turn a filing, with a little to spare.
const turning_grip = 4.0
const least_torque = 0.0003

pub fn step(edit stock: Stock, field: Field, surface: Surface) {
  var forces = List<Forces>(), magnetism = List<F64>()
  for index in 0..stock.loose.size {
    filing = copy stock.loose[index]
    spot = lattice.spot_at(filing.at)
    along = field.along(spot)
    friction = surface.friction_on(filing)
    heading = turned(filing.heading, along, friction)
    stock.turn(index, heading)
    magnetism.push(whiskers.magnetism_in(along.dot(heading)))
    forces.push(Forces { pull: field.rise(spot) * attraction, friction })
  }

  whiskers.interact(edit stock, magnetism, edit forces)
  heaps.spread(stock.loose, edit forces)

  // Tipping the paper also lifts it away from the magnets.
  nearness = max(1.0 - surface.slope, 0.0)
  for index, edit force in forces {
    force.pull = limited(force.pull) * nearness + surface.weight_of(stock.loose[index])
  }

  stock.slide(forces)
}

fn limited(pull: Vector) -> Vector {
  if pull.length() > strongest_pull { pull * (strongest_pull / pull.length()) } else { pull }
}

// Soft iron is magnetized whichever way the field runs along it, so a filing that lies backward
// just swaps its poles. Then it swings toward the field, if that beats friction.
fn turned(heading: Vector, along: Vector, friction: F64) -> Vector {
  forward = if heading.dot(along) < 0.0 { heading * -1.0 } else { heading }
  torque = forward.cross(along)
  spare = torque.abs() - friction * turning_grip
  if spare < least_torque { return forward }

  // Dividing by the field keeps a filing over a pole from swinging past it.
  swing = spare.copysign(torque) / (0.35 + 2.5 * along.length())
  (forward + forward.perpendicular() * swing).normalize_or_zero()
}
