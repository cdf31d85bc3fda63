// One step in the life of the loose filings. The forces are tuned by eye, and not measured.
import ../rules/filing { Filing }
import ../rules/paper { Vector }
import ../rules/stock { Forces, Stock }
import ./field { Field }
import ./lattice
import ./taps { Tap }
import ./whiskers

pub const step_seconds = 1.0 / 60.0

const resting_friction = 0.07
const trembling_friction = 0.0008

// How hard a filing is drawn toward a stronger field.
const attraction = 0.2

// A torque has to be this many times the friction to turn a filing.
const turning_grip = 4.0

pub fn step(edit stock: Stock, field: Field, recent_taps: [Tap]) {
  var forces = stock.loose.map(filing => Forces {
    pull: field.rise(lattice.spot_at(filing.at)) * attraction,
    friction: friction_on(filing, taps.tremble_at(recent_taps, filing.at)),
  })

  for index in 0..stock.loose.size {
    turn(
      edit stock,
      index,
      field.along(lattice.spot_at(stock.loose[index].at)),
      forces[index].friction,
    )
  }

  magnetism = stock.loose.map(
    filing => whiskers.magnetism_in(field.along(lattice.spot_at(filing.at)).dot(filing.heading))
  )
  whiskers.interact(edit stock, magnetism, edit forces)
  stock.slide(forces)
}

// A trembling filing is mostly in the air, so it feels hardly any friction.
fn friction_on(filing: Filing, tremble: F64) -> F64 {
  contact = (1.0 - tremble) * (1.0 - tremble)
  (trembling_friction + resting_friction * contact) * (0.7 + filing.grain * 0.6)
}

// Soft iron is magnetized whichever way the field runs along it, so a filing that lies backward
// just swaps its poles. Then it swings toward the field, if that beats friction.
fn turn(edit stock: Stock, index: Size, along: Vector, friction: F64) {
  if stock.loose[index].heading.dot(along) < 0.0 {
    stock.turn(index, stock.loose[index].heading * -1.0)
  }

  heading = stock.loose[index].heading
  torque = heading.cross(along)
  spare = torque.abs() - friction * turning_grip
  if spare <= 0.0 { return }

  // Dividing by the field keeps a filing over a pole from swinging past it.
  swing = spare.copysign(torque) / (0.6 + 2.5 * along.length())
  stock.turn(index, (heading + heading.perpendicular() * swing).normalize_or_zero())
}
