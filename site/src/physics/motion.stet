// One step in the life of the loose filings. The forces are tuned by eye, and not measured.
import ../rules/paper { Vector }
import ../rules/stock { Forces, Stock, all_obey_friction, all_settle, leaves_prints_untouched }
import ./field { Field }
import ./heaps
import ./lattice
import ./surface { Surface }
import ./whiskers

pub const step_seconds = 1.0 / 60.0

// How hard a filing is drawn toward a stronger field.
const attraction = 0.22

// On flat paper no pull is stronger than this, so a filing can't jump past its neighbors.
const strongest_pull = 0.6

// A torque has to be this many times the friction to turn a filing, with a little to spare.
const turning_grip = 4.0
const least_torque = 0.0003

pub fn step(edit stock: Stock, field: Field, surface: Surface) {
  claim all_obey_friction(old stock.loose, stock.loose, forces_on(old stock, field, surface))
  claim all_settle(old stock.loose, stock.loose) and leaves_prints_untouched(old stock, stock)

  forces = magnetize(edit stock, field, surface)
  stock.slide(forces)
  stock.age()
}

// The pull and the friction that each loose filing is about to feel.
pub spec fn forces_on(stock: Stock, field: Field, surface: Surface) -> [Forces] {
  var magnetized = stock
  forces = magnetize(edit magnetized, field, surface)
  forces
}

// Turns and links the filings where they lie, and returns what then acts on each. One that has
// settled doesn't turn, but it's still a magnet to its neighbors, whichever way round it lies.
fn magnetize(edit stock: Stock, field: Field, surface: Surface) -> List<Forces> {
  claim stock.loose.size == old stock.loose.size and leaves_prints_untouched(old stock, stock)
  claim every i, before in old stock.loose {
    identical(stock.loose[i].at, before.at) and stock.loose[i].is_resting == before.is_resting
  }

  claim every i, before in old stock.loose {
    stock.loose[i].calm == before.calm
      and if before.has_settled() { identical(stock.loose[i], before) }
  }

  var forces = List<Forces>(), magnetism = List<F64>()
  for index in 0..stock.loose.size {
    filing = copy stock.loose[index]
    spot = lattice.spot_at(filing.at)
    along = field.along(spot)
    friction = surface.friction_on(filing)
    if not filing.has_settled() { stock.turn(index, turned(filing.heading, along, friction)) }
    magnetism.push(whiskers.magnetism_in(along.dot(stock.loose[index].heading).abs()))
    forces.push(Forces { pull: field.rise(spot) * attraction, friction })
  }

  whiskers.interact(edit stock, magnetism, edit forces)
  heaps.spread(stock.loose, edit forces)

  // Tipping the paper also lifts it away from the magnets.
  nearness = max(1.0 - surface.slope, 0.0)
  for index, edit force in forces {
    force.pull = limited(force.pull) * nearness + surface.weight_of(stock.loose[index])
  }

  forces
}

fn limited(pull: Vector) -> Vector {
  if pull.length() > strongest_pull { pull * (strongest_pull / pull.length()) } else { pull }
}

// Soft iron is magnetized whichever way the field runs along it, so a filing that lies backward
// just swaps its poles. Then it swings toward the field, if that beats friction.
fn turned(heading: Vector, along: Vector, friction: F64) -> Vector {
  forward = if heading.dot(along) < 0.0 { heading * -1.0 } else { heading }
  torque = forward.cross(along)
  spare = torque.abs() - friction * turning_grip
  if spare < least_torque { return forward }

  // Dividing by the field keeps a filing over a pole from swinging past it.
  swing = spare.copysign(torque) / (0.35 + 2.5 * along.length())
  (forward + forward.perpendicular() * swing).normalize_or_zero()
}
