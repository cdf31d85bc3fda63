// Ways to add or move a magnet without taking hold of it.
import ./physics/magnet { Magnet, Shape }
import ./rules/paper { Vector, vector }

pub const most_magnets = 6

// Magnets that can all be on the bench at once.
pub type Layout = List<Magnet> where it.size <= most_magnets

pub fn has_room(magnets: [Magnet]) -> Bool { magnets.size < most_magnets }

// The first magnet goes in the middle, and a later one in the emptiest of nine places.
pub fn add(edit magnets: List<Magnet>, shape: Shape) {
  claim if old magnets.size < 6 {
    magnets.size == old magnets.size + 1 and magnets[magnets.size - 1].shape == shape
  } else {
    identical(magnets, old magnets)
  }

  if not has_room(magnets) { return }
  var at = paper.center
  for k in 0..9 {
    place = paper.center + vector(F64(k % 3 - 1) * 85.0, F64(k / 3 - 1) * 58.0)
    if clearance(magnets, place) > clearance(magnets, at) { at = place }
  }

  magnets.push(Magnet { shape, at })
}

// How far it is from a place to the nearest magnet.
fn clearance(magnets: [Magnet], at: Vector) -> F64 {
  magnets.map(one => one.distance_to(at)).min() else F64.infinity()
}

pub fn turn_nearest(edit magnets: [Magnet], near: Vector, angle: F64) {
  least = clearance(magnets, near)
  nearest = magnets.find_last_where(one => one.distance_to(near) == least) else return
  magnets[nearest].angle += angle
}

// The keyboard moves the magnet that's on top, and can't push it off the paper.
pub fn nudge_top(edit magnets: [Magnet], offset: Vector, angle: F64) {
  if magnets.is_empty() { return }
  edit top = magnets[magnets.size - 1]
  top.angle += angle
  if paper.holds(top.at + offset) { top.at += offset }
}

pub fn bring_up_next(edit magnets: List<Magnet>) {
  if not magnets.is_empty() { magnets.push(magnets.remove(0)) }
}
