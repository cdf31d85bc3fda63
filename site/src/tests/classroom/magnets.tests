// Adding magnets, moving them and putting them away.
import ../../arrangements { Arrangement }
import ../../classroom {
  Classroom, Command, drag, glide_for, glide_in, hang_small_prints, lay_magnets, run_for,
}
import ../../hands
import ../../physics/magnet { Shape }
import ../../rules/paper { vector }
import ../../rules/print { Ink }
import ../../shelf

test "magnets are added apart from each other, up to six" {
  var room = Classroom()
  for _ in 0..9 { room.obey(:add_magnet(:bar)) }
  magnets = room.lesson.magnets
  expect magnets.size == 6
  expect magnets.all(one => magnets.count(other => other.distance_to(one.at) < 40.0) == 1)
}

test "each new bar goes in the emptiest place, and one that's dragged off the paper is put away" {
  var room = Classroom()
  for _ in 0..5 { room.obey(:add_magnet(:bar)) }
  added = [
    vector(55.0, 42.0), vector(225.0, 42.0), vector(55.0, 158.0), vector(225.0, 158.0),
    vector(140.0, 42.0),
  ]
  expect room.lesson.magnets[1..].map(one => one.at) == added
  drag(edit room, added[0], vector(-8.0, 42.0))
  expect room.lesson.magnets[1..].map(one => one.at) == added[1..]
}

test "the keys move one magnet at a time, and keep it under the paper" {
  var room = Classroom()
  lay_magnets(edit room, Arrangement.attract.magnets())
  room.obey(:nudge(vector(4.0, 0.0), 0.0))
  room.obey(:next_magnet)
  room.obey(:nudge(vector(-99.0, 0.0), 0.5))
  expect room.lesson.magnets.map(one => (one.at.x, one.angle)) == [(208.0, 0.0), (76.0, 0.5)]
}

test "a magnet that's dragged off the paper is put away, however the hand comes to let go" {
  var room = Classroom()
  room.obey(:press(1, paper.center))
  room.obey(:move(1, vector(140.0, 238.0)))
  room.obey(each(Command.lift(1), :next_magnet, :press(1, paper.center), :arrange([])))
  expect room.lesson.magnets == []
}

// ## Glides

type GlideStep = Int where 1 <= it <= 83

test "a magnet that's added during a glide stays, and the wheel turns only the nearest" {
  var room = Classroom()
  room.obey(:arrange(Arrangement.attract.magnets()))
  run_for(edit room, 10)
  room.obey(:add_magnet(:horseshoe))
  run_for(edit room, 100)
  room.obey(:turn_magnet(vector(210.0, 100.0), 0.5))
  expect room.lesson.magnets.map(one => one.angle) == [0.0, 0.5, 0.0]
}

test "a magnet that's caught as it glides stays in the hand" {
  var room = Classroom()
  room.obey(:arrange(Arrangement.cross.magnets()))
  run_for(edit room, 3)
  room.obey(:press(1, room.lesson.magnets[0].at))
  room.obey(:move(1, vector(200.0, 50.0)))
  run_for(edit room, 100)
  expect room.lesson.magnets.map(one => one.at) == [vector(200.0, 50.0)]
}

test "fetching a print doesn't stop a magnet that's gliding under the shelf" {
  var room = Classroom()
  hang_small_prints(edit room, [:rose, :jade, :violet])
  room.obey(:pick_up(:hand))
  room.obey(:arrange(Arrangement.horseshoe.magnets()))
  run_for(edit room, 50)
  room.obey(:press(1, shelf.place_of(2, 3)))
  run_for(edit room, 40)
  expect room.lesson.magnets == Arrangement.horseshoe.magnets()
}

test "a magnet that's caught before its middle is under the paper stays in the hand" {
  var room = Classroom()
  room.obey(:arrange(Arrangement.horseshoe.magnets()))
  run_for(edit room, 44)
  room.obey(:press(1, room.lesson.magnets[0].poles()[0].at))
  expect room.lesson.magnets.map(one => one.shape) == [Shape.horseshoe]
  expect room.lesson.surface.taps.is_empty()
}

test "catching a glide can't leave more than six magnets under the paper" {
  var room = Classroom()
  room.obey(:arrange([]))
  for _ in 0..6 {
    room.obey(:add_magnet(:horseshoe))
    for _ in 0..50 { room.obey(:nudge(vector(0.0, -4.0), 0.0)) }
  }

  // By then two bars could have come in, and no horseshoe would yet have left.
  room.obey(:arrange(Arrangement.cross.magnets()))
  run_for(edit room, 42)
  room.obey(:press(1, room.lesson.magnets[5].poles()[0].at))
  expect glide_in(room) is none
  expect room.lesson.magnets.size <= 6
}

test "a press on a gliding magnet takes hold of it, or fetches a print and lets it go on" (
  from: Arrangement,
  to: Arrangement,
  steps: GlideStep,
  choice: u8,
  has_shelf: Bool,
) {
  set_time_limit(120s)
  var room = Classroom()
  hang_small_prints(edit room, if has_shelf { List.filled(5, Ink.rose) } else { [] })
  lay_magnets(edit room, from.magnets())
  room.obey(:pick_up(:hand))
  room.obey(:arrange(to.magnets()))
  glide_for(edit room, steps)

  (before, hung) = (copy room.lesson.magnets, room.lesson.stock.hung.size)
  poles = before.flat_map(one => one.poles())
  at = poles[Int(choice) % poles.size].at
  room.obey(:press(1, at))
  room.obey(:move(1, paper.center))
  glide_for(edit room, 90)

  magnets = room.lesson.magnets
  expect room.lesson.surface.taps.is_empty()
  if room.lesson.stock.hung.size < hung {
    expect magnets == to.magnets()
  } else {
    // One has followed the hand, and those that were under the paper are where they were.
    held = hands.magnet_at(before, at) else panic("a pole is outside its magnet")
    others = (before[..held] + before[held + 1..]).filter(one => paper.holds(one.at))
    expect magnets.size == others.size + 1 and others.all(one => magnets.has(one))
    expect magnets.any(one => not others.has(one) and one.distance_to(paper.center) < 4.0)
  }
}
