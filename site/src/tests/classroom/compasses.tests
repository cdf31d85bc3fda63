// Setting compasses down, dragging them and putting them away.
import ../../arrangements { Arrangement }
import ../../classroom { Classroom, Command, drag, run_for, scatter, set_down, twelve_places }
import ../../rules/paper { vector }
import ../../tools { Tool }

test "a press on the paper sets a compass down, and one on the bench or on a compass doesn't" {
  var room = Classroom()
  set_down(edit room, [
    vector(40.0, 40.0), vector(-3.0, 90.0), vector(47.0, 40.0), vector(49.0, 40.0),
  ])
  expect room.compasses.places() == [vector(40.0, 40.0), vector(49.0, 40.0)]
  expect room.refusal is none and room.lesson.surface.taps.is_empty()
}

test "a thirteenth compass is refused, though any of the twelve can still be dragged" {
  var room = Classroom()
  set_down(edit room, twelve_places)
  drag(edit room, twelve_places[11], vector(9.0, 9.0))
  expect room.refusal is none
  drag(edit room, paper.center, vector(90.0, 90.0))
  expect room.refusal == :no_compass_left and room.lesson.magnets == Arrangement.bar.magnets()
  expect room.compasses.places() == twelve_places[..11] + [vector(9.0, 9.0)]
}

test "the Hand and the Compass drag a compass ahead of the magnet under it, and no other tool does" {
  var room = Classroom()
  set_down(edit room, [paper.center])
  tool = each(Tool.all)
  room.obey(:pick_up(tool))
  drag(edit room, vector(143.0, 100.0), vector(63.0, 50.0))
  goal = if tool is :hand | :compass { vector(60.0, 50.0) } else { paper.center }
  expect room.compasses.places() == [goal] and room.lesson.magnets == Arrangement.bar.magnets()
  expect room.lesson.surface.taps.is_empty()
}

test "four fingers work at once, on two compasses, on a magnet, and on a compass that's taken" {
  var room = Classroom()
  set_down(edit room, [paper.center])
  room.obey(:press(1, vector(20.0, 20.0)))
  room.obey(:pick_up(:hand))
  for (pointer, x) in [(2, 140.0), (3, 141.0), (4, 155.0)] {
    room.obey(:press(pointer, vector(x, 100.0)))
  }

  for pointer in 1..=4 { room.obey(:move(pointer, vector(F64(pointer) * 50.0, 60.0))) }
  expect room.compasses.places() == [vector(100.0, 60.0), vector(50.0, 60.0)]
  expect room.lesson.magnets.map(one => one.at) == [vector(185.0, 60.0)]

  // A finger whose compass has been put away is left holding nothing.
  room.obey(:put_away_compasses)
  room.obey(:move(1, paper.center))
  expect room.compasses.all == [] and room.lesson.surface.taps.is_empty()
}

test "compasses stay put through taps, pours, sprays, changes of sheet and the teacher" {
  set_time_limit(5m)
  var room = Classroom()
  set_down(edit room, twelve_places)
  scatter(edit room, 300)
  for command in [
    Command.tap(twelve_places[0]),
    :sweep(:spray),
    :pour_back,
    :new_sheet,
    :fetch_print(0),
    :demonstrate,
  ] {
    room.obey(command)
    run_for(edit room, 130)
    expect room.compasses.places() == twelve_places
  }
}

test "the keys set one compass down however long they're held, and take away just that one" {
  var room = Classroom()
  room.obey(:use_compass)
  room.obey(:aim(vector(0.0, -40.0)))
  for command in [Command.press_tool, :press_tool, :use_compass] { room.obey(command) }
  room.obey(:aim(vector(4.0, 0.0)))
  expect room.compasses.places() == [paper.center, vector(140.0, 60.0)]

  for _ in 0..2 { room.obey(:take_away_compass) }
  expect room.compasses.places() == [paper.center]
}

test "the keys set a compass down at the paper's edge when the pointer is out on the bench" {
  var room = Classroom()
  room.obey(:move(1, vector(-9.0, 60.0)))
  room.obey(:use_compass)
  expect room.compasses.places() == [vector(0.0, 60.0)] and room.hands.tool == :compass
}
