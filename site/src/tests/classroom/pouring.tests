// Pour back.
import ../../arrangements { Arrangement }
import ../../classroom { Classroom, Command, hold, lay_magnets, run_for, scatter }
import ../../physics/magnet { Magnet }
import ../../rules/paper { vector }
import ../../rules/stock { Tally }
import ./actions { Place, two_shakers }

test "pouring returns every loose filing to the shaker, even from a pole or the far edge" {
  var room = Classroom()
  hold(edit room, :shaker, vector(105.0, 100.0), 10)
  hold(edit room, :shaker, vector(0.0, 0.0), 10)
  room.obey(:pour_back)
  run_for(edit room, 125)
  expect room.lesson.stock.in_shaker == 300_000 and room.lesson.surface.slope == 0.0
}

test "a filing that a magnet presses against the edge can still be poured back" {
  var room = Classroom()
  lay_magnets(edit room, [Magnet { shape: :bar, at: vector(140.0, -6.0) }])
  hold(edit room, :shaker, vector(105.0, 0.0), 30)
  room.obey(:tap(vector(105.0, 0.0)))
  run_for(edit room, 60)
  room.obey(:pour_back)
  run_for(edit room, 125)
  expect room.lesson.stock.loose.is_empty()
}

test "pouring back stops a sweep, and leaves the paper bare" {
  var room = Classroom()
  room.obey(:sweep(:shaker))
  run_for(edit room, 20)
  room.obey(:pour_back)
  run_for(edit room, 125)
  expect room.lesson.stock.in_shaker == 300_000
}

test "a pinch that's sprinkled near the end of a pour goes back at the next press" {
  set_time_limit(5m)
  var room = Classroom.prepared(has_teacher: false)
  room.obey(:pour_back)
  run_for(edit room, 100)
  hold(edit room, :shaker, vector(40.0, 100.0), 12)
  room.obey(:pour_back)
  run_for(edit room, 180)
  expect room.lesson.stock.tally() == Tally { in_shaker: 300_000, on_paper: 0, in_prints: 0 }
}

test "a second Pour back takes every filing, at whichever step of the first it's pressed" {
  set_time_limit(5m)
  steps = each(0..=122)
  var room = Classroom()
  room.obey(:pour_back)
  run_for(edit room, steps)
  hold(edit room, :shaker, vector(0.0, 100.0), 1)
  room.obey(:pour_back)
  run_for(edit room, 180)
  expect room.lesson.stock.in_shaker == 300_000
}

test "a Spray that's held through a pour fixes nothing, and then works with no new press" {
  set_time_limit(5m)
  var room = Classroom.prepared(has_teacher: false)
  at = vector(140.0, 60.0)
  for command in [Command.pour_back, :pick_up(:spray), :press(2, at)] { room.obey(command) }
  run_for(edit room, 180)
  expect room.lesson.stock.tally() == Tally { in_shaker: 300_000, on_paper: 0, in_prints: 0 }

  hold(edit room, :shaker, at, 10)
  tally = room.lesson.stock.tally()
  expect tally.in_shaker == 300_000 - 360 and tally.in_prints > 180
}

// ## Drawn pours, against a deadline for each filing

// What's done for a step during a pour, or for many if a key or a tool is held down.
type PourAction =
  | pour
  | hold_pour_key
  | shake(Place)
  | hold_spray(Place)
  | spray_all
  | tap(Place)
  | arrange(Arrangement)

// The step by which each filing has to be back in the shaker. It knows a filing by its grain.
data Deadlines { now: Int = 0, all: Map<u64, Int> = Map() }

fn Deadlines.pour(edit self, edit room: Classroom) {
  room.obey(:pour_back)
  for filing in room.lesson.stock.loose { _ = @all.get_or_insert(filing.grain.bits(), @now + 180) }
}

fn Deadlines.step(edit self, edit room: Classroom) {
  room.step()
  @now += 1
  stock = room.lesson.stock
  expect stock.loose.count(filing => (@all.get(filing.grain.bits()) else @now + 1) <= @now) == 0
  expect stock.sheet.marks.count(mark => @all.has(mark.filing.grain.bits())) == 0
}

test "whatever else is done, each filing that's loose at Pour back is in the shaker in 180 steps" (
  actions: [(PourAction, u8); 6],
) {
  set_time_limit(10m)
  var room = Classroom(), deadlines = Deadlines {}
  scatter(edit room, 30)
  deadlines.pour(edit room)
  for (action, pause) in actions {
    match action {
      :pour | :hold_pour_key => deadlines.pour(edit room)
      :shake(place) => {
        for command in two_shakers(place, Place { x: 0, y: 0 }) { room.obey(command) }
        deadlines.step(edit room)
        for pointer in [0, 1] { room.obey(:lift(pointer)) }
      }
      :hold_spray(place) => {
        room.obey(:pick_up(:spray))
        room.obey(:press(2, place.on_paper()))
      }
      :spray_all => room.obey(:sweep(:spray))
      :tap(place) => room.obey(:tap(place.on_paper()))
      :arrange(arrangement) => room.obey(:arrange(arrangement.magnets()))
    }

    for _ in 0..pause {
      if action is :hold_pour_key { deadlines.pour(edit room) }
      deadlines.step(edit room)
    }
  }

  for _ in 0..180 { deadlines.step(edit room) }
}
