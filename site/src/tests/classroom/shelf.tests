// Hanging prints on the shelf, and fetching them back.
import ../../classroom {
  Classroom, drawings, hang_small_prints, hold, make_small_print, press_print, press_trace, run_for,
  sweep_quickly,
}
import ../../rules/paper { vector }
import ../../rules/print { Ink }
import ../../rules/stock { Tally }
import ../../snapshot { Snapshot }

// The ink of each hung print's first mark.
fn shelved_inks(room: Classroom) -> List<Ink> {
  room.lesson.stock.hung.map(print => print.marks.first()?.ink else panic("a blank sheet hangs"))
}

test "a blank sheet isn't hung, and nor is one that the shelf has no room for" {
  var room = Classroom()
  room.obey(:new_sheet)
  expect room.lesson.stock.hung.is_empty()
  for _ in 0..21 {
    hold(edit room, :shaker, vector(40.0, 40.0), 1)
    hold(edit room, :spray, vector(40.0, 40.0), 1)
    room.obey(:new_sheet)
  }

  expect room.lesson.stock.hung.size == 20 and not room.lesson.stock.sheet.marks.is_empty()
}

test "looking at a print twenty-five times leaves it alone on the shelf" {
  set_time_limit(120s)
  var room = Classroom.prepared(has_teacher: true)
  sweep_quickly(edit room, :spray)
  marks = copy room.lesson.stock.sheet.marks
  room.obey(:new_sheet)
  for _ in 0..25 {
    press_print(edit room, 0)
    expect room.lesson.stock.hung.size == 0 and room.lesson.stock.sheet.marks == marks
    room.obey(:new_sheet)
    expect room.lesson.stock.hung.size == 1 and room.lesson.stock.sheet.marks.is_empty()
  }

  expect room.lesson.stock.tally() == Tally { in_shaker: 285_000, on_paper: 0, in_prints: 15_000 }
  hang_small_prints(edit room, [:jade])
  expect shelved_inks(room) == [:indigo, :jade]
}

test "prints close up when one is fetched to a clean bench, and change places with a marked sheet" {
  var room = Classroom()
  hang_small_prints(edit room, [:rose, :jade, :violet])
  press_print(edit room, 0)
  expect shelved_inks(room) == [:jade, :violet]
  press_print(edit room, 1)
  expect shelved_inks(room) == [:jade, :rose] and room.lesson.stock.sheet.marks[0].ink == :violet
  room.obey(:new_sheet)
  hang_small_prints(edit room, [:saffron])
  expect shelved_inks(room) == [:jade, :rose, :violet, :saffron]
}

test "a second press of the last print's button does nothing once the row has closed up" {
  var room = Classroom()
  hang_small_prints(edit room, [:rose, :jade])
  for _ in 0..2 { room.obey(:fetch_print(1)) }
  expect shelved_inks(room) == [:rose] and room.lesson.stock.sheet.marks[0].ink == :jade
}

test "a print changes places with the one on the bench even when the shelf is full" {
  var room = Classroom()
  hang_small_prints(edit room, [Ink.rose; 20])
  make_small_print(edit room, :jade)
  before = copy room.lesson.stock
  room.obey(:new_sheet)
  press_print(edit room, 4)
  expect room.lesson.stock.sheet == before.hung[4]
  expect room.lesson.stock.hung == before.hung[..4] + [before.sheet] + before.hung[5..]
}

test "a print from a full shelf can be hung again, and no loose filing moves meanwhile" {
  var room = Classroom()
  hang_small_prints(edit room, [Ink.rose; 20])
  hold(edit room, :shaker, vector(105.0, 80.0), 3)
  run_for(edit room, 200)
  loose = copy room.lesson.stock.loose
  press_print(edit room, 7)
  run_for(edit room, 10)
  expect room.lesson.stock.hung.size == 19 and room.lesson.stock.loose == loose
  room.obey(:new_sheet)
  run_for(edit room, 10)
  expect room.lesson.stock.hung.size == 20 and room.lesson.stock.loose == loose
}

test "fetching a print on its way to the shelf sets no other one flying" {
  var room = Classroom()
  hang_small_prints(edit room, [:rose, :jade, :violet])
  press_print(edit room, 0)
  expect Snapshot.of(room).arrival == 0
  room.obey(:new_sheet)
  press_print(edit room, 2)
  expect Snapshot.of(room).arrival == 1
}

test "with the Compass in hand, a press on the shelf still fetches a print" {
  var room = Classroom()
  hang_small_prints(edit room, [:rose])
  room.obey(:pick_up(:compass))
  press_print(edit room, 0)
  expect room.lesson.stock.hung == [] and room.compasses.all == []
}

test "sheets with only pencil fill the shelf, and change places there like any prints" {
  var room = Classroom()
  for _ in 0..20 {
    expect press_trace(edit room) is none and drawings(room).size == 1
    room.obey(:new_sheet)
  }

  expect room.lesson.stock.hung.size == 20 and room.lesson.stock.tally().in_prints == 0
  room.obey(:trace)
  before = copy room.lesson.stock
  room.obey(:new_sheet)
  expect room.lesson.stock == before and Snapshot.of(room).status.has_nowhere_to_hang
  press_print(edit room, 0)
  expect room.lesson.stock.sheet == before.hung[0]
  expect room.lesson.stock.hung == [before.sheet] + before.hung[1..]
}
