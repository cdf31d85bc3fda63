// What the teacher leaves alone. teacher.tests, beside teacher.stet, has the plan of each round.
import ../../classroom {
  Classroom, drawings, hang_small_prints, make_small_print, prints_owed, run_for, set_down,
  twelve_places,
}
import ../../rules/print { Ink }

test "the teacher never sprays a pupil's print, whether or not the shelf has room for it" {
  set_time_limit(5m)
  hung = each(18, 19, 20)
  var room = Classroom()
  hang_small_prints(edit room, List.filled(hung, Ink.rose))
  make_small_print(edit room, :jade)
  own = copy room.lesson.stock.sheet

  // The teacher's first spray starts after nearly 14 seconds.
  room.obey(:demonstrate)
  run_for(edit room, 15 * 60)
  expect room.lesson.stock.print(own.number) == own
  expect room.held().any(held => held.tool == :spray) == (hung == 18)

  // It stops as soon as a pupil joins in.
  printed = room.lesson.stock.tally().in_prints
  room.obey(:pick_up(:hand))
  run_for(edit room, 10)
  expect room.lesson.stock.tally().in_prints == printed
}

test "the teacher neither sprays nor traces on a sheet that has only pencil, full shelf or not" {
  set_time_limit(5m)
  var room = Classroom()
  hang_small_prints(edit room, List.filled(each(0, 20), Ink.rose))
  set_down(edit room, twelve_places)
  room.obey(:trace)
  own = copy room.lesson.stock.sheet
  room.obey(:demonstrate)
  run_for(edit room, 15 * 60)
  stock = room.lesson.stock
  expect stock.print(own.number) == own and room.compasses.places() == twelve_places
  expect (stock.hung + [stock.sheet]).sum(print => print.pencil.drawings.size) == 13
}

test "the teacher takes no print home, even when the shelf is full" {
  set_time_limit(5m)
  var room = Classroom()
  hang_small_prints(edit room, [Ink.rose; 20])
  room.obey(:trace)
  room.obey(:demonstrate)
  run_for(edit room, 40 * 60)
  expect prints_owed(room) == [] and drawings(room).size == 1
}
