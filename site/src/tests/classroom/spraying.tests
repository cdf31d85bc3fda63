// The Spray and Spray all, and what stops them.
import ../../classroom {
  Classroom, Command, hang_small_prints, hold, press_print, prints_owed, run_for, scatter,
}
import ../../hands
import ../../rules/paper { vector }
import ../../tools { Tool }

test "the spray fixes only what it reaches, and no magnet or tap moves a mark afterward" {
  var room = Classroom()
  hold(edit room, :shaker, vector(40.0, 40.0), 2)
  hold(edit room, :shaker, vector(240.0, 40.0), 1)
  room.obey(:choose_ink(:jade))
  for k in 0..6 {
    hold(edit room, :spray, vector(40.0, 40.0) + paper.direction(F64(k)) * 14.0, 10)
  }

  marks = copy room.lesson.stock.sheet.marks
  expect marks.size == 72 and marks.all(mark => mark.ink == :jade and mark.filing.at.x < 70.0)

  room.obey(:pick_up(:hand))
  room.obey(:press(1, paper.center))
  room.obey(:move(1, vector(70.0, 40.0)))
  room.obey(:press(2, vector(9.0, 9.0)))
  run_for(edit room, 60)
  expect room.lesson.stock.sheet.marks == marks
}

test "the ink is bolder at a pole than in a far corner" {
  var room = Classroom()
  for at in [vector(175.0, 100.0), vector(20.0, 20.0)] {
    for tool in [Tool.shaker, :spray] { hold(edit room, tool, at, 2) }
  }

  marks = room.lesson.stock.sheet.marks
  expect marks.size > 100
  expect marks.all(mark => (mark.wetness > 0.5) == (mark.filing.at.x > 100.0))
}

test "choosing an ink picks up the spray, unless the Compass is in hand" {
  var room = Classroom()
  tool = each(Tool.all)
  room.obey(:pick_up(tool))
  room.obey(:pick_up_ink(:jade))
  expect room.hands.ink == :jade and room.hands.tool == if tool == :compass { tool } else { :spray }
}

test "a print that's fetched during Spray all isn't sprayed" {
  var room = Classroom()
  hang_small_prints(edit room, [:rose])
  finished = copy room.lesson.stock.hung[0]
  scatter(edit room, 300)
  room.obey(:sweep(:spray))
  run_for(edit room, 60)
  press_print(edit room, 0)
  run_for(edit room, 240)
  expect room.lesson.stock.sheet.marks.size == finished.marks.size
}

test "Spray all doesn't leave the rest of its pattern on a new sheet, or on the teacher's" {
  (command, steps) = each((Command.new_sheet, 120), (:demonstrate, 120), (:demonstrate, 0))
  var room = Classroom()
  scatter(edit room, 300)
  room.obey(:sweep(:spray))
  run_for(edit room, steps)
  room.obey(command)
  run_for(edit room, 60)
  expect room.lesson.stock.sheet.marks.size == 0
}

test "no spray runs on over the clean sheet when its print goes home" {
  var room = Classroom()
  scatter(edit room, 300)
  room.obey(:pick_up(:spray))
  room.obey(each(Command.sweep(:spray), :press(1, paper.center)))
  run_for(edit room, 60)
  room.obey(:take_home)
  room.obey(:move(1, vector(40.0, 160.0)))
  run_for(edit room, 240)
  expect prints_owed(room).size == 1 and room.lesson.stock.sheet.is_blank()
}

test "a key that's pressed with any tool can go on to spray, until another sheet comes" {
  var room = Classroom()
  room.obey(:pick_up(each(Tool.all)))
  for command in [Command.press_tool, :lift(hands.keyboard), :pick_up(:spray), :repeat_tool] {
    room.obey(command)
  }

  expect room.held().map(held => (held.tool, held.is_working)) == [(Tool.spray, true)]
  for command in [Command.trace, :new_sheet, :repeat_tool] { room.obey(command) }
  expect room.held().map(held => held.is_working) == [false]
}
