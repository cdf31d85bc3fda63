import ./rules/paper { vector }

fn run_for(edit room: Classroom, steps: Int) {
  for _ in 0..steps { room.step() }
}

fn hold(edit room: Classroom, tool: Tool, at: Vector, steps: Int) {
  room.obey(:pick_up(tool))
  room.obey(:press(1, at))
  run_for(edit room, steps)
  room.obey(:lift(1))
}

test "the shaker sprinkles around where it's held, and only while it's pressed" {
  var room = Classroom()
  hold(edit room, :shaker, vector(40.0, 40.0), 10)
  room.obey(:move(1, vector(200.0, 40.0)))
  run_for(edit room, 10)
  expect room.lesson.stock.loose.size == 360
  expect room.lesson.stock.loose.all(filing => (filing.at - vector(40.0, 40.0)).length() < 23.0)
}

test "nothing is spilled on the bench" {
  var room = Classroom()
  hold(edit room, :shaker, vector(-30.0, 40.0), 10)
  expect room.lesson.stock.in_shaker == 300_000
}

test "the spray fixes only what it reaches, and no magnet or tap moves a mark afterward" {
  var room = Classroom()
  hold(edit room, :shaker, vector(40.0, 40.0), 2)
  hold(edit room, :shaker, vector(240.0, 40.0), 1)
  room.obey(:choose_ink(:jade))
  hold(edit room, :spray, vector(40.0, 40.0), 60)
  marks = copy room.lesson.stock.sheet.marks
  expect marks.size == 72 and marks.all(mark => mark.ink == :jade and mark.filing.at.x < 70.0)

  room.obey(:pick_up(:hand))
  room.obey(:press(1, paper.center))
  room.obey(:move(1, vector(70.0, 40.0)))
  room.obey(:press(2, vector(9.0, 9.0)))
  run_for(edit room, 60)
  expect room.lesson.stock.sheet.marks == marks
}
