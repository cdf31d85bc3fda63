import ./rules/paper { vector }

// A page test draws frames after each press, but a slow computer may not.
test "prints that are taken within one frame get their pictures one at a time, in their order" {
  var running = start_bare()
  _ = advance(edit running, [:pick_up(:shaker), :press(1, vector(40.0, 40.0))], 1)
  commands: List<Command> = [
    :trace, :take_home, :take_home, :nudge(vector(4.0, 0.0), 0.0), :trace, :take_home,
  ]
  _ = advance(edit running, commands, 1)
  for left in [100.0, 104.0] {
    // The shaker is still at work, but only its first step's filings are in the pictures.
    print = advance(edit running, [], 1).next_picture?.print else panic("a picture is still owed")
    expect strokes_of(running, print.number).all.map(stroke => F64(stroke.from.x)).min() == left
    expect next_picture_slivers(running).size == 36
    finish_picture(edit running)
  }

  expect advance(edit running, [], 1).next_picture is none
}

test "a Save that repeats one that's owed adds no picture, even if more filings have fallen" {
  set_time_limit(5m)
  var running = start(has_teacher: false)
  _ = advance(edit running, [:save, :pick_up(:shaker), :press(1, vector(40.0, 40.0))], 5)
  expect advance(edit running, [:lift(1), :save], 0).status.owed_count == 1
  expect next_picture_slivers(running).size == 15_000

  finish_picture(edit running)
  expect advance(edit running, [:save], 0).status.owed_count == 1
  expect next_picture_slivers(running).size == 15_180
}
