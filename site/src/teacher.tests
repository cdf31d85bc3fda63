fn commands_in(cues: [Cue]) -> List<Command> { cues.filter_map(cue => cue.command) }

test "two rounds go on one sheet, which is then hung" {
  expect commands_in(plan_round(0, Lesson())).last() == Command.sweep(:spray)
  expect commands_in(plan_round(1, Lesson())).last() == Command.new_sheet
}

test "when the shaker runs low, the teacher pours the filings back and prints no more" {
  set_time_limit(120s)
  var lesson = Lesson()
  while lesson.stock.in_shaker > 160_000 {
    lesson.scatter(1000)
    lesson.use_tool(Held { tool: :spray, at: paper.center, ink: :rose, radius: 1000.0 })
  }

  commands = commands_in(plan_round(0, lesson))
  expect commands.has(:pour_back) and not commands.has(:sweep(:spray))
}
