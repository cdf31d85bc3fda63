// The captions' advice as the filings run out.
import ../../classroom { Classroom, scatter, sweep_quickly, with_shaker_down_to }
import ../../snapshot { Snapshot }
import ../../tools { Tool }

fn caption_with(edit room: Classroom, tool: Tool) -> Text {
  room.obey(:pick_up(tool))
  Snapshot.of(room).status.caption
}

test "once every filing has gone home in a print, the Hand and the Shaker say so" {
  set_time_limit(10m)
  var room = Classroom()
  expect caption_with(edit room, :hand)
    == "There are no loose filings on the paper. Sprinkle some from the shaker."
  while room.lesson.stock.tally().in_prints < 300_000 {
    for tool in [Tool.shaker, :spray] { sweep_quickly(edit room, tool) }
    room.obey(:take_home)
    room.finish_picture()
  }

  for tool in [Tool.hand, :shaker] {
    expect caption_with(edit room, tool)
      == "All the filings are in prints. Use the compasses and Trace, or start over for more."
  }
}

test "the Hand and the Shaker advise only what can be done, wherever the filings are" {
  set_time_limit(10m)
  (in_shaker, on_paper) = (each(0, 1), each(0, 1, 18_000))
  var room = with_shaker_down_to(in_shaker + on_paper)
  scatter(edit room, on_paper)
  for tool in [Tool.hand, :shaker] {
    words = caption_with(edit room, tool).lower_ascii()
    if words.contains("sprinkle") { expect in_shaker > 0 and on_paper < 18_000 }
    if ["pour", "spray", "tap"].any(verb => words.contains(verb)) { expect on_paper > 0 }
    expect words.contains("all the filings are in prints") == (in_shaker + on_paper == 0)
  }
}
