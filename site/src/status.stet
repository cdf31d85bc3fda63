// What the page says in words and figures.
import ./arrangements { Arrangement }
import ./classroom { Classroom }
import ./hands
import ./lesson
import ./placing
import ./rules/paper { Vector }
import ./rules/print { Ink }
import ./rules/stock { Tally }
import ./tools { Tool }

pub data Status {
  tally: Tally = Tally { in_shaker: lesson.starting_count, on_paper: 0, in_prints: 0 },
  tool: Tool = :hand,
  ink: Ink = :indigo,
  caption: Text = "",
  arrangement: Arrangement? = none,
  can_add_magnet: Bool = true,
  hung_count: Size = 0,
  owed_count: Size = 0,
  has_prints: Bool = false,
  can_take_home: Bool = false,
  can_hang: Bool = false,
  has_nowhere_to_hang: Bool = false,
  has_teacher: Bool = false,
  can_sprinkle: Bool = true,
  can_grab: Bool = false,
}

pub fn Status.of(room: Classroom) -> Status {
  spec stock = room.lesson.stock

  claim result.tally.in_shaker + result.tally.on_paper + result.tally.in_prints == 300_000
  claim result.tally.in_shaker == stock.in_shaker and result.tally.on_paper == stock.loose.size
  claim result.has_prints == (not stock.sheet.is_blank() or stock.hung.size > 0)
  claim result.can_take_home == not stock.sheet.is_blank()
  claim result.owed_count == stock.owed.size
  claim result.can_hang == (not stock.sheet.is_blank() and stock.hung.size < 20)
  claim result.has_nowhere_to_hang == (not stock.sheet.is_blank() and stock.hung.size == 20)
  claim result.can_add_magnet == (room.lesson.magnets.size < 6)

  Status {
    tally: room.lesson.stock.tally(),
    tool: room.hands.tool,
    ink: room.hands.ink,
    caption: caption_for(room),
    arrangement: arrangement_in(room),
    can_add_magnet: placing.has_room(room.lesson.magnets),
    hung_count: room.lesson.stock.hung.size,
    owed_count: room.lesson.stock.owed.size,
    has_prints: not room.lesson.stock.sheet.is_blank() or not room.lesson.stock.hung.is_empty(),
    can_take_home: not room.lesson.stock.sheet.is_blank(),
    can_hang: room.lesson.stock.can_hang(),
    has_nowhere_to_hang: not room.lesson.stock.sheet.is_blank()
      and not room.lesson.stock.can_hang(),
    has_teacher: room.teacher is not none,
    can_sprinkle: room.lesson.can_sprinkle(),
    can_grab: room.hands.hover is some(at) and can_grab_at(at, room),
  }
}

fn can_grab_at(at: Vector, room: Classroom) -> Bool {
  room.reaches_compass(at)
    or (room.hands.tool == :hand and hands.magnet_at(room.lesson.magnets, at) is not none)
}

fn arrangement_in(room: Classroom) -> Arrangement? {
  Arrangement.all.first_where(one => one.magnets() == room.lesson.magnets)
}

fn caption_for(room: Classroom) -> Text {
  if room.teacher is some(teacher) { return teacher.words }
  match room.hands.tool {
    :hand | :shaker if room.lesson.stock.in_shaker == 0 and room.lesson.stock.loose.is_empty() =>
      "All the filings are in prints. Use the compasses and Trace, or start over for more."
    :hand if room.lesson.stock.loose.is_empty() =>
      "There are no loose filings on the paper. Sprinkle some from the shaker."
    :hand if arrangement_in(room) is some(one) => "{one.moral} Tap the paper, or drag a magnet."
    :hand => "Drag a magnet, or swing it by its end. Then tap the bare paper to free the filings."
    :shaker if room.lesson.stock.in_shaker == 0 =>
      "The shaker is empty. Pour some filings back, or start over."
    :shaker if not room.lesson.can_sprinkle() =>
      "The paper can't hold any more. Spray these filings, or pour them back."
    :shaker => "Hold the shaker over the paper to sprinkle iron filings."
    :lens =>
      "Each filing is a tiny magnet, with a red north and a blue south. Gold beads mark the links."
    :spray => "Fixative prints the filings for good. Then sprinkle more, for another color on top."
    :compass => "Press the paper to set a compass down. Its arrow points along the field, and Trace draws that line."
  }
}
