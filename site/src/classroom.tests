// What the classroom's tests share. They're in tests/classroom, with a file for each subject.
import ./rules/paper { vector }
import ./rules/pencil { Drawing }
import ./rules/print { Print }

// ## Reaching inside
// Only this file may touch a classroom's private parts, so the others go through these.

pub fn scatter(edit room: Classroom, count: Int) { room.lesson.scatter(count) }

pub fn use_tool(edit room: Classroom, held: Held) { room.lesson.use_tool(held) }

// Puts the magnets there at once, with no glide.
pub fn lay_magnets(edit room: Classroom, magnets: Layout) { room.lesson.magnets = magnets }

// Unlike Watch the teacher, this stops no spray and hangs no print.
pub fn bring_in_teacher(edit room: Classroom) { room.teacher = Teacher.opening() }

pub fn stop_sprays(edit room: Classroom) { room.stop_spraying() }

// Moves the magnets on, and nothing else.
pub fn glide_for(edit room: Classroom, steps: Int) {
  for _ in 0..steps { room.step_glide() }
}

pub fn glide_in(room: Classroom) -> Glide? { room.glide }

pub fn sweeps_in(room: Classroom) -> List<Sweep> { room.sweeps }

// Runs a sweep's tool without moving the filings, which would make these tests slow.
pub fn sweep_quickly(edit room: Classroom, tool: Tool) {
  room.obey(:sweep(tool))
  while not room.held().is_empty() { room.use_tools() }
}

// ## Working the tools

pub fn run_for(edit room: Classroom, steps: Int) {
  for _ in 0..steps { room.step() }
}

pub fn hold(edit room: Classroom, tool: Tool, at: Vector, steps: Int) {
  room.obey(:pick_up(tool))
  room.obey(:press(1, at))
  run_for(edit room, steps)
  room.obey(:lift(1))
}

pub fn drag(edit room: Classroom, from: Vector, to: Vector) {
  for command in [Command.press(1, from), :move(1, to), :lift(1)] { room.obey(command) }
}

// One step of a spray that's wide enough to fix every loose filing.
pub fn spray_everywhere(edit room: Classroom) {
  use_tool(edit room, Held { tool: :spray, at: paper.center, ink: :rose, radius: 1000.0 })
}

// ## Prints

pub fn make_small_print(edit room: Classroom, ink: Ink) {
  room.obey(:choose_ink(ink))
  hold(edit room, :shaker, vector(40.0, 40.0), 1)
  hold(edit room, :spray, vector(40.0, 40.0), 1)
}

pub fn hang_small_prints(edit room: Classroom, inks: [Ink]) {
  for ink in inks {
    make_small_print(edit room, ink)
    room.obey(:new_sheet)
  }
}

pub fn press_print(edit room: Classroom, index: Int) {
  left_edge = shelf.place_of(index, room.lesson.stock.hung.size) - vector(22.0, 0.0)
  room.obey(:press(1, left_edge))
  room.obey(:lift(1))
}

pub fn prints_owed(room: Classroom) -> List<Print> {
  room.lesson.stock.owed.map(picture => picture.print)
}

// ## Compasses and pencil

pub const north_pole = vector(175.0, 100.0)
pub const south_pole = vector(105.0, 100.0)

pub const twelve_places: List<Vector> =
  List.filled_by(12, k => vector(F64(k % 6 + 1) * 40.0, if k < 6 { 30.0 } else { 170.0 }))

pub fn set_down(edit room: Classroom, places: [Vector]) {
  room.obey(:pick_up(:compass))
  for at in places { drag(edit room, at, at) }
}

// Presses Trace, and returns the reason that's given if nothing is drawn.
pub fn press_trace(edit room: Classroom) -> Refusal? {
  room.forget_refusal()
  room.obey(:trace)
  room.refusal
}

pub fn drawings(room: Classroom) -> List<Drawing> { room.lesson.stock.sheet.pencil.drawings }

// ## Rooms to start from

// The first screen, without the teacher, after five seconds.
pub fn at_rest() -> Classroom {
  var room = Classroom.prepared(has_teacher: false)
  run_for(edit room, 300)
  room
}

// A bare sheet, after all but this many filings have gone into a print.
pub fn with_shaker_down_to(count: Int) -> Classroom {
  var room = Classroom()
  while room.lesson.stock.in_shaker > count {
    scatter(edit room, min(room.lesson.stock.in_shaker - count, 1000))
    spray_everywhere(edit room)
  }

  room.obey(:new_sheet)
  room
}

// Nineteen prints hang, and the last 200 or so filings are shared by the paper and the shaker.
pub fn late_in_the_lesson() -> Classroom {
  var room = with_shaker_down_to(850)
  hang_small_prints(edit room, [Ink.jade; 18])
  scatter(edit room, 100)
  room
}
