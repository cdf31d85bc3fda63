// What the classroom's tests share. They're in tests/classroom, with a file for each subject.
import ./rules/paper { vector }
import ./rules/pencil { Drawing }
import ./rules/print { Print }
import ./snapshot { Snapshot }
import ./tests/classroom/actions {
  Pause, PupilAction, PupilCommand, button_for, command_for, perform,
}

// ## Reaching inside
// Only this file may touch a classroom's private parts, so the others go through these.

pub fn scatter(edit room: Classroom, count: Int) { room.lesson.scatter(count) }

pub fn use_tool(edit room: Classroom, held: Held) { room.lesson.use_tool(held) }

// Puts the magnets there at once, with no glide.
pub fn lay_magnets(edit room: Classroom, magnets: Layout) { room.lesson.magnets = magnets }

// Unlike Watch the teacher, this stops no spray and hangs no print.
pub fn bring_in_teacher(edit room: Classroom) { room.teacher = Teacher.opening() }

pub fn stop_sprays(edit room: Classroom) { room.stop_spraying() }

// Moves the magnets on, and nothing else.
pub fn glide_for(edit room: Classroom, steps: Int) {
  for _ in 0..steps { room.step_glide() }
}

pub fn glide_in(room: Classroom) -> Glide? { room.glide }

pub fn sweeps_in(room: Classroom) -> List<Sweep> { room.sweeps }

// Runs a sweep's tool without moving the filings, which would make these tests slow.
pub fn sweep_quickly(edit room: Classroom, tool: Tool) {
  room.obey(:sweep(tool))
  while not room.held().is_empty() { room.use_tools() }
}

// ## Working the tools

pub fn run_for(edit room: Classroom, steps: Int) {
  for _ in 0..steps { room.step() }
}

pub fn hold(edit room: Classroom, tool: Tool, at: Vector, steps: Int) {
  room.obey(:pick_up(tool))
  room.obey(:press(1, at))
  run_for(edit room, steps)
  room.obey(:lift(1))
}

pub fn drag(edit room: Classroom, from: Vector, to: Vector) {
  for command in [Command.press(1, from), :move(1, to), :lift(1)] { room.obey(command) }
}

// One step of a spray that's wide enough to fix every loose filing.
pub fn spray_everywhere(edit room: Classroom) {
  use_tool(edit room, Held { tool: :spray, at: paper.center, ink: :rose, radius: 1000.0 })
}

// ## Prints

pub fn make_small_print(edit room: Classroom, ink: Ink) {
  room.obey(:choose_ink(ink))
  hold(edit room, :shaker, vector(40.0, 40.0), 1)
  hold(edit room, :spray, vector(40.0, 40.0), 1)
}

pub fn hang_small_prints(edit room: Classroom, inks: [Ink]) {
  for ink in inks {
    make_small_print(edit room, ink)
    room.obey(:new_sheet)
  }
}

pub fn press_print(edit room: Classroom, index: Int) {
  left_edge = shelf.place_of(index, room.lesson.stock.hung.size) - vector(22.0, 0.0)
  room.obey(:press(1, left_edge))
  room.obey(:lift(1))
}

pub fn prints_owed(room: Classroom) -> List<Print> {
  room.lesson.stock.owed.map(picture => picture.print)
}

// ## Compasses and pencil

pub const north_pole = vector(175.0, 100.0)
pub const south_pole = vector(105.0, 100.0)

pub const twelve_places: List<Vector> =
  List.filled_by(12, k => vector(F64(k % 6 + 1) * 40.0, if k < 6 { 30.0 } else { 170.0 }))

pub fn set_down(edit room: Classroom, places: [Vector]) {
  room.obey(:pick_up(:compass))
  for at in places { drag(edit room, at, at) }
}

// Presses Trace, and returns the reason that's given if nothing is drawn.
pub fn press_trace(edit room: Classroom) -> Refusal? {
  room.forget_refusal()
  room.obey(:trace)
  room.refusal
}

pub fn drawings(room: Classroom) -> List<Drawing> { room.lesson.stock.sheet.pencil.drawings }

// ## Rooms to start from

// The first screen, without the teacher, after five seconds.
pub fn at_rest() -> Classroom {
  var room = Classroom.prepared(has_teacher: false)
  run_for(edit room, 300)
  room
}

// A bare sheet, after all but this many filings have gone into a print.
pub fn with_shaker_down_to(count: Int) -> Classroom {
  var room = Classroom()
  while room.lesson.stock.in_shaker > count {
    scatter(edit room, min(room.lesson.stock.in_shaker - count, 1000))
    spray_everywhere(edit room)
  }

  room.obey(:new_sheet)
  room
}

// Nineteen prints hang, and the last 200 or so filings are shared by the paper and the shaker.
pub fn late_in_the_lesson() -> Classroom {
  var room = with_shaker_down_to(850)
  hang_small_prints(edit room, [Ink.jade; 18])
  scatter(edit room, 100)
  room
}

// ## Tests that have no file yet

test "whatever three pupils do at once, the filings stay whole and the prints only grow" (
  commands: [PupilCommand; 24],
) {
  set_time_limit(120s)
  var room = Classroom()
  scatter(edit room, 100)
  for drawn in commands {
    printed = room.lesson.stock.tally().in_prints
    room.obey(command_for(drawn, room.lesson.magnets))
    room.step()
    stock = room.lesson.stock
    expect stock.tally().total() == 300_000 and stock.tally().in_prints >= printed
    expect stock.loose.all(filing => filing.heading.length().is_near(1.0, 1e-9))
  }
}

data Turn { action: PupilAction, pause: Pause }

type Milestone = sweep_over | pour_over | tap_over | full_paper | empty_shaker | full_shelf

// Watches a lesson, and notes how far it gets. A pour is `clean` if nobody sprinkles during it.
data Watch { reached: Set<Milestone> = Set(), is_pour_clean: Bool = true }

fn Watch.step(edit self, edit room: Classroom) {
  sweep_count = sweeps_in(room).size
  was_pouring = room.lesson.surface.slope > 0.0
  was_trembling = not room.lesson.surface.taps.is_empty()
  before = room.lesson.stock.tally()
  room.step()

  (stock, surface) = (room.lesson.stock, room.lesson.surface)
  at_work = room.held().filter(held => held.is_working).map(held => held.tool)
  is_pouring = was_pouring or surface.slope > 0.0
  expect stock.in_shaker >= before.in_shaker or at_work.has(:shaker)
  expect stock.in_shaker <= before.in_shaker or is_pouring
  expect stock.tally().in_prints == before.in_prints or at_work.has(:spray)

  @is_pour_clean = (@is_pour_clean or not was_pouring) and not at_work.has(:shaker)
  if was_pouring and surface.slope == 0.0 and @is_pour_clean {
    expect stock.loose.size == 0
    @reached.add(:pour_over)
  }

  if sweeps_in(room).size < sweep_count { @reached.add(:sweep_over) }
  if was_trembling and surface.taps.is_empty() { @reached.add(:tap_over) }
  if at_work.has(:shaker) and stock.loose.size == 18_000 { @reached.add(:full_paper) }
  if at_work.has(:shaker) and stock.in_shaker == 0 { @reached.add(:empty_shaker) }
  if stock.hung.size == 20 and not stock.sheet.is_blank() { @reached.add(:full_shelf) }
}

// The pupils take their turns and then leave, and the bench has to come to rest.
fn Watch.play(edit self, edit room: Classroom, turns: [Turn]) {
  for turn in turns {
    perform(edit room, turn.action)
    for _ in 0..turn.pause.steps { @step(edit room) }
    snapshot = Snapshot.of(room)
    expect snapshot.status.tally.total() == 300_000 and snapshot.magnets.size <= 6
    expect room.lesson.stock.loose.all(filing => filing.heading.length().is_near(1.0, 1e-9))
  }

  for pointer in [0, 1, 2, hands.keyboard] { room.obey(:lift(pointer)) }
  room.obey(:pick_up(:hand))

  // A sweep may have to wait two seconds for a pour, and five for another sweep.
  if room.lesson.surface.slope > 0.0 and not sweeps_in(room).is_empty() {
    for _ in 0..120 { @step(edit room) }
  }

  if sweeps_in(room).size > 1 {
    for _ in 0..300 { @step(edit room) }
  }

  // It then has up to five seconds to go, and the filings have three.
  for _ in 0..480 { @step(edit room) }
  lesson = room.lesson
  expect room.held().is_empty() and glide_in(room) is none
  expect lesson.surface.taps.is_empty() and lesson.stock.has_settled()
  expect lesson.stock.loose.count(filing => not filing.is_resting) == 0
  expect lesson.magnets.all(one => paper.holds(one.at))
}

test "whatever three pupils do with the last filings, the bench comes to rest" (turns: [Turn; 24]) {
  set_time_limit(10m)
  var room = late_in_the_lesson(), watch = Watch {}
  watch.play(edit room, turns)
}

// Drawn turns needn't get far, and would be too slow on a full paper. These reach every limit, with
// each thing started while others are under way.
const busy_turns: [(PupilAction, Pause)] = [
  (:use_tool(0, :shaker), :moment),
  (:command(:arrange(:cross)), :moment),
  (:tap, :moment),
  (:use_tool(1, :spray), :moment),
  (:command(:pick_up(:hand)), :instant),
  (:command(:grab(2, 0)), :blink),
  (:command(:move(2, 90, 70)), :short),
  (button_for(:new_sheet), :moment),
  (:press_print(3), :blink),
  (button_for(:sweep(:shaker)), :long),
  (button_for(:new_sheet), :long),
  (:command(:lift(0)), :long),
  (:tap, :moment),
  (button_for(:sweep(:spray)), :short),
  (button_for(:pour_back), :long),
]

test "three pupils fill the paper and the shelf, empty the shaker, and see everything through" {
  set_time_limit(10m)
  var room = with_shaker_down_to(19_500), watch = Watch {}
  hang_small_prints(edit room, [Ink.jade; 18])
  scatter(edit room, 17_700)
  watch.play(edit room, busy_turns.map(((action, pause)) => Turn { action, pause }))
  expect Milestone.all.filter(one => not watch.reached.has(one)) == []
}
