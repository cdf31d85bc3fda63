// What the classroom's tests share. They're in tests/classroom, with a file for each subject.
import ./arrangements { Arrangement }
import ./physics/field
import ./rules/paper { vector }
import ./rules/pencil { Drawing, Subject }
import ./rules/print { Print }
import ./rules/stock { Tally }
import ./snapshot { Sliver, Snapshot }
import ./tests/classroom/actions {
  Pause, Place, PupilAction, PupilCommand, button_for, command_for, perform,
}

// ## Reaching inside
// Only this file may touch a classroom's private parts, so the others go through these.

pub fn scatter(edit room: Classroom, count: Int) { room.lesson.scatter(count) }

pub fn use_tool(edit room: Classroom, held: Held) { room.lesson.use_tool(held) }

// Puts the magnets there at once, with no glide.
pub fn lay_magnets(edit room: Classroom, magnets: Layout) { room.lesson.magnets = magnets }

// Unlike Watch the teacher, this stops no spray and hangs no print.
pub fn bring_in_teacher(edit room: Classroom) { room.teacher = Teacher.opening() }

pub fn stop_sprays(edit room: Classroom) { room.stop_spraying() }

// Moves the magnets on, and nothing else.
pub fn glide_for(edit room: Classroom, steps: Int) {
  for _ in 0..steps { room.step_glide() }
}

pub fn glide_in(room: Classroom) -> Glide? { room.glide }

pub fn sweeps_in(room: Classroom) -> List<Sweep> { room.sweeps }

// Runs a sweep's tool without moving the filings, which would make these tests slow.
pub fn sweep_quickly(edit room: Classroom, tool: Tool) {
  room.obey(:sweep(tool))
  while not room.held().is_empty() { room.use_tools() }
}

// ## Working the tools

pub fn run_for(edit room: Classroom, steps: Int) {
  for _ in 0..steps { room.step() }
}

pub fn hold(edit room: Classroom, tool: Tool, at: Vector, steps: Int) {
  room.obey(:pick_up(tool))
  room.obey(:press(1, at))
  run_for(edit room, steps)
  room.obey(:lift(1))
}

pub fn drag(edit room: Classroom, from: Vector, to: Vector) {
  for command in [Command.press(1, from), :move(1, to), :lift(1)] { room.obey(command) }
}

// One step of a spray that's wide enough to fix every loose filing.
pub fn spray_everywhere(edit room: Classroom) {
  use_tool(edit room, Held { tool: :spray, at: paper.center, ink: :rose, radius: 1000.0 })
}

// ## Prints

pub fn make_small_print(edit room: Classroom, ink: Ink) {
  room.obey(:choose_ink(ink))
  hold(edit room, :shaker, vector(40.0, 40.0), 1)
  hold(edit room, :spray, vector(40.0, 40.0), 1)
}

pub fn hang_small_prints(edit room: Classroom, inks: [Ink]) {
  for ink in inks {
    make_small_print(edit room, ink)
    room.obey(:new_sheet)
  }
}

pub fn press_print(edit room: Classroom, index: Int) {
  left_edge = shelf.place_of(index, room.lesson.stock.hung.size) - vector(22.0, 0.0)
  room.obey(:press(1, left_edge))
  room.obey(:lift(1))
}

pub fn prints_owed(room: Classroom) -> List<Print> {
  room.lesson.stock.owed.map(picture => picture.print)
}

// ## Compasses and pencil

pub const north_pole = vector(175.0, 100.0)
pub const south_pole = vector(105.0, 100.0)

pub const twelve_places: List<Vector> =
  List.filled_by(12, k => vector(F64(k % 6 + 1) * 40.0, if k < 6 { 30.0 } else { 170.0 }))

pub fn set_down(edit room: Classroom, places: [Vector]) {
  room.obey(:pick_up(:compass))
  for at in places { drag(edit room, at, at) }
}

// Presses Trace, and returns the reason that's given if nothing is drawn.
pub fn press_trace(edit room: Classroom) -> Refusal? {
  room.forget_refusal()
  room.obey(:trace)
  room.refusal
}

pub fn drawings(room: Classroom) -> List<Drawing> { room.lesson.stock.sheet.pencil.drawings }

// ## Rooms to start from

// The first screen, without the teacher, after five seconds.
pub fn at_rest() -> Classroom {
  var room = Classroom.prepared(has_teacher: false)
  run_for(edit room, 300)
  room
}

// A bare sheet, after all but this many filings have gone into a print.
pub fn with_shaker_down_to(count: Int) -> Classroom {
  var room = Classroom()
  while room.lesson.stock.in_shaker > count {
    scatter(edit room, min(room.lesson.stock.in_shaker - count, 1000))
    spray_everywhere(edit room)
  }

  room.obey(:new_sheet)
  room
}

// Nineteen prints hang, and the last 200 or so filings are shared by the paper and the shaker.
pub fn late_in_the_lesson() -> Classroom {
  var room = with_shaker_down_to(850)
  hang_small_prints(edit room, [Ink.jade; 18])
  scatter(edit room, 100)
  room
}

// ## Tests that have no file yet

test "the teacher never sprays a pupil's print, whether or not the shelf has room for it" {
  set_time_limit(5m)
  hung = each(18, 19, 20)
  var room = Classroom()
  hang_small_prints(edit room, List.filled(hung, Ink.rose))
  make_small_print(edit room, :jade)
  own = copy room.lesson.stock.sheet

  // The teacher's first spray starts after nearly 14 seconds.
  room.obey(:demonstrate)
  run_for(edit room, 15 * 60)
  expect room.lesson.stock.print(own.number) == own
  expect room.held().any(held => held.tool == :spray) == (hung == 18)

  // It stops as soon as a pupil joins in.
  printed = room.lesson.stock.tally().in_prints
  room.obey(:pick_up(:hand))
  run_for(edit room, 10)
  expect room.lesson.stock.tally().in_prints == printed
}

test "the lens puts a bead on just the north tips that hold a link" {
  set_time_limit(120s)
  var room = Classroom.prepared(has_teacher: false)
  room.obey(:pick_up(:lens))
  room.obey(:move(1, vector(140.0, 50.0)))
  (stock, lens) = (room.lesson.stock, Snapshot.of(room).lens else panic("there's no lens"))
  expect 0 < lens.close_ups.count(one => one.is_linked) < lens.close_ups.size
  for one in lens.close_ups {
    index = stock.loose.find_where(filing => Sliver.of(filing).middle() == one.sliver.middle())
      else panic("the lens shows a filing that isn't there")
    expect one.is_linked == (stock.links.tips[index].north is not none)
  }
}

test "whatever three pupils do at once, the filings stay whole and the prints only grow" (
  commands: [PupilCommand; 24],
) {
  set_time_limit(120s)
  var room = Classroom()
  scatter(edit room, 100)
  for drawn in commands {
    printed = room.lesson.stock.tally().in_prints
    room.obey(command_for(drawn, room.lesson.magnets))
    room.step()
    stock = room.lesson.stock
    expect stock.tally().total() == 300_000 and stock.tally().in_prints >= printed
    expect stock.loose.all(filing => filing.heading.length().is_near(1.0, 1e-9))
  }
}

data Turn { action: PupilAction, pause: Pause }

type Milestone = sweep_over | pour_over | tap_over | full_paper | empty_shaker | full_shelf

// Watches a lesson, and notes how far it gets. A pour is `clean` if nobody sprinkles during it.
data Watch { reached: Set<Milestone> = Set(), is_pour_clean: Bool = true }

fn Watch.step(edit self, edit room: Classroom) {
  sweep_count = sweeps_in(room).size
  was_pouring = room.lesson.surface.slope > 0.0
  was_trembling = not room.lesson.surface.taps.is_empty()
  before = room.lesson.stock.tally()
  room.step()

  (stock, surface) = (room.lesson.stock, room.lesson.surface)
  at_work = room.held().filter(held => held.is_working).map(held => held.tool)
  is_pouring = was_pouring or surface.slope > 0.0
  expect stock.in_shaker >= before.in_shaker or at_work.has(:shaker)
  expect stock.in_shaker <= before.in_shaker or is_pouring
  expect stock.tally().in_prints == before.in_prints or at_work.has(:spray)

  @is_pour_clean = (@is_pour_clean or not was_pouring) and not at_work.has(:shaker)
  if was_pouring and surface.slope == 0.0 and @is_pour_clean {
    expect stock.loose.size == 0
    @reached.add(:pour_over)
  }

  if sweeps_in(room).size < sweep_count { @reached.add(:sweep_over) }
  if was_trembling and surface.taps.is_empty() { @reached.add(:tap_over) }
  if at_work.has(:shaker) and stock.loose.size == 18_000 { @reached.add(:full_paper) }
  if at_work.has(:shaker) and stock.in_shaker == 0 { @reached.add(:empty_shaker) }
  if stock.hung.size == 20 and not stock.sheet.is_blank() { @reached.add(:full_shelf) }
}

// The pupils take their turns and then leave, and the bench has to come to rest.
fn Watch.play(edit self, edit room: Classroom, turns: [Turn]) {
  for turn in turns {
    perform(edit room, turn.action)
    for _ in 0..turn.pause.steps { @step(edit room) }
    snapshot = Snapshot.of(room)
    expect snapshot.status.tally.total() == 300_000 and snapshot.magnets.size <= 6
    expect room.lesson.stock.loose.all(filing => filing.heading.length().is_near(1.0, 1e-9))
  }

  for pointer in [0, 1, 2, hands.keyboard] { room.obey(:lift(pointer)) }
  room.obey(:pick_up(:hand))

  // A sweep may have to wait two seconds for a pour, and five for another sweep.
  if room.lesson.surface.slope > 0.0 and not sweeps_in(room).is_empty() {
    for _ in 0..120 { @step(edit room) }
  }

  if sweeps_in(room).size > 1 {
    for _ in 0..300 { @step(edit room) }
  }

  // It then has up to five seconds to go, and the filings have three.
  for _ in 0..480 { @step(edit room) }
  lesson = room.lesson
  expect room.held().is_empty() and glide_in(room) is none
  expect lesson.surface.taps.is_empty() and lesson.stock.has_settled()
  expect lesson.stock.loose.count(filing => not filing.is_resting) == 0
  expect lesson.magnets.all(one => paper.holds(one.at))
}

test "whatever three pupils do with the last filings, the bench comes to rest" (turns: [Turn; 24]) {
  set_time_limit(10m)
  var room = late_in_the_lesson(), watch = Watch {}
  watch.play(edit room, turns)
}

// Drawn turns needn't get far, and would be too slow on a full paper. These reach every limit, with
// each thing started while others are under way.
const busy_turns: [(PupilAction, Pause)] = [
  (:use_tool(0, :shaker), :moment),
  (:command(:arrange(:cross)), :moment),
  (:tap, :moment),
  (:use_tool(1, :spray), :moment),
  (:command(:pick_up(:hand)), :instant),
  (:command(:grab(2, 0)), :blink),
  (:command(:move(2, 90, 70)), :short),
  (button_for(:new_sheet), :moment),
  (:press_print(3), :blink),
  (button_for(:sweep(:shaker)), :long),
  (button_for(:new_sheet), :long),
  (:command(:lift(0)), :long),
  (:tap, :moment),
  (button_for(:sweep(:spray)), :short),
  (button_for(:pour_back), :long),
]

test "three pupils fill the paper and the shelf, empty the shaker, and see everything through" {
  set_time_limit(10m)
  var room = with_shaker_down_to(19_500), watch = Watch {}
  hang_small_prints(edit room, [Ink.jade; 18])
  scatter(edit room, 17_700)
  watch.play(edit room, busy_turns.map(((action, pause)) => Turn { action, pause }))
  expect Milestone.all.filter(one => not watch.reached.has(one)) == []
}

fn runs_between(line: Drawing, from: Vector, to: Vector, within: F64) -> Bool {
  (line.path[0] - from).length() < within and (line.path[line.path.size - 1] - to).length() < within
}

test "Trace is refused while the magnets are being cleared, and once they've gone" {
  var room = Classroom()
  set_down(edit room, [vector(140.0, 50.0)])
  room.obey(:arrange([]))
  run_for(edit room, 40)
  expect press_trace(edit room) == :magnets_gliding
  run_for(edit room, 60)
  expect press_trace(edit room) == :no_magnets and room.lesson.stock.sheet.is_blank()
}

test "Trace waits for Repel, and then draws both bars and a line out to each edge" {
  var room = Classroom()
  room.obey(:arrange(Arrangement.repel.magnets()))
  expect press_trace(edit room) == :magnets_gliding and drawings(room) == []
  run_for(edit room, 90)
  set_down(edit room, [paper.center, vector(140.0, 60.0), vector(140.0, 140.0)])
  expect press_trace(edit room) is none

  [left, right, up, down] = drawings(room) else panic("there should be four drawings")
  bars = Arrangement.repel.magnets()
  expect left.subject == :outline(bars[0]) and right.subject == :outline(bars[1])
  expect runs_between(up, paper.center, vector(140.0, 0.0), 1.0)
  expect runs_between(down, paper.center, vector(140.0, 200.0), 1.0)
  expect up.arrows.all(arrow => arrow.heading.y < -0.99) and not up.arrows.is_empty()
  expect down.arrows.all(arrow => arrow.heading.y > 0.99) and not down.arrows.is_empty()
}

test "a second color adds only what's new, and the pencil stays with its sheet" {
  var room = Classroom()
  set_down(edit room, [vector(140.0, 50.0), vector(220.0, 100.0)])
  room.obey(:pick_up_ink(:rose))
  expect press_trace(edit room) is none
  first = drawings(room)
  expect first.map(drawing => drawing.ink) == [:rose, :rose, :rose]
  expect runs_between(first[1], north_pole, south_pole, 3.0)
  expect runs_between(first[2], north_pole, vector(280.0, 100.0), 3.0)

  room.obey(:pick_up_ink(:jade))
  expect press_trace(edit room) == :nothing_new and drawings(room) == first
  drag(edit room, vector(140.0, 50.0), vector(140.0, 20.0))
  expect press_trace(edit room) is none
  all = drawings(room)
  expect all.size == 4 and all[..3] == first and all[3].ink == :jade
  expect all[3].path.min_by(at => at.y) == vector(140.0, 20.0)

  room.obey(:arrange(Arrangement.horseshoe.magnets()))
  run_for(edit room, 150)
  room.obey(:new_sheet)
  expect room.lesson.stock.hung[0].pencil.drawings == all and drawings(room) == []
  expect room.lesson.stock.tally() == Tally { in_shaker: 300_000, on_paper: 0, in_prints: 0 }
  expect room.compasses.places() == [vector(140.0, 20.0), vector(220.0, 100.0)]
  press_print(edit room, 0)
  expect drawings(room) == all
}

test "no compass and no tracing changes any of the first screen's filings" {
  set_time_limit(5m)
  var room = at_rest()
  before = copy room.lesson
  set_down(edit room, twelve_places + [vector(60.0, 100.0)])
  expect room.refusal == :no_compass_left
  room.obey(:pick_up(:hand))
  for to in [paper.center, vector(140.0, -20.0)] {
    drag(edit room, room.compasses.places()[0], to)
    run_for(edit room, 10)
  }

  expect room.lesson.magnets == before.magnets and room.compasses.all.size == 11
  expect press_trace(edit room) is none and drawings(room).size == 12
  room.obey(:put_away_compasses)
  run_for(edit room, 240)
  stock = room.lesson.stock
  expect stock.loose == before.stock.loose and stock.links == before.stock.links
  expect stock.tally() == before.stock.tally()
}

test "a sweep goes on just the same with compasses and a tracing in its way" {
  set_time_limit(5m)
  var room = Classroom()
  scatter(edit room, 500)
  room.obey(:sweep(each(Tool.shaker, :spray)))
  run_for(edit room, 20)
  var plain = copy room
  set_down(edit room, twelve_places)
  expect press_trace(edit room) is none
  run_for(edit room, 40)
  run_for(edit plain, 40)
  expect sweeps_in(room) == sweeps_in(plain) and room.lesson.stock.loose == plain.lesson.stock.loose
  expect room.lesson.stock.sheet.marks == plain.lesson.stock.sheet.marks
}

test "a sheet takes sixty lines and outlines, and a new sheet has room for its own" {
  var room = Classroom()
  set_down(edit room, twelve_places)
  for _ in 0..4 {
    expect press_trace(edit room) is none
    room.obey(:nudge(vector(4.0, 0.0), 0.0))
  }

  expect press_trace(edit room) == :sheet_full and drawings(room).size == 52
  for at in twelve_places[..5] { drag(edit room, at, vector(-20.0, 30.0)) }
  expect press_trace(edit room) is none and drawings(room).size == 60
  room.obey(:new_sheet)
  expect press_trace(edit room) is none and drawings(room).size == 8
  expect room.lesson.stock.hung[0].pencil.drawings.size == 60
}

test "the teacher neither sprays nor traces on a sheet that has only pencil, full shelf or not" {
  set_time_limit(5m)
  var room = Classroom()
  hang_small_prints(edit room, List.filled(each(0, 20), Ink.rose))
  set_down(edit room, twelve_places)
  room.obey(:trace)
  own = copy room.lesson.stock.sheet
  room.obey(:demonstrate)
  run_for(edit room, 15 * 60)
  stock = room.lesson.stock
  expect stock.print(own.number) == own and room.compasses.places() == twelve_places
  expect (stock.hung + [stock.sheet]).sum(print => print.pencil.drawings.size) == 13
}

// What's done while pupils plot. The first five are about compasses and pencil, and the others
// change what there is to trace. With few slides, a magnet often lies as it did.
type PlottingAction =
  | touch(pupil: u8, place: Place)
  | carry(pupil: u8, x: i8, y: i8)
  | let_go(pupil: u8)
  | take_by_keys(Place)
  | trace(Ink)
  | slide(is_rightward: Bool)
  | other(u8)

const other_commands: [Command] = [
  :next_magnet,
  :new_sheet,
  :fetch_print(0),
  :tap(paper.center),
  :sweep(:spray),
  :arrange(Arrangement.attract.magnets()),
]

fn plotting_for(action: PlottingAction) -> List<Command> {
  match action {
    :touch(pupil, place) => [:press(pupil % 3, place.on_paper())]
    :carry(pupil, x, y) => [:move(pupil % 3, paper.center + vector(F64(x), F64(y)) * 1.2)]
    :let_go(pupil) => [:lift(pupil % 3)]
    :take_by_keys(place) => [:move(9, place.on_paper()), :take_away_compass]
    else => []
  }
}

// What a drawing is of, to the nearest thousandth, and whichever magnet lies on top.
fn name_of(subject: Subject) -> Text {
  match subject {
    :outline(one) => "{one.shape.name} {one.at.x.to_fixed(3)} {one.at.y.to_fixed(3)} {one.angle}"
    :line(spot, magnets) => {
      among = magnets.map(one => name_of(:outline(one))).sorted().join(", ")
      "{spot.x.to_fixed(3)} {spot.y.to_fixed(3)} among {among}"
    }
  }
}

// A plain account of what Trace should add: each magnet's outline, and the line of each compass
// that has a direction. It leaves out any that's drawn already, and adds none if they won't all
// fit.
fn names_to_add(room: Classroom) -> List<Text> {
  magnets = room.lesson.magnets
  var subjects = magnets.map(one => Subject.outline(one)), names = List<Text>()
  for at in room.compasses.places() {
    along = field.of_poles(magnets.flat_map(one => one.poles()), at).xy()
    if paper.holds(at) and along.length() >= 0.01 { subjects.push(:line(at, magnets)) }
  }

  drawn = drawings(room).map(drawing => name_of(drawing.subject))
  for name in subjects.map(name_of) {
    if not (drawn + names).has(name) { names.push(name) }
  }

  if glide_in(room) is not none or drawn.size + names.size > 60 { [] } else { names }
}

test "whatever three pupils plot, each sheet has just what was traced on it, and no filing feels it" (
  actions: [(PlottingAction, Pause); 24],
) {
  set_time_limit(10m)
  var room = Classroom()
  lay_magnets(edit room, Arrangement.attract.magnets())
  scatter(edit room, 40)
  var plain = copy room, traced = Map<Int, List<Drawing>>()
  set_down(edit room, twelve_places[..10])
  for (action, pause) in actions {
    for command in plotting_for(action) { room.obey(command) }
    if action is :trace(ink) {
      (before, wanted) = (drawings(room).size, names_to_add(room))
      room.obey(:pick_up_ink(ink))
      expect (press_trace(edit room) is none) == not wanted.is_empty()
      added = drawings(room)[before..]
      expect added.map(drawing => name_of(drawing.subject)) == wanted
      expect added.all(drawing => drawing.ink == ink)
      traced.get_or_insert(room.lesson.stock.sheet.number, []).extend(added)
    }

    shared: Command? = match action {
      :slide(is_rightward) => Command.nudge(vector(if is_rightward { 4.0 } else { -4.0 }, 0.0), 0.0)
      :other(index) => other_commands[Int(index) % other_commands.size]
      else => none
    }

    // Pencil makes a sheet a print, and a change of sheet stops a spray, so they'd differ in that.
    if shared is some(command) {
      room.obey(command)
      plain.obey(command)
      if command is :new_sheet | :fetch_print(_) {
        stop_sprays(edit room)
        stop_sprays(edit plain)
      }
    }

    run_for(edit room, pause.steps / 3)
    run_for(edit plain, pause.steps / 3)
    stock = room.lesson.stock
    expect stock.loose == plain.lesson.stock.loose and stock.links == plain.lesson.stock.links
    expect stock.tally() == plain.lesson.stock.tally()
    for number, wanted in traced {
      expect wanted.is_empty() or stock.print(number).pencil.drawings == wanted
    }
  }
}

test "the teacher takes no print home, even when the shelf is full" {
  set_time_limit(5m)
  var room = Classroom()
  hang_small_prints(edit room, [Ink.rose; 20])
  room.obey(:trace)
  room.obey(:demonstrate)
  run_for(edit room, 40 * 60)
  expect prints_owed(room) == [] and drawings(room).size == 1
}

fn caption_with(edit room: Classroom, tool: Tool) -> Text {
  room.obey(:pick_up(tool))
  Snapshot.of(room).status.caption
}

test "once every filing has gone home in a print, the Hand and the Shaker say so" {
  set_time_limit(10m)
  var room = Classroom()
  expect caption_with(edit room, :hand)
    == "There are no loose filings on the paper. Sprinkle some from the shaker."
  while room.lesson.stock.tally().in_prints < 300_000 {
    for tool in [Tool.shaker, :spray] { sweep_quickly(edit room, tool) }
    room.obey(:take_home)
    room.finish_picture()
  }

  for tool in [Tool.hand, :shaker] {
    expect caption_with(edit room, tool)
      == "All the filings are in prints. Use the compasses and Trace, or start over for more."
  }
}

test "the Hand and the Shaker advise only what can be done, wherever the filings are" {
  set_time_limit(10m)
  (in_shaker, on_paper) = (each(0, 1), each(0, 1, 18_000))
  var room = with_shaker_down_to(in_shaker + on_paper)
  scatter(edit room, on_paper)
  for tool in [Tool.hand, :shaker] {
    words = caption_with(edit room, tool).lower_ascii()
    if words.contains("sprinkle") { expect in_shaker > 0 and on_paper < 18_000 }
    if ["pour", "spray", "tap"].any(verb => words.contains(verb)) { expect on_paper > 0 }
    expect words.contains("all the filings are in prints") == (in_shaker + on_paper == 0)
  }
}
