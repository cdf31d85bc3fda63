// Trace, and the pencil that it leaves on a sheet.
import ../../arrangements { Arrangement }
import ../../classroom {
  Classroom, Command, at_rest, drag, drawings, glide_in, lay_magnets, north_pole, press_print,
  press_trace, run_for, scatter, set_down, south_pole, stop_sprays, sweeps_in, twelve_places,
}
import ../../physics/field
import ../../rules/paper { Vector, vector }
import ../../rules/pencil { Drawing, Subject }
import ../../rules/print { Ink }
import ../../rules/stock { Tally }
import ../../tools { Tool }
import ./actions { Pause, Place }

fn runs_between(line: Drawing, from: Vector, to: Vector, within: F64) -> Bool {
  (line.path[0] - from).length() < within and (line.path[line.path.size - 1] - to).length() < within
}

test "Trace is refused while the magnets are being cleared, and once they've gone" {
  var room = Classroom()
  set_down(edit room, [vector(140.0, 50.0)])
  room.obey(:arrange([]))
  run_for(edit room, 40)
  expect press_trace(edit room) == :magnets_gliding
  run_for(edit room, 60)
  expect press_trace(edit room) == :no_magnets and room.lesson.stock.sheet.is_blank()
}

test "Trace waits for Repel, and then draws both bars and a line out to each edge" {
  var room = Classroom()
  room.obey(:arrange(Arrangement.repel.magnets()))
  expect press_trace(edit room) == :magnets_gliding and drawings(room) == []
  run_for(edit room, 90)
  set_down(edit room, [paper.center, vector(140.0, 60.0), vector(140.0, 140.0)])
  expect press_trace(edit room) is none

  [left, right, up, down] = drawings(room) else panic("there should be four drawings")
  bars = Arrangement.repel.magnets()
  expect left.subject == :outline(bars[0]) and right.subject == :outline(bars[1])
  expect runs_between(up, paper.center, vector(140.0, 0.0), 1.0)
  expect runs_between(down, paper.center, vector(140.0, 200.0), 1.0)
  expect up.arrows.all(arrow => arrow.heading.y < -0.99) and not up.arrows.is_empty()
  expect down.arrows.all(arrow => arrow.heading.y > 0.99) and not down.arrows.is_empty()
}

test "a second color adds only what's new, and the pencil stays with its sheet" {
  var room = Classroom()
  set_down(edit room, [vector(140.0, 50.0), vector(220.0, 100.0)])
  room.obey(:pick_up_ink(:rose))
  expect press_trace(edit room) is none
  first = drawings(room)
  expect first.map(drawing => drawing.ink) == [:rose, :rose, :rose]
  expect runs_between(first[1], north_pole, south_pole, 3.0)
  expect runs_between(first[2], north_pole, vector(280.0, 100.0), 3.0)

  room.obey(:pick_up_ink(:jade))
  expect press_trace(edit room) == :nothing_new and drawings(room) == first
  drag(edit room, vector(140.0, 50.0), vector(140.0, 20.0))
  expect press_trace(edit room) is none
  all = drawings(room)
  expect all.size == 4 and all[..3] == first and all[3].ink == :jade
  expect all[3].path.min_by(at => at.y) == vector(140.0, 20.0)

  room.obey(:arrange(Arrangement.horseshoe.magnets()))
  run_for(edit room, 150)
  room.obey(:new_sheet)
  expect room.lesson.stock.hung[0].pencil.drawings == all and drawings(room) == []
  expect room.lesson.stock.tally() == Tally { in_shaker: 300_000, on_paper: 0, in_prints: 0 }
  expect room.compasses.places() == [vector(140.0, 20.0), vector(220.0, 100.0)]
  press_print(edit room, 0)
  expect drawings(room) == all
}

test "a sheet takes sixty lines and outlines, and a new sheet has room for its own" {
  var room = Classroom()
  set_down(edit room, twelve_places)
  for _ in 0..4 {
    expect press_trace(edit room) is none
    room.obey(:nudge(vector(4.0, 0.0), 0.0))
  }

  expect press_trace(edit room) == :sheet_full and drawings(room).size == 52
  for at in twelve_places[..5] { drag(edit room, at, vector(-20.0, 30.0)) }
  expect press_trace(edit room) is none and drawings(room).size == 60
  room.obey(:new_sheet)
  expect press_trace(edit room) is none and drawings(room).size == 8
  expect room.lesson.stock.hung[0].pencil.drawings.size == 60
}

test "no compass and no tracing changes any of the first screen's filings" {
  set_time_limit(5m)
  var room = at_rest()
  before = copy room.lesson
  set_down(edit room, twelve_places + [vector(60.0, 100.0)])
  expect room.refusal == :no_compass_left
  room.obey(:pick_up(:hand))
  for to in [paper.center, vector(140.0, -20.0)] {
    drag(edit room, room.compasses.places()[0], to)
    run_for(edit room, 10)
  }

  expect room.lesson.magnets == before.magnets and room.compasses.all.size == 11
  expect press_trace(edit room) is none and drawings(room).size == 12
  room.obey(:put_away_compasses)
  run_for(edit room, 240)
  stock = room.lesson.stock
  expect stock.loose == before.stock.loose and stock.links == before.stock.links
  expect stock.tally() == before.stock.tally()
}

test "a sweep goes on just the same with compasses and a tracing in its way" {
  set_time_limit(5m)
  var room = Classroom()
  scatter(edit room, 500)
  room.obey(:sweep(each(Tool.shaker, :spray)))
  run_for(edit room, 20)
  var plain = copy room
  set_down(edit room, twelve_places)
  expect press_trace(edit room) is none
  run_for(edit room, 40)
  run_for(edit plain, 40)
  expect sweeps_in(room) == sweeps_in(plain) and room.lesson.stock.loose == plain.lesson.stock.loose
  expect room.lesson.stock.sheet.marks == plain.lesson.stock.sheet.marks
}

// ## Drawn lessons, against a plain account of Trace

// What's done while pupils plot. The first five are about compasses and pencil, and the others
// change what there is to trace. With few slides, a magnet often lies as it did.
type PlottingAction =
  | touch(pupil: u8, place: Place)
  | carry(pupil: u8, x: i8, y: i8)
  | let_go(pupil: u8)
  | take_by_keys(Place)
  | trace(Ink)
  | slide(is_rightward: Bool)
  | other(u8)

const other_commands: [Command] = [
  :next_magnet,
  :new_sheet,
  :fetch_print(0),
  :tap(paper.center),
  :sweep(:spray),
  :arrange(Arrangement.attract.magnets()),
]

fn plotting_for(action: PlottingAction) -> List<Command> {
  match action {
    :touch(pupil, place) => [:press(pupil % 3, place.on_paper())]
    :carry(pupil, x, y) => [:move(pupil % 3, paper.center + vector(F64(x), F64(y)) * 1.2)]
    :let_go(pupil) => [:lift(pupil % 3)]
    :take_by_keys(place) => [:move(9, place.on_paper()), :take_away_compass]
    else => []
  }
}

// What a drawing is of, to the nearest thousandth, and whichever magnet lies on top.
fn name_of(subject: Subject) -> Text {
  match subject {
    :outline(one) => "{one.shape.name} {one.at.x.to_fixed(3)} {one.at.y.to_fixed(3)} {one.angle}"
    :line(spot, magnets) => {
      among = magnets.map(one => name_of(:outline(one))).sorted().join(", ")
      "{spot.x.to_fixed(3)} {spot.y.to_fixed(3)} among {among}"
    }
  }
}

// A plain account of what Trace should add: each magnet's outline, and the line of each compass
// that has a direction. It leaves out any that's drawn already, and adds none if they won't all
// fit.
fn names_to_add(room: Classroom) -> List<Text> {
  magnets = room.lesson.magnets
  var subjects = magnets.map(one => Subject.outline(one)), names = List<Text>()
  for at in room.compasses.places() {
    along = field.of_poles(magnets.flat_map(one => one.poles()), at).xy()
    if paper.holds(at) and along.length() >= 0.01 { subjects.push(:line(at, magnets)) }
  }

  drawn = drawings(room).map(drawing => name_of(drawing.subject))
  for name in subjects.map(name_of) {
    if not (drawn + names).has(name) { names.push(name) }
  }

  if glide_in(room) is not none or drawn.size + names.size > 60 { [] } else { names }
}

test "whatever three pupils plot, each sheet has just what was traced on it, and no filing feels it" (
  actions: [(PlottingAction, Pause); 24],
) {
  set_time_limit(10m)
  var room = Classroom()
  lay_magnets(edit room, Arrangement.attract.magnets())
  scatter(edit room, 40)
  var plain = copy room, traced = Map<Int, List<Drawing>>()
  set_down(edit room, twelve_places[..10])
  for (action, pause) in actions {
    for command in plotting_for(action) { room.obey(command) }
    if action is :trace(ink) {
      (before, wanted) = (drawings(room).size, names_to_add(room))
      room.obey(:pick_up_ink(ink))
      expect (press_trace(edit room) is none) == not wanted.is_empty()
      added = drawings(room)[before..]
      expect added.map(drawing => name_of(drawing.subject)) == wanted
      expect added.all(drawing => drawing.ink == ink)
      traced.get_or_insert(room.lesson.stock.sheet.number, []).extend(added)
    }

    shared: Command? = match action {
      :slide(is_rightward) => Command.nudge(vector(if is_rightward { 4.0 } else { -4.0 }, 0.0), 0.0)
      :other(index) => other_commands[Int(index) % other_commands.size]
      else => none
    }

    // Pencil makes a sheet a print, and a change of sheet stops a spray, so they'd differ in that.
    if shared is some(command) {
      room.obey(command)
      plain.obey(command)
      if command is :new_sheet | :fetch_print(_) {
        stop_sprays(edit room)
        stop_sprays(edit plain)
      }
    }

    run_for(edit room, pause.steps / 3)
    run_for(edit plain, pause.steps / 3)
    stock = room.lesson.stock
    expect stock.loose == plain.lesson.stock.loose and stock.links == plain.lesson.stock.links
    expect stock.tally() == plain.lesson.stock.tally()
    for number, wanted in traced {
      expect wanted.is_empty() or stock.print(number).pencil.drawings == wanted
    }
  }
}
