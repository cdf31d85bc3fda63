// Take home and Save, and the line of pictures that they share.
import ../../arrangements { Arrangement }
import ../../classroom {
  Classroom, Command, at_rest, bring_in_teacher, drawings, glide_in, late_in_the_lesson,
  press_trace, prints_owed, run_for, scatter, set_down, sweeps_in,
}
import ../../rules/paper { vector }
import ../../rules/print { Print }
import ../../rules/stock { OwedPicture }
import ../../snapshot { Snapshot }
import ./actions { Pause, PupilAction, button_for, command_for, perform }

test "a blank sheet isn't taken home, but a traced one is, and can then be traced afresh" {
  var room = Classroom()
  room.obey(:take_home)
  expect room.lesson.stock == Classroom().lesson.stock

  set_down(edit room, [vector(140.0, 50.0)])
  room.obey(:trace)
  traced = copy room.lesson.stock.sheet
  for command in [Command.take_home, :take_home, :fetch_print(0)] { room.obey(command) }
  run_for(edit room, 60)
  expect prints_owed(room) == [traced] and room.lesson.stock.sheet.is_blank()
  expect room.lesson.stock.hung == [] and Snapshot.of(room).shelf_share == 0
  expect room.lesson.magnets == Arrangement.bar.magnets()
  expect room.compasses.places() == [vector(140.0, 50.0)]
  expect press_trace(edit room) is none and drawings(room) == traced.pencil.drawings
}

test "a print goes home past a full shelf, and one that's fetched and taken makes room there" {
  var room = Classroom()
  for _ in 0..20 {
    for command in [Command.trace, :new_sheet] { room.obey(command) }
  }

  hung = copy room.lesson.stock.hung
  for command in [Command.trace, :take_home] { room.obey(command) }
  expect room.lesson.stock.hung == hung and room.lesson.stock.sheet.is_blank()
  for command in [Command.fetch_print(0), :take_home] { room.obey(command) }
  expect room.lesson.stock.hung == hung[1..] and prints_owed(room)[1..] == [hung[0]]
  for command in [Command.trace, :new_sheet] { room.obey(command) }
  expect room.lesson.stock.hung.size == 20
}

test "taking a print home changes none of the first screen's filings" {
  set_time_limit(5m)
  var room = at_rest()
  before = copy room.lesson.stock
  for command in [Command.trace, :take_home] { room.obey(command) }
  run_for(edit room, 240)
  stock = room.lesson.stock
  expect stock.loose.size == 15_000 and stock.loose == before.loose and stock.links == before.links
  expect stock.owed.map(picture => picture.loose) == [before.loose]
}

test "Sprinkle all drops just the same filings when a print goes home on the way" {
  set_time_limit(5m)
  var room = Classroom()
  room.obey(:sweep(:shaker))
  run_for(edit room, 120)
  var plain = copy room
  for command in [Command.trace, :take_home] { room.obey(command) }
  expect room.lesson.stock.owed.size == 1
  run_for(edit room, 190)
  run_for(edit plain, 190)
  expect sweeps_in(room) == [] and room.lesson.stock.loose.size > 14_500
  expect room.lesson.stock.loose == plain.lesson.stock.loose
}

test "Save leaves the teacher at work, and its sheet isn't sprayed on in the picture" {
  var room = Classroom()
  scatter(edit room, 300)
  room.obey(:sweep(:spray))
  run_for(edit room, 60)
  bring_in_teacher(edit room)
  marks = copy room.lesson.stock.sheet.marks
  room.obey(:save)
  run_for(edit room, 60)
  room.obey(:save)
  later = room.lesson.stock.sheet.marks
  expect room.teacher is not none and 0 < marks.size < later.size
  expect prints_owed(room).map(print => print.marks) == [marks, later]
}

// ## Drawn lessons, against a plain list of what's owed

// Save's copy has a number of its own, and this gives it its sheet's.
fn as_pressed(picture: OwedPicture) -> OwedPicture {
  :saved(number) = picture.origin else return picture
  OwedPicture { ..picture, print: Print { ..picture.print, number } }
}

// What's done while pictures are owed. A picture is finished whenever the page has made it, which
// may be much later. `other` can take a print home or change the sheet too, but too seldom to keep
// a line going.
type PictureAction =
  | take_home
  | save
  | finish_picture
  | trace
  | hang
  | fetch(u8)
  | other(PupilAction)

test "whatever three pupils do, each print that's taken or saved is owed once and whole, and nothing feels it" (
  actions: [(PictureAction, Pause); 24],
) {
  set_time_limit(10m)
  var room = late_in_the_lesson(), owed = List<OwedPicture>(), gone = List<Print>()
  for (action, pause) in actions {
    usual: PupilAction? = match action {
      :take_home => button_for(:take_home)
      :trace => button_for(:trace)
      :hang => button_for(:new_sheet)
      :fetch(index) => PupilAction.press_print(index)
      :other(one) => one
      :save | :finish_picture => none
    }

    before = copy room
    if usual is some(one) {
      perform(edit room, one)
    } else if action is :save {
      room.obey(:save)
      kept = before.lesson.stock
      if not owed.any(picture => picture.print == kept.sheet) {
        owed.push(OwedPicture {
          print: kept.sheet,
          loose: kept.loose,
          origin: :saved(kept.sheet.number),
        })
      }
    } else if not owed.is_empty() {
      room.finish_picture()
      _ = owed.remove(0)
    }

    (was, now) = (before.lesson.stock, copy room.lesson.stock)
    if usual is :command(drawn) and command_for(drawn, []) == :take_home {
      if not was.sheet.is_blank() {
        owed.push(OwedPicture { print: was.sheet, loose: was.loose, origin: :taken_home })
        gone.push(was.sheet)
      }

      expect now.sheet.is_blank() and now.hung == was.hung and now.tally() == was.tally()
      expect now.loose == was.loose and now.links == was.links
      expect room.lesson.surface == before.lesson.surface and room.compasses == before.compasses
      expect room.lesson.magnets == before.lesson.magnets and glide_in(room) == glide_in(before)
    }

    run_for(edit room, pause.steps / 3)
    stock = room.lesson.stock
    here = stock.hung + [stock.sheet]
    expect stock.owed.map(as_pressed) == owed
    expect gone.all(print => here.all(other => other.number != print.number))
    expect stock.tally().in_prints == (here + gone).sum(print => print.marks.size)
  }
}
