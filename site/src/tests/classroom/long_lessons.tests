// Three pupils at once, who may do anything.
import ../../classroom {
  Classroom, glide_in, hang_small_prints, late_in_the_lesson, scatter, sweeps_in,
  with_shaker_down_to,
}
import ../../hands
import ../../rules/paper
import ../../rules/print { Ink }
import ../../snapshot { Snapshot }
import ./actions { Pause, PupilAction, PupilCommand, button_for, command_for, perform }

test "whatever three pupils do at once, the filings stay whole and the prints only grow" (
  commands: [PupilCommand; 24],
) {
  set_time_limit(120s)
  var room = Classroom()
  scatter(edit room, 100)
  for drawn in commands {
    printed = room.lesson.stock.tally().in_prints
    room.obey(command_for(drawn, room.lesson.magnets))
    room.step()
    stock = room.lesson.stock
    expect stock.tally().total() == 300_000 and stock.tally().in_prints >= printed
    expect stock.loose.all(filing => filing.heading.length().is_near(1.0, 1e-9))
  }
}

// ## Lessons that are watched to their end

data Turn { action: PupilAction, pause: Pause }

type Milestone = sweep_over | pour_over | tap_over | full_paper | empty_shaker | full_shelf

// Watches a lesson, and notes how far it gets. A pour is `clean` if nobody sprinkles during it.
data Watch { reached: Set<Milestone> = Set(), is_pour_clean: Bool = true }

fn Watch.step(edit self, edit room: Classroom) {
  sweep_count = sweeps_in(room).size
  was_pouring = room.lesson.surface.slope > 0.0
  was_trembling = not room.lesson.surface.taps.is_empty()
  before = room.lesson.stock.tally()
  room.step()

  (stock, surface) = (room.lesson.stock, room.lesson.surface)
  at_work = room.held().filter(held => held.is_working).map(held => held.tool)
  is_pouring = was_pouring or surface.slope > 0.0
  expect stock.in_shaker >= before.in_shaker or at_work.has(:shaker)
  expect stock.in_shaker <= before.in_shaker or is_pouring
  expect stock.tally().in_prints == before.in_prints or at_work.has(:spray)

  @is_pour_clean = (@is_pour_clean or not was_pouring) and not at_work.has(:shaker)
  if was_pouring and surface.slope == 0.0 and @is_pour_clean {
    expect stock.loose.size == 0
    @reached.add(:pour_over)
  }

  if sweeps_in(room).size < sweep_count { @reached.add(:sweep_over) }
  if was_trembling and surface.taps.is_empty() { @reached.add(:tap_over) }
  if at_work.has(:shaker) and stock.loose.size == 18_000 { @reached.add(:full_paper) }
  if at_work.has(:shaker) and stock.in_shaker == 0 { @reached.add(:empty_shaker) }
  if stock.hung.size == 20 and not stock.sheet.is_blank() { @reached.add(:full_shelf) }
}

// The pupils take their turns and then leave, and the bench has to come to rest.
fn Watch.play(edit self, edit room: Classroom, turns: [Turn]) {
  for turn in turns {
    perform(edit room, turn.action)
    for _ in 0..turn.pause.steps { @step(edit room) }
    snapshot = Snapshot.of(room)
    expect snapshot.status.tally.total() == 300_000 and snapshot.magnets.size <= 6
    expect room.lesson.stock.loose.all(filing => filing.heading.length().is_near(1.0, 1e-9))
  }

  for pointer in [0, 1, 2, hands.keyboard] { room.obey(:lift(pointer)) }
  room.obey(:pick_up(:hand))

  // A sweep may have to wait two seconds for a pour, and five for another sweep.
  if room.lesson.surface.slope > 0.0 and not sweeps_in(room).is_empty() {
    for _ in 0..120 { @step(edit room) }
  }

  if sweeps_in(room).size > 1 {
    for _ in 0..300 { @step(edit room) }
  }

  // It then has up to five seconds to go, and the filings have three.
  for _ in 0..480 { @step(edit room) }
  lesson = room.lesson
  expect room.held().is_empty() and glide_in(room) is none
  expect lesson.surface.taps.is_empty() and lesson.stock.has_settled()
  expect lesson.stock.loose.count(filing => not filing.is_resting) == 0
  expect lesson.magnets.all(one => paper.holds(one.at))
}

// Drawn turns needn't get far, and would be too slow on a full paper. These reach every limit, with
// each thing started while others are under way.
const busy_turns: [(PupilAction, Pause)] = [
  (:use_tool(0, :shaker), :moment),
  (:command(:arrange(:cross)), :moment),
  (:tap, :moment),
  (:use_tool(1, :spray), :moment),
  (:command(:pick_up(:hand)), :instant),
  (:command(:grab(2, 0)), :blink),
  (:command(:move(2, 90, 70)), :short),
  (button_for(:new_sheet), :moment),
  (:press_print(3), :blink),
  (button_for(:sweep(:shaker)), :long),
  (button_for(:new_sheet), :long),
  (:command(:lift(0)), :long),
  (:tap, :moment),
  (button_for(:sweep(:spray)), :short),
  (button_for(:pour_back), :long),
]

test "whatever three pupils do with the last filings, the bench comes to rest" (turns: [Turn; 24]) {
  set_time_limit(10m)
  var room = late_in_the_lesson(), watch = Watch {}
  watch.play(edit room, turns)
}

test "three pupils fill the paper and the shelf, empty the shaker, and see everything through" {
  set_time_limit(10m)
  var room = with_shaker_down_to(19_500), watch = Watch {}
  hang_small_prints(edit room, [Ink.jade; 18])
  scatter(edit room, 17_700)
  watch.play(edit room, busy_turns.map(((action, pause)) => Turn { action, pause }))
  expect Milestone.all.filter(one => not watch.reached.has(one)) == []
}
