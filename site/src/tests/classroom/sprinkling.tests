// The Shaker and Sprinkle all, and how that takes turns with the other buttons.
import ../../classroom {
  Classroom, Command, hold, run_for, scatter, spray_everywhere, sweep_quickly, with_shaker_down_to,
}
import ../../rules/filing { Filing }
import ../../rules/paper { vector }
import ../../tools { Tool }

// Each of four equal bands, down the sheet and across it, has from 20% to 30% of the filings, give
// or take `spare` filings.
fn expect_even(filings: [Filing], spare: Int = 0) {
  for band in 0..4 {
    down = filings.count(filing => (filing.at.y / 50.0).to_int_clamped(0, 3) == band)
    across = filings.count(filing => (filing.at.x / 70.0).to_int_clamped(0, 3) == band)
    for count in [down, across] {
      expect filings.size * 2 <= (count + spare) * 10 and (count - spare) * 10 <= filings.size * 3
    }
  }
}

// Sweeps a sheet on which only `limit` more filings can fall. A full sprinkling is over 14,500, and
// a mere handful can't be shared out exactly.
fn expect_even_sweep(edit room: Classroom, limit: Int) {
  before = room.lesson.stock.loose.size
  sweep_quickly(edit room, :shaker)
  fallen = room.lesson.stock.loose[before..]
  expect min((limit * 9).ceil_div(10), 14_500) <= fallen.size <= limit
  expect_even(fallen, spare: if limit < 1000 { 10 } else { 0 })
}

type Limit = Int where 0 <= it <= 18_000

test "the shaker sprinkles around where it's held, and only while it's pressed" {
  var room = Classroom()
  hold(edit room, :shaker, vector(40.0, 40.0), 10)
  room.obey(:move(1, vector(200.0, 40.0)))
  run_for(edit room, 10)
  expect room.lesson.stock.loose.size == 360
  expect room.lesson.stock.loose.all(filing => (filing.at - vector(40.0, 40.0)).length() < 25.0)
}

test "nothing is spilled on the bench" {
  var room = Classroom()
  hold(edit room, :shaker, vector(-30.0, 40.0), 10)
  expect room.lesson.stock.in_shaker == 300_000
}

test "a sweep of the shaker covers the sheet evenly, and a sweep of the spray misses nothing" {
  var room = Classroom()
  sweep_quickly(edit room, :shaker)
  for patch in 0..35 {
    middle = vector(F64(patch % 7), F64(patch / 7)) * 40.0 + 20.0
    count = room.lesson.stock.loose.count(filing => (filing.at - middle).max_abs_component() < 20.0)
    expect 310 < count < 530
  }

  sweep_quickly(edit room, :spray)
  expect room.lesson.stock.loose.is_empty()
}

test "on the first screen, a sweep of the shaker spreads the 3,000 that fit over the whole sheet" {
  set_time_limit(5m)
  var room = Classroom.prepared(has_teacher: true)
  room.obey(:sweep(:shaker))
  while not room.held().is_empty() { room.step() }
  expect 17_700 <= room.lesson.stock.loose.size <= 18_000
  expect_even(room.lesson.stock.loose[15_000..])
}

test "a sweep spreads the shaker's last 6,000 filings over the whole sheet" {
  set_time_limit(5m)
  var room = with_shaker_down_to(6000)
  room.obey(:sweep(:shaker))
  while not room.held().is_empty() { room.step() }
  expect 5400 <= room.lesson.stock.loose.size <= 6000
  expect_even(room.lesson.stock.loose)
}

test "a sweep spreads whatever the paper has room for over the whole sheet" (limit: Limit) {
  set_time_limit(5m)
  var room = Classroom()
  scatter(edit room, 18_000 - limit)
  expect_even_sweep(edit room, limit)
}

test "a sweep spreads whatever is left in the shaker over the whole sheet" {
  set_time_limit(5m)
  (left, on_paper) = (each(1, 9, 500, 12_000), each(0, 9000))
  var room = with_shaker_down_to(left + on_paper)
  scatter(edit room, on_paper)
  expect_even_sweep(edit room, min(left, 18_000 - on_paper))
}

test "a sweep still reaches the bottom when a pupil's shaker takes some of its room" {
  set_time_limit(5m)
  var room = with_shaker_down_to(3000)
  room.obey(:sweep(:shaker))
  run_for(edit room, 10)
  hold(edit room, :shaker, vector(140.0, 25.0), 40)
  while not room.held().is_empty() { room.step() }

  // The pupil has dropped 1,440 at the top, which leaves 1,560 for the sweep.
  expect 312 <= room.lesson.stock.loose.count(filing => filing.at.y >= 150.0) <= 468
}

test "a sweep gets no thicker when the spray makes more room on the way" {
  set_time_limit(5m)
  var room = Classroom()
  scatter(edit room, 15_000)
  room.obey(:sweep(:shaker))
  run_for(edit room, 20)
  spray_everywhere(edit room)
  while not room.held().is_empty() { room.step() }
  expect 600 <= room.lesson.stock.loose.count(filing => filing.at.y >= 150.0) <= 900
}

// ## One button after another

// Presses a button, and a while later another. Even a sweep that has to wait is over by the end.
fn press_both(edit room: Classroom, first: Command, steps: Int, second: Command) {
  room.obey(first)
  run_for(edit room, steps)
  room.obey(second)
  run_for(edit room, 600 - steps)
}

fn fixed_filings(room: Classroom) -> List<Filing> {
  room.lesson.stock.sheet.marks.map(mark => mark.filing)
}

test "Sprinkle all stays even when it's pressed again on the way" {
  set_time_limit(5m)
  var room = Classroom()
  press_both(edit room, :sweep(:shaker), 90, :sweep(:shaker))
  expect_even(room.lesson.stock.loose)
}

test "Sprinkle all doesn't cut off Spray all, and leave half a print" {
  set_time_limit(5m)
  var room = Classroom()
  scatter(edit room, 2000)
  press_both(edit room, :sweep(:spray), 120, :sweep(:shaker))
  expect fixed_filings(room).size == 2000 and room.lesson.stock.loose.size > 14_500
}

test "Sprinkle all covers the whole sheet when it's pressed during a pour" {
  set_time_limit(5m)
  var room = Classroom()
  scatter(edit room, 15_000)
  press_both(edit room, :pour_back, 60, :sweep(:shaker))
  expect room.lesson.stock.loose.size > 14_500
  expect_even(room.lesson.stock.loose)
}

test "the filings and the print are even, whichever sweep follows whichever button" {
  set_time_limit(10m)
  first = each(Command.sweep(:shaker), :sweep(:spray), :pour_back)
  (steps, tool) = (each(30, 250), each(Tool.shaker, :spray))
  var room = Classroom()
  scatter(edit room, 2000)
  press_both(edit room, first, steps, :sweep(tool))
  expect_even(room.lesson.stock.loose)
  expect_even(fixed_filings(room))
  expect room.lesson.stock.loose.is_empty() == (tool == :spray)
}
