// What may stir a filing, and how soon it's still again.
import ../../arrangements { Arrangement }
import ../../classroom {
  Classroom, Command, at_rest, hold, lay_magnets, north_pole, run_for, scatter, south_pole,
  sweep_quickly, use_tool, with_shaker_down_to,
}
import ../../hands
import ../../physics/lattice
import ../../physics/magnet { Magnet }
import ../../rules/filing { Filing }
import ../../rules/links { Tips }
import ../../rules/paper { Vector, vector }
import ../../rules/stock { Stock, Tally }
import ../../tools { Held }
import ./actions { Pause, Place, buttons, two_shakers }

// The filings that have since slid or turned, as they lay before.
fn stirred(before: [Filing], room: Classroom) -> List<Filing> {
  var found = List<Filing>()
  for index, filing in before {
    now = room.lesson.stock.loose[index]
    if now.at != filing.at or now.heading != filing.heading { found.push(filing) }
  }

  found
}

fn is_near(filing: Filing, at: Vector, distance: F64) -> Bool {
  (filing.at - at).length() <= distance
}

// ## Magnets and taps

// Taps the paper, which has to stir the filings, and to leave them all resting three seconds later.
fn expect_still_after_tap(edit room: Classroom, at: Vector) {
  untapped = copy room.lesson.stock.loose
  room.obey(:tap(at))
  run_for(edit room, 180)
  still = copy room.lesson.stock
  expect stirred(untapped, room).size > 0
  run_for(edit room, 120)
  expect stirred(still.loose, room) == []
  expect still.loose.count(filing => not filing.is_resting) == 0 and room.lesson.stock == still
}

// The share of some filings that lie within 45 degrees of the field, which is half by chance.
fn aligned_share(filings: [Filing], room: Classroom) -> F64 {
  aligned = filings.count(filing => {
    along = room.lesson.field.along(lattice.spot_at(filing.at))
    along.dot(filing.heading).abs() > along.cross(filing.heading).abs()
  })

  F64(aligned) / F64(filings.size)
}

test "on settled paper, a dragged magnet moves lone filings only if they're near it" {
  var room = Classroom()
  scatter(edit room, 2000)
  run_for(edit room, 200)
  before = copy room.lesson.stock.loose
  room.obey(:press(1, paper.center))
  room.obey(:move(1, vector(60.0, 30.0)))
  run_for(edit room, 200)

  (magnet, after) = (room.lesson.magnets[0], room.lesson.stock.loose)
  var moved = List<Vector>()
  for index, filing in before {
    if after[index].at != filing.at { moved.push(filing.at) }
  }

  for x in [25.0, 95.0] {
    expect moved.count(at => (at - vector(x, 30.0)).length() < 15.0) > 15
  }

  // Farther off, only a neighbor can pull hard enough.
  for at in moved.filter(place => magnet.distance_to(place) > 25.0) {
    expect before.count(filing => (filing.at - at).length() < 3.8) >= 2
  }
}

test "going on to the next magnet with the keys stirs nothing" {
  set_time_limit(5m)
  var room = Classroom()
  lay_magnets(edit room, Arrangement.attract.magnets())
  scatter(edit room, 15_000)
  run_for(edit room, 180)
  before = copy room.lesson.stock.loose
  room.obey(:next_magnet)
  run_for(edit room, 180)
  expect stirred(before, room).size == 0
}

test "on the first screen, the filings are still within three seconds of a tap" {
  set_time_limit(5m)
  var room = Classroom.prepared(has_teacher: false)
  expect_still_after_tap(edit room, each(paper.center, vector(0.0, 0.0)))
}

test "18,000 filings heaped on a pole are still within three seconds of a tap" {
  set_time_limit(5m)
  var room = Classroom()
  while room.lesson.can_sprinkle() {
    use_tool(edit room, Held { tool: :shaker, at: vector(175.0, 100.0), ink: :rose })
  }

  expect_still_after_tap(edit room, paper.center)
}

test "over six stacked bars, no filing slides or turns after the 180th step from a tap" {
  set_time_limit(5m)
  var room = Classroom()
  lay_magnets(edit room, List.filled(6, Magnet { shape: :bar, at: paper.center }))
  if each(true, false) { scatter(edit room, 15_000) } else { sweep_quickly(edit room, :shaker) }
  expect_still_after_tap(edit room, paper.center)
}

test "Sprinkle all leaves the filings every which way, and three taps make whiskers and tufts" {
  set_time_limit(5m)
  var room = Classroom()
  room.obey(:sweep(:shaker))
  run_for(edit room, 480)
  far = room.lesson.stock.loose.filter(
    filing => room.lesson.magnets[0].distance_to(filing.at) > 50.0
  )
  for band in 0..10 {
    in_band = far.filter(filing => (filing.at.y / 20.0).to_int_clamped(0, 9) == band)
    expect 0.44 < aligned_share(in_band, room) < 0.56
  }

  for steps in [90, 90, 180] {
    room.obey(:tap(paper.center))
    run_for(edit room, steps)
  }

  stock = room.lesson.stock
  expect stock.links.tips.count(tips => tips != Tips {}) * 100 >= stock.loose.size * 95
  for (pole, usual) in [(north_pole, 448), (south_pole, 443)] {
    expect (stock.loose.count(filing => is_near(filing, pole, 15.0)) - usual).abs() * 10 <= usual
  }
}

// ## Sprinkling

const corner = vector(5.0, 5.0)

test "filings that are sprinkled beside a pole on settled paper are drawn to it" {
  var room = Classroom()
  run_for(edit room, 200)
  hold(edit room, :shaker, vector(185.0, 100.0), 1)
  expect room.lesson.stock.loose.any(filing => not filing.is_resting)
}

test "a pinch in one corner, or ten, or two seconds' worth, stirs nothing 60 mm away" {
  set_time_limit(10m)
  (times, steps) = each((1, 1), (10, 1), (1, 120))
  var room = at_rest()
  before = copy room.lesson.stock.loose
  for _ in 0..times {
    hold(edit room, :shaker, corner, steps)
    run_for(edit room, 240)
  }

  expect room.lesson.stock.loose.size > 15_000
  expect stirred(before, room).count(filing => not is_near(filing, corner, 60.0)) == 0
}

test "a pinch beside the north pole runs to it, and leaves the south pole's tuft alone" {
  set_time_limit(5m)
  var room = at_rest()
  (before, at) = (copy room.lesson.stock.loose, vector(190.0, 100.0))
  var shaken = copy room.lesson
  fresh = shaken.shakeful(at, 24.0)
  hold(edit room, :shaker, at, 1)
  run_for(edit room, 240)

  var drawn_in = 0
  for index, filing in room.lesson.stock.loose[15_000..] {
    expect filing.grain == fresh[index].grain
    if is_near(filing, north_pole, (fresh[index].at - north_pole).length() - 1.0) { drawn_in += 1 }
  }

  expect fresh.size == 36 and drawn_in >= 10
  expect stirred(before, room).count(filing => filing.at.x < 130.0) == 0
}

test "two shakers in opposite corners stir nothing between them" {
  set_time_limit(5m)
  var room = at_rest()
  (before, opposite) = (copy room.lesson.stock.loose, vector(275.0, 195.0))
  room.obey(:pick_up(:shaker))
  room.obey(:press(2, opposite))
  hold(edit room, :shaker, corner, 60)
  room.obey(:lift(2))
  run_for(edit room, 240)
  for at in [corner, opposite] {
    expect room.lesson.stock.loose[15_000..].any(filing => is_near(filing, at, 24.0))
  }

  expect stirred(before, room)
    .all(one => is_near(one, corner, 60.0) or is_near(one, opposite, 60.0))
}

test "a shaker in one corner neither cuts a tap short nor draws it out" {
  set_time_limit(5m)
  var room = at_rest()
  before = copy room.lesson.stock.loose
  room.obey(:tap(paper.center))
  var unshaken = copy room
  run_for(edit unshaken, 180)
  hold(edit room, :shaker, corner, 120)
  run_for(edit room, 60)

  (freed, usually_freed) = (stirred(before, room), stirred(before, unshaken))
  for patch in 0..35 {
    middle = vector(F64(patch % 7), F64(patch / 7)) * 40.0 + 20.0
    count = freed.count(filing => is_near(filing, middle, 20.0))
    expect count * 20 >= usually_freed.count(filing => is_near(filing, middle, 20.0)) * 19 > 0
  }

  still = copy room.lesson.stock.loose
  run_for(edit room, 180)
  expect stirred(still, room).count(filing => not is_near(filing, corner, 60.0)) == 0
}

test "after a pinch, a magnet's move and a pour still wake the whole sheet" {
  set_time_limit(5m)
  var room = at_rest()
  hold(edit room, :shaker, corner, 1)
  run_for(edit room, 240)
  before = copy room.lesson.stock.loose
  room.obey(:nudge(vector(4.0, 0.0), 0.0))
  run_for(edit room, 180)
  for pole in [north_pole, south_pole] {
    var followers = 0
    for index, filing in before {
      has_followed = room.lesson.stock.loose[index].at.x > filing.at.x + 1.0
      if has_followed and is_near(filing, pole, 15.0) { followers += 1 }
    }

    expect followers > 50
  }

  room.obey(:pour_back)
  run_for(edit room, 125)
  expect room.lesson.stock.tally() == Tally { in_shaker: 300_000, on_paper: 0, in_prints: 0 }
}

// ## Drawn lessons, against a diary of what may have woken each filing

// What may or may not wake a filing. Each tool is used for one step, so that there are filings left
// for later.
type WakingAction =
  | shake(Place, Place)
  | shake_by_keys(Place)
  | spray(Place)
  | tap(Place)
  | nudge
  | next_magnet
  | button(u8)

fn commands_for(action: WakingAction) -> List<Command> {
  match action {
    :shake(one, other) => two_shakers(one, other)
    :shake_by_keys(place) => [:pick_up(:shaker), :move(0, place.on_paper()), :press_tool]
    :spray(place) => [:pick_up(:spray), :press(0, place.on_paper())]
    :tap(place) => [:tap(place.on_paper())]
    :nudge => [:nudge(vector(4.0, 0.0), 0.0)]
    :next_magnet => [:next_magnet]
    :button(index) => [buttons[Int(index) % buttons.size]]
  }
}

// `landed` is the step in which a filing fell, and `neared` is the last in which any fell within
// 30 mm of it. `ahead` is the grain of the filing that's linked to its north tip.
data Entry { filing: Filing, ahead: F64?, landed: Int, neared: Int }

// A plain account of what may have woken each filing, kept from what can be seen on the bench. It
// knows a filing by its grain.
data Diary {
  magnets: List<Magnet>,
  now: Int = 0,
  sheet_woken: Int = 0,
  entries: Map<u64, Entry> = Map(),
}

// How many steps a filing has taken since the last thing that may have woken it.
fn Diary.steps_alone(self, grain: F64) -> Int {
  entry = @entries.get(grain.bits()) else panic("the diary has no such filing")
  @now - max(@sheet_woken, entry.neared)
}

fn Diary.step(edit self, edit room: Classroom, commands: [Command] = []) {
  for command in commands { room.obey(command) }
  was_tipped = room.lesson.surface.slope > 0.0
  room.step()

  lesson = room.lesson
  is_tapped =
    commands.any(command => command is :tap(_)) or lesson.surface.taps.any(tap => tap.age < 0.02)
  is_tipped = was_tipped or lesson.surface.slope > 0.0
  has_moved = lesson.magnets.size != @magnets.size
    or (lesson.magnets + @magnets).any(one => lesson.magnets.has(one) != @magnets.has(one))
  if is_tapped or is_tipped or has_moved { @sheet_woken = @now }
  @magnets = lesson.magnets
  @note_landings(lesson.stock.loose)
  @now += 1
  @expect_in_order(lesson.stock)
}

fn Diary.note_landings(edit self, loose: [Filing]) {
  fresh = loose.filter(filing => not @entries.has(filing.grain.bits()))
  if fresh.is_empty() { return }
  for filing in fresh {
    @entries[filing.grain.bits()] = Entry { filing, ahead: none, landed: @now, neared: @now }
  }

  for _, edit entry in @entries {
    if fresh.any(filing => is_near(filing, entry.filing.at, 30.0)) { entry.neared = @now }
  }
}

// A filing has 180 steps after it lands or the sheet is woken, and no more than 180 after others
// land near it. It then lies as it is, and so does any link between two such filings.
fn Diary.expect_in_order(edit self, stock: Stock) {
  for index, filing in stock.loose {
    entry = @entries.get(filing.grain.bits()) else never
    ahead = stock.links.tips[index].north.map(other => stock.loose[other].grain)
    if @now - max(@sheet_woken, entry.landed) < 180 { expect not filing.has_settled() }
    if @steps_alone(filing.grain) >= 180 { expect filing.has_settled() }
    if @steps_alone(filing.grain) > 180 { expect filing == entry.filing }
    if @steps_alone(filing.grain) > 180 and ahead != entry.ahead {
      for other in [ahead, entry.ahead].filter_map(grain => grain) {
        expect @steps_alone(other) <= 180 or stock.loose.all(one => one.grain != other)
      }
    }

    @entries[filing.grain.bits()] = Entry { ..entry, filing, ahead }
  }
}

fn expect_stillness(actions: [(WakingAction, Pause)]) {
  var room = with_shaker_down_to(700), diary = Diary { magnets: room.lesson.magnets }
  lay_magnets(edit room, Arrangement.attract.magnets())
  scatter(edit room, 300)
  diary.step(edit room, [:tap(paper.center)])
  for _ in 0..180 { diary.step(edit room) }
  for (action, pause) in actions {
    diary.step(edit room, commands_for(action))
    for pointer in [0, 1, hands.keyboard] { room.obey(:lift(pointer)) }
    for _ in 0..pause.steps { diary.step(edit room) }
  }

  for _ in 0..181 { diary.step(edit room) }
}

test "whatever is done, only a tap, a pour, a magnet or a landing within 30 mm wakes a filing" (
  actions: [(WakingAction, Pause); 6],
) {
  set_time_limit(10m)
  expect_stillness(actions)
}
