// How firmly the paper holds the filings. A tap sends a ring of trembling out across it, which
// frees them as it passes. Left alone, they bed into its fibers.
import ../rules/filing { Filing }
import ../rules/paper { Vector }
import ./motion { step_seconds }

const resting_friction = 0.07
const trembling_friction = 0.0008

// The ring spreads this many millimeters in a second, which is slow enough to watch.
pub const ring_speed = 420.0
const tremble_seconds = 0.9
const tap_seconds = tremble_seconds + paper.width.hypot(paper.height) / ring_speed

// Filings get a while to finish their slides. Then friction grows until it beats any pull.
const free_seconds = 1.5

// Paper that's tipped gets steadily steeper for two seconds. It's laid flat again two seconds after
// the latest call for a pour.
const pour_seconds = 2.0
const steepest = 7.0
const tipping_rate = steepest / pour_seconds

pub data Tap { at: Vector, age: F64 = 0.0 }

// `slope` is how hard gravity pulls toward the right edge, while the paper is tipped to pour the
// filings off, and `pour_left` is how many more seconds that has to last. `is_disturbed` says that
// the next step is to wake every filing on the sheet.
pub type Surface {
  pub readonly taps: List<Tap> = [],
  pub readonly slope: F64 = 0.0,
  pub readonly pour_left: F64 = 0.0,
  pub readonly is_disturbed: Bool = false,
}
  // No filing settles while the paper is tipped, which would leave it behind.
  claim if @is_tipped() { @is_disturbed }
  // It only ever slopes toward the right edge, and the least slope counts as tipped.
  claim @slope >= 0.0 and @is_tipped() == (@slope != 0.0)

pub fn Surface.new() -> Surface { Surface {} }

// It's tipped from the start of a pour to its end.
pub fn Surface.is_tipped(self) -> Bool { @slope > 0.0 }

pub fn Surface.disturb(edit self) { @is_disturbed = true }

// Nobody can tap more than a few times a second, though a key that's held down would.
pub fn Surface.tap(edit self, at: Vector) {
  if @taps.all(tap => tap.age > 0.15) { @taps.push(Tap { at }) }
  @disturb()
}

pub fn Surface.tip(edit self) {
  @disturb()
  @slope = max(@slope, 0.01)
  @pour_left = pour_seconds
}

pub fn Surface.age(edit self, seconds: F64) {
  proved require seconds >= 0.0

  // The time to settle counts from the tap itself, and not from the end of its trembling.
  claim if not old @is_tipped() { not @is_disturbed }
  claim if old @is_tipped() and seconds < old @pour_left {
    @slope >= old @slope and @pour_left == old @pour_left - seconds
  }

  for edit tap in @taps { tap.age += seconds }
  @taps.retain(tap => tap.age < tap_seconds)
  @go_on_pouring(seconds)
  @is_disturbed = @is_tipped()
}

// A pour has two clocks. The slope climbs from the first press, so that another never sets it back,
// and `pour_left` runs from the latest, so that filings which fell since have time to slide off.
// The paper is laid flat only when both are done.
fn Surface.go_on_pouring(edit self, seconds: F64) {
  proved require seconds >= 0.0

  @pour_left = max(@pour_left - seconds, 0.0)
  is_rising = @is_tipped() and @slope < steepest
  if is_rising { @slope += tipping_rate * seconds } else if @pour_left == 0.0 { @slope = 0.0 }
}

// How hard the paper is trembling at a place, from 0 to 1.
pub fn Surface.tremble_at(self, at: Vector) -> F64 {
  var most = 0.0
  for tap in @taps {
    progress = (tap.age - (at - tap.at).length() / ring_speed) / tremble_seconds
    if progress >= 0.0 { most = max(most, 1.0 - progress * progress * progress) }
  }

  most
}

// A trembling filing is mostly in the air, so it feels hardly any friction.
pub fn Surface.friction_on(self, filing: Filing) -> F64 {
  contact = 1.0 - @tremble_at(filing.at)
  bedding = 1.0 + 6.0 * max(F64(filing.calm) * step_seconds - free_seconds, 0.0).powi(2)
  (trembling_friction + resting_friction * contact * contact * bedding) * (0.7 + filing.grain * 0.6)
}

// The larger filings slide down a slope up to twice as fast.
pub fn Surface.weight_of(self, filing: Filing) -> Vector {
  paper.vector(@slope * (1.0 + filing.grain), 0.0)
}
