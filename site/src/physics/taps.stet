// A tap sends a ring of trembling out across the paper, which frees the filings as it passes.
import ../rules/paper { Vector }

// The ring spreads this many millimeters in a second, which is slow enough to watch.
pub const ring_speed = 420.0
const tremble_seconds = 0.9
const lifetime = tremble_seconds + paper.width.hypot(paper.height) / ring_speed

pub data Tap { at: Vector, age: F64 = 0.0 }

pub fn age(edit taps: List<Tap>, seconds: F64) {
  for edit tap in taps { tap.age += seconds }
  taps.retain(tap => tap.age < lifetime)
}

// How hard the paper is trembling at a place, from 0 to 1.
pub fn tremble_at(taps: [Tap], at: Vector) -> F64 {
  var most = 0.0
  for tap in taps {
    progress = (tap.age - (at - tap.at).length() / ring_speed) / tremble_seconds
    if progress >= 0.0 { most = max(most, 1.0 - progress * progress * progress) }
  }

  most
}

test "the trembling reaches near places first, and has died everywhere before the tap is dropped" {
  (near, far) = (paper.vector(10.0, 0.0), paper.vector(280.0, 200.0))
  var taps: List<Tap> = [Tap { at: Vector.zero() }]
  age(edit taps, 0.1)
  expect tremble_at(taps, near) > 0.9 and tremble_at(taps, far) == 0.0
  age(edit taps, 0.9)
  expect tremble_at(taps, near) == 0.0 and tremble_at(taps, far) > 0.9
  age(edit taps, 0.715)
  expect taps.size == 1 and tremble_at(taps, far) < 0.02
  age(edit taps, 0.01)
  expect taps.is_empty()
}
