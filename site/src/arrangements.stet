// The ways of laying out magnets that a teacher would ask for, and the glide from one to another.
import math { pi, tau }
import ./physics/magnet { Magnet }
import ./physics/motion { step_seconds }
import ./placing { Layout, most_magnets }
import ./rules/paper { vector }

const glide_seconds = 1.4

pub table Arrangement | label: Str  | moral: Str {
  bar                 | "One bar"   | "The field loops from a magnet's north pole round to its south."
  horseshoe           | "Horseshoe" | "Between a horseshoe's poles, the field runs straight across."
  attract             | "Attract"   | "Unlike poles attract, and whiskers bridge the gap between them."
  repel               | "Repel"     | "Like poles repel, and midway between them there's no field."
  ring                | "Ring"      | "Two horseshoes, north to south, keep their field close by."
  cross               | "Cross"     | "Four poles that take turns make a quadrupole, with a calm center."
}

pub fn Arrangement.magnets(self) -> Layout {
  match self {
    :bar => [bar(0.0, 0.0, 0.0)]
    :horseshoe => [horseshoe(0.0, 20.0, -pi / 2.0)]
    :attract => [bar(-64.0, 0.0, 0.0), bar(64.0, 0.0, 0.0)]
    :repel => [bar(-64.0, 0.0, 0.0), bar(64.0, 0.0, pi)]
    :ring => [horseshoe(-54.0, 0.0, 0.0), horseshoe(54.0, 0.0, pi)]
    :cross => [
      bar(-52.0, -52.0, pi * 0.25),
      bar(52.0, 52.0, pi * 1.25),
      bar(52.0, -52.0, pi * 1.75),
      bar(-52.0, 52.0, pi * 0.75),
    ]
  }
}

// The same magnets, turned together about the middle of the paper.
pub fn Arrangement.turned(self, angle: F64) -> Layout {
  @magnets().map(one => Magnet {
    shape: one.shape,
    at: paper.center + (one.at - paper.center).rotate(paper.direction(angle)),
    angle: one.angle + angle,
  })
}

// These two are placed from the middle of the paper.
fn bar(x: F64, y: F64, angle: F64) -> Magnet {
  Magnet { shape: :bar, at: paper.center + vector(x, y), angle }
}

fn horseshoe(x: F64, y: F64, angle: F64) -> Magnet {
  Magnet { ..bar(x, y, angle), shape: :horseshoe }
}

// If the two differ in shape, `from` slides out of sight, and then `to` slides in.
data Trip { from: Magnet, to: Magnet }

// Magnets on their way to new places. Missing ones slide in from below, and spare ones slide out.
pub type Glide { trips: List<Trip>, goal: Layout, progress: F64 = 0.0 }
  claim @trips.size <= most_magnets

pub fn Glide.new(start: Layout, goal: Layout) -> Glide {
  var spare: List<Magnet> = copy start, trips = List<Trip>(), newcomers = List<Int>()
  for to in goal {
    found = spare.find_where(one => one.shape == to.shape)
    if found is none { newcomers.push(trips.size) }
    trips.push(Trip {
      from: if found is some(index) { spare.remove(index) } else { out_of_sight(to) },
      to,
    })
  }

  for from in spare {
    if trips.size < most_magnets {
      trips.push(Trip { from, to: out_of_sight(from) })
    } else {
      // There's no room for both, so a newcomer waits until this one has left.
      trips[newcomers.pop() else panic("too many magnets at the start")].from = from
    }
  }

  Glide { trips, goal }
}

fn out_of_sight(one: Magnet) -> Magnet {
  Magnet { ..one, at: vector(one.at.x, paper.height + 110.0) }
}

pub fn Glide.is_over(self) -> Bool { @progress >= 1.0 }

// Moves on by a step, and returns where the magnets are then.
pub fn Glide.step(edit self) -> List<Magnet> {
  @progress += step_seconds / glide_seconds
  if @is_over() { return @goal }
  eased = @progress * @progress * (3.0 - 2.0 * @progress)
  @trips.map(trip => trip.magnet_at(eased))
}

fn Trip.magnet_at(self, progress: F64) -> Magnet {
  if @from.shape == @to.shape { return between(@from, @to, progress) }
  if progress < 0.5 { return between(@from, out_of_sight(@from), progress * 2.0) }
  between(out_of_sight(@to), @to, progress * 2.0 - 1.0)
}

fn between(from: Magnet, to: Magnet, progress: F64) -> Magnet {
  shortest_turn = (to.angle - from.angle + pi).floor_mod(tau) - pi
  Magnet { ..to, at: from.at.mix(to.at, progress), angle: from.angle + shortest_turn * progress }
}
