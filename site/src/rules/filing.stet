// One sliver of iron, and the rule of friction. Only `slide` can change where a filing lies.
import ./paper { Vector }

// A filing that's already moving feels only this share of the friction.
const sliding_share = 0.7

// A filing that moves fewer millimeters than this in a step has come to rest.
const slowest_slide = 0.002

// A filing has settled once it has been left alone for this many steps, which is three seconds.
pub const settling_steps = 180

pub type Calm = u8 where it <= settling_steps

// `at` is the filing's middle, and `heading` points from its south tip to its north tip. `grain`
// is a number from 0 to 1 that makes it a little different from the others. `calm` counts the steps
// that it has taken toward settling.
pub type Filing {
  pub readonly at: Vector,
  pub heading: Vector,
  pub readonly grain: F64,
  pub readonly is_resting: Bool = true,
  pub readonly calm: Calm = 0,
}
  // However hard it's pulled, a filing is never lost over the edge of the paper.
  claim paper.holds(@at)
  // Whatever wakes a settled filing finds it at rest, and has to beat its full friction.
  claim if @calm == settling_steps { @is_resting }

// A filing at rest, or none if that place is off the paper.
pub fn Filing.lying_at(at: Vector, heading: Vector, grain: F64 = 0.5) -> Filing? {
  claim (result is not none) == paper.holds(at)
  claim if result is some(filing) {
    filing.is_resting and filing.calm == 0 and identical(filing.at, at)
  }

  if not paper.holds(at) { return none }
  Filing { at, heading, grain }
}

pub fn Filing.half_length(self) -> F64 { 0.65 + @grain * 0.7 }

pub fn Filing.north_tip(self) -> Vector { @at + @heading * @half_length() }

pub fn Filing.south_tip(self) -> Vector { @at - @heading * @half_length() }

// Between steps, this is so only of a filing that has landed since the last one.
pub fn Filing.is_fresh(self) -> Bool { @calm == 0 }

pub fn Filing.has_settled(self) -> Bool {
  claim result == (@calm == 180)

  @calm == settling_steps
}

// Sets a filing back on its way to settling. One that's already wider awake stays so.
pub fn Filing.wake(edit self, calm: Calm) {
  claim @calm == min(old @calm, calm) and lies_as(self, old self)

  @calm = min(@calm, calm)
}

// Counts a step toward settling. A filing that's still sliding then stops where it has got to.
pub fn Filing.age(edit self) {
  claim @calm == min(old @calm + 1, 180) and @is_resting == (old @is_resting or @has_settled())
  claim identical(@at, old @at) and identical(@heading, old @heading)
  claim identical(@grain, old @grain)

  if @has_settled() { return }
  @calm += 1
  if @calm == settling_steps { @is_resting = true }
}

// A filing that had settled is just as it was, and any other is a step nearer to settling.
pub spec fn settles(before: Filing, after: Filing) -> Bool {
  if before.has_settled() { identical(after, before) } else { after.calm == before.calm + 1 }
}

// The two differ only in how near they are to settling.
pub spec fn lies_as(one: Filing, other: Filing) -> Bool {
  identical(one.at, other.at)
    and identical(one.heading, other.heading)
    and identical(one.grain, other.grain)
    and one.is_resting == other.is_resting
}

// Moves the filing through one step. A sliver is too light to coast, so a force is measured by the
// millimeters that it would move one in a step.
pub fn Filing.slide(edit self, pull: Vector, friction: F64) {
  spec beats_friction = pull.length() > friction
  spec goal = old @at + pull * ((pull.length() - friction * sliding_share) / pull.length())

  claim if old @is_resting and not beats_friction { identical(self, old self) }
  claim if old @has_settled() { identical(self, old self) }
  claim if old @is_resting and beats_friction and paper.holds(goal) and not old @has_settled() {
    identical(@at, goal)
  }

  claim if not old @is_resting and not (pull.length() > friction * sliding_share) {
    @is_resting and identical(@at, old @at)
  }

  claim obeys_friction(old self, self, pull, friction)
  claim identical(@heading, old @heading) and identical(@grain, old @grain) and @calm == old @calm

  if @has_settled() { return }
  strength = pull.length()
  drag = friction * sliding_share
  grip = if @is_resting { friction } else { drag }
  @is_resting = true
  if not (strength > grip) { return }

  next = @at + pull * ((strength - drag) / strength)
  if not paper.holds(next) { return }
  @at = next
  @is_resting = strength - drag < slowest_slide
}

// A filing that hasn't settled slides just when the pull beats the paper's grip on it, and wouldn't
// take it over the edge. It's then resting only if it went less than 0.002 mm, or has now settled.
pub spec fn obeys_friction(before: Filing, after: Filing, pull: Vector, friction: F64) -> Bool {
  grip = if before.is_resting { friction } else { friction * 0.7 }
  distance = pull.length() - friction * 0.7
  goal = before.at + pull * (distance / pull.length())
  if pull.length() > grip and paper.holds(goal) and not before.has_settled() {
    identical(after.at, goal) and after.is_resting == (distance < 0.002 or after.has_settled())
  } else {
    identical(after.at, before.at) and after.is_resting
  }
}
