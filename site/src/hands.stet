// The pupils' hands. Each pointer that's down is one, so several pupils can share a touch screen.
// They never work the Compass, since a compass is set down and left. The classroom sees to that.
import ./lesson { Lesson }
import ./physics/magnet { Magnet }
import ./rules/paper { Vector, vector }
import ./rules/print { Ink }
import ./tools { Held, Tool }

// A press this close to a magnet takes hold of it.
const grip_margin = 4.0

// A magnet that's held farther than this along its length swings round to follow the hand.
const swinging_grip = 22.0

// The keyboard's hand has a number that a browser gives to no pointer.
pub const keyboard = -2

// `grip` is where the magnet is held, in its own frame.
type Job = carry(magnet: Int, grip: Vector) | work(Tool)

data Hand { id: Int, at: Vector, job: Job }

// `tool` is what the next press will use, and `hover` is where a pointer was last seen.
pub type Hands {
  all: List<Hand> = [],
  pub tool: Tool = :hand,
  pub ink: Ink = :indigo,
  pub hover: Vector? = none,
}
  // A pointer has one hand at most, so lifting that leaves it holding nothing.
  claim every i, hand in @all {
    every earlier in 0..i { @all[earlier].id != hand.id }
  }

pub fn Hands.new() -> Hands { Hands {} }

// The magnet that a press at this place would take hold of. Later ones lie on top.
pub fn magnet_at(magnets: [Magnet], at: Vector) -> Int? {
  magnets.find_last_where(one => one.distance_to(at) < grip_margin)
}

// Sets the tool to work. A bare hand takes hold of a magnet if there's one under it, and otherwise
// taps the paper.
pub fn Hands.press(edit self, edit lesson: Lesson, id: Int, at: Vector) {
  proved require @tool != :compass

  @lift(edit lesson, id)
  if @tool != :hand {
    @all.push(Hand { id, at, job: :work(@tool) })
  } else if magnet_at(lesson.magnets, at) is some(index) {
    if @is_carrying(index) { return }
    @all.push(Hand { id, at, job: :carry(index, lesson.magnets[index].to_local(at)) })
  } else if paper.holds(at) {
    lesson.tap(at)
  }
}

pub fn Hands.move(edit self, edit lesson: Lesson, id: Int, at: Vector) {
  @hover = at
  edit hand = @all[@all.find_where(one => one.id == id) else return]
  hand.at = at
  if hand.job is :carry(index, grip) { drag(edit lesson.magnets[index], grip, at) }
}

// A magnet that's let go with its middle off the paper is put away.
pub fn Hands.lift(edit self, edit lesson: Lesson, id: Int) {
  claim not @is_down(id)
  claim (old self).is_spraying() or not @is_spraying()

  lifted = @all.remove(@all.find_where(hand => hand.id == id) else return)
  if lifted.job is :carry(_, _) { @put_away_strays(edit lesson) }
}

// Puts away each magnet that's off the paper, and isn't in a hand.
pub fn Hands.put_away_strays(edit self, edit lesson: Lesson) {
  claim (old self).is_spraying() or not @is_spraying()
  claim lesson.magnets.size <= old lesson.magnets.size

  for stray in reverse 0..lesson.magnets.size {
    if paper.holds(lesson.magnets[stray].at) or @is_carrying(stray) { continue }
    _ = lesson.magnets.remove(stray)
    for edit hand in @all {
      if hand.job is :carry(index, grip) and index > stray { hand.job = :carry(index - 1, grip) }
    }
  }
}

pub fn Hands.aimed_at(self) -> Vector { @hover else paper.center }

// The keys move the tool on from where it was last seen, and keep it over the paper.
pub fn Hands.aim(edit self, offset: Vector) {
  wanted = @aimed_at() + offset
  at = vector(wanted.x.clamp(0.0, paper.width), wanted.y.clamp(0.0, paper.height))
  @hover = at
  for edit hand in @all {
    if hand.id == keyboard { hand.at = at }
  }
}

// Where a key's press lands. A pointer may have left the aim on the bench, so it's first brought
// onto the paper, unless that would move a tool that the keys are already working.
pub fn Hands.take_aim(edit self) -> Vector {
  if not @is_key_at_work() { @aim(Vector.zero()) }
  @aimed_at()
}

// Sets the tool to work there, until the keyboard's hand is lifted.
pub fn Hands.press_tool(edit self) {
  proved require @tool != :compass
  claim (old self).is_spraying() or @tool == :spray or not @is_spraying()

  if @tool == :hand or @is_key_at_work() { return }
  at = @take_aim()
  @all.push(Hand { id: keyboard, at, job: :work(@tool) })
}

// The tools that are at work, or else the one that's waiting under the pointer.
pub fn Hands.held(self) -> List<Held> {
  if @all.is_empty() and @tool != :hand and @hover is some(at) {
    return [Held { tool: @tool, at, ink: @ink, is_working: false }]
  }

  @all.filter_map(hand => if hand.job is :work(tool) {
    Held { tool, at: hand.at, ink: @ink }
  } else {
    none
  })
}

pub fn Hands.let_go_of_magnets(edit self, edit lesson: Lesson) {
  claim (old self).is_spraying() or not @is_spraying()
  claim lesson.magnets.size <= old lesson.magnets.size

  for hand in @all.filter(one => one.job is :carry(_, _)) { @lift(edit lesson, hand.id) }
}

pub fn Hands.stop_spraying(edit self) { @all.retain(hand => hand.job is not :work(:spray)) }

pub spec fn Hands.is_spraying(self) -> Bool {
  any hand in @all { hand.job is :work(:spray) }
}

pub spec fn Hands.is_down(self, id: Int) -> Bool {
  any hand in @all { hand.id == id }
}

fn Hands.is_key_at_work(self) -> Bool { @all.any(hand => hand.id == keyboard) }

pub fn Hands.has_magnet(self) -> Bool { @all.any(hand => hand.job is :carry(_, _)) }

fn Hands.is_carrying(self, wanted: Int) -> Bool {
  @all.any(hand => hand.job is :carry(index, _) and index == wanted)
}

fn drag(edit held: Magnet, grip: Vector, to: Vector) {
  if grip.x.abs() > swinging_grip {
    toward = held.to_local(to)
    held.angle += grip.cross(toward).atan2(grip.dot(toward))
  }

  held.at += to - held.to_paper(grip)
}
