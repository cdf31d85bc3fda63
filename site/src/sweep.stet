// A tool that's carried to and fro over the whole sheet, from top to bottom.
import ./lesson { Lesson }
import ./physics/motion { step_seconds }
import ./rules/paper { Vector, vector }
import ./rules/print { Ink }
import ./rules/stock { works_in_place }
import ./tools { Held, Tool }

const speed = 290.0

// It's held high, so that it covers a wide band and the bands blend together.
const radius = 44.0

// It turns round beyond the paper, so that the edges get no more than their share.
const corners: [Vector] = [
  vector(-20.0, 24.0), vector(300.0, 24.0), vector(300.0, 75.0), vector(-20.0, 75.0),
  vector(-20.0, 125.0), vector(300.0, 125.0), vector(300.0, 176.0), vector(-20.0, 176.0),
]

// With room and filings enough, a sweep of the shaker lands this many, to within one in a hundred.
const full_sprinkling = 14_700

// Thins out a sprinkling, so that it lasts to the end of the sweep. `coming` counts down a full
// sprinkling, of which a `share` may fall, and `owed` carries over the fraction of a filing.
data Ration { coming: Int = full_sprinkling, share: F64 = 1.0, owed: F64 = 0.0 }

// Whether the next filing falls, if only `limit` more can. The share never grows, since room that's
// made during a sweep would then all be filled at the bottom of the sheet.
fn Ration.lets_fall(edit self, limit: Int) -> Bool {
  @share = min(@share, (F64(limit) - @owed) / F64(max(@coming, 1)))
  @coming -= 1
  @owed += @share
  if @owed < 0.5 { return false }
  @owed -= 1.0
  true
}

pub type Sweep {
  pub readonly tool: Tool,
  ink: Ink,
  traveled: F64 = 0.0,
  ration: Ration = Ration {},
}

pub fn Sweep.new(tool: Tool, ink: Ink) -> Sweep { Sweep { tool, ink } }

pub fn Sweep.is_over(self) -> Bool { @held() is none }

// Carries the tool on by a step, and uses it there. It waits for a pour to end, since that would
// carry off the filings at the top of the sheet and leave those at the bottom.
pub fn Sweep.step(edit self, edit lesson: Lesson) {
  claim works_in_place(old lesson.stock, lesson.stock)

  if lesson.surface.is_tipped() { return }
  @traveled += speed * step_seconds
  held = @held() else return
  if held.tool == :shaker {
    for filing in lesson.shakeful(held.at, held.radius) {
      if @ration.lets_fall(lesson.sprinkling_limit()) { lesson.drop(filing) }
    }
  } else {
    lesson.use_tool(held)
  }
}

// The tool where it has got to, or none once it has finished.
pub fn Sweep.held(self) -> Held? {
  var left = @traveled
  for k in 1..corners.size {
    length = (corners[k] - corners[k - 1]).length()
    if left < length {
      return Held {
        tool: @tool,
        at: corners[k - 1].mix(corners[k], left / length),
        ink: @ink,
        radius,
      }
    }

    left -= length
  }

  none
}
