// A tool that's carried to and fro over the whole sheet, from top to bottom.
import ./physics/motion { step_seconds }
import ./rules/paper { Vector, vector }
import ./rules/print { Ink }
import ./tools { Held, Tool }

const speed = 290.0

// It's held high, so that it covers a wide band and the bands blend together.
const radius = 44.0

// It turns round beyond the paper, so that the edges get no more than their share.
const corners: [Vector] = [
  vector(-20.0, 24.0), vector(300.0, 24.0), vector(300.0, 75.0), vector(-20.0, 75.0),
  vector(-20.0, 125.0), vector(300.0, 125.0), vector(300.0, 176.0), vector(-20.0, 176.0),
]

pub data Sweep { tool: Tool, ink: Ink, traveled: F64 = 0.0 }

pub fn Sweep.step(edit self) { @traveled += speed * step_seconds }

// The tool where it has got to, or none once it has finished.
pub fn Sweep.held(self) -> Held? {
  var left = @traveled
  for k in 1..corners.size {
    length = (corners[k] - corners[k - 1]).length()
    if left < length {
      return Held {
        tool: @tool,
        at: corners[k - 1].mix(corners[k], left / length),
        ink: @ink,
        radius,
      }
    }

    left -= length
  }

  none
}
