// The things that can be held over the paper.
import ./rules/paper { Vector }
import ./rules/print { Ink }

// `radius` is how much of the paper a tool covers.
pub table Tool | radius: F64 {
  hand         | 0.0
  spray        | 26.0
  shaker       | 22.0
}

// A tool that's over a place on the paper. It only does anything while it `is_working`.
pub data Held { tool: Tool, at: Vector, ink: Ink, is_working: Bool = true }
