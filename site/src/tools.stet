// The things that can be held over the paper.
import ./rules/paper { Vector }
import ./rules/print { Ink }

pub type Tool = hand | shaker | spray | lens | compass

// A tool that covers a circle of the paper. It only does anything while it `is_working`.
pub data Held { tool: Tool, at: Vector, ink: Ink, radius: F64 = 24.0, is_working: Bool = true }
