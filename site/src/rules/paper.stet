// The sheet of paper. Everything in the world is measured in millimeters from its top left corner,
// with y running down.
import vectors

pub type Vector = vectors.Vec2<F64>

pub const width = 280.0
pub const height = 200.0
pub const center = vector(width / 2.0, height / 2.0)

pub inline fn vector(x: F64, y: F64) -> Vector { Vector { x, y } }

// The vector of length one that's turned clockwise from the x axis by an angle in radians.
pub fn direction(angle: F64) -> Vector { vector(angle.cos(), angle.sin()) }

pub fn holds(at: Vector) -> Bool { 0.0 <= at.x <= width and 0.0 <= at.y <= height }

expect holds(vector(0.0, 0.0)) and holds(vector(280.0, 200.0))
expect not holds(vector(-0.1, 9.0)) and not holds(vector(280.1, 9.0))
expect not holds(vector(9.0, -0.1)) and not holds(vector(9.0, 200.1))
expect not holds(vector(F64.nan(), 9.0))
