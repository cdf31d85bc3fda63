// A square lattice of points over the paper, for quantities that vary smoothly across it. A list
// holds one value for each point, in rows from the top.
import ../rules/paper { Vector, vector }

pub const spacing = 2.5

// There's a spare column and row, so that even the paper's far edges have points beyond them.
pub const columns = (paper.width / spacing).to_int_clamped() + 2
pub const rows = (paper.height / spacing).to_int_clamped() + 2
pub const size = columns * rows

pub fn place_of(point: Int) -> Vector {
  vector(F64(point % columns), F64(point / columns)) * spacing
}

// A place among the points. `corner` is the one above it and to its left, and `across` and `down`
// say how far it is toward the next ones, from 0 to 1.
pub data Spot { corner: Int, across: F64, down: F64 }

pub inline fn spot_at(at: Vector) -> Spot {
  (x, y) = (at.x / spacing, at.y / spacing)
  (column, row) = (x.to_int_clamped(0, columns - 2), y.to_int_clamped(0, rows - 2))
  Spot { corner: row * columns + column, across: x - F64(column), down: y - F64(row) }
}

// Calls `visit` with the corner of each spot that's within a distance of a place, across and down.
pub inline fn each_corner_around(at: Vector, distance: F64, visit: fn(Int)) {
  (first, last) = (spot_at(at - distance).corner, spot_at(at + distance).corner)
  for row in first / columns..=last / columns {
    for column in first % columns..=last % columns { visit(row * columns + column) }
  }
}

// Blends the values at the four points around the spot.
pub inline fn Spot.value(self, values: [F64]) -> F64 {
  below = @corner + columns
  mix(
    mix(values[@corner], values[@corner + 1], @across),
    mix(values[below], values[below + 1], @across),
    @down,
  )
}

// How much the value rises in a millimeter to the right, and in one downward.
pub inline fn Spot.slope(self, values: [F64]) -> Vector {
  (top_left, top_right) = (values[@corner], values[@corner + 1])
  (low_left, low_right) = (values[@corner + columns], values[@corner + columns + 1])
  rightward = mix(top_right - top_left, low_right - low_left, @down)
  downward = mix(low_left - top_left, low_right - top_right, @across)
  vector(rightward, downward) / spacing
}

// Shares one unit among the four points around the spot, with the most going to the nearest.
pub inline fn Spot.add_one(self, edit values: [F64]) {
  values[@corner] += (1.0 - @across) * (1.0 - @down)
  values[@corner + 1] += @across * (1.0 - @down)
  values[@corner + columns] += (1.0 - @across) * @down
  values[@corner + columns + 1] += @across * @down
}

inline fn mix(from: F64, to: F64, share: F64) -> F64 { from + (to - from) * share }

test "a plane's height and slope are read back exactly, even in the far corner" {
  plane = List.filled_by(size, point => place_of(point).dot(vector(2.0, -3.0)))
  at = each(vector(0.0, 0.0), vector(31.3, 8.1), vector(280.0, 200.0))
  expect spot_at(at).value(plane).is_near(at.x * 2.0 - at.y * 3.0, 1e-9)
  expect (spot_at(at).slope(plane) - vector(2.0, -3.0)).length() < 1e-9
}
