// Where finished prints dry, in a row below the paper.
import ./rules/paper { Vector, vector }
import ./rules/stock { shelf_capacity }

// A print on the shelf is shown at this share of its size, and the row takes this much of the
// bench.
pub const scale = 0.18
pub const depth = 41.0

// The middle of one of `count` prints. When there are many, they overlap.
pub fn place_of(index: Int, count: Int) -> Vector {
  spacing = paper.width * (1.0 - scale) / F64(max(count - 1, 4))
  paper.center * scale + vector(F64(index) * spacing, paper.height + 7.0)
}

// The print that's on top at a place.
pub fn print_at(at: Vector, count: Int) -> Int? {
  for index in reverse 0..count {
    if paper.holds((at - place_of(index, count)) / scale + paper.center) { return index }
  }

  none
}

expect print_at(vector(25.0, 225.0), 2) == 0 and print_at(vector(80.0, 225.0), 2) == 1
expect print_at(vector(140.0, 225.0), 2) is none and print_at(vector(25.0, 203.0), 2) is none

test "every print on a full shelf can be picked by its left edge" {
  index = each(0..shelf_capacity)
  expect print_at(place_of(index, shelf_capacity) - vector(22.0, 0.0), shelf_capacity) == index
}
