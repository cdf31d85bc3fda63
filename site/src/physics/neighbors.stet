// Finds the filings that are close enough to feel each other, by sorting them into square cells.
import ../rules/filing { Filing }
import ../rules/paper

// Filings whose middles are farther apart than this ignore each other.
pub const reach = 3.8

// In a heap, a filing meets only this many from each cell, so that heaps can't slow the page.
const most_from_a_cell = 8

// There's an empty border, so that every filing's cell has eight around it.
const columns = (paper.width / reach).to_int_clamped() + 3
const rows = (paper.height / reach).to_int_clamped() + 3
const nobody = -1

// Calls `meet` once for each pair. Each filing meets those that came before it, and then goes to
// the head of its own cell's list.
pub inline fn each_pair(filings: [Filing], meet: fn(Int, Int)) {
  var heads = List.filled(columns * rows, nobody), next = List.filled(filings.size, nobody)
  for one, filing in filings {
    column = (filing.at.x / reach).to_int_clamped(0, columns - 3) + 1
    row = (filing.at.y / reach).to_int_clamped(0, rows - 3) + 1
    for near_row in row - 1..=row + 1 {
      for near_column in column - 1..=column + 1 {
        var other = heads[near_row * columns + near_column], met = 0
        while other != nobody and met < most_from_a_cell {
          if (filings[other].at - filing.at).length_squared() < reach * reach { meet(one, other) }
          other = next[other]
          met += 1
        }
      }
    }

    next[one] = replace(edit heads[row * columns + column], one)
  }
}
