// Finds the filings that may be close enough to feel each other, by sorting them into square cells.
import ../rules/filing { Filing }
import ../rules/paper

// Filings whose middles are closer than this are in the same cell, or in cells that touch.
pub const reach = 3.8

// In a heap, a filing meets only this many from each row of cells, so heaps can't slow the page.
const most_from_a_row = 30

// There's an empty border, so that every filing's cell has eight around it.
pub const columns = (paper.width / reach).to_int_clamped() + 3
pub const rows = (paper.height / reach).to_int_clamped() + 3

// `order` has the filings' indexes, cell by cell. A filing's place in it is its rank, and `starts`
// has the rank at which each cell begins.
pub type Cells { pub readonly order: List<Int>, pub readonly starts: List<Int> }

pub fn Cells.new(filings: [Filing]) -> Cells {
  var starts = List.filled(columns * rows + 1, 0), order = List.filled(filings.size, 0)
  cells = filings.map(cell_of)
  for cell in cells { starts[cell] += 1 }
  for cell in 1..starts.size { starts[cell] += starts[cell - 1] }

  // Each cell is filled from its end, which leaves `starts` at its beginning.
  for index, cell in cells {
    starts[cell] -= 1
    order[starts[cell]] = index
  }

  Cells { order, starts }
}

fn cell_of(filing: Filing) -> Int {
  column = (filing.at.x / reach).to_int_clamped(0, columns - 3) + 1
  row = (filing.at.y / reach).to_int_clamped(0, rows - 3) + 1
  row * columns + column
}

// Calls `meet` with a filing's rank, and the start and end of a run of its neighbors' ranks. A
// filing looks only to its right and in the row below, so that each pair comes once.
pub inline fn Cells.each_run(self, meet: fn(Int, Int, Int)) {
  for cell in columns..columns * (rows - 1) - 1 {
    (below, below_end) = (@starts[cell + columns - 1], @starts[cell + columns + 2])
    for rank in @starts[cell]..@starts[cell + 1] {
      meet(rank, rank + 1, min(@starts[cell + 2], rank + 1 + most_from_a_row))
      meet(rank, below, min(below_end, below + most_from_a_row))
    }
  }
}
