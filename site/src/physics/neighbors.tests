import random
import ../rules/filing { filing_at }

fn are_near(a: Filing, b: Filing) -> Bool { (a.at - b.at).length() < reach }

test "the cells find the same pairs as comparing every filing with every other" (seed: u32) {
  // The patch is in a corner, and is sparse enough that no cell is a heap.
  corner = each(paper.vector(0.0, 0.0), paper.vector(260.0, 180.0))
  var chance = random.new(seed)
  var filings = List.filled_by(100, k => {
    offset = paper.vector(F64(k % 10) + chance.float(), F64(k / 10) + chance.float())
    filing_at(corner + offset * 2.0)
  })

  chance.shuffle(edit filings)
  var found = List<(Int, Int)>(), expected = List<(Int, Int)>()
  cells = Cells(filings)
  cells.each_run((rank, from, to) => {
    one = cells.order[rank]
    for other in cells.order[from..to] {
      if are_near(filings[one], filings[other]) { found.push((max(one, other), min(one, other))) }
    }
  })

  for one in 0..filings.size {
    for other in 0..one {
      if are_near(filings[one], filings[other]) { expected.push((one, other)) }
    }
  }

  expect found.sorted() == expected
}
