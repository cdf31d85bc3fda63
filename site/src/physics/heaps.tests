import ../rules/filing { filing_at }
import ../rules/paper { Vector, vector }

// What a heap of this many does to one of its filings, a little to the right of a lattice point.
fn forces_in_heap(count: Size) -> Forces {
  filing = filing_at(vector(50.5, 50.0))
  var forces = List.filled(count, Forces { pull: Vector.zero(), friction: 1.0 })
  spread(List.filled(count, filing), edit forces)
  forces[0]
}

test "a single layer adds no push or friction, and a heap adds more friction as it deepens" {
  expect forces_in_heap(4) == Forces { pull: Vector.zero(), friction: 1.0 }
  expect 1.0 < forces_in_heap(10).friction < forces_in_heap(100).friction
  expect forces_in_heap(10).pull.x > 0.0
}
