import random
import ../rules/filing { filing_at }
import ../rules/paper { vector }

// Somewhere on a patch that's 60 mm across.
fn place_in(corner: Vector, edit chance: random.Rng) -> Vector {
  corner + vector(chance.float(), chance.float()) * 60.0
}

fn plain_calm(distance: F64) -> F64 { min(distance * distance * 0.45, 180.0) }

test "a filing is woken the less the farther it is from a landing, and not at all from 20 mm" (
  seed: u32,
) {
  corner = each(vector(0.0, 0.0), vector(220.0, 140.0))
  (count, calm) = (each(1, 12), each(40, 180))
  var chance = random.new(seed), stock = Stock(400)
  for _ in 0..300 { stock.sprinkle(filing_at(place_in(corner, edit chance))) }
  for _ in 0..calm { stock.age() }
  landings = List.filled_by(count, _ => place_in(corner, edit chance))
  for at in landings { stock.sprinkle(filing_at(at)) }
  around_fresh(edit stock)

  // Of several landings, a filing feels the nearest to a point that may be 3.54 mm from it.
  slack = if count == 1 { 0.0 } else { 7.08 }
  for filing in stock.loose[..300] {
    distance = landings.map(at => (filing.at - at).length()).min() else never
    expect F64(filing.calm) > min(plain_calm(distance), F64(calm)) - 1.0
    expect F64(filing.calm) <= min(plain_calm(distance + slack), F64(calm))
  }

  expect stock.loose[300..].all(filing => filing.calm == 0)
}
