// A fresh filing wakes those that lie near where it lands. The farther off they are, the less it
// wakes them, so that no edge shows where the waking stops.
import ../rules/filing { Calm, Filing, settling_steps }
import ../rules/paper { Vector }
import ../rules/stock { Stock, only_wakes }
import ./lattice

const reach = 20.0

pub fn around_fresh(edit stock: Stock) {
  claim only_wakes(old stock, stock)
  claim every i, filing in old stock.loose {
    is_near_fresh(filing, old stock.loose) or identical(stock.loose[i], filing)
  }

  landings = stock.loose.filter(filing => filing.is_fresh()).map(filing => filing.at)
  if landings.is_empty() { return }
  nearest = nearest_to_each_point(landings)
  for index in 0..stock.loose.size {
    at = stock.loose[index].at
    landing = nearest[lattice.spot_at(at).corner] else continue
    square = (at - landings[landing]).length_squared()
    if square < reach * reach { stock.wake(index, calm_at(square)) }
  }
}

// A fresh filing lies within 20 mm of this one.
pub spec fn is_near_fresh(filing: Filing, filings: [Filing]) -> Bool {
  any other in filings {
    other.is_fresh() and (filing.at - other.at).length_squared() < 400.0
  }
}

// How much calm a landing leaves to a filing, given the square of the distance between them.
fn calm_at(square: F64) -> Calm {
  u8((square / (reach * reach) * F64(settling_steps)).to_int_clamped(0, settling_steps))
}

// Which landing is nearest to each point of the lattice, or none if they're all far from it. A
// filing looks only at the one for its spot, so that many shakers over a heap can't slow the page.
fn nearest_to_each_point(landings: [Vector]) -> List<Int?> {
  var nearest: List<Int?> = List.filled(lattice.size, none)
  var least = List.filled(lattice.size, F64.infinity())
  for index, landing in landings {
    lattice.each_corner_around(landing, reach, point => {
      square = (lattice.place_of(point) - landing).length_squared()
      if square < least[point] { (nearest[point], least[point]) = (index, square) }
    })
  }

  nearest
}
