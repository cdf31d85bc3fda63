// Filings take up room. Without that, a pole would draw all that it could reach into one point.
import ../rules/filing { Filing }
import ../rules/stock { Forces }
import ./lattice

// Filings are heaped wherever there are more than this many to a square millimeter.
const single_layer = 0.7
const stiffness = 1.1

// Adds a push to each filing in a heap, toward where the heap is thinner. The weight of the
// others adds to its friction.
pub fn spread(filings: [Filing], edit forces: [Forces]) {
  var counts = List.filled(lattice.size, 0.0)
  for filing in filings { lattice.spot_at(filing.at).add_one(edit counts) }
  pressures = counts.map(pressure_of)
  for index, filing in filings {
    spot = lattice.spot_at(filing.at)
    forces[index].pull -= spot.slope(pressures)
    forces[index].friction *= 1.0 + spot.value(pressures)
  }
}

// The logarithm keeps even a very deep heap from bursting apart.
fn pressure_of(count: F64) -> F64 {
  layers = count / (lattice.spacing * lattice.spacing * single_layer)
  if layers > 1.0 { layers.ln() * stiffness } else { 0.0 }
}
