// Each magnetized filing is a tiny magnet. It draws in the neighbors at its tips and pushes away
// those at its sides, so that they gather into whiskers with bare paper between.
import ../rules/filing { Filing }
import ../rules/paper { Vector }
import ../rules/stock { Forces, Stock }
import ./neighbors

const tip_strength = 0.07
const tip_reach = 2.2
const link_stiffness = 0.2

// Tips join when they're this close, and come apart when they're stretched to `snapping_gap`.
const joining_gap = 0.7
const snapping_gap = 1.1

// A filing that's less magnetized than this can't hold a link.
const least_magnetism = 0.15

// How strongly a field magnetizes a filing, from 0 to 1. Iron soon saturates.
pub fn magnetism_in(strength: F64) -> F64 { strength / (strength + 0.02) }

// Adds the filings' pulls on each other to `forces`, and links the tips that touch.
pub fn interact(edit stock: Stock, magnetism: [F64], edit forces: [Forces]) {
  var touching = List<(Int, Int)>()
  neighbors.each_pair(stock.loose, (one, other) => {
    (a, b) = (stock.loose[one], stock.loose[other])
    (behind, ahead) = if (b.at - a.at).dot(a.heading) > 0.0 { (one, other) } else { (other, one) }
    if stock.links.tips[behind].north == ahead { return }

    pull =
      pull_between(stock.loose[behind], stock.loose[ahead]) * (magnetism[one] * magnetism[other])
    forces[behind].pull += pull
    forces[ahead].pull -= pull
    if can_hold(stock.loose, magnetism, behind, ahead, joining_gap) {
      touching.push((behind, ahead))
    }
  })

  for (behind, ahead) in touching { stock.join(behind, ahead) }
  strain_links(edit stock, magnetism, edit forces)
}

// The pull on a filing from one that's ahead of it. The nearer pair of unlike tips attract. Both
// pairs of like tips repel, and they're about as far apart as the two middles.
inline fn pull_between(behind: Filing, ahead: Filing) -> Vector {
  tip_pull(ahead.south_tip() - behind.north_tip()) - tip_pull(ahead.at - behind.at) * 1.7
}

inline fn tip_pull(gap: Vector) -> Vector {
  square = gap.length_squared()
  gap * (tip_strength * max(1.0 - square / (tip_reach * tip_reach), 0.0) / (square + 0.5))
}

// A link is a spring that draws two tips together, until it snaps.
fn strain_links(edit stock: Stock, magnetism: [F64], edit forces: [Forces]) {
  for behind in 0..stock.loose.size {
    ahead = stock.links.tips[behind].north else continue
    if not can_hold(stock.loose, magnetism, behind, ahead, snapping_gap) {
      stock.snap(behind)
      continue
    }

    pull = (stock.loose[ahead].south_tip() - stock.loose[behind].north_tip()) * link_stiffness
    forces[behind].pull += pull
    forces[ahead].pull -= pull
  }
}

// Two filings hold together if both are magnetized, they point much the same way, and their tips
// are within `gap`.
inline fn can_hold(filings: [Filing], magnetism: [F64], behind: Int, ahead: Int, gap: F64) -> Bool {
  (filings[ahead].south_tip() - filings[behind].north_tip()).length_squared() < gap * gap
    and filings[behind].heading.dot(filings[ahead].heading) > 0.7
    and min(magnetism[behind], magnetism[ahead]) > least_magnetism
}
