// Each magnetized filing is a tiny magnet. It draws in the neighbors at its tips and pushes away
// those at its sides, so that they gather into whiskers with bare paper between.
import ../rules/filing { Filing }
import ../rules/paper { Vector }
import ../rules/stock { Forces, Stock }
import ./neighbors { Cells }

// How hard one tip pulls on another, and from how far.
const tip_strength = 0.07
const tip_reach = 2.2

// Two pairs of like tips repel. Counting them as a little less lets whiskers bundle together.
const like_pairs = 1.7

const link_stiffness = 0.2

// Tips join when they're this close, and come apart when they're stretched to `snapping_gap`.
const joining_gap = 0.7
const snapping_gap = 1.1

// A filing that's less magnetized than this can't hold a link.
const least_magnetism = 0.15

// How strongly a field magnetizes a filing, from 0 to 1. Iron soon saturates.
pub fn magnetism_in(strength: F64) -> F64 { strength / (strength + 0.02) }

// A filing as its neighbors feel it. `tip` goes from its middle to its north tip.
data Dipole { at: Vector, tip: Vector, magnetism: F64 }

// Adds the filings' pulls on each other to `forces`, and links the tips that touch.
pub fn interact(edit stock: Stock, magnetism: [F64], edit forces: [Forces]) {
  cells = Cells(stock.loose)
  dipoles = cells.order.map(index => {
    filing = stock.loose[index]
    Dipole { at: filing.at, tip: filing.north_tip() - filing.at, magnetism: magnetism[index] }
  })

  (pulls, touching) = meet_neighbors(cells, dipoles)
  for rank, index in cells.order { forces[index].pull += pulls[rank] }
  for pair in touching {
    (behind, ahead) = (cells.order[pair.0], cells.order[pair.1])
    if stock.links.tips[behind].north is not none { continue }
    if have_settled(stock.loose, behind, ahead) { continue }
    if can_hold(stock.loose, magnetism, behind, ahead, joining_gap) { stock.join(behind, ahead) }
  }

  strain_links(edit stock, magnetism, edit forces)
}

// Returns the pull on each dipole, and the pairs whose tips touch, with the one behind first.
fn meet_neighbors(cells: Cells, dipoles: [Dipole]) -> (List<Vector>, List<(Int, Int)>) {
  var pulls = List.filled(dipoles.size, Vector.zero()), touching = List<(Int, Int)>()
  cells.each_run((rank, from, to) => {
    own = dipoles[rank]
    var total = Vector.zero()
    for near in from..to {
      other = dipoles[near]
      apart = other.at - own.at
      side = (1.0).copysign(apart.dot(own.tip))
      gap = apart - (own.tip + other.tip) * side

      // The nearest unlike tips attract. Like tips are about as far apart as the two middles.
      pull = (tip_pull(gap) - tip_pull(apart) * like_pairs) * (own.magnetism * other.magnetism)
      total += pull
      pulls[near] -= pull
      if gap.length_squared() < joining_gap * joining_gap {
        touching.push(if side > 0.0 { (rank, near) } else { (near, rank) })
      }
    }

    pulls[rank] += total
  })

  (pulls, touching)
}

inline fn tip_pull(gap: Vector) -> Vector {
  square = gap.length_squared()
  fade = 1.0 - square * (1.0 / (tip_reach * tip_reach))

  // This is max(fade, 0), without the branch that would slow the hottest loop in the program.
  gap * ((fade + fade.abs()) * (tip_strength / 2.0) / (square + 0.5))
}

// A link is a spring that draws two tips together, until it snaps.
fn strain_links(edit stock: Stock, magnetism: [F64], edit forces: [Forces]) {
  for behind in 0..stock.loose.size {
    ahead = stock.links.tips[behind].north else continue
    if have_settled(stock.loose, behind, ahead) { continue }
    if not can_hold(stock.loose, magnetism, behind, ahead, snapping_gap) {
      stock.snap(behind)
      continue
    }

    pull = (stock.loose[ahead].south_tip() - stock.loose[behind].north_tip()) * link_stiffness
    forces[behind].pull += pull
    forces[ahead].pull -= pull
  }
}

// Two filings that have both settled stay joined or apart, whatever is awake elsewhere.
inline fn have_settled(filings: [Filing], behind: Int, ahead: Int) -> Bool {
  filings[behind].has_settled() and filings[ahead].has_settled()
}

// Two filings hold together if both are magnetized, they point much the same way, and their tips
// are within `gap`.
inline fn can_hold(filings: [Filing], magnetism: [F64], behind: Int, ahead: Int, gap: F64) -> Bool {
  (filings[ahead].south_tip() - filings[behind].north_tip()).length_squared() < gap * gap
    and filings[behind].heading.dot(filings[ahead].heading) > 0.7
    and min(magnetism[behind], magnetism[ahead]) > least_magnetism
}
