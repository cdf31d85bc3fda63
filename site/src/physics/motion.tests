import math { pi }
import ../rules/filing { filing_at }
import ../rules/links { link_count }
import ../rules/paper { vector }
import ./magnet { Magnet }

// Its north pole is at (175, 100), and the field at (140, 30) points left.
const bar = Magnet { shape: :bar, at: paper.center }

// Filings that have settled. Each is given as its x, its y and its angle.
fn lay(filings: [(F64, F64, F64)]) -> Stock {
  var stock = Stock(filings.size)
  for (x, y, angle) in filings { stock.sprinkle(filing_at(vector(x, y), angle: angle)) }
  while not stock.has_settled() { stock.age() }
  stock
}

// Wakes the filings and lets them settle again, after a tap if there is one.
fn settle(edit stock: Stock, magnets: [Magnet], is_tapped: Bool) {
  field = Field(magnets)
  var surface = Surface()
  if is_tapped { surface.tap(paper.center) }
  stock.wake_all()
  while not stock.has_settled() {
    step(edit stock, field, surface)
    surface.age(step_seconds)
  }
}

test "away from the poles, friction holds a filing until a tap lets it turn along the field" {
  var stock = lay([(140.0, 30.0, 2.0)])
  before = copy stock.loose
  settle(edit stock, [bar], is_tapped: false)
  expect stock.loose == before

  settle(edit stock, [bar], is_tapped: true)
  expect stock.loose[0].heading.x < -0.99 and stock.loose[0].is_resting
}

test "close to a pole, a filing turns and slides toward it without a tap" {
  var stock = lay([(185.0, 100.0, 1.0)])
  settle(edit stock, [bar], is_tapped: false)
  expect stock.loose[0].at.x < 180.0 and stock.loose[0].heading.x.abs() > 0.99
}

test "with no magnet, a tap moves nothing" {
  var stock = lay([(140.0, 30.0, 2.0), (141.0, 31.0, 0.5)])
  before = copy stock.loose
  settle(edit stock, [], is_tapped: true)
  expect stock.loose == before
}

test "a tap brings two filings together tip to tail, and links them" {
  var stock = lay([(141.3, 50.0, 2.8), (138.7, 50.6, 0.3)])
  settle(edit stock, [bar], is_tapped: false)
  expect link_count(stock.links) == 0

  settle(edit stock, [bar], is_tapped: true)
  expect stock.links.tips[0].north == 1
  expect (stock.loose[0].north_tip() - stock.loose[1].south_tip()).length() < 0.1
}

test "two filings that lie side by side push apart" {
  var stock = lay([(140.0, 50.0, 0.0), (140.0, 50.5, 0.0)])
  settle(edit stock, [bar], is_tapped: true)
  expect stock.loose[1].at.y - stock.loose[0].at.y > 1.5 and link_count(stock.links) == 0
}

test "when the magnet goes, the links let go but the pattern stays" {
  var stock = lay([(141.3, 50.0, 2.8), (138.7, 50.6, 0.3)])
  settle(edit stock, [bar], is_tapped: true)
  before = copy stock.loose
  settle(edit stock, [], is_tapped: false)
  expect stock.loose == before and link_count(stock.links) == 0
}

test "reversing the magnet reverses each filing's poles, and the link between them" {
  var stock = lay([(141.3, 50.0, 2.8), (138.7, 50.6, 0.3)])
  settle(edit stock, [bar], is_tapped: true)
  settle(edit stock, [Magnet { ..bar, angle: pi }], is_tapped: false)
  expect stock.loose.all(filing => filing.heading.x > 0.99)
  expect stock.links.tips[1].north == 0 and link_count(stock.links) == 1
}

test "a heap on a pole spreads into a tuft, and then comes to rest" {
  var stock =
    lay(List.filled_by(300, k => (172.0 + F64(k % 17) * 0.2, 98.0 + F64(k / 17) * 0.2, F64(k))))
  settle(edit stock, [bar], is_tapped: false)
  distances = stock.loose.map(filing => (filing.at - vector(174.0, 100.0)).length())
  expect distances.count(distance => distance > 4.0) > 150
    and distances.all(distance => distance < 15.0)
  expect stock.loose.all(filing => filing.is_resting)
}

// The bar's pull on a lone filing, worked out from its poles and without the lattice.
fn plain_pull(at: Vector) -> Vector {
  [left, right, up, down] = [
    vector(-0.5, 0.0), vector(0.5, 0.0), vector(0.0, -0.5), vector(0.0, 0.5),
  ].map(offset => field.of_poles(bar.poles(), at + offset).length()) else never
  vector(right - left, down - up) * 0.22
}

test "all over the sheet, a lone filing slides just where the bar's pull beats its friction" {
  (grain, friction) = each((0.0, 0.0496), (0.5, 0.0708), (1.0, 0.092))
  var stock = Stock(56 * 40)
  for k in 0..56 * 40 {
    at = vector(F64(k % 56), F64(k / 56)) * 5.0 + 1.25
    stock.sprinkle(filing_at(at, angle: F64(k), grain: grain))
  }

  before = copy stock.loose
  step(edit stock, Field([bar]), Surface())
  expect stock.loose.count(filing => not filing.is_resting) > 30

  for index, filing in before {
    (pull, slid) = (plain_pull(filing.at), stock.loose[index].at - filing.at)

    // The lattice rounds the field, most of all over a pole, so a close call may go either way.
    margin = if bar.distance_to(filing.at) < 0.0 { 0.2 } else { 0.05 }
    if pull.length() < friction * (1.0 - margin) { expect slid == Vector.zero() }
    if pull.length() > friction * (1.0 + margin) {
      expect slid.normalize_or_zero().dot(pull.normalize_or_zero()) > 0.99
    }
  }
}

test "six stacked magnets can't snatch a filing more than 0.6 mm in a step" {
  at = vector(174.0, 111.0)
  expect plain_pull(at).length() * 6.0 > 0.7
  var stock = lay([(at.x, at.y, 0.0)])
  stock.wake_all()
  step(edit stock, Field([bar; 6]), Surface())
  expect 0.5 < (stock.loose[0].at - at).length() <= 0.6
}

test "a filing that has settled neither slides nor turns, even for six stacked magnets" {
  var stock = lay([(174.0, 111.0, each(0.0, 4.0))])
  before = copy stock
  step(edit stock, Field([bar; 6]), Surface())
  expect stock == before
}
