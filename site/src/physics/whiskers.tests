import random
import ../rules/filing { filing_at }
import ../rules/paper { vector }

// A patch of filings, close enough to touch but not heaped, that point roughly to the right.
fn patch(edit chance: random.Rng) -> Stock {
  var stock = Stock(100)
  for k in 0..100 {
    at = vector(F64(k % 10) + chance.float(), F64(k / 10) + chance.float()) * 1.6
    angle = chance.float() * 1.6 - 0.8
    stock.sprinkle(filing_at(at, angle: angle, grain: chance.float()))
  }

  stock
}

fn pulls_in(edit stock: Stock, magnetism: [F64]) -> List<Vector> {
  var forces = List.filled(stock.loose.size, Forces { pull: Vector.zero(), friction: 0.0 })
  interact(edit stock, magnetism, edit forces)
  forces.map(force => force.pull)
}

fn would_hold(stock: Stock, magnetism: [F64], behind: Int, ahead: Int, gap: F64) -> Bool {
  (one, other) = (stock.loose[behind], stock.loose[ahead])
  are_magnetized = magnetism[behind] > 0.15 and magnetism[ahead] > 0.15
  are_aligned = one.heading.dot(other.heading) > 0.7
  are_magnetized and are_aligned and (one.north_tip() - other.south_tip()).length() < gap
}

test "free tips join within 0.7 mm, and hold until they're 1.1 mm apart, bent or weak" (seed: u32) {
  var chance = random.new(seed)
  var stock = patch(edit chance)
  for _ in 0..3 {
    magnetism = List.filled_by(100, _ => chance.float())
    before = copy stock.links.tips
    _ = pulls_in(edit stock, magnetism)
    tips = copy stock.links.tips
    for behind in 0..100 {
      for ahead in 0..100 {
        is_linked = tips[behind].north == ahead
        if before[behind].north == ahead {
          expect is_linked == would_hold(stock, magnetism, behind, ahead, 1.1)
        } else if would_hold(stock, magnetism, behind, ahead, 0.7) {
          expect [before, tips].any(
            all => all[behind].north is not none or all[ahead].south is not none
          )
        } else {
          expect not is_linked
        }
      }
    }

    jolts = List.filled_by(100, _ => paper.direction(chance.float() * 6.3) * 0.4)
    stock.slide(jolts.map(pull => Forces { pull, friction: 0.0 }))
  }
}

test "filings pull each other equally, so a patch can't drag itself along" (seed: u32) {
  var chance = random.new(seed)
  var stock = patch(edit chance), total = Vector.zero()
  pulls = pulls_in(edit stock, List.filled_by(100, _ => chance.float()))
  for pull in pulls { total += pull }
  expect total.length() < 1e-9 and pulls.any(pull => pull.length() > 0.01)
}

test "filings that have settled neither join nor snap, until one of them is woken" {
  var stock = Stock(4)
  for x in [10.0, 12.1, 30.0, 34.0] { stock.sprinkle(filing_at(vector(x, 9.0))) }
  stock.join(2, 3)
  while not stock.has_settled() { stock.age() }
  _ = pulls_in(edit stock, [1.0; 4])
  expect stock.links.tips[0].north is none and stock.links.tips[2].north == 3

  for index in each([0, 2], [1, 3]) { stock.wake(index, 0) }
  _ = pulls_in(edit stock, [1.0; 4])
  expect stock.links.tips[0].north == 1 and stock.links.tips[2].north is none
}
