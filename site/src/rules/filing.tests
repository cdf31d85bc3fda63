import ./paper { vector }

// A filing for any test, at a place that has to be on the paper.
pub fn filing_at(at: Vector, angle: F64 = 0.0, grain: F64 = 0.5) -> Filing {
  Filing.lying_at(at, paper.direction(angle), grain) else panic("that's off the paper")
}

test "a pull that only equals friction moves nothing" {
  var filing = filing_at(vector(10.0, 10.0))
  filing.slide(vector(3.0, 4.0), 5.0)
  expect filing.at == vector(10.0, 10.0) and filing.is_resting
}

test "a pull that beats friction moves a filing its own way, by what friction leaves of it" {
  var filing = filing_at(vector(10.0, 10.0))
  filing.slide(vector(0.0, -2.0), 1.0)
  expect filing.at.x == 10.0 and filing.at.y.is_near(8.7, 1e-9) and not filing.is_resting
}

test "it takes less to keep a filing sliding than to start it" {
  var filing = filing_at(vector(10.0, 10.0))
  filing.slide(vector(1.7, 0.0), 1.0)
  filing.slide(vector(0.9, 0.0), 1.0)
  expect filing.at.x.is_near(11.2, 1e-9)

  filing.slide(vector(0.5, 0.0), 1.0)
  filing.slide(vector(0.9, 0.0), 1.0)
  expect filing.at.x.is_near(11.2, 1e-9) and filing.is_resting
}

test "a filing that hardly slides is resting, and needs the full pull to start again" {
  var filing = filing_at(vector(10.0, 10.0))
  filing.slide(vector(1.7, 0.0), 1.0)
  filing.slide(vector(0.701, 0.0), 1.0)
  expect filing.at.x.is_near(11.001, 1e-9) and filing.is_resting
  filing.slide(vector(0.9, 0.0), 1.0)
  expect filing.at.x.is_near(11.001, 1e-9)
}

test "a filing can slide for 180 steps, and is then at rest until it's woken" {
  var filing = filing_at(vector(10.0, 10.0))
  for _ in 0..200 {
    filing.slide(vector(1.7, 0.0), 1.0)
    filing.age()
  }

  expect filing.at.x.is_near(190.0, 1e-9) and filing.is_resting
  filing.wake(0)
  filing.slide(vector(1.7, 0.0), 1.0)
  expect filing.at.x.is_near(191.0, 1e-9)
}

test "a filing stops short of the edge" {
  var filing = filing_at(vector(1.0, 10.0))
  filing.slide(vector(-5.0, 0.0), 0.0)
  expect filing.at == vector(1.0, 10.0) and filing.is_resting
}

test "the north tip is the one that a filing heads for" {
  filing = filing_at(vector(10.0, 10.0))
  expect filing.north_tip() == vector(11.0, 10.0) and filing.south_tip() == vector(9.0, 10.0)
}
