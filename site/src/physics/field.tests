import math { pi }

const bar = Magnet { shape: :bar, at: paper.center }

fn heading_at(magnets: [Magnet], x: F64, y: F64) -> Vector {
  Field(magnets).along(lattice.spot_at(vector(x, y))).normalize_or_zero()
}

test "a bar's field leaves its north end, runs back along its side, and enters its south end" {
  expect heading_at([bar], 220.0, 100.0).x > 0.99
  expect heading_at([bar], 140.0, 50.0).x < -0.99
  expect heading_at([bar], 60.0, 100.0).x > 0.99
}

test "turning a magnet turns its field" {
  expect heading_at([Magnet { ..bar, angle: pi / 2.0 }], 140.0, 180.0).y > 0.99
}

test "a horseshoe's field crosses straight from its north leg to its south leg" {
  expect heading_at([Magnet { shape: :horseshoe, at: paper.center }], 160.0, 100.0).y > 0.99
}

test "like poles cancel midway between them, and unlike poles add up" {
  (left, right) =
    (Magnet { ..bar, at: vector(70.0, 100.0) }, Magnet { ..bar, at: vector(210.0, 100.0) })
  middle = lattice.spot_at(paper.center)
  expect Field([left, Magnet { ..right, angle: pi }]).along(middle).length() < 1e-9
  expect Field([left, right]).along(middle).x > 1.0
}

test "the field gets stronger toward either pole" {
  expect Field([bar]).rise(lattice.spot_at(vector(200.0, 100.0))).x < 0.0
  expect Field([bar]).rise(lattice.spot_at(vector(80.0, 100.0))).x > 0.0
}

test "a field is of its own magnets in any order, and of no others" {
  (turned, moved) = (Magnet { ..bar, angle: 0.1 }, Magnet { ..bar, at: vector(9.0, 9.0) })
  field = Field([bar, bar, turned])
  expect field.is_of([bar, bar, turned]) and field.is_of([turned, bar, bar])
  for other in [bar, moved, Magnet { ..turned, shape: :horseshoe }] {
    expect not field.is_of([bar, bar, other])
  }

  expect not field.is_of([bar, turned, turned])
  expect not field.is_of([bar, bar]) and not field.is_of([bar, bar, turned, moved])
}

test "a magnet's poles lie inside it, and north balances south" (
  shape: magnet.Shape,
  degrees: u16,
) {
  turned = Magnet { shape, at: vector(30.0, 70.0), angle: F64(degrees).to_radians() }
  expect turned.poles().all(pole => turned.distance_to(pole.at) < 0.0)
  expect turned.poles().sum(pole => pole.strength).abs() < 1e-9
}

test "the gap in a horseshoe isn't part of it" {
  expect Magnet { shape: :horseshoe, at: paper.center }.distance_to(paper.center)
    .is_near(16.0, 0.001)
}
