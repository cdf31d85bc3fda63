import ./arrangements { Arrangement }
import ./rules/paper { vector }

const bar = Magnet { shape: :bar, at: paper.center }

fn set_down_at(places: [Vector]) -> Compasses {
  var compasses = Compasses()
  for at in places { expect compasses.set_down(at) }
  compasses
}

// Lets the needles swing for a second.
fn needles_among(edit compasses: Compasses, magnets: [Magnet]) -> List<Vector?> {
  for _ in 0..60 { compasses.swing(magnets) }
  compasses.all.map(compass => compass.needle(magnets))
}

// In whole degrees, counterclockwise from the right.
fn bearings_among(edit compasses: Compasses, magnets: [Magnet]) -> List<Int?> {
  needles_among(edit compasses, magnets).map(
    needle => needle.map(
      to => (-to.y).atan2(to.x).to_degrees().round().to_int_clamped().floor_mod(360)
    )
  )
}

test "needles point along a bar's field, swing round with it, and show nothing without it" {
  var compasses = set_down_at([
    vector(140.0, 50.0), vector(220.0, 100.0), vector(60.0, 100.0), vector(200.0, 60.0),
    vector(10.0, 10.0),
  ])
  expect bearings_among(edit compasses, [bar]) == [180, 0, 0, 64, 304]
  expect bearings_among(edit compasses, [Magnet { ..bar, angle: pi }]) == [0, 180, 180, 244, 124]
  expect bearings_among(edit compasses, []) == [none, none, none, none, none]
}

test "midway between like poles there's no direction, and on each side it's away from there" {
  var compasses = set_down_at([paper.center, vector(140.0, 60.0), vector(140.0, 140.0)])
  expect bearings_among(edit compasses, Arrangement.repel.magnets()) == [none, 90, 270]
}

test "a needle is within 2 degrees of the field a second after any change" (
  before: Arrangement,
  after: Arrangement,
  degrees: u16,
  x: u8,
  y: u8,
) {
  (at, magnets) = (vector(F64(x) * 1.09, F64(y) * 0.78), after.turned(F64(degrees).to_radians()))
  var compasses = set_down_at([at])
  _ = needles_among(edit compasses, before.magnets())
  along = field.of_poles(magnets.flat_map(one => one.poles()), at).xy()
  expect match needles_among(edit compasses, magnets)[0] {
    some(needle) => needle.dot(along) > along.length() * F64(2).to_radians().cos()
    none => along.length() < 0.01
  }
}

test "with one bar in the middle, however it's turned, the field gives out only at its poles" {
  set_time_limit(120s)
  turned = Magnet { ..bar, angle: F64(each(0..12)) * pi / 12.0 }
  poles = turned.poles()
  for k in 0..141 * 101 {
    at = vector(F64(k % 141), F64(k / 141)) * 2.0
    from_pole = (turned.to_local(at).abs() - vector(34.0, 0.0)).length()
    expect from_pole <= 5.0 or field.direction_at(poles, at) is not none
  }

  expect Compass { at: turned.to_paper(vector(34.42, 0.0)) }.needle([turned]) is none
}

test "a thirteenth compass is refused" {
  var compasses = set_down_at(List.filled(12, paper.center))
  expect not compasses.set_down(vector(9.0, 9.0))
  expect compasses.places() == List.filled(12, paper.center)
}

test "one pupil keeps hold of a compass while a second puts another away and a third grabs at it" {
  var compasses = set_down_at([vector(40.0, 40.0), vector(90.0, 40.0)])
  compasses.take_hold(1, vector(93.0, 44.0))
  compasses.take_hold(2, vector(47.0, 40.0))
  compasses.take_hold(3, vector(90.0, 40.0))

  // The pointer is still over the paper, but the compass's middle isn't.
  compasses.drag(2, vector(6.0, 40.0))
  expect compasses.all.size == 2
  compasses.let_go(2)
  compasses.drag(1, vector(103.0, 104.0))
  compasses.drag(3, vector(9.0, 9.0))
  compasses.let_go(1)
  compasses.drag(1, vector(9.0, 9.0))
  expect compasses.places() == [vector(100.0, 100.0)]
}
