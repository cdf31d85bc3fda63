import math { pi, tau }
import ../physics/magnet { Shape }

const bar = Magnet { shape: :bar, at: paper.center }
const spot = vector(140.0, 50.0)

// How many drawings a second tracing adds.
fn added_by(magnets: [Magnet], spots: [Vector], after: [Magnet]) -> Int {
  var pencil = Pencil()
  expect pencil.trace(after, [spot], :rose)
  before = pencil.drawings.size
  expect pencil.trace(magnets, spots, :jade)
  pencil.drawings.size - before
}

test "an outline goes all the way round its magnet" (shape: Shape, degrees: u16) {
  magnet = Magnet { shape, at: vector(90.0, 70.0), angle: F64(degrees).to_radians() }
  path = Drawing.of(:outline(magnet), :rose).path
  var length = 0.0
  for k in 1..path.size {
    length += (path[k] - path[k - 1]).length()
    expect magnet.distance_to(path[k]).abs() < 0.5
    expect magnet.distance_to(path[k].mix(path[k - 1], 0.5)).abs() < 0.05
  }

  expect length.is_near(if shape == :bar { 200.0 } else { 208.0 + 48.0 * pi }, 0.1)
}

test "a magnet lies as it did after a full turn or a rounding error, but not after any real move" {
  for same in [bar, Magnet { ..bar, angle: tau }, Magnet { ..bar, at: bar.at + 1e-9 }] {
    expect added_by([same], [spot], after: [bar]) == 0
  }

  for other in [
    Magnet { ..bar, angle: pi },
    Magnet { ..bar, angle: 0.0025 },
    Magnet { ..bar, at: bar.at + 0.1 },
    Magnet { ..bar, shape: :horseshoe },
  ] {
    expect added_by([other], [spot], after: [bar]) == 2
  }
}

test "a line is new if its spot or any magnet is, but not for the magnets' order" {
  other = Magnet { ..bar, at: vector(60.0, 160.0) }
  expect added_by([other, bar], [spot], after: [bar, other]) == 0
  expect added_by([bar], [spot, spot + 0.1], after: [bar]) == 1
  expect added_by([bar, other], [spot], after: [bar]) == 2
  expect added_by([bar], [spot], after: [bar, other]) == 1
  expect added_by([bar, other, other], [spot], after: [bar, bar, other]) == 1
}

test "stacked magnets get one outline, and stacked compasses one line" {
  expect added_by([bar, bar], [spot, spot], after: []) == 2
}

test "what's held off the paper isn't traced, unless some of it is still under the sheet" {
  expect added_by([bar], [vector(-1.0, 50.0)], after: [bar]) == 0
  expect added_by([Magnet { ..bar, at: vector(140.0, 211.0) }], [], after: []) == 0
  expect added_by([Magnet { ..bar, at: vector(140.0, 209.0) }], [], after: []) == 1

  // This one crosses a corner of the paper, though none of its own corners is under it.
  expect added_by([Magnet { ..bar, at: vector(-2.0, -2.0), angle: -pi / 4.0 }], [], after: []) == 1
}

test "a tracing that would make sixty-one draws nothing, and one that makes sixty fits" {
  var pencil = Pencil()
  spots = List.filled_by(60, k => vector(F64(k) * 4.0, 20.0))
  expect not pencil.trace([bar], spots, :rose) and pencil.drawings == []
  expect pencil.trace([bar], spots[1..], :rose) and pencil.drawings.size == 60
  expect pencil.trace([bar], spots[1..], :jade) and not pencil.trace([bar], spots, :jade)
  expect pencil.drawings.count(drawing => drawing.ink == :rose) == 60
}
