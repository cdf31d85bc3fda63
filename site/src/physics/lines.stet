// Field lines, which are found as a pupil would find them: by going a little way where a needle
// points, again and again.
import ../rules/paper { Vector }
import ./field { direction_at }
import ./magnet { Pole }

// A stride is halved until it keeps to the field, so the strides get short where the line bends.
// The last one tried is about a thousandth of a millimeter.
const longest_stride = 1.0
const halvings = 10

// A stride is within 3 degrees of the needle at each of its ends. This is the cosine.
const least_agreement = 0.9987

// A line can't run in a loop, and takes far fewer strides than this. It's here so that a slip
// couldn't hang the page.
const most_strides = 10_000

// The arrows on a line are at least this far apart.
const arrow_spacing = 40.0

pub data Arrow { at: Vector, heading: Vector }

// The path goes through the spot, and along the field all the way.
pub spec fn is_line(poles: [Pole], spot: Vector, path: [Vector]) -> Bool {
  (any at in path { identical(at, spot) })
    and every k in 1..path.size { is_stretch(poles, path[k - 1], path[k]) }
}

// It's within 3 degrees of the needles at both of its ends.
spec fn is_stretch(poles: [Pole], from: Vector, to: Vector) -> Bool {
  opaque

  is_along(poles, from, to - from) and is_along(poles, to, to - from)
}

spec fn is_along(poles: [Pole], at: Vector, way: Vector) -> Bool {
  direction_at(poles, at) is some(north) and north.dot(way) > way.length() * 0.9987
}

// There's an arrow, and each one is on the path and points just as a needle would there.
pub spec fn are_arrows(poles: [Pole], path: [Vector], arrows: [Arrow]) -> Bool {
  arrows.size > 0 and every arrow in arrows {
    (any at in path { identical(at, arrow.at) })
      and identical(direction_at(poles, arrow.at), some(arrow.heading))
  }
}

// The places that the line through `spot` goes by, in the order that a needle would point to them.
pub fn path_through(poles: [Pole], spot: Vector) -> List<Vector> {
  claim is_line(poles, spot, result)

  var path: List<Vector> = [spot]
  for _ in 0..most_strides { path.insert(0, stride(poles, path[0], -1.0) else break) }

  for _ in 0..most_strides {
    path.push(stride(poles, path[path.size - 1], 1.0) else break)
  }

  path
}

// The next place on a line, or the one before if `sense` is negative. There's none at the paper's
// edge, or where the field gives out.
fn stride(poles: [Pole], from: Vector, sense: F64) -> Vector? {
  claim if result is some(to) {
    if sense > 0.0 { is_stretch(poles, from, to) } else { is_stretch(poles, to, from) }
  }

  heading = try direction_at(poles, from)
  var length = longest_stride * sense
  for _ in 0..=halvings {
    if direction_at(poles, from + heading * (length / 2.0)) is some(midway) {
      to = from + midway * length
      is_true = if sense > 0.0 { follows(poles, from, to) } else { follows(poles, to, from) }
      if is_true and paper.holds(to) { return to }
    }

    length /= 2.0
  }

  none
}

fn follows(poles: [Pole], from: Vector, to: Vector) -> Bool {
  claim result == is_stretch(poles, from, to)

  agrees(direction_at(poles, from), to - from) and agrees(direction_at(poles, to), to - from)
}

fn agrees(needle: Vector?, way: Vector) -> Bool {
  needle is some(north) and north.dot(way) > way.length() * least_agreement
}

// At least one arrow, and as many as fit. Each is in the middle of its own share of the path.
pub fn arrows_on(poles: [Pole], path: [Vector]) -> List<Arrow> {
  claim are_arrows(poles, path, result)

  var distances: List<F64> = [0.0]
  for k in 1..path.size {
    distances.push(distances[k - 1] + (path[k] - path[k - 1]).length())
  }

  length = distances[path.size - 1]
  count = (length / arrow_spacing).to_int_clamped(1)

  var arrows = List<Arrow>()
  for k in 0..count {
    wanted = length * (F64(k) + 0.5) / F64(count)
    at = path[distances.partition_point(distance => distance < wanted)]
    heading = direction_at(poles, at) else panic("a line has left the field")
    arrows.push(Arrow { at, heading })
  }

  arrows
}
