import ../arrangements { Arrangement }
import ../rules/paper { vector }
import ./magnet { Magnet, Shape }

const north_pole = vector(174.0, 100.0)
const south_pole = vector(106.0, 100.0)

fn line_through(magnets: [Magnet], x: F64, y: F64) -> (List<Vector>, List<Arrow>) {
  poles = field.poles_of(magnets)
  path = path_through(poles, vector(x, y))
  (path, arrows_on(poles, path))
}

fn runs(path: [Vector], from: Vector, within: F64, to: Vector, and_within: F64) -> Bool {
  (path[0] - from).length() < within and (path[path.size - 1] - to).length() < and_within
}

test "beside a bar, a line arches from its north pole to its south" {
  (path, arrows) = line_through(Arrangement.bar.magnets(), 140.0, 50.0)
  expect runs(path, north_pole, 2.0, south_pole, 2.0)
  expect path.min_by(at => at.y) == vector(140.0, 50.0)
  expect arrows.size == 3 and arrows[0].heading.y < 0.0 and arrows[2].heading.y > 0.0
  expect arrows[1].heading.x < -0.99
}

test "beyond a bar's north end, a line runs straight out to the edge" {
  (path, arrows) = line_through(Arrangement.bar.magnets(), 220.0, 100.0)
  expect runs(path, north_pole, 2.0, vector(280.0, 100.0), 0.01)
  expect path.all(at => at.y.is_near(100.0, 0.001)) and arrows.all(arrow => arrow.heading.x > 0.99)
}

test "between like poles, the lines run from the middle out to the edges" {
  (y, edge) = each((60.0, 0.0), (140.0, 200.0))
  (path, arrows) = line_through(Arrangement.repel.magnets(), 140.0, y)
  expect runs(path, paper.center, 1.0, vector(140.0, edge), 0.01)
  expect arrows.all(arrow => arrow.heading.y * (edge - 100.0) > 99.0)
}

test "a line that only grazes the paper's corner still has its arrow" {
  (path, arrows) =
    line_through([Magnet { shape: :bar, at: vector(0.0, 60.0), angle: 0.4 }], 0.0, 0.0)
  expect path.has(vector(0.0, 0.0)) and arrows.size >= 1
}

data Lie { shape: Shape, x: u8, y: u8, degrees: u16 }

fn place(x: u8, y: u8) -> Vector { vector(F64(x) * 280.0, F64(y) * 200.0) / 255.0 }

fn magnet_of(lie: Lie) -> Magnet {
  Magnet { shape: lie.shape, at: place(lie.x, lie.y), angle: F64(lie.degrees).to_radians() }
}

fn along(poles: [Pole], at: Vector) -> Vector { field.of_poles(poles, at).xy() }

// A plain way to follow the field, in steps that are too small to need any care.
fn creep(poles: [Pole], from: Vector, distance: F64) -> Vector {
  var at = from
  for _ in 0..200 {
    at += along(poles, at).normalize_or_zero() * (distance / 200.0)
  }

  at
}

fn expect_true_line(magnets: [Magnet], spot: Vector) {
  poles = field.poles_of(magnets)
  if along(poles, spot).length() < 0.01 { return }
  (path, arrows) = line_through(magnets, spot.x, spot.y)
  expect path.has(spot) and path.all(paper.holds) and path.size < 3000

  // It creeps away from the spot, since the lines that leave a pole fan out too fast to pick one.
  middle = path.find(spot) else never
  for k in 1..path.size {
    (from, to, sense) = if k > middle {
      (path[k - 1], path[k], 1.0)
    } else {
      (path[k], path[k - 1], -1.0)
    }

    expect (creep(poles, from, (to - from).length() * sense) - to).length() < 0.03
  }

  for end in [path[0], path[path.size - 1]] {
    from_edge = min(min(end.x, 280.0 - end.x), min(end.y, 200.0 - end.y))
    expect from_edge < 0.01 or along(poles, end).length() < 0.05
  }

  expect not arrows.is_empty()
  for arrow in arrows {
    expect path.has(arrow.at)
    expect arrow.heading.dot(along(poles, arrow.at).normalize_or_zero()) > 0.999
  }
}

type Lies = List<Lie> where it.size <= 6

test "among any magnets, a line keeps to the field until the edge or until that gives out" (
  lies: Lies,
  x: u8,
  y: u8,
) {
  set_time_limit(120s)
  expect_true_line(lies.map(magnet_of), place(x, y))
}

test "so does a line from anywhere over an arrangement, or over six stacked magnets" {
  set_time_limit(5m)
  var layouts = Shape.all.map(shape => List.filled(6, Magnet { shape, at: paper.center }))
  for arrangement in Arrangement.all { layouts.push(arrangement.magnets()) }
  magnets = each(layouts)
  for k in 0..15 * 11 {
    expect_true_line(magnets, vector(F64(k % 15), F64(k / 15)) * 20.0)
  }
}

test "a line follows a narrow valley in the field over a pole, to its very end" {
  far = Lie { shape: :bar, x: 78, y: 225, degrees: 9998 }
  near = Lie { shape: :bar, x: 203, y: 16, degrees: 4 }
  expect_true_line([far, far, near].map(magnet_of), place(179, 36))
}
