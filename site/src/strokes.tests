import ./arrangements { Arrangement }
import ./drawing/shapes
import ./physics/field
import ./rules/pencil { Pencil }

test "the strokes cover each path, the arrowheads point along the field, and each N is by a north pole" (
  arrangement: Arrangement,
  degrees: u16,
  x: u8,
  y: u8,
) {
  set_time_limit(120s)
  magnets = arrangement.turned(F64(degrees).to_radians())
  var pencil = Pencil()
  expect pencil.trace(magnets, [vector(F64(x) * 1.09, F64(y) * 0.78)], :jade)
  (strokes, poles) = (Strokes.of(pencil.drawings), field.poles_of(magnets))
  (heads, lines) =
    (strokes.all.filter(one => one.is_arrowhead), strokes.all.filter(one => not one.is_arrowhead))
  for at in pencil.drawings.flat_map(drawing => drawing.path) {
    expect (heads + lines).any(one => shapes.to_segment(at.to_f32(), one.from, one.to) < 0.021)
  }

  expect heads.size == pencil.drawings.sum(drawing => drawing.arrows.size)
  for head in heads {
    along = field.of_poles(poles, head.from.mix(head.to, 0.5).to_f64()).xy().normalize_or_zero()
    expect (head.to - head.from).to_f64().dot(along) > 5.99
  }

  expect strokes.letters.size == magnets.size * 2
  for letter in strokes.letters {
    expect (field.of_poles(poles, letter.at.to_f64()).z > 0.0) == letter.is_north
  }
}

test "each ink's pencil keeps its hue, and has under a quarter of the paper's brightness" {
  ink = each(Ink.all)
  (pencil, own) = (color_of(ink), srgb(ink.color))
  expect pencil.r * 0.21 + pencil.g * 0.72 + pencil.b * 0.07 < 0.89 / 4
  expect (pencil.r / own.r).is_near(pencil.g / own.g, 0.001)
}
