import math { pi, tau }
import ./arrangements { Arrangement }
import ./drawing/shapes
import ./physics/field
import ./rules/pencil { Pencil }

test "the strokes cover each path, the arrowheads point along the field, and each N is by a north pole" (
  arrangement: Arrangement,
  degrees: u16,
  x: u8,
  y: u8,
) {
  set_time_limit(120s)
  magnets = arrangement.turned(F64(degrees).to_radians())
  var pencil = Pencil()
  expect pencil.trace(magnets, [vector(F64(x) * 1.09, F64(y) * 0.78)], :jade)
  (strokes, poles) = (Strokes.of(pencil.drawings), field.poles_of(magnets))
  (heads, lines) =
    (strokes.all.filter(one => one.is_arrowhead), strokes.all.filter(one => not one.is_arrowhead))
  for at in pencil.drawings.flat_map(drawing => drawing.path) {
    expect (heads + lines).any(one => shapes.to_segment(at.to_f32(), one.from, one.to) < 0.021)
  }

  expect heads.size == pencil.drawings.sum(drawing => drawing.arrows.size)
  for head in heads {
    along = field.of_poles(poles, head.from.mix(head.to, 0.5).to_f64()).xy().normalize_or_zero()
    expect (head.to - head.from).to_f64().dot(along) > 5.99
  }

  letters = letters_of(strokes.outlines, [])
  expect letters.size == magnets.size * 2 and letters_of(strokes.outlines, magnets) == []
  for letter in letters {
    expect (field.of_poles(poles, letter.at.to_f64()).z > 0.0) == letter.is_north
  }
}

test "each ink's pencil keeps its hue, and has under a quarter of the paper's brightness" {
  ink = each(Ink.all)
  (pencil, own) = (color_of(ink), srgb(ink.color))
  expect pencil.r * 0.21 + pencil.g * 0.72 + pencil.b * 0.07 < 0.89 / 4
  expect (pencil.r / own.r).is_near(pencil.g / own.g, 0.001)
}

test "an outline's letters are hidden just while a magnet of its shape lies in it, the same way round" {
  [left, right] = Arrangement.attract.magnets() else never
  outlines = [left, right].map(magnet => Outline { magnet, color: color_of(:rose) })
  (moved, is_inside) = each(
    (left, true),
    (Magnet { ..left, angle: tau }, true),
    (Magnet { ..left, at: left.at + vector(0.0, 0.9) }, true),
    (Magnet { ..left, at: left.at + vector(0.0, 1.1) }, false),
    (Magnet { ..left, angle: pi / 12.0 }, false),
    (Magnet { ..left, angle: pi }, false),
    (Magnet { ..left, shape: :horseshoe }, false),
    (right, false),
  )
  shown = letters_of(outlines, [right, moved]).map(letter => (letter.at.x, letter.is_north))
  expect shown == if is_inside { [] } else { [(103.5, true), (48.5, false)] }
}
