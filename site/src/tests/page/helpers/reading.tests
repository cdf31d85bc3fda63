// Reads letters, needles and pencil, by brightness alone.
import test_tabs { BrowserTab, TestColor }
import ../../../arrangements { Arrangement }
import ../../../physics/field
import ../../../physics/lines
import ../../../rules/paper { Vector, vector }
import ./colors { brightness, is_needle }
import ./window { View, color_at, color_of_pixel, shows }

// ## Letters

// Places on a letter's strokes, and in the gaps beside them. A letter goes from a y of -1 to 1, and
// looks the same upside down, so only half of them are listed.
data Letter { name: Text, strokes: List<Vector>, gaps: List<Vector> }

pub const letters: [Letter] = [
  Letter {
    name: "N",
    strokes: [
      vector(0.0, 0.0), vector(0.35, 0.5), vector(0.7, 0.9), vector(0.7, 0.0), vector(0.7, -0.9),
    ],
    gaps: [vector(0.3, -0.45), vector(1.1, 0.0)],
  },
  Letter {
    name: "S",
    strokes: [vector(0.0, 0.0), vector(0.62, 0.5), vector(0.0, 1.0), vector(-0.44, 0.85)],
    gaps: [vector(0.0, 0.6), vector(0.6, -0.25)],
  },
]

// Whether all of a letter's strokes stand out from all of its gaps, by brightness alone. `middle`
// and `half_height` are in pixels.
fn stands_out(tab: BrowserTab, letter: Letter, middle: Vector, half_height: F64) -> Bool {
  var dimmest_stroke = 255, brightest_gap = 0
  for side in [half_height, -half_height] {
    for at in letter.strokes.map(place => middle + place * side) {
      dimmest_stroke = min(dimmest_stroke, brightness(color_of_pixel(tab, at)))
    }

    for at in letter.gaps.map(place => middle + place * side) {
      brightest_gap = max(brightest_gap, brightness(color_of_pixel(tab, at)))
    }
  }

  dimmest_stroke > brightest_gap + 80
}

// The upright letter, from 8 to 12 mm high, that can be read at a place on the paper.
pub fn letter_at(tab: BrowserTab, at: Vector) -> Text {
  seen = View.of(tab)
  for letter in letters {
    for half_height in [4.0, 5.0, 6.0] {
      if stands_out(tab, letter, seen.pixel_of(at), half_height * seen.scale) { return letter.name }
    }
  }

  "unreadable"
}

// ## Needles

// Reads a needle by brightness alone. It's dark from end to end, and wide at just the north one.
pub fn points(tab: BrowserTab, middle: Vector, degrees_up: F64) -> Bool {
  north = paper.direction(-degrees_up.to_radians())
  dark = [vector(4.5, 0.0), vector(1.2, 1.5), vector(1.2, -1.5), vector(-4.5, 0.0)]
  pale = [vector(-1.5, 2.0), vector(-1.5, -2.0), vector(5.0, 2.0), vector(5.0, -2.0)]
  dark.all(at => brightness(color_at(tab, middle + at.rotate(north))) < 130)
    and pale.all(at => brightness(color_at(tab, middle + at.rotate(north))) > 220)
}

pub fn compasses_seen(tab: BrowserTab, places: [Vector]) -> Int {
  places.count(at => shows(tab, at, is_needle))
}

// ## Pencil

// What the pencil has to put at some places, and to leave bare at others.
pub data Figure { drawn: List<Vector>, bare: List<Vector> }

pub const bar_outline = Figure {
  drawn: [vector(140.0, 90.0), vector(140.0, 110.0), vector(100.0, 107.0), vector(180.0, 93.0)],
  bare: [vector(140.0, 88.8), vector(140.0, 111.2)],
}

// A penciled letter is 8 mm high, and upright however the bench is turned.
pub fn penciled(letter: Letter, at: Vector, turn: Vector = vector(1.0, 0.0)) -> Figure {
  down = vector(turn.x, -turn.y) * 4.0
  Figure {
    drawn: letter.strokes.flat_map(place => [at + place.rotate(down), at - place.rotate(down)]),
    bare: letter.gaps.flat_map(place => [at + place.rotate(down), at - place.rotate(down)]),
  }
}

pub fn bar_with_letters(turn: Vector = vector(1.0, 0.0)) -> List<Figure> {
  [
    bar_outline,
    penciled(letters[0], vector(167.5, 100.0), turn: turn),
    penciled(letters[1], vector(112.5, 100.0), turn: turn),
  ]
}

// The top of an arch over the bar, and each of its arrowheads, which are wide only at the back.
pub fn arch_at(y: F64) -> List<Figure> {
  (top, poles) = (vector(140.0, y), field.poles_of(Arrangement.bar.magnets()))
  arrows = lines.arrows_on(poles, lines.path_through(poles, top))
  expect arrows.size >= 2
  [Figure { drawn: [top], bare: [top + vector(-4.0, -1.0)] }] + arrows.map(arrow => Figure {
    drawn: [vector(-2.2, -1.0), vector(-2.2, 1.0), vector(2.0, 0.0)].map(
      at => arrow.at + at.rotate(arrow.heading)
    ),
    bare: [vector(2.6, -1.3), vector(2.6, 1.3)].map(at => arrow.at + at.rotate(arrow.heading)),
  })
}

// The figure stands out from the paper round it, by brightness alone.
pub fn expect_figure(figure: Figure, color_of: fn(Vector) -> TestColor) {
  drawn = figure.drawn.map(at => brightness(color_of(at)))
  bare = figure.bare.map(at => brightness(color_of(at)))
  expect (drawn.max() else 255) + 50 < (bare.min() else 0)
}
