import ./rules/filing { filing_at }
import ./rules/paper { vector }
import ./rules/print { Ink }

test "each mark makes one stain, with its own place, ink and wetness" (dots: List<(u8, u8, Ink)>) {
  var marks = List<Mark>()
  for k, (x, y, ink) in dots {
    filing = filing_at(vector(F64(x), F64(y) * 0.75), angle: F64(k))
    marks.push(Mark { filing, ink, wetness: F64(k) / F64(dots.size) })
  }

  stains = Stains.of(marks).all
  expect stains.size == marks.size
  for Mark { filing, ink, wetness } in marks {
    expect stains.has(Stain {
      sliver: Sliver.of(filing),
      color: srgb(ink.color),
      wetness: F32(wetness),
    })
  }
}
