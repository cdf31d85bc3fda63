// Some marks of a print, arranged so that a shader can quickly find the few that touch a pixel.
import shading { Rgb, srgb }
import ./physics/neighbors { Cells }
import ./rules/print { Mark }
import ./snapshot { Sliver }

pub data Stain { sliver: Sliver, color: Rgb, wetness: F32 }

// `starts` says where each of the paper's cells begins in `all`.
pub data Stains { all: List<Stain>, starts: List<u32> }

pub fn Stains.of(marks: [Mark]) -> Stains {
  cells = Cells(marks.map(mark => mark.filing))
  Stains {
    all: cells.order.map(index => Stain {
      sliver: Sliver.of(marks[index].filing),
      color: srgb(marks[index].ink.color),
      wetness: F32(marks[index].wetness),
    }),
    starts: cells.starts.map(start => u32(start)),
  }
}
