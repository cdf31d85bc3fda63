// What fixative leaves behind: a mark for each filing that it caught, in the color of the spray.
import ./filing { Filing }
import ./pencil { Pencil }

pub table Ink | label: Str | color: u32 {
  indigo      | "Indigo"   | 0x2b50b8
  rose        | "Rose"     | 0xe8386d
  saffron     | "Saffron"  | 0xf2a20c
  jade        | "Jade"     | 0x0f9d82
  violet      | "Violet"   | 0x8a45c8
}

// `wetness` is how much ink the filing caught, from 0 to 1.
pub data Mark { filing: Filing, ink: Ink, wetness: F64 }

// One sheet of paper, with its marks in the order that they were fixed, and whatever was traced on
// it.
pub data Print { number: Int, marks: List<Mark> = [], pencil: Pencil = Pencil() }

pub fn Print.is_blank(self) -> Bool {
  claim result == (@marks.size == 0 and @pencil.drawings.size == 0)

  @marks.is_empty() and @pencil.drawings.is_empty()
}
