// What the page needs to know about a lesson in order to draw one frame.
import shading { Vec2, fract, smoothstep, vec2 }
import ./classroom { Classroom }
import ./compasses { Compass }
import ./lesson { Lesson }
import ./physics/lattice
import ./physics/magnet { Magnet }
import ./physics/surface { Tap }
import ./physics/whiskers
import ./refusals { Refusal }
import ./rules/filing { Filing }
import ./rules/paper { Vector }
import ./rules/print { Print }
import ./rules/stock { Origin, OwedPicture }
import ./status { Status }
import ./tools { Held }

// `arrival` is how far the last hung print has got on its way to the shelf, and `shelf_share` is
// how much of the shelf is in view. Both go from 0 to 1. `sight` is where the Compass is aimed.
// `next_picture` is the first of those that are owed.
pub data Snapshot {
  magnets: List<Magnet>,
  slivers: List<Sliver>,
  sheet: PrintSummary,
  hung: List<PrintSummary>,
  next_picture: PictureSummary?,
  arrival: F32,
  shelf_share: F32,
  taps: List<Tap>,
  held: List<Held>,
  lens: Lens?,
  dials: List<Dial>,
  sight: Vector?,
  refusal: Refusal?,
  time: F64,
  status: Status,
}

// A filing as the GPU takes it. The record is flat because thousands are copied for each frame.
pub data Sliver { x: F32, y: F32, tip_x: F32, tip_y: F32, grain: F32, height: F32 = 0 }

// A print's marks and drawings aren't in a snapshot. The page asks for those that it hasn't drawn
// yet.
pub data PrintSummary { number: Int, mark_count: Int, drawing_count: Int }

pub data PictureSummary { print: PrintSummary, origin: Origin }

// A compass as the GPU takes it. `north` is the way that its needle points, if it has a direction.
pub data Dial { at: Vec2, north: Vec2, has_direction: Bool }

// The lens shows a circle of the paper that has this radius.
pub const lens_field = 9.0

pub data Lens { at: Vector, close_ups: List<CloseUp> }

// `is_linked` is about its north tip.
pub data CloseUp { sliver: Sliver, magnetism: F32, is_linked: Bool }

pub fn Snapshot.of(room: Classroom) -> Snapshot {
  spec stock = room.lesson.stock

  // Each loose filing is to be drawn where it lies, and each print with all of its marks and
  // drawings.
  claim result.slivers.size == stock.loose.size and every i, filing in stock.loose {
    identical(result.slivers[i].x, F32(filing.at.x))
      and identical(result.slivers[i].y, F32(filing.at.y))
  }

  claim describes(result.sheet, stock.sheet) and result.hung.size == stock.hung.size
  claim every i, print in stock.hung { describes(result.hung[i], print) }
  claim (result.next_picture is none) == stock.owed.is_empty()
  claim if result.next_picture is some(next) { describes(next.print, stock.owed[0].print) }

  lesson = room.lesson
  Snapshot {
    magnets: lesson.magnets,
    slivers: lesson.stock.loose.map(filing => loose_sliver(filing, lesson)),
    sheet: summary_of(lesson.stock.sheet),
    hung: lesson.stock.hung.map(summary_of),
    next_picture: next_picture_in(lesson.stock.owed),
    arrival: arrival_in(lesson),
    shelf_share: shelf_share_in(lesson),
    taps: lesson.surface.taps,
    held: room.held()
      .map(held => Held { ..held, is_working: held.is_working and lesson.can_use(held.tool) }),
    lens: room.held()
      .first_where(held => held.tool == :lens)
      .map(held => lens_over(held.at, lesson)),
    dials: room.compasses.all.map(compass => dial_of(compass, lesson.magnets)),
    sight: room.held()
      .first_where(held => held.tool == :compass and not room.compasses.is_any_held())?.at,
    refusal: room.refusal,
    time: lesson.time,
    status: Status.of(room),
  }
}

spec fn describes(summary: PrintSummary, print: Print) -> Bool {
  summary.number == print.number
    and summary.mark_count == print.marks.size
    and summary.drawing_count == print.pencil.drawings.size
}

// The shelf slides in along with the first print. It then stays, even when it's empty, so that the
// paper doesn't jump.
fn shelf_share_in(lesson: Lesson) -> F32 {
  if lesson.first_hung_at is some(time) { flight_progress(lesson.time - time) } else { 0 }
}

// If a print is fetched back on its way, the one that's then last in the row stays where it hangs.
fn arrival_in(lesson: Lesson) -> F32 {
  hanging = lesson.last_hung else return 1
  if lesson.stock.hung.last()?.number != hanging.number { return 1 }
  flight_progress(lesson.time - hanging.time)
}

fn flight_progress(seconds: F64) -> F32 { smoothstep(0, 0.9, F32(seconds)) }

fn lens_over(at: Vector, lesson: Lesson) -> Lens {
  var close_ups = List<CloseUp>()
  for index, filing in lesson.stock.loose {
    if (filing.at - at).length() > lens_field + 3.0 { continue }
    close_ups.push(CloseUp {
      sliver: loose_sliver(filing, lesson),
      magnetism: F32(
        whiskers.magnetism_in(
          lesson.field.along(lattice.spot_at(filing.at)).dot(filing.heading).abs()
        )
      ),
      is_linked: lesson.stock.links.tips[index].north is not none,
    })
  }

  Lens { at, close_ups }
}

fn dial_of(compass: Compass, magnets: [Magnet]) -> Dial {
  needle = compass.needle(magnets)
  Dial {
    at: compass.at.to_f32(),
    north: (needle else Vector.zero()).to_f32(),
    has_direction: needle is not none,
  }
}

fn summary_of(print: Print) -> PrintSummary {
  PrintSummary {
    number: print.number,
    mark_count: print.marks.size,
    drawing_count: print.pencil.drawings.size,
  }
}

fn next_picture_in(owed: [OwedPicture]) -> PictureSummary? {
  if owed.is_empty() { return none }
  PictureSummary { print: summary_of(owed[0].print), origin: owed[0].origin }
}

pub fn Sliver.of(filing: Filing) -> Sliver {
  (at, tip) = (filing.at.to_f32(), (filing.north_tip() - filing.at).to_f32())
  Sliver { x: at.x, y: at.y, tip_x: tip.x, tip_y: tip.y, grain: F32(filing.grain) }
}

// A loose filing bounces while the paper trembles, and bristles up where the field is strong.
pub fn loose_sliver(filing: Filing, lesson: Lesson) -> Sliver {
  bounce = fract(F32(lesson.time * 6.0 + filing.grain * 50.0))
  hop = F32(lesson.surface.tremble_at(filing.at)) * bounce * (1 - bounce) * 4
  bristle = smoothstep(2, 9, F32(lesson.field.strength_at(lattice.spot_at(filing.at))))
  Sliver { ..Sliver.of(filing), height: hop + bristle * fract(F32(filing.grain * 19.0)) * 1.8 }
}

pub fn Sliver.middle(self) -> Vec2 { vec2(@x, @y) }

// The way from its middle to its north tip.
pub fn Sliver.to_tip(self) -> Vec2 { vec2(@tip_x, @tip_y) }
