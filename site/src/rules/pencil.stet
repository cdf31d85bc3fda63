// What's drawn on a sheet in pencil: the outlines of magnets, and the lines of their field.
import ../physics/field
import ../physics/lines { Arrow }
import ../physics/magnet { Magnet }
import ./paper { Vector, vector }
import ./print { Ink }

pub const most_drawings = 60

// Places that are this close are the same. A magnet that's slid away and back, or turned full
// circle, can be off by a rounding error.
const hairs_breadth = 0.01

// What a drawing is of. A line goes through a `spot`, in the field of its `magnets`.
pub type Subject = outline(Magnet) | line(spot: Vector, magnets: List<Magnet>)

pub type Drawing {
  pub readonly subject: Subject,
  pub readonly ink: Ink,
  pub readonly path: List<Vector>,
  pub readonly arrows: List<Arrow> = [],
}

fn Drawing.of(subject: Subject, ink: Ink) -> Drawing {
  match subject {
    :outline(magnet) => Drawing { subject, ink, path: magnet.rim() }
    :line(spot, magnets) => {
      poles = field.poles_of(magnets)
      path = lines.path_through(poles, spot)
      Drawing { subject, ink, path, arrows: lines.arrows_on(poles, path) }
    }
  }
}

// The drawings on one sheet, in the order that they were made.
pub type Pencil { pub readonly drawings: List<Drawing> = [] }
  claim @drawings.size <= 60

pub fn Pencil.new() -> Pencil { Pencil {} }

// Draws round the magnets, and through each spot, apart from what the sheet already has. If that
// wouldn't all fit, it draws nothing and returns false.
pub fn Pencil.trace(edit self, magnets: [Magnet], spots: [Vector], ink: Ink) -> Bool {
  fresh = @missing(subjects_of(magnets, spots))
  if @drawings.size + fresh.size > most_drawings { return false }
  for subject in fresh { @drawings.push(Drawing.of(subject, ink)) }
  true
}

// A hand may be holding a compass, or the whole of a magnet, off the paper.
fn subjects_of(magnets: [Magnet], spots: [Vector]) -> List<Subject> {
  poles = field.poles_of(magnets)
  live_spots =
    spots.filter(spot => paper.holds(spot) and field.direction_at(poles, spot) is not none)
  magnets.filter(one => crosses_paper(one.rim())).map(one => Subject.outline(one))
    + live_spots.map(spot => Subject.line(spot, magnets))
}

fn crosses_paper(path: [Vector]) -> Bool {
  for k in 1..path.size {
    for part in 0..80 {
      if paper.holds(path[k - 1].mix(path[k], F64(part) / 80.0)) { return true }
    }
  }

  false
}

// Those that aren't on the sheet yet, without any repeats.
fn Pencil.missing(self, wanted: [Subject]) -> List<Subject> {
  var fresh = List<Subject>()
  for subject in wanted {
    is_drawn = @drawings.any(drawing => repeats(subject, drawing.subject))
    if not is_drawn and not fresh.any(other => repeats(subject, other)) { fresh.push(subject) }
  }

  fresh
}

fn repeats(later: Subject, earlier: Subject) -> Bool {
  match later {
    :outline(magnet) => earlier is :outline(other) and lie_alike(magnet, other)
    :line(spot, magnets) => earlier is :line(other, others)
      and are_together(spot, other)
      and all_lie_alike(magnets, others)
  }
}

// Which one lies on top makes no difference.
fn all_lie_alike(magnets: [Magnet], others: [Magnet]) -> Bool {
  magnets.size == others.size
    and magnets.all(
      one => magnets.count(other => lie_alike(one, other))
        == others.count(other => lie_alike(one, other))
    )
}

fn lie_alike(one: Magnet, other: Magnet) -> Bool {
  end = vector(40.0, 0.0)
  one.shape == other.shape
    and are_together(one.at, other.at)
    and are_together(one.to_paper(end), other.to_paper(end))
}

fn are_together(one: Vector, other: Vector) -> Bool { (one - other).length() <= hairs_breadth }
