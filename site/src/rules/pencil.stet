// What's drawn on a sheet in pencil: the outlines of magnets, and the lines of their field.
import ../physics/field
import ../physics/lines { Arrow }
import ../physics/magnet { Magnet }
import ./paper { Vector, vector }
import ./print { Ink }

pub const most_drawings = 60

// Places that are this close are the same. A magnet that's slid away and back, or turned full
// circle, can be off by a rounding error.
const hairs_breadth = 0.01

// What a drawing is of. A line goes through a `spot`, in the field of its `magnets`.
pub type Subject = outline(Magnet) | line(spot: Vector, magnets: List<Magnet>)

pub type Drawing {
  pub readonly subject: Subject,
  pub readonly ink: Ink,
  pub readonly path: List<Vector>,
  pub readonly arrows: List<Arrow> = [],
}
  claim if @subject is :line(spot, magnets) {
    lines.is_line(field.poles_of(magnets), spot, @path)
      and lines.are_arrows(field.poles_of(magnets), @path, @arrows)
  }

fn Drawing.of(subject: Subject, ink: Ink) -> Drawing {
  claim identical(result.subject, subject) and result.ink == ink

  match subject {
    :outline(magnet) => Drawing { subject, ink, path: magnet.rim() }
    :line(spot, magnets) => {
      poles = field.poles_of(magnets)
      path = lines.path_through(poles, spot)
      Drawing { subject, ink, path, arrows: lines.arrows_on(poles, path) }
    }
  }
}

// The drawings on one sheet, in the order that they were made.
pub type Pencil { pub readonly drawings: List<Drawing> = [] }
  claim @drawings.size <= 60
  // Nothing is drawn twice, whatever its color.
  claim every i, drawing in @drawings {
    every earlier in 0..i { not repeats(drawing.subject, @drawings[earlier].subject) }
  }

pub fn Pencil.new() -> Pencil { Pencil {} }

// Draws round the magnets, and through each spot, apart from what the sheet already has. If that
// wouldn't all fit, it draws nothing and returns false.
pub fn Pencil.trace(edit self, magnets: [Magnet], spots: [Vector], ink: Ink) -> Bool {
  claim adds_only(old self, self, magnets, spots, ink)
  claim result == (old @drawings.size + (old self).missing(subjects_of(magnets, spots)).size <= 60)
  claim if not result { identical(self, old self) }
  claim if result {
    every spot in spots {
      not paper.holds(spot)
        or field.direction_at(field.poles_of(magnets), spot) is none
        or @has(:line(spot, magnets))
    }
  }

  claim if result {
    every one in magnets { not crosses_paper(one.rim()) or @has(:outline(one)) }
  }

  fresh = @missing(subjects_of(magnets, spots))
  if @drawings.size + fresh.size > most_drawings { return false }
  @drawings += fresh.map(subject => Drawing.of(subject, ink))
  prove every i, subject in fresh {
    identical(@drawings[old @drawings.size + i].subject, subject)
  }

  prove every subject in subjects_of(magnets, spots) { @has(subject) }
  true
}

// What was drawn is unchanged. Anything new is in this ink, and is the outline of one of these
// magnets, or a line of their field through one of these spots.
pub spec fn adds_only(
  before: Pencil,
  after: Pencil,
  magnets: [Magnet],
  spots: [Vector],
  ink: Ink,
) -> Bool {
  after.drawings.size >= before.drawings.size and every i, drawing in after.drawings {
    if i < before.drawings.size {
      identical(drawing, before.drawings[i])
    } else {
      drawing.ink == ink and is_of(drawing.subject, magnets, spots)
    }
  }
}

spec fn is_of(subject: Subject, magnets: [Magnet], spots: [Vector]) -> Bool {
  match subject {
    :outline(magnet) => any one in magnets { identical(one, magnet) }
    :line(spot, among) => identical(among[..], magnets)
      and any one in spots { identical(one, spot) }
  }
}

spec fn Pencil.has(self, subject: Subject) -> Bool {
  any drawing in @drawings { stands_for(drawing.subject, subject) }
}

spec fn stands_for(drawn: Subject, wanted: Subject) -> Bool {
  identical(drawn, wanted) or repeats(wanted, drawn)
}

spec fn is_listed(subject: Subject, subjects: [Subject]) -> Bool {
  any other in subjects { identical(other, subject) }
}

// A hand may be holding a compass, or the whole of a magnet, off the paper.
fn subjects_of(magnets: [Magnet], spots: [Vector]) -> List<Subject> {
  claim every subject in result { is_of(subject, magnets, spots) }
  claim every one in magnets {
    not crosses_paper(one.rim()) or is_listed(:outline(one), result)
  }

  claim every spot in spots {
    not paper.holds(spot)
      or field.direction_at(field.poles_of(magnets), spot) is none
      or is_listed(:line(spot, magnets), result)
  }

  poles = field.poles_of(magnets)
  live_spots =
    spots.filter(spot => paper.holds(spot) and field.direction_at(poles, spot) is not none)
  magnets.filter(one => crosses_paper(one.rim())).map(one => Subject.outline(one))
    + live_spots.map(spot => Subject.line(spot, magnets))
}

fn crosses_paper(path: [Vector]) -> Bool {
  for k in 1..path.size {
    for part in 0..80 {
      if paper.holds(path[k - 1].mix(path[k], F64(part) / 80.0)) { return true }
    }
  }

  false
}

// Those that aren't on the sheet yet, without any repeats.
fn Pencil.missing(self, wanted: [Subject]) -> List<Subject> {
  claim are_missing(result, self, wanted)

  var fresh = List<Subject>()
  for subject in wanted {
    is_drawn = @drawings.any(drawing => repeats(subject, drawing.subject))
    if not is_drawn and not fresh.any(other => repeats(subject, other)) { fresh.push(subject) }
  }

  fresh
}

spec fn are_missing(fresh: [Subject], pencil: Pencil, wanted: [Subject]) -> Bool {
  (every subject in wanted {
    pencil.has(subject) or any one in fresh { stands_for(one, subject) }
  })
    and every i, subject in fresh {
      is_listed(subject, wanted)
        and (every drawing in pencil.drawings { not repeats(subject, drawing.subject) })
        and every earlier in 0..i { not repeats(subject, fresh[earlier]) }
    }
}

fn repeats(later: Subject, earlier: Subject) -> Bool {
  match later {
    :outline(magnet) => earlier is :outline(other) and lie_alike(magnet, other)
    :line(spot, magnets) => earlier is :line(other, others)
      and are_together(spot, other, hairs_breadth)
      and all_lie_alike(magnets, others)
  }
}

// Which one lies on top makes no difference.
fn all_lie_alike(magnets: [Magnet], others: [Magnet]) -> Bool {
  magnets.size == others.size
    and magnets.all(
      one => magnets.count(other => lie_alike(one, other))
        == others.count(other => lie_alike(one, other))
    )
}

pub fn lie_alike(one: Magnet, other: Magnet, within: F64 = hairs_breadth) -> Bool {
  end = vector(40.0, 0.0)
  one.shape == other.shape
    and are_together(one.at, other.at, within)
    and are_together(one.to_paper(end), other.to_paper(end), within)
}

fn are_together(one: Vector, other: Vector, within: F64) -> Bool {
  (one - other).length() <= within
}
