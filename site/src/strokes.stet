// The pencil on a print, as the few straight strokes and letters that the GPU draws.
import shading { Rgb, Vec2, srgb }
import ./physics/magnet { Magnet }
import ./rules/paper { Vector, vector }
import ./rules/pencil { Drawing }
import ./rules/print { Ink }

// A stroke strays less than this from its path, which is a fraction of a pixel even under the lens.
const slack = 0.02

const arrow_length = 6.0

// A magnet is still in its outline when it's this far off, which is about the width of the line.
const leeway = 1.0

// An arrowhead has its tip at `to`.
pub data Stroke { from: Vec2, to: Vec2, color: Rgb, is_arrowhead: Bool = false }

pub data Letter { at: Vec2, color: Rgb, is_north: Bool }

pub data Outline { magnet: Magnet, color: Rgb }

pub data Strokes { all: List<Stroke> = [], outlines: List<Outline> = [] }

pub fn Strokes.of(drawings: [Drawing]) -> Strokes {
  var strokes = Strokes {}
  for drawing in drawings {
    (color, corners) = (color_of(drawing.ink), corners_of(drawing.path))
    for k in 1..corners.size {
      strokes.all.push(Stroke { from: corners[k - 1].to_f32(), to: corners[k].to_f32(), color })
    }

    for arrow in drawing.arrows {
      half = arrow.heading * (arrow_length / 2.0)
      (from, to) = ((arrow.at - half).to_f32(), (arrow.at + half).to_f32())
      strokes.all.push(Stroke { from, to, color, is_arrowhead: true })
    }

    if drawing.subject is :outline(magnet) { strokes.outlines.push(Outline { magnet, color }) }
  }

  strokes
}

// Pencil is darker than its ink, so that it can be told from a print in the same color. A pale ink
// is darkened most, or it would be lost on the paper.
fn color_of(ink: Ink) -> Rgb {
  color = srgb(ink.color)
  color * min(0.6, 0.18 / (color.r * 0.21 + color.g * 0.72 + color.b * 0.07))
}

// Leaves out the places that a straight stroke would pass through anyway.
fn corners_of(path: [Vector]) -> List<Vector> {
  var corners: List<Vector> = [path[0]], start = 0
  for end in 1..path.size {
    if end + 1 == path.size or not is_straight(path[start..end + 2]) {
      corners.push(path[end])
      start = end
    }
  }

  corners
}

fn is_straight(path: [Vector]) -> Bool {
  along = (path[path.size - 1] - path[0]).normalize_or_zero()
  path.all(at => (at - path[0]).cross(along).abs() < slack)
}

// An outline has no letters while one of these magnets lies in it, since that shows its own.
pub fn letters_of(outlines: [Outline], magnets: [Magnet]) -> List<Letter> {
  outlines
    .filter(
      outline => not magnets.any(one => pencil.lie_alike(one, outline.magnet, within: leeway))
    )
    .flat_map(outline => letters_on(outline.magnet, outline.color))
}

// They lie between the magnet's own letters and its poles, so that neither hides them.
fn letters_on(magnet: Magnet, color: Rgb) -> List<Letter> {
  (north, south) = match magnet.shape {
    :bar => (vector(27.5, 0.0), vector(-27.5, 0.0))
    :horseshoe => (vector(13.0, -24.0), vector(13.0, 24.0))
  }

  [
    Letter { at: magnet.to_paper(north).to_f32(), color, is_north: true },
    Letter { at: magnet.to_paper(south).to_f32(), color, is_north: false },
  ]
}
