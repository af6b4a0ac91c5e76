// Looks at the ground beneath a piece of crack and beside it, for the color that it's dyed.
import math { pi }
import ./crackle { Piece }
import ./glaze { Coat }
import ./ground { Ground }
import ./palette { Color }
import ./plane { Point, whole }

// Where one piece lies in relation to its own color. A bare piece has none, and gets the defaults.
pub data Footing {
  is_on_own: Bool = false,    // Most of its length is on its own color.
  is_hidden: Bool = false,    // So is all of its width.
  is_touching: Bool = false,  // It's on that color, or that comes right up to one of its sides.
  edge: Nearness = :clear,
  length: u8 = 0,
}

// How near a piece is to the edge of its own color, from the nearest to the furthest.
pub type Nearness =
  | astride  // The edge is so close to its middle that it could as well lie on the other side.
  | along    // It runs beside the edge.
  | near     // It's part of an outline, and would run beside the edge if it had another inset.
  | clear

// A vein has no inset, so if its own color is near it at all, it runs along that.
pub fn of_vein(piece: Piece, dye: Color, ground: Ground) -> Footing {
  found = survey(piece, dye, ground, vein_probes, vein_gaps)
  if found.edge == :near { Footing { ..found, edge: :along } } else { found }
}

// An outline runs along whatever its coat was painted on, even in a notch that the glaze closes.
pub fn of_outline(piece: Piece, dye: Color, ground: Ground, coat: Coat) -> Footing {
  found = survey(piece, dye, ground, outline_probes, outline_gaps)
  if found.edge == :astride or found.is_on_own { return found }

  is_coat_on_own = ground.color_without(coat, middle_of(piece)) == dye
  if is_coat_on_own { Footing { ..found, edge: :along } } else { found }
}

// Where to look for an edge that a piece is astride, as (ahead, aside) of its middle. A vein only
// trembles, but the cracks of one outline are set in by different amounts, and turn corners. None
// of these is over four pixels from either end of the piece.
const vein_probes = probes_across(0, 8)
const outline_probes = probes_across(-16, 16) + probes_across(0, 32) + probes_across(16, 16)

// These are too close together for any glaze to fit between them.
fn probes_across(ahead: Int, reach: Int) -> List<(Int, Int)> {
  List.filled_by(2 * reach / 8 + 1, at => (ahead, 8 * at - reach))
}

// How far past a piece's side to look for its own color. The two touch if there's only a sliver
// between them. The others allow for a vein's trembling, and for an outline's different insets.
const sliver = 2
const vein_gaps: List<Int> = [0, sliver, 12]
const outline_gaps: List<Int> = [0, sliver, 12, 22]

// What can be seen from the piece alone. Whether it's `along` an edge depends on the kind of crack,
// so that's left to the caller.
fn survey(piece: Piece, dye: Color, ground: Ground, probes: [(Int, Int)], gaps: [Int]) -> Footing {
  start = Point { x: F64(piece.x), y: F64(piece.y) }
  end = Point { x: F64(piece.x + piece.dx), y: F64(piece.y + piece.dy) }
  (middle, heading) = (middle_of(piece), start.angle_to(end))
  is_on_own = [start, middle, end].count(point => ground.color_at(point) == dye) >= 2

  var is_hidden = is_on_own, is_astride = false
  for (ahead, aside) in probes {
    probe = middle.moved(heading, F64(ahead)).moved(heading + pi / 2.0, F64(aside))
    if (ground.color_at(probe) == dye) != is_on_own {
      is_astride = true
      if aside.abs() <= piece.width / 2 { is_hidden = false }
      if not is_hidden { break }  // No other probe could change either answer.
    }
  }

  // The first gap at which its own color is to one side, if it isn't on that already.
  tried: [Int] = if is_on_own { [] } else { gaps }
  gap = tried.first_where(past => [-pi / 2.0, pi / 2.0].any(side => {
    ground.color_at(middle.moved(heading + side, F64(piece.width / 2 + past))) == dye
  }))

  Footing {
    is_on_own,
    is_hidden,
    is_touching: is_on_own or (gap is some(past) and past <= sliver),
    edge: if is_astride { :astride } else if gap is not none { :near } else { :clear },
    length: u8(whole(start.distance_to(end))),
  }
}

fn middle_of(piece: Piece) -> Point {
  Point { x: F64(piece.x) + F64(piece.dx) / 2.0, y: F64(piece.y) + F64(piece.dy) / 2.0 }
}
