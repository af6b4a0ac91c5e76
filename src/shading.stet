// Chooses the pieces of crack that print in a deeper shade, because they lie on their own color.
import math { pi }
import ./crackle { Piece, girth }
import ./ground { Ground }
import ./mug { Mug }
import ./palette { Color }
import ./plane { Point }

// Where to look for an edge that a piece may be following, as (ahead, aside) of its middle. A vein
// only trembles, but the cracks of one outline are set in by different amounts, and turn corners.
// None of these is over four pixels from either end of the piece, so there either shade will do.
const vein_probes = probes_across(0, 8)
const outline_probes = probes_across(-16, 16) + probes_across(0, 32) + probes_across(16, 16)

// These are too close together for any glaze to fit between them.
fn probes_across(ahead: Int, reach: Int) -> List<(Int, Int)> {
  List.filled_by(2 * reach / 8 + 1, at => (ahead, 8 * at - reach))
}

// What's beneath one piece of crack.
data Footing {
  is_on_own: Bool,       // Most of its length is on its own color.
  is_hidden: Bool,       // So is all of its width.
  is_beside_edge: Bool,  // A probe finds the other side of that color's edge.
}

// Says for each of the mug's pieces whether it's deep.
pub fn deep_pieces(mug: Mug) -> List<Bool> {
  (ground, pieces) = (Ground(mug.clay, mug.glaze), mug.crackle.pieces)
  var deep = List<Bool>()
  while deep.size < pieces.size {
    start = deep.size
    (end, probes) = match mug.outlines.get(start) {
      some(after) => (after, outline_probes[..])
      none => (end_of_vein(pieces, start), vein_probes[..])
    }

    line = List.filled_by(end - start, at => {
      footing(pieces[start + at], mug.crackle.dye(start + at), probes, ground)
    })

    deep.append(steadied(line))
  }

  deep
}

// The position after the last piece that carries on unbroken from this one.
fn end_of_vein(pieces: [Piece], start: Size) -> Size {
  for at in start + 1..pieces.size {
    last = pieces[at - 1]
    joint = ((last.x + last.dx).floor_mod(girth), last.y + last.dy)
    if (pieces[at].x, pieces[at].y) != joint { return at }
  }

  pieces.size
}

fn footing(piece: Piece, dye: Color?, probes: [(Int, Int)], ground: Ground) -> Footing {
  start = Point { x: F64(piece.x), y: F64(piece.y) }
  end = Point { x: F64(piece.x + piece.dx), y: F64(piece.y + piece.dy) }
  middle = Point { x: (start.x + end.x) / 2.0, y: (start.y + end.y) / 2.0 }
  heading = start.angle_to(end)
  is_on_own = [start, middle, end].count(point => ground.color_at(point) == dye) >= 2
  var is_hidden = is_on_own, is_beside_edge = false
  for (ahead, aside) in probes {
    probe = middle.moved(heading, F64(ahead)).moved(heading + pi / 2.0, F64(aside))
    if (ground.color_at(probe) == dye) != is_on_own {
      is_beside_edge = true
      if aside.abs() <= piece.width / 2 { is_hidden = false }
    }
  }

  Footing { is_on_own, is_hidden, is_beside_edge }
}

// Whether each piece of one line is deep. Where the line crosses an edge and gets clear of it, the
// shade changes at the edge. A stretch that only wavers along one has a single shade.
fn steadied(line: [Footing]) -> List<Bool> {
  claim result.size == line.size

  // Away from an edge, a piece is deep just if it's on its own color. Even beside one, it's never
  // left to vanish.
  claim every at, piece in line { piece.is_beside_edge or result[at] == piece.is_on_own }
  claim every at, piece in line {
    if piece.is_on_own and piece.is_hidden { result[at] }
  }

  wavers = wavering(line)
  var deep = List<Bool>()
  while deep.size < line.size {
    start = deep.size
    if not wavers[start] {
      deep.push(line[start].is_on_own)
      continue
    }

    // The pieces on each side have a say, so that a short stretch doesn't stand out from them.
    end = start + (wavers[start..].find(false) else (line.size - start))
    voters = line[max(start - 4, 0)..min(end + 4, line.size)]
    is_mostly_on_own = 2 * voters.count(voter => voter.is_on_own) >= voters.size
    deep.grow_to(end, is_mostly_on_own or line[start..end].any(piece => piece.is_hidden))
  }

  deep
}

// Whether each piece is in a run that stays beside the edge, for as long as it's on that side.
fn wavering(line: [Footing]) -> List<Bool> {
  claim result.size == line.size
  claim every at, piece in line { piece.is_beside_edge or not result[at] }

  var wavers = List<Bool>()
  while wavers.size < line.size {
    rest = line[wavers.size..]
    size = rest.find_where(piece => piece.is_on_own != rest[0].is_on_own) else rest.size
    wavers.grow_by(size, rest[..size].all(piece => piece.is_beside_edge))
  }

  wavers
}
