// Chooses the pieces of crack that print in a deeper shade, because they lie on their own color or
// run along it.
import math { pi }
import ./crackle { Piece, girth }
import ./glaze { Coat }
import ./ground { Ground }
import ./mug { Mug }
import ./palette { Color }
import ./plane { Point, whole }

// Where to look for an edge that a piece may be following, as (ahead, aside) of its middle. A vein
// only trembles, but the cracks of one outline are set in by different amounts, and turn corners.
// None of these is over four pixels from either end of the piece.
const vein_probes = probes_across(0, 8)
const outline_probes = probes_across(-16, 16) + probes_across(0, 32) + probes_across(16, 16)

// These are too close together for any glaze to fit between them.
fn probes_across(ahead: Int, reach: Int) -> List<(Int, Int)> {
  List.filled_by(2 * reach / 8 + 1, at => (ahead, 8 * at - reach))
}

// How far past a piece's side to look for its own color. The two touch if there's only a sliver
// between them. The others allow for a vein's trembling, and for an outline's different insets.
const sliver = 2
const vein_gaps: List<Int> = [0, sliver, 12]
const outline_gaps: List<Int> = [0, sliver, 12, 22]

// A crack that's beside an edge for this far is following it, and not just crossing it.
const long_way = 100

// What's beneath one piece of crack, and beside it. A bare piece has no color of its own.
data Footing {
  is_on_own: Bool = false,       // Most of its length is on its own color.
  is_hidden: Bool = false,       // So is all of its width.
  is_beside_edge: Bool = false,  // A probe finds the other side of that color's edge.
  is_touching: Bool = false,     // It's on that color, or that comes right up to one of its sides.
  edge: Nearness = :clear,
  length: u8 = 0,
}

// How closely a piece keeps to its own color's edge, counting its sides as well as its middle. One
// that's only `near` would be `along` it if it had another inset.
type Nearness = along | near | clear

// Says for each of the mug's pieces whether it's deep.
pub fn deep_pieces(mug: Mug) -> List<Bool> {
  (ground, pieces) = (Ground(mug.clay, mug.glaze), mug.crackle.pieces)
  var deep = List<Bool>()
  while deep.size < pieces.size {
    // Take a whole outline, or else one vein.
    start = deep.size
    outline = mug.outlines.get(start)
    (fork, end) = if outline is some(known) { (known.end, known.end) } else { arms(pieces, start) }
    coat = outline.map(known => mug.glaze.coats[known.coat])
    line = List.filled_by(end - start, at => {
      dye = mug.crackle.dye(start + at) else return Footing {}
      footing(pieces[start + at], dye, ground, coat)
    })

    deep.append(shade_line(line, fork - start, followers(pieces[start..end], line)))
  }

  deep
}

// A crack may grow both ways from its start. Gives the position after its first arm, and the one
// after its second, which is the same if it has none.
fn arms(pieces: [Piece], start: Size) -> (Size, Size) {
  fork = end_of_arm(pieces, start)
  root = pieces[start]
  has_second = pieces.get(fork) is some(next) and (next.x, next.y) == (root.x, root.y)
  (fork, if has_second { end_of_arm(pieces, fork) } else { fork })
}

// The position after the last piece that carries on unbroken from this one.
fn end_of_arm(pieces: [Piece], start: Size) -> Size {
  for at in start + 1..pieces.size {
    last = pieces[at - 1]
    joint = ((last.x + last.dx).floor_mod(girth), last.y + last.dy)
    if (pieces[at].x, pieces[at].y) != joint { return at }
  }

  pieces.size
}

// `coat` is the one that the piece outlines, or none for a vein.
fn footing(piece: Piece, dye: Color, ground: Ground, coat: Coat?) -> Footing {
  start = Point { x: F64(piece.x), y: F64(piece.y) }
  end = Point { x: F64(piece.x + piece.dx), y: F64(piece.y + piece.dy) }
  middle = Point { x: (start.x + end.x) / 2.0, y: (start.y + end.y) / 2.0 }
  heading = start.angle_to(end)
  is_on_own = [start, middle, end].count(point => ground.color_at(point) == dye) >= 2
  var is_hidden = is_on_own, is_beside_edge = false
  for (ahead, aside) in if coat is none { vein_probes } else { outline_probes } {
    probe = middle.moved(heading, F64(ahead)).moved(heading + pi / 2.0, F64(aside))
    if (ground.color_at(probe) == dye) != is_on_own {
      is_beside_edge = true
      if aside.abs() <= piece.width / 2 { is_hidden = false }
    }
  }

  // The first of these at which its own color is to one side, if it isn't on that already.
  gaps: [Int] = if is_on_own { [] } else if coat is none { vein_gaps } else { outline_gaps }
  gap = gaps.first_where(past => [-pi / 2.0, pi / 2.0].any(side => {
    ground.color_at(middle.moved(heading + side, F64(piece.width / 2 + past))) == dye
  }))

  // An outline runs along whatever its coat was painted on, even in a notch that the glaze closes.
  is_along = is_beside_edge or match coat {
    some(outlined) => not is_on_own and ground.color_without(outlined, middle) == dye
    none => gap is not none
  }

  Footing {
    is_on_own,
    is_hidden,
    is_beside_edge,
    is_touching: is_on_own or (gap is some(past) and past <= sliver),
    edge: if is_along { :along } else if gap is not none { :near } else { :clear },
    length: u8(whole(start.distance_to(end))),
  }
}

// Whether each piece of an outline or a vein is deep. A vein's second arm starts at `fork`.
fn shade_line(line: [Footing], fork: Size, follows: [Bool]) -> List<Bool> {
  require fork <= line.size, follows.size == line.size

  claim result.size == line.size

  // If it touches its own color while it follows an edge, it's deep wherever it follows one.
  claim every touch, piece in line {
    if follows[touch] and piece.is_touching {
      every at in 0..line.size { result[at] or not follows[at] }
    }
  }

  // Away from an edge, a piece is deep just if it's on its own color, and it's never left to
  // vanish.
  claim every at, piece in line {
    follows[at] or piece.is_beside_edge or result[at] == piece.is_on_own
  }

  claim every at, piece in line {
    if piece.is_on_own and piece.is_hidden { result[at] }
  }

  steady = steadied(line[..fork]) + steadied(line[fork..])
  var touches = false
  for at, piece in line {
    if follows[at] and piece.is_touching { touches = true }
  }

  List.filled_by(line.size, at => steady[at] or (touches and follows[at]))
}

// Whether each piece follows an edge. Each crack is taken from one tip to the other.
fn followers(pieces: [Piece], line: [Footing]) -> List<Bool> {
  require pieces.size == line.size

  claim result.size == line.size
  claim every at, piece in line { piece.edge != :clear or not result[at] }
  claim if line.all(piece => piece.edge != :clear) { result.all(does => does) }

  var follows = List<Bool>()
  while follows.size < pieces.size {
    start = follows.size
    (fork, end) = arms(pieces, start)
    found = following(line[start..fork].reversed() + line[fork..end])
    follows.append(found[..fork - start].reversed() + found[fork - start..])
  }

  follows
}

// A crack follows an edge where it keeps to it for a long way, or throughout if it never gets
// clear.
fn following(crack: [Footing]) -> List<Bool> {
  claim result.size == crack.size
  claim every at, piece in crack { piece.edge != :clear or not result[at] }
  claim if crack.all(piece => piece.edge != :clear) { result.all(does => does) }

  if crack.all(piece => piece.edge != :clear) { return List.filled(crack.size, true) }

  var follows = List<Bool>()
  while follows.size < crack.size {
    rest = crack[follows.size..]
    size = rest.find_where(piece => piece.edge != :along) else rest.size
    follows.grow_by(size, rest[..size].sum(piece => Int(piece.length)) >= long_way)
    if size < rest.size { follows.push(false) }
  }

  follows
}

// Whether each piece of one line is deep for what's beneath it. Where the line crosses an edge and
// gets clear of it, the shade changes at the edge. A stretch that only wavers has a single shade.
fn steadied(line: [Footing]) -> List<Bool> {
  claim result.size == line.size

  // Away from an edge, a piece is deep just if it's on its own color. Even beside one, it's never
  // left to vanish.
  claim every at, piece in line { piece.is_beside_edge or result[at] == piece.is_on_own }
  claim every at, piece in line {
    if piece.is_on_own and piece.is_hidden { result[at] }
  }

  wavers = wavering(line)
  var deep = List<Bool>()
  while deep.size < line.size {
    start = deep.size
    if not wavers[start] {
      deep.push(line[start].is_on_own)
      continue
    }

    // The pieces on each side have a say, so that a short stretch doesn't stand out from them.
    end = start + (wavers[start..].find(false) else (line.size - start))
    voters = line[max(start - 4, 0)..min(end + 4, line.size)]
    is_mostly_on_own = 2 * voters.count(voter => voter.is_on_own) >= voters.size
    deep.grow_to(end, is_mostly_on_own or line[start..end].any(piece => piece.is_hidden))
  }

  deep
}

// Whether each piece is in a run that stays beside the edge, for as long as it's on that side.
fn wavering(line: [Footing]) -> List<Bool> {
  claim result.size == line.size
  claim every at, piece in line { piece.is_beside_edge or not result[at] }

  var wavers = List<Bool>()
  while wavers.size < line.size {
    rest = line[wavers.size..]
    size = rest.find_where(piece => piece.is_on_own != rest[0].is_on_own) else rest.size
    wavers.grow_by(size, rest[..size].all(piece => piece.is_beside_edge))
  }

  wavers
}
