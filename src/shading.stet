// Chooses the pieces of crack that print in a deeper shade, because they lie on their own color or
// run along it.
import ./crackle { Piece, girth }
import ./footing { Footing }
import ./ground { Ground }
import ./mug { Mug }

// A crack that's beside an edge for this far is following it, and not just crossing it.
const long_way = 100

// Says for each of the mug's pieces whether it's deep.
pub fn deep_pieces(mug: Mug) -> List<Bool> {
  (ground, pieces) = (Ground(mug.clay, mug.glaze), mug.crackle.pieces)
  var deep = List<Bool>()
  while deep.size < pieces.size {
    // Take a whole outline, or else one vein.
    start = deep.size
    outline = mug.outlines.get(start)
    (fork, end) = if outline is some(known) { (known.end, known.end) } else { arms(pieces, start) }
    line = List.filled_by(end - start, at => {
      dye = mug.crackle.dye(start + at) else return Footing {}
      match outline {
        some(known) =>
          footing.of_outline(pieces[start + at], dye, ground, mug.glaze.coats[known.coat])
        none => footing.of_vein(pieces[start + at], dye, ground)
      }
    })

    deep.append(shade_line(line, fork - start, followers(pieces[start..end], line)))
  }

  deep
}

// A crack may grow both ways from its start. Gives the position after its first arm, and the one
// after its second, which is the same if it has none.
fn arms(pieces: [Piece], start: Size) -> (Size, Size) {
  fork = end_of_arm(pieces, start)
  root = pieces[start]
  has_second = pieces.get(fork) is some(next) and (next.x, next.y) == (root.x, root.y)
  (fork, if has_second { end_of_arm(pieces, fork) } else { fork })
}

// The position after the last piece that carries on unbroken from this one.
fn end_of_arm(pieces: [Piece], start: Size) -> Size {
  for at in start + 1..pieces.size {
    last = pieces[at - 1]
    joint = ((last.x + last.dx).floor_mod(girth), last.y + last.dy)
    if (pieces[at].x, pieces[at].y) != joint { return at }
  }

  pieces.size
}

// Whether each piece of an outline or a vein is deep. A vein's second arm starts at `fork`.
fn shade_line(line: [Footing], fork: Size, follows: [Bool]) -> List<Bool> {
  require fork <= line.size, follows.size == line.size

  claim result.size == line.size

  // If it touches its own color while it follows an edge, it's deep wherever it follows one.
  claim every touch, piece in line {
    if follows[touch] and piece.is_touching {
      every at in 0..line.size { result[at] or not follows[at] }
    }
  }

  // Away from an edge, a piece is deep just if it's on its own color, and it's never left to
  // vanish.
  claim every at, piece in line {
    follows[at] or piece.edge == :astride or result[at] == piece.is_on_own
  }

  claim every at, piece in line {
    if piece.is_on_own and piece.is_hidden { result[at] }
  }

  steady = steadied(line[..fork]) + steadied(line[fork..])
  var touches = false
  for at, piece in line {
    if follows[at] and piece.is_touching { touches = true }
  }

  List.filled_by(line.size, at => steady[at] or (touches and follows[at]))
}

// Whether each piece follows an edge. Each crack is taken from one tip to the other.
fn followers(pieces: [Piece], line: [Footing]) -> List<Bool> {
  require pieces.size == line.size

  claim result.size == line.size
  claim every at, piece in line { piece.edge != :clear or not result[at] }
  claim if line.all(piece => piece.edge != :clear) { result.all(does => does) }

  var follows = List<Bool>()
  while follows.size < pieces.size {
    start = follows.size
    (fork, end) = arms(pieces, start)
    found = following(line[start..fork].reversed() + line[fork..end])
    follows.append(found[..fork - start].reversed() + found[fork - start..])
  }

  follows
}

// A crack follows an edge where it keeps to it for a long way, or throughout if it never gets
// clear.
fn following(crack: [Footing]) -> List<Bool> {
  claim result.size == crack.size
  claim every at, piece in crack { piece.edge != :clear or not result[at] }
  claim if crack.all(piece => piece.edge != :clear) { result.all(does => does) }

  if crack.all(piece => piece.edge != :clear) { return List.filled(crack.size, true) }

  var follows = List<Bool>()
  while follows.size < crack.size {
    rest = crack[follows.size..]
    size = rest.find_where(piece => piece.edge is :near | :clear) else rest.size
    follows.grow_by(size, rest[..size].sum(piece => Int(piece.length)) >= long_way)
    if size < rest.size { follows.push(false) }
  }

  follows
}

// Whether each piece of one line is deep for what's beneath it. Where the line crosses an edge and
// gets clear of it, the shade changes at the edge. A stretch that only wavers has a single shade.
fn steadied(line: [Footing]) -> List<Bool> {
  claim result.size == line.size

  // Away from an edge, a piece is deep just if it's on its own color. Even beside one, it's never
  // left to vanish.
  claim every at, piece in line { piece.edge == :astride or result[at] == piece.is_on_own }
  claim every at, piece in line {
    if piece.is_on_own and piece.is_hidden { result[at] }
  }

  wavers = wavering(line)
  var deep = List<Bool>()
  while deep.size < line.size {
    start = deep.size
    if not wavers[start] {
      deep.push(line[start].is_on_own)
      continue
    }

    // The pieces on each side have a say, so that a short stretch doesn't stand out from them.
    end = start + (wavers[start..].find(false) else (line.size - start))
    voters = line[max(start - 4, 0)..min(end + 4, line.size)]
    is_mostly_on_own = 2 * voters.count(voter => voter.is_on_own) >= voters.size
    deep.grow_to(end, is_mostly_on_own or line[start..end].any(piece => piece.is_hidden))
  }

  deep
}

// Whether each piece is in a run that stays beside the edge, for as long as it's on that side.
fn wavering(line: [Footing]) -> List<Bool> {
  claim result.size == line.size
  claim every at, piece in line { piece.edge == :astride or not result[at] }

  var wavers = List<Bool>()
  while wavers.size < line.size {
    rest = line[wavers.size..]
    size = rest.find_where(piece => piece.is_on_own != rest[0].is_on_own) else rest.size
    wavers.grow_by(size, rest[..size].all(piece => piece.edge == :astride))
  }

  wavers
}
