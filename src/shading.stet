// Chooses the pieces of crack that print in a deeper shade. There are two reasons for that: a piece
// lies on its own color, or it runs along that color's edge.
//
// An outline is all the cracks that one blow made round one coat, and is shaded as a whole. Any
// other crack is a vein, and is shaded by itself.
import ./crackle { Crackle, Piece, girth }
import ./footing { Footing }
import ./ground { Ground }
import ./mug { Mug, Outline }
import ./palette { Color }

// A crack that's beside an edge for this far is following it, and not just crossing it.
const long_way = 100

// Says for each of the mug's pieces whether it's deep.
pub fn deep_pieces(mug: Mug) -> List<Bool> {
  ground = Ground(mug.clay, mug.glaze)
  var deep = List<Bool>()
  while deep.size < mug.crackle.pieces.size {
    start = deep.size
    deep.append(match mug.outlines.get(start) {
      some(outline) => shade_outline(mug, ground, start, outline)
      none => shade_vein(mug, ground, start)
    })
  }

  deep
}

// A vein is one crack, and what lies beneath it is judged for each arm apart.
fn shade_vein(mug: Mug, ground: Ground, start: Size) -> List<Bool> {
  vein = crack_at(mug.crackle, start, mug.crackle.pieces.size, (piece, dye) => {
    footing.of_vein(piece, dye, ground)
  })

  lies_on_own = lying_on_own(vein.first_arm) + lying_on_own(vein.second_arm)
  shade(vein.footings(), lies_on_own, vein.follows_edge())
}

// Each of an outline's cracks follows the edge or doesn't, but the rest is judged for them all at
// once, so that they keep to one shade.
fn shade_outline(mug: Mug, ground: Ground, start: Size, outline: Outline) -> List<Bool> {
  coat = mug.glaze.coats[outline.coat]
  var footings = List<Footing>(), follows_edge = List<Bool>()
  while start + footings.size < outline.end {
    crack = crack_at(mug.crackle, start + footings.size, outline.end, (piece, dye) => {
      footing.of_outline(piece, dye, ground, coat)
    })

    footings.append(crack.footings())
    follows_edge.append(crack.follows_edge())
  }

  shade(footings, lying_on_own(footings), follows_edge)
}

// Whether each piece of a vein or an outline is deep, for either reason. Following an edge counts
// as running along its own color only if it touches that color somewhere on the way.
fn shade(footings: [Footing], lies_on_own: [Bool], follows_edge: [Bool]) -> List<Bool> {
  proved require fits_ground(lies_on_own, footings), fits_edge(follows_edge, footings)

  claim result.size == footings.size

  // If it touches its own color while it follows an edge, it's deep wherever it follows one.
  claim every touch, piece in footings {
    if follows_edge[touch] and piece.is_touching {
      every at in 0..footings.size { result[at] or not follows_edge[at] }
    }
  }

  // Away from an edge, a piece is deep just if it's on its own color, and it's never left to
  // vanish.
  claim every at, piece in footings {
    follows_edge[at] or piece.edge == :astride or result[at] == piece.is_on_own
  }

  claim every at, piece in footings {
    if piece.is_on_own and piece.is_hidden { result[at] }
  }

  var runs_along_own = false
  for at, piece in footings {
    if follows_edge[at] and piece.is_touching { runs_along_own = true }
  }

  List.filled_by(footings.size, at => lies_on_own[at] or (runs_along_own and follows_edge[at]))
}

// The first reason: whether each piece counts as lying on its own color. Where a crack crosses an
// edge and gets clear of it, that changes at the edge. A stretch that only wavers has one answer.
fn lying_on_own(footings: [Footing]) -> List<Bool> {
  claim fits_ground(result, footings)

  wavers = wavering(footings)
  var lies_on_own = List<Bool>()
  while lies_on_own.size < footings.size {
    start = lies_on_own.size
    if not wavers[start] {
      lies_on_own.push(footings[start].is_on_own)
      continue
    }

    // The pieces on each side have a say, so that a short stretch doesn't stand out from them.
    end = start + (wavers[start..].find(false) else (footings.size - start))
    voters = footings[max(start - 4, 0)..min(end + 4, footings.size)]
    is_mostly_on_own = 2 * voters.count(voter => voter.is_on_own) >= voters.size
    lies_on_own.grow_to(end, is_mostly_on_own or footings[start..end].any(piece => piece.is_hidden))
  }

  lies_on_own
}

// Only a piece that's astride an edge may be counted on the other side, and never one that would
// then vanish.
spec fn fits_ground(lies_on_own: [Bool], footings: [Footing]) -> Bool {
  lies_on_own.size == footings.size and every at, piece in footings {
    (piece.edge == :astride or lies_on_own[at] == piece.is_on_own)
      and (lies_on_own[at] or not (piece.is_on_own and piece.is_hidden))
  }
}

// Whether each piece is in a run that stays astride the edge, for as long as it's on that side.
fn wavering(footings: [Footing]) -> List<Bool> {
  claim result.size == footings.size
  claim every at, piece in footings { piece.edge == :astride or not result[at] }

  var wavers = List<Bool>()
  while wavers.size < footings.size {
    rest = footings[wavers.size..]
    size = rest.find_where(piece => piece.is_on_own != rest[0].is_on_own) else rest.size
    wavers.grow_by(size, rest[..size].all(piece => piece.edge == :astride))
  }

  wavers
}

// The second reason: whether each piece follows the edge of its own color. A crack does so where it
// keeps to it for a long way, measured from tip to tip, or throughout if it never gets clear.
fn Crack.follows_edge(self) -> List<Bool> {
  claim fits_edge(result, @footings())

  tip_to_tip = @first_arm.reversed() + @second_arm
  if tip_to_tip.all(piece => piece.edge != :clear) { return List.filled(tip_to_tip.size, true) }

  found = in_long_stretch(tip_to_tip)
  found[..@first_arm.size].reversed() + found[@first_arm.size..]
}

// No piece that's clear of the edge follows it, and if none is clear, they all do.
spec fn fits_edge(follows_edge: [Bool], footings: [Footing]) -> Bool {
  follows_edge.size == footings.size
    and (every at, piece in footings { piece.edge != :clear or not follows_edge[at] })
    and (follows_edge.all(does => does) or footings.any(piece => piece.edge == :clear))
}

// Whether each piece is in a stretch that's astride the edge or along it for a long way.
fn in_long_stretch(footings: [Footing]) -> List<Bool> {
  claim result.size == footings.size
  claim every at, piece in footings { piece.edge != :clear or not result[at] }

  var found = List<Bool>()
  while found.size < footings.size {
    rest = footings[found.size..]
    size = rest.find_where(piece => piece.edge is :near | :clear) else rest.size
    found.grow_by(size, rest[..size].sum(piece => Int(piece.length)) >= long_way)
    if size < rest.size { found.push(false) }
  }

  found
}

// A crack may grow both ways from its start. Each arm lists its pieces from there out to its tip.
data Crack { first_arm: List<Footing>, second_arm: List<Footing> = [] }

// In the order that the mug has its pieces.
fn Crack.footings(self) -> List<Footing> { @first_arm + @second_arm }

// The crack whose first piece is at `start`. It goes no further than the piece before `limit`.
fn crack_at(
  crackle: Crackle,
  start: Size,
  limit: Size,
  footing_of: fn(Piece, Color) -> Footing,
) -> Crack {
  pieces = crackle.pieces[..limit]
  (root, fork) = (pieces[start], end_of_arm(pieces, start))
  has_second_arm = pieces.get(fork) is some(next) and (next.x, next.y) == (root.x, root.y)
  end = if has_second_arm { end_of_arm(pieces, fork) } else { fork }
  footings = List.filled_by(end - start, at => {
    dye = crackle.dye(start + at) else return Footing {}
    footing_of(pieces[start + at], dye)
  })

  Crack { first_arm: footings[..fork - start], second_arm: footings[fork - start..] }
}

// The position after the last piece that carries on unbroken from this one.
fn end_of_arm(pieces: [Piece], start: Size) -> Size {
  for at in start + 1..pieces.size {
    last = pieces[at - 1]
    joint = ((last.x + last.dx).floor_mod(girth), last.y + last.dy)
    if (pieces[at].x, pieces[at].y) != joint { return at }
  }

  pieces.size
}
