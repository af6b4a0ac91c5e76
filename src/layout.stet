// The repeat, which is the bands that the cloth prints over and over, from top to bottom.
import ./crackle { girth }
import ./glaze { Height, Percent }
import ./shelf { Place }

// How a mug is rolled. It's flipped first, and then slid right by hundredths of a whole turn.
pub data Pose { turn: Percent = 0, is_mirrored: Bool = false, is_upturned: Bool = false }

pub data Band { place: Place, pose: Pose = Pose {} }

// The bands that were rolled, or else one for each mug on the shelf.
pub fn repeat_of(rolled: [Band], mug_count: Size) -> List<Band> {
  if rolled.is_empty() { List.filled_by(mug_count, place => Band { place }) } else { copy rolled }
}

// One printing of one of the repeat's bands. `top` is measured from the top of the pattern.
pub data Pass { band: Size, top: Size, depth: Size }

// Prints the bands, which have these heights, until the pattern is just this wide.
pub fn passes(heights: [Height], width: Size) -> List<Pass> {
  require not heights.is_empty()

  claim fills(result, heights, width)

  var found = List<Pass>(), top = 0
  while top < width {
    band = found.size % heights.size
    depth = min(heights[band], width - top)
    found.push(Pass { band, top, depth })
    top += depth
  }

  found
}

// The bands come round in order up to the edge, with no gap or overlap, and only the edge cuts
// one.
spec fn fills(found: [Pass], heights: [Height], edge: Int) -> Bool {
  edge == (if found.last() is some(last) { last.top + last.depth } else { 0 })
    and every at, pass in found {
      pass.band == at % heights.size
        and pass.top == (if at == 0 { 0 } else { found[at - 1].top + found[at - 1].depth })
        and 0 < pass.depth <= heights[pass.band]
        and (pass.depth == heights[pass.band] or pass.top + pass.depth == edge)
    }
}

// Takes each coordinate in a mug's drawing to `sign * coordinate + offset` in its band.
pub data Move { sign: Int, offset: Int }

// The drawing is one turn longer than the cloth, so that it still reaches both ends once it's slid.
pub fn Pose.along(self, length: Size) -> Move {
  require length % girth == 0

  // Wherever the cloth ends, the mug's seam lands `turn` hundredths of the way through each turn.
  claim result.sign == if @is_mirrored { -1 } else { 1 }
  claim (result.offset - @turn * girth / 100) % girth == 0

  // No part of the cloth is left bare.
  claim every x in 0..=length { 0 <= result.sign * (x - result.offset) <= length + girth }

  slide = @turn * girth / 100
  if @is_mirrored {
    Move { sign: -1, offset: length + slide }
  } else {
    Move { sign: 1, offset: slide - girth }
  }
}

pub fn Pose.down(self, height: Height) -> Move {
  if @is_upturned { Move { sign: -1, offset: height } } else { Move { sign: 1, offset: 0 } }
}
