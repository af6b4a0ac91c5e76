// Rolls one mug along the cloth, which prints a band of SVG.
//
// Nothing is cut at the seam. Each layer is drawn once, hanging over the seam where it has to, and
// is stamped at every turn of the mug before the next layer goes on. So there's no join to show.
import markup
import ./crackle { Crackle, Piece, Width, girth }
import ./glaze { Patch }
import ./ground
import ./layout { Pose }
import ./mug { Mug }
import ./palette { Color }
import ./plane { whole }
import ./shading

pub type Turns = Int where 1 <= it <= 1000

// Some drawing, and how far it reaches to the left and the right.
data Layer { drawing: Html, left: Int, right: Int }

// No piece of crack, with its width, hangs further than this over the seam.
const overhang = 200

claim every piece: Piece { piece.dx.abs() + piece.width / 2 < overhang }

// A band runs on this far under what follows it, so that no gap shows when the picture is scaled.
pub const underlap = 40

// The mug's band with a turn to spare, and running over every edge. `lay` cuts pieces from it.
pub fn draw(mug: Mug, place: Int, turns: Turns) -> Html {
  (length, height) = ((turns + 1) * girth + 2 * underlap, mug.glaze.height + 2 * underlap)
  clay: Html = "<rect x=\"{-underlap}\" y=\"{-underlap}\" width=\"{length}\" height=\"{height}\" fill=\"{mug.clay.hex}\"/>"
  "<g id=\"mug{place}\">\n{stamp_layers(mug, place, turns + 1, clay)}\n</g>\n"
}

// Poses the drawing that `draw` made of a mug, and prints the first `depth` of it from `top` down.
//
// The opacity is too close to 1 to change a color, but has a viewer finish the drawing before it
// cuts it. Otherwise each layer's edge is softened by itself, and the clay shows as a hairline
// wherever glaze meets glaze between two pixels.
pub fn lay(mug: Mug, place: Int, pose: Pose, turns: Turns, top: Int, depth: Int) -> Html {
  length = turns * girth
  (along, down) = (pose.along(length), pose.down(mug.glaze.height))
  """
    <svg y="{top}" width="{length}" height="{depth}"><use href="#mug{place}" transform="matrix({along.sign} 0 0 {down.sign} {along.offset} {down.offset})" opacity="0.999"/></svg>

    """
}

fn stamp_layers(mug: Mug, place: Int, turns: Size, clay: Html) -> Html {
  var definitions = List<Html>(), stamps = List<Html>()
  for index, layer in glaze_layers(mug) + crack_layers(mug) {
    definitions.push("<g id=\"mug{place}-{index}\">{layer.drawing}</g>\n")
    (first, end) = turns_in_view(layer, turns)
    for turn in first..end {
      stamps.push("<use href=\"#mug{place}-{index}\" x=\"{turn * girth}\"/>")
    }
  }

  "<defs>{definitions}</defs>\n{clay}\n{stamps}"
}

// The first turn at which to stamp a layer, and the one after the last.
fn turns_in_view(layer: Layer, turns: Size) -> (Int, Int) {
  // No turn is left out that would put any of the layer on the cloth, even from beyond its ends.
  claim every turn: Int {
    if layer.right + turn * girth >= 0 and layer.left + turn * girth < turns * girth {
      result.0 <= turn < result.1
    }
  }

  (-layer.right.floor_div(girth), turns - layer.left.floor_div(girth))
}

fn glaze_layers(mug: Mug) -> List<Layer> {
  var layers = List<Layer>()
  for index, coat in mug.glaze.coats {
    tint = coat.tint else continue
    var path = "", left = 0, right = 0
    for place in 0..coat.copies {
      for at, point in mug.glaze.border(Patch { coat: index, place }) {
        x = whole(point.x)
        path.add("{if at == 0 { "M" } else { " " }}{x} {whole(point.y)}")
        left = min(left, x)
        right = max(right, x)
      }

      path.add("z")
    }

    // The stroke is in the same color, and hides the hairline where one wave meets the next.
    width = 2 * ground.spread
    drawing: Html =
      "<path fill=\"{tint.hex}\" stroke=\"{tint.hex}\" stroke-width=\"{width}\" d=\"{path}\"/>"
    layers.push(Layer { drawing, left: left - overhang, right: right + overhang })
  }

  layers
}

// One layer for each rub of dye. The oldest is on top, so each crack ends beneath the one that
// stopped it.
fn crack_layers(mug: Mug) -> List<Layer> {
  deep = shading.deep_pieces(mug)
  generations(mug.crackle).map(generation => {
    // Its two shades take turns, so that the oldest is on top here too.
    var drawings = List<Html>(), start = generation.start
    for run in deep[generation.start..generation.end].chunks_by(is_deep => is_deep) {
      pieces = mug.crackle.pieces[start..start + run.size]
      drawings.push(draw_cracks(pieces, generation.dye, is_deep: run[0]))
      start += run.size
    }

    Layer { drawing: Html.join(drawings.reversed()), left: -overhang, right: girth + overhang }
  })
}

// The pieces from `start` up to `end`, which all have one dye.
data Generation { start: Size, end: Size, dye: Color? }

fn generations(crackle: Crackle) -> List<Generation> {
  // From the newest to the oldest, they take in every piece, once.
  claim reaches_back_to(result, crackle, 0)

  // Each piece is given its own dye.
  claim every generation in result { has_its_dye(generation, crackle) }

  var found = List<Generation>(), end = crackle.pieces.size
  while end > 0 {
    // What's been found so far takes in the pieces from `end` on.
    invariant reaches_back_to(found, crackle, end)
    invariant every generation in found { has_its_dye(generation, crackle) }

    dye = crackle.dye(end - 1)
    var start = end - 1
    while start > 0 and crackle.dye(start - 1) == dye { start -= 1 }
    found.push(Generation { start, end, dye })
    end = start
  }

  found
}

spec fn reaches_back_to(found: [Generation], crackle: Crackle, oldest: Int) -> Bool {
  oldest == (found.last()?.start else crackle.pieces.size) and every at, generation in found {
    generation.start < generation.end
      and generation.end == if at == 0 { crackle.pieces.size } else { found[at - 1].start }
  }
}

spec fn has_its_dye(generation: Generation, crackle: Crackle) -> Bool {
  every at in generation.start..generation.end { crackle.dye(at) == generation.dye }
}

// A path's text so far, and where it has left the pen.
data Stroke { path: Text = "", pen: (Int, Int)? = none }

fn draw_cracks(pieces: [Piece], dye: Color?, is_deep: Bool = false) -> Html {
  var strokes = Map<Width, Stroke>()
  for piece in pieces {
    edit stroke =
      strokes.get_or_insert(if dye is none { bare_width } else { piece.width }, Stroke {})
    stroke.path.add(if stroke.pen == (piece.x, piece.y) { " " } else { "M{piece.x} {piece.y}l" })
    stroke.path.add("{piece.dx} {piece.dy}")
    stroke.pen = (piece.x + piece.dx, piece.y + piece.dy)
  }

  var paths = List<Html>()
  for width, stroke in strokes {
    paths.push("<path stroke-width=\"{width}\" d=\"{stroke.path}\"/>")
  }

  ink = (if is_deep { dye?.deep_hex } else { dye?.hex }) else bare_ink
  "<g fill=\"none\" stroke=\"{ink}\">{paths}</g>"
}

// A crack with no dye in it is a hairline, in a gray that shows on every clay and glaze. It's
// opaque, or it would be darker at the seam, where one turn's end lies on the next one's start.
const bare_ink = "#85807a"
const bare_width = 6
