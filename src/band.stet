// Rolls one mug along the cloth, which prints a band of SVG.
//
// Nothing is cut at the seam. Each layer is drawn once, hanging over the seam where it has to, and
// is stamped at every turn of the mug before the next layer goes on. So there's no join to show.
import markup
import ./crackle { Piece, Width, girth }
import ./glaze { Patch }
import ./mug { Mug }
import ./palette { Color }
import ./plane { whole }

pub type Turns = Int where 1 <= it <= 1000

// Some drawing, and how far it reaches to the left and the right.
data Layer { drawing: Html, left: Int, right: Int }

// No piece of crack, with its width, hangs further than this over the seam.
const overhang = 200

pub fn draw(mug: Mug, place: Int, turns: Turns) -> Html {
  (length, height) = (turns * girth, mug.glaze.height)
  var definitions = List<Html>(), stamps = List<Html>()
  for index, layer in glaze_layers(mug) + crack_layers(mug) {
    definitions.push("<g id=\"mug{place}-{index}\">{layer.drawing}</g>\n")
    for turn in -layer.right.floor_div(girth)..turns - layer.left.floor_div(girth) {
      stamps.push("<use href=\"#mug{place}-{index}\" x=\"{turn * girth}\"/>")
    }
  }

  """
    <svg id="mug{place}" width="{length}" height="{height}">
    <defs>{definitions}</defs>
    <rect width="{length}" height="{height}" fill="{mug.clay.hex}"/>
    {stamps}
    </svg>

    """
}

fn glaze_layers(mug: Mug) -> List<Layer> {
  var layers = List<Layer>()
  for index, coat in mug.glaze.coats {
    tint = coat.tint else continue
    var path = "", left = 0, right = 0
    for place in 0..coat.copies {
      for at, point in mug.glaze.sides(Patch { coat: index, place }).flat_map(side => copy side) {
        x = whole(point.x)
        path.add("{if at == 0 { "M" } else { " " }}{x} {whole(point.y)}")
        left = min(left, x)
        right = max(right, x)
      }

      path.add("z")
    }

    // The stroke is in the same color, and hides the hairline where one wave meets the next.
    drawing: Html =
      "<path fill=\"{tint.hex}\" stroke=\"{tint.hex}\" stroke-width=\"12\" d=\"{path}\"/>"
    layers.push(Layer { drawing, left: left - overhang, right: right + overhang })
  }

  layers
}

// One layer for each rub of dye. The oldest is on top, so each crack ends beneath the one that
// stopped it.
fn crack_layers(mug: Mug) -> List<Layer> {
  var layers = List<Layer>(), end = mug.crackle.pieces.size
  while end > 0 {
    dye = mug.crackle.dye(end - 1)
    var start = end - 1
    while start > 0 and mug.crackle.dye(start - 1) == dye { start -= 1 }
    drawing = draw_cracks(mug.crackle.pieces[start..end], dye, mug.clay)
    layers.push(Layer { drawing, left: -overhang, right: girth + overhang })
    end = start
  }

  layers
}

// A path's text so far, and where it has left the pen.
data Stroke { path: Text = "", pen: (Int, Int)? = none }

fn draw_cracks(pieces: [Piece], dye: Color?, clay: Color) -> Html {
  var strokes = Map<Width, Stroke>()
  for piece in pieces {
    edit stroke =
      strokes.get_or_insert(if dye is none { bare_width } else { piece.width }, Stroke {})
    stroke.path.add(if stroke.pen == (piece.x, piece.y) { " " } else { "M{piece.x} {piece.y}l" })
    stroke.path.add("{piece.dx} {piece.dy}")
    stroke.pen = (piece.x + piece.dx, piece.y + piece.dy)
  }

  var paths = List<Html>()
  for width, stroke in strokes {
    paths.push("<path stroke-width=\"{width}\" d=\"{stroke.path}\"/>")
  }

  // A crack with no dye in it shows only as a faint hairline.
  (ink, opacity) = if dye is some(color) { (color, 1.0) } else { (clay.contrast(), 0.35) }
  "<g fill=\"none\" stroke=\"{ink.hex}\" stroke-opacity=\"{opacity}\">{paths}</g>"
}

const bare_width = 6
