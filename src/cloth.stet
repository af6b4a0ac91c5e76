// Writes the SVG for a whole length of cloth, with the repeat printed between two selvages, or for
// one tile.
import markup
import ./band { Turns, underlap }
import ./crackle { girth }
import ./format { Format }
import ./layout { Band, Pass }
import ./mug { Mug }
import ./selvage { Label }

pub fn unroll(mugs: [Mug], rolled: [Band], label: Label, format: Format) -> Text {
  require not mugs.is_empty()

  repeat = layout.repeat_of(rolled, mugs.size)
  heights = repeat.map(each => mugs[each.place].glaze.height)
  length = format.turns * girth
  pattern_width = format.pattern_width(heights.sum(height => Int(height)))
  frame = if format.is_tile {
    tile_frame(label, length, pattern_width)
  } else {
    selvage_frame(label, length, pattern_width)
  }

  drawings = draw_mugs(mugs, repeat, format.turns)
  bands = lay_bands(mugs, repeat, layout.passes(heights, pattern_width), format.turns, frame)
  document(label.title, format, frame, drawings, bands).xml()
}

// The whole picture's size and what goes round its pattern, which is all that tells a tile from a
// length of cloth.
data Frame {
  length: Int,
  width: Int,
  pattern_top: Int = 0,
  stretches: Bool = false,  // It fills the box that it's shown in, even if that changes its shape.
  description: Html = "",
  selvages: Html = "",
}

// A viewer rounds a tile's sides to whole pixels, and would leave a margin if it kept its shape.
fn tile_frame(label: Label, length: Int, pattern_width: Int) -> Frame {
  description: Html = "<desc>Seed {label.seed}. {label.story.join(" ")}</desc>\n"
  Frame { length, width: pattern_width, stretches: true, description }
}

fn selvage_frame(label: Label, length: Int, pattern_width: Int) -> Frame {
  (top, bottom) = (selvage.top(label, length), selvage.bottom(label, length))
  pattern_end = top.width + pattern_width
  selvages: Html = """
    <g>{top.drawing}</g>
    <g transform="translate(0 {pattern_end})">{bottom.drawing}</g>

    """
  Frame { length, width: pattern_end + bottom.width, pattern_top: top.width, selvages }
}

// One drawing of each mug that's in the repeat, however many bands it has.
fn draw_mugs(mugs: [Mug], repeat: [Band], turns: Turns) -> List<Html> {
  var drawings = List<Html>()
  for place, mug in mugs {
    if repeat.any(each => each.place == place) { drawings.push(band.draw(mug, place, turns)) }
  }

  drawings
}

// The SVG for each pass, which refers to its mug's drawing.
fn lay_bands(
  mugs: [Mug],
  repeat: [Band],
  passes: [Pass],
  turns: Turns,
  frame: Frame,
) -> List<Html> {
  passes.map(pass => {
    Band { place, pose } = repeat[pass.band]
    top = frame.pattern_top + pass.top

    // A tile's last band has nothing to go under.
    depth = min(pass.depth + underlap, frame.width - top)
    band.lay(mugs[place], place, pose, turns, top, depth)
  })
}

fn document(title: Str, format: Format, frame: Frame, drawings: [Html], bands: [Html]) -> Html {
  (across, down) = (format.svg_length(frame.length), format.svg_length(frame.width))
  aspect: Str? = if frame.stretches { "none" } else { none }  // With none, it's left out.
  """
    <svg xmlns="http://www.w3.org/2000/svg" width="{across}" height="{down}" viewBox="0 0 {frame.length} {frame.width}" preserveAspectRatio="{aspect}" stroke-linecap="round" stroke-linejoin="round">
    <title>{title}</title>
    {frame.description}<defs>
    {drawings}</defs>
    {bands}{frame.selvages}</svg>

    """
}
