// Lays out the whole length of cloth, with the repeat printed between two selvages, or one tile.
import markup
import ./band { underlap }
import ./crackle { girth }
import ./format { Format }
import ./layout { Band }
import ./mug { Mug }
import ./selvage { Label }

pub fn unroll(mugs: [Mug], rolled: [Band], label: Label, format: Format) -> Text {
  require not mugs.is_empty()

  repeat = layout.repeat_of(rolled, mugs.size)
  length = format.turns * girth
  (top, bottom) = if format.is_tile {
    (selvage.no_strip(), selvage.no_strip())
  } else {
    (selvage.top(label, length), selvage.bottom(label, length))
  }

  heights = repeat.map(each => mugs[each.place].glaze.height)
  pattern_width = format.pattern_width(heights.sum(height => Int(height)))
  end = top.width + pattern_width
  width = end + bottom.width

  var drawings = List<Html>(), passes = List<Html>()
  for place, mug in mugs {
    if repeat.any(each => each.place == place) {
      drawings.push(band.draw(mug, place, format.turns))
    }
  }

  for pass in layout.passes(heights, pattern_width) {
    Band { place, pose } = repeat[pass.band]
    y = top.width + pass.top
    depth = min(pass.depth + underlap, width - y)  // A tile's last band has nothing to go under.
    passes.push(band.lay(mugs[place], place, pose, format.turns, y, depth))
  }

  (across, down) = (format.svg_length(length), format.svg_length(width))

  // A viewer rounds a tile's sides to whole pixels, and would leave a margin if it kept its shape.
  svg: Html = if format.is_tile {
    """
      <svg xmlns="http://www.w3.org/2000/svg" width="{across}" height="{down}" viewBox="0 0 {length} {width}" preserveAspectRatio="none" stroke-linecap="round" stroke-linejoin="round">
      <title>{label.title}</title>
      <desc>Seed {label.seed}. {label.story.join(" ")}</desc>
      <defs>
      {drawings}</defs>
      {passes}</svg>

      """
  } else {
    """
      <svg xmlns="http://www.w3.org/2000/svg" width="{across}" height="{down}" viewBox="0 0 {length} {width}" stroke-linecap="round" stroke-linejoin="round">
      <title>{label.title}</title>
      <defs>
      {drawings}</defs>
      {passes}<g>{top.drawing}</g>
      <g transform="translate(0 {end})">{bottom.drawing}</g>
      </svg>

      """
  }

  svg.xml()
}
