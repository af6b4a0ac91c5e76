// Lays out the whole length of cloth, with the repeat printed between two selvages, or one tile.
import markup
import ./band { underlap }
import ./crackle { girth }
import ./format { Format }
import ./layout { Band }
import ./mug { Mug }
import ./selvage { Label }

const units_per_pixel = 10

// The repeat is printed again, below itself, until the cloth is at least this wide.
const least_width = 8000

pub fn unroll(mugs: [Mug], rolled: [Band], label: Label, format: Format) -> Text {
  require not mugs.is_empty()

  repeat = layout.repeat_of(rolled, mugs.size)
  length = format.turns * girth
  (top, bottom) = if format.is_tile {
    (selvage.no_strip(), selvage.no_strip())
  } else {
    (selvage.top(label, length), selvage.bottom(label, length))
  }

  repeat_width = repeat.sum(each => Int(mugs[each.place].glaze.height))
  end = top.width + if format.is_tile { repeat_width } else { least_width.round_up(repeat_width) }
  width = end + bottom.width

  // The plain shelf needs no posing, and somebody may have kept its cloth, so its bytes are fixed.
  is_plain = rolled.is_empty() and format == Format { turns: format.turns }
  var drawings = List<Html>(), passes = List<Html>(), y = top.width
  for place, mug in mugs {
    if is_plain {
      drawings.push(band.draw(mug, place, format.turns))
    } else if repeat.any(each => each.place == place) {
      drawings.push(band.draw_uncut(mug, place, format.turns))
    }
  }

  while y < end {
    for Band { place, pose } in repeat {
      mug = mugs[place]

      // A tile's last band has nothing to go under.
      depth = min(mug.glaze.height + underlap, width - y)
      if is_plain {
        clay: Html =
          "<rect y=\"{y}\" width=\"{length}\" height=\"{depth}\" fill=\"{mug.clay.hex}\"/>"
        passes.push("{clay}<use href=\"#mug{place}\" y=\"{y}\"/>\n")
      } else {
        passes.push(band.lay(mug, place, pose, format.turns, y, depth))
      }

      y += mug.glaze.height
    }
  }

  (across, down) = (length / units_per_pixel, width / units_per_pixel)

  // A viewer rounds a tile's sides to whole pixels, and would leave a margin if it kept its shape.
  svg: Html = if format.is_tile {
    """
      <svg xmlns="http://www.w3.org/2000/svg" width="{across}" height="{down}" viewBox="0 0 {length} {width}" preserveAspectRatio="none" stroke-linecap="round" stroke-linejoin="round">
      <title>{label.title}</title>
      <desc>Seed {label.seed}. {label.story.join(" ")}</desc>
      <defs>
      {drawings}</defs>
      {passes}</svg>

      """
  } else {
    """
      <svg xmlns="http://www.w3.org/2000/svg" width="{across}" height="{down}" viewBox="0 0 {length} {width}" stroke-linecap="round" stroke-linejoin="round">
      <title>{label.title}</title>
      <defs>
      {drawings}</defs>
      {passes}<g>{top.drawing}</g>
      <g transform="translate(0 {end})">{bottom.drawing}</g>
      </svg>

      """
  }

  svg.xml()
}
