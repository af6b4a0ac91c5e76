// Lays out the whole length of cloth, with the repeat printed between two selvages.
import markup
import ./band { Turns, underlap }
import ./crackle { girth }
import ./layout { Band }
import ./mug { Mug }
import ./selvage { Label }

const units_per_pixel = 10

// The repeat is printed again, below itself, until the cloth is at least this wide.
const least_width = 8000

pub fn unroll(mugs: [Mug], rolled: [Band], label: Label, turns: Turns) -> Text {
  require not mugs.is_empty()

  repeat = layout.repeat_of(rolled, mugs.size)
  length = turns * girth
  top = selvage.top(label, length)
  bottom = selvage.bottom(label, length)

  // The plain shelf needs no posing, and somebody may have kept its cloth, so its bytes are fixed.
  is_plain = rolled.is_empty()
  var drawings = List<Html>(), passes = List<Html>(), y = top.width
  for place, mug in mugs {
    if is_plain {
      drawings.push(band.draw(mug, place, turns))
    } else if repeat.any(each => each.place == place) {
      drawings.push(band.draw_uncut(mug, place, turns))
    }
  }

  while y - top.width < least_width {
    for Band { place, pose } in repeat {
      mug = mugs[place]
      depth = mug.glaze.height + underlap
      if is_plain {
        clay: Html =
          "<rect y=\"{y}\" width=\"{length}\" height=\"{depth}\" fill=\"{mug.clay.hex}\"/>"
        passes.push("{clay}<use href=\"#mug{place}\" y=\"{y}\"/>\n")
      } else {
        passes.push(band.lay(mug, place, pose, turns, y, depth))
      }

      y += mug.glaze.height
    }
  }

  width = y + bottom.width
  svg: Html = """
    <svg xmlns="http://www.w3.org/2000/svg" width="{length / units_per_pixel}" height="{width / units_per_pixel}" viewBox="0 0 {length} {width}" stroke-linecap="round" stroke-linejoin="round">
    <title>{label.title}</title>
    <defs>
    {drawings}</defs>
    {passes}<g>{top.drawing}</g>
    <g transform="translate(0 {y})">{bottom.drawing}</g>
    </svg>

    """
  svg.xml()
}
