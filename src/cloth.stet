// Lays out the whole length of cloth, with the repeat printed between two selvages.
import markup
import ./band { Turns }
import ./crackle { girth }
import ./layout { Band }
import ./mug { Mug }
import ./selvage { Label }

const units_per_pixel = 10

// The repeat is printed again, below itself, until the cloth is at least this wide.
const least_width = 8000

pub fn unroll(mugs: [Mug], rolled: [Band], label: Label, turns: Turns) -> Text {
  require not mugs.is_empty()

  repeat = layout.repeat_of(rolled, mugs.size)
  length = turns * girth
  top = selvage.top(label, length)
  bottom = selvage.bottom(label, length)
  var drawings = List<Html>(), passes = List<Html>(), y = top.width
  for place, mug in mugs {
    if repeat.any(each => each.place == place) { drawings.push(band.draw(mug, place, turns)) }
  }

  while y - top.width < least_width {
    for Band { place } in repeat {
      mug = mugs[place]

      // This runs on under the next band, so that no gap shows when the picture is scaled.
      clay: Html = "<rect y=\"{y}\" width=\"{length}\" height=\"{mug.glaze.height + 40}\" fill=\"{mug.clay.hex}\"/>"
      passes.push("{clay}<use href=\"#mug{place}\" y=\"{y}\"/>\n")
      y += mug.glaze.height
    }
  }

  width = y + bottom.width
  svg: Html = """
    <svg xmlns="http://www.w3.org/2000/svg" width="{length / units_per_pixel}" height="{width / units_per_pixel}" viewBox="0 0 {length} {width}" stroke-linecap="round" stroke-linejoin="round">
    <title>{label.title}</title>
    <defs>
    {drawings}</defs>
    {passes}<g>{top.drawing}</g>
    <g transform="translate(0 {y})">{bottom.drawing}</g>
    </svg>

    """
  svg.xml()
}
