// Lays out the whole length of cloth, with a band for each mug between two selvages.
import markup
import ./band { Turns }
import ./crackle { girth }
import ./mug { Mug }
import ./selvage { Label }

const units_per_pixel = 10

// The shelf is printed again, below itself, until the cloth is at least this wide.
const least_width = 8000

pub fn unroll(mugs: [Mug], label: Label, turns: Turns) -> Text {
  require not mugs.is_empty()

  length = turns * girth
  top = selvage.top(label, length)
  bottom = selvage.bottom(label, length)
  var bands = List<Html>(), passes = List<Html>(), y = top.width
  for index, mug in mugs { bands.push(band.draw(mug, index, turns)) }
  while y - top.width < least_width {
    for index, mug in mugs {
      // This runs on under the next band, so that no gap shows when the picture is scaled.
      clay: Html = "<rect y=\"{y}\" width=\"{length}\" height=\"{mug.glaze.height + 40}\" fill=\"{mug.clay.hex}\"/>"
      passes.push("{clay}<use href=\"#mug{index}\" y=\"{y}\"/>\n")
      y += mug.glaze.height
    }
  }

  width = y + bottom.width
  svg: Html = """
    <svg xmlns="http://www.w3.org/2000/svg" width="{length / units_per_pixel}" height="{width / units_per_pixel}" viewBox="0 0 {length} {width}" stroke-linecap="round" stroke-linejoin="round">
    <title>{label.title}</title>
    <defs>
    {bands}</defs>
    {passes}<g>{top.drawing}</g>
    <g transform="translate(0 {y})">{bottom.drawing}</g>
    </svg>

    """
  svg.xml()
}
