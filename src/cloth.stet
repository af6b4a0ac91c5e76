// Lays out the whole length of cloth, with a band for each mug.
import markup
import ./band { Turns }
import ./crackle { girth }
import ./mug { Mug }

const units_per_pixel = 10

// The shelf is printed again, below itself, until the cloth is at least this wide.
const least_width = 8000

pub fn unroll(mugs: [Mug], turns: Turns) -> Text {
  require not mugs.is_empty()

  var bands = List<Html>(), passes = List<Html>(), width = 0
  for index, mug in mugs { bands.push(band.draw(mug, index, turns)) }
  while width < least_width {
    for index, mug in mugs {
      passes.push("<use href=\"#mug{index}\" y=\"{width}\"/>\n")
      width += mug.glaze.height
    }
  }

  length = turns * girth
  svg: Html = """
    <svg xmlns="http://www.w3.org/2000/svg" width="{length / units_per_pixel}" height="{width / units_per_pixel}" viewBox="0 0 {length} {width}" stroke-linecap="round" stroke-linejoin="round">
    <defs>
    {bands}</defs>
    {passes}</svg>

    """
  svg.xml()
}
