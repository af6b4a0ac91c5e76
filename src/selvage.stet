// The plain strips along the cloth's two edges, and the words that are printed on them.
import markup
import unicode
import ./direction
import ./palette { Color }

pub data Label { title: Text, seed: Int, story: List<Text> }

pub data Strip { drawing: Html, width: Int }

const margin = 240
const title_size = 190
const story_size = 125

pub fn no_strip() -> Strip { Strip { drawing: "", width: 0 } }

// The maker's mark, after a test dot of each dye.
pub fn top(label: Label, length: Int) -> Strip {
  var dots = List<Html>(), x = margin
  for dye in [Color.indigo, Color.marigold, Color.crimson] {
    dots.push("<circle cx=\"{x + 80}\" cy=\"{margin + 10}\" r=\"80\" fill=\"{dye.hex}\"/>")
    x += 210
  }

  mark = "{unicode.upper(label.title)} · GUARANTEED REAL ACCIDENTS · SEED {label.seed}"
  strip(mark, title_size, x + 60, length, Html.join(dots))
}

// The chain of disasters. The strip grows as wide as it has to, so that nothing is left out.
pub fn bottom(label: Label, length: Int) -> Strip {
  strip(label.story.join(" "), story_size, margin, length, "")
}

fn strip(text: Str, font_size: Int, left: Int, length: Int, extras: Html) -> Strip {
  // A letter in a monospaced font is a little over three fifths as wide as the font's size.
  columns = (length - left - margin) * 100 / (font_size * 62)
  var wrapped = wrap(text, columns), lines = List<Html>(), y = 50
  direction.isolate_each_line(edit wrapped)
  for line in wrapped {
    y += font_size * 7 / 5
    lines.push("<text x=\"{left}\" y=\"{y}\">{line}</text>\n")
  }

  width = (y + 180).round_up(10)
  drawing: Html = """
    <rect width="{length}" height="{width}" fill="{Color.cream.hex}"/>{extras}
    <g font-family="DejaVu Sans Mono, Menlo, Consolas, monospace" font-size="{font_size}" font-weight="bold" fill="{Color.indigo.hex}">
    {lines}</g>
    """
  Strip { drawing, width }
}

// Breaks lines between words, and inside a word only if it's longer than a line.
fn wrap(text: Str, columns: Int) -> List<Text> {
  var lines = List<Text>(), line = "", used = 0
  for word in text.words() {
    if used > 0 and used + 1 + unicode.display_width(word) <= columns {
      line.add(" ")
      used += 1
    } else if used > 0 {
      lines.push(replace(edit line, ""))
      used = 0
    }

    for char in word.chars {
      if used + unicode.char_width(char) > columns {
        lines.push(replace(edit line, ""))
        used = 0
      }

      line.push_char(char)
      used += unicode.char_width(char)
    }
  }

  lines.push(line)
  lines
}
