// The plain strips along the cloth's two edges, and the words that are printed on them.
import markup
import unicode
import ./direction
import ./palette { Color }

pub data Label { title: Text, seed: Int, story: List<Text> }

pub data Strip { drawing: Html, width: Int }

const margin = 240
const title_size = 190
const story_size = 125

// The maker's mark, after a test dot of each dye.
pub fn top(label: Label, length: Int) -> Strip {
  var dots = List<Html>(), x = margin
  for dye in [Color.indigo, Color.marigold, Color.crimson] {
    dots.push("<circle cx=\"{x + 80}\" cy=\"{margin + 10}\" r=\"80\" fill=\"{dye.hex}\"/>")
    x += 210
  }

  mark = "{unicode.upper(label.title)} · GUARANTEED REAL ACCIDENTS · SEED {label.seed}"
  strip(mark, title_size, x + 60, length, Html.join(dots))
}

// The chain of disasters. The strip grows as wide as it has to, so that nothing is left out.
pub fn bottom(label: Label, length: Int) -> Strip {
  strip(label.story.join(" "), story_size, margin, length, "")
}

fn strip(text: Str, font_size: Int, left: Int, length: Int, extras: Html) -> Strip {
  // A letter in a monospaced font is a little over three fifths as wide as the font's size.
  columns = (length - left - margin) * 100 / (font_size * 62)
  var wrapped = wrap(text, columns), lines = List<Html>(), y = 50
  direction.isolate_each_line(edit wrapped)
  for line in wrapped {
    y += font_size * 7 / 5
    lines.push("<text x=\"{left}\" y=\"{y}\">{line}</text>\n")
  }

  width = (y + 180).round_up(10)
  drawing: Html = """
    <rect width="{length}" height="{width}" fill="{Color.cream.hex}"/>{extras}
    <g font-family="DejaVu Sans Mono, Menlo, Consolas, monospace" font-size="{font_size}" font-weight="bold" fill="{Color.indigo.hex}">
    {lines}</g>
    """
  Strip { drawing, width }
}

// Breaks lines between words, and inside a word only if it's longer than a line.
fn wrap(text: Str, columns: Int) -> List<Text> {
  var lines = List<Text>(), line = "", used = 0
  for word in text.words() {
    glyphs = glyphs_of(word)
    if used > 0 and used + 1 + glyphs.sum(glyph => glyph.width) <= columns {
      line.add(" ")
      used += 1
    } else if used > 0 {
      lines.push(replace(edit line, ""))
      used = 0
    }

    for glyph in glyphs {
      if used + glyph.width > columns {
        lines.push(replace(edit line, ""))
        used = 0
      }

      line.add(glyph.text)
      used += glyph.width
    }
  }

  lines.push(line)
  lines
}

// Some text that no line breaks inside, and how many letters' room it takes.
data Glyph { text: Str, width: Int }

fn glyphs_of(word: Str) -> List<Glyph> {
  var glyphs = List<Glyph>()
  for cluster in unicode.graphemes(word) {
    if is_emoji(cluster) {
      glyphs.push(Glyph { text: cluster, width: 2 })
    } else {
      // Any other cluster may be broken, since it could be wider than a line.
      for (at, char) in unicode.char_indices(cluster) {
        glyphs.push(Glyph {
          text: cluster[at..at + char.utf8_size()],
          width: unicode.char_width(char),
        })
      }
    }
  }

  glyphs
}

// The first and last code point of each range.
const emoji_ranges: List<Int> = unicode.property_ranges("Emoji") else panic("no such property")

// Unicode lists digits and signs such as © too. Those up to ™ are text, unless they're marked as a
// picture or a keycap.
fn is_emoji(cluster: Str) -> Bool {
  (first, _) = cluster.decode_char(0) else return false
  (first > '™' or cluster.contains("\u{fe0f}") or cluster.contains("\u{20e3}"))
    and emoji_ranges.chunks(2).any(range => range[0] <= Int(first) <= range[1])
}
