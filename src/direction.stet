// Keeps a name that's written from right to left in its own place, among words that aren't.
//
// A viewer would turn round everything between two such names, and any sign or number beside one.
// So the name goes between Unicode's isolates, which take no room. A script can't contain those.

const opens_rightward = '\u{2066}'
const opens_leftward = '\u{2067}'
const closes = '\u{2069}'

// A name reads in the direction of its first letter. Most names need no marks.
pub fn isolated(name: Str) -> Text {
  chars = name.char_list()
  if not chars.any(runs_leftward) { return name }
  "{if runs_leftward(chars[0]) { opens_leftward } else { opens_rightward }}{name}{closes}"
}

// Unicode keeps these blocks for the alphabets that are written from right to left.
fn runs_leftward(char: Char) -> Bool {
  Int(char) is 0x590..=0x8ff | 0xfb1d..=0xfdff | 0xfe70..=0xfefc | 0x10800..=0x10fff
    | 0x1e800..=0x1efff
}

// A viewer reads each line by itself, so a name that's broken has to be opened again on the next.
pub fn isolate_each_line(edit lines: [Text]) {
  var open: Char? = none
  for edit line in lines {
    if open is some(mark) { line.insert(0, "{mark}") }
    for char in line.chars {
      if char == opens_leftward or char == opens_rightward { open = char }
      if char == closes { open = none }
    }

    if open is not none { line.push_char(closes) }
  }
}

test isolated {
  "Zoë"    => "Zoë"
  "茶"     => "茶"
  "שרה!"   => "\u{2067}שרה!\u{2069}"
  "Bo-عمر" => "\u{2066}Bo-عمر\u{2069}"
}

test "a name that's broken keeps its direction on every line" {
  var lines: List<Text> = ["for \u{2067}ש", "Bo", "!\u{2069}, Pip", "and Dot"]
  isolate_each_line(edit lines)
  expect lines
    == ["for \u{2067}ש\u{2069}", "\u{2067}Bo\u{2069}", "\u{2067}!\u{2069}, Pip", "and Dot"]
}
