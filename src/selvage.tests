type Columns = Int where 2 <= it <= 12

test "lines break between words where they can" {
  expect wrap("it hit Pip → it hit Bartholomew", 10)
    == ["it hit Pip", "→ it hit", "Bartholome", "w"]
}

test "wrapping loses no letter, and no line is too long" (text: Text, columns: Columns) {
  lines = wrap(text, columns)
  expect lines.join("").replace(" ", "") == text.words().list().join("")
  expect lines.all(
    line => line.words().list().sum(word => unicode.display_width(word) + 1) - 1 <= columns
  )
}

// Something that no line may break inside, and how many letters' room it takes.
table Sign | text: Str                            | room: Int {
  letter   | "o"                                  | 1
  wide     | "茶"                                 | 2
  digit    | "7"                                  | 1
  rights   | "©"                                  | 1
  teacup   | "\u{1f375}"                          | 2
  pepper   | "\u{1f336}"                          | 2
  heart    | "\u{2764}\u{fe0f}"                   | 2
  keycap   | "7\u{fe0f}\u{20e3}"                  | 2
  old_key  | "7\u{20e3}"                          | 2
  flag     | "\u{1f1ec}\u{1f1ed}"                 | 2
  thumb    | "\u{1f44d}\u{1f3fd}"                 | 2
  family   | "\u{1f468}\u{200d}\u{1f469}\u{200d}\u{1f467}" | 2
  rainbow  | "\u{1f3f3}\u{fe0f}\u{200d}\u{1f308}" | 2
}

test "an emoji takes the room of two letters, and is never broken" (
  word: List<Sign>,
  columns: Columns,
) {
  // The word starts on the first line just if all of it fits there.
  var lines: List<Text> = ["a "], room = columns - 2
  if word.is_empty() or word.sum(sign => sign.room) > room { (lines[0], room) = ("a", 0) }
  for sign in word {
    if sign.room > room {
      lines.push("")
      room = columns
    }

    lines[lines.size - 1].add(sign.text)
    room -= sign.room
  }

  expect wrap("a " + word.map(sign => sign.text).join(""), columns) == lines
}

test "the strip grows to hold a long story" {
  label = Label { title: "", seed: 1, story: List.filled_by(500, index => "disaster-{index}") }
  long = bottom(label, 4000)
  expect long.drawing.text().count("disaster-") == 500
  expect long.width > long.drawing.text().count("<text") * story_size
}

test "a title can't break out of the SVG" {
  svg = top(Label { title: "</svg> & tea", seed: 7, story: [] }, 16000).drawing.xml()
  expect svg.contains("&lt;/SVG&gt; &amp; TEA · GUARANTEED REAL ACCIDENTS · SEED 7")
}
