type Columns = Int where 2 <= it <= 12

test "lines break between words where they can" {
  expect wrap("it hit Pip → it hit Bartholomew", 10)
    == ["it hit Pip", "→ it hit", "Bartholome", "w"]
}

test "wrapping loses no letter, and no line is too long" (text: Text, columns: Columns) {
  lines = wrap(text, columns)
  expect lines.join("").replace(" ", "") == text.words().list().join("")
  expect lines.all(line => line.char_list().sum(char => unicode.char_width(char)) <= columns)
}

test "the strip grows to hold a long story" {
  label = Label { title: "", seed: 1, story: List.filled_by(500, index => "disaster-{index}") }
  long = bottom(label, 4000)
  expect long.drawing.text().count("disaster-") == 500
  expect long.width > long.drawing.text().count("<text") * story_size
}

test "a title can't break out of the SVG" {
  svg = top(Label { title: "</svg> & tea", seed: 7, story: [] }, 16000).drawing.xml()
  expect svg.contains("&lt;/SVG&gt; &amp; TEA · GUARANTEED REAL ACCIDENTS · SEED 7")
}
