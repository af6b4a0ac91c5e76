import ./potter { Trouble, complaint_from }

const shelved = "shelve Otto\nshelve Pip\n"

fn last_deed(line: Str) -> Deed {
  parse(shelved + line).blocks.last()?.last()?.deed else panic("no orders")
}

fn trouble_with(lines: Str) -> (Int, Trouble)? {
  _ = parse(shelved + lines) catch complaint { return (complaint.spot.line - 2, complaint.trouble) }
  none
}

test "each verb's own example is good" {
  verb = each(Verb.all)
  expect trouble_with(
    if verb == :shelve { verb.example.replace("Otto", "Bess") } else { verb.example }
  ) is none
}

test "sentences become deeds" {
  expect last_deed("shelve Bess") == :shelve("Bess", :mug, :cream)
  expect last_deed("Shelve a hot indigo cup called Bess") == :shelve("Bess", :cup, :indigo)
  expect last_deed("paint Pip with 3 thin crimson leaves, size 40, up 10, turn 50, tilt 30")
    == :paint(
      Coat {
        motif: :leaf,
        thickness: :thin,
        tint: :crimson,
        copies: 3,
        size: 40,
        up: 10,
        turn: 50,
        tilt: 30,
      },
      [:mug(1)],
    )
  expect last_deed("drop a cold spoon in Pip and Otto, up 20")
    == :act(:suffer(:spoon(Aim { up: 20 })), [:mug(1), :mug(0)])
  expect last_deed("roll Pip") == :roll(Pose {}, [:mug(1)])
  expect last_deed("roll MIRRORED it, turn 50")
    == :roll(Pose { turn: 50, is_mirrored: true }, [:it])
  expect last_deed("roll all upturned") == :roll(Pose { is_upturned: true }, [:all])
  expect parse(shelved + "seed 12; title \"Tea\"")
    is Script { title: some("Tea"), seed: some(12), .. }
}

test "with no mug named, trouble finds the first, and dye finds them all" {
  expect last_deed("open the window") == :act(:suffer(:window), [:mug(0)])
  expect last_deed("rub indigo into the cracks") == :act(:rub(:indigo), [:all])
}

test "each fault is found on its line" {
  expect trouble_with("tap\nsnezee") == (2, :unknown_verb("snezee", "sneeze"))
  expect trouble_with("tap Bess\nshelve Bess") == (1, :unknown("Bess", none))
  expect trouble_with("paint Otto") == (1, :missing("a pattern", :paint))
  expect trouble_with("paint spots") == (1, :missing("a mug", :paint))
  expect trouble_with("paint Otto with 51 spots") == (1, :bad_number("51", 1, 50))
  expect trouble_with("paint Otto with waves, tilt 5") == (1, :tilted_wave)
  expect trouble_with("rub clear") == (1, :missing("a color of dye", :rub))
  expect trouble_with(each("roll", "when Otto cracks \{ roll }")) == (1, :missing("a mug", :roll))
  expect trouble_with("drop Otto") == (1, :missing("a spoon", :drop))
  expect trouble_with("shelve") == (1, :missing("a name", :shelve))
  expect trouble_with("shelve a cup") == (1, :reserved_name("cup", :shelve))
  expect trouble_with(each("shelve 7up", "shelve \"\"")) == (1, :bad_name)
  expect trouble_with("shelve {"o".repeat(41)}") == (1, :long_name)
  expect trouble_with(List.filled_by(120, at => "shelve M{at}\n").join("")) == (99, :too_many_mugs)
  expect trouble_with("shelve OTTO") == (1, :name_taken("OTTO"))
  expect trouble_with("seed 1\nseed 2") == (2, :set_twice(:seed))
  expect trouble_with("title Market Day") == (1, :missing("one title, in straight quotes", :title))
  expect parse(each("", "open the window\nshelve Otto")) fails Complaint {
    trouble: :empty_shelf,
    ..,
  }
}

test "each fault in a roll is found, and its words can't be names" {
  expect trouble_with("roll mirrored") == (1, :missing("a mug", :roll))
  expect trouble_with("roll Otto, turn 101") == (1, :bad_number("101", 0, 100))
  expect trouble_with("roll Otto, tilt 5") == (1, :out_of_place("tilt", :roll))
  expect trouble_with("roll Otto mirored") == (1, :unknown("mirored", "mirrored"))
  expect trouble_with("roll Otto upturned upturned") == (1, :said_twice("the word 'upturned'"))
  expect trouble_with("paint Otto with fans, mirrored") == (1, :out_of_place("mirrored", :paint))
  word = each("Roll", "mirrored", "upturned")
  expect trouble_with("shelve {word}") == (1, :reserved_name(word, :shelve))
}

test "each fault in a block is found on its line" {
  expect trouble_with(each("repeat 2\ntap", "repeat 2")) == (1, :no_block(:repeat))
  expect trouble_with("repeat \{ tap }") == (1, :missing("a number", :repeat))
  expect trouble_with("tap\nrepeat 2 \{\ntap") == (2, :unclosed_block)
  expect trouble_with(each("tap }", "tap \{")) == (1, :stray_brace)
  expect trouble_with("repeat 2 \{\nshelve Bess }") == (2, :not_at_top(:shelve))
  expect trouble_with("mishap echo \{ repeat 2 \{\necho } }") == (2, :causes_itself("echo"))
  expect trouble_with("mishap oops \{}\nmishap OOPS \{}") == (2, :name_taken("OOPS"))
  expect trouble_with("mishap oops \{}\nops") == (2, :unknown_verb("ops", "oops"))
  expect parse("mishap oops \{ tap }\noops") fails Complaint {
    trouble: :empty_shelf,
    spot: Spot { line: 2, .. },
  }
}

test "the potter's advice fits the fault" {
  (line, advice) = each(
    ("title \"A\"; title \"B\"", "This cloth has a title already."),
    ("paint Otto with thick thin spots", "You've given me a thickness already."),
    ("paint Otto with waves, tilt 5", "Tilt a wave and it won't meet itself"),
    ("drop a spoon, turn 101", "'101'. I see. I need a whole number here, from 0 to 100."),
    ("seed -1", "'-1'. I see. I need a whole number here, from 0 to 9223372036854775807."),
    ("shelve a cup", "I need 'cup' for my work. It goes like this: shelve"),
    ("shelve 7up", "A name is one word"),
    ("when Otto cracks", "That goes between braces. It goes like this: when"),
    ("mishap oops \{}; oops indigo", "with 'indigo' here? Just tell me which mugs."),
  )
  source = shelved + line
  complaint = complaint_from(() => parse(source))
  explanation = potter.explain(complaint, "x", source).lines().map(part => "{part}")
  expect explanation[0].starts_with("x:3:") and explanation[1] == "    {line}"
  expect explanation[3].contains(advice)
}

test "a script is read and explained alike, whatever ends its lines" {
  line_break = each("\r\n", "\r", "\u{85}", "\u{2028}", "\u{2029}")
  source = "# Tea\n\n{shelved}{each(Verb.all).example.replace("called Otto", "Bess")}  # So.\n"
  expect parse(source.replace("\n", line_break)) == parse(source)

  faulty = (source + "tap Oto\ntap\n").replace("\n", line_break)
  complaint = complaint_from(() => parse(faulty))
  explanation = potter.explain(complaint, "x", faulty)
  expect explanation.starts_with("x:6:5:") and explanation.contains("\n    tap Oto\n        ^\n")
}

test "a filler can come between a setting and its number" {
  expect trouble_with("paint Otto with leaves, with a size of 40, and tilt by 30") is none
}

test "a filler changes nothing, anywhere between a verb and its last word" {
  fillers = "a an and at by called cold dye glaze hot in into of on the times with ,".words().list()
  sentence = each(Verb.all).example.replace("called Otto", "Bess").replace("Market Day", "Tea")
  (heading, block) = sentence.cut('{')
  parts = heading.words().list()
  braces = if block is some(rest) { "\{{rest}" } else { "" }
  for at in 1..parts.size {
    for filler in fillers {
      (before, after) = (parts[..at].join(" "), "{parts[at..].join(" ")} {braces}")
      blank = " ".repeat(filler.size)  // This keeps what follows in the same columns.
      expect parse("{shelved}{before} {filler} {after}")
        == parse("{shelved}{before} {blank} {after}")
    }
  }
}

test "the potter gives a range that the refused number is really outside" {
  source = shelved + each("seed", "repeat", "paint it with spots, size") + " 18446744073709551615"
  complaint = complaint_from(() => parse(source))
  :bad_number(_, low, high) = complaint.trouble else panic("it was refused for something else")
  expect potter.explain(complaint, "x", source).contains("from {low} to {high}.")
}

test "a name may have 40 characters, however many bytes they take or fold into" {
  (opening, closing) = each(("shelve a cup called ", ""), ("mishap ", " \{ tap }"))
  letter = each("o", "É", "ß", "茶", "𐐀")
  expect trouble_with(opening + letter.repeat(40) + closing) is none
  expect parse(shelved + opening + letter.repeat(each(41, 20_000)) + closing) fails Complaint {
    spot: Spot { line: 3, .. },
    ..,
  }
}

// Scraps of a title, some of which would mean something else outside its quotes.
table Scrap | text: Str {
  filler    | "The "
  word      | "Tea "
  number    | "5"
  comma     | ","
  comment   | "#"
  opening   | "“"
  closing   | "”"
  single    | "'"
}

test "a title is kept whole if it's in straight quotes, and is otherwise refused" (
  scraps: List<Scrap>,
) {
  title = scraps.map(scrap => scrap.text).join("")
  expect parse("{shelved}title \"{title}\"").title == title

  source = "{shelved}title {each(title, "“{title}”", "\"{title}”", "“{title}\"")}"
  complaint = complaint_from(() => parse(source))
  expect complaint.spot.line == 3
  expect potter.explain(complaint, "x", source).contains("straight quotes")
}
