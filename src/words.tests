fn texts(source: Str) -> List<Text> {
  split(source).map(sentence => sentence.map(word => word.text).join("|"))
}

test "sentences end at lines, semicolons and braces" {
  expect texts("tap Otto, Pip\r\n\n  # a comment\nrepeat 2\{tap; rub indigo} # more")
    == ["tap|Otto|Pip", "repeat|2", "\{", "tap", "rub|indigo", "}"]
  expect texts("\u{feff}title \"No. #1; \{tea}\"") == ["title|No. #1; \{tea}"]
  expect texts("").is_empty()
}

test "a word knows where it is, and is compared without its case" {
  expect split("\n  tap ZOË")[0][1]
    == Word { text: "ZOË", key: "zoë", spot: Spot { line: 2, column: 7 } }
}

test "what can't be read or printed is refused" {
  expect split(['\n', 0xff]) fails Complaint {
    spot: Spot { line: 2, column: 1 },
    trouble: :not_text,
  }

  expect split("title \"Tea") fails Complaint { trouble: :unclosed_quote, .. }
  expect split(each("title \"a\u{7}\"", "tap a\u{0}", "title \"\u{ffff}\"")) fails Complaint {
    trouble: :unprintable,
    ..,
  }
}

test "a script can't hold the marks that keep a name's direction" {
  mark = each('\u{2066}', '\u{2067}', '\u{2068}', '\u{2069}', '\u{202e}', '\u{200f}')
  expect split("shelve a{mark}") fails Complaint { trouble: :unprintable, .. }
}

test "any bytes are split or explained" (source: List<u8>) {
  _ = split(source) catch complaint {
    expect potter.explain(complaint, "x", source).contains("^")
    return
  }
}

test "a comment ends at a carriage return" {
  expect texts("shelve Otto # hot\rtap Otto\r") == ["shelve|Otto", "tap|Otto"]
}
