// Splits a script into sentences of words.
import unicode
import ./potter { Complaint, Spot, Trouble }

// `key` is the word with its case folded, for comparing. A quotation's key is empty, so that it's
// never taken for a word of the language.
pub data Word { text: Text, key: Text, spot: Spot }

pub fn Word.is_quoted(self) -> Bool { @key.is_empty() }

pub fn Word.complaint(self, trouble: Trouble) -> Complaint { Complaint { spot: @spot, trouble } }

// A sentence ends at a line break, a semicolon or a brace. Each brace is a sentence by itself.
pub type Sentence = List<Word> where it.size > 0

// The script with LF for every kind of line break, and without a byte-order mark.
pub fn tidied(source: [u8]) -> List<u8> {
  var bytes = (source.strip_prefix("\u{feff}") else source).replace("\r\n", "\n")
  for line_break in ["\r", "\u{85}", "\u{2028}", "\u{2029}"] {
    bytes = bytes.replace(line_break, "\n")
  }

  bytes
}

pub fn split(source: [u8]) -> List<Sentence> {
  var sentences = List<Sentence>()
  for index, bytes in tidied(source).split('\n').list() {
    line = index + 1
    text = bytes.utf8() else fail Complaint { spot: Spot { line, column: 1 }, trouble: :not_text }
    split_line(text.char_list(), line, edit sentences)
  }

  sentences
}

fn split_line(chars: [Char], line: Int, edit sentences: List<Sentence>) {
  var words = List<Word>(), at = 0
  while at < chars.size and chars[at] != '#' {
    spot = Spot { line, column: at + 1 }
    char = chars[at]
    if char is ';' | '{' | '}' {
      end_sentence(edit words, edit sentences)
      if char != ';' {
        sentences.push([Word { text: "{char}", key: "{char}", spot }])
      }

      at += 1
    } else if char == '"' {
      size = chars[at + 1..].find('"') else fail Complaint { spot, trouble: :unclosed_quote }
      words.push(Word { text: printable(chars, at + 1, size, line), key: "", spot })
      at += size + 2
    } else if ends_word(char) {
      at += 1
    } else {
      size = chars[at..].find_where(next => ends_word(next)) else (chars.size - at)
      text = printable(chars, at, size, line)
      words.push(Word { key: unicode.fold_full(unicode.nfc(text)), text, spot })
      at += size
    }
  }

  end_sentence(edit words, edit sentences)
}

fn end_sentence(edit words: List<Word>, edit sentences: List<Sentence>) {
  if not words.is_empty() { sentences.push(replace(edit words, [])) }
}

fn ends_word(char: Char) -> Bool { char.is_space() or char is ',' | ';' | '{' | '}' | '"' | '#' }

// Names and titles end up in the SVG, which can't hold control characters, U+FFFE or U+FFFF.
fn printable(chars: [Char], start: Int, size: Int, line: Int) -> Text {
  var text = ""
  for at in start..start + size {
    if chars[at].is_unsafe_to_print() or Int(chars[at]) is 0xfffe | 0xffff {
      fail Complaint { spot: Spot { line, column: at + 1 }, trouble: :unprintable }
    }

    text.push_char(chars[at])
  }

  text
}
