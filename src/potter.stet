// Everything that can be wrong with a script, and what the potter has to say about it.
import unicode

// Where something is in the script. Both count from 1, and columns count characters.
pub data Spot { line: Int, column: Int }

pub type Trouble = not_text | unprintable | unclosed_quote

pub data Complaint { spot: Spot, trouble: Trouble }

fn Trouble.advice(self) -> Text {
  match self {
    :not_text => "This isn't UTF-8 text. I fire pots, I don't break codes."
    :unprintable => "There's a control character here, and no dye will print it. Take it out."
    :unclosed_quote => "You opened a quotation and wandered off. Close it on the same line."
  }
}

const gestures: List<Text> = [
  "sighs",
  "puts down her tea",
  "rubs her eyes",
  "stares at the kiln for a while",
  "wipes her hands, slowly",
]

// Quotes the faulty line, points at the fault, and says what to do.
pub fn explain(complaint: Complaint, file_name: Str, source: [u8]) -> Text {
  Spot { line, column } = complaint.spot
  var report = "{file_name}:{line}:{column}: The potter {gestures[line % gestures.size]}.\n"
  if source.utf8_lossy().trim_prefix("\u{feff}").lines().get(line - 1) is some(text) {
    var shown = "", indent = 0
    for at, char in text.char_list() {
      visible = if char == '\t' { ' ' } else if char.is_unsafe_to_print() { '?' } else { char }
      shown.push_char(visible)
      if at < column - 1 { indent += unicode.char_width(visible) }
    }

    report.add("    {shown}\n    {" ".repeat(indent)}^\n")
  }

  report + "\"{complaint.trouble.advice()}\""
}

test "the potter points at the fault, even past tabs and wide letters" {
  complaint = Complaint { spot: Spot { line: 2, column: 4 }, trouble: :unclosed_quote }
  expect explain(complaint, "tea.mugs", "seed 1\r\n\t茶 \"Tea\r\n") == """
    tea.mugs:2:4: The potter rubs her eyes.
         茶 "Tea
            ^
    "You opened a quotation and wandered off. Close it on the same line."
    """
}
