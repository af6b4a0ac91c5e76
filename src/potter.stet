// Everything that can be wrong with a script, and what the potter has to say about it.
import unicode
import ./limits { max_bands, max_coats, max_mugs, max_name_chars, max_steps }
import ./motif { Motif }
import ./palette { Color }
import ./vocabulary { Setting, Verb }
import ./words

// Where something is in the script. Both count from 1, and columns count characters.
pub data Spot { line: Int, column: Int } where line >= 1 and column >= 1

pub type Trouble =
  | not_text
  | unprintable
  | unclosed_quote
  | unknown(word: Text, guess: Text?)
  | out_of_place(word: Text, verb: Verb?)
  | said_twice(detail: Text)
  | no_number(Setting)
  | bad_number(word: Text, low: Int, high: Int)
  | unknown_verb(word: Text, guess: Text?)
  | missing(what: Text, verb: Verb)
  | set_twice(Verb)
  | tilted_wave
  | reserved_name(word: Text, verb: Verb)
  | bad_name
  | name_taken(word: Text)
  | empty_shelf
  | no_block(Verb)
  | stray_brace
  | unclosed_block
  | not_at_top(Verb)
  | causes_itself(name: Text)
  | too_many_mugs
  | long_name
  | too_many_coats(name: Text)
  | too_many_bands
  | too_many_steps

pub data Complaint { spot: Spot, trouble: Trouble }

fn Trouble.advice(self) -> Text {
  match self {
    :not_text => "This isn't UTF-8 text. I fire pots, I don't break codes."
    :unprintable => "There's a control character here, and no dye will print it. Take it out."
    :unclosed_quote => "You opened a quotation and wandered off. Close it on the same line. "
      + "A title needs straight quotes at both ends."
    :unknown(word, some(guess)) => "I've looked everywhere for '{word}'. Did you mean '{guess}'?"
    :unknown(word, none) => "'{word}' is no mug that you've shelved, and no word of mine. "
      + "I stock {listed(Color.all.map(color => color.name))}, "
      + "and I paint {listed(Motif.all.map(motif => motif.plural))}."
    :out_of_place(word, verb) => "And what am I to do with '{word}' here? {hint(verb)}"
    :said_twice(detail) => "You've given me {detail} already. One to a sentence is plenty."
    :no_number(setting) =>
      "Go on. After '{setting.name}' comes a number, as in '{setting.name} 50'."
    :bad_number(word, low, high) =>
      "'{word}'. I see. I need a whole number here, from {low} to {high}."
    :unknown_verb(word, some(guess)) =>
      "Forty years at the wheel, and nobody has asked me to '{word}'. Did you mean '{guess}'?"
    :unknown_verb(word, none) => "Forty years at the wheel, and nobody has asked me to '{word}'. "
      + "I answer to {listed(Verb.all.map(verb => verb.name))}."
    :missing(what, verb) => "I can't read minds. I need {what}. {hint(verb)}"
    :set_twice(verb) => "This cloth has a {verb.name} already. Pick one, and cross out the other."
    :tilted_wave =>
      "Tilt a wave and it won't meet itself round the back. I tried, once. Leave it level."
    :reserved_name(word, verb) =>
      "The last word here has to be a name, and I need '{word}' for my work. {hint(verb)}"
    :bad_name => "A name is one word, with no quotes, that starts with a letter. Mine is."
    :name_taken(word) => "We have a {word} already, and one is trouble enough. Pick another name."
    :empty_shelf =>
      "The shelf is empty. Restful, but it makes no cloth. First, {Verb.shelve.example}"
    :no_block(verb) => "And then what? That goes between braces. {hint(verb)}"
    :stray_brace => "This brace belongs to nothing. I have a drawer full of lids like it."
    :unclosed_block =>
      "This was opened and never closed, like every door in this studio. It needs a }."
    :not_at_top(verb) => "Not in the middle of an accident. Move '{verb.name}' outside the braces."
    :causes_itself(name) =>
      "If {name} causes {name}, it never ends, and I would like to go home. Use 'repeat'."
    :too_many_mugs => "The shelf holds {max_mugs} mugs, and I put it up myself. This one stays off."
    :long_name => "A name gets {max_name_chars} characters at most. I have to paint it on the foot."
    :too_many_coats(name) =>
      "{name} has {max_coats} coats already, and that's all a mug can take. It's a doorstop now."
    :too_many_bands => "The repeat has {max_bands} bands already, and that's the whole table. I won't print the floor."
    :too_many_steps => "I stop at {max_steps.with_commas()} steps, and this is where I ran out. "
      + "Ask for less, and we can both go home."
  }
}

fn listed(names: [Str]) -> Text {
  "{names[..names.size - 1].join(", ")} and {names[names.size - 1]}"
}

// There's no verb in a sentence that starts with the name of a mishap.
fn hint(verb: Verb?) -> Text {
  if verb is some(known) {
    "It goes like this: {known.example}"
  } else {
    "Just tell me which mugs."
  }
}

const gestures: List<Text> = [
  "sighs",
  "puts down her tea",
  "rubs her eyes",
  "stares at the kiln for a while",
  "wipes her hands, slowly",
]

// Quotes the faulty line, points at the fault, and says what to do.
pub fn explain(complaint: Complaint, file_name: Str, source: [u8]) -> Text {
  claim never panics

  Spot { line, column } = complaint.spot
  var report = "{file_name}:{line}:{column}: The potter {gestures[line % gestures.size]}.\n"
  if words.tidied(source).utf8_lossy().lines().get(line - 1) is some(text) {
    var shown = "", before = ""
    for at, char in text.char_list() {
      visible = if char == '\t' { ' ' } else if char.is_unsafe_to_print() { '?' } else { char }
      shown.push_char(visible)
      if at < column - 1 { before.push_char(visible) }
    }

    report.add("    {shown}\n    {" ".repeat(unicode.display_width(before))}^\n")
  }

  report + "\"{complaint.trouble.advice()}\""
}

test "the potter points at the fault, even past tabs and wide letters" {
  complaint = Complaint { spot: Spot { line: 2, column: 4 }, trouble: :unclosed_quote }
  expect explain(complaint, "tea.mugs", "seed 1\r\n\t茶 \"Tea\r\n") == """
    tea.mugs:2:4: The potter rubs her eyes.
         茶 "Tea
            ^
    "You opened a quotation and wandered off. Close it on the same line. A title needs straight quotes at both ends."
    """
}

test "the potter takes an emoji for two letters, however many code points it has" {
  emoji = each("\u{2764}\u{fe0f}", "\u{1f44d}\u{1f3fd}")
  complaint = Complaint { spot: Spot { line: 1, column: 4 }, trouble: :stray_brace }
  expect explain(complaint, "x", "{emoji} }").contains("\n       ^\n")
}
