// The words of the language.
import unicode
import ./glaze { Thickness }
import ./motif { Motif }
import ./palette { Color }
import ./shelf { Vessel }

// The first word of a sentence. The potter quotes the example when a sentence goes wrong.
pub table Verb | example: Str {
  title        | "title \"Market Day\""
  seed         | "seed 7"
  shelve       | "shelve a crimson tankard called Otto"
  paint        | "paint Otto with 3 thick marigold spots, size 60"
  muffle       | "muffle Otto"
  open         | "open the window"
  drop         | "drop a cold spoon in Otto"
  tap          | "tap Otto"
  sneeze       | "sneeze at Otto"
  rub          | "rub indigo into Otto"
  mishap       | "mishap fright \{ tap it; sneeze }"
  repeat       | "repeat 3 times \{ tap Otto }"
  when         | "when Otto cracks \{ sneeze }"
  roll         | "roll Otto, turn 50, mirrored"
}

// A word that's followed by a number.
pub type Setting = size | up | turn | tilt

pub type Prop = window | spoon | cracks

pub type Flip = mirrored | upturned

pub type Meaning =
  | verb(Verb)
  | color(Color)
  | clear
  | thickness(Thickness)
  | motif(Motif)
  | vessel(Vessel)
  | setting(Setting)
  | prop(Prop)
  | flip(Flip)
  | it
  | all
  | filler  // It's only there to make the sentence read well.

const fillers: List<Text> = [
  "a", "an", "and", "at", "by", "called", "cold", "dye", "glaze", "hot", "in", "into", "of", "on",
  "the", "times", "with",
]

fn list_words() -> Map<Text, Meaning> {
  var words = Map<Text, Meaning>()
  for verb in Verb.all { words[verb.name] = :verb(verb) }
  for color in Color.all { words[color.name] = :color(color) }
  for thickness in Thickness.all { words[thickness.name] = :thickness(thickness) }
  for vessel in Vessel.all { words[vessel.name] = :vessel(vessel) }
  for setting in Setting.all { words[setting.name] = :setting(setting) }
  for prop in Prop.all { words[prop.name] = :prop(prop) }
  for flip in Flip.all { words[flip.name] = :flip(flip) }
  for filler in fillers { words[filler] = :filler }
  for motif in Motif.all {
    words[motif.name] = :motif(motif)
    words[motif.plural] = :motif(motif)
  }

  words["clear"] = :clear
  words["it"] = :it
  words["all"] = :all
  words
}

pub const meanings: Map<Text, Meaning> = list_words()

// The candidate that was probably meant, if one is close enough.
pub fn closest(typed: Str, candidates: [Text]) -> Text? {
  // A word that's too long to be any of them isn't compared, since that could take minutes.
  size = letters(typed).size
  if candidates.all(meant => size > letters(meant).size + slips_allowed(meant)) { return none }

  best = try candidates.min_by(candidate => edits(typed, candidate))
  if edits(typed, best) <= slips_allowed(best) { best } else { none }
}

fn letters(word: Str) -> List<Char> { unicode.fold_full(word).char_list() }

fn slips_allowed(meant: Str) -> Int { max(meant.char_count() / 3, 1) }

// How many letters have to be added, dropped, changed or swapped to turn one word into the other.
fn edits(typed: Str, meant: Str) -> Int {
  (from, to) = (letters(typed), letters(meant))
  var earlier = List<Int>(), previous = List.filled_by(to.size + 1, count => Int(count))
  for i, letter in from {
    invariant previous.size == to.size + 1 and (i == 0 or earlier.size == to.size + 1)
    invariant every count in previous { count <= i + to.size }
    invariant every count in earlier { count <= i + to.size }

    var row: List<Int> = [i + 1]
    for j, other in to {
      var best =
        min(min(row[j], previous[j + 1]) + 1, previous[j] + (if letter == other { 0 } else { 1 }))
      if i > 0 and j > 0 and letter == to[j - 1] and from[i - 1] == other {
        best = min(best, earlier[j - 1] + 1)
      }

      row.push(best)
    }

    earlier = replace(edit previous, row)
  }

  previous[to.size]
}

test "a slip of the pen is recognized, and a different word isn't" {
  expect closest("marygold", meanings.keys()) == "marigold"
  expect closest("sprials", meanings.keys()) == "spirals"
  expect closest("oto", ["Pip", "Otto"]) == "Otto"
  expect closest("purple", meanings.keys()) is none
  expect closest("otto", []) is none
}

test "a word is recognized with as many extra letters as slips are allowed" {
  expect closest("marigolddd", ["cup", "marigold"]) == "marigold"
  expect closest("marigoldddd", ["cup", "marigold"]) is none
  expect closest("strausss", ["Strauß"]) == "Strauß"
}

test "a capital isn't counted as a slip, in any alphabet" {
  expect closest("émil", ["Émile"]) == "Émile"
  expect closest("ОЛЬГ", ["Ольга"]) == "Ольга"
}
