// Reads what follows a verb. Those words can come in any order, since each says what it is.
import ./glaze { Thickness }
import ./motif { Motif }
import ./palette { Color }
import ./shelf { Place, Vessel }
import ./vocabulary { Meaning, Verb, meanings }
import ./words { Word }

pub type Target = mug(Place) | it | all

// The sorts of detail that a verb can ask for.
pub table Kind | label: Str {
  mugs         | "a mug"
  color        | "a color"
  thickness    | "a thickness"
  motif        | "a pattern"
  vessel       | "a kind of mug"
  number       | "a number"
  size         | "a size"
  up           | "a height"
  turn         | "a turn"
  tilt         | "a tilt"
  window       | "the window"
  spoon        | "a spoon"
  cracks       | "the word 'cracks'"
  mirrored     | "the word 'mirrored'"
  upturned     | "the word 'upturned'"
}

pub data Details {
  // The word that gave each detail. For a setting, that's its number.
  given: Map<Kind, Word> = Map(),
  targets: List<Target> = [],
  color: Color? = none,
  thickness: Thickness? = none,
  motif: Motif? = none,
  vessel: Vessel? = none,
}

// A mug's place, and its name as the script first spelled it.
pub data Named { place: Place, name: Text }

pub fn is_filler(word: Word) -> Bool { meanings.get(word.key) is some(:filler) }

pub fn read(phrase: [Word], verb: Verb?, allowed: [Kind], mugs: Map<Text, Named>) -> Details {
  words = phrase.filter(word => not is_filler(word))
  var details = Details {}, at = 0
  while at < words.size {
    word = words[at]
    at += 1
    if not is_known(word, mugs) {
      fail word.complaint(:unknown(word.text, guess(word, allowed, mugs)))
    }

    kind = details.note(word, mugs) else fail word.complaint(:out_of_place(word.text, verb))
    if not allowed.has(kind) { fail word.complaint(:out_of_place(word.text, verb)) }
    if kind != :mugs and details.given.has(kind) { fail word.complaint(:said_twice(kind.label)) }
    if meanings.get(word.key) is some(:setting(setting)) {
      details.given[kind] = words.get(at) else fail word.complaint(:no_number(setting))
      at += 1
    } else {
      details.given[kind] = word
    }
  }

  details
}

fn is_number(word: Word) -> Bool { word.key.get(0) is some('0'..='9' | '-' | '+' | '.') }

fn is_known(word: Word, mugs: Map<Text, Named>) -> Bool {
  word.is_quoted() or is_number(word) or meanings.has(word.key) or mugs.has(word.key)
}

// Takes in what the word says, and returns what sort of detail that was, if it was one.
fn Details.note(edit self, word: Word, mugs: Map<Text, Named>) -> Kind? {
  if is_number(word) { return :number }
  if mugs.get(word.key) is some(mug) {
    @targets.push(:mug(mug.place))
    return :mugs
  }

  meaning = try meanings.get(word.key)
  match meaning {
    :color(color) => @color = color
    :thickness(thickness) => @thickness = thickness
    :motif(motif) => @motif = motif
    :vessel(vessel) => @vessel = vessel
    :it => @targets.push(:it)
    :all => @targets.push(:all)
    :clear | :setting(_) | :prop(_) | :flip(_) | :verb(_) | :filler => {}
  }

  kind_of(meaning)
}

table kind_of(meaning: Meaning) -> Kind? {
  :color(_) or :clear => :color
  :thickness(_)       => :thickness
  :motif(_)           => :motif
  :vessel(_)          => :vessel
  :it or :all         => :mugs
  :setting(:size)     => :size
  :setting(:up)       => :up
  :setting(:turn)     => :turn
  :setting(:tilt)     => :tilt
  :prop(:window)      => :window
  :prop(:spoon)       => :spoon
  :prop(:cracks)      => :cracks
  :flip(:mirrored)    => :mirrored
  :flip(:upturned)    => :upturned
  :verb(_) or :filler => none
}

fn guess(word: Word, allowed: [Kind], mugs: Map<Text, Named>) -> Text? {
  var candidates = List<Text>()
  if allowed.has(:mugs) { candidates = mugs.map((_, mug) => mug.name) }
  for text, meaning in meanings {
    if kind_of(meaning) is some(kind) and allowed.has(kind) { candidates.push(text) }
  }

  vocabulary.closest(word.text, candidates)
}

// The number that was given for this detail, if any. It may end in a percent sign.
pub fn Details.number(self, kind: Kind, low: Int, high: Int) -> Int? {
  claim if succeeds {
    if result is some(number) { low <= number <= high }
  }

  claim if succeeds { (result is not none) == @given.has(kind) }

  word = try @given.get(kind)
  if word.key.trim_suffix("%").to_int() is some(number) and low <= number <= high { return number }
  fail word.complaint(:bad_number(word.text, low, high))
}
