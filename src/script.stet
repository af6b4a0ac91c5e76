// Reads a script. Every fault is found here, so a script that's been read can always be performed.
import unicode
import ./details { Details, Kind, Named, Target }
import ./glaze { Coat }
import ./mug { Aim }
import ./palette { Color }
import ./potter { Complaint, Spot }
import ./shelf { Mishap, Vessel }
import ./vocabulary { Verb, meanings }
import ./words { Sentence, Word }

pub type Seed = Int where it >= 0

pub type Action = paint(Coat) | muffle | rub(Color) | suffer(Mishap)

pub type Step = shelve(name: Text, vessel: Vessel, clay: Color) | act(Action, List<Target>)

pub data Script { title: Text? = none, seed: Seed? = none, steps: List<Step> = [] }

type Parser { script: Script = Script {}, mugs: Map<Text, Named> = Map() }

pub fn parse(source: [u8]) -> Script {
  var parser = Parser {}
  for sentence in words.split(source) { parser.read(sentence) }
  if parser.mugs.is_empty() {
    fail Complaint { spot: Spot { line: 1, column: 1 }, trouble: :empty_shelf }
  }

  parser.script
}

fn Parser.read(edit self, sentence: Sentence) {
  first = sentence[0]
  verb = Verb.from_name(first.key) else {
    guess = vocabulary.closest(first.text, Verb.all.map(known => known.name))
    fail first.complaint(:unknown_verb(first.text, guess))
  }

  match verb {
    :title => {
      [_, title] = sentence[..] else fail first.complaint(:missing("one title, in quotes", verb))
      if @script.title is not none { fail first.complaint(:set_twice(verb)) }
      @script.title = title.text
    }
    :seed => {
      seed = @details(sentence, verb, [:number]).number(:number, 0, Int.max_value())
      if seed is none { fail first.complaint(:missing("a number", verb)) }
      if @script.seed is not none { fail first.complaint(:set_twice(verb)) }
      @script.seed = seed
    }
    :shelve => @shelve(sentence)
    :paint => {
      given = @details(sentence, verb, coat_details, needed: [:mugs, :motif])
      @act(first, :paint(coat_from(given)), given)
    }
    :muffle => @act(first, :muffle, @details(sentence, verb, [:mugs], needed: [:mugs]))
    :open =>
      @act(first, :suffer(:window), @details(sentence, verb, [:mugs, :window], needed: [:window]))
    :drop => {
      given = @details(sentence, verb, [:mugs, :spoon, :up, :turn], needed: [:spoon])
      aim = Aim { up: given.number(:up, 0, 100) else 50, turn: given.number(:turn, 0, 100) else 0 }
      @act(first, :suffer(:spoon(aim)), given)
    }
    :tap => @act(first, :suffer(:tap), @details(sentence, verb, [:mugs]))
    :sneeze => @act(first, :suffer(:sneeze), @details(sentence, verb, [:mugs]))
    :rub => {
      given = @details(sentence, verb, [:mugs, :color, :cracks])
      dye = given.color else fail first.complaint(:missing("a color of dye", verb))
      @act(first, :rub(dye), given)
    }
  }
}

fn Parser.details(
  self,
  sentence: [Word],
  verb: Verb,
  allowed: [Kind],
  needed: [Kind] = [],
) -> Details {
  given = details.read(sentence[1..], verb, allowed, @mugs)
  for kind in needed {
    if not given.given.has(kind) { fail sentence[0].complaint(:missing(kind.label, verb)) }
  }

  given
}

const coat_details: List<Kind> = [
  :mugs,
  :motif,
  :thickness,
  :color,
  :number,
  :size,
  :up,
  :turn,
  :tilt,
]

fn coat_from(given: Details) -> Coat {
  plain = Coat { motif: given.motif else panic("a pattern is one of the needed details") }
  if plain.motif == :wave and given.given.get(:tilt) is some(word) {
    fail word.complaint(:tilted_wave)
  }

  Coat {
    motif: plain.motif,
    thickness: given.thickness else plain.thickness,
    tint: given.color,
    copies: given.number(:number, 1, 50) else plain.copies,
    size: given.number(:size, 1, 200) else plain.size,
    up: given.number(:up, 0, 100) else plain.up,
    turn: given.number(:turn, 0, 100) else plain.turn,
    tilt: given.number(:tilt, 0, 360) else plain.tilt,
  }
}

fn Parser.shelve(edit self, sentence: Sentence) {
  name = @new_name(sentence, :shelve)
  given = @details(sentence[..sentence.size - 1], :shelve, [:color, :vessel])
  @mugs[name.key] = Named { place: @mugs.size, name: name.text }
  @script.steps.push(:shelve(name.text, given.vessel else :mug, given.color else :cream))
}

// The name that a sentence gives to something, which is its last word.
fn Parser.new_name(self, sentence: Sentence, verb: Verb) -> Word {
  name = sentence[sentence.size - 1]
  if sentence.size == 1 { fail name.complaint(:missing("a name", verb)) }
  if meanings.has(name.key) { fail name.complaint(:reserved_name(name.text, verb)) }
  if name.is_quoted() or not unicode.is_letter(name.text.char_list()[0]) {
    fail name.complaint(:bad_name)
  }

  if @mugs.has(name.key) { fail name.complaint(:name_taken(name.text)) }
  name
}

fn Parser.act(edit self, verb: Word, action: Action, given: Details) {
  if @mugs.is_empty() { fail verb.complaint(:empty_shelf) }

  // With no mug named, dye goes into all of them, and trouble starts nearest the window.
  unnamed: Target = if action is :rub(_) { :all } else { :mug(0) }
  @script.steps.push(:act(action, if given.targets.is_empty() { [unnamed] } else { given.targets }))
}
