// Reads a script. Every fault is found here but too many steps, coats or bands, since those can
// depend on which traps spring.
import unicode
import ./details { Details, Kind, Named, Target }
import ./glaze { Coat }
import ./layout { Pose }
import ./limits { max_mugs, max_name_chars }
import ./motif { Motif }
import ./mug { Aim }
import ./palette { Color }
import ./potter { Complaint, Spot }
import ./shelf { Mishap, Vessel }
import ./vocabulary { Verb, meanings }
import ./words { Sentence, Word }

pub type Seed = Int where it >= 0

pub type Action = muffle | rub(Color) | suffer(Mishap)

// A position in a script's `blocks`. A block only names earlier ones, so every script ends.
pub type Block = Size

pub type Deed =
  | shelve(name: Text, vessel: Vessel, clay: Color)
  | paint(Coat, List<Target>)
  | roll(Pose, List<Target>)
  | act(Action, List<Target>)
  | repeat(rounds: Int, Block)
  | cause(name: Text, Block, Target)
  | when(Block, List<Target>)

// What a sentence says to do, and where that sentence begins.
pub data Order { deed: Deed, spot: Spot }

// The blocks are listed as they close, so the last one is the script itself. They're kept flat so
// that nothing recurses, and mishaps can nest to any depth.
pub data Script { title: Text? = none, seed: Seed? = none, blocks: List<List<Order>> = [] }

// What comes before a block's opening brace.
type Heading = mishap(name: Word) | repeat(rounds: Int) | when(List<Target>)

// A block that's being read, with the orders that came before it in the block outside.
type Open {
  verb: Verb,
  first: Word,
  heading: Heading,
  outer_orders: List<Order>,
  has_victim: Bool,  // Whether it happens to one mug, as all that's in a mishap or a trap does.
}

type NamedMishap { name: Text, block: Block }

type Parser {
  script: Script = Script {},
  mugs: Map<Text, Named> = Map(),
  mishaps: Map<Text, NamedMishap> = Map(),
  orders: List<Order> = [],  // Those of the innermost open block.
  open: List<Open> = [],
  awaits_brace: Bool = false,
}

pub fn parse(source: [u8]) -> Script {
  // Whatever the bytes are, they're read or refused.
  claim never panics

  var parser = Parser {}
  for sentence in words.split(source) { parser.read(sentence) }
  if parser.open.last() is some(open) {
    fail open.first.complaint(
      if parser.awaits_brace { :no_block(open.verb) } else { :unclosed_block }
    )
  }

  if parser.mugs.is_empty() {
    fail Complaint { spot: Spot { line: 1, column: 1 }, trouble: :empty_shelf }
  }

  parser.script.blocks.push(parser.orders)
  parser.script
}

fn Parser.read(edit self, sentence: Sentence) {
  first = sentence[0]
  if @awaits_brace and @open.last() is some(open) {
    if first.key != "\{" { fail open.first.complaint(:no_block(open.verb)) }
    @awaits_brace = false
  } else if first.key == "\{" {
    fail first.complaint(:stray_brace)
  } else if first.key == "}" {
    @close_block(first)
  } else if Verb.from_name(first.key) is some(verb) {
    @read_verb(verb, sentence)
  } else {
    @cause_mishap(sentence)
  }
}

fn Parser.read_verb(edit self, verb: Verb, sentence: Sentence) {
  first = sentence[0]
  if verb is :title | :seed | :shelve | :mishap and not @open.is_empty() {
    fail first.complaint(:not_at_top(verb))
  }

  match verb {
    :title => {
      last = sentence.size - 1
      if last == 0
          or not sentence[last].is_quoted()
          or not sentence[1..last].all(details.is_filler) {
        fail first.complaint(:missing("one title, in straight quotes", verb))
      }

      if @script.title is not none { fail first.complaint(:set_twice(verb)) }
      @script.title = sentence[last].text
    }
    :seed => {
      if @script.seed is not none { fail first.complaint(:set_twice(verb)) }
      @script.seed = @only_number(sentence, verb)
    }
    :shelve => @shelve(sentence)
    :paint => {
      given = @details(sentence, verb, coat_details, needed: [:mugs])
      motif = given.motif else fail first.complaint(:missing(Kind.motif.label, verb))
      @order(first, :paint(coat_from(motif, given), @targets(first, given)))
    }
    :muffle => @act(first, :muffle, @details(sentence, verb, [:mugs], needed: [:mugs]))
    :open =>
      @act(first, :suffer(:window), @details(sentence, verb, [:mugs, :window], needed: [:window]))
    :drop => {
      given = @details(sentence, verb, [:mugs, :spoon, :up, :turn], needed: [:spoon])
      aim = Aim { up: given.number(:up, 0, 100) else 50, turn: given.number(:turn, 0, 100) else 0 }
      @act(first, :suffer(:spoon(aim)), given)
    }
    :tap => @act(first, :suffer(:tap), @details(sentence, verb, [:mugs]))
    :sneeze => @act(first, :suffer(:sneeze), @details(sentence, verb, [:mugs]))
    :rub => {
      given = @details(sentence, verb, [:mugs, :color, :cracks])
      dye = given.color else fail first.complaint(:missing("a color of dye", verb))
      @act(first, :rub(dye), given)
    }
    :mishap => {
      name = @new_name(sentence, verb)
      _ = @details(sentence[..sentence.size - 1], verb, [])
      @open_block(verb, first, :mishap(name))
    }
    :repeat => @open_block(verb, first, :repeat(@only_number(sentence, verb)))
    :when => {
      given = @details(sentence, verb, [:mugs, :cracks], needed: [:mugs, :cracks])
      @open_block(verb, first, :when(@targets(first, given)))
    }
    :roll => {
      given = @details(sentence, verb, [:mugs, :turn, :mirrored, :upturned], needed: [:mugs])
      pose = Pose {
        turn: given.number(:turn, 0, 100) else 0,
        is_mirrored: given.given.has(:mirrored),
        is_upturned: given.given.has(:upturned),
      }

      @order(first, :roll(pose, @targets(first, given)))
    }
  }
}

fn Parser.details(
  self,
  sentence: [Word],
  verb: Verb,
  allowed: [Kind],
  needed: [Kind] = [],
) -> Details {
  given = details.read(sentence[1..], verb, allowed, @mugs)
  for kind in needed {
    if not given.given.has(kind) { fail sentence[0].complaint(:missing(kind.label, verb)) }
  }

  given
}

fn Parser.only_number(self, sentence: Sentence, verb: Verb) -> Int {
  claim if succeeds { result >= 0 }

  @details(sentence, verb, [:number]).number(:number, 0, Int.max_value())
    else fail sentence[0].complaint(:missing("a number", verb))
}

const coat_details: List<Kind> = [
  :mugs,
  :motif,
  :thickness,
  :color,
  :number,
  :size,
  :up,
  :turn,
  :tilt,
]

fn coat_from(motif: Motif, given: Details) -> Coat {
  plain = Coat { motif }
  if motif == :wave and given.given.get(:tilt) is some(word) { fail word.complaint(:tilted_wave) }

  Coat {
    motif,
    thickness: given.thickness else plain.thickness,
    tint: given.color,
    copies: given.number(:number, 1, 50) else plain.copies,
    size: given.number(:size, 1, 200) else plain.size,
    up: given.number(:up, 0, 100) else plain.up,
    turn: given.number(:turn, 0, 100) else plain.turn,
    tilt: given.number(:tilt, 0, 360) else plain.tilt,
  }
}

fn Parser.shelve(edit self, sentence: Sentence) {
  name = @new_name(sentence, :shelve)
  given = @details(sentence[..sentence.size - 1], :shelve, [:color, :vessel])
  if @mugs.size >= max_mugs { fail sentence[0].complaint(:too_many_mugs) }
  @mugs[name.key] = Named { place: @mugs.size, name: name.text }
  @order(sentence[0], :shelve(name.text, given.vessel else :mug, given.color else :cream))
}

// The name that a sentence gives to something, which is its last word.
fn Parser.new_name(self, sentence: Sentence, verb: Verb) -> Word {
  claim if succeeds {
    sentence.size > 1 and result.text.char_count() <= max_name_chars
  }

  name = sentence[sentence.size - 1]
  if sentence.size == 1 { fail name.complaint(:missing("a name", verb)) }
  if meanings.has(name.key) { fail name.complaint(:reserved_name(name.text, verb)) }
  starts_with_letter = name.text.char_list().first() is some(char) and unicode.is_letter(char)
  if name.is_quoted() or not starts_with_letter { fail name.complaint(:bad_name) }
  if name.text.char_count() > max_name_chars { fail name.complaint(:long_name) }
  if @mugs.has(name.key) or @mishaps.has(name.key) { fail name.complaint(:name_taken(name.text)) }
  name
}

fn Parser.order(edit self, first: Word, take deed: Deed) {
  @orders.push(Order { deed, spot: first.spot })
}

fn Parser.act(edit self, first: Word, action: Action, given: Details) {
  targets = @targets(first, given)

  // With no mug named, dye goes into all of them.
  @order(
    first,
    :act(action, if action is :rub(_) and given.targets.is_empty() { [:all] } else { targets }),
  )
}

// With no mug named, trouble stays with the mug that it's happening to, or starts at the window.
fn Parser.targets(self, first: Word, given: Details) -> List<Target> {
  if @mugs.is_empty() and @mishap_being_named() is none { fail first.complaint(:empty_shelf) }
  if not given.targets.is_empty() { return given.targets }
  if @has_victim() { [:it] } else { [:mug(0)] }
}

fn Parser.has_victim(self) -> Bool { @open.last() is some(open) and open.has_victim }

fn Parser.mishap_being_named(self) -> Word? {
  outermost = try @open.first()
  if outermost.heading is :mishap(name) { name } else { none }
}

fn Parser.open_block(edit self, verb: Verb, first: Word, heading: Heading) {
  has_victim = heading is not :repeat(_) or @has_victim()
  @open.push(Open { verb, first, heading, outer_orders: replace(edit @orders, []), has_victim })
  @awaits_brace = true
}

fn Parser.close_block(edit self, brace: Word) {
  open = @open.pop() else fail brace.complaint(:stray_brace)
  block = @script.blocks.size
  @script.blocks.push(replace(edit @orders, open.outer_orders))
  match open.heading {
    :mishap(name) => @mishaps[name.key] = NamedMishap { name: name.text, block }
    :repeat(rounds) => @order(open.first, :repeat(rounds, block))
    :when(targets) => @order(open.first, :when(block, targets))
  }
}

fn Parser.cause_mishap(edit self, sentence: Sentence) {
  first = sentence[0]
  if @mishap_being_named() is some(name) and name.key == first.key {
    fail first.complaint(:causes_itself(name.text))
  }

  mishap = @mishaps.get(first.key) else {
    var known = @mishaps.map((_, named) => named.name)
    for verb in Verb.all { known.push(verb.name) }
    fail first.complaint(:unknown_verb(first.text, vocabulary.closest(first.text, known)))
  }

  // Each target gets its own order, so that it queues nothing until its turn comes.
  for target in @targets(first, details.read(sentence[1..], none, [:mugs], @mugs)) {
    @order(first, :cause(mishap.name, mishap.block, target))
  }
}
