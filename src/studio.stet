// Performs a script.
import ./chronicle { Chronicle }
import ./cloth
import ./colorway { Colorway, as_written }
import ./crackle
import ./details { Target }
import ./format { Format }
import ./glaze { Coat }
import ./layout { Band }
import ./limits { max_bands, max_coats, max_steps }
import ./measure
import ./mug
import ./potter { Complaint, Spot }
import ./script { Action, Block, Order, Seed }
import ./selvage { Label }
import ./shelf { Link, Mishap, Place, Shelf, has_cracked }

const default_seed = 1
const default_title = "Cloth from Cracking Mugs"

// Returns the SVG. It can reach no clock, file or source of chance, so only its arguments decide
// what the cloth looks like.
pub fn print_cloth(
  source: [u8],
  seed: Seed?,
  format: Format,
  colorway: Colorway = as_written,
) -> Text uses nothing {
  // The claims about cracks and dye are on these three, and there's no way round them.
  claim never uses crackle.Crackle.add except [mug.Mug.strike]
  claim never uses crackle.Crackle.rub except [Studio.act]
  claim never uses crackle.Crackle.recolor except [mug.Mug.in_colorway]

  studio = perform(source, seed)
  label = Label { title: studio.title, seed: studio.shelf.seed, story: studio.story() }
  mugs = studio.shelf.slots.map(slot => slot.mug.in_colorway(colorway))
  cloth.unroll(mugs, studio.rolled, label, format)
}

// Returns the repeat's bands and size. The script is still performed, since a trap may roll a band.
pub fn measure_repeat(source: [u8], seed: Seed?, format: Format) -> Text uses nothing {
  studio = perform(source, seed)
  measure.report(studio.shelf.slots, studio.rolled, format)
}

// A block that's under way. `it` is the mug that a named mishap or a trap is happening to.
data Task { block: Block, it: Place?, next: Size = 0, sequel: Sequel = :nothing }

// What's still to come when a task gets to the end of its block.
type Sequel = nothing | more_rounds(rounds: Int) | more_mugs(mishap: Text, first: Place, end: Place)

// A block that's waiting for a mug to crack.
data Trap { place: Place, block: Block }

// The agenda is a stack, so its last task is the one to get on with.
type Studio {
  title: Text,
  shelf: Shelf,
  chronicle: Chronicle,
  agenda: List<Task> = [],
  traps: List<Trap> = [],
  rolled: List<Band> = [],
  steps: Steps = 0,
}

type Steps = Int where 0 <= it <= max_steps
type OutOfSteps {}

// Reads a script and obeys it. A seed that's given here overrides the script's.
fn perform(source: [u8], seed: Seed?) -> Studio {
  parsed = script.parse(source)
  var studio = Studio {
    title: parsed.title else default_title,
    shelf: Shelf { seed: seed else parsed.seed else default_seed },
    chronicle: Chronicle(),
  }

  for order in parsed.blocks[parsed.blocks.size - 1] {
    studio.see_through(order, parsed.blocks) catch OutOfSteps {} {
      fail Complaint { spot: order.spot, trouble: :too_many_steps }
    }
  }

  studio
}

// Obeys an order from outside all braces, and everything that it sets off.
fn Studio.see_through(edit self, order: Order, blocks: [List<Order>]) {
  @obey(order, none)
  while @agenda.pop() is some(task) {
    if blocks[task.block].get(task.next) is some(inner) {
      @agenda.push(Task { ..task, next: task.next + 1 })
      @obey(inner, task.it)
    } else {
      match take task.sequel {
        :nothing => {}
        :more_rounds(rounds) => @start_repeat(task.block, task.it, rounds)
        :more_mugs(name, first, end) => @start_mishap(task.block, name, first, end)
      }
    }
  }
}

// Starts the first of this many rounds.
fn Studio.start_repeat(edit self, block: Block, it: Place?, rounds: Int) {
  @count_step()
  sequel: Sequel = if rounds > 1 { :more_rounds(rounds - 1) } else { :nothing }
  @agenda.push(Task { block, it, sequel })
}

// Starts a named mishap at the mug in place `first`. Those after it, up to `end`, wait their turn.
fn Studio.start_mishap(edit self, block: Block, take name: Text, first: Place, end: Place) {
  @count_step()
  @chronicle.record(:named_mishap(name, first))
  sequel: Sequel = if first + 1 < end { :more_mugs(name, first + 1, end) } else { :nothing }
  @agenda.push(Task { block, it: first, sequel })
}

fn Studio.count_step(edit self) {
  claim fails == (old @steps == max_steps)
  claim if succeeds { @steps == old @steps + 1 }

  @steps = Steps.of(@steps + 1) else fail OutOfSteps {}
}

fn Studio.obey(edit self, order: Order, it: Place?) {
  // Whatever the order, no crack is lost or moved, and none that's been dyed changes color.
  claim @shelf.slots.size >= old @shelf.slots.size
  claim every place, slot in old @shelf.slots {
    (earlier, later) = (slot.mug.crackle, @shelf.slots[place].mug.crackle)
    earlier.pieces.is_prefix_of(later.pieces) and every at in 0..earlier.pieces.size {
      earlier.dye(at) is none or later.dye(at) == earlier.dye(at)
    }
  }

  // Work can't pile up faster than it's counted.
  claim @agenda.size + @traps.size - @steps <= old @agenda.size + old @traps.size - old @steps

  mug_count = @shelf.slots.size
  match order.deed {
    :shelve(name, vessel, clay) => @shelf.add(name, vessel, clay)

    // These two have limits of their own, so they count each mug's step as they come to it. If
    // `count_places` counted them all first, the steps could run out at a later mug, and hide the
    // coat or the band too many that an earlier one got.
    :paint(coat, targets) =>
      for_each_place(targets, it, mug_count, place => @paint(coat, place, order.spot))
    :roll(pose, targets) =>
      for_each_place(targets, it, mug_count, place => @roll(Band { place, pose }, order.spot))
    :act(action, targets) => @act(action, @count_places(targets, it))
    :repeat(0, _) => @count_step()
    :repeat(rounds, block) => @start_repeat(block, it, rounds)
    :when(block, targets) => for place in @count_places(targets, it) {
      @traps.push(Trap { place, block })
    }
    :cause(name, block, target) => {
      (first, end) = span(target, it, mug_count)
      @start_mishap(block, name, first, end)
    }
  }
}

// The place of the first mug that a target means, and the one after the last.
fn span(target: Target, it: Place?, mug_count: Size) -> (Place, Place) {
  match target {
    :mug(place) => (place, place + 1)
    :it => if it is some(place) { (place, place + 1) } else { (mug_count - 1, mug_count) }
    :all => (0, mug_count)
  }
}

// Visits the mugs that a sentence names, in order.
fn for_each_place<E>(targets: [Target], it: Place?, mug_count: Size, visit: fn(Place) fails E) {
  for target in targets {
    (first, end) = span(target, it, mug_count)
    for place in first..end { visit(place) }
  }
}

// Lists the mugs that a sentence is about to happen to, at a step for each. They're counted as
// they're listed, since one sentence could name more than memory holds.
fn Studio.count_places(edit self, targets: [Target], it: Place?) -> List<Place> {
  claim if succeeds { @steps == old @steps + result.size }

  var places = List<Place>()
  for_each_place(targets, it, @shelf.slots.size, place => {
    @count_step()
    places.push(place)
  })

  places
}

fn Studio.paint(edit self, coat: Coat, place: Place, spot: Spot) {
  // This comes first, because steps are the fault if both limits are passed at once.
  @count_step()
  edit slot = @shelf.slots[place]
  if slot.mug.glaze.coats.size >= max_coats {
    fail Complaint { spot, trouble: :too_many_coats(slot.name) }
  }

  slot.mug.glaze.coats.push(coat)
}

fn Studio.roll(edit self, band: Band, spot: Spot) {
  // A roll adds its band below the others, and is refused just when a limit has been reached.
  claim fails == (old @steps == max_steps or old @rolled.size >= max_bands)
  claim if succeeds { @rolled == old @rolled + [band] and @steps == old @steps + 1 }

  // It does nothing to any mug, and isn't in the story.
  claim @shelf == old @shelf and @chronicle == old @chronicle

  @count_step()  // As with a coat, steps are the fault if both limits are passed at once.
  if @rolled.size >= max_bands { fail Complaint { spot, trouble: :too_many_bands } }
  @rolled.push(band)
}

fn Studio.act(edit self, action: Action, places: [Place]) {
  // A rub colors the bare cracks of just these mugs, and nothing else ever colors a crack.
  claim match action {
    :rub(dye) => @shelf.is_rubbed_from(old @shelf, dye, places)
    else => @shelf.has_grown_from(old @shelf)
  }

  match action {
    :muffle => for place in places { @shelf.slots[place].is_muffled = true }
    :rub(dye) => {
      @shelf.rub(dye, places)
      is_all = Set.of(places).size == @shelf.slots.size
      @chronicle.record(if is_all { :rub_all(dye) } else { :rub(dye, copy places) })
    }
    :suffer(mishap) => @suffer(mishap, places)
  }
}

fn Studio.suffer(edit self, mishap: Mishap, places: [Place]) {
  // A trap goes on waiting just if its mug gained no crack.
  claim every trap: Trap {
    @traps.has(trap)
      == ((old @traps).has(trap) and not @shelf.has_cracked_since(old @shelf, trap.place))
  }

  // There's one new task for each of the others, and none for a mug that didn't crack.
  claim (old @agenda).is_prefix_of(@agenda)
  claim @agenda.size + @traps.size == old @agenda.size + old @traps.size
  claim every task in @agenda[old @agenda.size..] {
    task.it is some(place)
      and @shelf.has_cracked_since(old @shelf, place)
      and (old @traps).has(Trap { place, block: task.block })
  }

  claim every trap in old @traps {
    @traps.has(trap) or @agenda[old @agenda.size..].has(Task { block: trap.block, it: trap.place })
  }

  // Each mug's chain is recorded, just as it happened, before the next mug's turn.
  claim Shelf.suffer.calls.size == places.size and Chronicle.record.calls.size == places.size
  claim before Chronicle.record(_, event) {
    last Shelf.suffer returned chain
      and event == :chain(chain)
      and Chronicle.record.calls.size + 1 == Shelf.suffer.calls.size
  }

  var sprung = List<Trap>()
  for place in places {
    invariant every trap: Trap {
      @traps.has(trap)
        == ((old @traps).has(trap) and not @shelf.has_cracked_since(old @shelf, trap.place))
    }

    invariant sprung.size + @traps.size == old @traps.size
    invariant every trap in old @traps { @traps.has(trap) or sprung.has(trap) }
    invariant every trap in sprung {
      (old @traps).has(trap) and @shelf.has_cracked_since(old @shelf, trap.place)
    }

    chain = @shelf.suffer(mishap, place)
    sprung.append(spring(edit @traps, chain))
    @chronicle.record(:chain(chain))
  }

  for trap in reverse sprung { @agenda.push(Task { block: trap.block, it: trap.place }) }
}

// Takes out the traps that this chain springs, and returns them in the order that they sprang.
fn spring(edit traps: List<Trap>, chain: [Link]) -> List<Trap> {
  claim every trap: Trap {
    traps.has(trap) == ((old traps).has(trap) and not has_cracked(chain, trap.place))
  }

  claim result.size + traps.size == old traps.size
  claim every trap in result { (old traps).has(trap) and has_cracked(chain, trap.place) }
  claim every trap in old traps { traps.has(trap) or result.has(trap) }

  var sprung = List<Trap>()
  for link in chain {
    if link.outcome != :cracked { continue }
    proof permutation_partition(
      traps,
      trap => trap.place == link.place,
      trap => trap.place != link.place,
    )
    sprung.extend(traps.filter(trap => trap.place == link.place))
    traps.retain(trap => trap.place != link.place)
  }

  sprung
}

fn Studio.story(self) -> List<Text> { @chronicle.tell(@shelf.slots.map(slot => slot.name)) }
