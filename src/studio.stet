// Performs a script.
import ./band { Turns }
import ./chronicle { Chronicle, Event }
import ./cloth
import ./crackle
import ./details { Target }
import ./mug
import ./script { Action, Block, Script, Seed, Step }
import ./selvage { Label }
import ./shelf { Link, Mishap, Place, Shelf, has_cracked }

const default_seed = 1
const default_title = "Cloth from Cracking Mugs"

// Returns the SVG. It can reach no clock, file or source of chance, so only its arguments decide
// what the cloth looks like. A seed that's given here overrides the script's.
pub fn print_cloth(source: [u8], seed: Seed?, turns: Turns) -> Text uses nothing {
  // The claims about cracks and dye are on these two, and there's no way round them.
  claim never uses crackle.Crackle.add except [mug.Mug.strike]
  claim never uses crackle.Crackle.rub except [Studio.act]

  parsed = script.parse(source)
  studio = perform(parsed, seed else parsed.seed else default_seed)
  label = Label {
    title: parsed.title else default_title,
    seed: studio.shelf.seed,
    story: studio.story(),
  }

  cloth.unroll(studio.shelf.slots.map(slot => slot.mug), label, turns)
}

// A block that's under way. `it` is the mug that a named mishap or a trap is happening to.
data Task {
  block: Block,
  it: Place?,
  rounds: Int = 1,
  next: Size = 0,
  announcement: Event? = none,  // What to record when it starts.
}

// A block that's waiting for a mug to crack.
data Trap { place: Place, block: Block }

// The agenda is a stack, so its last task is the one to get on with.
type Studio { shelf: Shelf, agenda: List<Task>, traps: List<Trap> = [], chronicle: Chronicle }

fn perform(parsed: Script, seed: Seed) -> Studio {
  whole_script = Task { block: parsed.blocks.size - 1, it: none }
  var studio = Studio { shelf: Shelf { seed }, agenda: [whole_script], chronicle: Chronicle() }
  while studio.agenda.pop() is some(task) {
    if task.next == 0 and task.announcement is some(event) { studio.chronicle.record(event) }
    if parsed.blocks[task.block].get(task.next) is some(step) {
      studio.agenda.push(Task { ..task, next: task.next + 1 })
      studio.take_step(step, task.it)
    } else if task.rounds > 1 {
      studio.agenda.push(Task { ..task, rounds: task.rounds - 1, next: 0 })
    }
  }

  studio
}

fn Studio.take_step(edit self, step: Step, it: Place?) {
  // Whatever the step, no crack is lost or moved, and none that's been dyed changes color.
  claim @shelf.slots.size >= old @shelf.slots.size
  claim every place, slot in old @shelf.slots {
    (earlier, later) = (slot.mug.crackle, @shelf.slots[place].mug.crackle)
    earlier.pieces.is_prefix_of(later.pieces) and every at in 0..earlier.pieces.size {
      earlier.dye(at) is none or later.dye(at) == earlier.dye(at)
    }
  }

  match step {
    :shelve(name, vessel, clay) => @shelf.add(name, vessel, clay)
    :act(action, targets) => @act(action, @places(targets, it))
    :repeat(rounds, block) => if rounds > 0 { @agenda.push(Task { block, it, rounds }) }
    :when(block, targets) => for place in @places(targets, it) {
      @traps.push(Trap { place, block })
    }
    :cause(name, block, targets) => for place in @places(targets, it).reversed() {
      @agenda.push(Task { block, it: place, announcement: :named_mishap(name, place) })
    }
  }
}

fn Studio.places(self, targets: [Target], it: Place?) -> List<Place> {
  var places = List<Place>()
  for target in targets {
    match target {
      :mug(place) => places.push(place)
      :it => places.push(it else (@shelf.slots.size - 1))
      :all => for place in 0..@shelf.slots.size { places.push(place) }
    }
  }

  places
}

fn Studio.act(edit self, action: Action, places: [Place]) {
  // A rub colors the bare cracks of just these mugs, and nothing else ever colors a crack.
  claim match action {
    :rub(dye) => @shelf.is_rubbed_from(old @shelf, dye, places)
    else => @shelf.has_grown_from(old @shelf)
  }

  match action {
    :paint(coat) => for place in places { @shelf.slots[place].mug.glaze.coats.push(coat) }
    :muffle => for place in places { @shelf.slots[place].is_muffled = true }
    :rub(dye) => {
      @shelf.rub(dye, places)
      is_all = Set.of(places).size == @shelf.slots.size
      @chronicle.record(if is_all { :rub_all(dye) } else { :rub(dye, copy places) })
    }
    :suffer(mishap) => @suffer(mishap, places)
  }
}

fn Studio.suffer(edit self, mishap: Mishap, places: [Place]) {
  // A trap goes on waiting just if its mug gained no crack.
  claim every trap: Trap {
    @traps.has(trap)
      == ((old @traps).has(trap) and not @shelf.has_cracked_since(old @shelf, trap.place))
  }

  // There's one new task for each of the others, and none for a mug that didn't crack.
  claim (old @agenda).is_prefix_of(@agenda)
  claim @agenda.size + @traps.size == old @agenda.size + old @traps.size
  claim every task in @agenda[old @agenda.size..] {
    task.it is some(place)
      and @shelf.has_cracked_since(old @shelf, place)
      and (old @traps).has(Trap { place, block: task.block })
  }

  claim every trap in old @traps {
    @traps.has(trap) or @agenda[old @agenda.size..].has(Task { block: trap.block, it: trap.place })
  }

  // Each mug's chain is recorded, just as it happened, before the next mug's turn.
  claim Shelf.suffer.calls.size == places.size and Chronicle.record.calls.size == places.size
  claim before Chronicle.record(_, event) {
    last Shelf.suffer returned chain
      and event == :chain(chain)
      and Chronicle.record.calls.size + 1 == Shelf.suffer.calls.size
  }

  var sprung = List<Trap>()
  for place in places {
    invariant every trap: Trap {
      @traps.has(trap)
        == ((old @traps).has(trap) and not @shelf.has_cracked_since(old @shelf, trap.place))
    }

    invariant sprung.size + @traps.size == old @traps.size
    invariant every trap in old @traps { @traps.has(trap) or sprung.has(trap) }
    invariant every trap in sprung {
      (old @traps).has(trap) and @shelf.has_cracked_since(old @shelf, trap.place)
    }

    chain = @shelf.suffer(mishap, place)
    sprung.append(spring(edit @traps, chain))
    @chronicle.record(:chain(chain))
  }

  for trap in reverse sprung { @agenda.push(Task { block: trap.block, it: trap.place }) }
}

// Takes out the traps that this chain springs, and returns them in the order that they sprang.
fn spring(edit traps: List<Trap>, chain: [Link]) -> List<Trap> {
  claim every trap: Trap {
    traps.has(trap) == ((old traps).has(trap) and not has_cracked(chain, trap.place))
  }

  claim result.size + traps.size == old traps.size
  claim every trap in result { (old traps).has(trap) and has_cracked(chain, trap.place) }
  claim every trap in old traps { traps.has(trap) or result.has(trap) }

  var sprung = List<Trap>()
  for link in chain {
    if link.outcome != :cracked { continue }
    proof permutation_partition(
      traps,
      trap => trap.place == link.place,
      trap => trap.place != link.place,
    )
    sprung.extend(traps.filter(trap => trap.place == link.place))
    traps.retain(trap => trap.place != link.place)
  }

  sprung
}

fn Studio.story(self) -> List<Text> { @chronicle.tell(@shelf.slots.map(slot => slot.name)) }
