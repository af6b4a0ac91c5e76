// The row of mugs, and how one mishap travels along it.
import random
import ./glaze { Height }
import ./mug { Aim, Blow, Heat, Mug }
import ./palette { Color }

pub table Vessel | height: Height {
  eggcup         | 700
  cup            | 1500
  mug            | 2600
  tankard        | 4000
}

// A mug's position, counted from the window.
pub type Place = Size

pub data Slot { name: Text, mug: Mug, has_handle: Bool = true, is_muffled: Bool = false }

pub data Shelf { seed: Int, slots: List<Slot> = [] }

pub type Mishap = window | spoon(Aim) | tap | sneeze

// How the trouble reached a mug.
pub type Cause = draft | spoon | tap | lost_handle | bare_sneeze | handle | ping

pub type Outcome = cracked | held | too_cold

// One link in a chain of disasters.
pub data Link { cause: Cause, place: Place, outcome: Outcome }

// The heat that each kind of trouble takes from a mug.
const draft_loss = 30
const spoon_loss = 24
const handle_loss = 24
const tap_loss = 15
const faintest_ping = 5

// Each mug has its own luck, so shelving another doesn't change how this one cracks.
pub fn Shelf.add(edit self, name: Str, vessel: Vessel, clay: Color) {
  mug = Mug(clay, vessel.height, random.stream(@seed, @slots.size))
  @slots.push(Slot { name, mug })
}

pub fn Shelf.rub(edit self, dye: Color, places: [Place]) {
  claim @is_rubbed_from(old self, dye, places)

  for place in places { @slots[place].mug.rub(dye) }
}

// Whether the mugs in these places were rubbed with the dye, and the others weren't touched.
pub spec fn Shelf.is_rubbed_from(self, earlier: Shelf, dye: Color, places: [Place]) -> Bool {
  @slots.size == earlier.slots.size and every place, slot in @slots {
    if places.has(place) {
      slot.mug.crackle.is_rubbed_from(earlier.slots[place].mug.crackle, dye)
    } else {
      identical(slot, earlier.slots[place])
    }
  }
}

// Whether the same mugs have the same cracks in the same dyes, apart from new ones, which are bare.
pub spec fn Shelf.has_grown_from(self, earlier: Shelf) -> Bool {
  @slots.size == earlier.slots.size and every place, slot in @slots {
    slot.mug.crackle.has_grown_from(earlier.slots[place].mug.crackle)
  }
}

pub spec fn Shelf.has_cracked_since(self, earlier: Shelf, place: Int) -> Bool {
  0 <= place < min(@slots.size, earlier.slots.size)
    and @slots[place].mug.crackle.pieces.size > earlier.slots[place].mug.crackle.pieces.size
}

// Whether the chain says that the mug in this place cracked.
pub spec fn has_cracked(chain: [Link], place: Place) -> Bool {
  any link in chain { link.place == place and link.outcome == :cracked }
}

// Whether the link's mug lost heat, or had none to lose and is said to be too cold.
pub spec fn Shelf.was_struck(self, earlier: Shelf, link: Link) -> Bool {
  link.place < min(@slots.size, earlier.slots.size)
    and if link.outcome == :too_cold {
      earlier.slots[link.place].mug.heat == 0
    } else {
      @slots[link.place].mug.heat < earlier.slots[link.place].mug.heat
    }
}

// Lets a mishap happen to one mug, and returns all that came of it, in order.
pub fn Shelf.suffer(edit self, mishap: Mishap, place: Place) -> List<Link> {
  claim @has_grown_from(old self)

  // The chain runs away from the window, and says "cracked" of just the mugs that gained a crack.
  claim result.size > 0 and every at, link in result { link.place == place + at }
  claim every each: Place {
    has_cracked(result, each) == @has_cracked_since(old self, each)
  }

  // A handle reaches the end of the shelf. A ping only goes from a mug that cracked to one that
  // isn't muffled.
  claim if mishap is :sneeze and (old @slots)[place].has_handle {
    place + result.size == @slots.size and not @slots[place].has_handle
  } else {
    every at in 1..result.size {
      result[at - 1].outcome == :cracked and not (old @slots)[place + at].is_muffled
    }
  }

  // Each mug in the chain was really struck, unless it was cold already.
  claim every link in result { @was_struck(old self, link) }

  // A mug that the mishap cracks passes it on, if it has a neighbor who can hear.
  claim if result[0].outcome == :cracked and place + 1 < @slots.size {
    result.size > 1 or (old @slots)[place + 1].is_muffled
  }

  match mishap {
    :window => @strike_and_ping(:draft, :draft, draft_loss, place)
    :spoon(aim) => @strike_and_ping(:spoon, :spoon(aim), spoon_loss, place)
    :tap => @strike_and_ping(:tap, :shiver, tap_loss, place)
    :sneeze if @slots[place].has_handle => @fire_handle(place)
    :sneeze => @strike_and_ping(:bare_sneeze, :shiver, tap_loss, place)
  }
}

fn Shelf.strike(edit self, cause: Cause, blow: Blow, loss: Heat, place: Place) -> Link {
  edit mug = @slots[place].mug
  if mug.heat == 0 { return Link { cause, place, outcome: :too_cold } }
  Link { cause, place, outcome: if mug.strike(blow, loss) { :cracked } else { :held } }
}

// A mug that cracks pings, which startles the next one, a little less each time.
fn Shelf.strike_and_ping(
  edit self,
  cause: Cause,
  blow: Blow,
  loss: Heat,
  first: Place,
) -> List<Link> {
  var chain: List<Link> = [@strike(cause, blow, loss, first)]
  var loudness = loss
  for place in first + 1..@slots.size {
    loudness = loudness * 2 / 3
    has_pinged = chain[chain.size - 1].outcome == :cracked
    if not has_pinged or loudness < faintest_ping or @slots[place].is_muffled { break }
    chain.push(@strike(:ping, :shiver, loudness, place))
  }

  chain
}

// The handle outruns the pings, and nothing stops it before the end of the shelf.
fn Shelf.fire_handle(edit self, first: Place) -> List<Link> {
  @slots[first].has_handle = false
  var chain: List<Link> = [@strike(:lost_handle, :handle, handle_loss, first)]
  for place in first + 1..@slots.size { chain.push(@strike(:handle, :handle, handle_loss, place)) }
  chain
}
