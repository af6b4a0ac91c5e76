// Performs a script.
import ./band { Turns }
import ./cloth
import ./details { Target }
import ./script { Action, Script, Seed }
import ./shelf { Place, Shelf }

const default_seed = 1

// Returns the SVG. It can reach no clock, file or source of chance, so only its arguments decide
// what the cloth looks like. A seed that's given here overrides the script's.
pub fn print_cloth(source: [u8], seed: Seed?, turns: Turns) -> Text uses nothing {
  parsed = script.parse(source)
  studio = perform(parsed, seed else parsed.seed else default_seed)
  cloth.unroll(studio.shelf.slots.map(slot => slot.mug), turns)
}

type Studio { shelf: Shelf }

fn perform(parsed: Script, seed: Seed) -> Studio {
  var studio = Studio { shelf: Shelf { seed } }
  for step in parsed.steps {
    match step {
      :shelve(name, vessel, clay) => studio.shelf.add(name, vessel, clay)
      :act(action, targets) =>
        studio.act(action, studio.places(targets, studio.shelf.slots.size - 1))
    }
  }

  studio
}

fn Studio.places(self, targets: [Target], it: Place) -> List<Place> {
  var places = List<Place>()
  for target in targets {
    match target {
      :mug(place) => places.push(place)
      :it => places.push(it)
      :all => for place in 0..@shelf.slots.size { places.push(place) }
    }
  }

  places
}

fn Studio.act(edit self, action: Action, places: [Place]) {
  for place in places {
    match action {
      :paint(coat) => @shelf.slots[place].mug.glaze.coats.push(coat)
      :muffle => @shelf.slots[place].is_muffled = true
      :rub(dye) => @shelf.slots[place].mug.rub(dye)
      :suffer(mishap) => _ = @shelf.suffer(mishap, place)
    }
  }
}
