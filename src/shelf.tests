fn shelf_of(count: Int, seed: Int = 1) -> Shelf {
  var shelf = Shelf { seed }
  for place in 0..count { shelf.add("mug {place}", :eggcup, :cream) }
  shelf
}

fn cracked_places(shelf: Shelf) -> List<Int> {
  List
    .filled_by(shelf.slots.size, place => Int(place))
    .filter(place => not shelf.slots[place].mug.crackle.pieces.is_empty())
}

test "a ping startles the next mug, until it's too faint" {
  (mishap, reached) = each((Mishap.tap, 3), (Mishap.spoon(Aim {}), 4), (Mishap.window, 5))
  var shelf = shelf_of(8)
  chain = shelf.suffer(mishap, 1)
  expect cracked_places(shelf) == [1, 2, 3, 4, 5][..reached]
  expect chain.map(link => Int(link.place)) == cracked_places(shelf)
  expect chain[1..].all(link => link.cause == :ping and link.outcome == :cracked)
}

test "a muffled mug hears no ping, and passes none on" {
  var shelf = shelf_of(4)
  shelf.slots[2].is_muffled = true
  expect shelf.suffer(:window, 0).size == 2
  expect cracked_places(shelf) == [0, 1]
}

test "a cold mug breaks the chain" {
  var shelf = shelf_of(3)
  expect shelf.slots[1].mug.strike(:shiver, 100)
  expect shelf.suffer(:window, 0)[1..] == [Link { cause: :ping, place: 1, outcome: :too_cold }]
  expect cracked_places(shelf) == [0, 1]
}

test "a sneeze fires the handle down the whole shelf, but only once" {
  var shelf = shelf_of(9)
  shelf.slots[4].is_muffled = true
  chain = shelf.suffer(:sneeze, 1)
  expect chain[0].cause == :lost_handle and chain[1..].all(link => link.cause == :handle)
  expect cracked_places(shelf) == [1, 2, 3, 4, 5, 6, 7, 8]
  expect shelf.suffer(:sneeze, 1)[0].cause == :bare_sneeze
}

test "a handle flies past a cold mug, and a second sneeze is just a tap" {
  var shelf = shelf_of(3)
  expect shelf.slots[1].mug.strike(:shiver, 100)
  expect shelf.suffer(:sneeze, 0).map(link => link.outcome) == [:cracked, :too_cold, :cracked]

  var tapped = copy shelf
  _ = tapped.suffer(:tap, 0)
  _ = shelf.suffer(:sneeze, 0)
  expect shelf.slots[0].mug.crackle.pieces == tapped.slots[0].mug.crackle.pieces
}

test "a mug is cold after four drafts or seven taps" {
  (mishap, times) = each((Mishap.window, 4), (Mishap.tap, 7))
  var shelf = shelf_of(1)
  for _ in 0..times { expect shelf.suffer(mishap, 0)[0].outcome != :too_cold }
  expect shelf.suffer(mishap, 0)[0].outcome == :too_cold
}

type Quarter = Int where 0 <= it < 4

test "the chain names just the mugs that gained cracks" (
  mishaps: [(Mishap, Quarter); 7],
  seed: u8,
) {
  var shelf = shelf_of(4, seed)
  for (mishap, first) in mishaps {
    before = shelf.slots.map(slot => slot.mug.crackle.pieces.size)
    chain = shelf.suffer(mishap, first)
    for place, slot in shelf.slots {
      is_reported = chain.any(link => link.place == place and link.outcome == :cracked)
      expect is_reported == (slot.mug.crackle.pieces.size > before[place])
    }
  }
}
