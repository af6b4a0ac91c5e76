import ./crackle { Piece }
import ./glaze { Coat }

fn painted(coats: [Coat], seed: Int = 1) -> Mug {
  var mug = Mug(:cream, 1200, random.new(seed))
  mug.glaze.coats.extend(coats)
  mug
}

test "cracks crowd into thick glaze, and are wider there" {
  var mug = painted([Coat { motif: :spot, copies: 2, size: 90 }])  // This covers 38% of the mug.
  expect mug.strike(:shiver, 30) and mug.strike(:shiver, 30)
  var thick = List<Int>(), thin = List<Int>()
  for piece in mug.crackle.pieces {
    surface = mug.glaze.surface(Point { x: F64(piece.x), y: F64(piece.y) })
    if surface.thickness == :thick { thick.push(piece.width) } else { thin.push(piece.width) }
  }

  expect thick.size > 2 * thin.size > 0
  expect thick.sum() / thick.size > 2 * thin.sum() / thin.size
}

test "each chill keeps the old cracks and adds more, until the mug is cold" {
  var mug = painted([Coat { motif: :fan, copies: 2 }])
  for _ in 0..3 {
    before = copy mug.crackle.pieces
    expect mug.strike(:shiver, 40)
    expect mug.crackle.pieces[..before.size] == before
  }

  expect mug.heat == 0
  expect not mug.strike(:shiver, 40)
}

test "no crack leaves the mug, whatever the coat and the blow" (
  coat: Coat,
  blow: Blow,
  seed: u8,
  loss: Heat,
) {
  var mug = Mug(:cream, 300, random.new(seed))
  mug.glaze.coats.push(coat)
  _ = mug.strike(blow, loss)
  expect mug.crackle.pieces.all(piece => piece.y <= 300 and 0 <= piece.y + piece.dy <= 300)
}

fn bold_pieces(mug: Mug) -> List<Piece> { mug.crackle.pieces.filter(piece => piece.width >= 24) }

test "on a bare mug, only a blow leaves bold cracks" {
  var mug = painted([])
  blow = each(Blow.shiver, Blow.draft, Blow.spoon(Aim {}), Blow.handle)
  expect mug.strike(blow, 20)
  expect bold_pieces(mug).is_empty() == (blow == :shiver)
}

test "a spoon's web starts where it was aimed, and spreads over the seam" {
  var mug = painted([])
  expect mug.strike(:spoon(Aim { up: 25, turn: 50 }), 20)
  first = mug.crackle.pieces[0]
  expect first.x <= 70 and (first.y - 900).abs() <= 70
  expect bold_pieces(mug).any(piece => piece.x > girth - 200)
}

test "the order of two blows shapes the picture" {
  var spoon_first = painted([]), spoon_last = painted([])
  expect spoon_first.strike(:spoon(Aim {}), 20) and spoon_first.strike(:draft, 20)
  expect spoon_last.strike(:draft, 20) and spoon_last.strike(:spoon(Aim {}), 20)
  expect spoon_first.crackle.pieces != spoon_last.crackle.pieces
}
