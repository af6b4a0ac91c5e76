import ./glaze { Coat }

fn painted(coats: [Coat], seed: Int = 1) -> Mug {
  var mug = Mug(:cream, 1200, random.new(seed))
  mug.glaze.coats.extend(coats)
  mug
}

test "cracks crowd into thick glaze, and are wider there" {
  var mug = painted([Coat { motif: :spot, copies: 2, size: 90 }])  // This covers 38% of the mug.
  expect mug.chill(30) and mug.chill(30)
  var thick = List<Int>(), thin = List<Int>()
  for piece in mug.crackle.pieces {
    surface = mug.glaze.surface(Point { x: F64(piece.x), y: F64(piece.y) })
    if surface.thickness == :thick { thick.push(piece.width) } else { thin.push(piece.width) }
  }

  expect thick.size > 2 * thin.size > 0
  expect thick.sum() / thick.size > 2 * thin.sum() / thin.size
}

test "each chill keeps the old cracks and adds more, until the mug is cold" {
  var mug = painted([Coat { motif: :fan, copies: 2 }])
  for _ in 0..3 {
    before = copy mug.crackle.pieces
    expect mug.chill(40)
    expect mug.crackle.pieces[..before.size] == before
  }

  expect mug.heat == 0
  expect not mug.chill(40)
}

test "any coat cracks without leaving the mug" (coat: Coat, seed: u8, loss: Heat) {
  var mug = Mug(:cream, 300, random.new(seed))
  mug.glaze.coats.push(coat)
  _ = mug.chill(loss)
  expect mug.crackle.pieces.all(piece => piece.y <= 300 and 0 <= piece.y + piece.dy <= 300)
}
