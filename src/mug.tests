import ./crackle { Piece }

fn painted(coats: [Coat], seed: Int = 1) -> Mug {
  var mug = Mug(:cream, 1200, random.new(seed))
  mug.glaze.coats.extend(coats)
  mug
}

test "cracks crowd into thick glaze, and are wider there" {
  var mug = painted([Coat { motif: :spot, copies: 2, size: 90 }])  // This covers 38% of the mug.
  expect mug.strike(:shiver, 30) and mug.strike(:shiver, 30)
  var thick = List<Int>(), thin = List<Int>()
  for piece in mug.crackle.pieces {
    surface = mug.glaze.surface(Point { x: F64(piece.x), y: F64(piece.y) })
    if surface.thickness == :thick { thick.push(piece.width) } else { thin.push(piece.width) }
  }

  expect thick.size > 2 * thin.size > 0
  expect thick.sum() / thick.size > 2 * thin.sum() / thin.size
}

test "each chill keeps the old cracks and adds more, until the mug is cold" {
  var mug = painted([Coat { motif: :fan, copies: 2 }])
  for _ in 0..3 {
    before = copy mug.crackle.pieces
    expect mug.strike(:shiver, 40)
    expect mug.crackle.pieces[..before.size] == before
  }

  expect mug.heat == 0
  expect not mug.strike(:shiver, 40)
}

test "no crack leaves the mug, whatever the coat and the blow" (
  coat: Coat,
  blow: Blow,
  seed: u8,
  loss: Heat,
) {
  var mug = Mug(:cream, 300, random.new(seed))
  mug.glaze.coats.push(coat)
  _ = mug.strike(blow, loss)
  expect mug.crackle.pieces.all(piece => piece.y <= 300 and 0 <= piece.y + piece.dy <= 300)
}

fn bold_pieces(mug: Mug) -> List<Piece> { mug.crackle.pieces.filter(piece => piece.width >= 24) }

test "on a bare mug, only a blow leaves bold cracks" {
  var mug = painted([])
  blow = each(Blow.shiver, Blow.draft, Blow.spoon(Aim {}), Blow.handle)
  expect mug.strike(blow, 20)
  expect bold_pieces(mug).is_empty() == (blow == :shiver)
}

test "a spoon's web starts where it was aimed, and spreads over the seam" {
  var mug = painted([])
  expect mug.strike(:spoon(Aim { up: 25, turn: 50 }), 20)
  first = mug.crackle.pieces[0]
  expect first.x <= 70 and (first.y - 900).abs() <= 70
  expect bold_pieces(mug).any(piece => piece.x > girth - 200)
}

test "the order of two blows shapes the picture" {
  var spoon_first = painted([]), spoon_last = painted([])
  expect spoon_first.strike(:spoon(Aim {}), 20) and spoon_first.strike(:draft, 20)
  expect spoon_last.strike(:draft, 20) and spoon_last.strike(:spoon(Aim {}), 20)
  expect spoon_first.crackle.pieces != spoon_last.crackle.pieces
}

// Two upright cracks from the rim to the foot, which fence off the middle of the mug.
fn Mug.fence(edit self) {
  for x in [1800.0, 2200.0] {
    expect tip.crack(edit @crackle, 1200, Point { x, y: 0.0 }, Point { x, y: 1200.0 }, 10)
  }
}

// How far to the left and the right the pieces reach.
fn span_of(pieces: [Piece]) -> (Int?, Int?) {
  ends = pieces.map(piece => piece.x + piece.dx)
  (ends.min(), ends.max())
}

test "a crack round the edge of a patch ends at the older ones on each side" {
  var mug = painted([Coat { motif: :spot }])
  mug.fence()
  older = mug.crackle.pieces.size
  patch = Patch { coat: 0, place: 0 }
  side = mug.glaze.sides(patch)[0]
  top = side.size * 3 / 4
  for way in [1, -1] { mug.follow_edge(side[top], patch, side, top, way, 0.0, 10) }
  expect span_of(mug.crackle.pieces[older..]) == (1801, 2199)
}

test "a crack that races through the glaze ends at the older ones on each side" (seed: u8) {
  var mug = painted([Coat { motif: :spot, size: 200 }], seed)
  mug.fence()
  older = mug.crackle.pieces.size
  mug.split(Point { x: 2000.0, y: 600.0 }, 0.0, :curling(0.0))
  expect span_of(mug.crackle.pieces[older..]) == (1801, 2199)
}

test "thick glaze cracks round its edge, unless that's under a later coat" {
  spot = Coat { motif: :spot, size: 50 }  // Its radius is 300.
  var bare = painted([spot]), buried = painted([spot, Coat { motif: :spot, thickness: :thin }])
  bare.crack_edges()
  buried.crack_edges()
  expect buried.crackle.pieces.is_empty()
  expect bare.crackle.pieces.size > 50
  for piece in bare.crackle.pieces {
    expect 280.0 < F64(piece.x - 2000).hypot(F64(piece.y - 600)) < 301.0
  }
}

test "a spot that meets itself round the back has no edge there to crack" {
  var mug = Mug(:cream, 4000, random.new(1))
  mug.glaze.coats.push(Coat { motif: :spot, size: 150 })  // This covers the whole mug.
  mug.crack_edges()
  expect mug.crackle.pieces.size == 0
}

// The stretches of the first coat's outline that border on thin glaze, as a center and a reach.
fn Mug.open_edges(self) -> List<(Point, F64)> {
  var edges = List<(Point, F64)>()
  for place in 0..@glaze.coats[0].copies {
    for side in @glaze.sides(Patch { coat: 0, place }) {
      for index, point in side {
        if @glaze.surface(point.moved(inward(side, index), -2.0)).thickness == :thin {
          edges.push((point, point.distance_to(side[max(index - 1, 0)]) + 2.0 * step_length))
        }
      }
    }
  }

  edges
}

test "an edge only cracks where the thick glaze really ends" (coat: Coat, seed: u8) {
  set_time_limit(120s)
  var mug = Mug(:cream, each(700, 4000), random.new(seed))
  mug.glaze.coats.push(Coat { ..coat, thickness: :thick, copies: each(1, 2, coat.copies) })
  mug.crack_edges()
  edges = mug.open_edges()
  for piece in mug.crackle.pieces {
    expect edges.any(((center, reach)) => {
      across = (F64(piece.x) - center.x).floor_mod(F64(girth))
      min(across, F64(girth) - across).hypot(F64(piece.y) - center.y) <= reach
    })
  }
}
