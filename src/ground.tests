import ./crackle { Around, girth }
import ./glaze { Coat, Percent }

fn ground_of(coats: [Coat]) -> Ground { Ground(:cream, Glaze { height: 2000, coats: copy coats }) }

fn Ground.at(self, x: Int, y: Int) -> Color { @color_at(Point { x: F64(x), y: F64(y) }) }

test "the last colored coat shows, even through clear glaze" {
  ground = ground_of([
    Coat { motif: :spot, tint: :indigo },
    Coat { motif: :spot, tint: :crimson, thickness: :thin, size: 20 },
    Coat { motif: :spot, size: 100 },
  ])
  expect [2000, 2500, 2900].map(x => ground.at(x, 1000)) == [:crimson, :indigo, :cream]
}

test "a coat can be left out, along with any that has its edge" {
  spot = Coat { motif: :spot, size: 20 }
  ground = ground_of([
    Coat { motif: :spot, tint: :indigo },
    Coat { ..spot, tint: :crimson },
    Coat { ..spot, tint: :marigold, thickness: :thin },
  ])
  expect ground.color_without(spot, Point { x: 2000.0, y: 1000.0 }) == :indigo
}

test "glaze spreads past its edge, on every turn and over the seam" {
  ground = ground_of([Coat { motif: :spot, tint: :indigo, turn: 50 }])  // Its radius is 800.
  (seam, way) = (girth * each(-1, 0, 1, 5), each(-1, 1))
  expect ground.at(seam + way * 805, 1000) == :indigo == ground.at(seam, 1000 + way * 805)
  expect ground.at(seam + way * 807, 1000) == :cream == ground.at(seam, 1000 + way * 807)
}

test "a point past the rim has the color that's on the rim" {
  ground = ground_of([Coat { motif: :spot, tint: :indigo, copies: 2, size: 110 }])
  expect ground.at(2000, 0) == :cream == ground.at(2000, -50)
  expect ground.at(1000, 0) == :indigo == ground.at(1000, -500)
}

test "colored glaze shows wherever a crack would feel it" (coat: Coat, x: Around, down: Percent) {
  glaze = Glaze { height: 700, coats: [Coat { ..coat, tint: :indigo }] }
  ground = Ground(:cream, glaze)
  for step in 0..100 {
    point = Point { x: F64(x + 41 * step), y: F64(7 * down) }
    expect glaze.surface(point).patch is none or ground.color_at(point) == :indigo
  }
}
