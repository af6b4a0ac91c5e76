fn at(x: Int, y: Int) -> Point { Point { x: F64(x), y: F64(y) } }

test "a later coat covers an earlier one, and bare parts are thin" {
  glaze = Glaze {
    height: 2000,
    coats: [Coat { motif: :spot }, Coat { motif: :spot, thickness: :thin, size: 20 }],
  }

  expect glaze.surface(at(2000, 1000)).patch == Patch { coat: 1, place: 0 }
  expect glaze.surface(at(2000, 1000)).thickness == :thin
  expect glaze.surface(at(2500, 1000)).thickness == :thick
  expect glaze.surface(at(2900, 1000)) is Surface { thickness: :thin, patch: none, .. }
}

test "a spot on the seam shows on both sides of it" {
  glaze = Glaze { height: 2000, coats: [Coat { motif: :spot, turn: 50 }] }
  expect glaze.surface(at(each(0, 700, girth - 700), 1000)).thickness == :thick
  expect glaze.surface(at(girth / 2, 1000)).thickness == :thin
}

test "the glaze is the same on every turn of the mug" (coat: Coat, x: crackle.Around, y: Depth) {
  glaze = Glaze { height: 3000, coats: [coat] }

  // This is off the whole numbers, where two copies can be equally near.
  point = Point { x: F64(x) + 0.318, y: F64(y) + 0.271 }
  here = glaze.surface(point)
  turns = each(-1, 2)
  there = glaze.surface(Point { ..point, x: point.x + F64(girth * turns) })
  expect here.thickness == there.thickness
  expect there.patch
    == here.patch.map(patch => Patch { ..patch, place: patch.place + turns * coat.copies })
  expect (here.grain - there.grain).sin().abs() < 1e-6
}

test "the sides that are drawn are the edge that cracks feel" {
  motif = each(Motif.all)
  tilt: Degrees = if motif == :wave { 0 } else { each(0, 70) }
  glaze = Glaze { height: 2000, coats: [Coat { motif, tilt }] }
  for side in glaze.sides(Patch { coat: 0, place: 0 }) {
    for step in 5..points_per_side by 10 {
      inward = side[step - 1].angle_to(side[step + 1]) + pi / 2.0
      expect glaze.surface(side[step].moved(inward, 2.0)).thickness == :thick
      expect glaze.surface(side[step].moved(inward, -2.0)).thickness == :thin
    }
  }
}

test "cracks feel all of every copy, even where it reaches past its neighbors" {
  motif = each(Motif.spot, Motif.fan, Motif.spiral, Motif.leaf)
  glaze = Glaze { height: 2000, coats: [Coat { motif, copies: 9, tilt: 40 }] }
  for side in glaze.sides(Patch { coat: 0, place: each(0, 8) }) {
    for step in 5..points_per_side by 10 {
      inward = side[step - 1].angle_to(side[step + 1]) + pi / 2.0
      expect glaze.surface(side[step].moved(inward, 2.0)).thickness == :thick
    }
  }
}

test "each wave starts where the last one ended, and the last meets the first" (coat: Coat) {
  glaze = Glaze { height: 3000, coats: [Coat { ..coat, motif: :wave, tilt: 0 }] }
  for place in 0..coat.copies {
    left = glaze.sides(Patch { coat: 0, place })
    right = glaze.sides(Patch { coat: 0, place: (place + 1) % coat.copies })
    seam = if place == coat.copies - 1 { F64(girth) } else { 0.0 }

    // The top side runs to the right, and the bottom one back again.
    expect left[0][points_per_side].distance_to(right[0][0].moved(0.0, seam)) < 1e-6
    expect left[1][0].distance_to(right[1][points_per_side].moved(0.0, seam)) < 1e-6
  }
}
