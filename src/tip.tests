import math { pi }
import ./crackle { Stride }

fn at(x: Int, y: Int) -> Point { Point { x: F64(x), y: F64(y) } }

fn end_of(crackle: Crackle) -> (Int, Int) {
  last = crackle.pieces[crackle.pieces.size - 1]
  (last.x + last.dx, last.y + last.dy)
}

test "whichever crack comes second stops just short of the first" {
  var down_first = Crackle()
  expect crack(edit down_first, 1000, at(500, 0), at(500, 1000), 10)
  expect not crack(edit down_first, 1000, at(0, 300), at(900, 300), 10)
  expect end_of(down_first) == (499, 300)

  var across_first = Crackle()
  expect crack(edit across_first, 1000, at(0, 300), at(900, 300), 10)
  expect not crack(edit across_first, 1000, at(500, 0), at(500, 1000), 10)
  expect end_of(across_first) == (500, 299)
}

test "a crack that goes right round the mug stops at its own tail" {
  var crackle = Crackle()
  expect not crack(edit crackle, 1000, at(3000, 300), at(3000 + 2 * girth, 300), 10)
  expect end_of(crackle) == (2999, 300)
  expect crackle.pieces.sum(piece => Int(piece.dx)) == girth - 1
}

test "a crack is unbroken across the seam" (start: u8, run: i16, fall: u8) {
  var crackle = Crackle()
  from = at(Int(start) - 128, 100)
  expect crack(edit crackle, 1000, from, at(run, 900 - Int(fall)), 10)
  for index in 1..crackle.pieces.size {
    (before, after) = (crackle.pieces[index - 1], crackle.pieces[index])
    expect ((before.x + before.dx + girth) % girth, before.y + before.dy) == (after.x, after.y)
  }
}

test "a crack ends at the foot" {
  var crackle = Crackle()
  expect not crack(edit crackle, 1000, at(50, 900), at(50, 5000), 10)
  expect end_of(crackle) == (50, 1000)
}

test "there's no room on a crack, or across one" {
  var crackle = Crackle()
  expect crack(edit crackle, 1000, at(500, 0), at(500, 1000), 10)
  expect not has_room(crackle, 1000, at(500, 300), 0.0, 50.0)
  expect not has_room(crackle, 1000, at(540, 300), 0.0, 50.0)
  expect has_room(crackle, 1000, at(540, 300), pi / 2.0, 50.0)
  expect has_room(crackle, 1000, at(560, 300), 0.0, 50.0)
}

test "a step that's blocked ends right beside the older crack" (
  dx: Stride,
  dy: Stride,
  gap: Stride,
) {
  if dx == 0 { return }
  wall = 1 + gap.abs() % dx.abs()
  x = (dx.sign() * wall).floor_mod(girth)
  var crackle = Crackle()
  expect crack(edit crackle, 1000, at(x, 0), at(x, 1000), 10)
  older = crackle.pieces.size
  expect not advance(edit crackle, Piece { x: 0, y: 500, dx, dy })
  expect crackle.pieces[older..].sum(piece => Int(piece.dx)) == dx.sign() * (wall - 1)
}
