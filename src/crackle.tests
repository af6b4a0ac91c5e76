const upright = Piece { x: 100, y: 100, dx: 0, dy: 40 }

test "a piece runs into one that it crosses, touches or lies along" {
  expect runs_into(Piece { x: 90, y: 120, dx: 20, dy: 0 }, upright)
  expect runs_into(Piece { x: 90, y: 120, dx: 10, dy: 0 }, upright)
  expect runs_into(Piece { x: 90, y: 140, dx: 20, dy: 0 }, upright)
  expect runs_into(Piece { x: 100, y: 140, dx: 0, dy: -5 }, upright)
}

test "a piece may stop short of another, carry on from it, or branch from it" {
  expect not runs_into(Piece { x: 90, y: 120, dx: 9, dy: 0 }, upright)
  expect not runs_into(Piece { x: 101, y: 100, dx: 0, dy: 40 }, upright)
  expect not runs_into(Piece { x: 100, y: 140, dx: 0, dy: 40 }, upright)
  expect not runs_into(Piece { x: 100, y: 120, dx: 20, dy: 0 }, upright)
}

test "an older crack blocks the way across the seam, from either side" {
  var crackle = Crackle()
  expect crackle.add(Piece { x: 5, y: 100, dx: 0, dy: 40 })
  expect not crackle.add(Piece { x: girth - 10, y: 120, dx: 30, dy: 0 })
  expect crackle.add(Piece { x: girth - 5, y: 300, dx: 0, dy: 40 })
  expect not crackle.add(Piece { x: 10, y: 320, dx: -30, dy: 0 })
  expect crackle.pieces.size == 2
}

// Small pieces close to the seam, so that they often meet.
type Small = Int where -3 <= it <= 3
data Scratch { x: Small, y: Small, dx: Small, dy: Small } where dx != 0 or dy != 0

fn Scratch.piece(self) -> Piece {
  Piece { x: @x.floor_mod(girth), y: @y + 80, dx: @dx, dy: @dy }
}

// Tries every fraction of the way along both. Pieces this small can only meet at these fractions.
fn share_a_point(young: Scratch, older: Scratch) -> Bool {
  for parts in 1..=18 {
    for a in 1..=parts {
      for b in 0..=parts {
        if young.x * parts + young.dx * a == older.x * parts + older.dx * b
            and young.y * parts + young.dy * a == older.y * parts + older.dy * b {
          return true
        }
      }
    }
  }

  false
}

test "a piece is refused just when it shares a point with an older one" (scratches: [Scratch; 8]) {
  var crackle = Crackle(), kept = List<Scratch>()
  for scratch in scratches {
    is_free = not kept.any(older => share_a_point(scratch, older))
    expect crackle.add(scratch.piece()) == is_free
    if is_free { kept.push(scratch) }
  }
}

test "dye colors only the bare cracks that exist so far" {
  var crackle = Crackle()
  crackle.rub(:cream)
  expect crackle.add(upright)
  crackle.rub(:indigo)
  expect crackle.add(Piece { ..upright, x: 200 })
  crackle.rub(:crimson)
  crackle.rub(:marigold)
  expect crackle.add(Piece { ..upright, x: 300 })
  expect crackle.dye(0) == :indigo and crackle.dye(1) == :crimson and crackle.dye(2) is none
}
