// Moves the tip of a crack across a mug. Its route is worked out in floats, on a flat sheet that
// repeats, and this is where that route is wrapped round the mug as pieces.
import ./crackle { Crackle, Piece, Width, girth, runs_into }
import ./glaze { Height }
import ./plane { Point, whole }

// This is short enough that a step's ends are within max_stride after they're rounded.
pub const step_length = 32.0

// The piece between two places on the sheet, or none if they're the same place.
fn piece_between(from: (Int, Int), to: (Int, Int), width: Width) -> Piece? {
  claim (result is none) == (from == to)

  // Wherever the seam falls, the piece begins and ends where the route does, so the next one joins.
  claim if result is some(piece) {
    piece.x == from.0.floor_mod(girth)
      and piece.y == from.1
      and (piece.x + piece.dx).floor_mod(girth) == to.0.floor_mod(girth)
      and piece.y + piece.dy == to.1
  }

  if from == to { return none }
  (dx, dy) = (to.0 - from.0, to.1 - from.1)
  Piece { x: from.0.floor_mod(girth), y: from.1, dx, dy, width }
}

// A route that goes past the rim or the foot ends on it.
fn on_mug(point: Point, height: Height) -> (Int, Int) {
  (whole(point.x), whole(point.y).clamp(0, height))
}

pub fn is_on_mug(point: Point, height: Height) -> Bool { 0.0 <= point.y <= F64(height) }

// Where a point of the sheet is on the mug.
pub spec fn wrapped(point: Point, height: Height) -> (Int, Int) {
  (x, y) = on_mug(point, height)
  (x.floor_mod(girth), y)
}

spec fn end_of_piece(piece: Piece) -> (Int, Int) {
  ((piece.x + piece.dx).floor_mod(girth), piece.y + piece.dy)
}

// Whether all that's been added is one unbroken line from `root`, which may have no length.
pub spec fn adds_one_line(earlier: Crackle, later: Crackle, root: (Int, Int)) -> Bool {
  (first, pieces) = (earlier.pieces.size, later.pieces)
  later.has_grown_from(earlier) and every at in first..pieces.size {
    (pieces[at].x, pieces[at].y) == if at == first { root } else { end_of_piece(pieces[at - 1]) }
  }
}

// Where that line has got to.
pub spec fn end_of_line(earlier: Crackle, later: Crackle, root: (Int, Int)) -> (Int, Int) {
  size = later.pieces.size
  if size > earlier.pieces.size { end_of_piece(later.pieces[size - 1]) } else { root }
}

// Cracks a straight line, as far as the first older crack or the mug's edge. Returns whether it got
// all the way.
pub fn crack(edit crackle: Crackle, height: Height, from: Point, to: Point, width: Width) -> Bool {
  // The first step that meets an older crack is the last, and only that or an edge stops it.
  claim before advance(_) { not advance returned false }
  claim result == not (advance returned false or is_on_mug returned false)
  claim never uses Crackle.add except [advance]

  spec root = wrapped(from, height)
  claim adds_one_line(old crackle, crackle, root)
  claim if result {
    end_of_line(old crackle, crackle, root) == wrapped(to, height)
  }

  angle = from.angle_to(to)
  var at = from
  loop {
    invariant end_of_line(old crackle, crackle, root) == wrapped(at, height)

    is_last = at.distance_to(to) <= step_length
    next = if is_last { to } else { at.moved(angle, step_length) }
    step = piece_between(on_mug(at, height), on_mug(next, height), width)
    if step is some(piece) and not advance(edit crackle, piece) { return false }
    if not is_on_mug(next, height) { return false }
    if is_last { return true }
    at = next
  }
}

// Takes one step, or as much of it as fits before an older crack. Returns whether it all did.
fn advance(edit crackle: Crackle, step: Piece) -> Bool {
  claim result == every older in old crackle.pieces { not runs_into(step, older) }
  claim if result { crackle.pieces == old crackle.pieces + [step] }
  claim crackle.pieces.size <= old crackle.pieces.size + 1
  claim adds_one_line(old crackle, crackle, (step.x, step.y))

  if crackle.add(step) { return true }
  close_gap(edit crackle, step)
  false
}

// Adds as much as fits of a piece that's blocked. The gap that's left is far too small to see.
fn close_gap(edit crackle: Crackle, blocked: Piece) {
  parts = max(blocked.dx.abs(), blocked.dy.abs())
  for part in reverse 1..parts {
    (dx, dy) = (blocked.dx * part / parts, blocked.dy * part / parts)
    if crackle.add(Piece { ..blocked, dx, dy }) { return }
  }
}

// The shortest piece that ends at this place. It runs into any crack that passes through there.
fn probe_of(place: (Int, Int)) -> Piece {
  Piece { x: (place.0 - 1).floor_mod(girth), y: place.1, dx: 1, dy: 0 }
}

// Whether a crack can grow both ways from here. From a point on an older one, it would cross that.
pub spec fn is_clear(crackle: Crackle, point: Point, height: Height) -> Bool {
  every older in crackle.pieces { not runs_into(probe_of(on_mug(point, height)), older) }
}

// Whether the point is clear of cracks, and so is a line through it, this far to each side.
pub fn has_room(crackle: Crackle, height: Height, point: Point, angle: F64, room: F64) -> Bool {
  claim if result { is_clear(crackle, point, height) }

  if crackle.blocks(probe_of(on_mug(point, height))) { return false }

  steps = whole((room / step_length).ceil())
  for step in 0..steps {
    for way in [1.0, -1.0] {
      from = point.moved(angle, way * room * F64(step) / F64(steps))
      to = point.moved(angle, way * room * F64(step + 1) / F64(steps))
      probe = piece_between(on_mug(from, height), on_mug(to, height), 1)
      if probe is some(piece) and crackle.blocks(piece) { return false }
    }
  }

  true
}
