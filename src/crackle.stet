// The cracks on one mug, as short straight pieces on a cylinder. All coordinates are whole numbers,
// so whether two pieces meet has an exact answer. Ten units make one pixel of cloth.
import ./colorway { Colorway }
import ./palette { Color }

pub const girth = 4000  // Every mug is this far round.
pub const max_height = 4000
pub const max_stride = 40

// Pieces that meet start at most one cell apart, so only nine cells need searching.
const cell_size = 2 * max_stride
const columns = girth / cell_size
const rows = max_height / cell_size + 1

pub type Around = Int where 0 <= it < girth
pub type Depth = Int where 0 <= it <= max_height  // Measured down from the rim.
pub type Stride = Int where -max_stride <= it <= max_stride
pub type Width = Int where 1 <= it <= 200

// A piece of crack runs from (x, y) to (x + dx, y + dy), which may be past the seam.
pub data Piece { x: Around, y: Depth, dx: Stride, dy: Stride, width: Width = 1 }
  where dx != 0 or dy != 0

// How far it is from one place round the mug to another, by the shorter way.
fn shorter_way(from: Around, to: Around) -> Int {
  gap = to - from
  if gap > girth / 2 { gap - girth } else if gap < -girth / 2 { gap + girth } else { gap }
}

// Whether any point of `young` but its start lies on `older`. The start is left out because a crack
// carries on from its own last piece, and may branch from another.
pub fn runs_into(young: Piece, older: Piece) -> Bool {
  x = shorter_way(young.x, older.x)
  y = older.y - young.y
  if x.abs() > cell_size or y.abs() > cell_size { return false }

  // The lines meet at young_share / whole of the way along young, and likewise along older.
  whole = young.dx * older.dy - young.dy * older.dx
  young_share = x * older.dy - y * older.dx
  older_share = x * young.dy - y * young.dx
  if whole > 0 {
    return 0 < young_share <= whole and 0 <= older_share <= whole
  }

  if whole < 0 {
    return whole <= young_share < 0 and whole <= older_share <= 0
  }

  if older_share != 0 { return false }

  // They're on one line, so see where older's ends fall along young.
  start = x * young.dx + y * young.dy
  end = start + older.dx * young.dx + older.dy * young.dy
  max(start, end) > 0 and min(start, end) <= young.dx * young.dx + young.dy * young.dy
}

fn cell_of(piece: Piece) -> Int { piece.y / cell_size * columns + piece.x / cell_size }

// The cells in which a piece has to start for this one to run into it.
fn cells_near(piece: Piece) -> [Int; 9] {
  claim every cell in result { 0 <= cell < rows * columns }
  claim every older: Piece {
    if runs_into(piece, older) { result.has(cell_of(older)) }
  }

  column = piece.x / cell_size
  left = if column == 0 { columns - 1 } else { column - 1 }
  right = if column == columns - 1 { 0 } else { column + 1 }
  row = piece.y / cell_size
  above = max(row - 1, 0) * columns
  level = row * columns
  below = min(row + 1, rows - 1) * columns
  [
    above + left,
    above + column,
    above + right,
    level + left,
    level + column,
    level + right,
    below + left,
    below + column,
    below + right,
  ]
}

pub type Crackle {
  pub readonly pieces: List<Piece>,  // Oldest first.
  cells: List<List<Size>>,           // For each cell, the positions of the pieces that start in it.
  dyes: List<Color>,                 // The colors of the oldest pieces. The rest haven't been dyed.
}
  // No crack runs into an older one.
  claim every young in 0..@pieces.size {
    every older in 0..young { not runs_into(@pieces[young], @pieces[older]) }
  }
  claim @dyes.size <= @pieces.size
  claim @cells.size == rows * columns
  claim every at, piece in @pieces { @cells[cell_of(piece)].has(at) }
  claim every cell in @cells {
    every at in cell { at < @pieces.size }
  }

pub fn Crackle.new() -> Crackle {
  claim result.pieces.is_empty()

  Crackle { pieces: [], cells: List.filled(rows * columns, List<Size>()), dyes: [] }
}

// Whether all that's happened since `earlier` is that cracks have opened, if that.
pub spec fn Crackle.has_grown_from(self, earlier: Crackle) -> Bool {
  earlier.pieces.is_prefix_of(@pieces) and @dyes == earlier.dyes
}

pub fn Crackle.blocks(self, piece: Piece) -> Bool {
  claim result == any older in @pieces { runs_into(piece, older) }

  cells_near(piece).any(cell => @cells[cell].any(at => runs_into(piece, @pieces[at])))
}

// Adds the piece unless it runs into an older one, and returns whether it did.
pub fn Crackle.add(edit self, piece: Piece) -> Bool {
  claim result == every older in old @pieces { not runs_into(piece, older) }
  claim @pieces == if result { old @pieces + [piece] } else { old @pieces }

  // A new crack is bare, whatever was rubbed in before it, and the others keep their dye.
  claim @dye(old @pieces.size) is none
  claim every at in 0..old @pieces.size { @dye(at) == (old self).dye(at) }

  if @blocks(piece) { return false }
  @cells[cell_of(piece)].push(@pieces.size)
  @pieces.push(piece)
  true
}

// The color of the piece at this position, or none if it's bare.
pub fn Crackle.dye(self, at: Size) -> Color? { @dyes.get(at) }

// Whether the cracks are the same, every bare one took the color, and every other kept its own.
pub spec fn Crackle.is_rubbed_from(self, earlier: Crackle, color: Color) -> Bool {
  @pieces == earlier.pieces
    and every at in 0..@pieces.size { @dye(at) == (earlier.dye(at) else color) }
}

pub fn Crackle.rub(edit self, color: Color) {
  claim @is_rubbed_from(old self, color)

  @dyes.grow_to(@pieces.size, color)
}

pub fn Crackle.recolor(edit self, colorway: Colorway) {
  @dyes = @dyes.map(dye => colorway.printed_for(dye))
}

// The rule without the arithmetic of `runs_into`. Take any fraction of the way along young, past
// its start, and any fraction of the way along older, on any turn of the mug. If those are the same
// point, then young runs into older.
pub proof fn sharing_a_point_is_running_into(
  young: Piece,
  older: Piece,
  turn: Int,
  along_young: Int,
  along_older: Int,
  parts: Int,
) {
  require 0 < along_young <= parts, 0 <= along_older <= parts
  require young.x * parts + young.dx * along_young
    == (older.x + turn * girth) * parts + older.dx * along_older
  require young.y * parts + young.dy * along_young == older.y * parts + older.dy * along_older
  claim runs_into(young, older)

  x = older.x + turn * girth - young.x
  y = older.y - young.y
  is_near(x, young.dx, older.dx, along_young, along_older, parts)
  is_near(y, young.dy, older.dy, along_young, along_older, parts)
  prove x == shorter_way(young.x, older.x)

  whole = young.dx * older.dy - young.dy * older.dx
  young_share = x * older.dy - y * older.dx
  older_share = x * young.dy - y * young.dx
  is_share(young_share, whole, along_young, parts)
  is_share(older_share, whole, along_older, parts)

  start = x * young.dx + y * young.dy
  span = older.dx * young.dx + older.dy * young.dy
  length = young.dx * young.dx + young.dy * young.dy
  overlaps(start, span, length, along_young, along_older, parts)
}

proof fn is_near(gap: Int, first: Stride, second: Stride, a: Int, b: Int, parts: Int) {
  require 0 < a <= parts, 0 <= b <= parts, gap * parts == first * a - second * b
  claim -cell_size <= gap <= cell_size
}

proof fn is_share(share: Int, whole: Int, along: Int, parts: Int) {
  require 0 <= along <= parts, parts > 0, share * parts == whole * along
  claim min(whole, 0) <= share <= max(whole, 0)
  claim if whole != 0 and along > 0 { share != 0 }
}

proof fn overlaps(start: Int, span: Int, length: Int, a: Int, b: Int, parts: Int) {
  require 0 < a <= parts, 0 <= b <= parts, length > 0, start * parts + span * b == length * a
  claim max(start, start + span) > 0 and min(start, start + span) <= length
}
