// The color of clay or glaze that shows at each place on a mug, beneath the cracks.
//
// This follows the shapes that are printed, which aren't quite those that a crack feels. Clear
// glaze hides nothing, and colored glaze spreads a little, which closes any narrow gap.
import ./glaze { Coat, Glaze, Height, Patch }
import ./palette { Color }
import ./plane { Point, whole }

// How far colored glaze shows past its edge.
pub const spread = 6

const row_height = 20.0

// The border of one copy in a colored coat, as straight lines. Each is listed in every row that its
// glaze reaches. The other copies are `gap` apart, on and on past the seam.
type Stencil { coat: Coat, tint: Color, gap: F64, rows: List<List<(Point, Point)>> }

pub type Ground { clay: Color, height: Height, stencils: List<Stencil> }

pub fn Ground.new(clay: Color, glaze: Glaze) -> Ground {
  var stencils = List<Stencil>()
  for index, coat in glaze.coats {
    tint = coat.tint else continue
    corners = glaze.border(Patch { coat: index, place: 0 })
    stencils.push(Stencil { coat, tint, gap: coat.gap(), rows: rows_of(corners, glaze.height) })
  }

  Ground { clay, height: glaze.height, stencils }
}

fn row_at(y: F64) -> Int { whole((y / row_height).floor()) }

fn rows_of(corners: [Point], height: Height) -> List<List<(Point, Point)>> {
  var rows = List.filled(row_at(F64(height)) + 1, List<(Point, Point)>())
  for at, from in corners {
    to = corners[(at + 1) % corners.size]
    top = row_at(min(from.y, to.y) - F64(spread))
    bottom = row_at(max(from.y, to.y) + F64(spread))
    for row in max(top, 0)..min(bottom + 1, rows.size) { rows[row].push((from, to)) }
  }

  rows
}

// The point may be on any turn of the mug.
pub fn Ground.color_at(self, point: Point) -> Color {
  place = @on_mug(point)
  @stencils.last_where(stencil => stencil.covers(place))?.tint else @clay
}

// The color that the point would have without this coat, or any other that has the same edge.
pub fn Ground.color_without(self, coat: Coat, point: Point) -> Color {
  place = @on_mug(point)
  @stencils.last_where(stencil => {
    stencil.covers(place) and not coat.has_same_edge(stencil.coat)
  })?.tint else @clay
}

// Nothing is printed past the rim or the foot, so a point there has the color that's on it.
fn Ground.on_mug(self, point: Point) -> Point {
  Point { ..point, y: point.y.clamp(0.0, F64(@height)) }
}

fn Stencil.covers(self, point: Point) -> Bool {
  // Coming from the left, the borders that are entered, less those that are left again.
  var depth = 0
  for (from, to) in @rows[row_at(point.y)] {
    if (from.y <= point.y) != (to.y <= point.y) {
      x = from.x + (to.x - from.x) * (point.y - from.y) / (to.y - from.y)
      depth += if to.y < from.y { @last_copy(x, point) } else { -@last_copy(x, point) }
    }

    passed = @last_copy(max(from.x, to.x) + F64(spread), point)
    for place in passed + 1..=@last_copy(min(from.x, to.x) - F64(spread), point) {
      moved = Point { ..point, x: point.x - F64(place) * @gap }
      if moved.distance_to_line(from, to) <= F64(spread) { return true }
    }
  }

  depth != 0
}

// The place of the last copy in which the first one's `x` isn't to the right of the point.
fn Stencil.last_copy(self, x: F64, point: Point) -> Int { whole(((point.x - x) / @gap).floor()) }
