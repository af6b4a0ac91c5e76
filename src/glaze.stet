// The coats of glaze on one mug, and what a crack finds at each point.
import math { pi, tau }
import ./crackle { Depth, girth }
import ./limits { max_coats }
import ./motif { Motif }
import ./palette { Color }
import ./plane { Point, whole }

pub type Thickness = thick | thin
pub type Copies = Int where 1 <= it <= 50
pub type Scale = Int where 1 <= it <= 200
pub type Percent = Int where 0 <= it <= 100
pub type Degrees = Int where 0 <= it <= 360
pub type Height = Depth where it > 0

// One motif, repeated evenly round the mug. That's why a pattern always meets itself at the seam.
pub data Coat {
  motif: Motif,
  thickness: Thickness = :thick,
  tint: Color? = none,  // None for clear glaze.
  copies: Copies = 1,
  size: Scale = 80,   // The motif's height, as a percentage of the mug's.
  up: Percent = 50,   // Where its center is, from the foot to the rim.
  turn: Percent = 0,  // How far it's moved toward the next copy.
  tilt: Degrees = 0,  // Clockwise.
} where motif != :wave or tilt == 0

// One copy of the motif in one coat. Places count on past the seam, so a copy that reaches right
// round the mug overlaps itself just as it would a neighbor.
pub data Patch { coat: Size, place: Int }

// The glaze at one point. `grain` is the direction of the brush, and `patch` is none on bare parts.
pub data Surface { thickness: Thickness, grain: F64, patch: Patch? }

pub data Glaze { height: Height, coats: List<Coat> = [] } where coats.size <= max_coats

const points_per_side = 140

pub fn Coat.gap(self) -> F64 { F64(girth) / F64(@copies) }

pub fn Coat.has_same_edge(self, other: Coat) -> Bool {
  self == Coat { ..other, thickness: @thickness, tint: @tint }
}

fn Coat.radius(self, height: Height) -> F64 { F64(@size * height) / 200.0 }

fn Coat.half_gap(self, height: Height) -> F64 { @gap() / 2.0 / @radius(height) }

fn Coat.center(self, place: Int, height: Height) -> Point {
  Point {
    x: @gap() * (F64(place) + 0.5 + F64(@turn) / 100.0),
    y: F64(height * (100 - @up)) / 100.0,
  }
}

// The copy that covers this point, and its grain there. Where copies overlap, the nearest wins.
fn Coat.cover(self, point: Point, height: Height) -> (Int, F64)? {
  radius = @radius(height)
  half_gap = @half_gap(height)
  reach = @motif.reach(half_gap) * radius
  tilt = F64(@tilt).to_radians()
  gaps = (point.x - @center(0, height).x) / @gap()
  var place = whole(gaps), hop = if gaps >= F64(place) { 1 } else { -1 }
  loop {
    center = @center(place, height)
    offset = Point { x: (point.x - center.x) / radius, y: (point.y - center.y) / radius }
    if offset.x.abs() * radius > reach + 1.0 { return none }
    if @motif != :wave and offset.y.abs() * radius > reach { return none }
    if @motif.grain(offset.rotated(-tilt), half_gap) is some(grain) { return (place, grain + tilt) }

    // Try the copies on each side in turn, working outward.
    place += hop
    hop = -hop - hop.sign()
  }
}

// The point may be on any turn of the mug.
pub fn Glaze.surface(self, point: Point) -> Surface {
  for index, coat in reverse @coats {
    if coat.cover(point, @height) is some((place, grain)) {
      return Surface { thickness: coat.thickness, grain, patch: Patch { coat: index, place } }
    }
  }

  // The mug was dipped in thin glaze, which ran down it unevenly.
  round = tau * point.x / F64(girth)
  run = 0.6 * (3.0 * round + point.y / 330.0).sin() + 0.5 * (5.0 * round - point.y / 510.0).cos()
  Surface { thickness: :thin, grain: pi / 2.0 + run, patch: none }
}

// The sides of a patch, clockwise. They aren't wrapped, so they may go past the seam.
pub fn Glaze.sides(self, patch: Patch) -> List<List<Point>> {
  coat = @coats[patch.coat]
  center = coat.center(patch.place, @height)
  radius = coat.radius(@height)
  List.filled_by(coat.motif.sides, side => List.filled_by(points_per_side + 1, step => {
    point = coat.motif.edge(side, F64(step) / F64(points_per_side), coat.half_gap(@height))
      .rotated(F64(coat.tilt).to_radians())
    Point { x: center.x + radius * point.x, y: center.y + radius * point.y }
  }))
}

// The corners of the shape that's printed for a patch.
pub fn Glaze.border(self, patch: Patch) -> List<Point> { @sides(patch).flat_map(side => copy side) }
