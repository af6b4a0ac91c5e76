// One hot mug, and the way that its glaze cracks as it cools.
import math { pi, tau }
import random
import ./colorway { Colorway }
import ./crackle { Crackle, Width, girth }
import ./glaze { Coat, Glaze, Height, Patch, Percent, Thickness }
import ./palette { Color }
import ./plane { Point, whole }
import ./tip { step_length }

pub const kiln_heat = 100

pub type Heat = Int where 0 <= it <= kiln_heat

pub type Mug {
  pub readonly clay: Color,
  pub glaze: Glaze,
  pub readonly crackle: Crackle,
  pub readonly heat: Heat,
  rng: random.Rng,
  pub readonly outlines: Map<Size, Outline> = Map(),  // By the position of each one's first piece.
}

// The pieces that one blow cracked round one coat, up to the position `end`.
pub data Outline { coat: Size, end: Size }

pub fn Mug.new(clay: Color, height: Height, rng: random.Rng) -> Mug {
  Mug { clay, glaze: Glaze { height }, crackle: Crackle(), heat: kiln_heat, rng }
}

pub fn Mug.rub(edit self, dye: Color) { @crackle.rub(dye) }

// The finished mug as it prints. Shades are chosen from this, and not from the script's colors,
// since a colorway can put a crack on its own color.
pub fn Mug.in_colorway(take self, colorway: Colorway) -> Mug {
  // Every crack and coat is just where it was.
  claim result.crackle.pieces == @crackle.pieces and identical(result.outlines, @outlines)
  claim result.glaze.height == @glaze.height and result.glaze.coats.size == @glaze.coats.size
  claim every at, coat in result.glaze.coats {
    coat == Coat { ..@glaze.coats[at], tint: coat.tint }
  }

  // Clay, glaze and dye all follow the colorway. Clear glaze stays clear, and a bare crack bare.
  claim result.clay == colorway.printed_for(@clay)
  claim every at, coat in result.glaze.coats {
    coat.tint == @glaze.coats[at].tint.map(tint => colorway.printed_for(tint))
  }

  claim every at in 0..@crackle.pieces.size {
    result.crackle.dye(at) == @crackle.dye(at).map(dye => colorway.printed_for(dye))
  }

  var mug = self
  mug.clay = colorway.printed_for(mug.clay)
  for edit coat in mug.glaze.coats {
    coat.tint = coat.tint.map(tint => colorway.printed_for(tint))
  }

  mug.crackle.recolor(colorway)
  mug
}

// What hits a mug. Each blow but a shiver leaves a mark of its own.
pub type Blow = shiver | draft | spoon(Aim) | handle

// A place on the mug, measured like the center of a coat with one copy.
pub data Aim { up: Percent = 50, turn: Percent = 0 }

// Takes heat from the mug, which cracks until its shards are small enough for the new strain.
// Returns whether any crack opened.
pub fn Mug.strike(edit self, blow: Blow, loss: Heat) -> Bool {
  // These two are proved to stop at an older crack, and there's no other way to make one.
  claim never uses Crackle.add except [Mug.run, Mug.follow_edge]
  claim never uses Crackle.add except [tip.crack]

  // The old cracks stay where they are and keep their dye, and the new ones are bare.
  claim @crackle.has_grown_from(old @crackle)
  claim every at in 0..old @crackle.pieces.size { @crackle.dye(at) == (old @crackle).dye(at) }
  claim every at in old @crackle.pieces.size..@crackle.pieces.size { @crackle.dye(at) is none }

  claim result == (@crackle.pieces.size > old @crackle.pieces.size)
  claim @heat == max(old @heat - loss, 0)
  claim if old @heat == 0 { not result }

  if @heat == 0 { return false }

  pieces_before = @crackle.pieces.size
  @heat = max(@heat - loss, 0)
  @crack_edges()
  match blow {
    :shiver => {}
    :draft => @crack_streaks()
    :spoon(aim) => @crack_web(aim)
    :handle => @crack_plume()
  }

  @craze()
  @crackle.pieces.size > pieces_before
}

// The first cracks gape, and later ones are finer.
fn Mug.gape(self) -> F64 { 14.0 + 0.36 * F64(@heat) }

// How far a new crack has to be from its neighbors, which have eased the strain around them.
fn Mug.spacing(self, thickness: Thickness) -> F64 {
  thick = 34.0 + 1.2 * F64(@heat)
  match thickness {
    :thick => thick
    :thin => 3.0 * thick
  }
}

// Widths come in steps, so that the cloth can draw many pieces with one stroke.
fn width_of(gape: F64) -> Width { 4 * max(whole(gape / 4.0), 1) }

fn Mug.between(edit self, low: F64, high: F64) -> F64 { low + (high - low) * @rng.float() }

fn Mug.anywhere(edit self) -> Point {
  Point { x: @between(0.0, F64(girth)), y: @between(0.0, F64(@glaze.height)) }
}

fn Mug.has_room(self, point: Point, angle: F64, room: F64) -> Bool {
  tip.is_on_mug(point, @glaze.height) and tip.has_room(@crackle, @glaze.height, point, angle, room)
}

// The strain is worst where thick glaze ends, so each patch cracks round its edge.
fn Mug.crack_edges(edit self) {
  for index in 0..@glaze.coats.size {
    if @glaze.coats[index].thickness == :thin { continue }
    start = @crackle.pieces.size
    for place in 0..@glaze.coats[index].copies {
      patch = Patch { coat: index, place }
      for side in @glaze.sides(patch) {
        for _ in 0..8 { @crack_edge(patch, side) }
      }
    }

    end = @crackle.pieces.size
    if end > start { @outlines[start] = Outline { coat: index, end } }
  }
}

fn Mug.crack_edge(edit self, patch: Patch, side: [Point]) {
  first = @rng.between(1, side.size - 2)
  inset = @between(0.0, 16.0)
  start = side[first].moved(inward(side, first), inset)
  if @is_buried(patch, side, first) or not @has_room(start, inward(side, first), 40.0) { return }

  @split_edge(start, patch, side, first, inset)
}

fn Mug.split_edge(edit self, start: Point, patch: Patch, side: [Point], first: Int, inset: F64) {
  proved require tip.is_clear(@crackle, start, @glaze.height)

  width = width_of(1.15 * @gape())
  for way in [1, -1] { @follow_edge(start, patch, side, first, way, inset, width) }
}

// Runs one crack along a side, one way from its point `first`, until it meets an older one, leaves
// the mug or runs out of edge.
fn Mug.follow_edge(
  edit self,
  start: Point,
  patch: Patch,
  side: [Point],
  first: Int,
  way: Int,
  inset: F64,
  width: Width,
) {
  // Once it's been stopped, it goes no further.
  claim before tip.crack(_) { not tip.crack returned false }

  // It never skips over anything, to carry on from the other side.
  spec root = tip.wrapped(start, old @glaze.height)
  claim tip.adds_one_line(old @crackle, @crackle, root)

  var at = start, index = first + way
  while 0 <= index < side.size and not @is_buried(patch, side, index) {
    invariant tip.end_of_line(old @crackle, @crackle, root) == tip.wrapped(at, @glaze.height)

    next = side[index].moved(inward(side, index), inset)
    is_last = index == 0 or index == side.size - 1
    if is_last or at.distance_to(next) >= step_length / 2.0 {
      if not tip.crack(edit @crackle, @glaze.height, at, next, width) { return }
      at = next
    }

    index += way
  }
}

fn inward(side: [Point], index: Int) -> F64 {
  side[max(index - 1, 0)].angle_to(side[min(index + 1, side.size - 1)]) + pi / 2.0
}

// Whether this part of a patch's edge is lost under a later coat, or in a copy that overlaps it.
fn Mug.is_buried(self, patch: Patch, side: [Point], index: Int) -> Bool {
  outside = @glaze.surface(side[index].moved(inward(side, index), -2.0))
  outside.patch is some(other) and other != patch and other.coat >= patch.coat
}

// Splits shards along the grain until they're narrow, and across it until they're short.
fn Mug.craze(edit self) {
  area = F64(girth * @glaze.height)
  for _ in 0..whole(area / @spacing(:thick).powi(2)) {
    point = @anywhere()
    surface = @glaze.surface(point)
    spacing = @spacing(surface.thickness)
    (along, across) = (surface.grain, surface.grain + pi / 2.0)
    if surface.thickness == :thin and not @rng.chance(0.16) { continue }
    if @has_room(point, across, spacing) {
      @split(point, along, :along_grain)
    } else if @heat < 65 and @has_room(point, along, 3.0 * spacing) {
      @split(point, across, :across_grain)
    }
  }
}

// Long slanting streaks, all blown the same way. They start in thin glaze, which chills first.
fn Mug.crack_streaks(edit self) {
  for _ in 0..@glaze.height / 20 {
    point = @anywhere()
    if @glaze.surface(point).thickness == :thick { continue }
    if @has_room(point, wind + pi / 2.0, 230.0) { @split(point, wind, :downwind) }
  }
}

const wind = 0.8  // Its angle, in radians.

// Rays from the cold spot, and rings between them.
fn Mug.crack_web(edit self, aim: Aim) {
  center = Point {
    x: F64(girth * (50 + aim.turn)) / 100.0,
    y: F64(@glaze.height * (100 - aim.up)) / 100.0,
  }

  rays = @rng.between(15, 21)
  for ray in 0..rays {
    angle = tau * (F64(ray) + @between(0.0, 0.5)) / F64(rays)
    @shoot(center.moved(angle, 70.0), angle, 0.0)
  }

  for _ in 0..300 {
    angle = @between(0.0, tau)
    radius = @between(150.0, 900.0)
    point = center.moved(angle, radius)
    if @has_room(point, angle, 60.0 + radius / 9.0) {
      @split(point, angle + pi / 2.0, :circling(center))
    }
  }
}

// A spray of curling cracks, thrown forward from where the handle hit.
fn Mug.crack_plume(edit self) {
  hit = Point { x: 0.0, y: F64(@glaze.height) * @between(0.4, 0.6) }
  for feather in -7..=7 {
    angle = 0.13 * F64(feather)
    @shoot(hit.moved(angle, 90.0), angle, 0.0035 * F64(feather))
  }
}

// What steers a crack. `curling` holds how far it turns at each step.
type Course = along_grain | across_grain | downwind | circling(Point) | curling(F64)

// Whether the crack has a blow behind it, and not just the strain in the glaze.
fn Course.is_driven(self) -> Bool { self is not (:along_grain | :across_grain) }

fn Course.heading(self, at: Point, grain: F64, so_far: F64) -> F64 {
  match self {
    :along_grain => grain
    :across_grain => grain + pi / 2.0
    :downwind => wind + 0.5 * (at.y / 130.0).sin()
    :circling(center) => center.angle_to(at) + pi / 2.0
    :curling(bend) => so_far + bend
  }
}

// How a crack runs: how fast it tires, how closely it keeps to its course, how much it trembles,
// and its width beside that of one in thick glaze. So it races through thick glaze and dies in
// thin.
table Going | drag: F64 | grip: F64 | tremble: F64 | gape: F64 {
  racing    | 1.0       | 1.0       | 0.13         | 1.0
  forced    | 5.0       | 1.0       | 0.16         | 0.7
  creeping  | 13.0      | 0.2       | 0.45         | 0.28
}

fn going_in(thickness: Thickness, course: Course) -> Going {
  if thickness == :thick { :racing } else if course.is_driven() { :forced } else { :creeping }
}

fn Mug.shoot(edit self, start: Point, heading: F64, bend: F64) {
  // Rays that were stopped at once would only make a blot.
  if tip.is_on_mug(start, @glaze.height)
      and @has_room(start.moved(heading, 110.0), heading, 100.0) {
    @run(start, heading, :curling(bend), @between(200.0, 380.0))
  }
}

fn Mug.split(edit self, start: Point, heading: F64, course: Course) {
  proved require tip.is_clear(@crackle, start, @glaze.height)

  for way in [0.0, pi] { @run(start, heading + way, course, @between(150.0, 450.0)) }
}

// Runs one crack until it meets an older one, leaves the mug or tires.
fn Mug.run(edit self, start: Point, first_heading: F64, course: Course, energy: F64) {
  // Once it's been stopped, it goes no further.
  claim before tip.crack(_) { not tip.crack returned false }

  // It never skips over anything, to carry on from the other side.
  spec root = tip.wrapped(start, old @glaze.height)
  claim tip.adds_one_line(old @crackle, @crackle, root)

  var at = start, heading = first_heading, left = energy
  var gape = @gape() * going_in(@glaze.surface(start).thickness, course).gape
  while left > 0.0 {
    invariant tip.adds_one_line(old @crackle, @crackle, root)
    invariant tip.end_of_line(old @crackle, @crackle, root) == tip.wrapped(at, @glaze.height)

    ahead = at.moved(heading, step_length / 2.0)
    surface = @glaze.surface(ahead)
    going = going_in(surface.thickness, course)

    // A course has no forward or backward, so the crack takes whichever way is the smaller turn.
    wanted = course.heading(ahead, surface.grain, heading)
    heading += going.grip * ((wanted - heading + pi / 2.0).floor_mod(pi) - pi / 2.0)
    gape += 0.5 * (@gape() * going.gape - gape)
    taper = min(left / going.drag / 10.0, 1.0)
    next = at.moved(heading + @between(-going.tremble, going.tremble), step_length - 1.0)
    width = width_of(gape * taper)
    reach = gape + 6.0
    neighbor = if course is :curling(_) { none } else { @side_of_neighbor(next, heading, reach) }
    if neighbor is not none and at == start { return }
    if not tip.crack(edit @crackle, @glaze.height, at, next, width) { return }
    if neighbor is some(side) {
      // Like a real crack, it hooks into its neighbor rather than running alongside.
      _ = tip.crack(edit @crackle, @glaze.height, next, next.moved(heading + side, reach), width)
      return
    }

    if going == :creeping { heading = at.angle_to(next) }
    at = next
    left -= going.drag
  }
}

// The turn toward an older crack that's this close beside the point, if there is one.
fn Mug.side_of_neighbor(self, point: Point, heading: F64, reach: F64) -> F64? {
  [pi / 2.0, -pi / 2.0].first_where(side => {
    middle = point.moved(heading + side, reach / 2.0)
    not tip.has_room(@crackle, @glaze.height, middle, heading + side, reach / 2.0)
  })
}
