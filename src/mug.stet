// One hot mug, and the way that its glaze cracks as it cools.
import math { pi }
import random
import ./crackle { Crackle, Width, girth }
import ./glaze { Glaze, Height, Patch, Thickness }
import ./palette { Color }
import ./plane { Point, whole }
import ./tip { step_length }

pub const kiln_heat = 100

pub type Heat = Int where 0 <= it <= kiln_heat

pub type Mug {
  pub readonly clay: Color,
  pub glaze: Glaze,
  pub readonly crackle: Crackle,
  pub readonly heat: Heat,
  rng: random.Rng,
}

pub fn Mug.new(clay: Color, height: Height, rng: random.Rng) -> Mug {
  Mug { clay, glaze: Glaze { height }, crackle: Crackle(), heat: kiln_heat, rng }
}

pub fn Mug.rub(edit self, dye: Color) { @crackle.rub(dye) }

// What steers a crack.
type Course = along_grain | across_grain

// A crack tires by this much at each step, so it races through thick glaze and dies in thin.
table drag(thickness: Thickness) -> F64 {
  :thick => 1.0
  :thin  => 16.0
}

// Takes heat from the mug, which cracks until its shards are small enough for the new strain.
// Returns whether any crack opened.
pub fn Mug.chill(edit self, loss: Heat) -> Bool {
  if @heat == 0 { return false }

  pieces_before = @crackle.pieces.size
  @heat = max(@heat - loss, 0)
  @crack_edges()
  @craze()
  @crackle.pieces.size > pieces_before
}

// The first cracks gape, and later ones are finer.
fn Mug.gape(self, thickness: Thickness) -> F64 {
  match thickness {
    :thick => 14.0 + 0.36 * F64(@heat)
    :thin => 7.0 + 0.07 * F64(@heat)
  }
}

// How far a new crack has to be from its neighbors, which have eased the strain around them.
fn Mug.spacing(self, thickness: Thickness) -> F64 {
  thick = 36.0 + 0.9 * F64(@heat)
  match thickness {
    :thick => thick
    :thin => 4.0 * thick
  }
}

// Widths come in steps, so that the cloth can draw many pieces with one stroke.
fn width_of(gape: F64) -> Width { 4 * max(whole(gape / 4.0), 1) }

fn Mug.between(edit self, low: F64, high: F64) -> F64 { low + (high - low) * @rng.float() }

fn Mug.has_room(self, point: Point, angle: F64, room: F64) -> Bool {
  tip.is_on_mug(point, @glaze.height) and tip.has_room(@crackle, @glaze.height, point, angle, room)
}

// The strain is worst where thick glaze ends, so each patch cracks round its edge.
fn Mug.crack_edges(edit self) {
  for index in 0..@glaze.coats.size {
    if @glaze.coats[index].thickness == :thin { continue }
    for place in 0..@glaze.coats[index].copies {
      patch = Patch { coat: index, place }
      for side in @glaze.sides(patch) {
        for _ in 0..8 { @crack_edge(patch, side) }
      }
    }
  }
}

fn Mug.crack_edge(edit self, patch: Patch, side: [Point]) {
  first = @rng.between(1, side.size - 2)
  inset = @between(0.0, 16.0)
  start = side[first].moved(inward(side, first), inset)
  if @is_buried(patch, side, first) or not @has_room(start, inward(side, first), 40.0) { return }

  width = width_of(1.15 * @gape(:thick))
  for way in [1, -1] {
    var at = start, index = first + way
    while 0 <= index < side.size and not @is_buried(patch, side, index) {
      next = side[index].moved(inward(side, index), inset)
      is_last = index == 0 or index == side.size - 1
      if is_last or at.distance_to(next) >= step_length / 2.0 {
        if not tip.crack(edit @crackle, @glaze.height, at, next, width) { break }
        at = next
      }

      index += way
    }
  }
}

fn inward(side: [Point], index: Int) -> F64 {
  side[max(index - 1, 0)].angle_to(side[min(index + 1, side.size - 1)]) + pi / 2.0
}

// Whether this part of a patch's edge is lost under a later coat, or in a copy that overlaps it.
fn Mug.is_buried(self, patch: Patch, side: [Point], index: Int) -> Bool {
  outside = @glaze.surface(side[index].moved(inward(side, index), -2.0))
  outside.patch is some(other) and other != patch and other.coat >= patch.coat
}

// Splits shards along the grain until they're narrow, and across it until they're short.
fn Mug.craze(edit self) {
  area = F64(girth * @glaze.height)
  for _ in 0..whole(area / @spacing(:thick).powi(2)) {
    point = Point { x: @between(0.0, F64(girth)), y: @between(0.0, F64(@glaze.height)) }
    surface = @glaze.surface(point)
    spacing = @spacing(surface.thickness)
    (along, across) = (surface.grain, surface.grain + pi / 2.0)
    if surface.thickness == :thin and not @rng.chance(0.08) { continue }
    if @has_room(point, across, spacing) {
      @split(point, along, :along_grain)
    } else if @heat < 60 and @has_room(point, along, 3.0 * spacing) {
      @split(point, across, :across_grain)
    }
  }
}

fn Mug.split(edit self, start: Point, heading: F64, course: Course) {
  for way in [0.0, pi] { @run(start, heading + way, course, @between(150.0, 450.0)) }
}

// Runs one crack until it meets an older one, leaves the mug or tires.
fn Mug.run(edit self, start: Point, first_heading: F64, course: Course, energy: F64) {
  var at = start, heading = first_heading, left = energy
  var gape = @gape(@glaze.surface(start).thickness)
  while left > 0.0 {
    surface = @glaze.surface(at.moved(heading, step_length / 2.0))
    wanted = match course {
      :along_grain => surface.grain
      :across_grain => surface.grain + pi / 2.0
    }

    // Grain has no forward or backward, so the crack takes whichever way is the smaller turn.
    turn = (wanted - heading + pi / 2.0).floor_mod(pi) - pi / 2.0
    heading += match surface.thickness {
      :thick => turn + @between(-0.07, 0.07)
      :thin => 0.2 * turn + @between(-0.45, 0.45)
    }

    gape += 0.5 * (@gape(surface.thickness) - gape)
    taper = min(left / drag(surface.thickness) / 6.0, 1.0)
    next = at.moved(heading, step_length - 1.0)
    if not tip.crack(edit @crackle, @glaze.height, at, next, width_of(gape * taper)) { return }
    at = next
    left -= drag(surface.thickness)
  }
}
