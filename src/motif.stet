// The shapes that a brush can make. Each is centered on the origin, and is two units tall.
//
// A wave joins the next one, so its shape depends on `half_gap`, which is half the distance between
// neighboring copies. The other motifs ignore that.
import math { pi, tau }
import ./plane { Point, origin }

pub table Motif | plural: Str | sides: Int {
  spot          | "spots"     | 1
  fan           | "fans"      | 3
  spiral        | "spirals"   | 2
  leaf          | "leaves"    | 2
  wave          | "waves"     | 2
}

const fan_pivot = Point { x: 0.0, y: 1.0 }
const fan_spread = 2.2  // In radians.
const fan_start = -(pi + fan_spread) / 2.0
const spiral_turns = 2.3
const spiral_arm = 0.33  // Half the arm's width, as a share of the distance between turns.
const spiral_pitch = 1.0 / (spiral_turns + spiral_arm)
const wave_swing = 0.45

// The length of the rib that's this share of the way across the fan, whose edge has seven scallops.
fn fan_rib(share: F64) -> F64 { 1.8 + 0.2 * (7.0 * pi * share).sin().abs() }

// Half the width of the spiral's arm after this many turns. It has a round head and a pointed tail.
fn half_arm(turns: F64) -> F64 {
  head = min(turns / 0.25, 1.0)
  tail = min((spiral_turns - turns) / 0.5, 1.0)
  spiral_arm * (head * (2.0 - head)).sqrt() * tail * (2.0 - tail)
}

fn half_leaf(y: F64) -> F64 { 0.52 * (1.0 - y * y) }

fn wave_middle(x: F64, half_gap: F64) -> F64 { -wave_swing * (pi * x / half_gap).cos() }

// How far the motif can reach from its center, to either side, however it's tilted.
pub fn Motif.reach(self, half_gap: F64) -> F64 {
  match self {
    :spot | :spiral | :leaf => 1.0
    :fan => 1.9
    :wave => half_gap
  }
}

// The direction of the brush at this point, or none if the point is outside the motif.
pub fn Motif.grain(self, point: Point, half_gap: F64) -> F64? {
  match self {
    :spot => if origin.distance_to(point) <= 1.0 { return origin.angle_to(point) + pi / 2.0 }
    :fan => {
      angle = fan_pivot.angle_to(point)
      share = (angle - fan_start) / fan_spread
      if 0.0 <= share <= 1.0 and fan_pivot.distance_to(point) <= fan_rib(share) { return angle }
    }
    :spiral => {
      angle = origin.angle_to(point)
      pitches = origin.distance_to(point) / spiral_pitch
      turns = angle / tau + (pitches - spiral_arm - angle / tau).round()
      if 0.0 <= turns <= spiral_turns and (pitches - spiral_arm - turns).abs() <= half_arm(turns) {
        return angle + (tau * pitches).atan()
      }
    }
    :leaf => if point.x.abs() <= half_leaf(point.y) { return -0.65 * point.x.sign() }
    :wave => if (point.y - wave_middle(point.x, half_gap)).abs() <= 1.0 - wave_swing {
      return (wave_swing * pi / half_gap * (pi * point.x / half_gap).sin()).atan()
    }
  }

  none
}

// The point that's this share of the way along one side. The sides go clockwise round the motif.
pub fn Motif.edge(self, side: Int, share: F64, half_gap: F64) -> Point {
  require 0 <= side < @sides

  // A motif with two sides goes out along the first, and back along the second.
  (way, out) = if side == 0 { (1.0, share) } else { (-1.0, 1.0 - share) }
  match self {
    :spot => origin.moved(tau * share, 1.0)
    :fan => match side {
      0 => fan_pivot.moved(fan_start, fan_rib(0.0) * share)
      1 => fan_pivot.moved(fan_start + fan_spread * share, fan_rib(share))
      else => fan_pivot.moved(fan_start + fan_spread, fan_rib(1.0) * (1.0 - share))
    }
    :spiral => {
      turns = spiral_turns * out
      origin.moved(tau * turns, spiral_pitch * (turns + spiral_arm + way * half_arm(turns)))
    }
    :leaf => Point { x: way * half_leaf(2.0 * out - 1.0), y: 2.0 * out - 1.0 }
    :wave => {
      x = half_gap * (2.0 * out - 1.0)
      Point { x, y: wave_middle(x, half_gap) - way * (1.0 - wave_swing) }
    }
  }
}
