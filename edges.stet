// The geometry of one edge, which is a straight line or an arc of a circle.

part proofs/edges

import math { tau }
import vectors { Vec2 }
import ./bounds
import ./trigonometry { cosine, sinc, sine }

pub type Point = Vec2<F64>

// It may be infinite, but it's never NaN.
pub type Distance = F64 where it >= 0.0

// `sweep` is the angle in radians that the edge turns through. It's 0 for a line, and positive for
// an arc that turns from the x axis toward the y axis. The ends have to be different points.
pub data Edge { start: Point, end: Point, sweep: F64 }

// Returns the distance along the edge, from one end to the other.
pub fn Edge.length(self) -> F64 {
  claim if is_workable(self) { 0.0 < result <= 1e79 } by {
    length_is_finite(self, sinc(@sweep / 2.0))
  }

  @chord() / sinc(@sweep / 2.0)
}

// Returns the straight distance between the ends.
pub fn Edge.chord(self) -> F64 { (@end - @start).length() }

// Returns one over the radius, with the sign of the sweep. It's 0 for a line.
pub fn Edge.curvature(self) -> F64 {
  claim if is_workable(self) and @sweep == 0.0 { result == 0.0 }
  claim if is_workable(self) { result.abs() <= 3e60 } by {
    curvature_is_finite(self, sine(@sweep / 2.0))
  }

  2.0 * sine(@sweep / 2.0) / @chord()
}

// Returns the radius of an arc, or none for a line.
pub fn Edge.radius(self) -> F64? {
  radius = 1.0 / @curvature().abs()
  if radius.is_finite() { radius } else { none }
}

// Returns the center of an arc, or none for a line.
pub fn Edge.center(self) -> Point? {
  radius = try @radius()
  ahead = @direction_at(0.0)
  @start + Point { x: -ahead.y, y: ahead.x } * radius.copysign(@sweep)
}

// Returns the point that's `distance` along the edge from its start.
pub fn Edge.point_at(self, distance: F64) -> Point {
  // Working from the start, and not from the center, stays accurate on a nearly straight arc.
  turned = @sweep * (distance / @length())
  @start + @chord_turned_by((turned - @sweep) / 2.0) * (distance * sinc(turned / 2.0))
}

// Returns the direction of travel, as a unit vector, at `distance` along the edge from its start.
pub fn Edge.direction_at(self, distance: F64) -> Point {
  claim if is_workable(self) and (distance == 0.0 or distance == @length()) {
    is_bounded(result)
  } by {
    end_is_half_a_sweep_round(@sweep, distance, @length())
  }

  @chord_turned_by(@sweep * (distance / @length() - 0.5))
}

// Returns the same edge, traveled the other way.
pub fn Edge.reversed(self) -> Edge { Edge { start: @end, end: @start, sweep: -@sweep } }

fn Edge.chord_turned_by(self, angle: F64) -> Point {
  claim if is_workable(self) and angle.abs() <= tau { is_bounded(result) } by {
    turned_chord_is_finite(self, sine(angle), cosine(angle))
  }

  along = (@end - @start) / @chord()
  (sin, cos) = (sine(angle), cosine(angle))
  Point { x: along.x * cos - along.y * sin, y: along.x * sin + along.y * cos }
}

// The claims are written in terms of these definitions.

// The edge is one that `soften` accepts.
pub spec fn is_workable(edge: Edge) -> Bool {
  Edge { start, end, sweep } = edge
  start.x.abs() <= 1e60
    and start.y.abs() <= 1e60
    and end.x.abs() <= 1e60
    and end.y.abs() <= 1e60
    and sweep.abs() < tau
    and not (edge.chord() < 1e-60)
}

// A direction is really a unit vector, but the proofs only need to know that its square is finite.
pub spec fn is_bounded(direction: Point) -> Bool {
  direction.x.abs() <= 1e121 and direction.y.abs() <= 1e121
}
