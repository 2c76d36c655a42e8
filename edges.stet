// The geometry of one edge, which is a straight line or an arc of a circle.

import vectors { Vec2 }

pub type Point = Vec2<F64>

// It may be infinite, but it's never NaN.
pub type Distance = F64 where it >= 0.0

// `sweep` is the angle in radians that the edge turns through. It's 0 for a line, and positive for
// an arc that turns from the x axis toward the y axis. The ends have to be different points.
pub data Edge { start: Point, end: Point, sweep: F64 }

// Returns the distance along the edge, from one end to the other.
pub fn Edge.length(self) -> F64 { @chord() / sinc(@sweep / 2.0) }

// Returns the straight distance between the ends.
pub fn Edge.chord(self) -> F64 { (@end - @start).length() }

// Returns one over the radius, with the sign of the sweep. It's 0 for a line.
pub fn Edge.curvature(self) -> F64 { 2.0 * (@sweep / 2.0).sin() / @chord() }

// Returns the radius of an arc, or none for a line.
pub fn Edge.radius(self) -> F64? {
  radius = 1.0 / @curvature().abs()
  if radius.is_finite() { radius } else { none }
}

// Returns the center of an arc, or none for a line.
pub fn Edge.center(self) -> Point? {
  radius = try @radius()
  ahead = @direction_at(0.0)
  @start + Point { x: -ahead.y, y: ahead.x } * radius.copysign(@sweep)
}

// Returns the point that's `distance` along the edge from its start.
pub fn Edge.point_at(self, distance: F64) -> Point {
  // Working from the start, and not from the center, stays accurate on a nearly straight arc.
  turned = @sweep * (distance / @length())
  @start + @chord_turned_by((turned - @sweep) / 2.0) * (distance * sinc(turned / 2.0))
}

// Returns the direction of travel, as a unit vector, at `distance` along the edge from its start.
pub fn Edge.direction_at(self, distance: F64) -> Point {
  @chord_turned_by(@sweep * (distance / @length() - 0.5))
}

// Returns the same edge, traveled the other way.
pub fn Edge.reversed(self) -> Edge { Edge { start: @end, end: @start, sweep: -@sweep } }

fn Edge.chord_turned_by(self, angle: F64) -> Point {
  along = (@end - @start) / @chord()
  (sine, cosine) = (angle.sin(), angle.cos())
  Point { x: along.x * cosine - along.y * sine, y: along.x * sine + along.y * cosine }
}

fn sinc(angle: F64) -> F64 {
  if angle == 0.0 { 1.0 } else { angle.sin() / angle }
}
