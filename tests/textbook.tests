// Textbook geometry for the other tests in this folder. It works from each arc's center, and shares
// no code with the package.

import corners { Outline, Point, Tolerance }
import math { pi }

pub data Piece { start: Point, end: Point, sweep: F64 }

pub fn pieces(outline: Outline) -> List<Piece> {
  count = outline.vertices.size
  List.filled_by(if outline.is_closed and count > 1 { count } else { count - 1 }, index => {
    (start, end) = (outline.vertices[index], outline.vertices[(index + 1) % count])
    Piece { start: start.point(), end: end.point(), sweep: start.sweep }
  })
}

pub fn turned(v: Point, angle: F64) -> Point {
  Point { x: v.x * angle.cos() - v.y * angle.sin(), y: v.x * angle.sin() + v.y * angle.cos() }
}

pub fn Piece.center(self) -> Point {
  half = (@end - @start) / 2.0
  @start + half + turned(half, pi / 2.0) / (@sweep / 2.0).tan()
}

pub fn Piece.radius(self) -> F64 { (@start - @center()).length() }

pub fn Piece.length(self) -> F64 {
  if @sweep == 0.0 { (@end - @start).length() } else { @radius() * @sweep.abs() }
}

pub fn Piece.point(self, distance: F64) -> Point {
  part = distance / @length()
  if @sweep == 0.0 { return @start + (@end - @start) * part }
  @center() + turned(@start - @center(), @sweep * part)
}

pub fn Piece.heading(self, distance: F64) -> Point {
  if @sweep == 0.0 { return (@end - @start) / @length() }
  turned(@point(distance) - @center(), pi / 2.0) * (@sweep.sign() / @radius())
}

// Says whether a vertex is a joint whose direction changes by no more than the tolerance.
pub fn is_smooth(outline: Outline, vertex: Int, tolerance: Tolerance) -> Bool {
  if not outline.is_closed and (vertex == 0 or vertex == outline.vertices.size - 1) { return false }
  edges = pieces(outline)
  (before, after) = (edges[(vertex + edges.size - 1) % edges.size], edges[vertex])
  (arriving, leaving) = (before.heading(before.length()), after.heading(0.0))
  arriving.cross(leaving).abs().atan2(arriving.dot(leaving)) <= tolerance.radians
}

// Returns the edges of a corner's side, from the corner outward. `way` is 1 for the side that
// leaves it, and -1 for the one that arrives.
pub fn side_edges(outline: Outline, vertex: Int, way: Int, tolerance: Tolerance) -> List<Int> {
  count = outline.vertices.size
  var edges = List<Int>(), at = vertex
  while edges.is_empty() or is_smooth(outline, at, tolerance) {
    edges.push(if way > 0 { at } else { (at + count - 1) % count })
    at = (at + count + way) % count
  }

  edges
}
