// A slow model of the sharing, for lines and arcs. It finds each circle by intersecting offset
// curves, and grows all the corners together. It doesn't handle cusps.

import corners { Outline, Point, Tolerance }
import math { pi, tau }
import ./growing { grown_until }
import ../textbook { Piece, pieces, turned }

// One side of a corner that's at the origin. `bend` is its curvature toward the inside.
data Flank { outward: Point, inward: Point, bend: F64 }

fn flanks(before: Piece, after: Piece) -> (Flank, Flank) {
  (arriving, leaving) = (before.heading(before.length()), after.heading(0.0))
  turn = arriving.cross(leaving).sign()
  (flank(before, arriving, -1.0, turn), flank(after, leaving, 1.0, turn))
}

fn flank(piece: Piece, heading: Point, away: F64, turn: F64) -> Flank {
  Flank {
    outward: heading * away,
    inward: turned(heading, turn * pi / 2.0),
    bend: turn * piece.sweep / piece.length(),
  }
}

fn Flank.other_side(self) -> Flank { Flank { ..self, inward: -@inward, bend: -@bend } }

// Returns how far it is along the side to where a circle with this center touches it.
fn Flank.distance_to(self, center: Point) -> F64 {
  (along, across) = (center.dot(@outward), center.dot(@inward))
  if @bend == 0.0 { return along }

  // Float error may put a tiny circle just behind the corner, which isn't a full turn ahead of it.
  angle = (@bend.abs() * along).atan2(1.0 - @bend * across)
  (if angle < -1e-9 { angle + tau } else { angle }) / @bend.abs()
}

// Returns the points that are `radius` inside both sides, nearest first. Two lines have only one.
fn centers(first: Flank, second: Flank, radius: F64) -> List<Point> {
  if first.bend == 0.0 and second.bend == 0.0 {
    bisector = first.inward + second.inward
    return [bisector * (2.0 * radius / bisector.dot(bisector))]
  }

  if max(first.bend, second.bend) * radius >= 1.0 { return [] }

  // The smaller of the two offset circles gives the more precise answer.
  is_smaller = (1.0 / first.bend - radius).abs() < (1.0 / second.bend - radius).abs()
  (arc, other) = if is_smaller { (first, second) } else { (second, first) }

  // An offset curve is where bend |p|² - 2 inward·p + 2 r - bend r² = 0. Subtracting one from the
  // other leaves a line, normal·p = height, which is cut with the arc's offset circle.
  normal = other.inward * arc.bend - arc.inward * other.bend
  height = radius * (arc.bend - other.bend)
  hub = arc.inward / arc.bend
  foot = hub + normal * ((height - normal.dot(hub)) / normal.dot(normal))
  square = (1.0 / arc.bend - radius).powi(2) - (foot - hub).dot(foot - hub)
  if square < 0.0 { return [] }
  half_chord = turned(normal, pi / 2.0) * (square.sqrt() / normal.length())
  [foot + half_chord, foot - half_chord].sorted_by(center => center.length())
}

// Returns what a corner uses of the edge before it and the edge after, or none if it has no circle.
fn usage(outline: Outline, edges: [Piece], vertex: Int, fraction: F64) -> (F64, F64)? {
  cut = outline.vertices[vertex].cut
  size = cut.size() * fraction
  if size == 0.0 or cut is :bevel(_) { return (size, size) }
  (arriving, leaving) = (edges[(vertex + edges.size - 1) % edges.size], edges[vertex])
  var (before, after) = flanks(arriving, leaving)

  // If the sides cross just past the corner, the circle is beyond that, where they've swapped over.
  is_crossed = centers(before, after, 0.0).get(1) is some(crossing)
    and 0.0 < before.distance_to(crossing) <= arriving.length() / 100.0
    and 0.0 < after.distance_to(crossing) <= leaving.length() / 100.0
  if is_crossed { (before, after) = (before.other_side(), after.other_side()) }
  found = centers(before, after, size)
  var center = try found.get(if is_crossed { 1 } else { 0 })

  // The two centers meet at the largest circle, but the nearest float may leave them well apart.
  if centers(before, after, size * (1.0 + 1e-12)).is_empty() {
    center = (found[0] + found[1]) / 2.0
  }

  (before.distance_to(center), after.distance_to(center))
}

// Says for each corner whether it has no circle, or is on an edge that's overfull.
fn troubles(outline: Outline, fractions: [F64]) -> List<Bool> {
  (edges, count) = (pieces(outline), outline.vertices.size)
  used = List.filled_by(count, vertex => usage(outline, edges, vertex, fractions[vertex]))
  var in_trouble = used.map(amounts => amounts is none)
  for start, edge in edges {
    end = (start + 1) % count
    if (used[start]?.1 else 0.0) + (used[end]?.0 else 0.0) > edge.length() {
      (in_trouble[start], in_trouble[end]) = (true, true)
    }
  }

  in_trouble
}

// Returns the fraction of its request that each vertex gets.
pub fn grown_fractions(asked: Outline, tolerance: Tolerance) -> List<F64> {
  grown_until(asked, tolerance, troubles)
}
