// Builds the new outline, once it's settled how much of each edge its corners use.

import ./edges { Edge, Point }
import ./offers { Report }
import ./outlines { Outline, Vertex, min_edge, next }
import ./requests { Request }
import ./sharing { sliver }

// There's a request and a report for every vertex, including the ends of an open outline.
pub fn trimmed(outline: Outline, requests: [Request], reports: [Report]) -> Outline {
  if outline.edge_count() == 0 {
    return Outline { ..outline, vertices: outline.vertices.map(only => vertex(only.point(), 0.0)) }
  }

  // Each edge gives two vertices: one starts what's left of it, and one starts the next corner's
  // cut.
  var vertices = List<Vertex>()
  for index in 0..outline.edge_count() {
    end = next(index, outline.vertices.size)
    corner = reports[end]
    rest = remainder(outline.edge(index), reports[index].used_after, corner.used_before)
    add(edit vertices, vertex(rest.start, rest.sweep))
    add(edit vertices, vertex(rest.end, requests[end].sweep(corner.used_before, corner.used_after)))
  }

  if vertices.size == 1 {
    // Everything was cut away, so there's no edge left to have a sweep.
    vertices[0].sweep = 0.0
  } else if outline.is_closed {
    // The last vertex starts vertex 0's cut, which comes first to keep the original's order.
    last = vertices.remove(vertices.size - 1)
    if not coincide(last, vertices[0]) { vertices.insert(0, last) }
  }

  Outline { vertices, is_closed: outline.is_closed }
}

// Returns what's left of an edge. If that's nothing, its two ends are the same point.
fn remainder(edge: Edge, from_start: F64, from_end: F64) -> Edge {
  length = edge.length()
  left = length - from_start - from_end
  start = if from_start == 0.0 { edge.start } else { edge.point_at(from_start) }
  end = if from_end == 0.0 { edge.end } else { edge.reversed().point_at(from_end) }
  if left > sliver * length {
    return Edge { start, end, sweep: edge.sweep * (left / length) }
  }

  // The smaller cut stays put, so a vertex that wasn't cut at all doesn't move.
  meeting = if from_start <= from_end { start } else { end }
  Edge { start: meeting, end: meeting, sweep: 0.0 }
}

// Adds a vertex, and drops the one before if the edge between them would be empty.
fn add(edit vertices: List<Vertex>, added: Vertex) {
  if vertices.last() is some(last) and coincide(last, added) { _ = vertices.pop() }
  vertices.push(added)
}

fn coincide(a: Vertex, b: Vertex) -> Bool { (a.point() - b.point()).length() < min_edge }

fn vertex(point: Point, sweep: F64) -> Vertex { Vertex { x: point.x, y: point.y, sweep } }
