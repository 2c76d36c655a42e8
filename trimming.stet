// Builds the new outline, once it's settled how much of each edge its corners use.

part proofs/trimming

import ./edges { Edge, Point }
import ./offers { Report }
import ./outlines { Arm, Outline, Vertex, is_valid, min_edge, next }
import ./requests { Request }
import ./sides { Side }
import ./sharing { sliver }

// There's a request and a report for every vertex, including the ends of an open outline.
pub fn trimmed(outline: Outline, requests: [Request], reports: [Report]) -> Outline {
  require requests.size == outline.vertices.size, reports.size == outline.vertices.size
  proved require is_valid(outline)
  proved require if not outline.is_closed and reports.size > 0 {
    reports[0].used_after == 0.0 and reports[reports.size - 1].used_before == 0.0
  }

  claim keeps_its_ends(outline, result)
  claim is_tidy(result)
  claim outline.edge_count() == 0
    or every made in result.vertices { is_reported(outline, reports, made.point()) }

  if outline.edge_count() == 0 {
    return Outline { ..outline, vertices: outline.vertices.map(only => vertex(only.point(), 0.0)) }
  }

  // Each edge gives two vertices: one starts what's left of it, and one starts the next corner's
  // cut.
  var vertices = List<Vertex>()
  for index in 0..outline.edge_count() {
    invariant (vertices.size > 0) == (index > 0) and are_tidy(vertices)
    invariant if index > 0 and not outline.is_closed {
      vertices[0].point() == outline.vertices[0].point()
    }

    invariant every made in vertices { is_reported(outline, reports, made.point()) }

    end = next(index, outline.vertices.size)
    corner = reports[end]
    rest = remainder(outline.edge(index), reports[index].used_after, corner.used_before)
    prove is_reported(outline, reports, rest.start) and is_reported(outline, reports, rest.end)
    add(edit vertices, vertex(rest.start, rest.sweep))
    add(edit vertices, vertex(rest.end, sweep_of(requests[end], corner)))
  }

  prove if not outline.is_closed {
    last = outline.edge_count() - 1
    is_at_a_cut(
      outline.vertices[last + 1].point(),
      outline.edge(last),
      reports[last].used_after,
      reports[last + 1].used_before,
    ) and is_reported(outline, reports, outline.vertices[last + 1].point())
  }

  finished(outline, vertices)
}

// What's cut from the two ends of an edge, and the sweep of any cut that follows it.
data Trim { edge: Size, from_start: F64, from_end: F64, sweep: F64 = 0.0 }

// Does the same for cuts that may pass joints. There's a request and a report for each side's
// start.
pub fn trimmed_sides(
  outline: Outline,
  sides: [Side],
  requests: [Request],
  reports: [Report],
) -> Outline {
  require sides.size > 0,
    sides[0].count > 0,
    requests.size == sides.size,
    reports.size == sides.size
  proved require is_valid(outline), outline.edge_count() > 0

  claim keeps_its_ends(outline, result)
  claim is_tidy(result)

  var trims = List<Trim>()
  for index, side in sides {
    invariant index == 0 or trims.size > 0
    invariant every trim in trims { trim.edge < outline.edge_count() }

    if side.count == 0 { continue }
    end = next(index, sides.size)
    add_trims(edit trims, outline, side, reports[index].used_after, reports[end].used_before)
    trims[trims.size - 1].sweep = sweep_of(requests[end], reports[end])
  }

  // The last side may carry on past vertex 0, which is where the result has to start.
  trims.sort_by_int(trim => trim.edge)
  var vertices = List<Vertex>()
  if not outline.is_closed { vertices.push(vertex(outline.vertices[0].point(), 0.0)) }
  for trim in trims {
    rest = remainder(outline.edge(trim.edge), trim.from_start, trim.from_end)
    add(edit vertices, vertex(rest.start, rest.sweep))
    add(edit vertices, vertex(rest.end, trim.sweep))
  }

  finished(outline, vertices)
}

// Adds a trim for each edge of a side, from where one cut stops to where the other does.
fn add_trims(edit trims: List<Trim>, outline: Outline, side: Side, from_start: F64, from_end: F64) {
  require outline.edge_count() > 0, side.count > 0

  claim trims.size > (old trims).size
  claim every trim in trims {
    trim.edge < outline.edge_count() or any earlier in old trims { earlier.edge == trim.edge }
  }

  (first, start) = stopping_point(outline, side, :after, from_start)
  (last, end) = stopping_point(outline, side, :before, from_end)

  // As on one edge, a sliver is closed up, and the smaller cut stays put.
  if first > last or not (side.length - from_start - from_end > sliver * side.length) {
    trims.push(if from_start <= from_end { start } else { end })
    return
  }

  for step in first..=last {
    trims.push(Trim {
      edge: side.edge(outline, :after, step),
      from_start: if step == first { start.from_start } else { 0.0 },
      from_end: if step == last { end.from_end } else { 0.0 },
    })
  }
}

// Returns the trim that leaves only the point where a cut stops, and its edge's place in the side.
// A joint counts as the end of the edge that arrives there.
fn stopping_point(outline: Outline, side: Side, arm: Arm, used: F64) -> (Size, Trim) {
  require outline.edge_count() > 0, side.count > 0

  claim result.1.edge < outline.edge_count()

  stop = side.stop(outline, arm, used)
  step = match arm {
    :after => stop.passed
    :before => side.count - stop.passed - if stop.is_at_a_joint { 2 } else { 1 }
  }

  edge = side.edge(outline, :after, step)
  whole = outline.edge(edge).length()
  (from_start, from_end) = match arm {
    _ if stop.is_at_a_joint => (whole, 0.0)
    :after => (stop.distance, whole)
    :before => (whole, stop.distance)
  }

  (step, Trim { edge, from_start, from_end })
}

// Makes an outline of the vertices that each edge gave.
fn finished(outline: Outline, take vertices: List<Vertex>) -> Outline {
  require vertices.size > 0, outline.vertices.size > 0

  if outline.is_closed {
    close(edit vertices)
  } else {
    end_at(edit vertices, outline.vertices[outline.vertices.size - 1].point())
  }

  // If everything was cut away, there's no edge left to have a sweep.
  if vertices.size == 1 { vertices[0].sweep = 0.0 }
  made = Outline { vertices, is_closed: outline.is_closed }
  prove if are_tidy(old vertices) and (outline.is_closed or made.vertices.size > 2) {
    are_tidy(made.vertices)
  }

  proof has_no_short_edge(made)
  made
}

fn sweep_of(request: Request, report: Report) -> F64 {
  request.sweep(report.received, report.used_before, report.used_after)
}

// Returns what's left of an edge. If that's nothing, its two ends are the same point.
fn remainder(edge: Edge, from_start: F64, from_end: F64) -> Edge {
  claim is_at_a_cut(result.start, edge, from_start, from_end)
  claim is_at_a_cut(result.end, edge, from_start, from_end)

  length = edge.length()
  left = length - from_start - from_end
  start = if from_start == 0.0 { edge.start } else { edge.point_at(from_start) }
  end = if from_end == 0.0 { edge.end } else { edge.reversed().point_at(from_end) }
  if left > sliver * length {
    return Edge { start, end, sweep: edge.sweep * (left / length) }
  }

  // The smaller cut stays put, so a vertex that wasn't cut at all doesn't move.
  meeting = if from_start <= from_end { start } else { end }
  Edge { start: meeting, end: meeting, sweep: 0.0 }
}

// Adds a vertex. If the edge to it would be empty, the one before stays put and takes its sweep.
fn add(edit vertices: List<Vertex>, added: Vertex) {
  claim if are_tidy(old vertices) and added.cut is :sharp and added.priority == 0 {
    are_tidy(vertices)
  }

  if vertices.last() is some(last) and coincide(last.point(), added.point()) {
    vertices[vertices.size - 1].sweep = added.sweep
  } else {
    vertices.push(added)
  }
}

// The last vertex starts vertex 0's cut, which comes first to keep the original's order.
fn close(edit vertices: List<Vertex>) {
  require vertices.size > 0

  claim vertices.size > 0
  claim every kept in vertices {
    any earlier in old vertices { identical(kept, earlier) }
  }

  claim if are_tidy(old vertices) {
    are_tidy(vertices)
      and (vertices.size == 1
        or not coincide(vertices[vertices.size - 1].point(), vertices[0].point()))
  }

  (first, last) = (vertices[0].point(), vertices[vertices.size - 1].point())
  if coincide(last, first) {
    drop_repeats_of(edit vertices, first)
  } else {
    moved = vertices.remove(vertices.size - 1)
    vertices.insert(0, moved)
  }
}

// Makes an open outline finish exactly at a point, without moving its start.
fn end_at(edit vertices: List<Vertex>, end: Point) {
  require vertices.size > 0

  drop_repeats_of(edit vertices, end)
  if vertices.size > 1 or vertices[0].point() != end { vertices.push(vertex(end, 0.0)) }
}

// Drops the last vertices for as long as they coincide with a point, but never the first.
fn drop_repeats_of(edit vertices: List<Vertex>, point: Point) {
  claim min((old vertices).size, 1) <= vertices.size <= (old vertices).size
  claim identical(vertices, (old vertices)[..vertices.size])
  claim vertices.size <= 1 or not coincide(vertices[vertices.size - 1].point(), point)

  while vertices.size > 1 and coincide(vertices[vertices.size - 1].point(), point) {
    _ = vertices.pop()
  }
}

fn coincide(from: Point, to: Point) -> Bool { (to - from).length() < min_edge }

fn vertex(point: Point, sweep: F64) -> Vertex { Vertex { x: point.x, y: point.y, sweep } }

// The claims are written in terms of these definitions.

pub spec fn keeps_its_ends(original: Outline, made: Outline) -> Bool {
  made.is_closed == original.is_closed
    and if not original.is_closed {
      made.vertices.first()?.point() == original.vertices.first()?.point()
        and made.vertices.last()?.point() == original.vertices.last()?.point()
    }
}

// An open outline's two ends may be closer than 1e-60, if nothing is left between them.
pub spec fn is_tidy(made: Outline) -> Bool {
  (every it in made.vertices { it.cut is :sharp and it.priority == 0 })
    and if made.is_closed or made.vertices.size > 2 {
      every index in 0..made.edge_count() { not (made.edge(index).chord() < 1e-60) }
    }
}

// The point is where one of the two cuts on this edge stops.
pub spec fn is_at_a_cut(point: Point, edge: Edge, from_start: F64, from_end: F64) -> Bool {
  identical(point, if from_start == 0.0 { edge.start } else { edge.point_at(from_start) })
    or identical(point, if from_end == 0.0 { edge.end } else { edge.reversed().point_at(from_end) })
}
