fn triangle() -> List<Vertex> {
  [Vertex { x: 0.0, y: 0.0 }, Vertex { x: 4.0, y: 0.0 }, Vertex { x: 0.0, y: 3.0 }]
}

fn check_with_second(vertex: Vertex) {
  var vertices = triangle()
  vertices[1] = vertex
  check(Outline.closed(vertices))
}

test "a closed outline has an edge back to its start, and an open one has two ends" {
  expect Outline.closed(triangle()).edges().map(edge => edge.length()) == [4.0, 5.0, 3.0]
  expect Outline.open(triangle()).edges().map(edge => edge.length()) == [4.0, 5.0]

  is_closed = each(true, false)
  outline = Outline { vertices: triangle(), is_closed }.with_every_corner(:round(1.0))
  expect outline.vertices.map(vertex => vertex.cut.size() == 1.0) == [is_closed, true, is_closed]
  expect check(outline) succeeds
}

test "fewer than two vertices make no edges and no corners" {
  outline = Outline { vertices: triangle()[..each(0, 1)], is_closed: each(true, false) }
  expect outline.edges().is_empty() and not outline.is_corner(0)
  expect check(outline) succeeds
}

test "a number that's out of range is refused" {
  bad = each(F64.nan(), F64.infinity(), 2e60, -2e60)
  good = Vertex { x: 4.0, y: 0.0 }
  expect check_with_second(Vertex { ..good, x: bad }) fails Problem { vertex: 1, fault: :bad_point }
  expect check_with_second(Vertex { ..good, y: bad }) fails Problem { vertex: 1, fault: :bad_point }
  expect check_with_second(Vertex { ..good, sweep: each(bad, tau, -tau) }) fails Problem {
    vertex: 1,
    fault: :bad_sweep,
  }

  size = each(bad, -0.001)
  expect check_with_second(Vertex {
    ..good,
    cut: each(Cut.round(size), Cut.bevel(size)),
  }) fails Problem { vertex: 1, fault: :bad_size }
}

test "a closed outline mustn't repeat its first point at the end" {
  vertices = triangle() + [Vertex { x: 0.0, y: 0.0 }]
  expect check(Outline.closed(vertices)) fails Problem { vertex: 3, fault: :repeated_point }
  expect check(Outline.open(vertices)) succeeds
}

test "the ends of an open outline can't be cut" {
  end = each(0, 2)
  var outline = Outline.open(triangle())
  outline.vertices[end].cut = :bevel(1.0)
  expect check(outline) fails Problem { vertex: end, fault: :not_a_corner }
}

expect "{Problem { vertex: 2, fault: :bad_sweep }}"
  == "vertex 2: its edge has to sweep less than a full turn"
