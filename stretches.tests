import math { pi }
import ./edges { Point }
import ./outlines { Vertex }

// Returns how many edges come before each stretch of an open outline that's all one side.
fn starts(vertices: [Vertex], arm: Arm = :after) -> List<Int> {
  side = Side { start: 0, count: vertices.size - 1, length: 0.0 }
  stretches_of(Outline.open(copy vertices), side, arm).map(stretch => stretch.passed)
}

// Divides an edge at these fractions of its length, of which the first is 0 and the last is 1.
fn divided(edge: Edge, fractions: [F64]) -> List<Vertex> {
  List.filled_by(fractions.size, index => {
    Point { x, y } = edge.point_at(fractions[index] * edge.length())
    Vertex { x, y, sweep: edge.sweep * ((fractions.get(index + 1) else 1.0) - fractions[index]) }
  })
}

test "a line or an arc is one stretch, wherever it's divided" {
  start = Point { x: each(0.3, 1e6), y: -0.7 }
  edge = Edge { start, end: start + Point { x: 3.1, y: 4.3 }, sweep: each(0.0, 1e-7, 1.0, -5.0) }
  expect starts(divided(edge, [0.0, 1e-9, 0.3, 0.31, 1.0 - 1e-9, 1.0]), each(Arm.all)) == [0]
}

test "a joint that turns at all, or changes the curvature, starts a stretch" {
  vertices = [
    Vertex { x: -3.0, y: 1e-11 },
    Vertex { x: -2.0, y: 0.0 },
    Vertex { x: -1.0, y: 0.0 },
    Vertex { x: 0.0, y: 0.0, sweep: pi / 2.0 },
    Vertex { x: 1.0, y: 1.0, sweep: -pi / 2.0 },
    Vertex { x: 2.0, y: 2.0 },
  ]

  expect starts(vertices, :after) == [0, 1, 3, 4] and starts(vertices, :before) == [0, 1, 2, 4]
}

test "the two halves of a shallow S aren't the line between its ends" {
  halves = [(0.0, 1e-8), (1.0, -1e-8), (2.0, 0.0)].map(((x, sweep)) => Vertex { x, y: 0.0, sweep })
  expect starts(halves) == [0, 1]
}

test "a stretch never makes a full turn" {
  expect starts([1.0, -1.0, 1.0, -1.0].map(x => Vertex { x, y: 0.0, sweep: pi })) == [0, 1, 2]
}
