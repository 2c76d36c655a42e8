// Grows all of an outline's corners together, for the slow models of arcs and of sides.

import corners { Outline, Tolerance }
import ../textbook { is_smooth }

fn raised(fractions: [F64], growing: [Int], level: F64) -> List<F64> {
  List.filled_by(fractions.size, vertex => if growing.has(vertex) {
    level
  } else {
    fractions[vertex]
  })
}

// Returns the fraction of its request that each vertex gets. The corners of each priority in turn
// grow at the same rate, and each one stops just before it would be in trouble.
pub fn grown_until(
  asked: Outline,
  tolerance: Tolerance,
  in_trouble: fn(Outline, [F64]) -> List<Bool>,
) -> List<F64> {
  count = asked.vertices.size

  // A smooth joint is granted all of its request, as if it had asked for nothing.
  var outline = copy asked
  for vertex in 0..count {
    if is_smooth(asked, vertex, tolerance) { outline.vertices[vertex].cut = :sharp }
  }

  var fractions = outline.vertices.map(vertex => if vertex.cut.size() == 0.0 { 1.0 } else { 0.0 })
  for priority in [2, 1, 0] {
    var growing = List.filled_by(count, vertex => vertex)
    growing.retain(it => outline.vertices[it].priority == priority and fractions[it] == 0.0)
    while in_trouble(outline, raised(fractions, growing, 1.0)).has(true) {
      var low = 0.0, high = 1.0
      for _ in 0..64 {
        middle = (low + high) / 2.0
        if in_trouble(outline, raised(fractions, growing, middle)).has(true) {
          high = middle
        } else {
          low = middle
        }
      }

      stopping = in_trouble(outline, raised(fractions, growing, high))
      fractions = raised(fractions, growing, low)
      growing.retain(vertex => not stopping[vertex])
    }

    fractions = raised(fractions, growing, 1.0)
  }

  fractions
}
