// Mixes the largest and smallest numbers that are allowed, where only the exact rules can be
// tested.

import corners { Cut, Outline, Vertex, soften }
import math { pi, tau }
import random { Rng }

const magnitudes = [0.0, 5e-324, 1e-160, 1e-60, 3e-17, 1e-9, 1.0, 1.000000001, 2.0, 1e17, 1e60]
const sweeps = [0.0, 0.0, 5e-324, 1e-170, 1e-17, 1e-9, 1.0, pi, tau - 1e-9, tau - 1e-15]

fn pick(edit rng: Rng, numbers: [F64]) -> F64 { numbers[rng.below(numbers.size)] }

fn pick_signed(edit rng: Rng, numbers: [F64]) -> F64 {
  pick(edit rng, numbers) * pick(edit rng, [1.0, -1.0])
}

fn extreme_vertex(edit rng: Rng) -> Vertex {
  size = pick(edit rng, magnitudes)
  Vertex {
    x: pick_signed(edit rng, magnitudes),
    y: pick_signed(edit rng, magnitudes),
    sweep: pick_signed(edit rng, sweeps),
    cut: if rng.below(4) == 0 { Cut.bevel(size) } else { Cut.round(size) },
    priority: rng.below(2),
  }
}

test "the rules hold, and every number is finite, at the limits of the input" (seed: u64) {
  var rng = random.new(seed)
  for _ in 0..30 {
    count = 2 + rng.below(4)
    outline = Outline.closed(List.filled_by(count, _ => extreme_vertex(edit rng)))
    softened = soften(outline) catch problem {
      expect problem.fault == :repeated_point
      continue
    }

    expect softened.reports.size == count
    for index, report in softened.reports {
      expect 0.0 <= report.received <= outline.vertices[index].cut.size()
      expect (report.limit is none) == (report.received == report.asked)
      expect report.used_before >= 0.0 and report.used_after >= 0.0
      used = report.used_after + softened.reports[(index + 1) % count].used_before
      expect used <= outline.edge(index).length()
    }

    expect softened.outline.vertices.all(vertex => vertex.point().is_finite())
    expect softened.outline.vertices.all(vertex => vertex.sweep.abs() < tau)
  }
}
