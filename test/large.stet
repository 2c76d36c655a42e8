// Softens a large outline in which every corner competes with both of its neighbors.

import corners { Outline, Vertex, soften }
import math { tau }

const count = 200_000

// The teeth grow wider all the way around, so each corner's share depends on the one before it.
fn gear() -> Outline {
  Outline.closed(List.filled_by(count, index => {
    angle = tau * (F64(index) / F64(count)) * (1.0 + F64(index) / F64(count)) / 2.0
    reach = F64(count + index % 2 * 5)
    sweep = if index % 3 == 0 { 0.0 } else { -0.2 }
    Vertex { x: reach * angle.cos(), y: reach * angle.sin(), sweep, cut: :round(1000.0) }
  }))
}

fn main() -> u8 {
  outline = gear()
  started = Clock.monotonic()
  reports = soften(outline).reports
  Console.print("softened {reports.size} corners in {Clock.monotonic() - started}")

  is_right = reports.size == count and reports.all(report => {
    used = report.used_after + reports[(report.vertex + 1) % count].used_before
    0.0 < report.received < report.asked and used <= outline.edge(report.vertex).length()
  })

  if is_right { 0 } else { 1 }
}
