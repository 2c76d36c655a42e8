// Softens a staircase in which each rounding that's left sharp crowds out the next. That mustn't
// take much longer than with no smallest radius, as it would if each one were found by itself.

import corners { Cut, Outline, SmallestRadius, Vertex, soften }

const count = 200_000

// Each tread is 2 long, and a rounding and a bevel get 1 of it each. The first is shorter, so its
// rounding drops out. Its bevel then wants the riser too, and as each pair asks for a little less
// than the last, that leaves the next rounding just short of 1.
fn staircase() -> Outline {
  Outline.open(List.filled_by(count + 2, index => {
    if index == 0 { return Vertex { x: 0.5, y: 0.0 } }
    asked = 4.0 * (0.99999).powi((index - 1) / 2)
    cut: Cut = if index > count {
      :sharp
    } else if index % 2 == 1 {
      :round(asked)
    } else {
      :bevel(asked)
    }

    Vertex { x: max(F64(index / 2 * 2), 0.5), y: F64((index + 1) / 2) * 2.000004, cut }
  }))
}

fn main() -> u8 {
  outline = staircase()
  started = Clock.monotonic()
  plain = soften(outline).reports
  halfway = Clock.monotonic()
  reports = soften(outline, smallest_radius: SmallestRadius(1.0)).reports
  (without, within) = (halfway - started, Clock.monotonic() - halfway)
  Console.print("softened {count} corners in {without}, and in {within} with a smallest radius")

  is_right = reports.size == count
    and plain[2..].all(report => report.received > 0.9999999)
    and reports[2..].all(report => {
      report.received == if report.vertex % 2 == 1 { 0.0 } else { min(report.asked, 2.0) }
    })

  if is_right and within <= without * 20 { 0 } else { 1 }
}
