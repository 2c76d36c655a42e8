// Softens long chains in which each rounding's fate depends on the one before. That mustn't take
// much longer than with no smallest radius, as it would if each needed a pass over all the rest.

import corners { Cut, Outline, Point, Report, SmallestRadius, Tolerance, Vertex, soften }
import math { pi }

const count = 30_000

// A vertex, the angle that the outline turns through there, and the length of the next edge.
data Step { cut: Cut, priority: Int = 0, turn: F64, length: F64 }

fn chain(first_length: F64, step_at: fn(Int) -> Step) -> Outline {
  var vertices: List<Vertex> = [Vertex { x: -first_length, y: 0.0 }]
  var at = Point { x: 0.0, y: 0.0 }, heading = 0.0
  for index in 0..count {
    Step { cut, priority, turn, length } = step_at(index)
    vertices.push(Vertex { x: at.x, y: at.y, cut, priority })
    heading += turn
    at += Point { x: heading.cos(), y: heading.sin() } * length
  }

  vertices.push(Vertex { x: at.x, y: at.y })
  Outline.open(vertices)
}

// Each gives way to the next, which asks for more. Then every other one fits after all.
fn rising(index: Int) -> Step {
  rise = F64(index) / F64(count)
  Step { cut: :round(4.0 + rise / 2.0), turn: pi / 2.0, length: 4.0 + rise }
}

// At each priority, one corner gives way to a pair of twins, and then fits after all.
fn ranked(index: Int) -> Step {
  (radius, length) = [(4.0, 5.0), (5.0, 5.8), (5.0, 7.5)][index % 3]
  Step { cut: :round(radius), priority: -(index / 3), turn: pi / 2.0, length }
}

// Each dropout lets its neighbor jump the joint between them, and that crowds out the next.
fn jumping(index: Int) -> Step {
  radius = 5.0 * (1.002).powi(index / 3)
  match index % 3 {
    0 => Step { cut: :round(radius), turn: -pi / 2.0, length: 3.03 }
    1 => Step { cut: :sharp, turn: 0.02, length: 3.2 }
    else => Step { cut: :round(radius * 1.0699), turn: pi / 2.0, length: 6.2005 }
  }
}

fn is_quick(name: Str, outline: Outline, is_rounded: fn(Int) -> Bool) -> Bool {
  started = Clock.monotonic()
  _ = soften(outline, Tolerance(0.1), true)
  halfway = Clock.monotonic()
  reports = soften(outline, Tolerance(0.1), true, SmallestRadius(3.0)).reports
  (without, within) = (halfway - started, Clock.monotonic() - halfway)
  Console.print("softened a {name} chain in {without}, and in {within} with a smallest radius")
  reports.all(report => (report.received > 0.0) == is_rounded(report.vertex - 1))
    and within <= without * 50
}

fn main() -> u8 {
  is_right = is_quick("rising", chain(4.0, rising), index => index % 2 == 1)
    and is_quick("ranked", chain(4.0, ranked), index => index % 3 == 0)
    and is_quick("jumping", chain(2.9, jumping), index => index % 3 == 2)
  if is_right { 0 } else { 1 }
}
