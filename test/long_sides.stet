// Softens outlines whose cuts pass a great many smooth joints. That mustn't take longer than the
// same number of competing corners would, as it would if time grew faster than the number of edges.

import corners { Outline, Report, Vertex, soften }
import math { pi }

const count = 1_000_000

// Each side of the square is divided into equal edges.
fn square() -> Outline {
  Outline.closed(List.filled_by(count, index => {
    along = 1000.0 * F64(index % (count / 4)) / F64(count / 4)
    (x, y) = match index / (count / 4) {
      0 => (along, 0.0)
      1 => (1000.0, along)
      2 => (1000.0 - along, 1000.0)
      else => (0.0, 1000.0 - along)
    }

    Vertex { x, y, cut: :round(600.0) }
  }))
}

// Every joint of the curve turns, so the two roundings have to deal with each one.
fn half_disc() -> Outline {
  Outline.closed(List.filled_by(count, index => {
    angle = pi * F64(index) / F64(count - 1)
    Vertex { x: 1000.0 * angle.cos(), y: 1000.0 * angle.sin(), cut: :round(600.0) }
  }))
}

// A tenth as many corners, which all compete.
fn saw() -> Outline {
  Outline.closed(List.filled_by(count / 10, index => {
    Vertex { x: F64(index), y: F64(index % 2), cut: :round(600.0) }
  }))
}

fn timed(name: Str, outline: Outline, past_smooth_joints: Bool) -> (List<Report>, Duration) {
  started = Clock.monotonic()
  reports = soften(outline, past_smooth_joints: past_smooth_joints).reports
  time = Clock.monotonic() - started
  Console.print("softened a {name} of {reports.size} edges in {time}")
  (reports, time)
}

fn main() -> u8 {
  (_, tenth) = timed("saw", saw(), false)

  // The half disc's roundings stop 1e-4 radians short of its top, where its sides are parallel.
  is_right = [("square", square(), 4, 500.0), ("half disc", half_disc(), 2, 499.99999875)].all(
    ((name, outline, corners, radius)) => {
      (reports, time) = timed(name, outline, true)
      cut = reports.filter(report => report.used_after > 0.0)
      reports.size == count
        and cut.size == corners
        and cut.all(report => report.received.is_near(radius, 1e-6))
        and time <= tenth * 10
    }
  )

  if is_right { 0 } else { 1 }
}
