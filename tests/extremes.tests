// Mixes the largest and smallest numbers that are allowed, where only the exact rules can be
// tested.

import corners { Cut, Limit, Outline, Report, SmallestRadius, Tolerance, Vertex, soften }
import math { pi, tau }
import random { Rng }
import ./samples { Kind, assorted, scaled, some_tolerances, with_joints }

const magnitudes = [0.0, 5e-324, 1e-160, 1e-60, 3e-17, 1e-9, 1.0, 1.000000001, 2.0, 1e17, 1e60]
const sweeps = [0.0, 0.0, 5e-324, 1e-170, 1e-17, 1e-9, 1.0, pi, tau - 1e-9, tau - 1e-15]

fn pick(edit rng: Rng, numbers: [F64]) -> F64 { numbers[rng.below(numbers.size)] }

fn pick_signed(edit rng: Rng, numbers: [F64]) -> F64 {
  pick(edit rng, numbers) * pick(edit rng, [1.0, -1.0])
}

fn extreme_vertex(edit rng: Rng) -> Vertex {
  size = pick(edit rng, magnitudes)
  Vertex {
    x: pick_signed(edit rng, magnitudes),
    y: pick_signed(edit rng, magnitudes),
    sweep: pick_signed(edit rng, sweeps),
    cut: if rng.below(4) == 0 { Cut.bevel(size) } else { Cut.round(size) },
    priority: rng.below(2),
  }
}

fn extreme_outline(edit rng: Rng, is_closed: Bool) -> Outline {
  count = 2 + rng.below(4)
  var outline = Outline {
    vertices: List.filled_by(count, _ => extreme_vertex(edit rng)),
    is_closed,
  }

  for index in 0..count {
    if not outline.is_corner(index) { outline.vertices[index].cut = :sharp }
  }

  outline
}

test "the rules hold, and every number is finite, at the limits of the input" (seed: u64) {
  var rng = random.new(seed)
  for is_closed in [true, false] {
    for _ in 0..30 {
      outline = extreme_outline(edit rng, is_closed)
      for tolerance in some_tolerances(edit rng) { expect_exact_rules(outline, tolerance) }
    }
  }
}

test "at the limits of the input, a smallest radius is met and the rules still hold" (seed: u64) {
  var rng = random.new(seed)
  for _ in 0..30 {
    (outline, radius) = (extreme_outline(edit rng, rng.below(2) == 0), pick(edit rng, magnitudes))
    for tolerance in some_tolerances(edit rng) {
      expect_exact_rules(outline, tolerance, SmallestRadius(radius))
    }
  }
}

test "the rules hold for a shape that's hardly larger than the shortest edge" (seed: u64) {
  for (outline, tolerance) in assorted(seed, Kind.all) {
    expect_exact_rules(scaled(outline, 5e-61), tolerance)
  }
}

test "the rules hold for sides of many edges, at the smallest and largest scales" (seed: u64) {
  for (outline, tolerance) in with_joints(seed, 1) {
    for scale in [3e-60, 1e-58, 1e57] { expect_exact_rules(scaled(outline, scale), tolerance) }
  }
}

test "an edge of a polygon is only too short if it's full, at the limits of the input" (seed: u64) {
  var rng = random.new(seed)
  for _ in 0..30 {
    var polygon = extreme_outline(edit rng, true)
    for edit vertex in polygon.vertices { vertex.sweep = 0.0 }
    if polygon.edges().any(edge => edge.chord() < 1e-60) { continue }
    for tolerance in some_tolerances(edit rng) { expect_blamed_edges_are_full(polygon, tolerance) }
  }
}

fn expect_blamed_edges_are_full(polygon: Outline, tolerance: Tolerance) {
  reports = soften(polygon, tolerance).reports
  for report in reports {
    some(Limit { edge, reason: :too_short }) = report.limit else continue
    used = reports[edge].used_after + reports[(edge + 1) % reports.size].used_before

    // A lower priority isn't given the last billionth.
    expect used >= polygon.edge(edge).length() * (1.0 - 1.001e-9)
  }
}

fn expect_exact_rules(
  outline: Outline,
  tolerance: Tolerance,
  smallest: SmallestRadius = SmallestRadius(0.0),
) {
  softened = soften(outline, tolerance, smallest_radius: smallest) catch problem {
    expect problem.fault == :repeated_point
    return
  }

  expect_reports_fit(outline, softened.reports, [])
  expect_sound(outline, softened.outline)

  // The textbook's geometry is no use at these sizes, so a bevel finds the smooth joints.
  joints = soften(outline.with_every_corner(:bevel(1.0)), tolerance).reports
    .filter(report => report.limit is none and report.used_after == 0.0)
    .map(report => report.vertex)
  along_sides = soften(outline, tolerance, true, smallest)
  expect_reports_fit(outline, along_sides.reports, joints)
  expect_sound(outline, along_sides.outline)
  for report in softened.reports + along_sides.reports {
    if outline.vertices[report.vertex].cut is :round(_) and 0.0 < report.received < report.asked {
      expect report.received / min(smallest.radius, report.asked) >= 0.999999 - 1e-15
    }
  }
}

fn expect_sound(outline: Outline, made: Outline) {
  expect made.is_closed == outline.is_closed
  expect made.vertices.all(vertex => vertex.point().is_finite() and vertex.sweep.abs() < tau)
  if not outline.is_closed {
    expect made.vertices.first()?.point() == outline.vertices.first()?.point()
    expect made.vertices.last()?.point() == outline.vertices.last()?.point()
  }

  // An open outline keeps both of its ends, however close together they are.
  if outline.is_closed or made.vertices.size > 2 {
    expect made.edges().all(edge => edge.chord() >= 1e-60)
  }
}

// A cut may run past the vertices in `joints`.
fn expect_reports_fit(outline: Outline, reports: [Report], joints: [Int]) {
  count = outline.vertices.size
  expect reports.size == if outline.is_closed { count } else { count - 2 }

  var used = List.filled(count, 0.0)
  for report in reports {
    expect 0.0 <= report.received <= outline.vertices[report.vertex].cut.size()
    expect (report.limit is none) == (report.received == report.asked)
    expect report.used_before >= 0.0 and report.used_after >= 0.0
    used[(report.vertex + count - 1) % count] += report.used_before
    used[report.vertex] += report.used_after
  }

  for start, edge in outline.edges() {
    if joints.has(start) { continue }
    var total = used[start], length = edge.length(), next = (start + 1) % count
    while joints.has(next) {
      (total, length) = (total + used[next], length + outline.edge(next).length())
      next = (next + 1) % count
    }

    expect total <= length
  }
}
