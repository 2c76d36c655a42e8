// Checks that the edges are shared as the rules say, from the reports alone.

import corners { Outline, Report, Tolerance, Vertex, soften }
import ./models/arcs { grown_fractions }
import ./models/polygons { polygon_fractions }
import ./samples { Kind, assorted, backward, finest, scaled }

fn fraction(report: Report) -> F64 {
  if report.asked == 0.0 { 1.0 } else { report.received / report.asked }
}

test "a corner only shrinks for a full edge, whose other corner had as good a right" (seed: u64) {
  for (outline, tolerance) in assorted(seed, Kind.all) {
    expect_reductions_are_fair(outline, tolerance)
  }
}

test "a nearly smooth corner that's almost as round as its arc is served as well as floats allow" {
  expect_reductions_are_fair(Outline.open([
    Vertex { x: 9.930575012681684, y: 8.822789798466747, sweep: 2.638974683746831 },
    Vertex {
      x: 7.866803309739873,
      y: 7.660067027884941,
      sweep: -3.1500095497613376,
      cut: :round(24.0),
    },
    Vertex {
      x: 3.5113741748368668,
      y: 6.513071788396918,
      sweep: 3.135468822811559,
      cut: :round(3.6),
    },
    Vertex { x: 6.441628486048822, y: 8.647338550337174 },
  ]))
}

test "what a nearly smooth corner can't use goes to its equal, whichever float error puts first" {
  outline = Outline.open([
    Vertex { x: 4.430366, y: 5.821899, sweep: 3.5839608341210645 },
    Vertex { x: 1.7887, y: 2.949352, sweep: 2.149290359297286, cut: :round(9.233419128957287) },
    Vertex { x: 3.28606, y: 3.872087, sweep: 2.5083438098492126, cut: :round(2.0) },
    Vertex { x: -0.386863, y: 4.851127 },
  ])

  expect soften(outline, finest).reports.map(report => report.limit?.edge else -1) == [-1, 1]
  expect soften(backward(outline), finest).reports.map(report => report.limit?.edge else -1)
    == [1, -1]
}

test "between two arcs that bend away from it, a last digit of edge is worth a lot of radius" {
  expect_reductions_are_fair(Outline.open([
    Vertex { x: 13.382399, y: 2.858714, sweep: 0.40597623906072816 },
    Vertex { x: 13.698179, y: 2.60802, sweep: 2.913632871253227, cut: :round(48.908221285809034) },
    Vertex {
      x: 14.790428,
      y: 4.267914,
      sweep: -1.9293829148645754,
      cut: :bevel(3.014032648689398),
    },
    Vertex { x: 5.0, y: 5.0 },
  ]))
}

test "a tip whose sides cross gets nothing from an edge that doesn't reach past the crossing" {
  outline = Outline.open([
    Vertex { x: 10.0, y: -10.0 },
    Vertex { x: 10.0, y: 0.0, cut: :bevel(each(9.9, 9.99)), priority: each(0, 1) },
    Vertex { x: 0.0, y: 0.0, sweep: 1.575, cut: :round(1.0) },
    Vertex { x: 10.0, y: 10.0 },
  ])

  expect_reductions_are_fair(outline)
  expected = grown_fractions(outline, finest)
  expect soften(outline, finest).reports.all(it => fraction(it).is_near(expected[it.vertex], 1e-6))
}

fn expect_reductions_are_fair(outline: Outline, tolerance: Tolerance = finest) {
  reports = soften(outline, tolerance).reports
  for report in reports {
    limit = report.limit else continue
    if limit.reason is :too_narrow { continue }

    // No float may be the radius that fills the edge. Then the corner has to have lost next to
    // nothing, and its neighbor is welcome to the rest.
    if is_steep(outline, report, tolerance) {
      expect alone(outline, report.vertex, report.asked, tolerance).received
        <= report.received * (1.0 + 1e-6)
      continue
    }

    is_after = limit.edge == report.vertex
    far_end = if is_after { (limit.edge + 1) % outline.vertices.size } else { limit.edge }
    var used = if is_after { report.used_after } else { report.used_before }
    if reports.first_where(other => other.vertex == far_end) is some(rival) {
      rival_used = if is_after { rival.used_before } else { rival.used_after }
      used += rival_used
      (own, theirs) = (outline.vertices[report.vertex].priority, outline.vertices[far_end].priority)
      share = fraction(report) * (1.0 + 1e-6) + windfall(outline, reports, rival, tolerance)
      expect rival_used == 0.0 or theirs > own or theirs == own and fraction(rival) <= share

      // A lower priority gets none of an edge that's too short for a higher one, even if that one
      // has no radius that fills it.
      if theirs > own and rival.limit == limit and is_steep(outline, rival, tolerance) {
        expect report.received == 0.0
        continue
      }
    }

    length = outline.edge(limit.edge).length()
    expect length * (1.0 - 1e-6) - least_usable(outline, report, is_after, tolerance)
      <= used
      <= length
  }
}

// Returns how much edge a rounding that got nothing would need to get anything. That's next to
// nothing, unless its sides cross just past the corner.
fn least_usable(outline: Outline, report: Report, is_after: Bool, tolerance: Tolerance) -> F64 {
  if report.received > 0.0 or outline.vertices[report.vertex].cut is not :round(_) { return 0.0 }
  smallest = alone(outline, report.vertex, 1e-100, tolerance)
  if is_after { smallest.used_after } else { smallest.used_before }
}

// Says whether the last digits of a rounding's radius decide visibly how much edge it uses.
fn is_steep(outline: Outline, report: Report, tolerance: Tolerance) -> Bool {
  last_digits(outline, report, tolerance) > 1e-8 * (report.used_before + report.used_after)
}

// Returns how much of the edge that a corner uses depends on the last digits of its size.
fn last_digits(outline: Outline, report: Report, tolerance: Tolerance) -> F64 {
  used = report.used_before + report.used_after
  if outline.vertices[report.vertex].cut is not :round(_) { return 1e-15 * used }
  smaller = alone(outline, report.vertex, report.received * (1.0 - 1e-15), tolerance)
  max(used - smaller.used_before - smaller.used_after, 1e-15 * used)
}

// Returns the fraction of its request that a corner may owe to its neighbors' last digits. That's
// next to nothing, except at a nearly smooth joint, which needs only a speck of edge.
fn windfall(outline: Outline, reports: [Report], report: Report, tolerance: Tolerance) -> F64 {
  if report.used_before == 0.0 or report.used_after == 0.0 { return 0.0 }
  count = outline.vertices.size
  neighbors = reports.filter(other => {
    (other.vertex + 1) % count == report.vertex or (report.vertex + 1) % count == other.vertex
  })

  spare = neighbors.sum(other => last_digits(outline, other, tolerance))
  fraction(report) * 0.01 * spare / last_percent(outline, report, tolerance)
}

// Returns how much of an edge the last hundredth of a corner's size took, on its cheaper side.
fn last_percent(outline: Outline, report: Report, tolerance: Tolerance) -> F64 {
  if outline.vertices[report.vertex].cut is not :round(_) { return 0.01 * report.received }
  smaller = alone(outline, report.vertex, report.received * 0.99, tolerance)
  min(report.used_before - smaller.used_before, report.used_after - smaller.used_after)
}

// Returns the report that a rounding gets if no other corner asks for anything.
fn alone(outline: Outline, vertex: Int, radius: F64, tolerance: Tolerance) -> Report {
  var only = outline.with_every_corner(:sharp)
  only.vertices[vertex].cut = :round(radius)
  soften(only, tolerance).reports.first_where(report => report.vertex == vertex)
    else panic("it's a corner")
}

test "a corner gets exactly what it would if no lower priority had asked for anything" (seed: u64) {
  for (outline, tolerance) in assorted(seed, Kind.all) {
    reports = soften(outline, tolerance).reports
    for lowest in 1..=2 {
      var fewer = copy outline
      for edit vertex in fewer.vertices {
        if vertex.priority < lowest { vertex.cut = :sharp }
      }

      for index, report in soften(fewer, tolerance).reports {
        if outline.vertices[report.vertex].priority >= lowest { expect report == reports[index] }
      }
    }
  }
}

test "neither the direction of travel nor the scale favors any corner" (seed: u64) {
  set_time_limit(120s)
  for (outline, tolerance) in assorted(seed, Kind.all) {
    reports = soften(outline, tolerance).reports.reversed()

    // What such a corner leaves for its neighbors depends on how its radius happens to round.
    if reports.any(
      report => report.limit?.reason == :too_short and is_steep(outline, report, tolerance)
    ) {
      continue
    }

    for scale in [1.0, 1e-50, 1e50] {
      for index, report in soften(scaled(backward(outline), scale), tolerance).reports {
        slack = 1e-6 + windfall(outline, reports, reports[index], tolerance)
        expect fraction(report).is_near(fraction(reports[index]), slack)
      }
    }
  }
}

test "a polygon's corners get what a slow model gives them" (seed: u64) {
  for (outline, tolerance) in assorted(seed, [:polygon]) {
    expected = polygon_fractions(outline, tolerance)
    for report in soften(outline, tolerance).reports {
      // A polygon of two vertices has no inside to round.
      if outline.vertices.size > 2 {
        expect fraction(report).is_near(expected[report.vertex], 1e-7)
      }
    }
  }
}

test "corners between lines and arcs get what a slow model gives them" (seed: u64) {
  for (outline, tolerance) in assorted(seed, [:curved]) {
    // Two lines that lie on each other make a cusp, which the model doesn't handle.
    if outline.vertices.size == 2 and outline.vertices.all(it => it.sweep == 0.0) { continue }
    (reports, expected) = (soften(outline, tolerance).reports, grown_fractions(outline, tolerance))
    for report in reports {
      expect fraction(report).is_near(expected[report.vertex], 1e-6)
    }
  }
}
