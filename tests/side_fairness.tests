// With `past_smooth_joints`, checks that the sides are shared as the rules say.

import corners { Outline, Report, Tolerance, Vertex, soften }
import random
import ./models/sides { side_fractions }
import ./samples { backward, flowing, scaled, scalloped, with_joints }
import ./textbook { is_smooth, pieces, side_edges }

fn reports_of(outline: Outline, tolerance: Tolerance) -> List<Report> {
  soften(outline, tolerance, past_smooth_joints: true).reports
}

// One of a corner's sides. `rival` is the corner at its far end, and `spare` is what neither used.
data Shared { edges: List<Int>, rival: Report?, rival_used: F64, spare: F64 }

fn shared_side(
  outline: Outline,
  tolerance: Tolerance,
  reports: [Report],
  own: Report,
  way: Int,
) -> Shared {
  edges = side_edges(outline, own.vertex, way, tolerance)
  far_end = (edges[edges.size - 1] + max(way, 0)) % outline.vertices.size
  rival: Report? = reports.filter(report => report.vertex == far_end).pop()
  rival_used = (if way > 0 { rival?.used_before } else { rival?.used_after }) else 0.0
  used = rival_used + if way > 0 { own.used_after } else { own.used_before }
  all = pieces(outline)
  Shared { edges, rival, rival_used, spare: edges.sum(edge => all[edge].length()) - used }
}

test "neighbors never use more than the side between them" (seed: u64) {
  for (outline, tolerance) in with_joints(seed, 2) {
    reports = reports_of(outline, tolerance)
    for report in reports.filter(it => it.used_after > 0.0) {
      expect [-1, 1].all(
        way => shared_side(outline, tolerance, reports, report, way).spare > -1e-12
      )
    }
  }
}

// No joint turns here, so no cut has to jump one, and leave room that it can't use.
test "a corner only shrinks for a full side, whose other corner had as good a right" (seed: u64) {
  var rng = random.new(seed)
  for _ in 0..10 {
    (outline, tolerance) = (flowing(edit rng, 0.0), Tolerance(1e-4))
    reports = reports_of(outline, tolerance)
    for report in reports.filter(it => it.limit?.reason == :too_short) {
      expect [-1, 1].any(way => {
        is_to_blame(outline, report, shared_side(outline, tolerance, reports, report, way))
      })
    }
  }
}

// A bevel can use any amount of a side, so this holds however the joints turn.
test "a bevel gets what a rounding leaves of their side, unless that's a speck" (seed: u64) {
  var rng = random.new(seed)
  scallops = List.filled_by(10, _ => (scalloped(edit rng, 6, 12), Tolerance(0.1)))
  for (drawn, tolerance) in with_joints(seed, 2) + scallops {
    var outline = copy drawn
    for edit vertex in outline.vertices {
      if vertex.cut is :sharp { continue }
      is_round = rng.below(2) == 0
      vertex.cut = if is_round { :round(500.0) } else { :bevel(500.0) }
      vertex.priority = if is_round { 1 } else { rng.below(2) }
    }

    reports = reports_of(outline, tolerance)
    for report in reports {
      if outline.vertices[report.vertex].cut is not :bevel(_) { continue }
      limit = report.limit else continue
      expect report.received == 0.0 or report.received > 1e-10
      expect [-1, 1].any(way => {
        side = shared_side(outline, tolerance, reports, report, way)
        side.edges.has(limit.edge) and side.spare < 1e-5
      })
    }
  }
}

fn is_to_blame(outline: Outline, own: Report, side: Shared) -> Bool {
  // A rounding whose sides cross needs up to a hundredth of each to get anything.
  is_full =
    side.spare < 1e-5 or own.received == 0.0 and side.spare < 0.01 * (side.spare + side.rival_used)
  if not is_full or not side.edges.has(own.limit?.edge else -1) { return false }
  rival = side.rival else return true
  (mine, theirs) = (outline.vertices[own.vertex].priority, outline.vertices[rival.vertex].priority)
  side.rival_used == 0.0
    or theirs > mine
    or theirs == mine and rival.received / rival.asked <= own.received / own.asked + 1e-6
}

test "a corner gets exactly what it would if no lower priority had asked for anything" (seed: u64) {
  for (outline, tolerance) in with_joints(seed, 2) {
    var fewer = copy outline
    for edit vertex in fewer.vertices {
      if vertex.priority == 0 { vertex.cut = :sharp }
    }

    reports = reports_of(outline, tolerance)
    for index, report in reports_of(fewer, tolerance) {
      if outline.vertices[report.vertex].priority > 0 { expect report == reports[index] }
    }
  }
}

test "a smooth joint's report is as without the option, and it changes nothing else" (seed: u64) {
  for (outline, tolerance) in with_joints(seed, 2) {
    var plain = copy outline
    for index, report in soften(outline, tolerance).reports {
      if is_smooth(outline, report.vertex, tolerance) {
        expect reports_of(outline, tolerance)[index] == report
        plain.vertices[report.vertex] = Vertex {
          ..plain.vertices[report.vertex],
          cut: :sharp,
          priority: 9,
        }
      }
    }

    expect soften(plain, tolerance, true).outline == soften(outline, tolerance, true).outline
  }
}

test "neither the direction of travel nor the scale favors any corner" (seed: u64) {
  for (outline, tolerance) in with_joints(seed, 2) {
    reports = reports_of(outline, tolerance).reversed()
    for scale in [1.0, 1e-50, 1e50] {
      for index, report in reports_of(scaled(backward(outline), scale), tolerance) {
        expect (report.received / scale).is_near(
          reports[index].received,
          1e-5 * reports[index].asked,
        )
      }
    }
  }
}

test "corners share their sides as they do in a slow model" (seed: u64) {
  var rng = random.new(seed)
  (outline, tolerance) = (flowing(edit rng, 0.0), Tolerance(1e-4))
  expected = side_fractions(outline, tolerance) else return
  for report in reports_of(outline, tolerance) {
    expect report.received.is_near(expected[report.vertex] * report.asked, 1e-6 * report.asked)
  }
}
