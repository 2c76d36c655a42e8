// Shares a ring of edges as `sharing` does, but a rounding that would be too small drops out. It
// stays sharp, and the ring is shared as if it had asked for nothing.

import ./comebacks { bring_back }
import ./edges { Distance }
import ./offers { Limit, Report, answers }
import ./outlines { Cut, next, previous }
import ./rehearsals { Rehearsal }
import ./requests { Request }
import ./rings { are_dropouts, may_drop_out }
import ./sharing
import ./smallest { SmallestRadius, is_large_enough }

// Edge i runs from corner i to the next. Returns a report for each corner, in the same order.
pub fn share(requests: [Request], lengths: [Distance], smallest: SmallestRadius) -> List<Report> {
  require lengths.size == requests.size

  claim if smallest.radius == 0.0 { identical(result, sharing.share(requests, lengths)) }
  claim result.size == requests.size
  claim every vertex, report in result {
    is_kept_or_sharp(report, requests[vertex], vertex, requests.size, smallest)
  }

  claim every edge, length in lengths {
    if requests.size > 1 or requests[0].asked.is_finite() {
      result[edge].used_after + result[next(edge, requests.size)].used_before <= length
    }
  }

  claim terminates

  if smallest.radius == 0.0 { return sharing.share(requests, lengths) }

  // Float error may leave a corner too small that was just large enough in the rehearsal. It's
  // then left out of the next one, and this is what held it back.
  var missed = List<Limit?>.filled(requests.size, none)
  loop {
    decreases remaining_count(missed)

    limits = rehearse_without(missed, requests, lengths, smallest)
    ring = remaining(requests, limits)
    reports = sharing.share(ring, lengths)
    if not drop_too_small(edit missed, ring, reports, smallest) {
      return List.filled_by(reports.size, vertex => with_limit(reports[vertex], limits[vertex]))
    }
  }
}

// Returns what held back each corner that drops out, including those that were missed.
fn rehearse_without(
  missed: [Limit?],
  requests: [Request],
  lengths: [Distance],
  smallest: SmallestRadius,
) -> List<Limit?> {
  require lengths.size == requests.size, missed.size == requests.size
  proved require are_dropouts(requests, missed)

  claim are_dropouts(requests, result)
  claim every vertex, limit in missed { limit is none or result[vertex] is not none }

  found = rehearse(remaining(requests, missed), lengths, smallest)
  List<Limit?>.filled_by(requests.size, vertex => missed[vertex] else found[vertex])
}

// Returns what held back each corner that has to drop out. Once a priority is settled, any of its
// dropouts that fit after all come back, before a lower one can take their room.
fn rehearse(requests: [Request], lengths: [Distance], smallest: SmallestRadius) -> List<Limit?> {
  require lengths.size == requests.size

  claim result.size == requests.size and are_dropouts(requests, result)
  claim terminates

  var rehearsal = Rehearsal(requests, lengths, smallest)
  var corners = List<(Int, Size)>.filled_by(requests.size, it => (requests[it].priority, it))
  corners.sort_by_int(corner => corner.0)
  for group in reverse corners.chunks_by(corner => corner.0) {
    invariant identical(rehearsal.ring.requests, requests)

    equals = group.map(corner => corner.1)
    rehearsal.settle(group[0].0, equals)
    bring_back(edit rehearsal, equals)
  }

  rehearsal.ring.limits()
}

fn remaining(requests: [Request], limits: [Limit?]) -> List<Request> {
  require limits.size == requests.size

  List.filled_by(requests.size, vertex => {
    request = requests[vertex]
    if limits[vertex] is none { request } else { Request { ..request, shape: :untouched } }
  })
}

// Returns whether any rounding was too small.
fn drop_too_small(
  edit limits: List<Limit?>,
  ring: [Request],
  reports: [Report],
  smallest: SmallestRadius,
) -> Bool {
  require limits.size == ring.size, reports.size == ring.size

  claim limits.size == ring.size
  claim every vertex, limit in limits {
    is_too_small = smallest.rules_out(ring[vertex], reports[vertex])
    limit == if is_too_small { reports[vertex].limit } else { (old limits)[vertex] }
  }

  claim result or every vertex, report in reports { not smallest.rules_out(ring[vertex], report) }
  claim if result
      and every vertex, limit in old limits { limit is none or ring[vertex].shape is :untouched } {
    remaining_count(limits) < remaining_count(old limits)
  }

  var has_dropped = false
  for vertex, report in reports {
    if smallest.rules_out(ring[vertex], report) {
      limits[vertex] = report.limit
      has_dropped = true
    }
  }

  has_dropped
}

// A dropout was shared as a corner that uses nothing, and so was reported as getting everything.
fn with_limit(report: Report, limit: Limit?) -> Report {
  if limit is none { report } else { Report { ..report, received: 0.0, limit } }
}

// The claims are written in terms of these definitions.

spec fn remaining_count(limits: [Limit?]) -> Int { limits.count(limit => limit is none) }

// The corner either has an ordinary report that isn't too small, or has dropped out.
pub spec fn is_kept_or_sharp(
  report: Report,
  request: Request,
  vertex: Int,
  count: Int,
  smallest: SmallestRadius,
) -> Bool {
  0 <= vertex < count
    and (answers(report, request, vertex, previous(vertex, count), vertex)
        and not smallest.rules_out(request, report)
      or report.limit is some(limit)
        and may_drop_out(request, limit, vertex, count)
        and report.vertex == vertex
        and report.asked == request.asked
        and report.received == 0.0
        and identical(report.used_before, 0.0)
        and identical(report.used_after, 0.0))
}

pub proof fn none_is_too_small(
  cut: Cut,
  request: Request,
  report: Report,
  vertex: Int,
  count: Int,
  smallest: SmallestRadius,
) {
  require is_kept_or_sharp(report, request, vertex, count, smallest)
  require if request.shape is :bevel { cut is :bevel(_) }

  claim is_large_enough(cut, report, smallest.radius)
}
