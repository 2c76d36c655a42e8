// Shares a ring of edges among the corners between them.
//
// Corners are served one at a time, highest priority first. Among equals, the one that can have the
// smallest fraction of its request goes first, since what it can't use is then free for its
// neighbors. The result is max-min fair: no corner could get a larger fraction without taking from
// a neighbor that has a higher priority, or the same priority and no larger a fraction.

part proofs/sharing

import ./edges { Distance }
import ./offers {
  Limit, Report, Rival, Room, Site, answers, is_best_offer, suits, fit_together, matching_size,
  next_up, is_everyday,
}
import ./outlines { Arm, next, previous }
import ./requests { Request }

// What's left of an edge counts as nothing if it's no more than this fraction of the edge.
pub const sliver = 1e-9

// A corner's place in the queue. `fraction` holds the ordered bits of the fraction of its request
// that it was last offered.
pub data Turn { priority: Int, fraction: u64, vertex: Int }

// Edge i runs from corner i to the next. Returns a report for each corner, in the same order.
pub fn share(requests: [Request], lengths: [Distance]) -> List<Report> {
  require lengths.size == requests.size

  claim result.size == requests.size
  claim every vertex, report in result {
    answers(report, requests[vertex], vertex, previous(vertex, requests.size), vertex)
  }

  claim every edge, length in lengths {
    end = next(edge, requests.size)
    end == edge
      or is_shared(
        edge,
        length,
        End { request: requests[edge], report: result[edge] },
        End { request: requests[end], report: result[end] },
      )
  }

  claim every edge, length in lengths {
    end = next(edge, requests.size)
    end == edge
      or are_in_proportion(edge, length, requests[edge], result[edge], requests[end], result[end])
  }

  // A lone corner shares its one edge with itself.
  claim if requests.size == 1 { fits_alone(requests[0], lengths[0], result[0]) }
  claim terminates

  var served = List<Report?>.filled(requests.size, none), queue = Heap<Turn>()
  for vertex, request in requests {
    invariant every other in 0..requests.size {
      queue.items().count(turn => turn.vertex == other) == if other < vertex { 1 } else { 0 }
    }

    queue.push(Turn { priority: request.priority, fraction: 0, vertex }, goes_first)
  }

  while queue.pop(goes_first) is some(turn) {
    invariant is_heap(queue.items(), goes_first)
    invariant every queued in queue.items() {
      0 <= queued.vertex < requests.size and queued.priority == requests[queued.vertex].priority
    }

    invariant every vertex, report in served {
      queue.items().count(queued => queued.vertex == vertex) == if report is none { 1 } else { 0 }
    }

    // Corners are served in order of priority.
    invariant is_in_order(requests, served)

    // Every edge keeps its rules for the corners that have been served so far.
    invariant is_sound(requests, lengths, served)
    invariant if served.size == 1 and served[0] is some(only) {
      fits_alone(requests[0], lengths[0], only)
    }

    decreases queue.items().sum(queued => (1 << 64) - queued.fraction)

    corner = site(requests, lengths, served, turn.vertex)
    offer = corner.offer()

    // Serving an equal only ever improves its neighbors' offers, so a turn may come too early but
    // never too late. An offer changes at most once for each neighbor.
    fraction = fraction_of(corner, offer)
    if fraction > turn.fraction {
      queue.push(Turn { ..turn, fraction }, goes_first)
    } else {
      proof serving_keeps_the_rules(requests, lengths, served, turn.vertex, offer)
      proof lone_corner_fits(requests, lengths, served, turn.vertex, offer)
      served[turn.vertex] = offer
    }
  }

  reports = served.map(report => report else never)
  prove every edge, length in lengths {
    end = next(edge, requests.size)
    end == edge
      or are_in_proportion(edge, length, requests[edge], reports[edge], requests[end], reports[end])
  } by {
    bevels_have_their_parts(requests, lengths, served, edge)
  }

  reports
}

pub fn goes_first(a: Turn, b: Turn) -> Bool {
  if a.priority != b.priority { a.priority > b.priority } else { a.fraction < b.fraction }
}

pub fn fraction_of(corner: Site, offer: Report) -> u64 {
  // Two equals that fill an edge tie, to within float error. But the last digit of one's radius may
  // move its cut a long way, and that one has to go first, or what it can't use would go to nobody.
  // The other waits until just after its next size up, which is a long step for a tiny request.
  if corner.is_held_back_by_rival(offer) {
    next_fraction = offer.received.nextafter(F64.infinity()) / offer.asked
    return (next_fraction * (1.0 + 8.0 * F64.epsilon())).ordered_bits()
  }

  (if offer.limit is none { 1.0 } else { offer.received / offer.asked }).ordered_bits()
}

pub fn site(requests: [Request], lengths: [Distance], served: [Report?], vertex: Int) -> Site {
  require 0 <= vertex < requests.size, lengths.size == requests.size, served.size == requests.size

  (before, after) = (previous(vertex, requests.size), next(vertex, requests.size))
  site_between(requests, lengths, vertex, served[before], served[after])
}

// Does the same, given only what the corner's two neighbors have been served.
pub fn site_between(
  requests: [Request],
  lengths: [Distance],
  vertex: Int,
  served_before: Report?,
  served_after: Report?,
) -> Site {
  require 0 <= vertex < requests.size, lengths.size == requests.size

  (before, after) = (previous(vertex, requests.size), next(vertex, requests.size))
  request = requests[vertex]
  Site {
    vertex,
    request,
    before: room(before, lengths[before], :before, request, requests[before], served_before),
    after: room(vertex, lengths[vertex], :after, request, requests[after], served_after),
  }
}

// Describes the edge on one side of a corner. `other` is the request at the edge's far end.
fn room(edge: Int, length: F64, arm: Arm, own: Request, other: Request, served: Report?) -> Room {
  rival: Rival = if served is some(report) {
    taken = if arm is :before { report.used_after } else { report.used_before }

    // All that such a neighbor leaves is float error, which would make a speck of a corner.
    is_used_up = report.limit == Limit { edge, reason: :too_short }
        and not other.jumps_after(report.received)
      or taken > 0.0 and length - taken <= sliver * length
    if other.priority > own.priority and is_used_up { :took_all } else { :took(taken) }
  } else if other.priority == own.priority {
    :waits(other)
  } else {
    :yields
  }

  Room { edge, length, rival }
}

// The claims are written in terms of these definitions.

// One end of an edge. Its corner has no report until it's served.
pub spec data End { request: Request, report: Report? }

// The rules for one edge.
pub spec fn is_shared(edge: Int, length: F64, start: End, end: End) -> Bool {
  used(start, :after) + used(end, :before) <= length
    and is_justified(edge, length, :after, start, end)
    and is_justified(edge, length, :before, end, start)
}

pub spec fn fits_alone(request: Request, length: F64, report: Report) -> Bool {
  if request.asked.is_finite() { report.used_after + report.used_before <= length }
}

// If a corner says that this edge was too short, then the next size up really wouldn't fit beside
// what the other corner has a right to.
pub spec fn is_justified(edge: Int, length: F64, arm: Arm, own: End, other: End) -> Bool {
  report = own.report else return true
  if not blames(own, edge) { return true }

  size = next_up(report.received)
  (more, taken) = (own.request.usage(arm, size), used(other, arm.opposite()))
  if other.request.priority < own.request.priority {
    (taken == 0.0 or is_at_a_jump(own)) and not fit_together(more, 0.0, length)
  } else if other.request.priority == own.request.priority {
    owed = other.request.usage(arm.opposite(), matching_size(other.request, own.request, size))

    // Either the two can't both grow to the next fraction, or the other has stopped at a fraction
    // that left room for this one to have the same, and this one has taken all that's left.
    not fit_together(more, owed, length)
      or other.report is not none
        and leaves_room(length, arm.opposite(), other, own.request)
        and not fit_together(more, taken, length)
  } else {
    is_used_up = blames(other, edge) and not is_at_a_jump(other)
      or taken > 0.0 and length - taken <= 1e-9 * length
    other.report is not none and (is_used_up or not fit_together(more, taken, length))
  }
}

// What a corner used of an edge fits beside what its peer would use at the same fraction.
pub spec fn leaves_room(length: F64, arm: Arm, own: End, peer: Request) -> Bool {
  report = own.report else return true
  share = peer.usage(arm.opposite(), matching_size(peer, own.request, report.received))
  used(own, arm) == 0.0 or fit_together(used(own, arm), share, length)
}

spec fn are_in_proportion(
  edge: Int,
  length: F64,
  start: Request,
  first: Report,
  end: Request,
  second: Report,
) -> Bool {
  if are_equal_bevels(start, end) {
    has_its_part(edge, length, first, second.asked)
      and has_its_part(edge, length, second, first.asked)
  }
}

// A bevel at a smooth joint is untouched.
spec fn are_equal_bevels(first: Request, second: Request) -> Bool {
  first.priority == second.priority
    and first.shape is not :round(_)
    and second.shape is not :round(_)
}

// If this edge cut a corner short, the corner has at least the part of it that's in proportion to
// its request. It shares no arithmetic with the code.
pub spec fn has_its_part(edge: Int, length: F64, report: Report, rival_asked: F64) -> Bool {
  if report.limit == Limit { edge, reason: :too_short }
      and is_everyday(length)
      and is_everyday(report.asked)
      and is_everyday(rival_asked) {
    next_up(report.received)
      >= length * (report.asked / (report.asked + rival_asked)) * (1.0 - 1e-12)
  }
}

pub spec fn blames(end: End, edge: Int) -> Bool {
  end.report is some(report) and report.limit == Limit { edge, reason: :too_short }
}

spec fn is_at_a_jump(end: End) -> Bool {
  end.report is some(report) and end.request.jumps_after(report.received)
}

pub spec fn used(end: End, arm: Arm) -> F64 {
  report = end.report else return 0.0
  if arm is :before { report.used_before } else { report.used_after }
}
