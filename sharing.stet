// Shares a ring of edges among the corners between them.
//
// Corners are served one at a time, highest priority first. Among equals, the one that can have the
// smallest fraction of its request goes first, since what it can't use is then free for its
// neighbors. The result is max-min fair: no corner could get a larger fraction without taking from
// a neighbor that has a higher priority, or the same priority and no larger a fraction.

import ./offers { Limit, Report, Rival, Room, Site }
import ./outlines { next, previous }
import ./requests { Request }
import ./wedges { Side }

// What's left of an edge counts as nothing if it's no more than this fraction of the edge.
pub const sliver = 1e-9

// A corner's place in the queue. `fraction` holds the ordered bits of the fraction of its request
// that it was last offered.
data Turn { priority: Int, fraction: u64, vertex: Int }

// Edge i runs from corner i to the next. Returns a report for each corner, in the same order.
pub fn share(requests: [Request], lengths: [F64]) -> List<Report> {
  var served = List<Report?>.filled(requests.size, none), queue = Heap<Turn>()
  for vertex, request in requests {
    queue.push(Turn { priority: request.priority, fraction: 0, vertex }, goes_first)
  }

  while queue.pop(goes_first) is some(turn) {
    offer = site(requests, lengths, served, turn.vertex).offer()

    // Serving an equal only ever improves its neighbors' offers, so a turn may come too early but
    // never too late. An offer changes at most once for each neighbor.
    fraction = fraction_of(offer)
    if fraction > turn.fraction {
      queue.push(Turn { ..turn, fraction }, goes_first)
    } else {
      served[turn.vertex] = offer
    }
  }

  served.map(report => report else panic("a corner left the queue without being served"))
}

fn goes_first(a: Turn, b: Turn) -> Bool {
  if a.priority != b.priority { a.priority > b.priority } else { a.fraction < b.fraction }
}

fn fraction_of(offer: Report) -> u64 {
  fraction = if offer.limit is none { 1.0 } else { offer.received / offer.asked }
  fraction.ordered_bits()
}

fn site(requests: [Request], lengths: [F64], served: [Report?], vertex: Int) -> Site {
  Site {
    vertex,
    request: requests[vertex],
    before: room(requests, lengths, served, vertex, :before),
    after: room(requests, lengths, served, vertex, :after),
  }
}

fn room(requests: [Request], lengths: [F64], served: [Report?], vertex: Int, side: Side) -> Room {
  neighbor = if side is :before {
    previous(vertex, requests.size)
  } else {
    next(vertex, requests.size)
  }

  edge = if side is :before { neighbor } else { vertex }
  (length, own_priority, other) = (lengths[edge], requests[vertex].priority, requests[neighbor])

  rival: Rival = if served[neighbor] is some(report) {
    used = if side is :before { report.used_after } else { report.used_before }

    // All that such a neighbor leaves is rounding error, which would make a speck of a corner.
    is_used_up =
      report.limit == Limit { edge, reason: :too_short } or length - used <= sliver * length
    if other.priority > own_priority and is_used_up { :took_all } else { :took(used) }
  } else if other.priority == own_priority {
    :waits(other)
  } else {
    :yields
  }

  Room { edge, length, rival }
}
