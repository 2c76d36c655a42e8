// Why serving the corners one at a time, in order of priority, keeps the rules for every edge.

part of sharing

// No corner has been served ahead of one with a higher priority.
spec fn is_in_order(requests: [Request], served: [Report?]) -> Bool {
  served.size == requests.size and every early in 0..served.size {
    every late in 0..served.size {
      if served[early] is not none and served[late] is none {
        requests[early].priority >= requests[late].priority
      }
    }
  }
}

spec fn is_sound(requests: [Request], lengths: [Distance], served: [Report?]) -> Bool {
  served.size == requests.size
    and lengths.size == requests.size
    and requests.size <= 1 << 56
    and (every vertex, slot in served {
      if slot is some(report) {
        answers(report, requests[vertex], vertex, previous(vertex, requests.size), vertex)
      }
    })
    and every edge, length in lengths {
      end = next(edge, requests.size)
      end == edge
        or is_shared(
          edge,
          length,
          End { request: requests[edge], report: served[edge] },
          End { request: requests[end], report: served[end] },
        )
    }
}

proof fn serving_keeps_the_rules(
  requests: [Request],
  lengths: [Distance],
  served: [Report?],
  vertex: Int,
  offer: Report,
) {
  require is_sound(requests, lengths, served),
    is_in_order(requests, served),
    requests.size <= 1 << 48
  require 0 <= vertex < served.size, served[vertex] is none
  require every other, slot in served {
    slot is not none or requests[other].priority <= requests[vertex].priority
  }

  require is_best_offer(offer, site(requests, lengths, served, vertex))

  claim is_sound(requests, lengths, served.with_item_at(vertex, some(offer)))

  (before, after) = (previous(vertex, requests.size), next(vertex, requests.size))
  if before != vertex {
    serving_keeps_an_edge(before, lengths[before], :before, requests[vertex], offer, End {
      request: requests[before],
      report: served[before],
    })

    serving_keeps_an_edge(vertex, lengths[vertex], :after, requests[vertex], offer, End {
      request: requests[after],
      report: served[after],
    })
  }
}

proof fn serving_keeps_an_edge(
  edge: Int,
  length: Distance,
  side: Side,
  own: Request,
  offer: Report,
  other: End,
) {
  require is_shared_from(side, edge, length, End { request: own, report: none }, other)
  require if other.report is none {
    other.request.priority <= own.priority
  } else {
    other.request.priority >= own.priority
  }

  require identical(
    used(End { request: own, report: offer }, side),
    own.usage(side, offer.received),
  )
  require suits(offer, own, side, room(edge, length, side, own, other.request, other.report))

  claim is_shared_from(side, edge, length, End { request: own, report: offer }, other)

  served = End { request: own, report: offer }
  (mine, theirs) = (used(served, side), used(other, side.opposite()))
  prove mine + theirs <= length by {
    cases mine == 0.0
    cases other.report is none
  }

  prove theirs + mine <= length by { sum_commutes(mine, theirs) }
  prove is_justified(edge, length, side, served, other) by { cases other.report is none }
  prove is_justified(edge, length, side.opposite(), other, served) by { cases mine == 0.0 }
}

spec fn is_shared_from(side: Side, edge: Int, length: F64, own: End, other: End) -> Bool {
  if side is :after {
    is_shared(edge, length, own, other)
  } else {
    is_shared(edge, length, other, own)
  }
}

proof fn sum_commutes(a: F64, b: F64) { claim identical(a + b, b + a) }
