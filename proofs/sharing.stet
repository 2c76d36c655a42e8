// Why serving the corners one at a time, in order of priority, keeps the rules for every edge.

part of sharing

// No corner has been served ahead of one with a higher priority.
spec fn is_in_order(requests: [Request], served: [Report?]) -> Bool {
  served.size == requests.size and every early in 0..served.size {
    every late in 0..served.size {
      if served[early] is not none and served[late] is none {
        requests[early].priority >= requests[late].priority
      }
    }
  }
}

// The edge keeps its rules, and has room set aside for an equal that's still waiting.
spec fn is_kept(edge: Int, length: F64, start: End, end: End) -> Bool {
  is_shared(edge, length, start, end)
    and if start.request.priority == end.request.priority {
      (end.report is not none or leaves_room(length, :after, start, end.request))
        and (start.report is not none or leaves_room(length, :before, end, start.request))
    }
}

spec fn is_sound(requests: [Request], lengths: [Distance], served: [Report?]) -> Bool {
  served.size == requests.size
    and lengths.size == requests.size
    and requests.size <= 1 << 56
    and (every vertex, slot in served {
      if slot is some(report) {
        answers(report, requests[vertex], vertex, previous(vertex, requests.size), vertex)
      }
    })
    and every edge, length in lengths {
      end = next(edge, requests.size)
      end == edge
        or is_kept(
          edge,
          length,
          End { request: requests[edge], report: served[edge] },
          End { request: requests[end], report: served[end] },
        )
    }
}

proof fn serving_keeps_the_rules(
  requests: [Request],
  lengths: [Distance],
  served: [Report?],
  vertex: Int,
  offer: Report,
) {
  require is_sound(requests, lengths, served),
    is_in_order(requests, served),
    requests.size <= 1 << 48
  require 0 <= vertex < served.size, served[vertex] is none
  require every other, slot in served {
    slot is not none or requests[other].priority <= requests[vertex].priority
  }

  require is_best_offer(offer, site(requests, lengths, served, vertex))

  claim is_sound(requests, lengths, served.with_item_at(vertex, some(offer)))

  (before, after) = (previous(vertex, requests.size), next(vertex, requests.size))
  if before != vertex {
    serving_keeps_an_edge(before, lengths[before], :before, requests[vertex], offer, End {
      request: requests[before],
      report: served[before],
    })

    serving_keeps_an_edge(vertex, lengths[vertex], :after, requests[vertex], offer, End {
      request: requests[after],
      report: served[after],
    })
  }
}

// A lone corner is its own rival, so it's owed just what it gets.
proof fn lone_corner_fits(
  requests: [Request],
  lengths: [Distance],
  served: [Report?],
  vertex: Int,
  offer: Report,
) {
  require 0 <= vertex < requests.size, lengths.size == requests.size, served.size == requests.size
  require requests.size <= 1 << 48, served[vertex] is none
  require is_best_offer(offer, site(requests, lengths, served, vertex))

  claim if requests.size == 1 { fits_alone(requests[0], lengths[0], offer) }

  request = requests[vertex]
  if requests.size == 1 and request.asked.is_finite() and offer.received > 0.0 {
    matches_itself(request, offer.received)
  }
}

proof fn matches_itself(request: Request, size: F64) {
  require request.asked.is_finite(), 0.0 < size <= request.ceiling()

  claim identical(matching_size(request, request, size), size)

  prove size * (request.asked / request.asked) == size
}

proof fn serving_keeps_an_edge(
  edge: Int,
  length: Distance,
  arm: Arm,
  own: Request,
  offer: Report,
  other: End,
) {
  require is_kept_from(arm, edge, length, End { request: own, report: none }, other)
  require if other.report is none {
    other.request.priority <= own.priority
  } else {
    other.request.priority >= own.priority
  }

  require identical(used(End { request: own, report: offer }, arm), own.usage(arm, offer.received))
  require suits(offer, own, arm, room(edge, length, arm, own, other.request, other.report))

  claim is_kept_from(arm, edge, length, End { request: own, report: offer }, other)

  served = End { request: own, report: offer }
  (mine, theirs) = (used(served, arm), used(other, arm.opposite()))

  // The sum fits whether this corner uses nothing, is the first on the edge or is the second.
  if mine == 0.0 {
    prove theirs <= length
  } else if other.report is none {
    prove mine <= length and theirs == 0.0
  } else {
    prove fit_together(mine, theirs, length)
  }

  // The edge's rule adds the two in the outline's order, which may be either.
  prove mine + theirs <= length
  prove theirs + mine <= length by { sum_commutes(mine, theirs) }

  // This corner's blame depends on whether the other has been served.
  prove is_justified(edge, length, arm, served, other) by { cases other.report is none }

  // The other's blame depends on whether this corner used any of the edge.
  prove is_justified(edge, length, arm.opposite(), other, served) by { cases mine == 0.0 }
}

spec fn is_kept_from(arm: Arm, edge: Int, length: F64, own: End, other: End) -> Bool {
  if arm is :after { is_kept(edge, length, own, other) } else { is_kept(edge, length, other, own) }
}

proof fn bevels_have_their_parts(
  requests: [Request],
  lengths: [Distance],
  served: [Report?],
  edge: Int,
) {
  require is_sound(requests, lengths, served), 0 <= edge < lengths.size, requests.size <= 1 << 48

  spec end = next(edge, requests.size)

  claim if served[edge] is some(first) and served[end] is some(second) {
    end == edge
      or are_in_proportion(edge, lengths[edge], requests[edge], first, requests[end], second)
  }

  if end != edge
      and are_equal_bevels(requests[edge], requests[end])
      and served[edge] is some(first)
      and served[end] is some(second) {
    bevel_has_its_part(edge, lengths[edge], :after, requests[edge], first, requests[end], second)
    bevel_has_its_part(edge, lengths[edge], :before, requests[end], second, requests[edge], first)
  }
}

proof fn bevel_has_its_part(
  edge: Int,
  length: F64,
  arm: Arm,
  own: Request,
  report: Report,
  peer: Request,
  theirs: Report,
) {
  require are_equal_bevels(own, peer), report.asked == own.asked, theirs.asked == peer.asked
  require if report.limit?.reason == :too_short {
    own.shape is :bevel and 0.0 < next_up(report.received) <= own.asked
  }

  require 0.0 <= theirs.received <= peer.asked
  require identical(
    used(End { request: peer, report: theirs }, arm.opposite()),
    peer.usage(arm.opposite(), theirs.received),
  )
  require is_justified(
    edge,
    length,
    arm,
    End { request: own, report },
    End { request: peer, report: theirs },
  )

  claim has_its_part(edge, length, report, theirs.asked)

  if report.limit == Limit { edge, reason: :too_short }
      and is_everyday(length)
      and is_everyday(own.asked)
      and is_everyday(peer.asked) {
    more = next_up(report.received)
    owed = peer.usage(arm.opposite(), matching_size(peer, own, more))
    taken = peer.usage(arm.opposite(), theirs.received)
    if not fit_together(more, owed, length) {
      prove 0.0 <= owed <= peer.asked
      prove owed / peer.asked - more / own.asked <= 1e-14 * (more / own.asked) + 1e-40
      fills_its_part(own.asked, peer.asked, more, owed, length)
    } else {
      if taken != 0.0 {
        share = matching_size(own, peer, taken)
        prove taken == theirs.received
        prove own.usage(arm, share) == share or share.is_nan()
        prove fit_together(taken, share, length)
        outgrows_the_rival(own.asked, peer.asked, more, share, taken, length)
      }

      fills_its_part(own.asked, peer.asked, more, taken, length)
    }
  }
}

// A size that doesn't fit where the rival's fraction would have is a larger fraction.
proof fn outgrows_the_rival(
  asked: F64,
  rival_asked: F64,
  size: F64,
  share: F64,
  rival: F64,
  length: F64,
) {
  require is_everyday(asked), is_everyday(rival_asked), is_everyday(length)
  require 0.0 < size <= asked, 0.0 <= rival <= rival_asked
  require fit_together(rival, share, length), not fit_together(size, rival, length)
  require rival / rival_asked - share / asked <= 1e-14 * (rival / rival_asked) + 1e-40
    or share == asked

  claim rival / rival_asked - size / asked <= 1e-13 * (size / asked) + 1e-39

  prove size > share
}

// If two amounts don't fit, and the second is no larger a fraction, the first is a full part.
proof fn fills_its_part(asked: F64, rival_asked: F64, size: F64, rival: F64, length: F64) {
  require is_everyday(asked), is_everyday(rival_asked), is_everyday(length)
  require 0.0 < size <= asked, 0.0 <= rival <= rival_asked, not fit_together(size, rival, length)
  require rival / rival_asked - size / asked <= 1e-13 * (size / asked) + 1e-39

  claim size >= length * (asked / (asked + rival_asked)) * (1.0 - 1e-12)

  prove size + rival >= length * (1.0 - 1e-15)
}

proof fn sum_commutes(a: F64, b: F64) { claim identical(a + b, b + a) }
