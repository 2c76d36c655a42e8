// Finds the most that one corner can have, given what's at the far end of each of its edges.

import ./edges { Distance }
import ./outlines { Arm }
import ./requests { Request }

pub type Reason =
  // The edge has no room for more, beside whatever the corner at its other end received.
  | too_short
  // The edge curves back toward the corner's other edge, or lies on it, so no larger circle
  // touches both.
  | too_narrow

// Names the edge that kept a corner from getting all that it asked for.
pub data Limit { edge: Int, reason: Reason }

pub data Report {
  vertex: Int,
  // These are radii for a rounding, and sizes for a bevel.
  asked: F64,
  received: F64,
  // How much was cut from the edge that arrives at the corner, and from the one that leaves it.
  used_before: Distance,
  used_after: Distance,
  // This is none exactly when the corner received all that it asked for.
  limit: Limit?,
}

// What the corner at an edge's far end has a right to.
pub type Rival =
  // It has a lower priority, so it has to make do with what's left.
  | yields
  // It has the same priority and hasn't been served, so it's owed the same fraction of its request.
  | waits(Request)
  | took(Distance)
  | took_all

// One of a corner's edges, as that corner sees it.
pub data Room { edge: Int, length: F64, rival: Rival }

pub data Site { vertex: Int, request: Request, before: Room, after: Room }

// Returns the corner's report if it were served now.
pub fn Site.offer(self) -> Report {
  claim is_best_offer(result, self)
  claim terminates

  ceiling = @request.ceiling()
  var blame = @crowded_edge(ceiling) else return @report(ceiling, @narrow_edge())

  // Positive floats are in the same order as their bits, so this bisection ends on two adjacent
  // floats within 64 steps, however far too large the request was.
  var fitting: u64 = 0, too_large = ceiling.bits()
  while too_large - fitting > 1 {
    invariant fitting < too_large <= ceiling.bits()

    // One bound always fits, and the other is always too large for the edge that's blamed.
    invariant @crowded_edge(F64.from_bits(fitting)) is none
    invariant @crowded_edge(F64.from_bits(too_large)) == blame

    middle = fitting + (too_large - fitting) / 2
    if @crowded_edge(F64.from_bits(middle)) is some(edge) {
      too_large = middle
      blame = edge
    } else {
      fitting = middle
    }
  }

  @report(F64.from_bits(fitting), Limit { edge: blame, reason: :too_short })
}

// Says whether the corner could have had the next size up, if only a waiting rival's share hadn't
// grown with it. The edge then isn't full until that rival has been served.
pub fn Site.is_held_back_by_rival(self, offer: Report) -> Bool {
  some(Limit { edge, reason: :too_short }) = offer.limit else return false
  (arm, room) = if edge == @before.edge { (Arm.before, @before) } else { (Arm.after, @after) }
  :waits(peer) = room.rival else return false
  share = peer.usage(arm.opposite(), matching_size(peer, @request, offer.received))
  fit_together(@request.usage(arm, offer.received.nextafter(F64.infinity())), share, room.length)
}

// Returns an edge that has no room for the corner at this size, if there is one.
fn Site.crowded_edge(self, size: F64) -> Int? {
  if size == 0.0 or @request.shape is :untouched { return none }
  if not @before.holds(@request, :before, size) { return @before.edge }
  if not @after.holds(@request, :after, size) { return @after.edge }
  none
}

fn Site.narrow_edge(self) -> Limit? {
  :round(rounding) = @request.shape else return none
  if not (rounding.max_radius() < @request.asked) { return none }
  room = if rounding.tightest().0 is :before { @before } else { @after }
  Limit { edge: room.edge, reason: :too_narrow }
}

fn Site.report(self, received: F64, limit: Limit?) -> Report {
  proved require @crowded_edge(received) is none

  Report {
    vertex: @vertex,
    asked: @request.asked,
    received,
    used_before: @request.usage(:before, received),
    used_after: @request.usage(:after, received),
    limit,
  }
}

fn Room.holds(self, request: Request, arm: Arm, size: F64) -> Bool {
  reserved = match @rival {
    :yields => 0.0
    :waits(peer) => peer.usage(arm.opposite(), matching_size(peer, request, size))
    :took(used) => used
    :took_all => return false
  }

  fit_together(request.usage(arm, size), reserved, @length)
}

// Returns the size that gives `peer` the same fraction of its request as `size` is of `request`'s.
pub fn matching_size(peer: Request, request: Request, size: F64) -> F64 {
  // It's the same fraction to within float error, unless the peer has no circle that large.
  claim if is_everyday(peer.asked) and is_everyday(request.asked) and 0.0 <= size <= request.asked {
    (fraction, peers) = (size / request.asked, result / peer.asked)
    slack = 1e-14 * fraction + 1e-40
    peers - fraction <= slack and (fraction - peers <= slack or result == peer.ceiling())
  }

  // Neither quotient can overflow, and equal requests get exactly equal sizes.
  matched = if peer.asked <= request.asked {
    size * (peer.asked / request.asked)
  } else {
    peer.asked * (size / request.asked)
  }

  min(matched, peer.ceiling())
}

// Says whether two amounts, neither of them negative, add up to no more than a length.
pub fn fit_together(first: F64, second: F64, length: F64) -> Bool {
  // It doesn't turn away amounts that leave room to spare, or one that has the length to itself.
  claim if 1e-20 <= length <= 1e59 and 0.0 <= first <= length and 0.0 <= second <= length {
    result or first + second > length * (1.0 - 1e-15)
  }

  claim if length.is_finite() and second == 0.0 { result == (0.0 <= first <= length) }

  if not (first >= 0.0 and second >= 0.0 and first + second <= length) { return false }

  // The sum may have rounded down to the length, but then subtracting the larger amount is exact.
  first <= length - second and second <= length - first
}

// The claims are written in terms of these definitions.

// The report fits on both edges, and only calls one too short if it has no room for the very next
// size up.
pub spec fn is_best_offer(report: Report, site: Site) -> Bool {
  answers(report, site.request, site.vertex, site.before.edge, site.after.edge)
    and has_room(report, site.request, :after, site.after)
    and (site.before.edge == site.after.edge
      or suits(report, site.request, :before, site.before)
        and suits(report, site.request, :after, site.after))
}

pub spec fn has_room(report: Report, request: Request, arm: Arm, room: Room) -> Bool {
  report.received == 0.0 or request.shape is :untouched or room.holds(request, arm, report.received)
}

pub spec fn suits(report: Report, request: Request, arm: Arm, room: Room) -> Bool {
  (request.usage(arm, report.received) == 0.0 or room.holds(request, arm, report.received))
    and if report.limit == Limit { edge: room.edge, reason: :too_short } {
      not room.holds(request, arm, next_up(report.received))
    }
}

// The rules that each report keeps, whatever its neighbors ask for.
pub spec fn answers(
  report: Report,
  request: Request,
  vertex: Int,
  before: Int,
  after: Int,
) -> Bool {
  Report { asked, received, limit, .. } = report
  report.vertex == vertex
    and asked == request.asked
    and 0.0 <= received <= asked
    and identical(report.used_before, request.usage(:before, received))
    and identical(report.used_after, request.usage(:after, received))
    and (limit is none) == (received == asked)
    and (if limit is some(named) { named.edge == before or named.edge == after })
    and (if limit?.reason == :too_short { received < next_up(received) <= asked })
    and match request.shape {
      :untouched => limit is none
      :bevel => limit?.reason != :too_narrow
      :round(rounding) => match limit {
        none => received <= rounding.max_radius()
        some(Limit { reason: :too_short, .. }) => received < rounding.max_radius()
        some(Limit { reason: :too_narrow, edge }) => received == rounding.max_radius()
          and edge == if rounding.tightest().0 is :before { before } else { after }
      }
    }
}

// The range in which the claims that follow float errors are proved.
pub spec fn is_everyday(size: F64) -> Bool { 1e-9 <= size <= 1e9 }

// The float that comes after one that isn't negative.
pub spec fn next_up(size: F64) -> F64 { F64.from_bits(size.bits() +% 1) }
