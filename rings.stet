// Keeps track of where each corner stands in a rehearsal.

import ./edges { Distance }
import ./offers { Limit, Report, Site, answers }
import ./outlines { next, previous }
import ./requests { Request }
import ./sharing { site_between }
import ./smallest { SmallestRadius }
import ./standings { Standing, standing_of }

pub type Status =
  | waiting
  | served(Report)
  // It's a rounding that's about to drop out. Until then, it holds the room that it was offered.
  | too_small(Shortfall)
  | dropped_out(Dropout)

pub data Shortfall { offer: Report, standing: Standing }

// `limit` is what held it back when it dropped out.
pub data Dropout { limit: Limit, may_come_back: Bool }

// Edge i runs from corner i to the next.
pub type Ring {
  pub readonly requests: [Request],
  pub readonly lengths: [Distance],
  pub readonly smallest: SmallestRadius,
  pub readonly statuses: List<Status>,
} where lengths.size == requests.size and statuses.size == requests.size
  claim @statuses.size == @requests.size and every vertex, status in @statuses {
    is_possible(status, @requests[vertex], vertex, @requests.size)
  }

pub fn Ring.new(requests: [Request], lengths: [Distance], smallest: SmallestRadius) -> Ring {
  require lengths.size == requests.size

  Ring { requests, lengths, smallest, statuses: List.filled(requests.size, Status.waiting) }
}

pub fn Ring.size(self) -> Size { @requests.size }

// Returns what a corner looks like to its neighbors, or none if it's waiting.
pub fn Ring.report(self, vertex: Size) -> Report? {
  require vertex < @size()

  match @statuses[vertex] {
    :waiting => none
    :served(offer) | :too_small(Shortfall { offer, .. }) => offer
    :dropped_out(_) => Report {
      vertex,
      asked: 0.0,
      received: 0.0,
      used_before: 0.0,
      used_after: 0.0,
      limit: none,
    }
  }
}

pub fn Ring.site(self, vertex: Size) -> Site {
  require vertex < @size()

  (before, after) = (@report(previous(vertex, @size())), @report(next(vertex, @size())))
  site_between(@requests, @lengths, vertex, before, after)
}

pub fn Ring.has_dropped_out(self, vertex: Size) -> Bool {
  require vertex < @size()

  @statuses[vertex] is :dropped_out(_)
}

pub fn Ring.may_come_back(self, vertex: Size) -> Bool {
  require vertex < @size()

  @statuses[vertex] is :dropped_out(dropout) and dropout.may_come_back
}

// Returns what held back each corner that has dropped out.
pub fn Ring.limits(self) -> List<Limit?> {
  claim are_dropouts(@requests, result)

  List<Limit?>.filled_by(@size(), vertex => @statuses[vertex].limit())
}

fn Status.limit(self) -> Limit? {
  if self is :dropped_out(dropout) { dropout.limit } else { none }
}

// Returns the corner's standing, if the offer is too little.
pub fn Ring.record_offer(edit self, corner: Site, offer: Report) -> Standing? {
  spec vertex = corner.vertex

  require 0 <= corner.vertex < @size()
  proved require @statuses[vertex] is :waiting, identical(corner.request, @requests[vertex])
  proved require answers(offer, corner.request, vertex, previous(vertex, @size()), vertex)

  claim @kept_count() == (old self).kept_count()

  if not @smallest.rules_out(corner.request, offer) {
    @statuses[corner.vertex] = :served(offer)
    return none
  }

  standing = standing_of(@requests, corner, @smallest)
  @statuses[corner.vertex] = :too_small(Shortfall { offer, standing })
  standing
}

// Drops a corner if it's too small, and returns the standing that it had.
pub fn Ring.drop_if_too_small(edit self, vertex: Size) -> Standing? {
  require vertex < @size()

  claim if result is none {
    identical(self, old self)
  } else {
    @kept_count() < (old self).kept_count()
  }

  :too_small(Shortfall { offer, standing }) = @statuses[vertex] else return none
  limit = offer.limit else never
  @statuses[vertex] = :dropped_out(Dropout { limit, may_come_back: standing is not :hopeless })
  standing
}

pub fn Ring.set_waiting(edit self, vertex: Size) {
  require vertex < @size()

  claim (old self).has_dropped_out(vertex) or @kept_count() == (old self).kept_count()

  @statuses[vertex] = :waiting
}

// If a corner has dropped out, this makes that final.
pub fn Ring.rule_out_comeback(edit self, vertex: Size) {
  require vertex < @size()

  if @statuses[vertex] is :dropped_out(dropout) {
    @statuses[vertex] = :dropped_out(Dropout { ..dropout, may_come_back: false })
  }
}

// The claims are written in terms of these definitions.

// Only a rounding that was served too little drops out, or is about to.
spec fn is_possible(status: Status, request: Request, vertex: Int, count: Int) -> Bool {
  match status {
    :waiting | :served(_) => true
    :too_small(shortfall) =>
      shortfall.offer.limit is some(limit) and may_drop_out(request, limit, vertex, count)
    :dropped_out(dropout) => may_drop_out(request, dropout.limit, vertex, count)
  }
}

pub spec fn Ring.kept_count(self) -> Int {
  @statuses.count(status => status is not :dropped_out(_))
}

// The same corners have dropped out of both rings, for the same reasons.
pub spec fn Ring.has_dropouts_of(self, other: Ring) -> Bool {
  @statuses.size == other.statuses.size
    and every vertex, status in @statuses { status.limit() == other.statuses[vertex].limit() }
}

// Each corner that has a limit is a rounding that asked for something, and names one of its edges.
pub spec fn are_dropouts(requests: [Request], limits: [Limit?]) -> Bool {
  limits.size == requests.size and every vertex, slot in limits {
    if slot is some(limit) { may_drop_out(requests[vertex], limit, vertex, requests.size) }
  }
}

pub spec fn may_drop_out(request: Request, limit: Limit, vertex: Int, count: Int) -> Bool {
  request.shape is :round(_)
    and request.asked > 0.0
    and (limit.edge == vertex or limit.edge == (if vertex == 0 { count } else { vertex }) - 1)
}
