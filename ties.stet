// Says which corners tie with a rounding that's too small. A rehearsal serves all of those before
// any drops out, so that their standings choose among them, and not the order that they came in.

import ./offers { Limit, Report, Site, fit_together, matching_size }
import ./outlines { Arm, next, previous }
import ./requests { Request }
import ./rings { Ring }
import ./standings { is_too_small, without_equals }

// A priority is served in one or more passes. In each, corners tie if the fractions that they get
// of their requests are within a factor of 1 + `width`.
pub table Pass | width: F64 {
  // Like corners have to tie, or a file's last decimal would choose which of them stay sharp.
  first        | 1e-4
  // A pass may miss a corner that only falls short because of a dropout that it ties with. So any
  // later one only allows for float error, or a chain of those would need a pass each.
  later        | 1e-9
}

// `last_fraction` is the largest fraction of its request that a corner can have, and still tie.
pub data Tie { pass: Pass = :first, last_fraction: F64 = 0.0 }

pub fn Tie.start_at(edit self, offer: Report) {
  @last_fraction = offer.received / offer.asked * (1.0 + @pass.width)
}

// Says whether a waiting corner has crowded out an equal in the tie, and is still too small itself.
// Two such equals always tie. Their fractions may not show it, since if one stops at a joint, the
// other has the rest.
pub fn Tie.includes_rival(self, ring: Ring, corner: Site) -> Bool {
  require 0 <= corner.vertex < ring.size()

  (before, after) = (previous(corner.vertex, ring.size()), next(corner.vertex, ring.size()))
  alone = without_equals(ring.requests, corner)
  @is_crowded_out(ring, before, :after, corner.request)
      and is_too_small(Site { ..alone, before: corner.before }, ring.smallest)
    or @is_crowded_out(ring, after, :before, corner.request)
      and is_too_small(Site { ..alone, after: corner.after }, ring.smallest)
}

// Says whether a rounding is about to drop out, and fills this arm with its rival within the tie.
fn Tie.is_crowded_out(self, ring: Ring, vertex: Int, arm: Arm, rival: Request) -> Bool {
  require 0 <= vertex < ring.size()

  request = ring.requests[vertex]
  :too_small(shortfall) = ring.statuses[vertex] else return false
  Report { asked, received, limit, .. } = shortfall.offer
  if request.priority != rival.priority or received / asked > @last_fraction { return false }
  edge = if arm is :before { previous(vertex, ring.size()) } else { vertex }
  if limit == Limit { edge, reason: :too_short } { return true }

  // A report only names one side, but a symmetrical corner comes to a joint on both at once.
  size = min(asked * @last_fraction, request.ceiling())
  owed = rival.usage(arm.opposite(), matching_size(rival, request, size))
  request.passes_a_joint(received * (1.0 - @pass.width), size)
    and not fit_together(request.usage(arm, size), owed, ring.lengths[edge])
}
