// Says which of two equals gives way, if they're both too small.

import ./offers { Room, Site }
import ./outlines { next, previous }
import ./requests { Request }
import ./smallest { SmallestRadius }

// How good a right to its room a rounding has, when it's been offered too little.
pub type Standing =
  // It would be too small even with no equal beside it.
  | hopeless
  // It would be large enough on its own, and this is the radius that it asked for.
  | crowded(F64)

pub fn Standing.gives_way_before(self, other: Standing) -> Bool {
  match (self, other) {
    (_, :hopeless) => false
    (:hopeless, :crowded(_)) => true
    (:crowded(own), :crowded(theirs)) => own < theirs
  }
}

pub fn standing_of(requests: [Request], corner: Site, smallest: SmallestRadius) -> Standing {
  require 0 <= corner.vertex < requests.size

  is_hopeless = is_too_small(without_equals(requests, corner), smallest)
  if is_hopeless { :hopeless } else { :crowded(corner.request.asked) }
}

pub fn is_too_small(corner: Site, smallest: SmallestRadius) -> Bool {
  smallest.rules_out(corner.request, corner.offer())
}

pub fn without_equals(requests: [Request], corner: Site) -> Site {
  require 0 <= corner.vertex < requests.size

  Site { vertex, request, before, after } = corner
  Site {
    ..corner,
    before: without_equal(before, request, requests[previous(vertex, requests.size)]),
    after: without_equal(after, request, requests[next(vertex, requests.size)]),
  }
}

fn without_equal(room: Room, own: Request, other: Request) -> Room {
  if other.priority == own.priority { Room { ..room, rival: :yields } } else { room }
}
