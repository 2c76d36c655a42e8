// Says which of two equals gives way, if they're both too small.

import ./offers { Room, Site }
import ./outlines { next, previous }
import ./requests { Request }
import ./smallest { SmallestRadius }

// Returns what a rounding asked for, or 0 if it would be too small even with no equal beside it.
pub fn standing_of(requests: [Request], corner: Site, smallest: SmallestRadius) -> F64 {
  require 0 <= corner.vertex < requests.size

  if is_too_small(without_equals(requests, corner), smallest) { 0.0 } else { corner.request.asked }
}

pub fn is_too_small(corner: Site, smallest: SmallestRadius) -> Bool {
  smallest.rules_out(corner.request, corner.offer())
}

pub fn without_equals(requests: [Request], corner: Site) -> Site {
  require 0 <= corner.vertex < requests.size

  Site { vertex, request, before, after } = corner
  Site {
    ..corner,
    before: without_equal(before, request, requests[previous(vertex, requests.size)]),
    after: without_equal(after, request, requests[next(vertex, requests.size)]),
  }
}

fn without_equal(room: Room, own: Request, other: Request) -> Room {
  if other.priority == own.priority { Room { ..room, rival: :yields } } else { room }
}
