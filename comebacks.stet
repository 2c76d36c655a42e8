// Finds the dropouts that fit after all, since whatever crowded them out has dropped out too.
//
// One comes back if the sharing would give it enough at no cost to any equal. So no equal's share
// changes, and that can be told from its two neighbors alone.

import ./edges { Distance }
import ./offers { Report, Room, Site, fit_together, matching_size }
import ./outlines { Arm, neighbor_of, next, previous }
import ./requests { Request }
import ./sharing { fraction_of, site }
import ./smallest { SmallestRadius }
import ./standings { without_equals }

// It's no cost to a corner to lose this fraction of its size, since an exact fit may do that.
const negligible_loss = 1e-9

// A ring in which one priority has just been settled, and the lower ones are still waiting.
pub data Ring {
  requests: [Request],
  lengths: [Distance],
  served: [Report?],
  smallest: SmallestRadius,
} where lengths.size == requests.size and served.size == requests.size

// Says whether a dropout and the next asked for the same, and would both be too small on the edge
// between them. Each has to be large enough with no equal beside it.
pub fn Ring.is_twin_of_next(self, first: Size) -> Bool {
  require first < @requests.size

  second = next(first, @requests.size)
  if @requests[first].asked != @requests[second].asked { return false }
  (start, end) = (without_equals(@requests, @site(first)), without_equals(@requests, @site(second)))
  too_small_together(start, end, @smallest) == (true, true)
}

// Given dropouts in the ring's order, returns some that can all come back at once, unless none can.
pub fn Ring.comebacks_among(self, dropouts: [Size]) -> List<Size> {
  proved require every vertex in dropouts { vertex < @requests.size }

  claim every vertex in result { vertex < @requests.size }

  fitting = dropouts.filter(vertex => @fits_at_no_cost(vertex))
  count = fitting.size

  // Two neighbors may each fit, but not together. This says which are too small, of each and the
  // next.
  contests = List<(Bool, Bool)>.filled_by(count, index => {
    (first, second) = (fitting[index], fitting[next(index, count)])
    if second != next(first, @requests.size) { return (false, false) }
    too_small_together(@site(first), @site(second), @smallest)
  })

  // As usual, the one that's too small gives way, and if both are, the one that asked for less.
  var ranks = List<(Bool, F64, Size)>.filled_by(count, index => {
    is_crowded = contests[index].0 or contests[previous(index, count)].1
    (is_crowded, -@requests[fitting[index]].asked, index)
  })

  ranks.sort()
  var chosen = List<Size>(), has_lost = List.filled(count, false)
  for (_, _, index) in ranks {
    if has_lost[index] { continue }
    chosen.push(fitting[index])
    if contests[previous(index, count)] != (false, false) {
      has_lost[previous(index, count)] = true
    }

    if contests[index] != (false, false) { has_lost[next(index, count)] = true }
  }

  chosen
}

fn Ring.site(self, vertex: Int) -> Site {
  require 0 <= vertex < @requests.size

  site(@requests, @lengths, @served, vertex)
}

fn Ring.fits_at_no_cost(self, vertex: Size) -> Bool {
  require vertex < @requests.size

  // A lone corner was only crowded by its own other end.
  if @requests.size == 1 { return false }
  corner = @site(vertex)
  (before, after) = (@neighbor(vertex, :before), @neighbor(vertex, :after))
  offer = Site {
    ..corner,
    before: before.fair_room(corner.before, corner.request),
    after: after.fair_room(corner.after, corner.request),
  }.offer()

  not @smallest.rules_out(corner.request, offer)
    and before.can_spare(offer.used_before, corner.before.length)
    and after.can_spare(offer.used_after, corner.after.length)
}

// The corner that's on a dropout's `arm`, and what it has received so far.
data Neighbor { arm: Arm, request: Request, received: F64 }

fn Ring.neighbor(self, vertex: Size, arm: Arm) -> Neighbor {
  require vertex < @requests.size

  other = neighbor_of(vertex, arm, @requests.size)
  Neighbor { arm, request: @requests[other], received: @served[other]?.received else 0.0 }
}

fn Neighbor.can_spare(self, amount: F64, length: F64) -> Bool {
  fit_together(amount, @request.usage(@arm.opposite(), @received * (1.0 - negligible_loss)), length)
}

// Returns the room that a dropout would have if the ring were shared again. An equal only keeps
// what it has if there's room for the dropout to have the same fraction.
fn Neighbor.fair_room(self, room: Room, dropout: Request) -> Room {
  if @request.priority != dropout.priority or @received == 0.0 { return room }
  owed = dropout.usage(@arm, matching_size(dropout, @request, @received))
  if @can_spare(owed, room.length) { room } else { Room { ..room, rival: :waits(@request) } }
}

// Says whether each of two equals is too small, if they share the edge from one to the other.
fn too_small_together(start: Site, end: Site, smallest: SmallestRadius) -> (Bool, Bool) {
  first = Site { ..start, after: Room { ..start.after, rival: :waits(end.request) } }
  second = Site { ..end, before: Room { ..end.before, rival: :waits(start.request) } }
  var (first_offer, second_offer) = (first.offer(), second.offer())
  if fraction_of(first, first_offer) <= fraction_of(second, second_offer) {
    rest = Room { ..end.before, rival: :took(first_offer.used_after) }
    second_offer = Site { ..end, before: rest }.offer()
  } else {
    rest = Room { ..start.after, rival: :took(second_offer.used_before) }
    first_offer = Site { ..start, after: rest }.offer()
  }

  (smallest.rules_out(start.request, first_offer), smallest.rules_out(end.request, second_offer))
}
