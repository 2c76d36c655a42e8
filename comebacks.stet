// Finds the dropouts that fit after all, since whatever crowded them out has dropped out too.
//
// One comes back if the sharing would give it enough at no cost to any equal. So no equal's share
// changes, and that can be told from its two neighbors alone.

import ./offers { Room, Site, fit_together, matching_size }
import ./outlines { Arm, neighbor_of, next, previous }
import ./requests { Request }
import ./rings { Ring }
import ./sharing { fraction_of }
import ./smallest { SmallestRadius }
import ./standings { without_equals }

// It's no cost to a corner to lose this fraction of its size, since an exact fit may do that.
const negligible_loss = 1e-9

// Says whether a dropout and the next asked for the same, and would both be too small on the edge
// between them. Each has to be large enough with no equal beside it.
pub fn is_twin_of_next(ring: Ring, first: Size) -> Bool {
  require first < ring.size()

  second = next(first, ring.size())
  if ring.requests[first].asked != ring.requests[second].asked { return false }
  (start, end) = (
    without_equals(ring.requests, ring.site(first)),
    without_equals(ring.requests, ring.site(second)),
  )
  too_small_together(start, end, ring.smallest) == (true, true)
}

// Given dropouts in the ring's order, returns some that can all come back at once, unless none can.
pub fn comebacks_among(ring: Ring, dropouts: [Size]) -> List<Size> {
  proved require every vertex in dropouts { vertex < ring.size() }

  claim every vertex in result { vertex < ring.size() }

  fitting = dropouts.filter(vertex => fits_at_no_cost(ring, vertex))
  count = fitting.size

  // Two neighbors may each fit, but not together. This says which are too small, of each and the
  // next.
  contests = List<(Bool, Bool)>.filled_by(count, index => {
    (first, second) = (fitting[index], fitting[next(index, count)])
    if second != next(first, ring.size()) { return (false, false) }
    too_small_together(ring.site(first), ring.site(second), ring.smallest)
  })

  // As usual, the one that's too small gives way, and if both are, the one that asked for less.
  var ranks = List<(Bool, F64, Size)>.filled_by(count, index => {
    is_crowded = contests[index].0 or contests[previous(index, count)].1
    (is_crowded, -ring.requests[fitting[index]].asked, index)
  })

  ranks.sort()
  var chosen = List<Size>(), has_lost = List.filled(count, false)
  for (_, _, index) in ranks {
    if has_lost[index] { continue }
    chosen.push(fitting[index])
    if contests[previous(index, count)] != (false, false) {
      has_lost[previous(index, count)] = true
    }

    if contests[index] != (false, false) { has_lost[next(index, count)] = true }
  }

  chosen
}

fn fits_at_no_cost(ring: Ring, vertex: Size) -> Bool {
  require vertex < ring.size()

  // A lone corner was only crowded by its own other end.
  if ring.size() == 1 { return false }
  corner = ring.site(vertex)
  (before, after) = (neighbor(ring, vertex, :before), neighbor(ring, vertex, :after))
  offer = Site {
    ..corner,
    before: before.fair_room(corner.before, corner.request),
    after: after.fair_room(corner.after, corner.request),
  }.offer()

  not ring.smallest.rules_out(corner.request, offer)
    and before.can_spare(offer.used_before, corner.before.length)
    and after.can_spare(offer.used_after, corner.after.length)
}

// The corner that's on a dropout's `arm`, and what it has received so far.
data Neighbor { arm: Arm, request: Request, received: F64 }

fn neighbor(ring: Ring, vertex: Size, arm: Arm) -> Neighbor {
  require vertex < ring.size()

  other = neighbor_of(vertex, arm, ring.size())
  Neighbor { arm, request: ring.requests[other], received: ring.report(other)?.received else 0.0 }
}

fn Neighbor.can_spare(self, amount: F64, length: F64) -> Bool {
  fit_together(amount, @request.usage(@arm.opposite(), @received * (1.0 - negligible_loss)), length)
}

// Returns the room that a dropout would have if the ring were shared again. An equal only keeps
// what it has if there's room for the dropout to have the same fraction.
fn Neighbor.fair_room(self, room: Room, dropout: Request) -> Room {
  if @request.priority != dropout.priority or @received == 0.0 { return room }
  owed = dropout.usage(@arm, matching_size(dropout, @request, @received))
  if @can_spare(owed, room.length) { room } else { Room { ..room, rival: :waits(@request) } }
}

// Says whether each of two equals is too small, if they share the edge from one to the other.
fn too_small_together(start: Site, end: Site, smallest: SmallestRadius) -> (Bool, Bool) {
  first = Site { ..start, after: Room { ..start.after, rival: :waits(end.request) } }
  second = Site { ..end, before: Room { ..end.before, rival: :waits(start.request) } }
  var (first_offer, second_offer) = (first.offer(), second.offer())
  if fraction_of(first, first_offer) <= fraction_of(second, second_offer) {
    rest = Room { ..end.before, rival: :took(first_offer.used_after) }
    second_offer = Site { ..end, before: rest }.offer()
  } else {
    rest = Room { ..start.after, rival: :took(second_offer.used_before) }
    first_offer = Site { ..start, after: rest }.offer()
  }

  (smallest.rules_out(start.request, first_offer), smallest.rules_out(end.request, second_offer))
}
