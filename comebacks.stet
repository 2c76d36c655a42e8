// Finds the dropouts that fit after all, since whatever crowded them out has dropped out too.
//
// One comes back if the sharing would give it enough at no cost to any equal. So no equal's share
// changes, and that can be told from its two neighbors alone.

import ./edges { Distance }
import ./offers { Report, Room, Site, fit_together, matching_size }
import ./outlines { next, previous }
import ./requests { Request }
import ./sharing { fraction_of, site }
import ./smallest { SmallestRadius }
import ./standings { without_equals }
import ./wedges { Side }

// It's no cost to a corner to lose this fraction of its size, since an exact fit may do that.
const rounding_error = 1e-9

// A ring in which one priority has just been settled, and the lower ones are still waiting.
pub data Ring {
  requests: [Request],
  lengths: [Distance],
  served: [Report?],
  smallest: SmallestRadius,
} where lengths.size == requests.size and served.size == requests.size

// Two dropouts are twins if they asked for the same, and are both too small on the edge between
// them. Those stay sharp. Each of `dropouts` has to be large enough with no equal beside it.
pub fn Ring.twins_among(self, dropouts: [Size]) -> Set<Size> {
  proved require every vertex in dropouts { vertex < @requests.size }

  sharp = Set.of(dropouts)
  var twins = Set<Size>()
  for first in dropouts {
    second = next(first, @requests.size)
    if not sharp.has(second) or @requests[first].asked != @requests[second].asked { continue }
    (start, end) =
      (without_equals(@requests, @site(first)), without_equals(@requests, @site(second)))
    if too_small_together(start, end, @smallest) == (true, true) { twins.extend([first, second]) }
  }

  twins
}

// Returns some of these dropouts that can all come back at once, unless none can.
pub fn Ring.comebacks_among(self, dropouts: [Size]) -> List<Size> {
  proved require every vertex in dropouts { vertex < @requests.size }

  claim every vertex in result { vertex < @requests.size }

  var fitting = dropouts.filter(vertex => @fits_at_no_cost(vertex))
  contenders = Set.of(fitting)

  // Two neighbors may each fit, but not together.
  var contested_edges = Set<Size>(), crowded = Set<Size>()
  for first in fitting {
    second = next(first, @requests.size)
    if not contenders.has(second) { continue }
    (is_first_short, is_second_short) = too_small_together(@site(first), @site(second), @smallest)
    if is_first_short { crowded.add(first) }
    if is_second_short { crowded.add(second) }
    if is_first_short or is_second_short { contested_edges.add(first) }
  }

  // As usual, the one that's too small gives way, and if both are, the one that asked for less.
  fitting.sort_by(vertex => (crowded.has(vertex), -@requests[vertex].asked, vertex))
  var chosen = List<Size>(), taken_edges = Set<Size>()
  for vertex in fitting {
    edges: [Size; 2] = [previous(vertex, @requests.size), vertex]
    if edges.any(edge => contested_edges.has(edge) and taken_edges.has(edge)) { continue }
    taken_edges.extend(edges)
    chosen.push(vertex)
  }

  chosen
}

fn Ring.site(self, vertex: Int) -> Site {
  require 0 <= vertex < @requests.size

  site(@requests, @lengths, @served, vertex)
}

fn Ring.fits_at_no_cost(self, vertex: Size) -> Bool {
  require vertex < @requests.size

  // A lone corner was only crowded by its own other end.
  if @requests.size == 1 { return false }
  corner = @site(vertex)
  (before, after) = (@neighbor(vertex, :before), @neighbor(vertex, :after))
  offer = Site {
    ..corner,
    before: before.fair_room(corner.before, corner.request),
    after: after.fair_room(corner.after, corner.request),
  }.offer()

  not @smallest.rules_out(corner.request, offer)
    and before.can_spare(offer.used_before, corner.before.length)
    and after.can_spare(offer.used_after, corner.after.length)
}

// The corner that's on a dropout's `side`, and what it has received so far.
data Neighbor { side: Side, request: Request, received: F64 }

fn Ring.neighbor(self, vertex: Size, side: Side) -> Neighbor {
  require vertex < @requests.size

  count = @requests.size
  other = if side is :before { previous(vertex, count) } else { next(vertex, count) }
  Neighbor { side, request: @requests[other], received: @served[other]?.received else 0.0 }
}

fn Neighbor.can_spare(self, amount: F64, length: F64) -> Bool {
  fit_together(amount, @request.usage(@side.opposite(), @received * (1.0 - rounding_error)), length)
}

// Returns the room that a dropout would have if the ring were shared again. An equal only keeps
// what it has if there's room for the dropout to have the same fraction.
fn Neighbor.fair_room(self, room: Room, dropout: Request) -> Room {
  if @request.priority != dropout.priority or @received == 0.0 { return room }
  owed = dropout.usage(@side, matching_size(dropout, @request, @received))
  if @can_spare(owed, room.length) { room } else { Room { ..room, rival: :waits(@request) } }
}

// Says whether each of two equals is too small, if they share the edge from one to the other.
fn too_small_together(start: Site, end: Site, smallest: SmallestRadius) -> (Bool, Bool) {
  first = Site { ..start, after: Room { ..start.after, rival: :waits(end.request) } }
  second = Site { ..end, before: Room { ..end.before, rival: :waits(start.request) } }
  var (first_offer, second_offer) = (first.offer(), second.offer())
  if fraction_of(first, first_offer) <= fraction_of(second, second_offer) {
    rest = Room { ..end.before, rival: :took(first_offer.used_after) }
    second_offer = Site { ..end, before: rest }.offer()
  } else {
    rest = Room { ..start.after, rival: :took(second_offer.used_before) }
    first_offer = Site { ..start, after: rest }.offer()
  }

  (smallest.rules_out(start.request, first_offer), smallest.rules_out(end.request, second_offer))
}
