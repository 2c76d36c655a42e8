// Brings back the dropouts that fit after all, since whatever crowded them out has dropped out too.
//
// One comes back if the sharing would give it enough at no cost to any equal. So no equal's share
// changes, and that can be told from its two neighbors alone.

import ./offers { Room, Site, fit_together, matching_size }
import ./outlines { Arm, neighbor_of, next, previous }
import ./rehearsals { Rehearsal }
import ./requests { Request }
import ./rings { Ring }
import ./sharing { fraction_of }
import ./smallest { SmallestRadius }
import ./standings { without_equals }

// It's no cost to a corner to lose this fraction of its size, since an exact fit may do that.
const negligible_loss = 1e-9

// Says which of two equals would be too small, if they shared the edge from the first to the
// second.
data Contest { is_first_too_small: Bool = false, is_second_too_small: Bool = false }

fn Contest.has_loser(self) -> Bool { @is_first_too_small or @is_second_too_small }

// `equals` are the corners of the priority that was just settled, in the ring's order.
pub fn bring_back(edit rehearsal: Rehearsal, equals: [Size]) {
  proved require every vertex in equals { vertex < rehearsal.ring.size() }

  claim identical(rehearsal.ring.requests, old rehearsal.ring.requests)

  var untried = equals.filter(vertex => rehearsal.ring.may_come_back(vertex))

  // There's nothing to choose between twins, so both stay sharp.
  rehearsal.rule_out_comebacks(twins_among(rehearsal.ring, untried))

  // No corner comes back twice, so the `break` always ends the loop.
  for _ in 0..=equals.size {
    chosen = comebacks_among(rehearsal.ring, untried)
    if chosen.is_empty() { break }
    rehearsal.readmit(chosen)
    rehearsal.rule_out_comebacks(chosen)

    // Only a neighbor of one that came back can fit now, if it didn't before.
    untried = neighbors_of(chosen, rehearsal.ring.size())
  }

  rehearsal.rule_out_comebacks(equals)
}

// Returns them in the ring's order.
fn neighbors_of(vertices: [Size], count: Size) -> List<Size> {
  proved require every vertex in vertices { vertex < count }

  claim every vertex in result { vertex < count }

  var neighbors = List<Size>()
  for vertex in vertices {
    neighbors.push(previous(vertex, count))
    neighbors.push(next(vertex, count))
  }

  neighbors.sort()
  neighbors.dedup()
  neighbors
}

fn twins_among(ring: Ring, dropouts: [Size]) -> List<Size> {
  proved require every vertex in dropouts { vertex < ring.size() }

  claim every vertex in result { vertex < ring.size() }

  var twins = List<Size>()
  for first in dropouts {
    second = next(first, ring.size())
    if ring.may_come_back(second) and is_twin_of_next(ring, first) { twins.extend([first, second]) }
  }

  twins
}

// Says whether a dropout and the next asked for the same, and would both be too small on the edge
// between them. Each has to be large enough with no equal beside it.
fn is_twin_of_next(ring: Ring, first: Size) -> Bool {
  require first < ring.size()

  second = next(first, ring.size())
  if ring.requests[first].asked != ring.requests[second].asked { return false }
  (start, end) = (
    without_equals(ring.requests, ring.site(first)),
    without_equals(ring.requests, ring.site(second)),
  )
  contest = contest_between(start, end, ring.smallest)
  contest.is_first_too_small and contest.is_second_too_small
}

// A dropout that fits, and its `index` among those that do. It's crowded if it would be too small
// beside another of them.
data Candidate { index: Size, is_crowded: Bool, asked: F64 }

// Given corners in the ring's order, returns some that can all come back at once, unless none can.
fn comebacks_among(ring: Ring, vertices: [Size]) -> List<Size> {
  proved require every vertex in vertices { vertex < ring.size() }

  claim every vertex in result { vertex < ring.size() }

  fitting = vertices.filter(vertex => ring.may_come_back(vertex) and fits_at_no_cost(ring, vertex))
  count = fitting.size

  // Two neighbors may each fit, but not together. These are between each one and the next.
  contests = List.filled_by(count, index => {
    (first, second) = (fitting[index], fitting[next(index, count)])
    if second != next(first, ring.size()) { return Contest {} }
    contest_between(ring.site(first), ring.site(second), ring.smallest)
  })

  var candidates = List.filled_by(count, index => {
    is_crowded =
      contests[index].is_first_too_small or contests[previous(index, count)].is_second_too_small
    Candidate { index, is_crowded, asked: ring.requests[fitting[index]].asked }
  })

  // As usual, the one that's too small gives way, and if both are, the one that asked for less.
  candidates.sort_by(candidate => (candidate.is_crowded, -candidate.asked))
  var chosen = List<Size>(), has_lost = List.filled(count, false)
  for Candidate { index, .. } in candidates {
    if has_lost[index] { continue }
    chosen.push(fitting[index])
    if contests[previous(index, count)].has_loser() { has_lost[previous(index, count)] = true }
    if contests[index].has_loser() { has_lost[next(index, count)] = true }
  }

  chosen
}

fn fits_at_no_cost(ring: Ring, vertex: Size) -> Bool {
  require vertex < ring.size()

  // A lone corner was only crowded by its own other end.
  if ring.size() == 1 { return false }
  corner = ring.site(vertex)
  (before, after) = (neighbor(ring, vertex, :before), neighbor(ring, vertex, :after))
  offer = Site {
    ..corner,
    before: before.fair_room(corner.before, corner.request),
    after: after.fair_room(corner.after, corner.request),
  }.offer()

  not ring.smallest.rules_out(corner.request, offer)
    and before.can_spare(offer.used_before, corner.before.length)
    and after.can_spare(offer.used_after, corner.after.length)
}

// The corner that's on a dropout's `arm`, and what it has received so far.
data Neighbor { arm: Arm, request: Request, received: F64 }

fn neighbor(ring: Ring, vertex: Size, arm: Arm) -> Neighbor {
  require vertex < ring.size()

  other = neighbor_of(vertex, arm, ring.size())
  Neighbor { arm, request: ring.requests[other], received: ring.report(other)?.received else 0.0 }
}

fn Neighbor.can_spare(self, amount: F64, length: F64) -> Bool {
  fit_together(amount, @request.usage(@arm.opposite(), @received * (1.0 - negligible_loss)), length)
}

// Returns the room that a dropout would have if the ring were shared again. An equal only keeps
// what it has if there's room for the dropout to have the same fraction.
fn Neighbor.fair_room(self, room: Room, dropout: Request) -> Room {
  if @request.priority != dropout.priority or @received == 0.0 { return room }
  owed = dropout.usage(@arm, matching_size(dropout, @request, @received))
  if @can_spare(owed, room.length) { room } else { Room { ..room, rival: :waits(@request) } }
}

fn contest_between(start: Site, end: Site, smallest: SmallestRadius) -> Contest {
  first = Site { ..start, after: Room { ..start.after, rival: :waits(end.request) } }
  second = Site { ..end, before: Room { ..end.before, rival: :waits(start.request) } }
  var (first_offer, second_offer) = (first.offer(), second.offer())
  if fraction_of(first, first_offer) <= fraction_of(second, second_offer) {
    rest = Room { ..end.before, rival: :took(first_offer.used_after) }
    second_offer = Site { ..end, before: rest }.offer()
  } else {
    rest = Room { ..start.after, rival: :took(second_offer.used_before) }
    first_offer = Site { ..start, after: rest }.offer()
  }

  Contest {
    is_first_too_small: smallest.rules_out(start.request, first_offer),
    is_second_too_small: smallest.rules_out(end.request, second_offer),
  }
}
