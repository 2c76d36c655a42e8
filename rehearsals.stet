// Finds the roundings that have to drop out, because they'd be too small.
//
// The room that one frees may save its neighbor, which may then crowd out the next corner, and so
// on around the ring. Sharing all over again for each would take too long. So a rehearsal serves
// the corners just as `sharing` does, until one gets too little, and any that tie with it have been
// served too. Those then drop out one at a time, and only their neighbors are served again.
//
// Two equals that fill the side between them always tie. Their fractions may not show it, since if
// one stops at a joint, the other has the rest.
//
// Once a priority is settled, any of its dropouts that fit after all come back, before a lower one
// can take their room.

import ./comebacks { Ring }
import ./edges { Distance }
import ./offers { Limit, Report, Site, answers, fit_together, matching_size }
import ./outlines { Arm, neighbor_of, next, previous }
import ./requests { Request }
import ./sharing { Turn, fraction_of, goes_first, site }
import ./smallest { SmallestRadius }
import ./standings { Standing, is_too_small, standing_of, without_equals }

// A priority is served in one or more passes. In each, corners tie if the fractions that they get
// of their requests are within a factor of 1 + `tie`.
table Pass | tie: F64 {
  // Like corners have to tie, or a file's last decimal would choose which of them stay sharp.
  first    | 1e-4
  // A pass may miss a corner that only falls short because of a dropout that it ties with. So any
  // later one only allows for float error, or a chain of those would need a pass each.
  later    | 1e-9
}

// A rounding that was served too little. Of those that tie, the least `standing` drops out first.
data Shortfall { standing: Standing, vertex: Size }

type Rehearsal {
  requests: [Request],
  lengths: [Distance],
  smallest: SmallestRadius,
  // This is the priority that's being served. The lower ones wait until it's settled.
  priority: Int = 0,
  pass: Pass = :first,
  limits: List<Limit?>,
  served: List<Report?>,
  // A corner may have several turns, and one shortfall for each time that it was served.
  queue: Heap<Turn> = Heap(),
  shortfalls: Heap<Shortfall> = Heap(),
  // These were waiting beside a shortfall, so they may tie with it, whatever their fractions.
  rivals: List<Size> = [],
  // This has the standing of each corner that's about to drop out.
  standings: List<Standing?>,
  // This marks each dropout of this priority that may yet come back.
  is_hopeful: List<Bool>,
  // While there are shortfalls, this is the last fraction that ties with the first of them.
  last_of_tie: F64 = 0.0,
}
  claim @lengths.size == @requests.size and @served.size == @requests.size
  claim @limits.size == @requests.size and @standings.size == @requests.size
  claim @is_hopeful.size == @requests.size
  claim every turn in @queue.items() { 0 <= turn.vertex < @requests.size }
  claim every shortfall in @shortfalls.items() { shortfall.vertex < @requests.size }
  claim every vertex in @rivals { vertex < @requests.size }
  claim are_dropouts(@requests, @limits)

  // Only a rounding that was served too little is about to drop out.
  claim every vertex, standing in @standings {
    if standing is not none {
      @limits.get(vertex) is some(none)
        and @served.get(vertex) is some(some(Report { limit: some(limit), .. }))
        and @requests.get(vertex) is some(request)
        and may_drop_out(request, limit, vertex, @requests.size)
    }
  }

  claim every vertex, limit in @limits { limit is none or @served.get(vertex) is some(some(_)) }

// Returns what held back each corner that has to drop out.
pub fn rehearse(
  requests: [Request],
  lengths: [Distance],
  smallest: SmallestRadius,
) -> List<Limit?> {
  require lengths.size == requests.size

  claim result.size == requests.size and are_dropouts(requests, result)
  claim terminates

  limits = List<Limit?>.filled(requests.size, none)
  served = List<Report?>.filled(requests.size, none)
  standings = List<Standing?>.filled(requests.size, none)
  is_hopeful = List.filled(requests.size, false)
  var rehearsal = Rehearsal { requests, lengths, smallest, limits, served, standings, is_hopeful }
  for vertex in 0..requests.size { rehearsal.queue_turn(vertex) }

  var corners = List<(Int, Size)>.filled_by(requests.size, it => (requests[it].priority, it))
  corners.sort_by_int(corner => corner.0)
  for group in reverse corners.chunks_by(corner => corner.0) {
    invariant identical(rehearsal.requests, requests)

    equals = group.map(corner => corner.1)
    rehearsal.priority = group[0].0
    rehearsal.settle(equals)
    rehearsal.bring_back(equals)
  }

  rehearsal.limits
}

// Serves the corners of one priority, until each has either dropped out or has its fair share.
fn Rehearsal.settle(edit self, equals: [Size]) {
  proved require every vertex in equals { vertex < @requests.size }

  claim identical(@requests, old @requests)

  @pass = :first

  // There's only another pass if a corner drops out, so the `break` always ends the loop.
  for _ in 0..=equals.size {
    kept = equals.count(vertex => @limits[vertex] is none)
    @serve_all()
    has_dropped = equals.count(vertex => @limits[vertex] is none) < kept
    if not has_dropped { break }
    if @pass is :first and not equals.any(vertex => @is_short_of_its_share(vertex)) { break }
    @pass = :later
    for vertex in equals {
      if @limits[vertex] is none { @return_to_queue(vertex) }
    }
  }
}

// Says whether a corner was served again too late, after an equal had taken more than its share.
fn Rehearsal.is_short_of_its_share(self, vertex: Size) -> Bool {
  require vertex < @requests.size

  own = @served[vertex] else return false
  some(Limit { edge, reason: :too_short }) = own.limit else return false
  other = neighbor_of(vertex, if edge == vertex { :after } else { :before }, @requests.size)
  theirs = @served[other] else return false
  @requests[other].priority == @priority
    and (if edge == vertex { theirs.used_before } else { theirs.used_after }) > 0.0
    and theirs.received / theirs.asked > own.received / own.asked * (1.0 + Pass.later.tie)
}

// Serves again each of this priority's dropouts that turns out to fit.
fn Rehearsal.bring_back(edit self, equals: [Size]) {
  proved require every vertex in equals { vertex < @requests.size }

  claim identical(@requests, old @requests)

  var untried = equals.filter(vertex => @is_hopeful[vertex])
  @give_up_on_twins(untried)

  // No corner comes back twice, so the `break` always ends the loop.
  for _ in 0..=equals.size {
    chosen = @ring().comebacks_among(untried.filter(vertex => @is_hopeful[vertex]))
    if chosen.is_empty() { break }
    @serve_together(chosen)

    // Only a neighbor of one that came back can fit now, if it didn't before.
    untried = neighbors_of(chosen, @requests.size)
  }

  for vertex in equals { @is_hopeful[vertex] = false }
}

// There's nothing to choose between twins, so both stay sharp.
fn Rehearsal.give_up_on_twins(edit self, dropouts: [Size]) {
  proved require every vertex in dropouts { vertex < @requests.size }

  claim identical(@requests, old @requests)

  firsts =
    dropouts.filter(it => @is_hopeful[next(it, @requests.size)] and @ring().is_twin_of_next(it))
  for first in firsts {
    @is_hopeful[first] = false
    @is_hopeful[next(first, @requests.size)] = false
  }
}

fn Rehearsal.serve_together(edit self, dropouts: [Size]) {
  proved require every vertex in dropouts { vertex < @requests.size }

  claim identical(@requests, old @requests)

  for vertex in dropouts { @return_to_queue(vertex) }
  @serve_all()
  for vertex in dropouts { @is_hopeful[vertex] = false }
}

// Returns them in the ring's order.
fn neighbors_of(vertices: [Size], count: Size) -> List<Size> {
  proved require every vertex in vertices { vertex < count }

  claim every vertex in result { vertex < count }

  var neighbors = List<Size>()
  for vertex in vertices {
    neighbors.push(previous(vertex, count))
    neighbors.push(next(vertex, count))
  }

  neighbors.sort()
  neighbors.dedup()
  neighbors
}

fn Rehearsal.ring(self) -> Ring {
  Ring { requests: @requests, lengths: @lengths, served: @served, smallest: @smallest }
}

// Serves each corner of this priority that's waiting, or else drops it.
fn Rehearsal.serve_all(edit self) {
  claim identical(@requests, old @requests)

  loop {
    decreases (remaining_count(@limits), @turns_left(), @rivals.size, @shortfalls.size)

    if @next_turn() is some(turn) {
      @take_turn(turn)
    } else if @rivals.pop() is some(vertex) {
      @serve_early_if_tied(vertex)
    } else if @shortfalls.pop(drops_first) is some(shortfall) {
      @drop_out(shortfall.vertex)
    } else {
      return
    }
  }
}

fn drops_first(a: Shortfall, b: Shortfall) -> Bool { a.standing.gives_way_before(b.standing) }

// What a corner that has dropped out looks like to its neighbors.
fn idle(vertex: Int) -> Report {
  Report { vertex, asked: 0.0, received: 0.0, used_before: 0.0, used_after: 0.0, limit: none }
}

// Gives a corner a turn that can't be too late.
fn Rehearsal.queue_turn(edit self, vertex: Int) {
  require 0 <= vertex < @requests.size

  @queue.push(Turn { priority: @requests[vertex].priority, fraction: 0, vertex }, goes_first)
}

// Puts a corner back among those that are waiting.
fn Rehearsal.return_to_queue(edit self, vertex: Int) {
  require 0 <= vertex < @requests.size

  (@limits[vertex], @served[vertex], @standings[vertex]) = (none, none, none)
  @queue_turn(vertex)
}

// Returns none if this priority has been served, or if some have to drop out first.
fn Rehearsal.next_turn(edit self) -> Turn? {
  claim @turns_left()
    == (old self).turns_left() - if result is some(turn) { times_left(turn) } else { 0 }

  Turn { priority, fraction, .. } = try @queue.peek()
  if priority < @priority { return none }
  if not @shortfalls.is_empty() and fraction > @last_of_tie.ordered_bits() { return none }
  @queue.pop(goes_first)
}

// Serves the corner whose turn it is, or puts the turn off if its offer has improved.
fn Rehearsal.take_turn(edit self, turn: Turn) {
  require 0 <= turn.vertex < @requests.size

  claim @turns_left() < (old self).turns_left() + times_left(turn)

  if @served[turn.vertex] is not none { return }
  corner = site(@requests, @lengths, @served, turn.vertex)
  offer = corner.offer()
  fraction = fraction_of(corner, offer)
  if fraction > turn.fraction {
    @queue.push(Turn { ..turn, fraction }, goes_first)
    return
  }

  if @smallest.rules_out(corner.request, offer) {
    if @shortfalls.is_empty() {
      @last_of_tie = offer.received / offer.asked * (1.0 + @pass.tie)
    }

    @rivals.push(previous(turn.vertex, @requests.size))
    @rivals.push(next(turn.vertex, @requests.size))
  }

  @accept_offer(corner, offer)
}

// Serves a corner, and lines it up to drop out if its offer is too little.
fn Rehearsal.accept_offer(edit self, corner: Site, offer: Report) {
  require 0 <= corner.vertex < @requests.size
  proved require @served[corner.vertex] is none, identical(corner.request, @requests[corner.vertex])
  proved require answers(
    offer,
    corner.request,
    corner.vertex,
    previous(corner.vertex, @requests.size),
    corner.vertex,
  )

  @served[corner.vertex] = offer
  if not @smallest.rules_out(corner.request, offer) { return }
  standing = standing_of(@requests, corner, @smallest)
  @standings[corner.vertex] = standing
  @shortfalls.push(Shortfall { standing, vertex: corner.vertex }, drops_first)
}

// Serves a corner ahead of its turn, if it has crowded out an equal and is still too small itself.
fn Rehearsal.serve_early_if_tied(edit self, vertex: Size) {
  require vertex < @requests.size

  if @served[vertex] is not none { return }
  corner = site(@requests, @lengths, @served, vertex)
  (before, after) = (previous(vertex, @requests.size), next(vertex, @requests.size))
  alone = without_equals(@requests, corner)
  if @is_crowded_out(before, :after, corner.request)
        and is_too_small(Site { ..alone, before: corner.before }, @smallest)
      or @is_crowded_out(after, :before, corner.request)
        and is_too_small(Site { ..alone, after: corner.after }, @smallest) {
    @accept_offer(corner, corner.offer())
  }
}

// Says whether a rounding is about to drop out, and fills this side with its rival within the tie.
fn Rehearsal.is_crowded_out(self, vertex: Int, arm: Arm, rival: Request) -> Bool {
  require 0 <= vertex < @requests.size

  request = @requests[vertex]
  Report { asked, received, limit, .. } = @served[vertex] else return false
  if @standings[vertex] is none or request.priority != rival.priority { return false }
  if received / asked > @last_of_tie { return false }
  edge = if arm is :before { previous(vertex, @requests.size) } else { vertex }
  if limit == Limit { edge, reason: :too_short } { return true }

  // A report only names one side, but a symmetrical corner comes to a joint on both at once.
  size = min(asked * @last_of_tie, request.ceiling())
  owed = rival.usage(arm.opposite(), matching_size(rival, request, size))
  request.passes_a_joint(received * (1.0 - @pass.tie), size)
    and not fit_together(request.usage(arm, size), owed, @lengths[edge])
}

fn Rehearsal.drop_out(edit self, vertex: Size) {
  require vertex < @requests.size

  claim remaining_count(@limits) < remaining_count(old @limits) or identical(self, old self)

  standing = @standings[vertex] else return
  @limits[vertex] = @served[vertex]?.limit
  (@served[vertex], @standings[vertex]) = (idle(vertex), none)
  @is_hopeful[vertex] = standing is not :hopeless
  @offer_freed_room(vertex, :before, standing)
  @offer_freed_room(vertex, :after, standing)
}

// Offers the room that a dropout has freed to its neighbor on one side, given the dropout's
// standing.
fn Rehearsal.offer_freed_room(edit self, dropout: Size, arm: Arm, standing: Standing) {
  require dropout < @requests.size

  claim identical(@requests, old @requests) and identical(@limits, old @limits)

  vertex = neighbor_of(dropout, arm, @requests.size)
  if @limits[vertex] is not none or @requests[vertex].priority != @priority { return }

  // There's nothing to choose between the two, so this one drops out as well.
  if @standings[vertex] == standing { return }
  if @pass is :later { @return_equals_beyond(vertex, arm) }
  @return_to_queue(vertex)
  @rivals.push(vertex)

  // The corner beyond may have been counting on room that this one now takes.
  @queue_turn(previous(vertex, @requests.size))
  @queue_turn(next(vertex, @requests.size))
}

// A corner that stopped at a joint may have been served long ago, and a run of equals beyond it may
// each have had what the last one left. They're served again too, or each might need a pass.
fn Rehearsal.return_equals_beyond(edit self, start: Size, arm: Arm) {
  require start < @requests.size

  claim identical(@requests, old @requests) and identical(@limits, old @limits)

  first = @served[start] else return
  var vertex = neighbor_of(start, arm, @requests.size)
  var least = first.received / first.asked * (1.0 + @pass.tie)
  for _ in 0..@requests.size {
    Report { asked, received, .. } = @served[vertex] else break
    is_kept = @limits[vertex] is none and @standings[vertex] is none
    if not (is_kept and @requests[vertex].priority == @priority and received / asked > least) {
      break
    }

    @return_to_queue(vertex)
    least = max(least, received / asked * (1.0 - @pass.tie))
    vertex = neighbor_of(vertex, arm, @requests.size)
  }

  @queue_turn(vertex)
}

// The claims are written in terms of these definitions.

// Each corner that has a limit is a rounding that asked for something, and names one of its edges.
pub spec fn are_dropouts(requests: [Request], limits: [Limit?]) -> Bool {
  limits.size == requests.size and every vertex, slot in limits {
    if slot is some(limit) { may_drop_out(requests[vertex], limit, vertex, requests.size) }
  }
}

pub spec fn may_drop_out(request: Request, limit: Limit, vertex: Int, count: Int) -> Bool {
  request.shape is :round(_)
    and request.asked > 0.0
    and (limit.edge == vertex or limit.edge == (if vertex == 0 { count } else { vertex }) - 1)
}

pub spec fn remaining_count(limits: [Limit?]) -> Int { limits.count(limit => limit is none) }

spec fn Rehearsal.turns_left(self) -> Int { @queue.items().sum(turn => times_left(turn)) }

// A turn is only ever put back with a larger fraction, so this is the most times that it can come.
spec fn times_left(turn: Turn) -> Int { (1 << 64) - turn.fraction }
