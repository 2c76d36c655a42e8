// Finds the roundings that have to drop out, because they'd be too small.
//
// The room that one frees may save its neighbor, which may then crowd out the next corner, and so
// on around the ring. Sharing all over again for each would take too long. So a rehearsal serves
// the corners just as `sharing` does, until one gets too little, and any that tie with it have been
// served too. Those then drop out one at a time, and only their neighbors are served again.

import ./edges { Distance }
import ./offers { Limit, Report, Site, answers }
import ./outlines { Arm, neighbor_of, next, previous }
import ./requests { Request }
import ./rings { Ring }
import ./sharing { Turn, fraction_of, goes_first }
import ./smallest { SmallestRadius }
import ./standings { Standing }
import ./ties { Pass, Tie }

// A rounding's place among those that are about to drop out.
data Leaver { standing: Standing, vertex: Size }

pub type Rehearsal {
  pub readonly ring: Ring,
  // This is the priority that's being served. The lower ones wait until it's settled.
  priority: Int = 0,
  // While there are leavers, this is what ties with the first of them.
  tie: Tie = Tie {},
  // A corner may have several turns, and be a leaver once for each time that it was served.
  queue: Heap<Turn> = Heap(),
  leavers: Heap<Leaver> = Heap(),
  // These were waiting beside a leaver, so they may tie with it, whatever their fractions.
  rivals: List<Size> = [],
}
  claim every turn in @queue.items() { 0 <= turn.vertex < @ring.size() }
  claim every leaver in @leavers.items() { leaver.vertex < @ring.size() }
  claim every vertex in @rivals { vertex < @ring.size() }

pub fn Rehearsal.new(
  requests: [Request],
  lengths: [Distance],
  smallest: SmallestRadius,
) -> Rehearsal {
  require lengths.size == requests.size

  claim identical(result.ring.requests, requests)

  var rehearsal = Rehearsal { ring: Ring(requests, lengths, smallest) }
  for vertex in 0..requests.size { rehearsal.queue_turn(vertex) }
  rehearsal
}

// Serves the corners of one priority, until each has either dropped out or has its fair share.
pub fn Rehearsal.settle(edit self, priority: Int, equals: [Size]) {
  proved require every vertex in equals { vertex < @ring.size() }

  claim identical(@ring.requests, old @ring.requests)

  (@priority, @tie.pass) = (priority, :first)

  // There's only another pass if a corner drops out, so the `break` always ends the loop.
  for _ in 0..=equals.size {
    kept = equals.count(vertex => not @ring.has_dropped_out(vertex))
    @serve_all()
    has_dropped = equals.count(vertex => not @ring.has_dropped_out(vertex)) < kept
    if not has_dropped { break }
    if @tie.pass is :first and not equals.any(vertex => @is_short_of_its_share(vertex)) { break }
    @tie.pass = :later
    for vertex in equals {
      if not @ring.has_dropped_out(vertex) { @return_to_queue(vertex) }
    }
  }
}

// Says whether a corner was served again too late, after an equal had taken more than its share.
fn Rehearsal.is_short_of_its_share(self, vertex: Size) -> Bool {
  require vertex < @ring.size()

  own = @ring.report(vertex) else return false
  some(Limit { edge, reason: :too_short }) = own.limit else return false
  other = neighbor_of(vertex, if edge == vertex { :after } else { :before }, @ring.size())
  theirs = @ring.report(other) else return false
  @ring.requests[other].priority == @priority
    and (if edge == vertex { theirs.used_before } else { theirs.used_after }) > 0.0
    and theirs.received / theirs.asked > own.received / own.asked * (1.0 + Pass.later.width)
}

// Serves these dropouts of the priority that was just settled once more.
pub fn Rehearsal.readmit(edit self, dropouts: [Size]) {
  proved require every vertex in dropouts { vertex < @ring.size() }

  claim identical(@ring.requests, old @ring.requests)

  for vertex in dropouts { @return_to_queue(vertex) }
  @serve_all()
}

pub fn Rehearsal.rule_out_comebacks(edit self, vertices: [Size]) {
  proved require every vertex in vertices { vertex < @ring.size() }

  claim identical(@ring.requests, old @ring.requests)

  for vertex in vertices { @ring.rule_out_comeback(vertex) }
}

// Serves each corner of this priority that's waiting, or else drops it.
fn Rehearsal.serve_all(edit self) {
  claim identical(@ring.requests, old @ring.requests)

  loop {
    decreases (@ring.kept_count(), @turns_left(), @rivals.size, @leavers.size)

    if @next_turn() is some(turn) {
      @take_turn(turn)
    } else if @rivals.pop() is some(vertex) {
      @serve_early_if_tied(vertex)
    } else if @leavers.pop(drops_first) is some(leaver) {
      @drop_out(leaver.vertex)
    } else {
      return
    }
  }
}

fn drops_first(a: Leaver, b: Leaver) -> Bool { a.standing.gives_way_before(b.standing) }

// Gives a corner a turn that can't be too late.
fn Rehearsal.queue_turn(edit self, vertex: Int) {
  require 0 <= vertex < @ring.size()

  @queue.push(Turn { priority: @ring.requests[vertex].priority, fraction: 0, vertex }, goes_first)
}

// Puts a corner back among those that are waiting.
fn Rehearsal.return_to_queue(edit self, vertex: Int) {
  require 0 <= vertex < @ring.size()

  claim (old @ring).has_dropped_out(vertex) or @ring.kept_count() == (old @ring).kept_count()

  @ring.set_waiting(vertex)
  @queue_turn(vertex)
}

// Returns none if this priority has been served, or if some have to drop out first.
fn Rehearsal.next_turn(edit self) -> Turn? {
  claim @turns_left()
    == (old self).turns_left() - if result is some(turn) { times_left(turn) } else { 0 }

  Turn { priority, fraction, .. } = try @queue.peek()
  if priority < @priority { return none }
  if not @leavers.is_empty() and fraction > @tie.last_fraction.ordered_bits() { return none }
  @queue.pop(goes_first)
}

// Serves the corner whose turn it is, or puts the turn off if its offer has improved.
fn Rehearsal.take_turn(edit self, turn: Turn) {
  require 0 <= turn.vertex < @ring.size()

  claim @turns_left() < (old self).turns_left() + times_left(turn)

  if @ring.statuses[turn.vertex] is not :waiting { return }
  corner = @ring.site(turn.vertex)
  offer = corner.offer()
  fraction = fraction_of(corner, offer)
  if fraction > turn.fraction {
    @queue.push(Turn { ..turn, fraction }, goes_first)
    return
  }

  if @ring.smallest.rules_out(corner.request, offer) {
    if @leavers.is_empty() { @tie.start_at(offer) }
    @rivals.push(previous(turn.vertex, @ring.size()))
    @rivals.push(next(turn.vertex, @ring.size()))
  }

  @accept_offer(corner, offer)
}

// Serves a corner, and lines it up to drop out if its offer is too little.
fn Rehearsal.accept_offer(edit self, corner: Site, offer: Report) {
  require 0 <= corner.vertex < @ring.size()
  proved require @ring.statuses[corner.vertex] is :waiting,
    identical(corner.request, @ring.requests[corner.vertex])
  proved require answers(
    offer,
    corner.request,
    corner.vertex,
    previous(corner.vertex, @ring.size()),
    corner.vertex,
  )

  standing = @ring.record_offer(corner, offer) else return
  @leavers.push(Leaver { standing, vertex: corner.vertex }, drops_first)
}

// Serves a corner ahead of its turn, if it has crowded out an equal and is still too small itself.
fn Rehearsal.serve_early_if_tied(edit self, vertex: Size) {
  require vertex < @ring.size()

  if @ring.statuses[vertex] is not :waiting { return }
  corner = @ring.site(vertex)
  if @tie.includes_rival(@ring, corner) { @accept_offer(corner, corner.offer()) }
}

fn Rehearsal.drop_out(edit self, vertex: Size) {
  require vertex < @ring.size()

  claim @ring.kept_count() < (old @ring).kept_count() or identical(self, old self)

  standing = @ring.drop_if_too_small(vertex) else return
  @offer_freed_room(vertex, :before, standing)
  @offer_freed_room(vertex, :after, standing)
}

// Offers the room that a dropout has freed to its neighbor on one side, given the dropout's
// standing.
fn Rehearsal.offer_freed_room(edit self, dropout: Size, arm: Arm, standing: Standing) {
  require dropout < @ring.size()

  claim identical(@ring.requests, old @ring.requests)
  claim @ring.has_dropouts_of(old @ring) and @ring.kept_count() == (old @ring).kept_count()

  vertex = neighbor_of(dropout, arm, @ring.size())
  if @ring.has_dropped_out(vertex) or @ring.requests[vertex].priority != @priority { return }

  // There's nothing to choose between the two, so this one drops out as well.
  if @ring.statuses[vertex] is :too_small(shortfall) and shortfall.standing == standing { return }
  if @tie.pass is :later { @return_equals_beyond(vertex, arm) }
  @return_to_queue(vertex)
  @rivals.push(vertex)

  // The corner beyond may have been counting on room that this one now takes.
  @queue_turn(previous(vertex, @ring.size()))
  @queue_turn(next(vertex, @ring.size()))
}

// A corner that stopped at a joint may have been served long ago, and a run of equals beyond it may
// each have had what the last one left. They're served again too, or each might need a pass.
fn Rehearsal.return_equals_beyond(edit self, start: Size, arm: Arm) {
  require start < @ring.size()

  claim identical(@ring.requests, old @ring.requests)
  claim @ring.has_dropouts_of(old @ring) and @ring.kept_count() == (old @ring).kept_count()

  first = @ring.report(start) else return
  var vertex = neighbor_of(start, arm, @ring.size())
  var least = first.received / first.asked * (1.0 + @tie.pass.width)
  for _ in 0..@ring.size() {
    invariant @ring.has_dropouts_of(old @ring)

    :served(Report { asked, received, .. }) = @ring.statuses[vertex] else break
    if not (@ring.requests[vertex].priority == @priority and received / asked > least) { break }
    @return_to_queue(vertex)
    least = max(least, received / asked * (1.0 - @tie.pass.width))
    vertex = neighbor_of(vertex, arm, @ring.size())
  }

  @queue_turn(vertex)
}

// The claims are written in terms of these definitions.

spec fn Rehearsal.turns_left(self) -> Int { @queue.items().sum(turn => times_left(turn)) }

// A turn is only ever put back with a larger fraction, so this is the most times that it can come.
spec fn times_left(turn: Turn) -> Int { (1 << 64) - turn.fraction }
