// Checks which roundings a smallest radius leaves sharp, and what the others get. The yardstick is
// the answer without one, which the other tests in this folder check against their own models.

import corners {
  Cut, Limit, Outline, Problem, Report, SmallestRadius, Softened, Tolerance, Vertex, soften,
}
import math { tau }
import random { Rng }
import ./samples { Kind, backward, sample, saved, scalloped, some_tolerances, with_joints }
import ./textbook { is_smooth, side_edges }

data Call { outline: Outline, tolerance: Tolerance, past_smooth_joints: Bool, smallest: F64 }

fn Call.softened(self) -> Softened {
  soften(@outline, @tolerance, @past_smooth_joints, SmallestRadius(@smallest)) catch _ {
    panic("the samples are valid")
  }
}

// Returns the answer without a smallest radius, if these vertices ask for nothing.
fn Call.without(self, vertices: [Int]) -> Softened {
  var plain = Call { ..self, smallest: 0.0 }
  for vertex in vertices { plain.outline.vertices[vertex].cut = :sharp }
  plain.softened()
}

fn Call.is_too_small(self, report: Report) -> Bool {
  @outline.vertices[report.vertex].cut is :round(_)
    and report.received < report.asked
    and report.received < 0.999999 * min(@smallest, report.asked)
}

fn Call.left_sharp(self) -> List<Int> {
  @softened().reports.filter(it => @is_too_small(it)).map(it => it.vertex)
}

fn some_calls(seed: u64) -> List<Call> {
  var rng = random.new(seed), calls = List<Call>()
  for kind in Kind.all {
    outline = sample(edit rng, kind)
    for tolerance in some_tolerances(edit rng) {
      calls.push(some_call(edit rng, outline, tolerance, false))
    }
  }

  for _ in 0..3 {
    calls += [scalloped_call(edit rng, 7), staircase_call(edit rng)]
  }

  calls + with_joints(seed, 1).map(((it, tolerance)) => some_call(edit rng, it, tolerance, true))
}

// Real outlines often ask for one radius everywhere, so half of these do.
fn some_call(edit rng: Rng, take outline: Outline, tolerance: Tolerance, is_past: Bool) -> Call {
  if rng.below(2) == 0 {
    outline = outline.with_every_corner(:round(4.0))
    for edit vertex in outline.vertices { vertex.priority /= 2 }
  }

  smallest = if rng.below(2) == 0 { F64(1 + rng.below(4)) } else { 3.0 * rng.float() }
  Call { outline, tolerance, past_smooth_joints: is_past, smallest }
}

// Most of these corners are near the smallest radius, on sides whose joints turn.
fn scalloped_call(edit rng: Rng, corners: Int) -> Call {
  var outline = scalloped(edit rng, corners, 1 + rng.below(6))
  for edit vertex in outline.vertices {
    if vertex.cut is :round(_) { vertex.cut = :round(F64(min(2 + rng.below(6), 6))) }
  }

  Call { outline, tolerance: Tolerance(0.1), past_smooth_joints: true, smallest: 3.5 }
}

// Round numbers make ties common, and nearly every corner would be large enough on its own.
fn staircase_call(edit rng: Rng) -> Call {
  var vertices = List<Vertex>(), x = 0.0, y = 0.0
  for index in 0..12 {
    size = F64(2 + rng.below(6))
    cut: Cut = if rng.below(8) == 0 { :bevel(size) } else { :round(size) }
    vertices.push(Vertex { x, y, cut, priority: min(rng.below(8), 1) })
    length = F64(8 + rng.below(10)) / 2.0
    if index % 2 == 0 { x += length } else { y += length }
  }

  (vertices[0].cut, vertices[11].cut) = (:sharp, :sharp)
  (outline, smallest) = (Outline.open(vertices), F64(3 + rng.below(2)))
  Call { outline, tolerance: Tolerance(1e-4), past_smooth_joints: false, smallest }
}

test "what's too small is sharp, and the rest is as if those had asked for nothing" (seed: u64) {
  for call in some_calls(seed) {
    (softened, sharp) = (call.softened(), call.left_sharp())
    expected = call.without(sharp)
    expect softened.outline == expected.outline
    for index, report in softened.reports {
      other = expected.reports[index]
      expect report
        == if sharp.has(report.vertex) {
          Report {
            ..other,
            asked: report.asked,
            limit: report.limit else panic("it names an edge"),
          }
        } else {
          other
        }
    }
  }
}

test "a smallest radius that every rounding reaches changes nothing" (seed: u64) {
  for call in some_calls(seed) {
    plain = call.without([])
    reduced = plain.reports.filter(it => Call { ..call, smallest: 1e60 }.is_too_small(it))
    smallest = reduced.map(it => it.received).min() else 1e60
    expect Call { ..call, smallest }.softened() == plain
  }
}

test "nor does any smallest radius change an exact fit from a file" (seed: u64) {
  var rng = random.new(seed)
  (count, radius, tilt) = (3 + rng.below(4), 5.0 + 20.0 * rng.float(), tau * rng.float())

  // A regular polygon is rounded into the circle that's inside it.
  reach = radius / (tau / F64(2 * count)).cos()
  outline = Outline.closed(List.filled_by(count, index => {
    angle = tilt + tau * F64(index) / F64(count)
    saved(Vertex { x: reach * angle.cos(), y: reach * angle.sin(), cut: :round(radius) })
  }))

  smallest = radius * each(0.5, 1.0, 1.000001, 1.2, 1e9)
  call = Call {
    outline,
    tolerance: Tolerance(1e-4),
    past_smooth_joints: each(false, true),
    smallest,
  }

  expect call.softened() == call.without([])
}

test "a corner gets exactly what it would if no lower priority had asked for anything" (seed: u64) {
  for call in some_calls(seed) {
    var fewer = copy call
    for edit vertex in fewer.outline.vertices {
      if vertex.priority == 0 { vertex.cut = :sharp }
    }

    reports = call.softened().reports
    for index, report in fewer.softened().reports {
      if call.outline.vertices[report.vertex].priority > 0 {
        expect report.received == reports[index].received
      }
    }
  }
}

test "a smooth joint is never reduced, and what it asks for changes nothing else" (seed: u64) {
  for call in some_calls(seed) {
    softened = call.softened()
    var idle = copy call
    for report in softened.reports.filter(
      it => is_smooth(call.outline, it.vertex, call.tolerance)
    ) {
      expect report.limit is none and report.used_before == 0.0 and report.used_after == 0.0
      edit joint = idle.outline.vertices[report.vertex]
      (joint.cut, joint.priority) = (:sharp, 9)
    }

    expect idle.left_sharp() == call.left_sharp()
  }
}

test "README.md's rules choose between two equals that are too small, on any side" (seed: u64) {
  var rng = random.new(seed)
  for _ in 0..20 {
    call = scalloped_call(edit rng, 2)
    [first, second] = call.without([]).reports.filter(it => call.is_too_small(it)) else continue
    (a, b) = (first.vertex, second.vertex)
    hopeless = [first, second].filter(it => call.is_hopeless(it, [])).map(it => it.vertex)
    expected: List<Int> = if not hopeless.is_empty() {
      hopeless
    } else if first.asked == second.asked {
      [a, b]
    } else {
      [if first.asked < second.asked { a } else { b }]
    }

    expect call.left_sharp() == expected
  }
}

test "no rounding stays sharp if it could have enough at no cost, unless it has a twin" (
  seed: u64,
) {
  for call in some_calls(seed) {
    sharp = call.left_sharp()
    expect sharp.filter(it => call.fits_at_no_cost(it, sharp) and not call.has_twin(it, sharp))
      == []
  }
}

fn Call.fits_at_no_cost(self, vertex: Int, sharp: [Int]) -> Bool {
  (before, after) = (@without(sharp).reports, @without(sharp.filter(it => it != vertex)).reports)
  for index, report in after {
    if report.vertex == vertex and @is_too_small(report) { return false }
    has_lost = report.received < before[index].received * (1.0 - 1e-9)
    if has_lost and @priority_of(report) >= @outline.vertices[vertex].priority { return false }
  }

  true
}

// Twins are sharp equals that asked for the same, and are each large enough alone but not together.
fn Call.has_twin(self, vertex: Int, sharp: [Int]) -> Bool {
  own = @outline.vertices[vertex]
  equals = @without([]).reports.filter(it => @priority_of(it) == own.priority).map(it => it.vertex)
  [-1, 1].map(way => @neighbor(vertex, way)).any(twin => {
    others = (sharp + equals).filter(it => it != vertex and it != twin)
    sharp.has(twin)
      and equals.has(twin)
      and @outline.vertices[twin].cut == own.cut
      and [(vertex, twin), (twin, vertex)].all(((one, other)) => {
        @is_too_small_without(one, others) and not @is_too_small_without(one, others + [other])
      })
  })
}

fn Call.model_left_sharp(self) -> List<Int> {
  var sharp = List<Int>()
  for priority in [2, 1, 0] {
    sharp = @model_comebacks(priority, @model_dropouts(priority, sharp))
  }

  sharp.sorted()
}

// Rounds each sharp corner of this priority that fits after all, unless it loses to a neighbor.
fn Call.model_comebacks(self, priority: Int, take sharp: List<Int>) -> List<Int> {
  hopeful =
    sharp.filter(it => @outline.vertices[it].priority == priority and not @has_twin(it, sharp))
  loop {
    fitting = hopeful.filter(it => sharp.has(it) and @fits_at_no_cost(it, sharp))
    if fitting.is_empty() { return sharp }
    ranks = fitting.map(vertex => {
      is_crowded = fitting.any(it => @crowds(it, vertex, sharp))
      (is_crowded, -@outline.vertices[vertex].cut.size(), vertex)
    })

    var chosen = List<Int>()
    for (_, _, vertex) in ranks.sorted_by(rank => rank) {
      if not chosen.any(it => @crowds(it, vertex, sharp) or @crowds(vertex, it, sharp)) {
        chosen.push(vertex)
      }
    }

    sharp.retain(it => not chosen.has(it))
  }
}

fn Call.crowds(self, other: Int, vertex: Int, sharp: [Int]) -> Bool {
  @is_too_small_without(vertex, sharp.filter(it => it != vertex and it != other))
}

// Shares the whole outline again for each rounding, or set of like ones, that it leaves sharp.
fn Call.model_dropouts(self, priority: Int, take sharp: List<Int>) -> List<Int> {
  loop {
    equals =
      @without(sharp).reports.filter(it => @is_too_small(it) and @priority_of(it) == priority)
    first = equals.min_by(it => it.received / it.asked) else return sharp
    near = equals.filter(it => it.received / it.asked <= 1.0001 * first.received / first.asked)
    tied =
      equals.filter(it => near.has(it) or near.any(other => @fills_a_side_with(it, other, sharp)))
    standings = tied.map(it => if @is_hopeless(it, sharp) { 0.0 } else { it.asked })
    for index, report in tied {
      if standings[index] == standings.min() { sharp.push(report.vertex) }
    }
  }
}

// Says whether the other blames the side between the two, on which this one is too small as well.
fn Call.fills_a_side_with(self, own: Report, other: Report, sharp: [Int]) -> Bool {
  [-1, 1].any(way => {
    beyond = @neighbor(own.vertex, -way)
    is_third_equal =
      beyond != other.vertex and @outline.vertices[beyond].priority == @priority_of(own)
    @neighbor(own.vertex, way) == other.vertex
      and @blames(other, -way)
      and (@blames(own, way)
        or @is_hopeless(own, sharp)
        or is_third_equal and @is_too_small_without(own.vertex, sharp + [beyond]))
  })
}

// Returns the vertex at the far end of a corner's side.
fn Call.neighbor(self, vertex: Int, way: Int) -> Int {
  (vertex + way * @side(vertex, way).size).floor_mod(@outline.vertices.size)
}

fn Call.side(self, vertex: Int, way: Int) -> List<Int> {
  edges = side_edges(@outline, vertex, way, @tolerance)
  if @past_smooth_joints { edges } else { [edges[0]] }
}

fn Call.blames(self, report: Report, way: Int) -> Bool {
  @side(report.vertex, way).any(edge => report.limit == Limit { edge, reason: :too_short })
}

fn Call.is_too_small_without(self, vertex: Int, idle: [Int]) -> Bool {
  @without(idle).reports.any(it => it.vertex == vertex and @is_too_small(it))
}

fn Call.priority_of(self, report: Report) -> Int { @outline.vertices[report.vertex].priority }

// Says whether a rounding would be too small even if its equals asked for nothing.
fn Call.is_hopeless(self, report: Report, sharp: [Int]) -> Bool {
  equals = @without([]).reports
    .filter(it => it.vertex != report.vertex and @priority_of(it) == @priority_of(report))
  @is_too_small_without(report.vertex, sharp + equals.map(it => it.vertex))
}

test "the roundings that stay sharp are those that a slow model leaves" (seed: u64) {
  set_time_limit(120s)
  for call in some_calls(seed) { expect call.left_sharp() == call.model_left_sharp() }
}

test "the direction of travel doesn't decide which roundings stay sharp" (seed: u64) {
  for call in some_calls(seed) {
    last = call.outline.vertices.size - 1
    reversed = Call { ..call, outline: backward(call.outline) }
    expect reversed.left_sharp().map(it => last - it).reversed() == call.left_sharp()
  }
}
