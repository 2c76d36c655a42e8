// Checks which roundings a smallest radius leaves sharp, and what the others get.

import corners { Cut, Outline, Report, Tolerance, Vertex }
import math { tau }
import random { Rng }
import ./calls { Call }
import ./models/dropouts { sharp_roundings }
import ./samples { Kind, backward, sample, saved, scalloped, some_tolerances, with_joints }
import ./textbook { is_smooth }

fn some_calls(seed: u64) -> List<Call> {
  var rng = random.new(seed), calls = List<Call>()
  for kind in Kind.all {
    outline = sample(edit rng, kind)
    for tolerance in some_tolerances(edit rng) {
      calls.push(some_call(edit rng, outline, tolerance, false))
    }
  }

  for _ in 0..3 {
    calls += [scalloped_call(edit rng, 7), staircase_call(edit rng)]
  }

  calls + with_joints(seed, 1).map(((it, tolerance)) => some_call(edit rng, it, tolerance, true))
}

// Real outlines often ask for one radius everywhere, so half of these do.
fn some_call(edit rng: Rng, take outline: Outline, tolerance: Tolerance, is_past: Bool) -> Call {
  if rng.below(2) == 0 {
    outline = outline.with_every_corner(:round(4.0))
    for edit vertex in outline.vertices { vertex.priority /= 2 }
  }

  smallest = if rng.below(2) == 0 { F64(1 + rng.below(4)) } else { 3.0 * rng.float() }
  Call { outline, tolerance, past_smooth_joints: is_past, smallest }
}

// Most of these corners are near the smallest radius, on sides whose joints turn.
fn scalloped_call(edit rng: Rng, corners: Int) -> Call {
  var outline = scalloped(edit rng, corners, 1 + rng.below(6))
  for edit vertex in outline.vertices {
    if vertex.cut is :round(_) { vertex.cut = :round(F64(min(2 + rng.below(6), 6))) }
  }

  Call { outline, tolerance: Tolerance(0.1), past_smooth_joints: true, smallest: 3.5 }
}

// Round numbers make ties common, and nearly every corner would be large enough on its own.
fn staircase_call(edit rng: Rng) -> Call {
  var vertices = List<Vertex>(), x = 0.0, y = 0.0
  for index in 0..12 {
    size = F64(2 + rng.below(6))
    cut: Cut = if rng.below(8) == 0 { :bevel(size) } else { :round(size) }
    vertices.push(Vertex { x, y, cut, priority: min(rng.below(8), 1) })
    length = F64(8 + rng.below(10)) / 2.0
    if index % 2 == 0 { x += length } else { y += length }
  }

  (vertices[0].cut, vertices[11].cut) = (:sharp, :sharp)
  (outline, smallest) = (Outline.open(vertices), F64(3 + rng.below(2)))
  Call { outline, tolerance: Tolerance(1e-4), past_smooth_joints: false, smallest }
}

test "what's too small is sharp, and the rest is as if those had asked for nothing" (seed: u64) {
  for call in some_calls(seed) {
    (softened, sharp) = (call.softened(), call.left_sharp())
    expected = call.without(sharp)
    expect softened.outline == expected.outline
    for index, report in softened.reports {
      other = expected.reports[index]
      expect report
        == if sharp.has(report.vertex) {
          Report {
            ..other,
            asked: report.asked,
            limit: report.limit else panic("it names an edge"),
          }
        } else {
          other
        }
    }
  }
}

test "a smallest radius that every rounding reaches changes nothing" (seed: u64) {
  for call in some_calls(seed) {
    plain = call.without([])
    reduced = plain.reports.filter(it => Call { ..call, smallest: 1e60 }.is_too_small(it))
    smallest = reduced.map(it => it.received).min() else 1e60
    expect Call { ..call, smallest }.softened() == plain
  }
}

test "no smallest radius changes an exact fit from a file" (seed: u64) {
  var rng = random.new(seed)
  (count, radius, tilt) = (3 + rng.below(4), 5.0 + 20.0 * rng.float(), tau * rng.float())

  // A regular polygon is rounded into the circle that's inside it.
  reach = radius / (tau / F64(2 * count)).cos()
  outline = Outline.closed(List.filled_by(count, index => {
    angle = tilt + tau * F64(index) / F64(count)
    saved(Vertex { x: reach * angle.cos(), y: reach * angle.sin(), cut: :round(radius) })
  }))

  smallest = radius * each(0.5, 1.0, 1.000001, 1.2, 1e9)
  call = Call {
    outline,
    tolerance: Tolerance(1e-4),
    past_smooth_joints: each(false, true),
    smallest,
  }

  expect call.softened() == call.without([])
}

test "a corner gets exactly what it would if no lower priority had asked for anything" (seed: u64) {
  for call in some_calls(seed) {
    var fewer = copy call
    for edit vertex in fewer.outline.vertices {
      if vertex.priority == 0 { vertex.cut = :sharp }
    }

    reports = call.softened().reports
    for index, report in fewer.softened().reports {
      if call.outline.vertices[report.vertex].priority > 0 {
        expect report.received == reports[index].received
      }
    }
  }
}

test "a smooth joint is never reduced, and what it asks for changes nothing else" (seed: u64) {
  for call in some_calls(seed) {
    softened = call.softened()
    var idle = copy call
    for report in softened.reports.filter(
      it => is_smooth(call.outline, it.vertex, call.tolerance)
    ) {
      expect report.limit is none and report.used_before == 0.0 and report.used_after == 0.0
      edit joint = idle.outline.vertices[report.vertex]
      (joint.cut, joint.priority) = (:sharp, 9)
    }

    expect idle.left_sharp() == call.left_sharp()
  }
}

test "README.md's rules choose between two equals that are too small, on any side" (seed: u64) {
  var rng = random.new(seed)
  for _ in 0..20 {
    call = scalloped_call(edit rng, 2)
    [first, second] = call.without([]).reports.filter(it => call.is_too_small(it)) else continue
    (a, b) = (first.vertex, second.vertex)
    hopeless = [first, second].filter(it => call.is_hopeless(it, [])).map(it => it.vertex)
    expected: List<Int> = if not hopeless.is_empty() {
      hopeless
    } else if first.asked == second.asked {
      [a, b]
    } else {
      [if first.asked < second.asked { a } else { b }]
    }

    expect call.left_sharp() == expected
  }
}

test "no rounding stays sharp if it could have enough at no cost, unless it has a twin" (
  seed: u64,
) {
  for call in some_calls(seed) {
    sharp = call.left_sharp()
    expect sharp.filter(it => call.fits_at_no_cost(it, sharp) and not call.has_twin(it, sharp))
      == []
  }
}

test "the roundings that stay sharp are those that a slow model leaves" (seed: u64) {
  set_time_limit(120s)
  for call in some_calls(seed) { expect call.left_sharp() == sharp_roundings(call) }
}

test "the direction of travel doesn't decide which roundings stay sharp" (seed: u64) {
  for call in some_calls(seed) {
    last = call.outline.vertices.size - 1
    reversed = Call { ..call, outline: backward(call.outline) }
    expect reversed.left_sharp().map(it => last - it).reversed() == call.left_sharp()
  }
}
