// With `past_smooth_joints`, a rounding runs along a bent taper for as long as its sides open.

import corners { Outline, Point, Tolerance, Vertex, soften }
import random { Rng }
import ./helpers { only_cut }
import ./samples { backward }
import ./textbook { Piece, pieces, turned }

const tolerance = Tolerance(0.1)

// The vertex at the origin asks for the radius.
fn taper_through(points: [(F64, F64)], radius: F64) -> Outline {
  Outline.open(points.map(((x, y)) => {
    Vertex { x, y, cut: if x == 0.0 and y == 0.0 { :round(radius) } else { :sharp } }
  }))
}

fn expect_granted(taper: Outline, before: F64, after: F64, smallest: F64 = 0.0) {
  (report, reversed) =
    (only_cut(taper, tolerance, smallest), only_cut(backward(taper), tolerance, smallest))
  expect report.limit is none and reversed.limit is none
  expect (report.used_before.round_to(4), report.used_after.round_to(4)) == (before, after)
  expect (reversed.used_before.round_to(4), reversed.used_after.round_to(4)) == (after, before)
}

test "a taper whose sides bend at the same distance from its tip gets its radius, either way" {
  points = [(160.0, 39.0), (60.0, 11.0), (0.0, 0.0), (61.0, 0.0), (161.0, 10.0)]
  expect_granted(taper_through(points, 8.0), 89.0345, 90.0937, each(0.0, 6.0))
}

test "a taper whose inner side bends a little sooner gets its radius, either way" {
  points = [(200.0, 40.0), (98.7, 14.805), (0.0, 0.0), (100.0, 0.0), (200.0, 10.0)]
  expect_granted(taper_through(points, 10.0), 134.8693, 136.3173)
}

// One edge of a side, and the turn at the joint where it starts.
data Step { turn: F64, length: F64, sweep: F64 = 0.0 }

fn side_from_origin(steps: [Step]) -> List<Piece> {
  var side = List<Piece>(), start = Point { x: 0.0, y: 0.0 }, heading = 0.0
  for Step { turn, length, sweep } in steps {
    end = start + turned(Point { x: length, y: 0.0 }, heading + turn + sweep / 2.0)
    side.push(Piece { start, end, sweep })
    (start, heading) = (end, heading + turn + sweep)
  }

  side
}

fn taper_between(upper: [Piece], lower: [Piece], radius: F64) -> Outline {
  end = lower[lower.size - 1].end
  var vertices = upper.reversed().map(it => Vertex { x: it.end.x, y: it.end.y, sweep: -it.sweep })
  vertices += lower.map(it => Vertex { x: it.start.x, y: it.start.y, sweep: it.sweep })
  vertices.push(Vertex { x: end.x, y: end.y })
  vertices[upper.size].cut = :round(radius)
  Outline.open(vertices)
}

// However much it asks for, the rounding has to get to the end of a side, and be a true circle.
fn expect_never_narrow(upper: [Piece], lower: [Piece]) {
  taper = taper_between(upper, lower, 1000.0)
  (report, reversed) = (only_cut(taper, tolerance), only_cut(backward(taper), tolerance))
  expect report.limit?.reason == :too_short and reversed.limit?.reason == :too_short
  expect report.received.is_near(reversed.received, 1e-6)
  expect pieces(soften(taper, tolerance, true).outline)
    .any(it => it.sweep.abs() > 2.0 and it.radius().is_near(report.received, 1e-6))
}

test "a curved taper that's flattened in steps of less than it opens is never too narrow" (
  seed: u64,
) {
  var rng = random.new(seed)
  (turn, length) = (0.019 + 0.001 * rng.float(), 1.0 + 9.0 * rng.float())
  rest = List.filled(20, Step { turn, length })
  first = Step { turn: 0.03, length: length * (1.0 - 0.03 * rng.float()) }
  expect_never_narrow(
    side_from_origin([first] + rest),
    side_from_origin([Step { turn: 0.0, length }] + rest),
  )
}

// Returns a side of lines and arcs that has up to three joints, from 49.8 to 50.4 from the tip.
fn bent_side(edit rng: Rng, heading: F64) -> List<Piece> {
  var steps: List<Step> = [Step { turn: heading, length: 49.8 + 0.4 * rng.float() }]
  joints = 1 + rng.below(3)
  for joint in 1..=joints {
    length = if joint == joints { 50.0 } else { 0.01 + 0.09 * rng.float() }
    turn = F64(min(rng.below(4), 1)) * (0.11 * rng.float() - 0.011) / F64(joints)

    // No arc is as tight as a circle that fits between the sides.
    sweep = F64(rng.below(2)) * min(0.001 + 0.02 * rng.float(), length / 10.0)
    steps.push(Step { turn, length, sweep })
  }

  side_from_origin(steps)
}

fn headings(side: [Piece]) -> List<F64> {
  side.flat_map(it => [it.heading(0.0), it.heading(it.length())]).map(it => it.y.atan2(it.x))
}

test "sides are never too narrow if all of one heads away from all of the other" (seed: u64) {
  var rng = random.new(seed)
  for _ in 0..20 {
    (upper, lower) = (bent_side(edit rng, 0.03 + 0.1 * rng.float()), bent_side(edit rng, 0.0))
    if headings(upper).all(high => headings(lower).all(low => high - low > 2e-4)) {
      expect_never_narrow(upper, lower)
    }
  }
}

test "a bent taper is still too narrow if its sides close between their two joints" {
  upper = side_from_origin([Step { turn: 0.08, length: 49.95 }, Step { turn: 0.09, length: 50.0 }])
  lower = side_from_origin([Step { turn: 0.0, length: 50.0 }, Step { turn: 0.09, length: 50.0 }])
  taper = taper_between(upper, lower, 3.0)
  report = only_cut(each(taper, backward(taper)), tolerance)
  expect report.limit?.reason == :too_narrow and report.received.round_to(2) == 2.0
}
