// Checks the new outline against the reports, with geometry that shares no code with the package.

import corners { Outline, Point, Report, Tolerance, Vertex, soften }
import math { pi }
import random { Rng }
import ./helpers { is_near, precision }
import ./samples { Kind, assorted, finest, moved, sample, saved, scaled, some_tolerances }
import ./textbook { Piece, is_smooth, pieces, turned }

// Takes the next piece, which has to run between two points. A piece may be too small to see, and
// then it needn't be there.
fn take_piece(edit rest: List<Piece>, start: Point, end: Point) -> Piece? {
  if is_near(start, end) { return none }
  while is_near(rest[0].start, rest[0].end) { _ = rest.remove(0) }
  expect is_near(rest[0].start, start) and is_near(rest[0].end, end)
  rest.remove(0)
}

// The part of an original edge that the reports say is left.
data Kept { edge: Piece, from: F64, to: F64 }

// A leftover of up to a billionth of an edge is closed up, which moves the end of a cut that far.
fn Kept.gap(self) -> F64 {
  if @to - @from <= 1e-9 * @edge.length() { @to - @from } else { 0.0 }
}

// Sides that are within 1e-9 radians of a cusp are taken to be one, which misjudges how far apart
// they are by that angle for each unit of distance.
fn cusp_error(before: Piece, after: Piece, distance: F64) -> F64 {
  opening = (before.heading(before.length()) + after.heading(0.0)).length()
  if opening < 1e-9 { opening * distance } else { 0.0 }
}

fn expect_cut(
  edit rest: List<Piece>,
  vertex: Vertex,
  report: Report,
  before: Kept,
  after: Kept,
  is_joint: Bool,
) {
  (arriving, leaving) = (before.edge.heading(before.to), after.edge.heading(after.from))
  if report.used_before == 0.0 and report.used_after == 0.0 {
    expect report.received == 0.0 or is_joint
    return
  }

  if vertex.cut is :bevel(_) {
    expect report.used_before == report.received and report.used_after == report.received
  }

  cut = take_piece(edit rest, before.edge.point(before.to), after.edge.point(after.from))
    else return
  if vertex.cut is :bevel(_) {
    expect cut.sweep == 0.0
    return
  }

  shift = before.gap() + after.gap() + cusp_error(before.edge, after.edge, report.used_after)
  slack = precision + shift / (cut.end - cut.start).length()
  expect cut.radius().is_near(report.received, slack * report.received)
  expect (cut.heading(0.0) - arriving).length() <= slack
  expect (cut.heading(cut.length()) - leaving).length() <= slack

  // The circle nearest the corner sweeps at most half a turn, and the largest sweeps just that.
  expect cut.sweep.abs() <= pi + precision
  if report.limit?.reason == :too_narrow { expect cut.sweep.abs().is_near(pi, precision) }
}

fn expect_outline_matches_reports(outline: Outline, tolerance: Tolerance = finest) {
  softened = soften(outline, tolerance)
  count = outline.vertices.size
  var kept = pieces(outline).map(edge => Kept { edge, from: 0.0, to: edge.length() })
  for report in softened.reports {
    kept[(report.vertex + count - 1) % count].to -= report.used_before
    kept[report.vertex].from = report.used_after
  }

  var rest = pieces(softened.outline)
  for index, part in kept {
    if softened.reports.first_where(report => report.vertex == index) is some(report) {
      expect_cut(
        edit rest,
        outline.vertices[index],
        report,
        kept[(index + count - 1) % count],
        part,
        is_smooth(outline, index, tolerance),
      )
    }

    Kept { edge, from, to } = part
    expect from <= to + 1e-9
    if take_piece(edit rest, edge.point(from), edge.point(to)) is some(piece) {
      expect is_near(piece.point(piece.length() / 2.0), edge.point((from + to) / 2.0))
    }
  }

  expect rest.all(piece => is_near(piece.start, piece.end))
  expect softened.outline.is_closed == outline.is_closed
  expect soften(softened.outline).outline == softened.outline
  if not outline.is_closed {
    expect softened.outline.vertices[0].point() == outline.vertices[0].point()
    expect softened.outline.vertices.last()?.point() == outline.vertices[count - 1].point()
  }
}

test "the new outline is the old one, with the cuts that were reported" (seed: u64) {
  for (outline, tolerance) in assorted(seed, Kind.all) {
    expect_outline_matches_reports(outline, tolerance)
  }
}

test "the tiny roundings of a nearly flat triangle meet across a closed-up leftover" {
  expect_outline_matches_reports(Outline.closed([
    Vertex { x: 0.6666509914613505, y: 2.503730601723225, cut: :round(48.6), priority: 1 },
    Vertex { x: 4.745663725552901, y: 7.018454010893703, cut: :round(43.9) },
    Vertex { x: 3.99475748393371, y: 6.187361961841425, cut: :round(14.2) },
  ]))
}

test "a tiny rounding fits between two arcs that are almost a cusp, and almost one circle" {
  expect_outline_matches_reports(Outline.open([
    Vertex { x: 0.0, y: 0.0, sweep: 1.5 * pi },
    Vertex { x: 4.0959930419921875, y: 4.096000671386719, sweep: -0.5 * pi, cut: :round(6e-7) },
    Vertex { x: 8.192001342773438, y: 0.0 },
  ]))
}

fn kink(before: Piece, after: Piece) -> F64 {
  (before.heading(before.length()) - after.heading(0.0)).length()
}

// Such a joint's rounding is usually smaller than `precision`, so the tests above can't see it.
test "a joint that only just misses being smooth is smooth once it's rounded" (seed: u64) {
  var rng = random.new(seed)
  for _ in 0..10 {
    vertices = sample(edit rng, :from_a_file).vertices
    for index in 2..vertices.size {
      var joint = Outline.open(vertices[index - 2..=index].map(it => Vertex { ..it, cut: :sharp }))
      joint.vertices[1].cut = :round(0.5 + rng.float() * 4.0)
      if 1e-8 < kink(pieces(joint)[0], pieces(joint)[1]) < 1e-4 { expect_smoothed(joint) }
    }
  }
}

fn expect_smoothed(joint: Outline) {
  softened = soften(joint, finest)
  (report, made) = (softened.reports[0], pieces(softened.outline))
  is_first_edge_gone = report.used_before >= pieces(joint)[0].length() * (1.0 - 1e-9)
  cut = made[if is_first_edge_gone { 0 } else { 1 }]

  // The coordinates are good to about 1e-14, which says less about a shorter piece's direction.
  expect cut.radius().is_near(report.received, 1e-8 + 1e-13 / cut.length())
  for index in 1..made.size {
    (before, after) = (made[index - 1], made[index])
    expect kink(before, after) <= 5e-9 + 1e-14 / min(before.length(), after.length())
  }
}

test "saving a corner with six decimals hardly changes the radius that it gets" (seed: u64) {
  var rng = random.new(seed)
  for _ in 0..20 {
    drawn = drawn_corner(edit rng)
    from_file = Outline.open(drawn.vertices.map(vertex => saved(vertex)))
    expected = soften(drawn, finest).reports[0].received
    expect soften(from_file, finest).reports[0].received.is_near(expected, 1e-3 * expected)
    expect_outline_matches_reports(from_file, finest)
  }
}

// Draws one corner between two different lines or arcs. Half of these corners are cusps.
fn drawn_corner(edit rng: Rng) -> Outline {
  var bends = [0.0, 0.25, -0.25, 0.5, -0.5, 1.0, -1.0]
  rng.shuffle(edit bends)
  (tip, heading) = (Point { x: rng.float(), y: rng.float() }, rng.float() * 2.0 * pi)
  opening = if rng.below(2) == 0 { 0.0 } else { 0.1 + rng.float() * 2.9 }
  back = piece_from(tip, heading, bends[0], 1.0 + rng.float() * 4.0)
  forward = piece_from(tip, heading + opening, bends[1], 1.0 + rng.float() * 4.0)
  Outline.open([
    Vertex { x: back.end.x, y: back.end.y, sweep: -back.sweep },
    Vertex { x: tip.x, y: tip.y, sweep: forward.sweep, cut: :round(0.01 + rng.float() * 2.0) },
    Vertex { x: forward.end.x, y: forward.end.y },
  ])
}

fn piece_from(start: Point, heading: F64, curvature: F64, length: F64) -> Piece {
  sweep = curvature * length
  chord = if sweep == 0.0 { length } else { 2.0 * (sweep / 2.0).sin() / curvature }
  Piece { start, end: start + turned(Point { x: chord, y: 0.0 }, heading + sweep / 2.0), sweep }
}

test "a small shape far from the origin is cut as it would be at the origin" (seed: u64) {
  var rng = random.new(seed)
  for kind in Kind.all {
    for distance in [1e2, 1e4, 1e6, 1e8] {
      // The shape is about 0.01 across. Moving it out rounds it, and moving it back is exact.
      offset = Point { x: distance, y: distance * (rng.float() - 1.5) }
      far = moved(scaled(sample(edit rng, kind), 0.001), offset)
      near = moved(far, -offset)
      for tolerance in some_tolerances(edit rng) {
        expect_outline_matches_reports(scaled(near, 1024.0), tolerance)

        (there, here) = (soften(far, tolerance), soften(near, tolerance))
        expect there.reports == here.reports
        expect_same_pieces(moved(there.outline, -offset), here.outline, distance * F64.epsilon())
      }
    }
  }
}

test "a cut that's far smaller than the spacing of floats may still leave a speck" {
  near = Outline.open([
    Vertex { x: 0.0, y: 0.0040000006556510925, sweep: 1.5 * pi },
    Vertex { x: 0.003999993205070496, y: 0.008000001311302185, cut: :round(0.002) },
    Vertex {
      x: 0.008000001311302185,
      y: 0.008000001311302185,
      sweep: -pi / 2.0,
      cut: :round(0.002),
      priority: 1,
    },
    Vertex { x: 0.0, y: 0.008000001311302185 },
  ])

  offset = Point { x: 1e8, y: -5e7 }
  (there, here) = (soften(moved(near, offset), finest).outline, soften(near, finest).outline)
  expect there.vertices.size == here.vertices.size + 1
  expect_same_pieces(moved(there, -offset), here, 1e8 * F64.epsilon())
}

// The two outlines differ only in that the first was rounded to floats that are `spacing` apart.
fn expect_same_pieces(rounded: Outline, precise: Outline, spacing: F64) {
  var rest = pieces(rounded)
  for piece in pieces(precise) {
    // Either outline may have a speck that the other lacks.
    while not is_speck(piece, spacing)
        and rest.first() is some(extra)
        and is_speck(extra, spacing)
        and not is_same_piece(extra, piece, spacing) {
      _ = rest.remove(0)
    }

    if rest.first() is some(next) and is_same_piece(next, piece, spacing) {
      _ = rest.remove(0)
    } else {
      expect is_speck(piece, spacing)
    }
  }

  expect rest.all(piece => is_speck(piece, spacing))
}

fn is_same_piece(a: Piece, b: Piece, spacing: F64) -> Bool {
  a.sweep == b.sweep
    and (a.start - b.start).length() <= 2.0 * spacing
    and (a.end - b.end).length() <= 2.0 * spacing
}

fn is_speck(piece: Piece, spacing: F64) -> Bool {
  (piece.end - piece.start).length() <= 2.0 * spacing
}
