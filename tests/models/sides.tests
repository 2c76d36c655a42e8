// A slow model of cuts that run past smooth joints. It finds each circle by intersecting offset
// curves, and each radius at which a touch changes edges by bisection. It doesn't handle cusps.

import corners { Outline, Point, Tolerance }
import math { pi }
import ./growing { grown_until }
import ../textbook { Piece, is_smooth, pieces, side_edges, turned }

// An edge of a side, or a joint that turns away from the circle, which is like an arc of radius 0.
// `inward` is the normal at its middle, and `angle` is how far it bends inward from end to end.
pub data Part {
  from: F64,
  length: F64,
  start: Point,
  middle: Point,
  ahead: Point,
  inward: Point,
  angle: F64,
}

// `hand` is 1 if the circle is toward the y axis from the x axis, for someone leaving the corner.
fn parts_of(side: [Piece], hand: F64) -> List<Part> {
  var parts = List<Part>(), from = 0.0
  for index, piece in side {
    if index > 0 {
      (arriving, leaving) = (side[index - 1].heading(side[index - 1].length()), piece.heading(0.0))
      turn = arriving.cross(leaving).atan2(arriving.dot(leaving))
      joint = Piece { start: piece.start, end: piece.start, sweep: turn }
      if hand * turn < -1e-11 {
        parts.push(part(joint, from, 0.0, piece.start, turned(arriving, turn / 2.0), hand))
      }
    }

    half = piece.length() / 2.0
    parts.push(part(piece, from, 2.0 * half, piece.point(half), piece.heading(half), hand))
    from += piece.length()
  }

  parts
}

fn part(piece: Piece, from: F64, length: F64, middle: Point, ahead: Point, hand: F64) -> Part {
  inward = turned(ahead, hand * pi / 2.0)
  Part { from, length, start: piece.start, middle, ahead, inward, angle: hand * piece.sweep }
}

fn Part.hub(self) -> Point { @middle + @inward * (@length / @angle) }

// Returns the radius of the offset curve, which is negative if the part bends away.
fn Part.offset(self, radius: F64) -> F64 { @length / @angle - radius }

fn Part.is_tight(self, radius: F64) -> Bool { @angle > 0.0 and @offset(radius) <= 1e-9 * radius }

// Returns the unit vector to a circle's center from where it touches.
fn Part.normal(self, center: Point, radius: F64) -> Point {
  if @angle == 0.0 { @inward } else { (@hub() - center) / @offset(radius) }
}

// Returns where a circle touches, which is 0 at the part's start and 1 at its end.
fn Part.progress(self, center: Point, radius: F64) -> F64 {
  if @angle == 0.0 { return 0.5 + (center - @middle).dot(@ahead) / @length }
  normal = @normal(center, radius)
  0.5 + (-normal.dot(@ahead)).atan2(normal.dot(@inward)) / @angle
}

// A touch may be a little behind a part's start, but one that's far behind has gone right around.
fn Part.has(self, progress: F64) -> Bool { progress <= 1.0 and progress * @angle.abs() >= -1.5 }

// Returns the points that are `radius` inside both parts.
fn centers(one: Part, other: Part, radius: F64) -> List<Point> {
  (first, second) = if other.angle == 0.0 { (other, one) } else { (one, other) }
  on_first = first.middle + first.inward * radius
  if second.angle == 0.0 {
    gap = (second.middle - on_first).dot(second.inward) + radius
    return [on_first + first.ahead * (gap / first.ahead.dot(second.inward))]
  }

  // The points are on a line, which is the first's offset curve, or the two circles' common chord.
  var (base, along) = (on_first, first.ahead)
  if first.angle != 0.0 {
    apart = second.hub() - first.hub()
    excess = first.offset(radius).powi(2) - second.offset(radius).powi(2)
    base = first.hub() + apart * (0.5 + excess / apart.dot(apart) / 2.0)
    along = turned(apart, pi / 2.0) / apart.length()
  }

  foot = base + along * (second.hub() - base).dot(along)
  square = second.offset(radius).powi(2) - (foot - second.hub()).length_squared()
  if square < 0.0 { [] } else { [foot + along * square.sqrt(), foot - along * square.sqrt()] }
}

// Returns the progress on each part of the circle that touches both where they're still opening.
fn touches(first: Part, second: Part, radius: F64) -> (F64, F64)? {
  if first.is_tight(radius) or second.is_tight(radius) { return none }
  center = try centers(first, second, radius).first_where(it => {
    first.normal(it, radius).cross(second.normal(it, radius)) * first.inward.cross(first.ahead)
      > 0.0
  })

  (first.progress(center, radius), second.progress(center, radius))
}

// The circles up to this radius touch these two parts.
pub data Phase { up_to: F64, first: Part, second: Part }

// Follows the circle until it can grow no further, comes to the end of a side or has radius 1000.
fn phases(before: [Part], after: [Part]) -> List<Phase> {
  var found = List<Phase>(), radius = 1e-7, largest = 0.0, i = 0, j = 0
  loop {
    (first, second) = (before[i], after[j])
    (low, high) = boundary(radius, 1e3, it => {
      touches(first, second, it) is some((a, b)) and first.has(a) and second.has(b)
    })

    if low > largest {
      found.push(Phase { up_to: low, first, second })
      largest = low
    }

    (a, b) = touches(first, second, high) else break
    if first.has(a) and second.has(b) { break }
    is_first = not first.has(a)
    if is_first { i += 1 } else { j += 1 }
    if i == before.size or j == after.size { break }
    if before[i].is_tight(largest) or after[j].is_tight(largest) { break }
    (left, entered, others) = if is_first {
      (first, before[i], after[..j + 1])
    } else {
      (second, after[j], before[..i + 1])
    }

    (across, smaller) = facing(entered, others, least_opening(left, entered)) else break
    radius = smaller
    if is_first { j = across } else { i = across }
  }

  found
}

// Returns which of the other side's parts so far faces the start of this one, and the radius of the
// circle between them. It's the last, unless that one bends away and only its extension closes in.
fn facing(entered: Part, others: [Part], least: F64) -> (Int, F64)? {
  for index, other in reverse others {
    if entering(entered, other, least) is some(radius) {
      is_on_it = touches(entered, other, radius) is some((_, progress)) and progress <= 1.0
      return if is_on_it or index + 1 == others.size { (index, radius) } else { none }
    }

    if other.angle >= 0.0 { break }
  }

  none
}

// Returns the angle at which the sides stop opening, where a touch moves from one part to the next.
// It's 1e-4 beyond a joint that isn't a spare point, since a plain corner opens by more at its tip.
fn least_opening(left: Part, entered: Part) -> F64 {
  turn = turned(left.ahead, left.ahead.cross(left.inward) * (left.angle + entered.angle) / 2.0)
    .cross(entered.ahead)
  is_spare =
    turn.abs() < 1e-11 and (left.angle / left.length).is_near(entered.angle / entered.length, 1e-11)
  if is_spare or entered.length == 0.0 { 1e-9 } else { 1e-4 }
}

// Returns the radius of the circle that touches one part at its start, and the other anywhere, or
// none if the sides aren't opening there.
fn entering(entered: Part, other: Part, least: F64) -> F64? {
  hand = entered.ahead.cross(entered.inward)
  normal = turned(entered.inward, -hand * entered.angle / 2.0)
  radius = if other.angle == 0.0 {
    (entered.start - other.middle).dot(other.inward) / (1.0 - normal.dot(other.inward))
  } else {
    (apart, size) = (entered.start - other.hub(), other.offset(0.0))
    (size * size - apart.length_squared()) / (2.0 * (apart.dot(normal) + size))
  }

  opening = hand * other.normal(entered.start + normal * radius, radius).cross(normal)
  if opening > least { radius } else { none }
}

// Returns two radii that are as close as floats allow, where a test stops holding.
fn boundary(from: F64, to: F64, holds: fn(F64) -> Bool) -> (F64, F64) {
  var low = from, high = to
  for _ in 0..70 {
    middle = (low + high) / 2.0
    if holds(middle) { low = middle } else { high = middle }
  }

  (low, high)
}

// A real corner's two sides, and the circles that it can have.
pub data Corner { before: List<Int>, after: List<Int>, phases: List<Phase>, is_plain: Bool }

pub fn corner_at(outline: Outline, vertex: Int, tolerance: Tolerance) -> Corner? {
  if not outline.is_corner(vertex) or is_smooth(outline, vertex, tolerance) { return none }
  edges = pieces(outline)
  (before, after) =
    (side_edges(outline, vertex, -1, tolerance), side_edges(outline, vertex, 1, tolerance))
  back =
    before.map(it => Piece { start: edges[it].end, end: edges[it].start, sweep: -edges[it].sweep })
  forward = after.map(it => edges[it])
  lean = forward[0].heading(0.0).cross(back[0].heading(0.0))
  (first, second) = (parts_of(back, -lean.sign()), parts_of(forward, lean.sign()))

  // The model leaves out corners that are nearly cusps or nearly smooth, and sides that cross
  // early.
  found = phases(first, second)
  widest = found.last()?.up_to else 0.0
  is_plain = lean.abs() > 0.01 and widest > 0.002 * back.sum(piece => piece.length())
  Corner { before, after, phases: found, is_plain }
}

// Returns what a corner uses of each side, or none if it has no circle of that size.
pub fn Corner.usage(self, is_round: Bool, size: F64) -> (F64, F64)? {
  if size <= 1e-7 or not is_round { return (size, size) }
  Phase { first, second, .. } = try @phases.first_where(phase => size <= phase.up_to)
  var (a, b) = try touches(first, second, size)

  // The two centers meet at the widest circle, but the nearest float may leave them well apart.
  if centers(first, second, size * (1.0 + 1e-11)).is_empty() {
    both = centers(first, second, size)
    center = (both[0] + both[1]) / 2.0
    (a, b) = (first.progress(center, size), second.progress(center, size))
  }

  (first.from + a * first.length, second.from + b * second.length)
}

pub fn corners_of(outline: Outline, tolerance: Tolerance) -> List<Corner?> {
  List.filled_by(outline.vertices.size, vertex => corner_at(outline, vertex, tolerance))
}

// Says for each corner whether it has no circle, or is on a side that's overfull.
fn troubles(outline: Outline, corners: [Corner?], lengths: [F64], fractions: [F64]) -> List<Bool> {
  used = List.filled_by(corners.size, vertex => {
    cut = outline.vertices[vertex].cut
    corner = corners[vertex] else return some((0.0, 0.0))
    corner.usage(cut is :round(_), cut.size() * fractions[vertex])
  })

  var in_trouble = used.map(amounts => amounts is none)
  for side in corners
      .filter_map(corner => corner)
      .flat_map(it => [it.before.reversed(), it.after]) {
    (start, end) = (side[0], (side[side.size - 1] + 1) % corners.size)
    if (used[start]?.1 else 0.0) + (used[end]?.0 else 0.0) > side.sum(edge => lengths[edge]) {
      (in_trouble[start], in_trouble[end]) = (true, true)
    }
  }

  in_trouble
}

// Returns the fraction of its request that each vertex gets, or none if the model leaves out one of
// the outline's corners.
pub fn side_fractions(outline: Outline, tolerance: Tolerance) -> List<F64>? {
  corners = corners_of(outline, tolerance)
  if corners.any(corner => corner?.is_plain == false) { return none }
  lengths = pieces(outline).map(piece => piece.length())
  grown_until(outline, tolerance, (it, fractions) => troubles(it, corners, lengths, fractions))
}
