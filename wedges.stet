// Finds the circle of a given radius that's tangent to both sides of a corner.
//
// Write S and C for the sine and cosine of half the corner's turn, and k for a side's curvature
// toward the circle. A circle of radius r has its center on each side's offset curve, whose radius
// is u = 1 - k r times the side's own. Intersecting the two curves gives the circle that's nearest
// to the corner, which exists while u₁ u₂ >= S². It touches a side at the distance d for which
//
//     tan(k d / 2) / k = r S / (C u + sqrt(u₁ u₂ - S²))
//
// A line is the limit as k goes to 0, where this becomes the familiar d = r tan(turn / 2). So one
// formula covers every pair of lines and arcs, and it never needs a far-off center.
//
// To go the other way, from where a circle touches to its radius, use its *nearness* to the corner.
// That's the same from either side, and falls from infinity as the circle grows:
//
//     n = S k / tan(k d / 2) + C k        r = (2 C n - k₁ - k₂) / (n² - k₁ k₂)

part proofs/wedges

import math { tau }
import ./bounds
import ./edges { Distance, Edge, Point, is_bounded, is_workable }
import ./outlines { Arm }
import ./tolerances { Tolerance }

// Directions that are closer than this many radians differ only by float error. This decides what's
// a cusp, and the caller's Tolerance only decides what's smooth.
pub const negligible_angle = 1e-9

// Two curvatures or nearnesses that are closer than this fraction differ only by float error.
const negligible_fraction = 1e-9

// The sides of a cusp from a file may cross just past its tip. If they cross within this fraction
// of each edge, the rounding goes beyond that, and not inside the speck of a loop that they make.
pub const tip_fraction = 0.01

// The shape of the gap between a corner's two sides.
pub type Wedge {
  // This is 1 if the outline turns from the x axis toward the y axis here, and otherwise -1.
  pub readonly direction: F64,
  pub readonly half_sine: F64,
  pub readonly half_cosine: F64,
  // The sides' curvatures, which are positive if they bend toward the inside of the wedge.
  bend_before: F64,
  bend_after: F64,
  // How far along each side the wedge begins, which is 0 unless they cross just past the corner.
  pub readonly start_before: F64 = 0.0,
  pub readonly start_after: F64 = 0.0,
  // The largest radius that a tangent circle can have, however long the edges are. It's infinite
  // unless the sides close in on each other again.
  pub readonly max_radius: Distance,
}

// Returns none if the edges run smoothly into each other, so that there's nothing to cut.
pub fn Wedge.between(before: Edge, after: Edge, tolerance: Tolerance) -> Wedge? {
  proved require is_workable(before), is_workable(after)

  claim if result is some(wedge) { is_closed_by_an_arc(wedge, before, after) }

  (arriving, leaving) = (before.direction_at(before.length()), after.direction_at(0.0))
  proof turn_is_finite(arriving, leaving)
  half_sine = (leaving - arriving).length() / 2.0
  if tolerance.covers(half_sine) { return none }

  // At a cusp the outline turns right around, and only the curvatures say which way it opens.
  opening = (leaving + arriving).length()
  is_cusp = opening < negligible_angle
  half_cosine = if is_cusp { 0.0 } else { opening / 2.0 }
  lean = if is_cusp { -(before.curvature() + after.curvature()) } else { arriving.cross(leaving) }
  direction = if lean < 0.0 { -1.0 } else { 1.0 }

  proof halves_are_finite((leaving - arriving).length(), opening)
  nearest = wedge_toward(direction, half_sine, half_cosine, before, after)
  (start_before, start_after) = (nearest.crossing(:before), nearest.crossing(:after))
  if not (start_before <= tip_fraction * before.length()
      and start_after <= tip_fraction * after.length()) {
    return nearest
  }

  // Two circles cross twice at the same angle, so the wedge beyond is the same one inside out.
  beyond = wedge_toward(-direction, half_sine, half_cosine, before, after)
  Wedge { ..beyond, start_before, start_after }
}

// Returns the wedge that has these measurements, or none if they're NaN or out of range.
pub fn Wedge.measuring(
  direction: F64,
  half_sine: F64,
  half_cosine: F64,
  bend_before: F64,
  bend_after: F64,
) -> Wedge? {
  if not (0.0 < half_sine <= 2.0 and (half_cosine == 0.0 or 1e-10 <= half_cosine <= 2.0)) {
    return none
  }

  if not (bend_before.abs() <= 3e60 and bend_after.abs() <= 3e60) { return none }
  max_radius = largest_radius(half_sine, half_cosine, bend_before, bend_after)
  Wedge { direction, half_sine, half_cosine, bend_before, bend_after, max_radius }
}

fn wedge_toward(
  direction: F64,
  half_sine: F64,
  half_cosine: F64,
  before: Edge,
  after: Edge,
) -> Wedge {
  proved require is_workable(before), is_workable(after), direction == 1.0 or direction == -1.0
  proved require are_halves(half_sine, half_cosine)

  claim is_closed_by_an_arc(result, before, after)

  (bend_before, bend_after) = (direction * before.curvature(), direction * after.curvature())
  proof bends_are_finite(direction, before.curvature(), after.curvature())
  max_radius = largest_radius(half_sine, half_cosine, bend_before, bend_after)
  Wedge { direction, half_sine, half_cosine, bend_before, bend_after, max_radius }
}

// Returns how far along a side the two meet again. The largest circle is halfway there.
fn Wedge.crossing(self, arm: Arm) -> F64 {
  if 0.0 < @max_radius < F64.infinity() { 2.0 * @reach(arm, @max_radius) } else { F64.infinity() }
}

// Returns the first positive root of u₁ u₂ = S², for sides that have these two bends.
fn largest_radius(half_sine: F64, half_cosine: F64, first: F64, second: F64) -> F64 {
  proved require are_in_range(half_sine, half_cosine, first, second)

  claim result >= 0.0
  claim if result.is_finite() { half_cosine == 0.0 or first > 0.0 or second > 0.0 }

  proof terms_are_finite(half_sine, half_cosine, first, second)
  (sum, product) = (first + second, first * second)

  // These sides lie on top of each other, so there's no room between them.
  if half_cosine == 0.0 and sum.abs() <= negligible_fraction * first.abs() { return 0.0 }
  if first <= 0.0 and second <= 0.0 { return F64.infinity() }

  // Each branch from here on avoids a cancellation.
  root = if product >= 0.0 {
    (squared(first - second) + 4.0 * product * squared(half_sine)).sqrt()
  } else {
    (squared(sum) - 4.0 * product * squared(half_cosine)).sqrt()
  }

  // Without this and the lemma below, the prover needs its longer search.
  prove root >= 0.0
  if sum >= 0.0 {
    2.0 * squared(half_cosine) / (sum + root)
  } else {
    proof opposite_bends_give_a_radius(first, second, root)
    (sum - root) / (2.0 * product)
  }
}

// Says whether the outline turns right around here, to within `negligible_angle`.
pub spec fn Wedge.is_cusp(self) -> Bool { @half_cosine == 0.0 }

// A line never closes a wedge, except by lying on the other side.
spec fn is_closed_by_an_arc(wedge: Wedge, before: Edge, after: Edge) -> Bool {
  if wedge.max_radius.is_finite() and not wedge.is_cusp() {
    (if wedge.tighter_arm() is :before { before.sweep } else { after.sweep }) != 0.0
  }
}

// Returns the arm that does the most to close the wedge, and so to limit its radius.
pub fn Wedge.tighter_arm(self) -> Arm {
  if @bend_after > @bend_before { :after } else { :before }
}

// Returns how far along a side the circle touches it. The radius has to be positive, and at most
// `max_radius`.
pub fn Wedge.setback(self, arm: Arm, radius: F64) -> F64 {
  (if arm is :before { @start_before } else { @start_after }) + @reach(arm, radius)
}

// Returns the same distance, from where the wedge begins.
fn Wedge.reach(self, arm: Arm, radius: F64) -> F64 {
  bend = @bend(arm)
  run = @half_cosine * (1.0 - bend * radius) + @clearance(radius)
  rise = bend * radius * @half_sine

  // The side is straight to within float error, and its curvature may be too small to divide by.
  if rise.abs() <= 1e-8 * run { return radius * (2.0 * @half_sine / run) }
  2.0 * rise.atan2(run) / bend
}

fn Wedge.bend(self, arm: Arm) -> F64 {
  if arm is :before { @bend_before } else { @bend_after }
}

// Returns the nearness of the circle that touches a side at this distance from where the wedge
// begins. A distance behind that gives a circle with a negative radius, between the sides'
// extensions.
pub fn Wedge.nearness(self, arm: Arm, distance: F64) -> F64 {
  bend = @bend(arm)
  angle = bend * distance
  if distance == F64.infinity() or angle.abs() >= tau { return -F64.infinity() }
  cotangent = if angle.abs() <= 1e-8 { 2.0 / distance } else { bend / (angle / 2.0).tan() }
  @half_sine * cotangent + @half_cosine * bend
}

// Says whether a growing circle ever gets as far from the corner as this nearness. One that only
// just misses, because it's as large as it can be, counts as getting there.
pub fn Wedge.grows_to(self, nearness: F64) -> Bool {
  if not @max_radius.is_finite() { return nearness > (@bend_before * @bend_after).abs().sqrt() }
  nearness >= @half_cosine / @max_radius * (1.0 - negligible_fraction)
}

// Returns the radius of the circle that has this nearness.
pub fn Wedge.radius_at(self, nearness: F64) -> F64 {
  (sum, product) = (@bend_before + @bend_after, @bend_before * @bend_after)
  if nearness == 0.0 { return sum / product }
  (2.0 * @half_cosine - sum / nearness) / (nearness - product / nearness)
}

// Returns where that circle touches a side. Near the largest circle, this is far more precise than
// going by way of the radius.
pub fn Wedge.reach_at(self, arm: Arm, nearness: F64) -> F64 {
  (bend, way) = (@bend(arm), (1.0).copysign(nearness))
  (rise, run) = (bend * @half_sine, way * (nearness - @half_cosine * bend))
  way * if rise.abs() <= 1e-8 * run { 2.0 * @half_sine / run } else { 2.0 * rise.atan2(run) / bend }
}

// Returns the angle that a rounding sweeps, which is all the turning of the part that it replaces.
pub fn Wedge.sweep(self, setback_before: F64, setback_after: F64) -> F64 {
  turn = 2.0 * @half_sine.atan2(@half_cosine)
  (before, after) = (setback_before - @start_before, setback_after - @start_after)
  @direction * (turn + @bend_before * before + @bend_after * after)
}

// The sides open by less and less, or by more and more, unless they bend opposite ways as a horn's
// do. Returns the sine of half the angle at which that peaks, if it does so below this radius.
pub fn Wedge.peak_opening(self, radius: F64) -> F64? {
  product = @bend_before * @bend_after
  peak = (@bend_before + @bend_after) / (2.0 * product)
  if not (product < 0.0 and 0.0 < peak < radius) { return none }
  @clearance(peak) / ((1.0 - @bend_before * peak) * (1.0 - @bend_after * peak)).sqrt()
}

// Returns sqrt(u₁ u₂ - S²).
fn Wedge.clearance(self, radius: F64) -> F64 {
  // The root would magnify the float error in `max_radius`, where the circle should be a half
  // circle.
  if radius == @max_radius { return 0.0 }
  (first, second) = (@bend_before * radius, @bend_after * radius)

  // The two forms are equal. One keeps its precision at a blunt corner, and one at a sharp corner.
  square = if @half_sine < @half_cosine {
    (1.0 - first) * (1.0 - second) - squared(@half_sine)
  } else {
    squared(@half_cosine) - (@bend_before + @bend_after) * radius + first * second
  }

  // Just short of `max_radius`, float error may leave the square below 0. At a cusp a tiny radius
  // may make it underflow, and a clearance of 0 would then put the circle infinitely far away.
  max(square, F64.smallest_normal()).sqrt()
}

// The prover can't follow `powi`.
fn squared(number: F64) -> F64 { number * number }
