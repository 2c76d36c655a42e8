// Grows a circle out of a corner, past the joints on its two sides, and keeps enough of each stage
// to find the circle of any radius quickly.
//
// A joint that turns toward the circle makes it shrink for a while, so some radii come up more than
// once. Only the first counts, which is the circle that's nearest the corner.

import ./circles { Circle, Touch, unit_of }
import ./edges { Distance }
import ./stretches { Stretch }
import ./wedges { Arm, Wedge, tip_fraction }

// Two roundings that are mirror images come to their joints at the same radius, and there may only
// be room for one to jump. Float error mustn't decide which, so neighbors have different lags,
// and each unit of lag makes a rounding pass every joint at a radius that's this fraction larger.
const lag_step = 1e-11

// One side of a corner.
pub data Flank { stretches: [Stretch], length: F64 }

pub type Growth {
  // Each stage has the radii from the end of the one before, up to its own.
  stages: List<Stage>,
  // Its radius is infinite if nothing stopped it from reaching the one that was asked for.
  largest: Circle,
  // Where it turned out that there's no larger one. That's further on, if it had to shrink.
  last: Circle,
  lag: Size = 0,
}

// The circles that grow from one of radius `from` without passing a joint.
data Stage { from: F64, up_to: F64, wedge: Wedge, before: Track, after: Track }

// A touch is `start` from the corner, plus `rate` for each unit of its setback in the stage's
// wedge, but no further than `end`.
data Track { start: F64, rate: F64, end: F64 }

// `wedge` is the one between the first stretches of the two sides.
pub fn Growth.new(wedge: Wedge, before: Flank, after: Flank, asked: F64, lag: Size) -> Growth {
  require before.stretches.size > 0, after.stretches.size > 0

  start = Circle.at_tip(wedge, before.stretches, after.stretches)
  nearest = grow(start, before, after, asked)
  if not nearest.ends_near_tip(before, after) { return Growth { ..nearest, lag } }

  // As with two edges, if the sides cross just past the corner, the rounding goes beyond that. They
  // may well be nearly parallel on the way there.
  widest = grow(start, before, after, asked, stops_if_parallel: false)
  if not widest.ends_near_tip(before, after) { return Growth { ..nearest, lag } }
  beyond = grow(widest.last.inside_out(), before, after, asked)
  is_crossed = beyond.max_radius() > 0.0
    and before.is_near_tip(beyond.setback(:before, 0.0))
    and after.is_near_tip(beyond.setback(:after, 0.0))
  if is_crossed { Growth { ..beyond, lag } } else { Growth { ..nearest, lag } }
}

fn Growth.ends_near_tip(self, before: Flank, after: Flank) -> Bool {
  @largest.radius.is_finite() and is_near_tip(@last, before, after)
}

fn is_near_tip(circle: Circle, before: Flank, after: Flank) -> Bool {
  before.is_near_tip(circle.before.distance) and after.is_near_tip(circle.after.distance)
}

fn Flank.is_near_tip(self, distance: F64) -> Bool { distance <= tip_fraction * @length }

fn grow(
  start: Circle,
  before: Flank,
  after: Flank,
  asked: F64,
  stops_if_parallel: Bool = true,
) -> Growth {
  var stages = List<Stage>(), largest = start, circle = start, has_opened = false

  // Each joint takes a pass to reach and one to pivot on, and up to six if the circle has to back
  // over others and return. So one of the `break`s always ends the loop.
  for _ in 0..8 * (before.stretches.size + after.stretches.size) {
    wedge = circle.wedge() else break
    leaving = circle.next_to_leave(wedge)
    is_backing = leaving is some(arm) and circle.course(arm).room < 0.0
    if is_backing {
      (arm, flank) = if leaving == :before { (Arm.after, after) } else { (Arm.before, before) }
      if circle.back_at_joint(wedge, arm, flank.stretches, largest.radius) is some(earlier) {
        circle = earlier
        continue
      }
    }

    reached = match leaving {
      some(arm) => circle.at_end(wedge, arm)
      none if wedge.max_radius.is_finite() => circle.at_widest(wedge)
      none => Circle { ..circle, radius: F64.infinity() }
    }

    if reached.radius > largest.radius and not is_backing {
      stages.push(stage(circle, wedge, reached.radius))
      largest = reached
    }

    has_opened = has_opened or circle.opens_on_the_way(wedge, reached)
    is_pivoting = leaving is some(arm) and circle.touch(arm).turn != 0.0
    circle = reached
    arm = leaving else break
    stretches = (if arm is :before { before } else { after }).stretches
    if not is_pivoting { circle = circle.past_joint(arm, stretches) }
    if circle.is_stuck(largest.radius) { break }

    // A needle's sides are nearly parallel from its tip, and a rounding has to run along those.
    if stops_if_parallel and has_opened and circle.is_left_parallel(arm, stretches) { break }

    // Near the tip, the sides may yet cross, whatever was asked for.
    if largest.radius > asked and not is_near_tip(circle, before, after) {
      largest.radius = F64.infinity()
      break
    }
  }

  Growth { stages, largest, last: circle }
}

fn stage(circle: Circle, wedge: Wedge, up_to: F64) -> Stage {
  (before, after) = (track(circle, :before), track(circle, :after))
  Stage { from: circle.radius, up_to, wedge, before, after }
}

fn track(circle: Circle, arm: Arm) -> Track {
  touch = circle.touch(arm)
  Track { start: touch.distance, rate: circle.course(arm).rate, end: touch.end }
}

// Returns the radius at which the circle can grow no further, however long the last edges are. It
// may be infinite if that's more than was asked for.
pub fn Growth.max_radius(self) -> Distance {
  if @largest.radius > 0.0 { @largest.radius } else { 0.0 }
}

// Returns how far along a side the circle touches it. The radius has to be no more than
// `max_radius`, or than was asked for.
pub fn Growth.setback(self, arm: Arm, radius: F64) -> F64 {
  found = @stage_of(radius) else return @largest.touch(arm).distance
  Track { start, rate, end } = if arm is :before { found.before } else { found.after }
  min(start + rate * found.setback(arm, radius), end)
}

// Returns the angle that the rounding of this radius sweeps.
pub fn Growth.sweep(self, radius: F64) -> F64 {
  found = @stage_of(radius) else return @largest.sweep()
  found.wedge.sweep(found.setback(:before, radius), found.setback(:after, radius))
}

// Returns none for the largest circle, whose radius may say little about where it is.
fn Growth.stage_of(self, radius: F64) -> read Stage? {
  if radius >= @largest.radius { return none }
  @stages.get(@stages_below(radius))
}

fn Growth.stages_below(self, radius: F64) -> Size {
  delay = 1.0 + F64(@lag) * lag_step
  @stages.partition_point(it => it.up_to * delay < radius)
}

// Says whether the circle comes to a joint, or leaves one, as it grows from one radius to another.
pub fn Growth.passes_a_joint(self, from: F64, to: F64) -> Bool {
  @stages_below(from) < @stages_below(to)
}

// Says whether the circle is at a joint that the next radius up has to jump. The stage after such
// a joint starts from a smaller circle.
pub fn Growth.jumps_after(self, radius: F64) -> Bool {
  (own, next) = (@stages_below(radius), @stages_below(radius.nextafter(F64.infinity())))
  own < next < @stages.size and @stages[next].from < @stages[own].up_to
}

fn Stage.setback(self, arm: Arm, radius: F64) -> F64 {
  @wedge.setback(arm, min((radius - @from) / unit_of(@from), @wedge.max_radius))
}

// Returns the arm that does the most to limit the radius, and how many of its edges lie between
// the corner and the stretch that does.
pub fn Growth.tightest(self) -> (Arm, Size) {
  arm: Arm = if @ahead(:after).bend > @ahead(:before).bend { :after } else { :before }
  (touched, ahead) = (@largest.touch(@largest.tighter_arm()), @ahead(arm))
  if ahead.bend > max(touched.bend, 0.0) {
    (arm, ahead.passed)
  } else {
    (@largest.tighter_arm(), touched.passed)
  }
}

// Returns the last touch on a side, unless that has backed onto an earlier stretch.
fn Growth.ahead(self, arm: Arm) -> Touch {
  (largest, last) = (@largest.touch(arm), @last.touch(arm))
  if last.stretch < largest.stretch { largest } else { last }
}
