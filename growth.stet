// Grows a circle out of a corner, past the joints on its two sides, and keeps enough of each stage
// to find the circle of any radius quickly.
//
// A joint that turns toward the circle makes it shrink for a while, so some radii come up more than
// once. Only the first counts, which is the circle that's nearest the corner.

import ./circles { Circle, Touch, unit_of }
import ./edges { Distance }
import ./outlines { Arm }
import ./stretches { Stretch }
import ./wedges { Wedge, tip_fraction }

// Two roundings that are mirror images come to their joints at the same radius, and there may only
// be room for one to jump. Float error mustn't decide which, so neighbors have different lags,
// and each unit of lag makes a rounding pass every joint at a radius that's this fraction larger.
const lag_step = 1e-11

// Returns the lag of one of a ring of `count` corners. They alternate between 0 and 1. But the last
// is next to the first, and in an odd ring both would have 0, so it has a lag of its own.
pub fn lag_of(index: Size, count: Size) -> Size {
  if index + 1 == count { 2 } else { index % 2 }
}

// One side of a corner.
pub data Flank { stretches: [Stretch], length: F64 }

// A corner's two sides, and the radius that it asked for.
data Corner { before: Flank, after: Flank, asked: F64 }

// Why a circle wasn't grown any further.
type Ending =
  // The sides stopped opening, or came to a tight arc, so there's no larger circle.
  | too_narrow
  // The sides open for ever, so the last stage has every larger radius.
  | unlimited
  // It's larger than was asked for, so it doesn't matter what lies beyond.
  | large_enough

pub type Growth {
  // Each stage has the radii from the end of the one before, up to its own.
  stages: List<Stage>,
  // The largest circle that was reached. It's only a limit if the ending is `:too_narrow`.
  largest: Circle,
  // Where the growth ended. That's further on than the largest, if the circle had to shrink.
  last: Circle,
  ending: Ending,
  lag: Size = 0,
}

// The circles that grow from one of radius `from` without passing a joint.
data Stage { from: F64, up_to: F64, wedge: Wedge, before: Track, after: Track }

// A touch is `start` from the corner, plus `rate` for each unit of its setback in the stage's
// wedge, but no further than `end`.
data Track { start: F64, rate: F64, end: F64 }

// A growth that's under way.
type Search {
  corner: Corner,
  stops_if_parallel: Bool,
  circle: Circle,
  largest: Circle,
  stages: List<Stage> = [],
  has_opened: Bool = false,
}

// `wedge` is the one between the first stretches of the two sides.
pub fn Growth.new(wedge: Wedge, before: Flank, after: Flank, asked: F64, lag: Size) -> Growth {
  require before.stretches.size > 0, after.stretches.size > 0

  corner = Corner { before, after, asked }
  start = Circle.at_tip(wedge, before.stretches, after.stretches)
  nearest = corner.grow(start)
  if corner.narrows_near_tip(nearest) and corner.grow_past_crossing(start) is some(beyond) {
    return Growth { ..beyond, lag }
  }

  Growth { ..nearest, lag }
}

// As with two edges, if the sides cross just past the corner, the rounding goes beyond that.
// Returns none if they don't. They may well be nearly parallel on the way there.
fn Corner.grow_past_crossing(self, start: Circle) -> Growth? {
  widest = @grow(start, stops_if_parallel: false)
  if not @narrows_near_tip(widest) { return none }
  beyond = @grow(widest.last.inside_out())
  is_crossed = beyond.max_radius() > 0.0
    and @is_near_tip(beyond.setback(:before, 0.0), beyond.setback(:after, 0.0))
  if is_crossed { beyond } else { none }
}

fn Corner.narrows_near_tip(self, growth: Growth) -> Bool {
  growth.ending is :too_narrow and @touches_near_tip(growth.last)
}

fn Corner.touches_near_tip(self, circle: Circle) -> Bool {
  @is_near_tip(circle.before.distance, circle.after.distance)
}

fn Corner.is_near_tip(self, before: F64, after: F64) -> Bool {
  before <= tip_fraction * @before.length and after <= tip_fraction * @after.length
}

fn Corner.stretches(self, arm: Arm) -> [Stretch] {
  if arm is :before { @before.stretches } else { @after.stretches }
}

fn Corner.grow(self, start: Circle, stops_if_parallel: Bool = true) -> Growth {
  var search = Search { corner: self, stops_if_parallel, circle: start, largest: start }
  ending = search.run()
  Growth { stages: search.stages, largest: search.largest, last: search.circle, ending }
}

fn Search.run(edit self) -> Ending {
  // Each joint takes a step to reach and one to pivot on, and up to six if the circle has to back
  // over others and return. So there's always an ending before the steps run out.
  for _ in 0..8 * (@corner.before.stretches.size + @corner.after.stretches.size) {
    if @step() is some(ending) { return ending }
  }

  :too_narrow
}

// Moves the circle until a touch comes to a joint or leaves one. Returns none if it can go on.
fn Search.step(edit self) -> Ending? {
  wedge = @circle.wedge() else return :too_narrow
  arm = @circle.next_to_leave(wedge) else return @fill_last_wedge(wedge)
  if @circle.is_backing(arm) and @back_over_joint(wedge, arm.opposite()) { return none }
  @finish_course(wedge, arm)
  @ending_at_joint(arm)
}

// Grows the circle as far as it goes, in a wedge where neither touch comes to another joint.
fn Search.fill_last_wedge(edit self, wedge: Wedge) -> Ending {
  if not wedge.max_radius.is_finite() {
    @stages.push(stage(@circle, wedge, F64.infinity()))
    return :unlimited
  }

  widest = @circle.at_widest(wedge)
  @keep_if_larger(wedge, widest)
  @circle = widest
  if @has_overflowed() { :unlimited } else { :too_narrow }
}

// Moves a circle that's backing along this arm onto the stretch before, if it has to follow that.
// Returns whether it did.
fn Search.back_over_joint(edit self, wedge: Wedge, arm: Arm) -> Bool {
  @circle =
    @circle.back_at_joint(wedge, arm, @corner.stretches(arm), @largest.radius) else return false
  true
}

// Moves the touch on this arm to the end of its pivot, or else along its stretch and onto the next.
fn Search.finish_course(edit self, wedge: Wedge, arm: Arm) {
  reached = @circle.at_end(wedge, arm)
  if not @circle.is_backing(arm) { @keep_if_larger(wedge, reached) }
  @has_opened = @has_opened or @circle.opens_on_the_way(wedge, reached)
  is_pivoting = @circle.touch(arm).turn != 0.0
  @circle = if is_pivoting { reached } else { reached.past_joint(arm, @corner.stretches(arm)) }
}

// Keeps the stage from the present circle to a later one, unless its radii have all come up before.
fn Search.keep_if_larger(edit self, wedge: Wedge, reached: Circle) {
  if reached.radius > @largest.radius {
    @stages.push(stage(@circle, wedge, reached.radius))
    @largest = reached
  }
}

// Returns why the growth ends at the joint that the circle touches on this arm, if it does.
fn Search.ending_at_joint(self, arm: Arm) -> Ending? {
  if @has_overflowed() { return :unlimited }
  if @circle.is_stuck(@largest.radius) or @has_become_parallel(arm) { return :too_narrow }

  // Near the tip, the sides may yet cross, whatever was asked for.
  is_enough = @largest.radius > @corner.asked and not @corner.touches_near_tip(@circle)
  if is_enough { :large_enough } else { none }
}

// A needle's sides are nearly parallel from its tip, and a rounding has to run along those. So only
// sides that have opened count.
fn Search.has_become_parallel(self, arm: Arm) -> Bool {
  @stops_if_parallel and @has_opened and @circle.is_left_parallel(arm, @corner.stretches(arm))
}

// A limit that's too large for a float is no limit.
fn Search.has_overflowed(self) -> Bool { @largest.radius == F64.infinity() }

fn stage(circle: Circle, wedge: Wedge, up_to: F64) -> Stage {
  (before, after) = (track(circle, :before), track(circle, :after))
  Stage { from: circle.radius, up_to, wedge, before, after }
}

fn track(circle: Circle, arm: Arm) -> Track {
  touch = circle.touch(arm)
  Track { start: touch.distance, rate: circle.course(arm).rate, end: touch.end }
}

// Returns the largest radius that was found to have a circle, however long the last edges are. It's
// infinite only if nothing limits it, and less than was asked for only if the corner is too narrow.
pub fn Growth.max_radius(self) -> Distance {
  if @ending is :unlimited { return F64.infinity() }
  if @largest.radius > 0.0 { @largest.radius } else { 0.0 }
}

// Returns how far along a side the circle touches it. The radius has to be no more than
// `max_radius`.
pub fn Growth.setback(self, arm: Arm, radius: F64) -> F64 {
  found = @stage_of(radius) else return @largest.touch(arm).distance
  Track { start, rate, end } = if arm is :before { found.before } else { found.after }
  min(start + rate * found.setback(arm, radius), end)
}

// Returns the angle that the rounding of this radius sweeps.
pub fn Growth.sweep(self, radius: F64) -> F64 {
  found = @stage_of(radius) else return @largest.sweep()
  found.wedge.sweep(found.setback(:before, radius), found.setback(:after, radius))
}

// Returns none for the largest circle, whose radius may say little about where it is.
fn Growth.stage_of(self, radius: F64) -> read Stage? {
  if radius >= @largest.radius and @ending is not :unlimited { return none }
  @stages.get(@stages_below(radius))
}

fn Growth.stages_below(self, radius: F64) -> Size {
  delay = 1.0 + F64(@lag) * lag_step
  @stages.partition_point(it => it.up_to * delay < radius)
}

// Says whether the circle comes to a joint, or leaves one, as it grows from one radius to another.
pub fn Growth.passes_a_joint(self, from: F64, to: F64) -> Bool {
  @stages_below(from) < @stages_below(to)
}

// Says whether the circle is at a joint that the next radius up has to jump. The stage after such
// a joint starts from a smaller circle.
pub fn Growth.jumps_after(self, radius: F64) -> Bool {
  (own, next) = (@stages_below(radius), @stages_below(radius.nextafter(F64.infinity())))
  own < next < @stages.size and @stages[next].from < @stages[own].up_to
}

fn Stage.setback(self, arm: Arm, radius: F64) -> F64 {
  @wedge.setback(arm, min((radius - @from) / unit_of(@from), @wedge.max_radius))
}

// Returns the arm that does the most to limit the radius, and how many of its edges lie between
// the corner and the stretch that does.
pub fn Growth.tightest(self) -> (Arm, Size) {
  arm: Arm = if @ahead(:after).bend > @ahead(:before).bend { :after } else { :before }
  (touched, ahead) = (@largest.touch(@largest.tighter_arm()), @ahead(arm))
  if ahead.bend > max(touched.bend, 0.0) {
    (arm, ahead.passed)
  } else {
    (@largest.tighter_arm(), touched.passed)
  }
}

// Returns the last touch on a side, unless that has backed onto an earlier stretch.
fn Growth.ahead(self, arm: Arm) -> Touch {
  (largest, last) = (@largest.touch(arm), @last.touch(arm))
  if last.stretch < largest.stretch { largest } else { last }
}
