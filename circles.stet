// A circle that touches both sides of a corner, and how it grows until it comes to a joint.
//
// Its center is where the sides' offset curves cross. Those two curves make a wedge of their own,
// and a circle of radius g in that wedge has the same center as this one grown by g. So Wedge does
// all the geometry, from lengths and angles alone. It works in units of the present radius, which
// keeps its numbers in range at any scale.
//
// At a joint that turns, the circle pivots until it's tangent to the next stretch. The offset curve
// is then an arc about the joint. The circle grows as it pivots if the joint turns away from it,
// and otherwise it shrinks, and backs along the other side. No rounding is made of those circles,
// so they may back along an extension of that side, so long as it doesn't close in on them.

import ./edges { Edge, Point }
import ./outlines { Arm }
import ./stretches { Stretch }
import ./trigonometry { cosine, sine }
import ./wedges { Wedge, negligible_angle }

// An arc is as tight as a circle if their radii differ by no more than this fraction.
const same_radius = 1e-9

// Sides that open by no more than this many radians may be parallel ones from a file.
const nearly_parallel = 1e-4

// Two stretches are parts of one arc if their curvatures differ by no more than this fraction.
const same_bend = 1e-6

// Where the circle touches one side. Its angles are positive toward the circle.
pub data Touch {
  // Which stretch it's on, and how many edges lie between that and the corner.
  stretch: Size,
  passed: Size,
  bend: F64,
  // How far it is from the corner, and from the next joint, which is infinite if there's none.
  distance: F64,
  left: F64,
  // How far that joint is from the corner. Float error mustn't take the touch any further, since
  // the cut from the side's other end may have come to the same joint.
  end: F64,
  // How far the circle still has to pivot, at the joint where the stretch starts.
  turn: F64 = 0.0,
  // If the circle has backed off a stretch, it returns as far as that one without pivoting again.
  furthest: Size = 0,
}

pub data Circle {
  // It's negative for one that's been turned inside out.
  radius: F64,
  // This is 1 if the circle is on the side that the y axis is from the x axis, and otherwise -1.
  direction: F64,
  // The cosine and the sine of half the angle from one touch to the other.
  half: Point,
  before: Touch,
  after: Touch,
}

// One side's offset curve, which runs for `room` before the touch leaves its stretch or its joint.
// The touch moves by `rate` for each unit of it. The room is negative if the circle has to shrink.
pub data Course { bend: F64, rate: F64, room: F64 }

// Returns the circle of radius 0 where a wedge begins, given the stretches of its two sides.
pub fn Circle.at_tip(wedge: Wedge, before: [Stretch], after: [Stretch]) -> Circle {
  require before.size > 0, after.size > 0

  Circle {
    radius: 0.0,
    direction: wedge.direction,
    half: Point { x: wedge.half_cosine, y: wedge.half_sine },
    before: entering(before, 0, wedge.direction).advanced(wedge.start_before),
    after: entering(after, 0, wedge.direction).advanced(wedge.start_after),
  }
}

fn entering(stretches: [Stretch], stretch: Size, direction: F64) -> Touch {
  require stretch < stretches.size

  Stretch { whole, passed, distance } = stretches[stretch]

  // The last stretch runs on forever, since it's the sharing that says when a side is too short.
  end = stretches.get(stretch + 1)?.distance else F64.infinity()
  left = if end.is_finite() { whole.length() } else { end }
  Touch { stretch, passed, bend: direction * whole.curvature(), distance, left, end }
}

pub fn Circle.touch(self, arm: Arm) -> Touch {
  if arm is :before { @before } else { @after }
}

pub fn unit_of(radius: F64) -> F64 {
  if radius == 0.0 { 1.0 } else { radius.abs() }
}

pub fn Circle.course(self, arm: Arm) -> Course {
  (touch, unit) = (@touch(arm), unit_of(@radius))
  if touch.turn != 0.0 {
    bend = (1.0).copysign(-@radius)
    return Course { bend, rate: 0.0, room: touch.turn * bend }
  }

  rate = unit / (1.0 - touch.bend * @radius)
  Course { bend: touch.bend * rate, rate, room: touch.left / rate }
}

// Says whether the circle is shrinking as it pivots on this arm, and so backing along the other.
pub fn Circle.is_backing(self, arm: Arm) -> Bool { @course(arm).room < 0.0 }

// Returns the wedge that the offset curves make, or none if they're closing.
pub fn Circle.wedge(self) -> Wedge? {
  half_cosine = if @half.x.abs() < negligible_angle / 2.0 { 0.0 } else { @half.x }
  Wedge.measuring(@direction, @half.y, half_cosine, @course(:before).bend, @course(:after).bend)
}

// Returns the arm whose touch is the next to leave its stretch or its joint, if either ever does.
pub fn Circle.next_to_leave(self, wedge: Wedge) -> Arm? {
  (before, after) = (@course(:before).room, @course(:after).room)
  if before < 0.0 { return :before }
  if after < 0.0 { return :after }
  (first, second) = (wedge.nearness(:before, before), wedge.nearness(:after, after))
  if not wedge.grows_to(max(first, second)) { return none }
  if second > first { :after } else { :before }
}

// Returns the circle whose touch on this arm is at the end of its course.
pub fn Circle.at_end(self, wedge: Wedge, arm: Arm) -> Circle {
  @moved(wedge, arm, @course(arm).room)
}

// Returns the circle whose touch on this arm is so much further along its course.
fn Circle.moved(self, wedge: Wedge, arm: Arm, amount: F64) -> Circle {
  nearness = wedge.nearness(arm, amount)
  (gain, across) = (wedge.radius_at(nearness), wedge.reach_at(arm.opposite(), nearness))
  if arm is :before { @grown(gain, amount, across) } else { @grown(gain, across, amount) }
}

// A course that bends away would close in on the circle if it were extended backward, where the
// real side may not. So if the circle is about to back off such a course on this arm, this returns
// the one at its start, with the touch handed back to the stretch before.
pub fn Circle.back_at_joint(
  self,
  wedge: Wedge,
  arm: Arm,
  stretches: [Stretch],
  largest_radius: F64,
) -> Circle? {
  (touch, course) = (@touch(arm), @course(arm))
  if not (course.bend < 0.0 and 0 < touch.stretch < stretches.size) { return none }
  (near, far) = (stretches[touch.stretch - 1], stretches[touch.stretch])
  to_start = if touch.turn == 0.0 {
    -((touch.distance - far.distance) / course.rate).abs()
  } else {
    -(@direction * turn_between(near.whole, far.whole, arm) - touch.turn).abs()
  }

  pivot_end = wedge.nearness(arm.opposite(), @course(arm.opposite()).room)
  if not (wedge.nearness(arm, to_start) < pivot_end) { return none }
  at_start = @moved(wedge, arm, to_start)
  if at_start.is_stuck(largest_radius) { return none }

  // The circle doesn't pivot back around a joint that it has left, or one that goes to and fro
  // could take quadratic time. The side counts as straight behind that, and so does an outgrown
  // arc.
  earlier = entering(stretches, touch.stretch - 1, @direction)
  is_followed = touch.turn != 0.0
    or touch.stretch >= touch.furthest and is_spare_point(near.whole, far.whole, arm)
  bend = if is_followed and not is_tight(earlier.bend, largest_radius) { earlier.bend } else { 0.0 }
  furthest = if touch.turn == 0.0 { max(touch.furthest, touch.stretch) } else { 0 }
  at_start.with_touch(arm, Touch { ..earlier, bend, distance: earlier.end, left: 0.0, furthest })
}

// Returns the largest circle of a wedge that has one.
pub fn Circle.at_widest(self, wedge: Wedge) -> Circle {
  gain = wedge.max_radius
  if gain == 0.0 { return self }
  @grown(gain, wedge.setback(:before, gain), wedge.setback(:after, gain))
}

// The three amounts are measured in the wedge.
fn Circle.grown(self, gain: F64, before: F64, after: F64) -> Circle {
  (first, second) = (@course(:before), @course(:after))
  angle = (first.bend * before + second.bend * after) / 2.0
  (sin, cos) = (sine(angle), cosine(angle))
  radius = @radius + unit_of(@radius) * gain
  Circle {
    // The sides may cross right at a joint, where a circle with no size at all couldn't pivot.
    radius: if radius == 0.0 { @radius * F64.epsilon() } else { radius },
    direction: @direction,
    half: Point { x: @half.x * cos - @half.y * sin, y: @half.x * sin + @half.y * cos },
    before: @before.moved(first, before),
    after: @after.moved(second, after),
  }
}

fn Touch.moved(self, course: Course, amount: F64) -> Touch {
  if @turn == 0.0 { return @advanced(course.rate * amount) }
  Touch { ..self, turn: @turn - course.bend * amount }
}

fn Touch.advanced(self, distance: F64) -> Touch {
  Touch { ..self, distance: min(@distance + distance, @end), left: @left - distance }
}

// Returns the same circle, with its touch on this arm handed on to the next stretch.
pub fn Circle.past_joint(self, arm: Arm, stretches: [Stretch]) -> Circle {
  Touch { stretch, furthest, .. } = @touch(arm)
  if stretch + 1 >= stretches.size { return self }
  touch = entering(stretches, stretch + 1, @direction)
  if stretch < furthest { return @with_touch(arm, Touch { ..touch, furthest }) }
  turn = @direction * turn_between(stretches[stretch].whole, stretches[stretch + 1].whole, arm)
  @with_touch(arm, Touch { ..touch, turn })
}

fn Circle.with_touch(self, arm: Arm, touch: Touch) -> Circle {
  if arm is :before { Circle { ..self, before: touch } } else { Circle { ..self, after: touch } }
}

// Returns the angle that the outline turns through, between two stretches of a corner's side.
inline fn turn_between(near: Edge, far: Edge, arm: Arm) -> F64 {
  (first, second) = if arm is :before { (far, near) } else { (near, far) }
  (arriving, leaving) = (first.direction_at(first.length()), second.direction_at(0.0))
  arriving.cross(leaving).atan2(arriving.dot(leaving))
}

// Returns the same circle, as if the corner turned the other way. If the sides are closing in, it
// then grows from a negative radius, to 0 where they cross, and on into the wedge beyond.
pub fn Circle.inside_out(self) -> Circle {
  Circle {
    radius: -@radius,
    direction: -@direction,
    half: Point { x: -@half.x, y: @half.y },
    before: Touch { ..@before, bend: -@before.bend, turn: -@before.turn },
    after: Touch { ..@after, bend: -@after.bend, turn: -@after.turn },
  }
}

// Says whether the sides have stopped opening here, or one bends inward at least as tightly as this
// circle or as the largest that came before it.
pub fn Circle.is_stuck(self, largest_radius: F64) -> Bool {
  @half.x < negligible_angle / 2.0 or [@before, @after].any(touch => {
    touch.turn == 0.0 and (is_tight(touch.bend, @radius) or is_tight(touch.bend, largest_radius))
  })
}

fn is_tight(bend: F64, radius: F64) -> Bool { bend * radius >= 1.0 - same_radius }

// Says whether the sides were ever clearly opening, as this circle grew in its wedge to a later
// one.
pub fn Circle.opens_on_the_way(self, wedge: Wedge, later: Circle) -> Bool {
  gain = (later.radius - @radius) / unit_of(@radius)
  later.radius > 0.0
    and (2.0 * max(@half.x, later.half.x) > nearly_parallel
      or wedge.peak_opening(gain) is some(half_sine) and 2.0 * half_sine > nearly_parallel)
}

// Says whether the joint that the circle touches on this arm leaves the sides nearly parallel. If
// it turns toward the circle, that isn't known until the circle has pivoted.
pub fn Circle.is_left_parallel(self, arm: Arm, stretches: [Stretch]) -> Bool {
  Touch { stretch, turn, .. } = @touch(arm)
  2.0 * @half.x - @before.turn - @after.turn <= nearly_parallel
    and turn <= 0.0
    and 0 < stretch < stretches.size
    and not is_spare_point(stretches[stretch - 1].whole, stretches[stretch].whole, arm)
}

// A spare point may have been placed too roughly for its two edges to be joined into one stretch.
fn is_spare_point(near: Edge, far: Edge, arm: Arm) -> Bool {
  turn_between(near, far, arm).abs() <= negligible_angle
    and (far.curvature() - near.curvature()).abs() <= same_bend * far.curvature().abs()
}

// Returns the arm that curves inward more, or on a tie the one that arrives.
pub fn Circle.tighter_arm(self) -> Arm {
  if @after.bend > @before.bend { :after } else { :before }
}

// Returns the angle that the rounding sweeps.
pub fn Circle.sweep(self) -> F64 { @direction * 2.0 * @half.y.atan2(@half.x) }
