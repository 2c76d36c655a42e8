// The circles that a corner can be rounded with.

import ./edges { Distance }
import ./growth { Growth }
import ./outlines { Arm }
import ./wedges { Wedge }

// A rounding is grown if it may come to a joint, and otherwise one wedge describes all of it.
pub type Rounding = plain(Wedge) | grown(Frozen<Growth>)

// Returns the largest radius that's known to have a circle, however long the sides are. If that's
// less than was asked for, there's no larger one.
pub fn Rounding.max_radius(self) -> Distance {
  match self {
    :plain(wedge) => wedge.max_radius
    :grown(growth) => growth.max_radius()
  }
}

// Returns the arm that does the most to limit the radius, and how many of its edges are
// nearer the corner than the line or arc that's responsible.
pub fn Rounding.tightest(self) -> (Arm, Size) {
  match self {
    :plain(wedge) => (wedge.tighter_arm(), 0)
    :grown(growth) => growth.tightest()
  }
}

// Returns how far along a side the circle touches it. This and `Request.usage` are `inline` because
// the sharing's inner loop is slower otherwise.
pub inline fn Rounding.setback(self, arm: Arm, radius: F64) -> F64 {
  match self {
    :plain(wedge) => wedge.setback(arm, radius)
    :grown(growth) => growth.setback(arm, radius)
  }
}

// Returns the angle that a circle sweeps, given its radius and its two setbacks.
pub fn Rounding.sweep(self, radius: F64, before: F64, after: F64) -> F64 {
  match self {
    :plain(wedge) => wedge.sweep(before, after)
    :grown(growth) => growth.sweep(radius)
  }
}
