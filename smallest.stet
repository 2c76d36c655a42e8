// The smallest radius that a rounding may be reduced to.

import ./offers { Report }
import ./requests { Request }

// Only `SmallestRadius.new` can make one, so `soften` is never given one that's out of range.
pub type SmallestRadius { pub readonly radius: F64 } where 0.0 <= radius <= 1e60

// Like BadTolerance, this isn't one of Problem's faults.
pub data BadSmallestRadius { radius: F64 }

pub BadSmallestRadius is Shown {
  fn text(self) -> Text {
    "the smallest radius has to be from 0 to 1e60, but it's {@radius}"
  }
}

pub const no_smallest_radius = SmallestRadius { radius: 0.0 }

pub fn SmallestRadius.new(radius: F64) -> SmallestRadius fails BadSmallestRadius {
  claim succeeds == (0.0 <= radius <= 1e60)
  claim if succeeds { result.radius == radius }

  if not (0.0 <= radius <= 1e60) { fail BadSmallestRadius { radius } }
  SmallestRadius { radius }
}

// Returns the least that counts as reaching it. An exact fit from a file may fall this far short.
internal fn SmallestRadius.least(self) -> F64 { @radius - @radius / 1e6 }

// Says whether a report reduces a rounding so far that it has to stay sharp instead.
internal fn SmallestRadius.rules_out(self, request: Request, report: Report) -> Bool {
  request.shape is :round(_) and report.limit is not none and report.received < @least()
}
