// The smallest radius that a rounding may be reduced to.

import ./offers { Report }
import ./outlines { Cut }
import ./requests { Request }

// Only `SmallestRadius.new` can make one, so `soften` is never given one that's out of range.
pub type SmallestRadius { pub readonly radius: F64 } where 0.0 <= radius <= 1e60

// Like BadTolerance, this isn't one of Problem's faults.
pub data BadSmallestRadius { radius: F64 }

pub BadSmallestRadius is Shown {
  fn text(self) -> Text {
    "the smallest radius has to be from 0 to 1e60, but it's {@radius}"
  }
}

pub const no_smallest_radius = SmallestRadius { radius: 0.0 }

pub fn SmallestRadius.new(radius: F64) -> SmallestRadius fails BadSmallestRadius {
  claim succeeds == (0.0 <= radius <= 1e60)
  claim if succeeds { result.radius == radius }

  if not (0.0 <= radius <= 1e60) { fail BadSmallestRadius { radius } }
  SmallestRadius { radius }
}

// Says whether a radius counts as reaching its goal. An exact fit from a file may fall just short.
fn reaches(radius: F64, goal: F64) -> Bool { radius >= goal - goal / 1e6 }

// Says whether a report reduces a rounding so far that it has to stay sharp instead.
internal fn SmallestRadius.rules_out(self, request: Request, report: Report) -> Bool {
  request.shape is :round(_)
    and report.limit is not none
    and not reaches(report.received, @radius)
    and not reaches(report.received, report.asked)
}

// A rounding gets what it asked for or the smallest radius, to within one part in a million, or
// else stays sharp and uses nothing.
pub spec fn is_large_enough(cut: Cut, report: Report, radius: F64) -> Bool {
  if cut is :round(_) and report.received != report.asked {
    report.received >= radius - radius / 1e6
      or report.received >= report.asked - report.asked / 1e6
      or report.received == 0.0 and report.used_before == 0.0 and report.used_after == 0.0
  }
}
