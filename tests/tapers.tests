// With `past_smooth_joints`, a rounding runs along a bent taper for as long as its sides open.

import corners { Outline, Report, SmallestRadius, Tolerance, Vertex, soften }
import ./samples { backward }

// Returns the report of the one corner that asks for anything.
fn tip_of(taper: Outline, smallest: F64 = 0.0) -> Report {
  soften(taper, Tolerance(0.1), true, SmallestRadius(smallest)).reports
      .first_where(it => it.asked > 0.0)
    else panic("one corner asks")
}

// The vertex at the origin asks for the radius.
fn taper_through(points: [(F64, F64)], radius: F64) -> Outline {
  Outline.open(points.map(((x, y)) => {
    Vertex { x, y, cut: if x == 0.0 and y == 0.0 { :round(radius) } else { :sharp } }
  }))
}

fn expect_granted(taper: Outline, before: F64, after: F64, smallest: F64 = 0.0) {
  (report, reversed) = (tip_of(taper, smallest), tip_of(backward(taper), smallest))
  expect report.limit is none and reversed.limit is none
  expect (report.used_before.round_to(4), report.used_after.round_to(4)) == (before, after)
  expect (reversed.used_before.round_to(4), reversed.used_after.round_to(4)) == (after, before)
}

test "a taper whose sides bend at the same distance from its tip gets its radius, either way" {
  points = [(160.0, 39.0), (60.0, 11.0), (0.0, 0.0), (61.0, 0.0), (161.0, 10.0)]
  expect_granted(taper_through(points, 8.0), 89.0345, 90.0937, each(0.0, 6.0))
}

test "so does one whose inner side bends a little sooner" {
  points = [(200.0, 40.0), (98.7, 14.805), (0.0, 0.0), (100.0, 0.0), (200.0, 10.0)]
  expect_granted(taper_through(points, 10.0), 134.8693, 136.3173)
}
