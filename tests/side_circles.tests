// With `past_smooth_joints`, checks that each rounding is the circle that a slow model grows.

import corners { Outline, Point, Tolerance, Vertex, soften }
import math { pi }
import random
import ./models/sides { Corner, corner_at, corners_of }
import ./samples { with_joints }
import ./textbook { turned }

test "a rounding that has its sides to itself is the circle that a slow model grows" (seed: u64) {
  for (outline, tolerance) in with_joints(seed, 1)[..3] {
    for vertex, found in corners_of(outline, tolerance) {
      if found is some(corner) and corner.is_plain {
        expect_grown_alike(outline, tolerance, vertex, corner)
      }
    }
  }
}

test "a rounding stops in a nearly parallel bar, or runs along it, as in a slow model" (seed: u64) {
  var rng = random.new(seed)
  (opening, kink) = (4e-4 * rng.float() - 1e-4, 0.02 * rng.float() - 0.01)
  bar = Outline.open([
    Vertex { x: 100.0, y: 20.0 + 80.0 * opening },
    Vertex { x: 20.0, y: 20.0, sweep: pi / 2.0 + kink },
    Vertex { x: 0.0, y: 0.0 },
    Vertex { x: 100.0, y: 0.0 },
  ])

  corner = corner_at(bar, 2, Tolerance(0.1)) else panic("it's a corner")
  expect_grown_alike(bar, Tolerance(0.1), 2, corner)
}

test "a rounding passes two joints that face each other, or stops, as in a slow model" (seed: u64) {
  var rng = random.new(seed)
  (opening, distance) = (0.05 + 0.13 * rng.float(), 49.5 + rng.float())
  joint = turned(Point { x: distance, y: 0.0 }, opening)
  end = joint + turned(Point { x: 50.0, y: 0.0 }, opening + 0.099 * rng.float())
  points = [(end.x, end.y), (joint.x, joint.y), (0.0, 0.0), (50.0, 0.0), (100.0, 4.5)]
  taper = Outline.open(points.map(((x, y)) => Vertex { x, y }))
  corner = corner_at(taper, 2, Tolerance(0.1)) else panic("it's a corner")
  expect_grown_alike(taper, Tolerance(0.1), 2, corner)
}

fn expect_grown_alike(outline: Outline, tolerance: Tolerance, vertex: Int, corner: Corner) {
  largest = min(corner.phases[corner.phases.size - 1].up_to, 100.0)
  for asked in [0.1 * largest, 0.4 * largest, 0.7 * largest, 0.99 * largest, 100.0] {
    var alone = outline.with_every_corner(:sharp)
    alone.vertices[vertex].cut = :round(asked)
    report = soften(alone, tolerance, true).reports.first_where(it => it.vertex == vertex)
      else panic("it's a corner")

    // The two ends of one cut may meet, which is for the sharing to settle.
    if corner.before.size == outline.vertices.size and report.limit?.reason == :too_short { break }
    expect report.received.is_near(min(asked, largest), 1e-6 * largest)
    if asked < largest {
      (before, after) = corner.usage(true, asked) else panic("it's less than the largest")
      expect report.used_before.is_near(before, 1e-6) and report.used_after.is_near(after, 1e-6)
    }
  }
}
