// Shorthand for writing an example's outline, and for reading its answer.

import corners {
  Cut, Limit, Outline, Point, Report, SmallestRadius, Softened, Tolerance, Vertex, soften,
}
import math { pi }

pub fn corners_at(points: [(F64, F64)]) -> List<Vertex> { points.map(((x, y)) => Vertex { x, y }) }

// An open outline, in which each vertex between the two ends asks for its radius.
pub fn stairs(points: [(F64, F64)], radii: [F64]) -> Outline {
  var vertices = corners_at(points)
  for index, radius in radii { vertices[index + 1].cut = :round(radius) }
  Outline.open(vertices)
}

// A right angle, whose second side runs from a line that's 2 long into a half circle of radius 20.
// That bends toward the first side if `bend` is 1, and away from it if it's -1.
pub fn hook(cut: Cut, bend: F64 = 1.0) -> Outline {
  Outline.open([
    Vertex { x: 0.0, y: 30.0 },
    Vertex { x: 0.0, y: 0.0, cut },
    Vertex { x: 2.0, y: 0.0, sweep: bend * pi },
    Vertex { x: 2.0, y: bend * 40.0 },
  ])
}

// Returns the report of the one corner that asks for anything, if cuts run past smooth joints.
pub fn only_cut(
  outline: Outline,
  tolerance: Tolerance = Tolerance(1e-4),
  smallest: F64 = 0.0,
) -> Report {
  reports = soften(outline, tolerance, true, SmallestRadius(smallest)).reports
  reports.first_where(it => it.asked > 0.0) else panic("one corner asks")
}

pub fn too_short(edge: Int) -> Limit { Limit { edge, reason: :too_short } }

pub fn too_narrow(edge: Int) -> Limit { Limit { edge, reason: :too_narrow } }

// Adding 0 turns -0 into 0.
pub fn rounded(number: F64, decimals: Int) -> F64 { number.round_to(decimals) + 0.0 }

pub fn received(softened: Softened, decimals: Int = 8) -> List<F64> {
  softened.reports.map(report => rounded(report.received, decimals))
}

// What a corner received, and what it used before and after.
pub fn sizes(report: Report, decimals: Int = 6) -> (F64, F64, F64) {
  (
    rounded(report.received, decimals),
    rounded(report.used_before, decimals),
    rounded(report.used_after, decimals),
  )
}

// Writes each vertex as "x,y", and then its edge's sweep in degrees if that's an arc.
pub fn sketch(outline: Outline) -> Text {
  outline.vertices
    .map(vertex => {
      point = "{rounded(vertex.x, 6)},{rounded(vertex.y, 6)}"
      if vertex.sweep == 0.0 { point } else { "{point}({rounded(vertex.sweep.to_degrees(), 3)})" }
    })
    .join(" ")
}

pub const precision = 1e-6

pub fn is_near(a: Point, b: Point) -> Bool { (a - b).length() <= precision }
