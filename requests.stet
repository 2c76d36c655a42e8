// What one corner asks for, and how much edge it uses at each size up to that.

import ./edges { Distance }
import ./growth { Flank, Growth, lag_of }
import ./outlines { Arm, Outline, is_valid, previous }
import ./roundings { Rounding }
import ./sides { Side }
import ./stretches { stretches_of }
import ./tolerances { Tolerance }
import ./wedges { Wedge }

// A vertex is untouched if it asks for nothing, or if its edges already meet smoothly.
pub type Shape = untouched | bevel | round(Rounding)

pub data Request { asked: Distance, priority: Int, shape: Shape }

pub fn Request.at(outline: Outline, index: Int, tolerance: Tolerance) -> Request {
  require 0 <= index < outline.vertices.size
  proved require is_valid(outline)

  claim result.asked == outline.vertices[index].cut.size()
  claim result.priority == outline.vertices[index].priority
  claim if result.shape is :bevel { outline.vertices[index].cut is :bevel(_) }
  claim if result.asked == 0.0 { result.shape is :untouched }
  claim result.shape is not :round(:grown(_))

  vertex = outline.vertices[index]
  Request {
    asked: vertex.cut.size(),
    priority: vertex.priority,
    shape: shape_at(outline, index, tolerance),
  }
}

fn shape_at(outline: Outline, index: Int, tolerance: Tolerance) -> Shape {
  require 0 <= index < outline.vertices.size
  proved require is_valid(outline)

  cut = outline.vertices[index].cut
  if cut.size() == 0.0 { return :untouched }
  before = outline.edge(previous(index, outline.vertices.size))
  wedge = Wedge.between(before, outline.edge(index), tolerance) else return :untouched
  if cut is :bevel(_) { :bevel } else { :round(:plain(wedge)) }
}

// Returns the request of the vertex where one of a ring of sides starts.
pub fn Request.starting(
  outline: Outline,
  sides: [Side],
  index: Int,
  tolerance: Tolerance,
) -> Request {
  require 0 <= index < sides.size, sides[index].start < outline.vertices.size
  proved require is_valid(outline), outline.edge_count() > 0

  claim result.asked == outline.vertices[sides[index].start].cut.size()
  claim result.priority == outline.vertices[sides[index].start].priority
  claim if result.shape is :bevel { outline.vertices[sides[index].start].cut is :bevel(_) }

  (before, after) = (sides[previous(index, sides.size)], sides[index])
  request = Request.at(outline, after.start, tolerance)
  if request.shape is not :round(_) or before.count == 1 and after.count == 1 { return request }
  (first, second) = (stretches_of(outline, before, :before), stretches_of(outline, after, :after))

  // A turn that's within float error of the tolerance may be smooth when it's measured this way.
  wedge = Wedge.between(first[0].whole, second[0].whole, tolerance)
    else return Request { ..request, shape: :untouched }
  growth = Growth(
    wedge,
    Flank { stretches: first, length: before.length },
    Flank { stretches: second, length: after.length },
    request.asked,
    lag_of(index, sides.size),
  )

  Request { ..request, shape: :round(:grown(Frozen.of(growth))) }
}

// Returns the most that the corner could receive if its edges were long enough.
pub fn Request.ceiling(self) -> F64 {
  if @shape is :round(rounding) and rounding.max_radius() < @asked {
    rounding.max_radius()
  } else {
    @asked
  }
}

// Returns how much of an edge the corner uses at a size that's no more than its ceiling.
pub inline fn Request.usage(self, arm: Arm, size: F64) -> F64 {
  if size == 0.0 { return 0.0 }
  match @shape {
    :untouched => 0.0
    :bevel => size
    :round(rounding) => rounding.setback(arm, size)
  }
}

// Says whether a rounding comes to a joint, or leaves one, between two sizes.
pub fn Request.passes_a_joint(self, from: F64, to: F64) -> Bool {
  @shape is :round(:grown(growth)) and growth.passes_a_joint(from, to)
}

// Says whether the next size up would jump a joint, and so need more of each side all at once.
pub fn Request.jumps_after(self, size: F64) -> Bool {
  @shape is :round(:grown(growth)) and growth.jumps_after(size)
}

// Returns the angle swept by the edge that replaces the corner, given its size and what it cut off.
pub fn Request.sweep(self, size: F64, used_before: F64, used_after: F64) -> F64 {
  if @shape is :round(rounding) { rounding.sweep(size, used_before, used_after) } else { 0.0 }
}
