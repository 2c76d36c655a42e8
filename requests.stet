// What one corner asks for, and how much edge it uses at each size up to that.

import ./edges { Distance }
import ./outlines { Outline, is_valid, previous }
import ./tolerances { Tolerance }
import ./wedges { Side, Wedge }

// A vertex is untouched if it asks for nothing, or if its edges already meet smoothly.
pub type Shape = untouched | bevel | round(Wedge)

pub data Request { asked: Distance, priority: Int, shape: Shape }

pub fn Request.at(outline: Outline, index: Int, tolerance: Tolerance) -> Request {
  require 0 <= index < outline.vertices.size
  proved require is_valid(outline)

  claim result.asked == outline.vertices[index].cut.size()
  claim result.priority == outline.vertices[index].priority
  claim if result.asked == 0.0 { result.shape is :untouched }

  vertex = outline.vertices[index]
  Request {
    asked: vertex.cut.size(),
    priority: vertex.priority,
    shape: shape_at(outline, index, tolerance),
  }
}

fn shape_at(outline: Outline, index: Int, tolerance: Tolerance) -> Shape {
  require 0 <= index < outline.vertices.size
  proved require is_valid(outline)

  cut = outline.vertices[index].cut
  if cut.size() == 0.0 { return :untouched }
  before = outline.edge(previous(index, outline.vertices.size))
  wedge = Wedge.between(before, outline.edge(index), tolerance) else return :untouched
  if cut is :bevel(_) { :bevel } else { :round(wedge) }
}

// Returns the most that the corner could receive if its edges were long enough.
pub fn Request.ceiling(self) -> F64 {
  if @shape is :round(wedge) and wedge.max_radius < @asked { wedge.max_radius } else { @asked }
}

// Returns how much of an edge the corner uses at a size that's no more than its ceiling.
pub fn Request.usage(self, side: Side, size: F64) -> F64 {
  if size == 0.0 { return 0.0 }
  match @shape {
    :untouched => 0.0
    :bevel => size
    :round(wedge) => wedge.setback(side, size)
  }
}

// Returns the angle swept by the edge that replaces the corner, given how much it cut off.
pub fn Request.sweep(self, used_before: F64, used_after: F64) -> F64 {
  if @shape is :round(wedge) { wedge.sweep(used_before, used_after) } else { 0.0 }
}
