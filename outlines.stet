// An outline of lines and arcs, what's asked of its corners, and the checks on both.

import math { tau }
import ./edges { Edge, Point }

// The geometry squares the ratio of a size to an edge, which has to fit in an F64.
pub const max_magnitude = 1e60
pub const min_edge = 1e-60

// What to do to a corner. A rounding has a radius. A bevel's size is how far along each edge it
// starts from the corner.
pub type Cut = sharp | round(F64) | bevel(F64)

pub data Vertex {
  x: F64,
  y: F64,
  // The angle in radians that the edge to the next vertex turns through. It's 0 for a line, and
  // positive for an arc that turns from the x axis toward the y axis.
  sweep: F64 = 0.0,
  cut: Cut = :sharp,
  // A corner with a higher number is served first.
  priority: Int = 0,
}

// Edge i runs from vertex i to the next. A closed outline's last edge leads back to vertex 0.
pub data Outline { vertices: List<Vertex>, is_closed: Bool }

// Why an outline was refused, and the index of the vertex that's at fault.
pub data Problem { vertex: Int, fault: Fault }

pub table Fault  | message: Str {
  bad_point      | "its coordinates have to be between -1e60 and 1e60"
  bad_sweep      | "its edge has to sweep less than a full turn"
  bad_size       | "its radius or bevel size has to be between 0 and 1e60"
  repeated_point | "it's within 1e-60 of the next vertex, so its edge has no direction"
  not_a_corner   | "it's an end of the outline, so it has no corner to cut"
}

pub Problem is Shown {
  fn text(self) -> Text { "vertex {@vertex}: {@fault.message}" }
}

// Returns the radius or the bevel's size, which is 0 for a corner that's to stay sharp.
pub fn Cut.size(self) -> F64 {
  match self {
    :sharp => 0.0
    :round(size) | :bevel(size) => size
  }
}

pub fn Vertex.point(self) -> Point { Point { x: @x, y: @y } }

pub fn Outline.open(take vertices: List<Vertex>) -> Outline {
  Outline { vertices, is_closed: false }
}

pub fn Outline.closed(take vertices: List<Vertex>) -> Outline {
  Outline { vertices, is_closed: true }
}

// Returns a copy that asks for the same cut at every corner.
pub fn Outline.with_every_corner(self, cut: Cut) -> Outline {
  var outline = copy self
  for index in 0..@vertices.size {
    if @is_corner(index) { outline.vertices[index].cut = cut }
  }

  outline
}

// A corner is a vertex where two edges meet, so the ends of an open outline aren't corners.
pub fn Outline.is_corner(self, vertex: Int) -> Bool {
  if @is_closed { 0 <= vertex < @edge_count() } else { 0 < vertex < @edge_count() }
}

pub fn Outline.edge_count(self) -> Size {
  if @vertices.size < 2 { 0 } else if @is_closed { @vertices.size } else { @vertices.size - 1 }
}

pub fn Outline.edge(self, index: Int) -> Edge {
  require 0 <= index < @edge_count()

  start = @vertices[index]
  end = @vertices[next(index, @vertices.size)]
  Edge { start: start.point(), end: end.point(), sweep: start.sweep }
}

pub fn Outline.edges(self) -> List<Edge> { List.filled_by(@edge_count(), index => @edge(index)) }

// Fails at the first vertex that can't be worked with. Each test is written so that a NaN fails it.
pub fn check(outline: Outline) fails Problem {
  claim succeeds == is_valid(outline)

  for index, vertex in outline.vertices {
    if fault_of(outline, index, vertex) is some(fault) { fail Problem { vertex: index, fault } }
  }
}

fn fault_of(outline: Outline, index: Size, vertex: Vertex) -> Fault? {
  if not (vertex.x.abs() <= max_magnitude and vertex.y.abs() <= max_magnitude) { return :bad_point }
  if not (0.0 <= vertex.cut.size() <= max_magnitude) { return :bad_size }
  if vertex.cut.size() > 0.0 and not outline.is_corner(index) { return :not_a_corner }
  if index >= outline.edge_count() { return none }
  if not (vertex.sweep.abs() < tau) { return :bad_sweep }

  // Dropping one of the two would mean guessing whose request and priority to keep.
  if outline.edge(index).chord() < min_edge { :repeated_point } else { none }
}

pub spec fn is_valid(outline: Outline) -> Bool {
  every index, vertex in outline.vertices {
    -1e60 <= vertex.x <= 1e60
      and -1e60 <= vertex.y <= 1e60
      and 0.0 <= vertex.cut.size() <= 1e60
      and (vertex.cut.size() == 0.0 or outline.is_corner(index))
      and if index < outline.edge_count() {
        -tau < vertex.sweep < tau and not (outline.edge(index).chord() < 1e-60)
      }
  }
}

// Says which of a corner's two edges or sides is meant: the one that arrives, or the one that
// leaves.
pub type Arm = before | after

pub fn Arm.opposite(self) -> Arm {
  if self is :before { :after } else { :before }
}

// These step around a ring of `count` vertices or edges.
pub fn next(index: Int, count: Int) -> Int {
  require 0 <= index < count

  if index + 1 == count { 0 } else { index + 1 }
}

pub fn previous(index: Int, count: Int) -> Int {
  require 0 <= index < count

  if index == 0 { count - 1 } else { index - 1 }
}

// Returns the vertex at the far end of a corner's arm, in a ring of `count`.
pub fn neighbor_of(vertex: Size, arm: Arm, count: Size) -> Size {
  require vertex < count

  if arm is :before { previous(vertex, count) } else { next(vertex, count) }
}
