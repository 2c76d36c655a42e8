// Divides an outline into its sides, and finds where a cut stops along one.

import ./edges { Distance }
import ./outlines { Arm, Outline, is_valid, previous }
import ./tolerances { Tolerance }
import ./wedges { Wedge }

// What's within this fraction of a cut's length from a joint counts as being at the joint.
const at_a_joint = 1e-9

// `count` edges in a row, from the vertex `start`, with only smooth joints between them.
pub data Side { start: Size, count: Size, length: Distance }

// Returns the sides as a ring, in which each one ends where the next starts. An open outline's ring
// is closed by a side with no edges. A closed outline with no real corner is one side from
// vertex 0.
pub fn sides_of(outline: Outline, tolerance: Tolerance) -> List<Side> {
  proved require is_valid(outline), outline.edge_count() > 0

  claim is_ring(outline, result)

  // Each side has all the edges up to the next one's start, and is as long as they are together.
  claim every index, side in result {
    end = if index + 1 < result.size {
      result[index + 1].start
    } else {
      result[0].start + outline.edge_count()
    }

    side.start + side.count == end
      and identical(side.length, length_of(outline, side.start, side.count))
  }

  starts = starts_of(outline, tolerance)
  last_end = starts[0] + outline.edge_count()
  List.filled_by(starts.size, index => {
    start = starts[index]
    count = (starts.get(index + 1) else last_end) - start
    Side { start, count, length: length_of(outline, start, count) }
  })
}

fn starts_of(outline: Outline, tolerance: Tolerance) -> List<Size> {
  proved require is_valid(outline), outline.edge_count() > 0

  claim result.size > 0 and (outline.is_closed or result[0] == 0)
  claim are_in_order(result, outline.vertices.size)

  var starts = List<Size>()
  for vertex in 0..outline.vertices.size {
    invariant are_in_order(starts, vertex)
    invariant if vertex > 0 and not outline.is_closed { starts.first() == 0 }

    if not is_smooth(outline, vertex, tolerance) { starts.push(vertex) }
  }

  if starts.is_empty() { [0] } else { starts }
}

pub fn is_smooth(outline: Outline, vertex: Int, tolerance: Tolerance) -> Bool {
  proved require is_valid(outline)

  if not outline.is_corner(vertex) { return false }
  before = outline.edge(previous(vertex, outline.vertices.size))
  Wedge.between(before, outline.edge(vertex), tolerance) is none
}

fn length_of(outline: Outline, start: Size, count: Size) -> Distance {
  proved require is_valid(outline), outline.edge_count() > 0

  var length: Distance = 0.0
  for step in 0..count {
    length += outline.edge((start + step) % outline.edge_count()).length()
  }

  length
}

// Returns the number of the edge that's `passed` edges from a corner. The side is on that corner's
// `arm`, so the edges of one that's before it are counted backward.
pub fn Side.edge(self, outline: Outline, arm: Arm, passed: Size) -> Size {
  require outline.edge_count() > 0

  claim result < outline.edge_count()

  step = if arm is :before { @count - 1 - passed } else { passed }
  (@start + step).floor_mod(outline.edge_count())
}

// Where a cut stops: after `passed` whole edges, and `distance` along the next. If that's at a
// joint, the distance is all of the edge that's nearer the corner.
pub data Stop { passed: Size, distance: F64, is_at_a_joint: Bool = false }

// Finds where a cut stops, if it uses this much of the side that's on its corner's `arm`.
pub fn Side.stop(self, outline: Outline, arm: Arm, used: F64) -> Stop {
  require outline.edge_count() > 0

  // A joint always has an edge beyond it.
  claim result.passed + (if result.is_at_a_joint { 1 } else { 0 }) < max(@count, 1)

  var passed: Size = 0, distance = used
  while passed + 1 < @count {
    length = outline.edge(@edge(outline, arm, passed)).length()
    beyond = distance - length

    // If an edge is so short that the cut is at both of its ends, the nearer end counts.
    if beyond.abs() <= at_a_joint * used
        and beyond <= outline.edge(@edge(outline, arm, passed + 1)).length() / 2.0 {
      return Stop { passed, distance: length, is_at_a_joint: true }
    }

    if beyond < 0.0 { break }
    (passed, distance) = (passed + 1, beyond)
  }

  Stop { passed, distance }
}

// The claims are written in terms of these definitions.

spec fn are_in_order(starts: [Size], limit: Int) -> Bool {
  every later, start in starts {
    start < limit and every earlier in 0..later { starts[earlier] < start }
  }
}

// The sides start at different vertices, in order, and the first has at least one edge.
pub spec fn is_ring(outline: Outline, sides: [Side]) -> Bool {
  sides.size > 0
    and sides[0].count > 0
    and (every side in sides { side.start < outline.vertices.size })
    and every later in 0..sides.size {
      every earlier in 0..later { sides[earlier].start < sides[later].start }
    }
}
