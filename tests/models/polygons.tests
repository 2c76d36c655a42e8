// A slow model of the sharing for polygons, where what a corner uses is in proportion to its size.

import corners { Outline, Tolerance }
import ../textbook { is_smooth }

// Returns how much of each of its edges a polygon's corner would use if it got all it asked for.
fn demand_of(outline: Outline, index: Int, tolerance: Tolerance) -> F64 {
  if is_smooth(outline, index, tolerance) { return 0.0 }
  (vertices, count) = (outline.vertices, outline.vertices.size)
  back = vertices[(index + count - 1) % count].point() - vertices[index].point()
  forward = vertices[(index + 1) % count].point() - vertices[index].point()
  match vertices[index].cut {
    :sharp => 0.0
    :bevel(size) => size
    :round(radius) => radius / (back.cross(forward).abs().atan2(back.dot(forward)) / 2.0).tan()
  }
}

// Returns the fraction of its request that each vertex gets. The corners of each priority in turn
// grow at the same rate. When an edge fills, its corners stop.
pub fn polygon_fractions(outline: Outline, tolerance: Tolerance) -> List<F64> {
  (vertices, count) = (outline.vertices, outline.vertices.size)
  demands = List.filled_by(count, index => demand_of(outline, index, tolerance))
  var fractions = demands.map(demand => if demand == 0.0 { 1.0 } else { 0.0 })
  for priority in [2, 1, 0] {
    var growing = List.filled_by(count, i => vertices[i].priority == priority and demands[i] > 0.0)
    while growing.has(true) {
      var level = 1.0, stopping = List.filled_by(count, index => index)
      for edge in 0..if outline.is_closed { count } else { count - 1 } {
        ends = [edge, (edge + 1) % count]
        var room = (vertices[ends[0]].point() - vertices[ends[1]].point()).length(), rate = 0.0
        for end in ends {
          if growing[end] { rate += demands[end] } else { room -= demands[end] * fractions[end] }
        }

        if rate > 0.0 and room / rate < level {
          level = room / rate
          stopping = [ends[0], ends[1]]
        }
      }

      for index in stopping {
        if growing[index] { fractions[index] = level }
        growing[index] = false
      }
    }
  }

  fractions
}
