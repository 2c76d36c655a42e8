// Random outlines for the other tests in this folder.

import corners { Cut, Outline, Point, Vertex }
import math { pi }
import random { Rng }

pub type Kind = polygon | curved | on_a_grid

// The outlines may cross themselves. Those on a grid are full of ties, cusps, smooth joints and
// edges that double back.
pub fn sample(edit rng: Rng, kind: Kind) -> Outline {
  (count, is_closed) = (2 + rng.below(7), rng.below(3) > 0)
  var outline = Outline { vertices: [], is_closed }
  while outline.vertices.size < count {
    vertex = random_vertex(edit rng, kind)
    if not outline.vertices.any(other => other.point() == vertex.point()) {
      outline.vertices.push(vertex)
    }
  }

  for index in 0..count {
    if outline.is_corner(index) { outline.vertices[index].cut = random_cut(edit rng, kind) }
  }

  outline
}

fn random_vertex(edit rng: Rng, kind: Kind) -> Vertex {
  priority = rng.below(4) / 3 + rng.below(4) / 3
  if kind is :on_a_grid {
    sweep = if rng.below(2) == 0 { 0.0 } else { F64(rng.below(7) - 3) * pi / 2.0 }
    return Vertex { x: F64(rng.below(3) * 4), y: F64(rng.below(3) * 4), sweep, priority }
  }

  sweep = if kind is :polygon or rng.below(3) == 0 { 0.0 } else { rng.float() * 10.0 - 5.0 }
  Vertex { x: rng.float() * 10.0, y: rng.float() * 10.0, sweep, priority }
}

fn random_cut(edit rng: Rng, kind: Kind) -> Cut {
  size = if kind is :on_a_grid { F64(1 << rng.below(4)) } else { (rng.float() * 6.0 - 2.0).exp() }
  match rng.below(6) {
    0 => :sharp
    1 => :bevel(size)
    else => :round(size)
  }
}

// Returns the same shape and the same requests, drawn at another scale.
pub fn scaled(outline: Outline, scale: F64) -> Outline {
  vertices = outline.vertices.map(vertex => {
    cut: Cut = match vertex.cut {
      :sharp => :sharp
      :round(radius) => :round(radius * scale)
      :bevel(size) => :bevel(size * scale)
    }

    Vertex { ..vertex, x: vertex.x * scale, y: vertex.y * scale, cut }
  })

  Outline { vertices, is_closed: outline.is_closed }
}

// Returns the same shape somewhere else, as nearly as floats allow.
pub fn moved(outline: Outline, by: Point) -> Outline {
  vertices =
    outline.vertices.map(vertex => { Vertex { ..vertex, x: vertex.x + by.x, y: vertex.y + by.y } })

  Outline { vertices, is_closed: outline.is_closed }
}
