// Random outlines for the other tests in this folder.

import corners { Cut, Outline, Point, Tolerance, Vertex }
import math { pi }
import random { Rng }
import ./textbook { turned }

// At this tolerance, a joint that only just misses being smooth is a corner.
pub const finest = Tolerance(1e-9)

const usual = Tolerance(1e-4)
const coarsest = Tolerance(0.1)

// Returns the finest tolerance, where the geometry is hardest, and one other.
pub fn some_tolerances(edit rng: Rng) -> List<Tolerance> {
  between = Tolerance((10.0).pow(-1.5 - 7.0 * rng.float())) catch _ { panic("it's in range") }
  [finest, rng.choice([usual, coarsest, between]) else never]
}

pub type Kind = polygon | curved | on_a_grid | from_a_file

// The outlines may cross themselves. Those on a grid are full of ties, cusps, smooth joints and
// edges that double back. Those from a file have joints that only just miss being smooth.
pub fn sample(edit rng: Rng, kind: Kind) -> Outline {
  (count, is_closed) = (2 + rng.below(7), rng.below(3) > 0)
  vertices = if kind is :from_a_file {
    drafted(edit rng, count)
  } else {
    scattered(edit rng, kind, count)
  }

  // A closed outline that repeats its first point would be refused.
  is_back = vertices[0].point() == vertices[count - 1].point()
  var outline = Outline { vertices, is_closed: is_closed and not is_back }
  for index in 0..count {
    if outline.is_corner(index) { outline.vertices[index].cut = random_cut(edit rng, kind) }
  }

  outline
}

// Returns ten outlines of each of these kinds, and each one at more than one tolerance.
pub fn assorted(seed: u64, kinds: [Kind]) -> List<(Outline, Tolerance)> {
  var rng = random.new(seed), found = List<(Outline, Tolerance)>()
  for kind in kinds {
    for _ in 0..10 {
      outline = sample(edit rng, kind)
      for tolerance in some_tolerances(edit rng) { found.push((outline, tolerance)) }
    }
  }

  found
}

fn scattered(edit rng: Rng, kind: Kind, count: Int) -> List<Vertex> {
  var vertices = List<Vertex>()
  while vertices.size < count {
    vertex = random_vertex(edit rng, kind)
    if not vertices.any(other => other.point() == vertex.point()) { vertices.push(vertex) }
  }

  vertices
}

// Draws lines and arcs that mostly run smoothly into each other, or turn right around, and saves
// them. With only a few radii, two arcs are often parts of one circle.
fn drafted(edit rng: Rng, count: Int) -> List<Vertex> {
  var vertices = List<Vertex>(), at = Point { x: 5.0, y: 5.0 }, heading = rng.float() * 2.0 * pi
  for _ in 0..count {
    radius = F64(1 + rng.below(3))
    sweep = F64(rng.below(3) - 1) * (0.2 + rng.float() * 3.5)
    chord = if sweep == 0.0 { radius } else { 2.0 * radius * (sweep / 2.0).sin().abs() }
    vertices.push(saved(Vertex { x: at.x, y: at.y, sweep, priority: random_priority(edit rng) }))
    at += Point { x: (heading + sweep / 2.0).cos(), y: (heading + sweep / 2.0).sin() } * chord
    heading += sweep + match rng.below(8) {
      0 => pi
      1 => rng.float() * 2.0 * pi
      else => 0.0
    }
  }

  vertices
}

// Keeps six decimals of each coordinate and of the bulge, as a DXF file might.
pub fn saved(vertex: Vertex) -> Vertex {
  bulge = (vertex.sweep / 4.0).tan().round_to(6)
  Vertex { ..vertex, x: vertex.x.round_to(6), y: vertex.y.round_to(6), sweep: 4.0 * bulge.atan() }
}

// Returns an outline whose sides have several lines and arcs, some of them flattened into short
// lines. Its joints turn by up to `kink`, either way, and a few of its corners are cusps.
pub fn flowing(edit rng: Rng, kink: F64) -> Outline {
  var vertices = List<Vertex>(), at = Point { x: 5.0, y: 5.0 }, heading = rng.float() * 2.0 * pi
  for _ in 0..4 + rng.below(8) {
    is_flattened = kink > 0.0 and rng.below(4) == 0
    (length, bend) = (0.2 + rng.float() * 3.0, F64(rng.below(3) - 1) * (0.1 + rng.float() * 1.5))
    (parts, turn) = (if is_flattened { 6 } else { 1 }, kink * (rng.float() * 2.0 - 1.0))
    for _ in 0..parts {
      sweep = if is_flattened { 0.0 } else { bend }
      vertices.push(Vertex { x: at.x, y: at.y, sweep, priority: random_priority(edit rng) })
      ahead = Point { x: (heading + sweep / 2.0).cos(), y: (heading + sweep / 2.0).sin() }
      at += ahead * (length / F64(parts))
      heading += sweep + turn
    }

    heading += match rng.below(20) {
      0 => pi - turn
      1..=5 => rng.float() * 2.0 * pi
      else => 0.0
    }
  }

  var outline = Outline { vertices, is_closed: rng.below(2) == 0 }
  for index in 0..vertices.size {
    if outline.is_corner(index) { outline.vertices[index].cut = random_cut(edit rng, :curved) }
  }

  outline
}

// Returns an open outline of lines and quarter circles with whole-number sizes, which may be
// tilted. It's full of ties, such as parallel sides, and arcs that are exactly as tight as a
// rounding.
fn machined(edit rng: Rng) -> Outline {
  tilt = if rng.below(2) == 0 { 0.0 } else { rng.float() }
  var vertices = List<Vertex>(), at = Point { x: 0.0, y: 0.0 }, ahead = Point { x: 1.0, y: 0.0 }
  for _ in 0..5 + rng.below(8) {
    (size, way) = (F64(1 + rng.below(3)), F64(rng.below(3) - 1))
    Point { x, y } = turned(at, tilt)
    (cut, priority) = (random_cut(edit rng, :on_a_grid), random_priority(edit rng))
    vertices.push(Vertex { x, y, sweep: way * pi / 2.0, cut, priority })
    left = Point { x: -ahead.y, y: ahead.x }
    at += (ahead + left * way) * size
    if way != 0.0 { ahead = left * way }
    for _ in 0..max(rng.below(10) - 6, 0) { ahead = Point { x: -ahead.y, y: ahead.x } }
  }

  (vertices[0].cut, vertices[vertices.size - 1].cut) = (:sharp, :sharp)
  Outline.open(vertices)
}

// Returns an open outline of corners that are close together, and all ask for a radius of 5. Each
// side is a curve that's flattened into at most `parts` lines, whose joints turn by less than 0.1.
pub fn scalloped(edit rng: Rng, corners: Int, parts: Int) -> Outline {
  var vertices = List<Vertex>(), at = Point { x: 0.0, y: 0.0 }, heading = 0.0
  for side in 0..=corners {
    (count, length) = (1 + rng.below(parts), 2.0 + 7.0 * rng.float())
    turn = 0.099 * (2.0 * rng.float() - 1.0)
    for part in 0..count {
      cut: Cut = if side > 0 and part == 0 { :round(5.0) } else { :sharp }
      vertices.push(Vertex { x: at.x, y: at.y, cut })
      at += turned(Point { x: length / F64(count) * (0.05 + 1.9 * rng.float()), y: 0.0 }, heading)
      heading += turn
    }

    heading += (pi / 2.0).copysign(if rng.below(4) == 0 { -turn } else { turn })
  }

  vertices.push(Vertex { x: at.x, y: at.y })
  Outline.open(vertices)
}

// Returns outlines of every kind that has smooth joints, each with a tolerance that suits it.
pub fn with_joints(seed: u64, rounds: Int) -> List<(Outline, Tolerance)> {
  var rng = random.new(seed), found = List<(Outline, Tolerance)>()
  for _ in 0..rounds {
    exact = flowing(edit rng, 0.0)
    found.push((exact, rng.choice([finest, usual, coarsest]) else never))
    found.push((Outline { ..exact, vertices: exact.vertices.map(it => saved(it)) }, usual))
    found.push((flowing(edit rng, rng.choice([1e-3, 0.099]) else never), coarsest))
    found.push((machined(edit rng), usual))
    for kind in [Kind.on_a_grid, :from_a_file] { found.push((sample(edit rng, kind), usual)) }
  }

  found
}

fn random_priority(edit rng: Rng) -> Int { rng.below(4) / 3 + rng.below(4) / 3 }

fn random_vertex(edit rng: Rng, kind: Kind) -> Vertex {
  priority = random_priority(edit rng)
  if kind is :on_a_grid {
    sweep = if rng.below(2) == 0 { 0.0 } else { F64(rng.below(7) - 3) * pi / 2.0 }
    return Vertex { x: F64(rng.below(3) * 4), y: F64(rng.below(3) * 4), sweep, priority }
  }

  sweep = if kind is :polygon or rng.below(3) == 0 { 0.0 } else { rng.float() * 10.0 - 5.0 }
  Vertex { x: rng.float() * 10.0, y: rng.float() * 10.0, sweep, priority }
}

fn random_cut(edit rng: Rng, kind: Kind) -> Cut {
  is_whole = kind is :on_a_grid or kind is :from_a_file and rng.below(2) == 0
  size = if is_whole { F64(1 << rng.below(4)) } else { (rng.float() * 6.0 - 2.0).exp() }
  match rng.below(6) {
    0 => :sharp
    1 => :bevel(size)
    else => :round(size)
  }
}

// Returns the same shape and the same requests, drawn at another scale.
pub fn scaled(outline: Outline, scale: F64) -> Outline {
  vertices = outline.vertices.map(vertex => {
    cut: Cut = match vertex.cut {
      :sharp => :sharp
      :round(radius) => :round(radius * scale)
      :bevel(size) => :bevel(size * scale)
    }

    Vertex { ..vertex, x: vertex.x * scale, y: vertex.y * scale, cut }
  })

  Outline { vertices, is_closed: outline.is_closed }
}

// Returns the same shape somewhere else, as nearly as floats allow.
pub fn moved(outline: Outline, by: Point) -> Outline {
  vertices =
    outline.vertices.map(vertex => { Vertex { ..vertex, x: vertex.x + by.x, y: vertex.y + by.y } })

  Outline { vertices, is_closed: outline.is_closed }
}

// Returns the same shape, traveled the other way.
pub fn backward(outline: Outline) -> Outline {
  count = outline.vertices.size
  vertices = List.filled_by(count, index => {
    sweep = -outline.vertices[(2 * count - 2 - index) % count].sweep
    Vertex { ..outline.vertices[count - 1 - index], sweep }
  })

  Outline { vertices, is_closed: outline.is_closed }
}
