# corners
Rounds or bevels the corners of an outline made of lines and arcs. When two corners want more of an
edge than there is, the higher priority is served first, and equals shrink in proportion. You get
the new outline, and a report of what each corner asked for and received.

Add it to your project with `stet add PATH/TO/THIS/FOLDER shapes/corners`, and then:

```stet
import shapes/corners { Outline, Vertex, soften, svg_path }

fn main() {
  tab = Outline.closed([
    Vertex { x: 0.0, y: 0.0, cut: :round(8.0) },
    Vertex { x: 10.0, y: 0.0, cut: :round(12.0) },
    Vertex { x: 10.0, y: 30.0, cut: :bevel(2.0) },
    Vertex { x: 0.0, y: 30.0 },
  ])

  softened = soften(tab)
  Console.print(svg_path(softened.outline))
  for report in softened.reports {
    limit = report.limit else continue
    Console.print("corner {report.vertex}: {report.received} of {report.asked}, edge {limit.edge}")
  }
}
```

The first two corners ask for 20 of an edge that's 10 long, so each gets half. After the path, it
prints:

    corner 0: 4 of 8, edge 0
    corner 1: 6 of 12, edge 0

With `priority: 1` on the first vertex, they'd get 8 and 2. For more, demo/main.stet prints a gallery
as SVG. Build it with `stet build demo/main.stet -o tmp/demo`, and run `tmp/demo > tmp/gallery.svg`.

## Describing an outline
`Outline.closed(vertices)` and `Outline.open(vertices)` make one. Edge i runs from vertex i to the
next, and a closed outline's last edge leads back to vertex 0, so don't repeat that point.

| Field of a Vertex | Meaning |
|-|-|
| `x`, `y` | Where it is. |
| `sweep` | The angle in radians that its edge turns through. It's 0 for a line (the default), and `pi` for a half circle that turns from the x axis toward the y axis. A DXF bulge `b` is `4.0 * b.atan()`. |
| `cut` | `:sharp` (the default), `:round(radius)` or `:bevel(size)`. A bevel starts `size` along each edge from the corner. |
| `priority` | A higher number is served first. The default is 0. |

`outline.with_every_corner(:round(2.0))` asks the same of every corner. `outline.edges()` lists the
edges, each with a `start`, an `end`, a `sweep`, `length()`, `center()`, `radius()`,
`point_at(distance)` and `direction_at(distance)`.

`soften` fails with a `Problem` that names the vertex if a coordinate or a size is NaN or beyond
1e60, a size is negative, an edge sweeps a full turn, the next vertex is less than 1e-60 away, or an
end of an open outline asks for a cut. Those two limits keep the arithmetic inside an F64.

## Reading a report
There's one for each corner, in order. The ends of an open outline aren't corners. Vertex and edge
numbers are those of the outline that you passed in.

| Field | Meaning |
|-|-|
| `vertex` | Which corner it is. |
| `asked`, `received` | The radius, or the bevel's size. |
| `used_before`, `used_after` | How much was cut from the edge that arrives, and from the one that leaves. |
| `limit` | None if it got all that it asked for. Otherwise the `edge` responsible, and a `reason`. |

The reason is `:too_short` if the edge has no more room. It's `:too_narrow` if no larger circle
touches both sides, because the edge curves back toward the other one or lies on top of it.

A cut never reaches past its own two edges, and nothing checks whether it crosses a distant part of
the outline. A million corners that all compete take about 12 seconds and 240 MB.

## What's proved
These hold for any input to `soften`, in the floats that you get, with no tolerance.
- There's exactly one report for each corner, and no corner receives more than it asked for.
- A report names an edge exactly when the corner got less, and it's one of that corner's two edges.
- What two neighbors are reported to use adds up to no more than `length()` of the edge between them.
- If an edge is too short for a corner, a neighbor there with a lower priority uses none of it, and
  the corner couldn't have had the next size up even with that edge to itself.
- An edge between equals is only called too short if the next size up wouldn't fit beside what the
  neighbor used, or beside the share that was set aside for it. That share's size is only tested.
- An outline is refused exactly when it has one of the problems above, and no call runs forever.

## What's only tested
- The geometry: how long an edge is, how much of it a radius uses, and the largest circle that fits.
  The proofs take those numbers as given. That they're never negative or NaN is checked on every
  call, and tests at the limits of the input have met no panic, but that isn't proved.
- That the new outline matches the reports, with each rounding tangent to both sides. Random
  outlines are checked against separately written geometry.
- That equals get the same fraction, and that room one corner can't use passes to its neighbor.
  Polygons are compared with a slow model, and outlines with arcs are checked against the rule.
- That a corner gets exactly what it would if no lower priority had asked for anything.
- The SVG path.
