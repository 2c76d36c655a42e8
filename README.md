# corners
This package rounds or bevels the corners of an outline made of lines and arcs. You say what each
corner asks for. When two corners want more of an edge than there is, the higher priority is served
first, and corners of equal priority shrink in proportion. You get the new outline, and a report of
what each corner asked for and received.

The first four sections are all that most users need. After them come the [options](#options),
[what's proved and what's only tested](#whats-proved-and-whats-only-tested), and the
[fine points](#fine-points-of-the-options) of the options.

## A first example
Add the package to your project with `stet add PATH/TO/THIS/FOLDER shapes/corners`, which takes about
a minute. If you have no project yet, `stet new DIR tool empty` makes one. Then put this in
src/main.stet, and run it with `stet run src/main.stet`.

```stet
import shapes/corners { Outline, Vertex, soften, svg_path }

fn main() {
  tab = Outline.closed([
    Vertex { x: 0.0, y: 0.0, cut: :round(8.0) },
    Vertex { x: 10.0, y: 0.0, cut: :round(12.0) },
    Vertex { x: 10.0, y: 30.0, cut: :bevel(2.0) },
    Vertex { x: 0.0, y: 30.0 },
  ])

  softened = soften(tab)
  Console.print(svg_path(softened.outline))
  for report in softened.reports {
    limit = report.limit else continue
    Console.print("corner {report.vertex}: {report.received} of {report.asked}, edge {limit.edge}")
  }
}
```

The first two corners ask for 20 of an edge that's 10 long, so each gets half of its request. The
program prints the new outline as an SVG path, and then:

    corner 0: 4 of 8, edge 0
    corner 1: 6 of 12, edge 0

With `priority: 1` on the first vertex, they'd get 8 and 2. To see a gallery of other shapes, run
`stet build demo/main.stet -o tmp/demo` in this folder, and then `tmp/demo > tmp/gallery.svg`.

## Describing an outline
`Outline.closed(vertices)` and `Outline.open(vertices)` make one. Edge i runs from vertex i to the
next, and a closed outline's last edge leads back to vertex 0, so don't repeat that point.

| Field of a Vertex | Meaning |
|-|-|
| `x`, `y` | Where it is. |
| `sweep` | The angle in radians that its edge turns through. It's 0 for a line (the default), and `pi` for a half circle that turns from the x axis toward the y axis. A DXF bulge `b` is `4.0 * b.atan()`. |
| `cut` | `:sharp` (the default), `:round(radius)` or `:bevel(size)`. A bevel starts `size` along each edge from the corner. |
| `priority` | A higher number is served first. The default is 0. |

`outline.with_every_corner(:round(2.0))` asks the same of every corner. `outline.edges()` lists the
edges, each with a `start`, an `end`, a `sweep`, `length()`, `center()`, `radius()`,
`point_at(distance)` and `direction_at(distance)`.

`soften` fails with a `Problem` that names the vertex if:
- a coordinate or a size is NaN or beyond 1e60, or a size is negative
- an edge's sweep isn't less than a full turn
- the next vertex is less than 1e-60 away
- a lone vertex, or an end of an open outline, asks for a cut

## Reading a report
There's one report for each corner, in order. The ends of an open outline aren't corners. Vertex and
edge numbers are those of the outline that you passed in.

| Field | Meaning |
|-|-|
| `vertex` | Which corner it is. |
| `asked`, `received` | The radius, or the bevel's size. |
| `used_before`, `used_after` | How much was cut from the edge that arrives, and from the one that leaves. |
| `limit` | None if it got all that it asked for. Otherwise the `edge` responsible, and a `reason`. |

The reason is `:too_short` if the edge has no more room. It's `:too_narrow` if no larger circle fits
in the corner, because one edge curves back to meet the other or lies on top of it. The edge named
is then the one that curves inward more.

## Limits
- **A cut may cross a distant part of the outline,** and nothing checks for that. A radius of 5 on the
  outside of an L that's 1 thick is granted in full, though the new outline crosses itself.
- **A slit with no width may come from a file as a needle,** and a rounding then runs along it and
  cuts it away. A smallest radius prevents that.
- **A joint that only just misses being smooth is a corner like any other.** A large radius there can
  take a whole edge from a real corner. It can also call an arc `:too_short` while much of it is free,
  because the next float up would need more than there is. A larger tolerance makes it smooth.
- **Time grows about in step with the edges.** A million corners that all compete take about 12
  seconds and 250 MB.

The options have limits of their own, which are given with their fine points.

## Options
`soften` has three options. Each applies to the whole outline, and they work in any combination.
Import `Tolerance` and `SmallestRadius` to use them.

```stet
coarse = soften(outline, Tolerance(0.01))
flowing = soften(outline, past_smooth_joints: true)
machinable = soften(outline, smallest_radius: SmallestRadius(3.0))
```

**The tolerance says which joints are smooth.** A joint is smooth if its direction changes by no more
than the tolerance, either way. It gets no cut, whatever it asks for, so it takes no room from a real
corner. Its report says that it received all that it asked for, and used no edge. The default is 1e-4
radians, which suits a file with six decimals. Fewer decimals or very short edges need a larger one.
`Tolerance(radians)` accepts from 1e-9 to 0.1, both included, and otherwise fails with a
`BadTolerance`.

**`past_smooth_joints` lets a cut run past smooth joints.** By default a cut stays on its own two
edges, so a spare point 1 from a right angle holds its radius to 1. With this option, it stays on its
own two *sides*. A side is a run of lines and arcs with only smooth joints between them. Every rule
about an edge's length or room, including priority and proportion, then applies to the side.

**A smallest radius leaves a corner sharp if its rounding would be reduced to less.** Use it if a
corner beside a short edge might shrink to a radius that no cutter can make. Such a corner receives 0
and uses nothing, and its report names the edge that held it back, and the reason. The default is 0.
`SmallestRadius(radius)` accepts from 0 to 1e60, and otherwise fails with a `BadSmallestRadius`.

## What's proved and what's only tested
With any options, it's proved that each corner has one report, that none gets more than it asked for,
and that two neighbors never use more than lies between them. Why a corner got less is only proved
without `past_smooth_joints` or a smallest radius. The geometry is only tested, so nothing proves that
a rounding is the right circle.

What's proved holds for any outline and any tolerance, in the floats that you get, with no allowance
for float error unless one is given. In the table, an "equal" is a neighbor of the same priority, and
"the next size up" is the next float. The last column is with or without a smallest radius. There,
read "side" for "edge", and see the fine points for exceptions to the rules that are only tested.

| Rule | By default | With a smallest radius | With `past_smooth_joints` |
|-|-|-|-|
| **The call** | | | |
| An outline is refused exactly when it has one of the problems above. A tolerance or a smallest radius is refused exactly when it's out of range. | proved | proved | proved |
| No call runs forever or panics, apart from the check on `sin` and `cos` that's described below. | proved | proved | proved |
| **The reports** | | | |
| Each corner has exactly one, and receives no more than it asked for. It names an edge exactly when it got less. | proved | proved | proved |
| What two neighbors use adds up to no more than the length of the edge between them, even if they're the same corner. | proved | proved | proved |
| A rounding gets at least its request or the smallest radius, less one part in a million, or else receives 0 and uses nothing. | proved | proved | proved |
| The edge named is one of the corner's own two. | proved | proved | tested |
| A bevel uses exactly its size, and a rounding uses what the geometry gives for its radius. A smooth joint uses nothing, and is never reduced. | proved | proved | tested |
| **Why a corner got less** (with a smallest radius, if it wasn't left sharp) | | | |
| Only a rounding is `:too_narrow`, and then it got exactly the largest circle that the geometry allows. No rounding is larger. The edge named is an arc, unless the outline doubles back there. | proved | tested | tested |
| If an edge's far end asks for nothing or has a lower priority, the edge is only `:too_short` if the next size up needs more than all of it. That lower priority then uses none of it. | proved | tested | tested |
| Beside a higher priority, an edge is only `:too_short` if the next size up doesn't fit in what's left, or at most a billionth is left, or it was too short for that neighbor as well. | proved | tested | tested |
| Beside an equal, an edge is only `:too_short` if the two couldn't both have a larger fraction of their requests, or if the equal took no more than its share and the next size up doesn't fit beside it. | proved | tested | tested |
| If two bevels of equal priority ask for a and b, and their edge is too short for the first, its next size up is at least a / (a + b) of the edge, to within one part in 1e12. | proved | tested | tested |
| **The new outline** | | | |
| It's closed exactly when the original is, and an open one keeps both of its ends. | proved | proved | proved |
| Each vertex is sharp. No line or arc is under 1e-60 from end to end, unless an open outline has only its two ends left. | proved | proved | proved |
| If the original has edges, each vertex is on one of them, at the distance from one end that the reports give. | proved | proved | tested |

### Where the proofs stop
- With `past_smooth_joints` or a smallest radius, the proofs alone would let any corner be reduced or
  left sharp, whatever its priority and however much room it had.
- They take the geometry's numbers as given: an edge's length and the points along it, whether a
  joint is smooth, how much edge a radius uses, and the largest circle. It's proved that a length is
  positive and finite, and that no largest radius or amount used is negative or NaN.
- It's proved that the sides cover the outline once, in order. It's only tested that they end at just
  the real corners, and that each is as long as its edges together.
- A size whose use of an edge came out negative or NaN would count as one that doesn't fit. It's only
  tested that this never happens.
- Float error is only followed for everyday numbers. That "the same fraction" is right to
  about one part in 1e14 is proved for requests from 1e-9 to 1e9, and the rule for two bevels needs
  the edge in that range too. That two amounts "fit" whenever they leave one part in 1e15 to spare
  is proved for edges from 1e-20 to 1e59.

### What's checked at run time
The prover can't see inside std's `sin` and `cos`, so their results are checked on every call. Up to
a full turn they have to be from -1 to 1, and under half a turn sin(x) / x has to be from
1e-17 to 1. No input can fail that unless std is wrong. It's the one call of `panic` that `stet add`
tells you about, and the three loops that it mentions are proved to end.

### What else is only tested
- Each rounding has its radius, and is tangent to both sides. No vertex of the new outline is missing
  or out of order, and each edge has the right sweep.
- The smooth joints are exactly those within the tolerance, and what one asks for makes no difference
  to any other corner.
- Room that one corner can't use passes to its equal. The proofs alone would let a corner stop at its
  share, and blame an edge that its equal left empty.
- A corner gets exactly what it would if no lower priority had asked for anything.
- The right one of two arcs is named as `:too_narrow`, a `Problem` names the right vertex and fault,
  and the SVG path draws the outline.
- `past_smooth_joints` changes nothing if there's no smooth joint, and a smallest radius changes
  nothing if every rounding reaches it.
- Time grows as this page says, and the fine points below hold. Only those that are also in the table
  are proved.

## Fine points of the options
### The tolerance
It has no bearing on what counts as a cusp, where the outline turns right around. A turn is measured
in floats, so one that's within float error of the tolerance may fall on either side.

### Cutting past smooth joints
- **A side** ends at any vertex that isn't smooth, even one that asks for nothing. A closed outline
  with one real corner has one side, which both ends of that cut share.
- **A bevel** starts its size from the corner, measured along each side.
- **A rounding** is the circle that you get by growing one out of the corner, touching both sides.
  It's `:too_narrow` where they stop opening, or at an arc that bends inward at least as tightly as
  it does. It stops there even if there's more room beyond.
- **Sides that become nearly parallel** have stopped opening, so that a file's last decimal doesn't
  send a rounding along a whole bar. If they've been opening by more than 1e-4 radians, they stop at a
  joint that leaves them within 1e-4 of parallel, whatever the tolerance. A spare point isn't such a
  joint, and a needle that has never opened by that much doesn't stop.
- **A joint that turns a little, away from the circle,** leaves no tangent circle for some radii. The
  rounding keeps its radius and ends at that joint, off tangent by no more than the tolerance.
- **One that turns toward the circle** leaves two for some radii. The rounding is always the one
  that's nearest the corner, so it stays on an edge until it touches that edge's far end. The next
  radius up then jumps some way past the joint. If there's no room for that, the side is `:too_short`
  though some of it is free, and the neighbor may have the rest, even if its priority is lower.
- **The reports** are for the same vertices, with the same numbers. What a corner used is measured
  along its sides. A smooth joint's report is unchanged, even if a cut removes that joint.
- **The edge named** for a side that's too short is the one on which the cut stops, or at a joint
  the one nearer the corner. For `:too_narrow` it's the tight arc that was reached, or else whichever
  of the edges that the circle touches curves inward more. That may be a line.
- **The new outline** loses the joints that are inside a cut, and keeps the rest. If a cut removes
  vertex 0 of a closed outline, the result starts where that cut starts.
- **A spare point** on a line or an arc makes no difference, apart from float error, provided that
  it's smooth. One that's very near another vertex may not be, since its error turns the short edge.

This option has these limits:
- A file's last decimal can decide whether an arc is as tight as a rounding, and so whether it's cut
  away.
- A flattened crescent's tip may be too narrow, though its true arcs aren't.
- A million corners that all compete take about 330 MB. Cuts that pass a million joints take about a
  second, and about 600 MB if every one of those turns.

### A smallest radius
- **Falling short by at most one part in a million** counts as reaching it, since exact fits from
  files do that. That may not cover a file's error on a very small feature, so give a slightly lower
  smallest radius there.
- **A rounding that asks for less** stays sharp unless it fits, to within one part in a million of
  what it asked for. If it falls short by that little, it receives what there's room for, and is
  reported as reduced.
- **Bevels and smooth joints** are exempt, so a bevel may still shrink to any size.
- **The room that it leaves** goes to its neighbors, as if it had asked for nothing. If radii of 8 and
  12 share an edge of 10, they get 4 and 6, but with a smallest radius of 5 they get 0 and 10.
- **If two equals would both be too small** on the edge between them, the one that asked for less stays
  sharp, and the other tries again with the whole edge. If they asked for the same, both stay sharp,
  so give one a priority if you want it rounded. One that would be too small even on its own gives way
  first, whatever it asked for. These rules hold on any side, including a flattened arc.
- **One that fits after all** is rounded, as when the neighbor that crowded it stays sharp too. None
  ends up sharp if, with the other sharp ones asking for nothing, its fair share would be enough, at no
  cost to a corner of its priority or higher. If two can't both have that, the rules above choose. The
  exception is two equals that asked for the same, as above, which may both stay sharp.

This option has these limits:
- A sharp rounding stays sharp if its fair share would cost an equal, even where the free room alone
  would be enough. It names the edge that held it back when it was left sharp, even if that ends up
  unused. For example, take the open outline (-30, 9), (0, 9), (0, 0), (5, 0), (5, -5.8), (40, -5.8),
  with a smallest radius of 3. If its corners ask for radii of 5, 10, 12 and 12, they receive 5, 0, 0
  and 0. Vertex 2 stays sharp though 4 of edge 1 is free, and names edge 2 though nobody uses it.
- Corners that compete take two or three times as long, and a million take up to 150 MB more.
- A long chain of corners whose fractions of their requests are within a billionth of each other can
  take quadratic time.

## Working on the package
Start at `soften` in corners.stet, whose claims are the promises above. It hands the work to
along_edges.stet or along_sides.stet. The geometry starts in wedges.stet and growth.stet, the sharing
in sharing.stet, and the smallest radius in dropouts.stet. NOTES.md has the rules to keep.

Run `stet prove` and `stet test --scripts` after any edit to the code, a claim or a proof. The six
scripts in test/ take about a minute each at most. Four of them soften large outlines, and
test/install.sh adds the package to a new project and runs the first example above.
test/quick_proofs.sh checks that no claim needs a long search, which `stet prove` would pass, but
which would make `stet add` slow or fail.

The tests check random outlines, at tolerances from 1e-9 to 0.1, against the separately written
geometry in tests/textbook.tests and the slow models in tests/models.
- **The models of polygons and arcs** leave out cusps and nearly smooth joints, which are checked
  against the rules. The geometry is also tested on small shapes up to 1e8 from the origin, and on
  joints and cusps from files with six decimals.
- **The model of sides** grows each circle along lines, arcs and flattened curves, whose joints are
  exact, are saved with six decimals, or turn by up to 0.1. It leaves out cusps, and only shares out
  sides whose joints are exact. Bent tapers that keep opening have to be rounded right to the end.
- **The model of dropouts** shares the whole outline again each time that it leaves a rounding sharp
  or brings one back. Each sharp rounding is also tried again, to see that it couldn't have had enough.
- **At the limits of the input,** outlines are tested for the exact rules and for finite results, and
  polygons for blaming only full edges, but none for their geometry.
