# corners
Rounds or bevels the corners of an outline made of lines and arcs. When two corners want more of an
edge than there is, the higher priority is served first, and equals shrink in proportion. You get
the new outline, and a report of what each corner asked for and received.

Add it to your project with `stet add PATH/TO/THIS/FOLDER shapes/corners`, and then:

```stet
import shapes/corners { Outline, Vertex, soften, svg_path }

fn main() {
  tab = Outline.closed([
    Vertex { x: 0.0, y: 0.0, cut: :round(8.0) },
    Vertex { x: 10.0, y: 0.0, cut: :round(12.0) },
    Vertex { x: 10.0, y: 30.0, cut: :bevel(2.0) },
    Vertex { x: 0.0, y: 30.0 },
  ])

  softened = soften(tab)
  Console.print(svg_path(softened.outline))
  for report in softened.reports {
    limit = report.limit else continue
    Console.print("corner {report.vertex}: {report.received} of {report.asked}, edge {limit.edge}")
  }
}
```

The first two corners ask for 20 of an edge that's 10 long, so each gets half. After the path, it
prints:

    corner 0: 4 of 8, edge 0
    corner 1: 6 of 12, edge 0

With `priority: 1` on the first vertex, they'd get 8 and 2. For more, demo/main.stet prints a gallery
as SVG. Build it with `stet build demo/main.stet -o tmp/demo`, and run `tmp/demo > tmp/gallery.svg`.

## Describing an outline
`Outline.closed(vertices)` and `Outline.open(vertices)` make one. Edge i runs from vertex i to the
next, and a closed outline's last edge leads back to vertex 0, so don't repeat that point.

| Field of a Vertex | Meaning |
|-|-|
| `x`, `y` | Where it is. |
| `sweep` | The angle in radians that its edge turns through. It's 0 for a line (the default), and `pi` for a half circle that turns from the x axis toward the y axis. A DXF bulge `b` is `4.0 * b.atan()`. |
| `cut` | `:sharp` (the default), `:round(radius)` or `:bevel(size)`. A bevel starts `size` along each edge from the corner. |
| `priority` | A higher number is served first. The default is 0. |

`outline.with_every_corner(:round(2.0))` asks the same of every corner. `outline.edges()` lists the
edges, each with a `start`, an `end`, a `sweep`, `length()`, `center()`, `radius()`,
`point_at(distance)` and `direction_at(distance)`.

`soften` fails with a `Problem` that names the vertex if a coordinate or a size is NaN or beyond
1e60, a size is negative, an edge's sweep isn't less than a full turn, the next vertex is less than
1e-60 away, or a lone vertex or an end of an open outline asks for a cut. Those two limits keep the
arithmetic inside an F64.

## Smooth joints
A joint is smooth if its direction changes by no more than a tolerance, either way. It gets no cut,
whatever it asks for, so it takes no room from a real corner. Its report says that it received all
that it asked for, and used no edge.

The tolerance is 1e-4 radians, which suits a file with six decimals. Fewer decimals or very short
edges need a larger one, since rounding a point then turns its edges further. To give your own, for
the whole outline, import `Tolerance` and write:

```stet
softened = soften(outline, Tolerance(0.01))
```

`Tolerance(radians)` accepts from 1e-9 to 0.1, both included. For any other number, or NaN, it fails
with a `BadTolerance`. The tolerance has no bearing on what counts as a cusp. A turn is measured in
floats, so one that's within rounding of the tolerance may fall on either side.

A joint that only just misses the tolerance is a corner like any other. A large radius there can take
a whole arc from a real corner, or call an arc `:too_short` while much of it is free, because the next
float up would need more than there is.

## Cutting past smooth joints
By default a cut stays on its own two edges, so a spare point 1 from a right angle holds its radius
to 1. To let cuts run past smooth joints, for the whole outline and with any tolerance, write:

```stet
softened = soften(outline, past_smooth_joints: true)
flattened = soften(outline, Tolerance(0.02), past_smooth_joints: true)
```

A cut then stays on its own two *sides*. A side is a run of lines and arcs with only smooth joints
between them, and any other vertex ends one, even if it asks for nothing. Every rule about an edge's
length or room, including priority and proportion, then applies to the side. A closed outline with
one real corner has one side, which both ends of that cut share.

- **A bevel** starts its size from the corner, measured along each side.
- **A rounding** is the circle that you get by growing one out of the corner, touching both sides.
  It's `:too_narrow` where they stop opening, or at an arc that bends inward at least as tightly as
  it does. It stops there even if there's more room beyond.
- **Sides that become nearly parallel** have stopped opening, so that a file's last decimal doesn't
  send a rounding along a whole bar. If they've been opening by more than 1e-4 radians, they stop at a
  joint that leaves them within 1e-4 of parallel, whatever the tolerance. A spare point isn't such a
  joint, and a needle that has never opened by that much doesn't stop.
- **A joint that turns a little, away from the circle,** leaves no tangent circle for some radii. The
  rounding keeps its radius and ends at that joint, off tangent by no more than the tolerance.
- **One that turns toward the circle** leaves two for some radii. The rounding is always the one
  that's nearest the corner, so it stays on an edge until it touches that edge's far end. The next
  radius up then jumps some way past the joint. If there's no room for that, the side is `:too_short`
  though some of it is free, and the neighbor may have the rest, even if its priority is lower.
- **The reports** are for the same vertices, with the same numbers. What a corner used is measured
  along its sides. A smooth joint's report is unchanged, even if a cut removes that joint.
- **The edge named** for a side that's too short is the one on which the cut stops, or at a joint
  the one nearer the corner. For `:too_narrow` it's the tight arc that was reached, or else whichever
  of the edges that the circle touches curves inward more.
- **The new outline** loses the joints that are inside a cut, and keeps the rest. If a cut removes
  vertex 0 of a closed outline, the result starts where that cut starts.

A spare point on a line or an arc then makes no difference, apart from rounding error, provided that
it's smooth. One that's very near another vertex may not be, since rounding it turns the short edge.

An outline that's been saved or flattened can still get a different answer from the exact one:
- A file's last decimal can decide whether an arc is as tight as a rounding, and so whether it's cut
  away.
- A slit with no width may come from a file as a needle, which a rounding runs along, with or without
  this option. A smallest radius prevents that.
- A flattened crescent's tip may be too narrow, though its true arcs aren't.

## A smallest radius
A corner beside a short edge may shrink to a radius that no cutter can make. To leave such corners
sharp, for the whole outline, import `SmallestRadius` and write:

```stet
softened = soften(outline, smallest_radius: SmallestRadius(3.0))
```

It works with any tolerance, and with or without `past_smooth_joints`. The default is 0.
`SmallestRadius(radius)` accepts from 0 to 1e60. For any other number, or NaN, it fails with a
`BadSmallestRadius`.

- **A rounding that would be reduced to less** stays sharp. It receives 0 and uses nothing, and its
  report names the edge that held it back, and the reason.
- **Falling short by at most one part in a million** counts as reaching it, since exact fits from
  files do that. That may not cover a file's error on a very small feature, so give a slightly lower
  smallest radius there.
- **One that asks for less** stays sharp unless it fits, to within one part in a million of what it
  asked for. If it falls short by that little, it receives what there's room for, and is reported as
  reduced.
- **Bevels and smooth joints** are exempt, so a bevel may still shrink to any size.
- **The room that it leaves** goes to its neighbors, as if it had asked for nothing. If radii of 8 and
  12 share an edge of 10, they get 4 and 6, but with a smallest radius of 5 they get 0 and 10.
- **If two equals would both be too small** on the edge between them, the one that asked for less stays
  sharp, and the other tries again with the whole edge. If they asked for the same, both stay sharp,
  so give one a priority if you want it rounded. One that would be too small even on its own gives way
  first, whatever it asked for. These rules hold on any side, including a flattened arc.
- **One that fits after all** is rounded, as when the neighbor that crowded it stays sharp too. None
  ends up sharp if, with the other sharp ones asking for nothing, it would get enough at no cost to a
  corner of its priority or higher. If two can't both have that, the rules above choose. The exception
  is two equals that asked for the same, as above, which may both stay sharp.

## Reading a report
There's one for each corner, in order. The ends of an open outline aren't corners. Vertex and edge
numbers are those of the outline that you passed in.

| Field | Meaning |
|-|-|
| `vertex` | Which corner it is. |
| `asked`, `received` | The radius, or the bevel's size. |
| `used_before`, `used_after` | How much was cut from the edge that arrives, and from the one that
leaves. | | `limit` | None if it got all that it asked for. Otherwise the `edge` responsible, and a
`reason`. |

The reason is `:too_short` if the edge has no more room. It's `:too_narrow` if no larger circle fits
between the two sides, because the edge curves back to meet the other one or lies on top of it.

Nothing checks whether a cut crosses a distant part of the outline. A million corners that all compete
take about 12 seconds and 250 MB, or 330 MB with `past_smooth_joints`. Cuts that pass a million joints
take about a second, and about 600 MB if every one of those turns. With a smallest radius, competing
corners take two or three times as long, and up to 150 MB more. Time grows about in step with the
edges, except that with a smallest radius, a long chain of corners whose fractions of their requests
are within a billionth of each other can take quadratic time.

## What's proved
These hold for any outline and any tolerance, in the floats that you get, with no allowance for
rounding unless one is given. "The next size up" is the next float. The first four lists are for calls
without `past_smooth_joints` or a smallest radius. Less is proved with either, as the last two say.

The call:
- An outline is refused exactly when it has one of the problems above. No call runs forever.
- A tolerance is accepted exactly when it's from 1e-9 to 0.1.
- `soften` never panics, apart from the check on std's `sin` and `cos` that's described below.

The reports:
- There's exactly one for each corner, and no corner receives more than it asked for.
- A report names an edge exactly when the corner got less, and it's one of that corner's two edges.
- `used_before` and `used_after` follow from `received`. A bevel uses exactly that much, and a
  rounding uses what the geometry gives for that radius. A smooth joint uses nothing and is never
  reduced.
- What two neighbors use adds up to no more than `length()` of the edge between them.

Why a corner got less:
- Only a rounding is `:too_narrow`, and then it got exactly the largest circle that the geometry
  allows. The edge named is an arc, unless the outline doubles back there. No rounding is larger.
- If the edge's far end asks for nothing, as the ends of an open outline do, or has a lower
  priority, the edge is only `:too_short` if the next size up needs more than all of it. That lower
  priority then uses none of it.
- Beside a higher priority, it's only `:too_short` if the next size up doesn't fit in what's left,
  or at most a billionth is left, or the edge was too short for that neighbor as well.
- Beside an equal, it's only `:too_short` if the corner has its share, in proportion to their requests.
  Either the two couldn't both have a larger fraction of what they asked for, or the neighbor took no
  more than its own share, and the next size up doesn't fit beside it.
- So if two bevels of equal priority ask for a and b, and their edge is too short for the first, its
  next size up is at least a / (a + b) of the edge, to within one part in 1e12.

The new outline:
- It's closed exactly when the original is, and an open one keeps both of its ends.
- Each vertex is sharp. If the original has edges, each vertex is on one of them, at the distance
  from one end that the reports give.
- No edge is under 1e-60 from end to end, unless an open outline has only its two ends left.

With `past_smooth_joints`:
- All that's said of the call still holds.
- There's exactly one report for each corner. No corner receives more than it asked for, and a report
  names an edge exactly when the corner got less.
- What the corners at a side's two ends use adds up to no more than that side's length, even if they're
  the same corner. The sides cover the outline once, in order. It's only tested that they end at just
  the real corners, that each is as long as its edges together, and that a cut uses what its size needs.
- The new outline is closed exactly when the original is, and an open one keeps both of its ends. Each
  vertex is sharp, and no edge is under 1e-60, with the same exception as above.

With a smallest radius:
- It's accepted exactly when it's from 0 to 1e60.
- With or without `past_smooth_joints`, a rounding gets at least its request or the smallest radius,
  less one part in a million, or else receives 0 and uses nothing.
- With `past_smooth_joints`, the list for that option still holds. Without it, so do "The call",
  "The reports" and "The new outline".

### Where the proofs stop
- With `past_smooth_joints` or a smallest radius, nothing is proved about why a corner got less. The
  proofs alone would let any corner be reduced or left sharp, whatever its priority and however much
  room it had.
- They take the geometry's numbers as given: an edge's length and the points along it, whether a
  joint is smooth, how much edge a radius uses, and the largest circle. It's proved that a length is
  positive and finite, and that no largest radius or amount used is negative or NaN.
- A size whose use of an edge came out negative or NaN would count as one that doesn't fit.
- Rounding errors are only followed for everyday numbers. That "the same fraction" is right to
  about one part in 1e14 is proved for requests from 1e-9 to 1e9, and the rule for two bevels needs
  the edge in that range too. That two amounts "fit" whenever they leave one part in 1e15 to spare
  is proved for edges from 1e-20 to 1e59.

## What's checked at run time
The prover can't see inside std's `sin` and `cos`, so their results are checked on every call. Up to
a full turn they have to be from -1 to 1, and under half a turn sin(x) / x has to be from
1e-17 to 1. No input can fail that unless std is wrong. It's the one call of `panic` that `stet add`
tells you about, and the three loops that it mentions are proved to end.

## What's only tested
- That the smooth joints are exactly those within the tolerance, and that what one asks for makes no
  difference to any other corner.
- The geometry, and that a size is never turned down for a negative or NaN use of an edge.
- The rest of the new outline: that no vertex is missing or out of order, that each edge has the
  right sweep, and that each rounding has its radius and is tangent to both sides.
- That room one corner can't use passes to its equal, so that neither shrinks further than it has to.
  The proofs alone would let a corner stop at its share, and blame an edge that its equal left empty.
- That a corner gets exactly what it would if no lower priority had asked for anything.
- Which of two arcs is named as `:too_narrow`, which vertex and fault a `Problem` names, and the SVG
  path.
- With `past_smooth_joints`, everything that isn't listed as proved for it. That includes which circle
  a rounding is, priority and proportion, which edge is named, where the new vertices are, and the
  time. It also includes where nearly parallel sides stop a rounding, that a spare point makes no
  difference, and that an outline with no smooth joint gets the same answer either way. So it's only
  tested that sides that keep opening aren't too narrow, and that a lower priority gets what's left.
- With a smallest radius, which roundings stay sharp and which edge they name, that a bevel is exempt,
  and the time. So is that the other corners get what they would if those had asked for nothing, with
  the same priority and proportion, that none stays sharp if it would fit at no cost, and that nothing
  changes if every rounding reaches it.

Random outlines are checked at tolerances from 1e-9 to 0.1, against separately written geometry, and
against slow models of the sharing for polygons and for arcs. The models leave out cusps and nearly
smooth joints, which are checked against the rules. The geometry is also tested on small shapes up
to 1e8 from the origin, and on joints and cusps from files with six decimals. At the limits of the
input, open and closed outlines are tested for the exact rules and for finite results, and polygons
for blaming only full edges, but none for their geometry.

With `past_smooth_joints`, the random outlines have long sides of lines, arcs and flattened curves,
whose joints are exact, are saved with six decimals, or turn by up to 0.1. They're checked against
separately written geometry, and against a slow model that grows each circle. That model leaves out
cusps, and only shares out sides whose joints are exact. Bent tapers are drawn so that they keep
opening, and have to be rounded right to the end.

With a smallest radius, outlines of all those kinds are checked against a slow model, which shares the
whole outline again each time that it leaves a rounding sharp or brings one back. Each sharp rounding
in the answer is also tried again, to see that it couldn't have had enough.

Six scripts run with `stet test --scripts`, and take about a minute each at most. test/large.stet,
test/long_sides.stet, test/dropouts.stet and test/comebacks.stet soften large outlines.
test/install.sh adds the package to a new project and runs the first example above.
test/quick_proofs.sh checks that no claim needs a long search by the prover, which would make `stet
add` slow or fail. Run them after any edit to the code, a claim or a proof, since `stet prove` alone
can pass on proofs that a new user doesn't get.
