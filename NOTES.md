# Notes

## Open questions about the spec
- **Should a sharp rounding take free room that's enough, if its full share would cost an equal?** Say
  that it asks for 10, with a smallest radius of 3, and its equal has all the 5 that it asked for, of an
  edge of 10. Sharing again would give them 6.67 and 3.33. Here, if it dropped out for its other
  neighbor, it stays sharp, since giving it the free 5 would break rule 4's same fraction.
- **Which edge should that rounding name?** Here it names the one that held it back when it dropped out,
  though nobody may be using that edge by the end. The alternative is the edge that it shares with
  the equal.

## What must always hold
"The option" is `past_smooth_joints`. With it, read "side" for "edge" in every rule here about an
edge's length or room. A side is a run of edges with only smooth joints between them.

1. Two neighboring corners never use more than the edge between them.
2. No corner gets more than it asked for.
3. A corner never loses anything to one of lower priority.
4. Corners of equal priority shrink by the same fraction, and no further than they have to. A rounding
   that stays sharp drops out, and the others get what they would if it had asked for nothing.
5. Each corner has exactly one report, and if it got less, the report names the edge responsible.
6. The new outline is what the reports say: each rounding has the reported radius and is tangent to
   both sides, and the rest of the outline stays where it was. It's closed exactly if the original
   is, and an open one keeps its ends. With the option, a rounding that ends at a joint may be off
   tangent by up to the tolerance.
7. README.md's way of adding the package passes in a new project, and calls nothing unproved.
8. A joint within the tolerance never gets a cut of its own, though with the option a corner's cut
   may remove it. Whatever it asks for, at whatever priority, every other corner receives the same,
   apart from the last digits of a float.
9. All of these rules, and all that README.md promises, hold at every tolerance that's accepted.
10. A tolerance of 1e-9 gives exactly the answers of the versions that had no tolerance. So at 1e-9
    a turn of exactly 1e-9 is cut, though at any other tolerance a tie is smooth.
11. With the option, a spare point anywhere along a line or an arc changes neither what any corner
    receives nor the new shape, apart from rounding error.
12. Without the option, every answer is what it was before there was one, and no slower. An outline
    with no smooth joint gets the same answer either way.
13. Time grows about in step with the number of edges, however many a cut passes. The exception is a
    long chain of fractions that are within a billionth of each other, with a smallest radius.
14. No rounding is reduced to a radius above 0 that's short of both its request and the smallest
    radius by more than one part in a million. It stays sharp instead, and uses nothing.
15. A smallest radius changes nothing, unless some rounding would be reduced to less. Calls without
    one are no slower for it.
16. A rounding is only too narrow where its sides stop opening, or at a tight arc.
17. No corner goes without while there's enough free room for it. For a sharp rounding, that means that
    with the other sharp ones asking for nothing, it would get enough at no cost to any corner of its
    priority or higher. The exception is twins: two sharp equals that asked for the same, and would each
    be large enough alone, but would both be too small on the edge between them.

## Other rules
- A cut isn't reduced for crossing a distant part of the outline. A radius of 5 on the outside of an
  L that's 1 thick gives an outline that crosses itself, and is reported as granted in full.
- Without the option, a cut stays on its own two edges, even at a smooth joint. A spare vertex on a
  straight side, 1 from a right angle, holds the radius to 1. With it, a cut stays on its two sides.
- A bevel's size is the distance along each edge from the corner, and not the width of the new face.
- It's the sizes that shrink in proportion: two competing corners get the same fraction of what they
  asked for. On an arc, that isn't quite the same fraction of the edge that they wanted.
- A lower priority gives way completely. It gets only what the higher one leaves, which may be nothing.
- A corner within 1e-9 radians of a full reversal is a cusp, and is rounded on the side where it opens.
- If a corner's sides cross again within a hundredth of each edge, as a cusp from a file may, it's
  rounded beyond the crossing. Even the smallest radius then uses that much of both edges.
- If both of a corner's edges are full, its report names one of them.
- If a corner is too narrow, the edge named is the one that curves inward more, or on a tie the one
  that arrives.
- A request that overshoots only by rounding is still reported as reduced.
- A leftover of at most a billionth of an edge is dropped from the new outline, which may move the
  end of a cut that far. A lower priority isn't given such a leftover.
- Vertices of the new outline that would be less than 1e-60 apart are merged. An open outline keeps
  both of its ends even so, unless they're the same point and nothing is left between them.
- If no float is the exact radius that fills a corner's share, its equal neighbor gets the difference,
  and a lower priority gets none of it. A nearly smooth joint needs so little edge that the difference
  may be all that it asked for.
- A closed result starts where vertex 0's cut starts, or the cut that removed vertex 0. Every vertex
  of a result is sharp, with priority 0.
- An outline of fewer than two vertices has no edges or corners, and is accepted unless it asks for
  a cut. A bevel that cuts everything away leaves one vertex.
- The sweep of an open outline's last vertex is ignored, since it has no edge.

With a smallest radius:
- Roundings are left sharp in the order that they're served: by priority, and then the smallest fraction
  of its request first. Fractions within one part in 10,000 tie. Among those, any that couldn't reach
  it even if its equals asked for nothing goes first, and then the smallest request. If that crowds out
  one more that tied, it's left sharp last, and only fractions within a billionth tie for the rest of
  that priority.
- Two equals that fill the side between them and are both too small always tie, even if one stopped at
  a joint and the other had the rest. If the rest is enough for the other, it keeps its rounding.
- Once a priority is settled, any that rule 17 covers are rounded after all, before a lower priority is
  served. Costing an equal at most a billionth of its size counts as no cost.
- If two such neighbors are both large enough when they share their edge, both are rounded. Otherwise
  one that no such neighbor crowds out goes first, then the larger request, and then the earlier vertex.
- Twins are judged with no other equal asking for anything, and stay sharp whatever first made them so.
- The room that one frees lets its neighbor grow. That may leave the next corner along with less than
  it would have had without a smallest radius, or leave it sharp.
- With the option, one that's left sharp by a side that's too short has used none of it, so it names
  its own edge. One that's too narrow names the edge that it would have named if it had been rounded.

With the option:
- Any vertex that isn't smooth ends a side, even one that asks for nothing. A closed outline with one
  real corner has one side, which both ends of that cut share.
- A rounding grows out of its corner, touching both sides. It's too narrow where they first stop
  opening, or at an arc that bends inward at least as tightly as it does, whatever lies beyond.
- If a joint leaves no tangent circle of some radius, the rounding keeps that radius and ends at the
  joint. If it leaves more than one, the rounding is the one nearest the corner.
- Past a joint that turns toward it, a rounding jumps. That takes more of both sides. If either has
  no room for it, the rounding stops at the joint, and leaves the rest of both to its neighbors. If two
  equals tie for the only jump, their order decides.
- The sides count as having stopped opening if a joint leaves them closing, however briefly. That's
  judged against the edge that the circle touches on the other side, or the one before a joint that
  it touches. A line counts as running straight back, and so does an arc that bends away, from its
  start.
- So do sides that have been opening by more than 1e-4 radians, anywhere nearer the corner, if a joint
  leaves them within 1e-4 of parallel. The rounding is then the first circle that touches that joint.
  A point is spare, and isn't such a joint, if it turns by at most 1e-9 radians and the curvature
  changes by at most one part in a million.
- An arc is as tight as a rounding if their radii are within a billionth. Short lines are never a tight
  arc, so a rounding can jump a flattened one if the sides still open beyond it.
- Sides that cross within a hundredth of each are only rounded beyond that if they close in steadily
  from where they first stop opening. Being within 1e-4 of parallel doesn't count as stopping there.
- A cut that stops within a billionth of its length from a joint stops at that joint.
- A side that's too short is named by the edge on which the cut stops, or at a joint by the one nearer
  the corner. A corner that used none of it names its own edge.
- A corner that's too narrow names the tight arc that it reached, or else chooses as above between the
  two edges that its circle touches. At a joint, either edge there may count as touched. An arc
  that it would have had to jump onto counts too, if that curves inward more than those.
- Joints inside a cut are gone, and all others stay.
