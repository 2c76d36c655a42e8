# Notes
"The option" is `past_smooth_joints`. With it, read "side" for "edge" in every rule here about an
edge's length or room.

## What must always hold
1. Two neighboring corners never use more than the edge between them.
2. Each corner has exactly one report, and gets no more than it asked for. If it got less, the
   report names the edge responsible.
3. A corner never loses anything to one of lower priority. That one gets only what's left, which may
   be nothing.
4. Corners of equal priority shrink by the same fraction of their sizes, and no further than they
   have to. On an arc, that isn't quite the same fraction of the edge that they wanted. If a rounding
   stays sharp, the others get what they would if it had asked for nothing.
5. No corner goes without while there's enough free room for it. For a sharp rounding, that means
   that with the other sharp ones asking for nothing, its fair share would be enough, and would cost
   nothing to any corner of its priority or higher. The exception is twins: two sharp equals that
   asked for the same, and would each be large enough alone, but would both be too small on the edge
   between them. Twins are judged with no other equal asking for anything, and stay sharp whatever
   first made them so.
6. A rounding is only too narrow where its sides stop opening, or at a tight arc.
7. No rounding is reduced to a radius above 0 that's short of both its request and the smallest
   radius by more than one part in a million. It stays sharp instead, and uses nothing. If there's
   no such rounding, a smallest radius changes nothing.
8. The new outline is what the reports say: each rounding has the reported radius and is tangent to
   both sides, and the rest of the outline stays where it was. It's closed exactly if the original
   is, and an open one keeps its ends. With the option, a rounding that ends at a joint may be off
   tangent by up to the tolerance.
9. A smooth joint never gets a cut of its own, though with the option a corner's cut may remove it.
   Whatever it asks for, at whatever priority, every other corner receives the same, apart from the
   last digits of a float.
10. With the option, a spare point anywhere along a line or an arc changes neither what any corner
    receives nor the new shape, apart from float error. An outline with no smooth joint gets the
    same answer with the option as without it.
11. Time grows about in step with the number of edges, however many a cut passes. The exception is a
    long chain of fractions that are within a billionth of each other, with a smallest radius.
12. All of these rules, and all that README.md promises, hold at every tolerance that's accepted.
13. README.md's way of adding the package passes in a new project, and calls nothing unproved.

## Other rules
Joints and cusps:
- At a tolerance of 1e-9, a turn of exactly 1e-9 is cut. At any other tolerance, a tie is smooth.
- A corner within 1e-9 radians of a full reversal is a cusp, and is rounded where it opens.
- If a corner's sides cross again within a hundredth of each edge, as a cusp from a file may, it's
  rounded beyond the crossing. Even a tiny radius then uses that much of both edges. With the option,
  the sides also have to close in steadily from where they first stop opening, and being within 1e-4
  of parallel doesn't count as stopping there.

Sharing:
- A request that overshoots only by float error is still reported as reduced.
- A leftover of at most a billionth of an edge is dropped from the new outline, which may move the
  end of a cut that far. A lower priority isn't given such a leftover.
- If no float is the exact radius that fills a corner's share, its equal neighbor gets the
  difference, and a lower priority gets none of it. A nearly smooth joint needs so little edge that
  the difference may be all that it asked for.

The edge that's named:
- If both of a corner's edges are full, its report names one of them.
- If a corner is too narrow and its two edges curve inward equally, it names the one that arrives.
- With the option, a circle that's too narrow at a joint may count as touching either edge there. An
  arc that it would have had to jump onto counts too, if that curves inward more than those.
- With the option, a corner that used none of a side that's too short names its own edge. A rounding
  that's left sharp for being too narrow names the edge that it would have if it had been rounded.

The new outline:
- Vertices that would be less than 1e-60 apart are merged. An open outline keeps both of its ends
  even so, unless they're the same point and nothing is left between them.
- A closed result starts where vertex 0's cut starts. Every vertex of a result has priority 0.
- An outline of fewer than two vertices has no edges or corners. A bevel that cuts everything away
  leaves one vertex.
- The sweep of an open outline's last vertex is ignored, since it has no edge.

With a smallest radius:
- Roundings are left sharp in the order that they're served: by priority, and then the smallest
  fraction of its request first. Fractions within one part in 10,000 tie. Among those, any that
  couldn't reach it even if its equals asked for nothing goes first, and then the smallest request.
  If that crowds out one more that tied, it's left sharp last, and only fractions within a billionth
  tie for the rest of that priority.
- Two equals that fill the side between them and are both too small always tie, even if one stopped
  at a joint and the other had the rest. If the rest is enough for the other, it keeps its rounding.
- Once a priority is settled, any that rule 5 covers are rounded after all, before a lower priority
  is served. Costing an equal at most a billionth of its size counts as no cost.
- If two such neighbors are both large enough when they share their edge, both are rounded.
  Otherwise one that no such neighbor crowds out goes first, then the larger request, and then the
  earlier vertex.
- The room that a sharp rounding frees lets its neighbor grow. That may leave the next corner along
  with less than it would have had without a smallest radius, or leave it sharp.

With the option:
- A jump past a joint takes more of both sides. If either has no room for it, the rounding leaves
  the rest of both to its neighbors. If two equals tie for the only jump, their order decides.
- The sides count as having stopped opening if a joint leaves them closing, however briefly. That's
  judged against the edge that the circle touches on the other side, or the one before a joint that
  it touches. A line counts as running straight back, and so does an arc that bends away, from its
  start.
- If a joint leaves the sides nearly parallel, and they've opened anywhere nearer the corner, the
  rounding is the first circle that touches that joint. A point is spare, and isn't such a joint, if
  it turns by at most 1e-9 radians and the curvature changes by at most one part in a million.
- An arc is as tight as a rounding if their radii are within a billionth. Short lines are never a
  tight arc, so a rounding can jump a flattened one if the sides still open beyond it.
- A cut that stops within a billionth of its length from a joint stops at that joint.
