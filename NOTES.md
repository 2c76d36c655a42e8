# Notes

## Open questions about the spec
- **What does a bevel's size measure?** Here it's the distance along each edge from the corner, and
  not the width of the new face.
- **What shrinks in proportion?** The sizes do: two competing corners get the same fraction of what
  they asked for. On an arc, that isn't quite the same fraction of the edge that they wanted.
- **How far does a lower priority give way?** All the way. It gets only what the higher one leaves,
  which may be nothing.

## What must always hold
1. Two neighboring corners never use more than the edge between them.
2. No corner gets more than it asked for.
3. A corner never loses anything to one of lower priority.
4. Corners of equal priority shrink by the same fraction, and no further than they have to.
5. Each corner has exactly one report, and if it got less, the report names the edge responsible.
6. The new outline is what the reports say: each rounding has the reported radius and is tangent to
   both sides, and the rest of the outline stays where it was.
