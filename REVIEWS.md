# Reviews

## 2027-01-07, at 8dfecaf
One bug was found. The program wasn't changed.

### Bug: a rounding that fits is left sharp, on a side with a joint that turns
The open outline is (0, 30), (0, 0), (2, 0), (3.98, 0.03), (3.98, 2.5). Vertices 1 and 3 ask for
radius 5, and vertex 2 is a smooth joint that turns by 0.015. The call is

    soften(outline, Tolerance(0.02), past_smooth_joints: true, smallest_radius: SmallestRadius(3.0))

- **The right answer:** vertex 3 stays sharp, and vertex 1 receives 3.9206. Vertex 3 could only have
  2.5 even on its own. README.md says that such a rounding "gives way first, whatever it asked for",
  and that its room goes to its neighbors "as if it had asked for nothing". If it does ask for
  nothing, vertex 1 receives 3.9206.
- **What the program did:** both receive 0, so nothing is rounded. Vertex 1 names edge 1 as too
  short, though nothing uses any of that side. With 3.96 or 4.01 in place of 3.98, vertex 1 is rounded.
- **How often:** I drew 1,541 such pairs at random, on an arc flattened in steps of up to 0.02 radians.
  The rounding that fits was lost in 223. On the true arcs, it was lost in none of 1,457.

README.md's other two rules for equals that would both be too small fail on such a side too. In the
same call, move vertices 3 and 4 as follows:

| Vertices 3 and 4 | Vertices 1 and 3 ask for | They should receive | They received |
|-|-|-|-|
| (3.59, 0.03), (3.59, 30) | 5 and 4 | 3.5235 and 0, since the smaller request stays sharp | 0 and 3.59 |
| (3.98, 0.03), (3.98, 30) | 5 and 5 | 0 and 0, since they asked for the same | 0 and 3.98 |

NOTES.md's "smallest fraction of its request first" permits these answers, but README.md doesn't.

### For the owner to decide
These follow the rules as they're written, but could hurt a user. I saw each of them.

1. **A file's last decimal can still decide whether a whole arc is cut away.** The open outline is
   (-100, 0), (20, 0), (20, 20), (10, 37.320508), (-33.30127, 62.320508), and edge 2 is an arc of
   radius 20. Vertex 1 asks for 25, with `past_smooth_joints`. If the arc's sweep is 1.047198, it
   receives 20 and the arc stays. With 1.047197, it receives 25 and uses 59.6, and the arc is gone.
   Should "as tight as the rounding" allow for a file's error, as "parallel" now does?
2. **A slit with no width is cut away if it comes from a file.** On the open (0, 0), (30, 10), (15, 5),
   (15, 30), both corners ask for 2. The slit's tip stays, and vertex 2 receives 2. With 5.000001 for
   the 5, the tip uses all 15.8 of edge 1, and both receive 5e-7. A smallest radius of 1 prevents it.
3. **Exact fits from files can stay sharp.** A slot that's 4 wide, with radius 2 at both corners and a
   smallest radius of 3, stayed square at 491 of 1,000 angles when saved with six decimals. That's
   NOTES.md's second open question. One part in a million is also too little for a small cutter: a
   slot that's 0.5 wide, with radius and smallest radius both 0.25, lost a rounding at 30 of 1,000.
4. **A cut may cross the rest of the outline, with no warning.** Radius 5 on the outside of an L
   that's 1 thick is reported as granted in full.
5. **A joint that just misses the tolerance takes a real corner's room.** If it turns by 1.1e-4 and
   asks for 1e6, a right angle that's 10 away receives 0.83 of 5. At 0.9e-4 it receives all 5.
6. **Time can be quadratic with a smallest radius,** against rule 13 in NOTES.md. I took the staircase
   in test/dropouts.stet, with 1 - 4e-10 for 0.99999, 2 + 1e-10 for 2.000004, and a smallest radius of
   (1 - 5e-11) / (1 - 1e-6). It took 0.9 s for 1,000 corners, and 16 s for 4,000. I don't count it as
   a bug, since I found no such input that a real user would have.

### What else was tried
All of it went through a built caller, on several hundred thousand outlines of lines, arcs and flattened
arcs. Most had round lengths and angles, so that ties were common. None panicked.

- Each cut's ends, radius and tangents, and the new outline's length, agreed with separately written
  geometry. Each result that I passed back to `soften` was accepted.
- I reversed, turned and scaled outlines (by 2^±150), moved them 4e6 from the origin, added spare points
  and saved them with six decimals. The changes that I looked into were all at exact ties, like 1 to 3.
- Asking for just under what was received got all of it. A corner on its own got the same however far
  it overshot, apart from radii over 1e17.
- With a smallest radius, a lower priority never changed a higher one. On sides whose joints don't turn,
  I found no rounding left sharp against README.md's rules.
- Over 5,000 straight and curved blades, turned and saved with six decimals, all kept their bars.
- Five kinds of outline with 200,000 vertices took under 3 s each, with and without each option.

## 2027-01-07, a second review, at 4c2ed95
One more bug was found. The program wasn't changed, so the bug above is still open too.

### Bug: a bent taper is called too narrow, though its sides never stop opening
The open outline is (160, 39), (60, 11), (0, 0), (61, 0), (161, 10). Vertex 2 is the tip, and asks for
radius 8. Vertices 1 and 3 are smooth joints, where both sides bend the same way. The call is

    soften(outline, Tolerance(0.1), past_smooth_joints: true)

- **The right answer:** it receives 8, and uses 89.0345 before and 90.0937 after. README.md says that
  a rounding is `:too_narrow` where the sides stop opening, or at a tight arc. There's no arc here. From
  the tip, one side heads at 0.181 and then 0.273 radians, and the other at 0 and then 0.100, so any
  two of their edges open by at least 0.08. NOTES.md's "closing, however briefly" doesn't apply.
- **What the program did:** it receives 5.5455, and names edge 1 as too narrow. With a smallest radius
  of 6, it stays sharp. If the same vertices are listed backward, it receives 8, and it does with
  (59, 11) or (61, 11) for vertex 1.
- **It isn't only at a tie.** On (200, 40), (98.7, 14.805), (0, 0), (100, 0), (200, 10), radius 10 fits
  at the tip, which receives 7.4596.
- **How often:** I drew 1,000 curved tapers that open by 0.03 radians, flattened in steps of just under
  0.02, with a tolerance of 0.02. The request fitted in each, but 124 were called too narrow, at edges
  that open by at least 0.01. Those typically got 71% of it, and the worst got 1.5%. It happened to none
  of 1,000 that open by 0.05.

### For the owner to decide
NOTES.md permits each of these, but they could hurt a user. I saw each of them.

1. **A corner can be left sharp for a neighbor that's then left sharp too.** On the open (0, 30), (0, 0),
   (5, 0), (5, 5.8), (40, 5.8), the corners ask for 4, 5 and 5, with a smallest radius of 3. None is
   rounded. Vertex 1 calls edge 1 too short, though it needs 4 of the 5 and nothing uses any. README.md
   says that a sharp corner's room goes to its neighbors, and doesn't give this exception.
2. **A lower priority can get nothing from a side that's half free.** On the open (-100, 12), (0, 0),
   (10, 0), (20, 0.9), (20, -30), with the call above, vertex 1 asks for 500 at priority 1, and vertex 3
   for 2. Vertex 1 has no room to jump the joint, so it receives 167.26 and uses 10 of the side's 20.04.
   Vertex 3 receives 0, but gets its 2 if vertex 1 asks for 167. README.md says that "a little" is free.
3. **The tip of a flattened crescent can't be rounded.** Half circles of radius 50 and 45 that are tangent
   at a tip take a radius of 2. Flattened into 200 lines each, with the call above, the tip receives 0.
   With 180 or 220 for the inner one, it receives under 0.001. It's reported as too narrow.

### What else was tried
I kept to what the first review doesn't list, through a built caller. Nothing panicked.

- About 47,000 corners with joints that turn, against a separate search of the sides' offset curves. Most
  were cusps, needles or nearly smooth, which the tests' slow model leaves out. 89 differed. The ones
  that I looked into were sides that cross at the tip, two circles of one radius, or my search's precision.
- About 250,000 more corners, for a `:too_narrow` where the sides still open. That found the bug.
- 40,000 pairs that share a side whose joints turn. No corner could have had more beside what the other
  took, apart from gap 2.
- `svg_path`, read back by SVG's rules, and each edge's length, center, radius, points and directions,
  on 30,000 results. They included nearly full and nearly flat arcs, and the extreme priorities.
- Listing each of 30,000 closed outlines from another vertex changed no size and no total length.
- Airfoils of 400 to 10,000 points, exact and with six decimals, got the same tip radius to 0.01%.
- With a smallest radius, time grew in step on ellipses, spirals, graded and random staircases, and
  scallops. None took over 0.4 s for 32,000 vertices.
