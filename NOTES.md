# Notes

## Open questions about the spec
None.

## Rules that must always hold
**Drops and traces**
1. The tip never sinks into a triangle by more than the tolerance, at any position that's returned.
2. The tip never hovers: it really touches the triangle, the feature and the point that a contact names.
3. Of the triangles that tie, the one with the lowest index is named. README.md has the limit for a tie that's exactly at the rim.
4. Adding triangles never lowers a height, not even by a rounding, and never turns a contact into a miss.
5. A position is a miss exactly when no triangle is beneath the tip.
6. A traced path visits all of its waypoints in order, and steps over no wall or slot: samples are added until the height between each two neighbors stays within `max_change` of both, or they're `min_step` apart. Only a dip narrower than `min_step` can go unseen. A trace whose waypoints are so far out that rounding could take it past the model is refused.

**Cuts,** with a resolution or without

7. All along every move, cutting or travelling, the tip stays at least the allowance from every triangle and sinks into none, to within the cut's tolerance.
8. No point is below the floor, or below its pass's level as that was before any rounding.
9. Each pass visits its waypoints in order. It's nowhere below the wanted height, and nowhere more than the accuracy above the highest wanted height that's within the accuracy of there, along the path. With a resolution, the path runs through the rounded waypoints, and a wanted height up to one step to either side of it counts too.
10. No pass goes more than the depth plus the accuracy below the stock that's left. That's the top, or if lower, the lowest that an earlier pass on that path came within the accuracy of there, along the path. This outranks an even leg's being one move.
11. With a resolution, every coordinate of every point is a whole multiple of it, to within the tolerance. Levels and a pass's heights go up to a step, and never down to a nearer one.

## Other rules
**Tips and contacts**
- A tip has a shaft of its own radius above it, and never goes under an overhang.
- A flat tip that lies on a level face, and on none of its edges, names the point under its axis.
- A model with no triangles is allowed, and every position misses it.

**Rounding**
- The tolerance isn't a setting. It's a distance in space, and not a difference in height, since at the tip's rim the least sideways move can change the height by any amount.
- With a floor that reaches to 10^12, the tolerance is 1. Heights on the small triangles are still exact, but a contact may name a triangle that's 0.5 lower, and a point on that, and a trace may overlook a dip that's 1 deep. A cut's accuracy then has to be 1,000 or more, and its refusal doesn't say which triangle is to blame.
- The rim reaches further by about 3 × 10^-14 of its radius or of the triangle's largest x or y, whichever is more. At the very limit of that, rounding still decides, and two triangles can disagree about an edge that they share. If a trace's or a cut's waypoints are hundreds of times further out than a wall's triangles and the radius, a path at exactly the radius can jump on and off that wall.
- A cut takes a tip to have a radius of at least an eighth of its tolerance, and leaves out a level that's within its tolerance of the floor.
- Rounding alone can move the wanted height by more than the accuracy, if a cone's angle is a tiny fraction of a degree and its path runs exactly along a ridge. The pass then follows that, with many points.

**Paths and travel**
- A waypoint that's repeated at once counts once, in a trace or a cut. A trace with no waypoints has no samples.
- If a pass starts where the last one ended, the tip still goes up to the travel height between them, and that point is given once.
- A pass stays below the travel height, even if the accuracy is more than the clearance. With no resolution, a clearance is raised to at least a quarter of the tolerance. With one, travel is on a step above the highest that any pass could be, which is the first level or the model's highest corner plus the lift, even if no path goes there.

**A machine's steps**
- A number that's halfway between two steps but for its last digits, as 1.0005 is with steps of 0.001, counts as halfway. A height that's over a step by a quarter of the tolerance or less counts as on it.
- A cut's tolerance goes by the numbers before they're rounded. Whether a path is finished goes by the level before it's rounded.
- Whether an even leg can be one move and keep to the depth is judged by the pass before, along that leg alone. So one that only keeps to it thanks to the leg beside it, or by a fraction of a step, may stay over a wall.

**Which problem is reported first**
- A trace reports bad sampling, then a waypoint beyond ±10^25, and then one that's too far out, even if its path goes nowhere near the model.
- A cut reports the first of these, even if it has no paths:
  1. A bad setting, or a floor above the top.
  2. An accuracy, and then a depth, that's too small for the resolution.
  3. An enlarged radius, a travel height, and then a waypoint that's beyond the limits.
  4. An accuracy, and then a resolution, that's too fine for the tolerance.
  5. A waypoint, and then a travel height, that rounds to beyond the limits.
  6. Too many points.
