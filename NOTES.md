# Notes

## Open questions about the spec
None.

## Rules that must always hold
**Drops and traces**
1. The tip never sinks into a triangle by more than the tolerance, at any position that's returned.
2. The tip never hovers: it really touches the triangle, the feature and the point that a contact names.
3. Of the triangles that tie, the one with the lowest index is named. README.md has the limit for a tie that's exactly at the rim.
4. Adding triangles never lowers a height, not even by a rounding, and never turns a contact into a miss.
5. A position is a miss exactly when no triangle is beneath the tip.
6. A traced path visits all of its waypoints in order, and steps over no wall or slot: samples are added until the height between each two neighbors stays within `max_change` of both, or they're `min_step` apart. Only a dip narrower than `min_step` can go unseen. A trace whose waypoints are so far out that rounding could take it past the model is refused.

**Cuts**

7. All along every move, cutting or travelling, the tip stays at least the allowance from every triangle and sinks into none, to within the cut's tolerance.
8. No point is below its pass's level, or below the floor. With a resolution, a pass's level is the one before rounding, so levels go up to a step, and a path is finished early just as it is without one.
9. Each pass visits its waypoints in order. It's nowhere below the wanted height, and nowhere more than the accuracy above the highest wanted height that's within the accuracy of there, along the path. With a resolution, the path runs through the rounded waypoints, and a wanted height up to one step to either side of it counts too.
10. With a resolution, every coordinate of every point is a whole multiple of it, to within the tolerance. A pass's heights go up to a step, and never down to a nearer one. Rules 7 to 9 hold of those points and the moves between them.
11. No pass goes more than the depth plus the accuracy below the stock that's left, with a resolution or without. That's the top, or if lower, the lowest that an earlier pass on that path came within the accuracy of there, along the path. This outranks an even leg's being one move.

## Other rules
- The tolerance only allows for rounding, so it isn't a setting. It's a distance in space, and not a difference in height, since at the tip's rim the least sideways move can change the height by any amount.
- One huge or stray triangle loosens the tolerance everywhere. With a floor that reaches to 10^12, it's 1. Heights on the small triangles are still exact, but a contact may name a triangle that's 0.5 lower, a path may overlook a dip that's 1 deep, and a cut's accuracy has to be 1,000 or more.
- A wall that lifts the tip for less than `min_step` may get no sample of a trace on top, so a caller can't take two level samples that close together to mean that there's nothing between them. A cut always goes over it.
- A path at exactly the tip's radius from a wall rides on top of it. So does a cut at the radius plus the allowance.
- To allow for rounding, the rim reaches further by about 3 × 10^-14 of its radius or of the triangle's largest x or y, whichever is more. At the very limit of that, rounding still decides, and two triangles can disagree about an edge that they share.
- A path's samples and a cut's points are rounded as coarsely as their waypoints. If those are hundreds of times further out than a wall's triangles and the radius, a path at exactly the radius can still jump on and off that wall.
- A waypoint that's too far out is refused even if its path goes nowhere near the model. Bad sampling is reported first, then a waypoint beyond ±10^25, and then one that's too far out.
- A round tip is a ball, with the tip's radius. There's no tip with a flat middle and a rounded rim.
- A tip has a shaft of its own radius above it, and never goes under an overhang.
- A flat tip that lies on a level face, and on none of its edges, names the point under its axis.
- A waypoint that's repeated at once gets one sample, and a path with no waypoints gets none. In a cut it counts once too.
- A model with no triangles is allowed, and every position misses it. A cut over it travels at the clearance above the stock's top.
- A cut leaves out a level that's within its tolerance of the floor.
- A cut takes a tip to have a radius of at least an eighth of its tolerance.
- Rounding alone can move the wanted height by more than the accuracy, if a cone's angle is a tiny fraction of a degree and its path runs exactly along a ridge. The pass then follows that, with many points.
- A pass stays below the travel height, even if the accuracy is more than the clearance. A clearance that rounding would lose is raised to a small part of the tolerance.
- If a pass starts where the last one ended, the tip still goes up to the travel height between them, and that point is given once.
- A cut's settings are checked even if it has no paths. Bad settings are reported first, then an accuracy or a depth that's too small for the resolution, then a bad waypoint, too fine an accuracy, and too fine a resolution.
- With a small clearance, the travel height's step is above the highest that any pass could be, which is the first level or the model's highest corner plus the lift, even if no path goes there.
- A number that's halfway between two steps but for its last digits, as 1.0005 is with steps of 0.001, counts as halfway. A height that's over a step by a quarter of the tolerance or less counts as on it.
- A waypoint or a travel height that rounds to beyond the limits for coordinates is refused. The tolerance goes by the numbers before they're rounded.
- Whether an even leg can be one move and keep to the depth is judged by the pass before, along that leg alone. So one that only keeps to it thanks to the leg beside it, or by a fraction of a step, may stay over a wall.
