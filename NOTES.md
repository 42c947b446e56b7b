# Notes

## Open questions about the spec
- **What is the tolerance?** The spec gives no number. Here it only allows for rounding, so it isn't a setting: it's 10^-12 of the model's largest coordinate plus the tip's radius. It's a distance in space, and not a difference in height, since at the tip's rim the least sideways move can change the height by any amount.
- **Should one huge or stray triangle loosen the tolerance everywhere?** It does. With a floor that reaches to 10^12, the tolerance is 1. Heights on the small triangles are still exact, but a contact may name a triangle that's 0.5 lower, and a path may overlook a dip that's 1 deep. The other choice is a tolerance for each contact, from the triangles that it involves.
- **When do two contacts tie?** When their heights are within half that tolerance of the highest. Comparing exactly would let rounding choose between triangles that really do tie.
- **What does "changes quickly" mean?** That somewhere between two samples, the height differs from either of them by more than `max_change`, or the tip goes between touching and missing. The caller chooses `max_change`.
- **Does a wall always get a sample on top?** Not if it lifts the tip for less than `min_step`, as when the rim only clips it. Samples close in on it until they're `min_step` apart, and stop there as they do at a cliff. So a caller can't take two level samples that close together to mean that there's nothing between them.
- **Does the rim touch what's at exactly the radius?** Yes, so a path at that distance from a wall rides on top of it. To go down beside the wall, keep the tolerance further away. The other choice is a rim that slides past, which would suit cutting an outline.
- **Is a round tip a ball?** Yes, with the tip's radius. There's no tip with a flat middle and a rounded rim.

## Rules that must always hold
1. The tip never sinks into a triangle by more than the tolerance, at any position that's returned.
2. The tip never hovers: it really touches the triangle, the feature and the point that a contact names.
3. Of the triangles that tie, the one with the lowest index is named.
4. Adding triangles never lowers a height, not even by a rounding, and never turns a contact into a miss.
5. A position is a miss exactly when no triangle is beneath the tip.
6. A traced path visits all of its waypoints in order, and steps over no wall or slot: samples are added until the height between each two neighbors stays within `max_change` of both, or they're `min_step` apart. Only a dip narrower than `min_step` can go unseen.

## Other rules
- To allow for rounding, the rim reaches further by about 3 × 10^-14 of its radius or of the triangle's largest x or y, whichever is more. At the very limit of that, rounding still decides, and two triangles can disagree about an edge that they share.
- A path's samples are rounded as coarsely as its waypoints. If those are hundreds of times further out than a wall's triangles and the radius, a path at exactly the radius can still jump on and off that wall.
- A tip has a shaft of its own radius above it, and never goes under an overhang.
- A flat tip that lies on a level face, and on none of its edges, names the point under its axis.
- A waypoint that's repeated at once gets one sample, and a path with no waypoints gets none.
- A model with no triangles is allowed, and every position misses it.
