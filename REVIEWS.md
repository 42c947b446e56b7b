# Reviews

## 2027-01-09, at 8df8187
Two bugs, both in cuts. None was found in drops or traces.

### What was tried
All of it went through a separate program that imports the package.
- 24,000 random cuts, most with a resolution, over boxes, pits, ramps, thin walls and rough ground, with paths at and near the tip's radius from an edge. A judge with its own geometry checked gouges, the accuracy, steps, levels, waypoints, even legs and an exact `max_points`. All passed. It didn't check how much a pass takes off, which is bug 1.
- 20,000 traces over such models, for heights, spacing, and hidden walls and dips. All passed.
- 180,000 drops on meshes that were given twice, wound both ways. The first copy was always named.
- Over 500,000 cuts with odd numbers: sizes from 1e-24 to 1e24, needles, triangles with no area and tiny clearances. None panicked, took over a second, or gave a NaN or a point off the steps.
- Times with each tip, with a resolution and without, straight and turned, on ten models of up to 320,000 triangles.

### Bug 1: with a resolution, one pass can take off ten depths at once
**Input.** A ramp, (0, -300, 0), (48, 0, 12), (0, 300, 0), and an upright wall, (-40, -28.7497, 12), (80, 61.2503, 12), (80, 61.2503, 0). A flat tip of radius 1, and the path (0, 0), (40, 30), which runs 1.00024 from the wall. The top is 12, the floor 0, the depth 1, the accuracy 0.01, the clearance 2 and the resolution 0.001.

**Right answer.** No pass goes more than the depth, and the accuracy, below what the earlier ones cut, since README.md says that `depth` is "how much each pass takes off". It lets this leg go over the wall, but a pass that goes down beside it has to be led up to. With no resolution, the passes do step down by 1.

**What it did.** The first pass is at 11. The next ten cross the whole leg at 12, on top of the wall, and cut nothing but a plunge at each end. The last goes from (0, 0, 0.25) to (40, 30, 10.25) in one move, through stock that's 10.75 deep at the start. That could break the tool, and there's no warning. README.md also says that such a leg's steps at its waypoints are tiny, and here they're up to 11 high.

It's easy to meet. With a ramp along a wall at a random angle, and a path 0.000001 further out than the radius, it happened at 72 of 300 angles. At 0.0005 further out it was 58, and at 0.001 none.

### Bug 2: a cut over a small cylinder takes minutes if the cylinder is turned
**Input.** A lying cylinder as CAD programs export it, with 1,440 sides of two triangles each, and no ends. Its corners are (±40, 15 cos a, 15 + 15 sin a). One path zigzags between x = -40 and 40, in 801 lines that are 0.1 apart from y = -40 to 40. Turn the cylinder by 45° about z. The tip is flat, of radius 3. The top and the depth are 30, the floor 0, the accuracy 0.01 and the clearance 2, with no resolution.

**Right answer.** About 4 s. That's what the same job takes with the path turned by -45° instead, and both give 54,862 points.

**What it did.** It took 380 s, for a model of 2,880 triangles. With 720 sides it took 145 s against 3.3 s, or 68 s against 3.8 s with a ball. README.md does call long, thin, slanting triangles slow, but its example has 100,000 of them, and a point here costs over ten times what it gives for a million triangles.

### For the owner to decide
README.md or NOTES.md names each of these, and each could hurt a user.
1. **A slanting leg that's within half a step of touching a wall may ride on top of it in every pass,** and leave all the stock beside it with no warning. A path that's clear of the wall can be brought that near by rounding its waypoints.
2. **Heights go up to a step, where the ticket says the nearest** (the open questions in NOTES.md). With steps of 0.001, a level of 0.6662 is cut at 0.667, and a floor of 0.0004 at 0.001. That's the safe side, but it's still unconfirmed.
3. **A trace can be all misses across a wall.** Take the triangle (0.3, 0.9999999, 0), (0.3, 0.9999999, 5), (0.3, 3, 0), a flat tip of radius 1, the path (-10, 0), (10, 0), a step of 10 and a `min_step` of 0.01. All 13 samples miss, though the tip is lifted to 5 at x = 0.3.
4. **One stray triangle makes a contact name the wrong one.** With a triangle out at 1e12, and level squares at 5 and 5.4, a drop has the height 5.4 but names the lower square, and a point on it. A cut with an accuracy of 0.01 is refused, and the message doesn't point to the stray.
5. **An accuracy that's far too fine is slow to be refused.** At 1e-7, a raster that takes 0.7 s at 0.01 took 17 s to reach a `max_points` of one million, a tenth of the default.

## 2027-01-09, at f0264bd
Two more bugs, both in drops, and both about ties. The second is small. Nothing new was found in cuts, and the code is the same as at the review above, so its bugs are still open.

### What was tried
All of it went through separate programs that import the package, and looked where the review above didn't.
- 19,900 random cuts, with each tip, allowances, resolutions and accuracies up to several depths. They were judged on how much each pass takes off, on gouges, and on finishing a path too early. All passed. Their paths weren't aimed at walls, as bug 1 above needs.
- 300,000 drops against 60-digit arithmetic, on models with corners on a grid, which are full of exact ties and contacts at the rim. No miss was wrong, no height was out by 0.00001, and `drop_all` always agreed with `drop`. In 47 the wrong triangle was named, which led to bug 4.
- Times and numbers of points for zigzags, spirals, rings and spokes, with five tips on 14 models. Those had terraces, voxels, pins, wires, corners rounded to 32 bits, and a bowl, a fillet and a countersink that fit the tip exactly. No cut took over about 10 s.
- 500,000 waypoints in one path, 500,000 paths, and 1,100 levels. Time grew no faster than the job, memory peaked at about 300 MB, and too many levels were refused within a second.
- Both of README.md's examples, pasted into new projects, ran. A caller's drops, traces and cuts gave the same sums of heights in its tests, in JavaScript and in WebAssembly.

### Bug 3: a flat tip takes minutes on a floor that's level but for rounding
**Input.** A level plate that was drawn with y up, and stood on z by the usual quarter turn. It has 708 by 708 cells of two triangles each, in rows as in bench/main.stet, with corners (100 i / 708, 0, 100 j / 708). Turn each corner to (x, y cos a - z sin a, y sin a + z cos a), with a = π/2. As an F64, that cosine is 6e-17, so the heights run from 0 to 6e-15, far inside the tolerance of 1e-10. Drop a flat tip of radius 10 at (i / 3, -j / 3), for each i and j under 300.

**Right answer.** Under a second. With the cosine put as exactly 0, it takes 0.36 s, and every drop names the same triangle. README.md gives 4 to 17 µs for a tip that covers 3,000 triangles, and says that how tall a model is makes little difference.

**What it did.** It took 178 s on one core, which is 500 times as long. With a radius of 3, which is README.md's own case, it took 16 s against 0.24 s, or 180 µs a drop. Traces suffer too: the benchmark's path took 70 s against 0.17 s with a radius of 10.

A plate at a height of 5 was slow as well. It was quick with a ball, in a cut, or if the rounding tilted the plate the other way. Nothing in the model or the answers would tell a user what's wrong.

### Bug 4: a tie at a shared corner can go to the higher index
**Input.** Triangle 0 is (4, 3, 0), (19, -17, 0), (8, 6, 0), and triangle 1 is (4, 3, 0), (8, 6, 0), (-11, 23, 10). Drop a flat tip of radius 5 at (0, 0).

**Right answer.** Triangle 0's corner a, at a height of 0. The shared corner is exactly 5 from the axis, and every other point of both triangles is further. SPEC.md gives ties to the lowest index, and README.md says that triangles which share a corner tie on it.

**What it did.** It named triangle 1's edge ca, at a height of 5.3e-8, where the tolerance is 2.8e-11. Triangle 1 alone also gives that edge, and not its corner. A ball and a cone name the same edge.

This needs an edge that's tangent to the rim at its corner. The height is within the tolerance as a distance in space, so it only matters to a caller who goes by the triangle or the feature.

### For the owner to decide
README.md allows both of these, and each could hurt a user. They're numbered on from the list above.

6. **A narrow dip can add many passes that cut nothing.** Take a level square out to ±10 at z = 5, a flat tip of radius 1, top 6, floor 0, depth 0.1 and accuracy 0.01. The path (0, 0), (10.998, 0) gets 10 passes. If it ends at 11.002, just off the edge, it gets 60, and none goes below 5. So the machine runs six times as long for the same result.
7. **A sharp cone leaves far more than the allowance on a level face.** Over that square, a cone of 10° with an allowance of 0.5 cuts at 10.74, and leaves 5.74. That's the lift that the ticket asked for, but README.md's table calls the allowance "how much to leave on the model". A finishing cut that goes the whole depth in one pass, as in its example, would then meet eleven times what the user expects.
