# tipdrop
Finds the height at which a flat, round or conical tip first touches a model made of triangles, traces that height along paths, and plans cuts that a machine can run. Use it to carve, to probe, or to let a ball ride over a surface.

Add it to your project with `stet add DIR local/tipdrop`, where DIR is this folder.

```stet
import local/tipdrop { Model, Sampling, Tip, Triangle }
import vectors { vec2, vec3 }

fn main() {
  // A ramp that climbs by 3 in every 4 along x.
  ramp = Triangle { a: vec3(0.0, -20.0, 0.0), b: vec3(40.0, 0.0, 30.0), c: vec3(0.0, 20.0, 0.0) }
  model = Model.new([ramp])
  ball = Tip.round(4.0)

  match model.drop(ball, vec2(8.0, 0.0)) {
    some(contact) => Console.print("{contact.height.to_fixed(3)}, on triangle {contact.triangle}'s {contact.feature}")
    none => Console.print("a miss")
  }

  sampling = Sampling { step: 2.0, max_change: 0.5, min_step: 0.01 }
  for sample in model.trace(ball, [vec2(-10.0, 0.0), vec2(20.0, 0.0)], sampling) {
    height = sample.contact.map(contact => contact.height.to_fixed(3)) else "miss"
    Console.print("{sample.position.x.to_fixed(3)} {height}")
  }
}
```
That prints `7.000, on triangle 0's face`, and then the path. demo/main.stet is a longer program, which prints an SVG picture of each tip's path over a carving.

## Roughing out a carving, and finishing it
A carving takes two cuts over the same model. The first takes the stock off a level at a time with a wide tip, and leaves an allowance. The second takes off that allowance with a small one.

```stet
import local/tipdrop { Cutting, Model, Position, Tip, Triangle }
import vectors { vec2, vec3 }

// Goes back and forth over the stock, which is 30 wide, in that many rows.
fn zigzag(rows: Int) -> List<Position> {
  List.filled_by(2 * rows, i => {
    vec2(if i % 4 is 1 | 2 { 15.0 } else { -15.0 }, 30.0 * F64(i / 2) / F64(rows - 1) - 15.0)
  })
}

fn main() {
  // A pyramid that's 20 wide and 8 high, in stock that's 10 high.
  base = [vec3(10.0, -10.0, 0.0), vec3(10.0, 10.0, 0.0), vec3(-10.0, 10.0, 0.0), vec3(-10.0, -10.0, 0.0)]
  top = vec3(0.0, 0.0, 8.0)
  model = Model.new(List.filled_by(4, i => Triangle { a: base[i], b: base[(i + 1) % 4], c: top }))

  // The machine moves in steps of this size, which three decimals print exactly.
  resolution = 0.001

  // Take off 2 at a time. The allowance is only for the model, so the floor is raised too.
  rough = Cutting { top: 10.0, floor: 0.5, depth: 2.0, allowance: 0.5, accuracy: 0.1, clearance: 3.0, resolution }
  roughing = model.plan_cut(Tip.flat(3.0), [zigzag(11)], rough)

  // Little is left by then, so go the whole depth in one pass, with close rows.
  finish = Cutting { top: 10.0, floor: 0.0, depth: 10.0, accuracy: 0.01, clearance: 3.0, resolution }
  finishing = model.plan_cut(Tip.round(1.5), [zigzag(101)], finish)

  // Each cut is a job of its own, since the tip is changed between them.
  for (name, moves) in [("roughing", roughing), ("finishing", finishing)] {
    Console.print("({name})")
    for move in moves {
      command = if move.motion == :cut { "G1" } else { "G0" }
      Console.print("{command} X{move.to.x.to_fixed(3)} Y{move.to.y.to_fixed(3)} Z{move.to.z.to_fixed(3)}")
    }
  }
}
```
That prints G-code, and demo/carve/main.stet is a copy to run. Feeds, speeds and changing the tip are up to you. So is raising the tip to the travel height before the first move. A cut doesn't know what an earlier one took off, so check that the wide tip reaches everywhere that the small one goes deep.

## Calls
| Call | What it does |
|-|-|
| `Tip.flat(radius)`, `Tip.round(radius)` | Makes a disc or a ball. |
| `Tip.cone(radius, degrees)` | Makes a cone, with that whole angle at its point. |
| `Model.new(triangles)` | Indexes the triangles. They needn't be joined, wound one way or have any area. To add some, make a model of `model.triangles + more`. |
| `model.drop(tip, position)` | Returns a `Contact`, or none for a miss. |
| `model.drop_all(tip, positions)` | Does that for each position, on all cores. |
| `model.trace(tip, waypoints, sampling)` | Returns a `Sample` for each stop along the straight lines between the waypoints. Each has a position, and a contact or none. |
| `model.plan_cut(tip, paths, cutting)` | Returns the `Move`s that cut along each list of waypoints. Each has a `motion`, which is `:cut` or `:travel`, and the point that the tip's lowest point goes straight `to`. |
| `model.tolerance(tip)` | Returns the distance that's allowed for rounding: 10^-12 of the largest coordinate plus the radius. One huge triangle loosens it for the whole model. |

The tip comes down from far above, and z points up. A `Contact` has the `height` of the tip's lowest point, the index of the `triangle`, the `feature` (`:corner(:a)`, `:edge(:bc)`, `:face` and so on) and the `point` that's touched. Heights within half the tolerance of the highest are ties. Those go to the lowest index, and within a triangle to a corner, then an edge, then the face.

The rim is part of the tip, and touches whatever is at its radius, to within rounding. To go down beside a wall, stay `model.tolerance(tip)` further away than that.

A tie at the rim is settled exactly if the input is in whole numbers up to a million, no face there climbs by more than 100 in 1, and the edges there are tangent to the rim or lead away from it. Otherwise rounding can put an edge that's nearly tangent just inside. The contact may then be up to 100,000 tolerances along that edge from the corner, with the height that it has there, and name that edge's triangle.

A path starts with even steps of at most `step`. Each is halved until the height stays within `max_change` of the samples at both of its ends, or they're `min_step` apart. That looks at the whole stretch between them, so a thin wall or a slot isn't stepped over, however long the step. Only a dip that's narrower than `min_step` can go unseen. A wall that lifts the tip for less than `min_step` gets samples that close together around it, but maybe none on top.

Don't send a trace to a machine. The tolerance holds only at its samples, and a straight move between two of them can gouge the model. Use `plan_cut` for that.

A call fails with a `Problem` for a NaN, a coordinate beyond ±10^25, a radius outside 10^-25 to 10^25, an angle outside 10^-23 to 180, a sampling distance that isn't above 0, or a path that needs more than `max_samples` (ten million, unless you set it).

A trace is also refused if a waypoint's x or y is beyond ±(10^12 times the radius, plus 1,000 times the model's largest coordinate). Samples are rounded as coarsely as their waypoints, so from further out they could pass the model by. A model with no triangles has no such limit.

## Cuts
| `Cutting` | What it is |
|-|-|
| `top`, `floor` | The top of the stock, and the lowest that the tip may go. |
| `depth` | How much each pass takes off. None takes off more than this plus the accuracy. |
| `allowance` | How much to leave on the model. It's 0 unless you set it. |
| `accuracy` | How much more than that may be left, to save points. |
| `clearance` | How far to travel above the stock and the model. |
| `max_points` | A cut that needs more is refused. It's ten million unless you set it. |
| `resolution` | The size of the machine's steps. There's none unless you set it. |

**Levels** are the top less one depth, less two, and so on, and last the floor. Each path gets its pass at one level, in order, before the next level starts. A path gets no more passes after one where the model held the tip at or above the level all the way. Dips narrower than the accuracy may not count.

**The wanted height** is that of the tip dropped with its radius greater by the allowance, plus a lift. The lift is the allowance, divided for a cone by the sine of half its angle. If that's below the level, or a miss, the level is wanted.

**A pass** goes forward along its path, with a point at each waypoint, and may go straight up or down. It's nowhere below the wanted height, however briefly a wall lifts the tip. It's nowhere more than the accuracy above the highest wanted height that's within the accuracy of there, along the path. Where the wanted height is level or evenly sloped from one waypoint to the next, that's one move, lying on it. A path of one waypoint is a plunge, and an empty path gets nothing.

**The stock that's left** at each place is the top, or if lower, the lowest that an earlier pass on that path came within the accuracy of there, along the path. No pass goes more than the depth plus the accuracy below it.

**Travel** is at the clearance above the top, or above the model's highest corner plus the lift if that's more. For each pass, the tip travels to above the first waypoint, cuts straight down, cuts the pass, and travels straight up. No point is repeated at once.

**With a resolution,** every coordinate is a whole multiple of it, and the rules above hold of those very points. Set it rather than rounding a cut yourself, which can gouge the model.
- Waypoints go to the nearest step, and halfway goes away from zero. The path runs through the rounded ones, and neighbors that fall together count once.
- **A pass's heights go up to a step,** since the nearest could be inside the model, or below the level or the floor. Over a face at 5.0004, with steps of 0.001, the pass is at 5.001. An even leg is still one move, less than a step above the wanted height, unless that would take off too much. Levels go up too, so one of 0.6662 is cut at 0.667, and those that go to the same step count once.
- Travel is at the nearest step, or else the first that's above the stock and every pass.
- Between waypoints, a point may be up to a step from the path's line. So a wanted height up to a step to either side counts for the accuracy, and a slanting leg may go over a wall that it passes that closely. To go down beside one, stay a step further away, after rounding.
- **The depth comes before one move.** If earlier passes went over such a wall, and left more stock than one pass may take off, the later ones stay over it too, even on an even slope. That stock is never cut.

**A cut's tolerance** is 10^-12 of the largest coordinate plus the enlarged radius. That counts the waypoints, the top, the floor and the travel height, as well as the model. To go down beside a wall, stay that much further away than the enlarged radius.

A cut fails with a `Problem` for a NaN; a setting, waypoint, travel height or enlarged radius beyond ±10^25; a depth or clearance that isn't above 0; a negative allowance; a floor above the top; an accuracy under 1,000 times its tolerance; or more than `max_points`. With a resolution, it also fails if that isn't above 0 or is under 1,000 times the tolerance, if the accuracy is under four steps, or if the depth is under one.

## Speed
bench/main.stet times a hilly surface of a million triangles. The model takes 0.2 s and about 200 MB to make. On one core, a drop takes about 2 µs if the tip covers a few triangles, and 4 to 17 µs if it covers 3,000. A path's sample takes about one and a half times that.

A floor that's level but for rounding takes about as long as a slope, which for a wide flat tip is up to four times as long as an exactly level one.

How tall a model is makes little difference, and nor does turning it about z. What costs is how many triangles are near the tip, as seen from above. On a fan of 100,000 long, thin ones, a drop takes 25 µs. A cut over a lying cylinder of 2,880 takes up to one and a half times as long if it's turned. With a million, that's up to seven times, and the turned model takes about a second to make, and more memory. Long, thin triangles are slower if they climb along their length: that cut takes six to ten times as long with one end raised. They're also slow at a slant if the tip's radius is under 10^-12.

A cut is planned on one core. A finishing raster of 161 lines over a dome of 12,800 triangles takes about a second, and has 8,300 points. On the million triangles, a point takes 0.1 to 0.6 ms. Each path is worked out once, so more levels cost almost nothing. On curves, an accuracy that's 100 times finer gives up to 10 times the points, and a cut that's far too fine can take minutes to reach `max_points`. Ten million points take 250 MB, or about 1 GB if each is a waypoint.

On curves, a resolution adds about a tenth to the points if the accuracy is ten steps, and a quarter if it's four. Legs along an axis or a diagonal take about as long. Other legs take up to about twice as long, since they have to clear the model to either side too. An even slope among those takes three times as long if levels cross it, and may get a step up or down at its waypoints in those passes. That's tiny, unless they go over a wall.

## What's proved
These hold for every call that returns, with rounding taken into account. What's said of a contact holds for `drop`, `drop_all` and each sample of a trace.

**Against the tip as a solid.** meaning.stet describes it apart from the solvers, and proved.stet has these laws.
- No corner of any triangle is inside the tip by more than the tolerance, and none is that far within the rim at a miss. For the rest of a triangle, that's only tested.
- A contact's point is on the feature and the triangle that it names, to within the tolerance.
- The tip doesn't hover: grown by the tolerance on every side, it reaches that point.

The first and the last are proved for a radius of 10^-12 or more, and tested below that. They take a cone by its slope, and working that out from its angle is only tested.

**Choosing among triangles.** These take the height on each single triangle as the package works it out.
- The height is the greatest of any triangle in the model, so the search never skips one that matters. A position is a miss exactly when the tip misses each triangle.
- The triangle that's named is the first that ties for that height. Within it, a corner that ties is named before an edge, and an edge before the face.
- Adding or reordering triangles never lowers a height, and never turns a contact into a miss.

**Traces.**
- A trace starts at its first waypoint, ends at its last, and stops at each of the others in order, even where it comes back to a place.
- Neighboring samples are within `min_step` (or too close for an F64 to split), or else all of these hold:
  - They're both misses, or their heights differ by at most `max_change`.
  - The search for a wall between them skips no triangle. Whether one given triangle lifts the moving tip is only tested.
  - The search for a dip between them halves the stretch all the way down to `min_step`. At each halfway point, the tip is no more than `max_change` and the tolerance below them. A piece is skipped only if one triangle holds the tip that high at both ends. That it then holds it all the way is only tested.

**Cuts.** What's proved is the form of a cut. That it clears the model, is accurate, keeps to the depth, and has the right passes at the right levels is only tested.
- No point is below the floor or repeated at once, and there are no more than `max_points`.
- All travel is at one height, which is no lower than the stock's top.
- A pass has no cut below its level.
- A pass has a point at each waypoint in order, after any rounding. That's proved of planning a path's legs, and of turning legs into moves. In between, the legs are adjusted for each level, and that this keeps their waypoints is only tested.
- With a resolution, each coordinate is a whole multiple of it, or else is a height that's exactly the floor. That such a floor is on a step to within the tolerance, and that no coordinate is infinite or a NaN, is only tested.
- Going to the nearest step moves a number by at most 0.5001 of a step. Going up to a step raises it by at most 1.001 steps, and never lowers it by more than half the tolerance. Both are for numbers up to the cut's largest coordinate. Which numbers are rounded which way, and where halfway goes, is only tested.
- A setting that's a NaN, beyond the limits or of the wrong sign is refused, and so is a floor above the top. No other cut is refused for those reasons.
- Otherwise, an accuracy under four steps or a depth under one is refused, and no other cut is refused for those reasons.
- A cut with a bad waypoint is refused, and a waypoint that's named as bad really is, before or after rounding.

**Calls.**
- `model.tolerance` is what the table above says.
- A tip, a model, a drop or a trace is refused if it breaks a limit that's given above. Otherwise it's accepted, except that a trace may be refused for needing more than `max_samples`. That it really needs them is only tested.
- `Model.new`, `drop`, `drop_all` and `trace` don't panic, unless they run out of stack or memory. That they end is only tested.

## What's only tested
- That no point inside an edge or a face is in the tip by more than the tolerance, or is beneath a miss. A slow numerical search judges that, on slivers, walls, joined surfaces, contacts at the rim and extreme sizes.
- That a tip which is thinner than the tolerance doesn't slip between joined triangles. The first law says nothing of such a tip.
- That a path's samples between waypoints are in order, on its lines and at most `step` apart.
- That no wall or slot hides between samples. Paths are probed between them, and sent over walls and slots that are only just large enough to count, at sizes from 10^-17 to 10^18 and far from the origin.
- That a path which is aimed at a square meets it, from as far away as is allowed.
- That the units make no difference: scaling everything by a power of two scales a path exactly.
- That a path gets no more samples than it needs, on a few simple shapes, and is accepted if they just fit in `max_samples`.
- That what's at the rim is touched despite rounding, and that triangles which share a corner or an edge tie on it. That includes the limits above for a tie at the rim.
- That a search has few boxes to open, on surfaces of any height, with stray triangles far away, and among long strips at any angle. A script holds floors that are level but for rounding, and models that are turned, to ten times the usual time.
- That all along a cut's moves, the tip stays the allowance from every triangle. The slow search judges that over whole moves, on slivers, walls and contacts at the rim, at any size.
- That a pass goes forward along its lines, is nowhere below the wanted height, and is within the accuracy. Drops judge that on random models, with needles and specks for tips, and down to the finest accuracy.
- That no pass takes off more than the depth plus the accuracy. Each of those cuts is measured against its own earlier passes.
- That all three of those hold on a machine's steps, from the coarsest to the finest, and beside walls and spikes that only a point off the path's line could hit.
- That an even leg is one move, that a cut has few points, and that a path is finished as early as it should be, and no earlier.
- A cut's levels and their order, its travel height, and that it goes straight down and up.
- A cut's other refusals, that it's accepted if it just fits in `max_points`, and that `plan_cut` ends without a panic.
- The size of a tie, and the order among a triangle's corners or among its edges.
- The parts of the proofs above that are called tested there.

## What's checked at run time
`Tip.cone` checks that the slope that it works out is in range, and would panic if it weren't. No angle that it accepts has been seen to do that.
