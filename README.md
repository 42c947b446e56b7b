# tipdrop
tipdrop finds how low a flat, round or conical tip can go before it touches a model made of triangles. Use it to plan cuts that a carving machine can run, to probe a surface, or to let a ball ride over one. The tip comes down from far above, and z points up.

Add it to your project with `stet add DIR local/tipdrop`, where DIR is this folder.

## Carving a model
`model.plan_cut` takes a tip, some paths and a `Cutting`, and returns the moves for a machine to make. A path is a list of waypoints, as seen from above. The stock comes off a level at a time. Each path gets one pass at each level, and the tip rides up over the model wherever that's in the way.

| `Cutting` | What it is |
|-|-|
| `top`, `floor` | The top of the stock, and the lowest that the tip may go. |
| `depth` | How much each pass takes off. None takes off more than this plus the accuracy. |
| `allowance` | The least to leave on the model. It's 0 unless you set it. |
| `accuracy` | How much more may be left, to save points. |
| `clearance` | How far to travel above the stock and the model. |
| `resolution` | The size of the machine's steps, if you set it. Do that rather than rounding a cut yourself, which can gouge the model. |
| `max_points` | A cut that needs more is refused. It's ten million unless you set it. |

**Two things could spoil a carving.**
- With a resolution, a slanting leg that comes within a step of touching a wall may stay over it, and leave the stock there uncut, with no warning. To cut beside a wall, keep the path more than a step further from it than the radius plus the allowance, after its waypoints are rounded.
- The allowance is the least that's left, and a sharp cone leaves far more. A cone of 10° with an allowance of 0.5 leaves 5.74 on a level face, and the next cut has to take all of that off.

This program roughs out a pyramid with a wide tip, and finishes it with a small one. Save it as your project's src/main.stet, and run it with `stet run`.

```stet
import local/tipdrop { Cutting, Model, Position, Tip, Triangle }
import vectors { vec2, vec3 }

// Goes back and forth over the stock, which is 30 wide, in that many rows.
fn zigzag(rows: Int) -> List<Position> {
  List.filled_by(2 * rows, i => {
    vec2(if i % 4 is 1 | 2 { 15.0 } else { -15.0 }, 30.0 * F64(i / 2) / F64(rows - 1) - 15.0)
  })
}

fn main() {
  // A pyramid that's 20 wide and 8 high, in stock that's 10 high.
  base = [vec3(10.0, -10.0, 0.0), vec3(10.0, 10.0, 0.0), vec3(-10.0, 10.0, 0.0), vec3(-10.0, -10.0, 0.0)]
  top = vec3(0.0, 0.0, 8.0)
  model = Model.new(List.filled_by(4, i => Triangle { a: base[i], b: base[(i + 1) % 4], c: top }))

  // The machine moves in steps of this size, which three decimals print exactly.
  resolution = 0.001

  // Take off 2 at a time. The allowance is only for the model, so the floor is raised too.
  rough = Cutting { top: 10.0, floor: 0.5, depth: 2.0, allowance: 0.5, accuracy: 0.1, clearance: 3.0, resolution }
  roughing = model.plan_cut(Tip.flat(3.0), [zigzag(11)], rough)

  // Little is left by then, so go the whole depth in one pass, with close rows.
  finish = Cutting { top: 10.0, floor: 0.0, depth: 10.0, accuracy: 0.01, clearance: 3.0, resolution }
  finishing = model.plan_cut(Tip.round(1.5), [zigzag(101)], finish)

  // Each cut is a job of its own, since the tip is changed between them.
  for (name, moves) in [("roughing", roughing), ("finishing", finishing)] {
    Console.print("({name})")
    for move in moves {
      command = if move.motion == :cut { "G1" } else { "G0" }
      Console.print("{command} X{move.to.x.to_fixed(3)} Y{move.to.y.to_fixed(3)} Z{move.to.z.to_fixed(3)}")
    }
  }
}
```
It prints G-code, which starts like this:
```
(roughing)
G0 X-15.000 Y-15.000 Z13.000
G1 X-15.000 Y-15.000 Z8.000
G1 X15.000 Y-15.000 Z8.000
```
Feeds, speeds and changing the tip are up to you. So is raising the tip to the travel height before the first move. A cut doesn't know what an earlier one took off, so check that the wide tip reaches everywhere that the small one goes deep.

## Probing and tracing
A drop finds the tip's height at one position, and a trace samples that height along a path. Don't send a trace to a machine, since a straight move between two of its samples can gouge the model.

```stet
import local/tipdrop { Model, Sampling, Tip, Triangle }
import vectors { vec2, vec3 }

fn main() {
  // A ramp that climbs by 3 in every 4 along x.
  ramp = Triangle { a: vec3(0.0, -20.0, 0.0), b: vec3(40.0, 0.0, 30.0), c: vec3(0.0, 20.0, 0.0) }
  model = Model.new([ramp])
  ball = Tip.round(4.0)

  match model.drop(ball, vec2(8.0, 0.0)) {
    some(contact) => Console.print("{contact.height.to_fixed(3)}, on triangle {contact.triangle}'s {contact.feature}")
    none => Console.print("a miss")
  }

  sampling = Sampling { step: 2.0, max_change: 0.5, min_step: 0.01 }
  for sample in model.trace(ball, [vec2(-10.0, 0.0), vec2(20.0, 0.0)], sampling) {
    height = sample.contact.map(contact => contact.height.to_fixed(3)) else "miss"
    Console.print("{sample.position.x.to_fixed(3)} {height}")
  }
}
```
That prints `7.000, on triangle 0's face`, and then the path. demo/main.stet draws such paths as an SVG picture, and demo/carve/main.stet carves the pyramid.

A `Contact` has the `height` of the tip's lowest point, the index of the `triangle`, the `feature` (`:corner(:a)`, `:edge(:bc)`, `:face` and so on) and the `point` that's touched. A trace starts with even steps of at most `step`. It halves each until the height all along it stays within `max_change` of both of its ends, or they're `min_step` apart.

## Calls
| Call | What it does |
|-|-|
| `Tip.flat(radius)`, `Tip.round(radius)` | Makes a disc or a ball. |
| `Tip.cone(radius, degrees)` | Makes a cone, with that whole angle at its point. |
| `Model.new(triangles)` | Indexes the triangles. They needn't be joined, wound one way or have any area. To add some, make a model of `model.triangles + more`. |
| `model.plan_cut(tip, paths, cutting)` | Returns `Move`s. Each has a `motion`, which is `:cut` or `:travel`, and the point that the tip's lowest point goes straight `to`. |
| `model.drop(tip, position)` | Returns a `Contact`, or none for a miss. |
| `model.drop_all(tip, positions)` | Does that for each position, on all cores. |
| `model.trace(tip, waypoints, sampling)` | Returns `Sample`s. Each has a position, and a contact or none. |
| `model.tolerance(tip)` | Returns the distance that's allowed for rounding. It's 10^-12 of the sum of the largest coordinate and the radius. |

A call fails with a `Problem` if its input breaks one of the [limits](#limits).

## What's proved, and what's only tested
What's proved holds for every call that returns, with rounding taken into account. The tests use random models of very different sizes, with slivers, walls and contacts at the tip's rim, and slow judges that work apart from the package.

### Cuts
**What matters most in a cut is only tested:** that all along every move the tip stays the allowance from the model, that it's accurate, and that no pass takes off too much. What's proved is its form:
- No point is below the floor or repeated at once, and there are no more than `max_points`. A pass has no cut below its level.
- All travel is at one height, which is no lower than the stock's top.
- A pass has a point at each waypoint in order, after any rounding. That's proved of planning a path's legs, and of turning legs into moves. That adjusting them for each level keeps their waypoints is only tested.
- With a resolution, each coordinate is a whole multiple of it, or is a height that's exactly the floor. That such a floor is on a step to within the tolerance, and that no coordinate is infinite or a NaN, is only tested.
- For numbers up to the cut's largest coordinate, going to the nearest step moves one by at most 0.5001 steps. Going up to a step raises it by at most 1.001 steps, and lowers it by at most half the tolerance. Which numbers go which way, and where halfway goes, is only tested.
- A cut is refused for a bad setting or a floor above the top exactly when it has one. Otherwise, the same goes for an accuracy under four steps or a depth under one.
- A cut with a bad waypoint is refused, and a waypoint that's named as bad really is, before or after rounding.

All else that this page says of a cut's levels, passes, travel and refusals is only tested. So is that a cut has few points, and that `plan_cut` ends without a panic.

### Drops, and each sample of a trace
These are proved against the tip as a solid, which meaning.stet describes apart from the solvers. proved.stet has the laws.
- No corner of any triangle is inside the tip by more than the tolerance, and none is that far within the rim at a miss. **For edges and faces, that's only tested.**
- The tip doesn't hover: grown by the tolerance on every side, it reaches the contact's point.
- That point is on the feature and the triangle that the contact names, to within the tolerance.

The first two are proved for a radius of 10^-12 or more, and tested below that. It's also only tested that a tip which is thinner than the tolerance doesn't slip between joined triangles, and that a cone's slope is right for its angle. `Tip.cone` checks on every call that the slope is in range, and would panic if it weren't. No angle that it accepts has been seen to do that.

These are proved too, taking the height on each single triangle as the package works it out:
- The height is the greatest of any triangle, and a position is a miss exactly when the tip misses each one. Adding or reordering triangles never lowers a height, or turns a contact into a miss.
- The triangle that's named is the first that ties. Within it, a corner that ties is named before an edge, and an edge before the face. The size of a tie, the order among corners or among edges, and what's said below of the rim are only tested.

### Traces
It's proved that a trace starts at its first waypoint, ends at its last, and stops at each of the others in order. It's also proved that neighboring samples are within `min_step` (or too close for an F64 to split), or else all of these hold:
- They're both misses, or their heights differ by at most `max_change`.
- The search for a wall between them skips no triangle. Whether one given triangle lifts the moving tip is only tested.
- The search for a dip halves the stretch down to `min_step`, and at each halfway point the tip is no more than `max_change` and the tolerance below them. A piece is skipped only if one triangle holds the tip that high at both ends. That it then holds it all the way is only tested.

So it's only tested that no wall or slot hides between samples. So is that the samples are in order, on the path's lines, at most `step` apart and no more than are needed, that a path from far away meets the model, and that the units make no difference.

### Refusals and speed
It's proved that `model.tolerance` is what the table says, and that a tip, a model, a drop or a trace is refused if it breaks a limit, and otherwise accepted. The exception is `max_samples`: that a trace which is refused really needs more is only tested. `Model.new`, `drop`, `drop_all` and `trace` are proved not to panic, unless they run out of stack or memory. That they end, and how fast, is only tested.

## The fine print
### Limits
A call fails for a NaN, a coordinate beyond ±10^25, a radius outside 10^-25 to 10^25, or an angle outside 10^-23 to 180.

A trace also fails for a sampling distance that isn't above 0, or if it needs more than `max_samples`, which is ten million unless you set it. It fails if a waypoint's x or y is beyond ±(10^12 times the radius, plus 1,000 times the model's largest coordinate), since rounding could then take it past the model. A model with no triangles has no such limit.

A cut also fails for any of these:
- A setting, the travel height, or the radius plus the allowance is beyond ±10^25.
- The depth or the clearance isn't above 0, the allowance is negative, or the floor is above the top.
- The accuracy or the resolution is under 1,000 times the cut's tolerance.
- With a resolution, the accuracy is under four steps, or the depth is under one.
- It needs more than `max_points`.

### How a cut is planned
**Levels** are the top less one depth, less two, and so on, and last the floor. Each path gets its pass at one level, in order, before the next level starts. A path gets no more passes after one where the model held the tip at or above the level all the way. A dip that's narrower than the accuracy may not count, or it may add many passes that cut nothing. With an accuracy of 0.01, a path that ends with the tip 0.002 past a slab's edge can get every pass down to the floor, though none goes below the slab.

**The wanted height** is that of the tip dropped with its radius greater by the allowance, plus a lift. The lift is the allowance, divided for a cone by the sine of half its angle. If that's below the level, or a miss, the level is wanted.

**A pass** goes forward along its path, with a point at each waypoint, and may go straight up or down. It's nowhere below the wanted height, however briefly a wall lifts the tip. It's nowhere more than the accuracy above the highest wanted height that's within the accuracy of there, along the path. A leg whose wanted height is level or evenly sloped is one move, lying on it. A path of one waypoint is a plunge, and an empty path gets nothing.

**The stock that's left** is the top, or if lower, the lowest that an earlier pass on that path came within the accuracy of there, along the path. No pass goes more than the depth plus the accuracy below it.

**Travel** is at the clearance above the top, or above the model's highest corner plus the lift if that's more. For each pass, the tip travels to above the first waypoint, cuts straight down, cuts the pass, and travels straight up.

**With a resolution,** every coordinate is a whole multiple of it, and those rules hold of the rounded points.
- Waypoints go to the nearest step, and halfway goes away from zero. The path runs through the rounded ones, and neighbors that fall together count once.
- Heights and levels go up to a step, since the nearest could be inside the model. With steps of 0.001, a face at 5.0004 is cut at 5.001, and a level of 0.6662 at 0.667. Levels that go to the same step count once.
- Travel is at the nearest step, or else the first that's above the stock and every pass.
- Between waypoints, a point may be up to a step from the path's line. So a wanted height up to a step to either side counts for the accuracy, and that's how a slanting leg can come to go over a wall.
- An even leg is one move, less than a step above the wanted height, unless earlier passes went over such a wall and left more stock than one pass may take off. Then it stays over the wall too. In a pass whose level crosses it, a slanting leg on an even slope may get a step up or down at its waypoints, which is tiny unless it goes over a wall.

### What a trace can miss
A dip that's narrower than `min_step` can go unseen. A wall that lifts the tip for less than `min_step` gets samples that close together around it, but maybe none on top. So two such samples can be level, or a whole trace can be misses, with a wall between them.

### Rounding, ties and the rim
A cut has its own tolerance. Its radius includes the allowance, and its largest coordinate counts the waypoints, the top, the floor and the travel height, as well as the model. One huge or stray triangle loosens either tolerance for the whole model.

Heights within half the tolerance of the highest are ties. Those go to the lowest index, and within a triangle to a corner, then an edge, then the face.

The rim is part of the tip, and touches whatever is at its radius, to within rounding. To go down beside a wall, stay the tolerance further away than the radius plus any allowance.

A tie at the rim is settled exactly if the input is in whole numbers up to a million, no face there climbs by more than 100 in 1, and the edges there are tangent to the rim or lead away from it. Otherwise rounding can put an edge that's nearly tangent just inside. The contact may then be up to 100,000 tolerances along that edge from the corner, with the height that it has there, and name that edge's triangle.

### Speed
bench/main.stet times a hilly surface of a million triangles. The model takes 0.2 s and about 200 MB to make. On one core, a drop takes about 2 µs if the tip covers a few triangles, and 4 to 17 µs if it covers 3,000. A trace's sample takes half as long again, and a cut's point 0.1 to 0.6 ms.

What costs is how many triangles are near the tip, as seen from above, and hardly how tall the model is or how it's turned. These are slower:
- On a floor that's level but for rounding, a wide flat tip takes up to four times as long as on an exactly level one.
- On a fan of 100,000 long, thin triangles, a drop takes 25 µs.
- A cut over a lying cylinder of 2,880 triangles takes up to half as long again if it's turned. With a million, it takes up to seven times as long, and the model takes about a second to make, and more memory.
- Long, thin triangles are slow if they climb along their length, so that cut takes six to ten times as long with one end raised. They're also slow at a slant if the tip's radius is under 10^-12.

A cut is planned on one core, and more levels cost almost nothing. A finishing raster of 161 lines over a dome of 12,800 triangles takes about a second, and has 8,300 points. On curves, an accuracy that's 100 times finer gives up to 10 times the points, and one that's far too fine can take minutes to reach `max_points`. Ten million points take 250 MB, or about 1 GB if each is a waypoint.

On curves, a resolution adds about a tenth to the points if the accuracy is ten steps, and a quarter if it's four. Legs that aren't along an axis or a diagonal then take up to twice as long, or three times for an even slope that levels cross.
