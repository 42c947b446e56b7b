# tipdrop
Finds the height at which a flat, round or conical tip first touches a model made of triangles, and traces that height along paths. Use it to carve, to probe, or to let a ball ride over a surface.

Add it to your project with `stet add DIR local/tipdrop`, where DIR is this folder.

```stet
import local/tipdrop { Model, Sampling, Tip, Triangle }
import vectors { vec2, vec3 }

fn main() {
  // A ramp that climbs by 3 in every 4 along x.
  ramp = Triangle { a: vec3(0.0, -20.0, 0.0), b: vec3(40.0, 0.0, 30.0), c: vec3(0.0, 20.0, 0.0) }
  model = Model.new([ramp])
  ball = Tip.round(4.0)

  match model.drop(ball, vec2(8.0, 0.0)) {
    some(contact) => Console.print("{contact.height.to_fixed(3)}, on triangle {contact.triangle}'s {contact.feature}")
    none => Console.print("a miss")
  }

  sampling = Sampling { step: 2.0, max_change: 0.5, min_step: 0.01 }
  for sample in model.trace(ball, [vec2(-10.0, 0.0), vec2(20.0, 0.0)], sampling) {
    height = sample.contact.map(contact => contact.height.to_fixed(3)) else "miss"
    Console.print("{sample.position.x.to_fixed(3)} {height}")
  }
}
```
That prints `7.000, on triangle 0's face`, and then the path. demo/main.stet is a longer program, which prints an SVG picture of each tip's path over a carving.

## Calls
| Call | What it does |
|-|-|
| `Tip.flat(radius)`, `Tip.round(radius)` | Makes a disc or a ball. |
| `Tip.cone(radius, degrees)` | Makes a cone, with that whole angle at its point. |
| `Model.new(triangles)` | Indexes the triangles. They needn't be joined, wound one way or have any area. To add some, make a model of `model.triangles + more`. |
| `model.drop(tip, position)` | Returns a `Contact`, or none for a miss. |
| `model.drop_all(tip, positions)` | Does that for each position, on all cores. |
| `model.trace(tip, waypoints, sampling)` | Returns a `Sample` for each stop along the straight lines between the waypoints. Each has a position, and a contact or none. |
| `model.tolerance(tip)` | Returns the distance that's allowed for rounding: 10^-12 of the largest coordinate plus the radius. |

The tip comes down from far above, and z points up. A `Contact` has the `height` of the tip's lowest point, the index of the `triangle`, the `feature` (`:corner(:a)`, `:edge(:bc)`, `:face` and so on) and the `point` that's touched. Heights within half the tolerance of the highest are ties. Those go to the lowest index, and within a triangle to a corner, then an edge, then the face.

A path starts with even steps of at most `step`. Each is halved until the height stays within `max_change` of the samples at both of its ends, or they're `min_step` apart. That looks at the whole stretch between them, so a thin wall or a slot isn't stepped over, however long the step. Only a dip that's narrower than `min_step` can go unseen.

If you cut along a path, mind that the tolerance holds at the samples. A straight move between two of them can be up to `max_change` too low, or by any amount if they're within `min_step`, as at a cliff. There, go up before you go across.

A call fails with a `Problem` for a NaN, a coordinate beyond ±10^25, a radius outside 10^-25 to 10^25, an angle outside 10^-23 to 180, a sampling distance that isn't above 0, or a path that needs more than `max_samples` (ten million, unless you set it).

## Speed
bench/main.stet times a hilly surface of a million triangles. The model takes 0.2 s and about 200 MB to make. On one core, a drop takes about 2 µs if the tip covers a few triangles, and 4 to 17 µs if it covers 3,000. A path's sample takes about one and a half times that.

## What's proved
These hold exactly, with rounding taken into account, for calls that return. They take the height on each single triangle as the package works it out.
- The height is the greatest of any triangle in the model, so the search never passes over one that matters. A position is a miss exactly when the tip misses each triangle.
- The triangle that's named is the first that ties for that height.
- Adding or reordering triangles never lowers a height, and never turns a contact into a miss.
- `drop_all` and each sample of a path have that same height and triangle for their positions.
- A path has a sample at every waypoint. Neighboring samples are both misses, or differ by at most `max_change`, or are within `min_step` (or too close for an F64 to split).

## What's only tested
- That the height on a single triangle is right: the tip sinks into nothing by more than the tolerance, touches the feature and point that it names, and misses only what it can't reach. A slow numerical search judges that, on slivers, walls, contacts at the rim and extreme sizes.
- The size of the tolerance and of a tie, and the order of features within a triangle.
- That a path's samples are in order, on its lines and at most `step` apart, and that no wall or slot hides between them.
