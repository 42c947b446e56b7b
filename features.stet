// Solves for a tip's contact with the corners, edges and face of one triangle.
//
// The tip is convex, so it rests on a triangle either where it's tangent to the face, or where it's
// tangent to an edge, or on a corner. Each solver proposes a real point of the triangle, so none
// can hold the tip too high, and the highest of them is the answer.

part proofs/corners, proofs/edges, proofs/faces, proofs/on_feature, proofs/touching
part proofs/solvers_under_band

import vectors { vec2, vec3 }
import ./bands { Band }
import ./geometry { Point, Position, Triangle, at_x, is_position, larger, rounding, smaller }
import ./meaning {
  is_all_within, is_between, is_on, is_on_border, is_on_edge, is_on_face, is_within,
}
import ./proofs/arithmetic
import ./proofs/lengths { hypotenuse }
import ./tip { Tip }

pub type Corner = a | b | c
pub type Edge = ab | bc | ca
pub type Feature = corner(Corner) | edge(Edge) | face

// With its lowest point at `height`, the tip touches `point`.
data Touch { height: F64, point: Point }

// Features that tie are preferred in this order.
const all: [Feature; 7] = [
  :corner(:a),
  :corner(:b),
  :corner(:c),
  :edge(:ab),
  :edge(:bc),
  :edge(:ca),
  :face,
]

// The height at which the tip rests on this triangle alone, or minus infinity if it passes by.
pub fn height(tip: Tip, at: Position, triangle: Triangle) -> F64 {
  claim result >= -F64.infinity()
  claim every feature: Feature {
    not (touch(tip, at, triangle, feature) is some(found) and found.height > result)
  }

  claim result == -F64.infinity()
    or any feature: Feature { touch(tip, at, triangle, feature)?.height == result }

  var highest = -F64.infinity()
  for feature in all {
    if touch(tip, at, triangle, feature) is some(found) { highest = larger(found.height, highest) }
  }

  highest
}

// The same for a tip at the origin, and a line from one point to another.
pub inline fn height_on_segment(tip: Tip, reach: F64, start: Point, end: Point) -> F64 {
  at = vec2(0.0, 0.0)
  touches = [
    touch_corner(tip, at, reach, start),
    touch_corner(tip, at, reach, end),
    touch_edge(tip, at, reach, start, end),
  ]

  var highest = -F64.infinity()
  for each in touches {
    if each is some(found) { highest = larger(found.height, highest) }
  }

  highest
}

// The same for a tip at the origin and a face, leaving out its corners and edges.
pub fn height_on_face(tip: Tip, triangle: Triangle) -> F64 {
  touch_face(tip, vec2(0.0, 0.0), triangle)?.height else -F64.infinity()
}

// The first feature that holds the tip at `level` or above, and the point where it does.
pub fn first_reaching(tip: Tip, at: Position, triangle: Triangle, level: F64) -> (Feature, Point)? {
  claim match result {
    some((feature, point)) => is_first_reaching(tip, at, triangle, level, feature, point)
    none => every feature: Feature { not reaches(tip, at, triangle, feature, level) }
  }

  for feature in all {
    if touch(tip, at, triangle, feature) is some(found) and found.height >= level {
      return (feature, found.point)
    }
  }

  none
}

// The feature holds the tip at `level` or above, at that point, and none of a simpler kind does.
pub spec fn is_first_reaching(
  tip: Tip,
  at: Position,
  triangle: Triangle,
  level: F64,
  feature: Feature,
  point: Point,
) -> Bool {
  found = touch(tip, at, triangle, feature) else return false
  found.height >= level and identical(found.point, point) and every other: Feature {
    if dimension(other) < dimension(feature) { not reaches(tip, at, triangle, other, level) }
  }
}

spec fn dimension(feature: Feature) -> Int {
  match feature {
    :corner(_) => 0
    :edge(_) => 1
    :face => 2
  }
}

spec fn reaches(tip: Tip, at: Position, triangle: Triangle, feature: Feature, level: F64) -> Bool {
  touch(tip, at, triangle, feature) is some(found) and found.height >= level
}

// Returns none if the feature is out of reach, or if the tip would slide off it onto its border.
inline fn touch(tip: Tip, at: Position, triangle: Triangle, feature: Feature) -> Touch? {
  reach = reach_with_margin(tip, triangle)
  match feature {
    :corner(:a) => touch_corner(tip, at, reach, triangle.a)
    :corner(:b) => touch_corner(tip, at, reach, triangle.b)
    :corner(:c) => touch_corner(tip, at, reach, triangle.c)
    :edge(:ab) => touch_edge(tip, at, reach, triangle.a, triangle.b)
    :edge(:bc) => touch_edge(tip, at, reach, triangle.b, triangle.c)
    :edge(:ca) => touch_edge(tip, at, reach, triangle.c, triangle.a)
    :face => touch_face(tip, at, triangle)
  }
}

// Corners and edges are touched from a little further away than the radius. Otherwise rounding
// would decide whether the rim meets one, anew for each triangle and each sample of a path. And a
// face could leave a contact to an edge that finds it just out of reach, so that the tip fell
// through.
pub fn reach_with_margin(tip: Tip, triangle: Triangle) -> F64 {
  tip.radius + rounding * larger(tip.radius, triangle.horizontal_magnitude())
}

fn touch_corner(tip: Tip, at: Position, reach: F64, corner: Point) -> Touch? {
  distance_squared = (corner.xy() - at).length_squared()
  if distance_squared > reach * reach { return none }

  Touch { height: corner.z - tip.rise(distance_squared), point: corner }
}

inline fn touch_edge(tip: Tip, at: Position, reach: F64, one: Point, other: Point) -> Touch? {
  // Triangles that share an edge get the same answer from it, whichever way round they have it.
  (start, end) = left_to_right(one, other)
  span = end - start
  run = span.xy().length()

  // The top corner of a vertical edge is always met first. An edge counts as one if its run is lost
  // in the rounding of the radius, and is also too short for the prover to follow a division by.
  if run < smaller(F64.epsilon() * tip.radius, 2e-28) { return none }

  // Near the rim, a rounding of this moves the contact by its square root. Dividing last keeps it
  // exact for a tangent in whole numbers.
  offset = start.xy() - at
  aside = (span.xy().cross(offset) / run).abs()
  if aside > reach { return none }

  (along, rise) = rest_on_line(tip, aside, run, span.z)
  fraction = (along - (span.xy() / run).dot(offset)) / run
  if not 0.0 < fraction < 1.0 { return none }
  if leads_away(tip, offset, span.xy()) or leads_away(tip, end.xy() - at, -span.xy()) {
    return none
  }

  point = start + span * fraction
  Touch { height: point.z - rise, point }
}

// Whether an edge starts at the rim or beyond, and only gets further from the axis. The tip can
// then touch nothing but its corner, though rounding may find a contact just past that.
fn leads_away(tip: Tip, offset: Position, span: Position) -> Bool {
  offset.length_squared() >= tip.radius * tip.radius and offset.dot(span) >= 0.0
}

// An endless line passes the tip's axis at the distance `aside`, and climbs by `climb` in each
// `run`. Returns how far along the line the tip touches it, measured horizontally from the line's
// nearest point, and how far above the tip's lowest point that is.
pub fn rest_on_line(tip: Tip, aside: F64, run: F64, climb: F64) -> (F64, F64) {
  half_chord = larger((tip.radius - aside) * (tip.radius + aside), 0.0).sqrt()
  uphill_rim = if climb == 0.0 { 0.0 } else { half_chord.copysign(climb) }
  match tip.shape {
    :flat => (uphill_rim, 0.0)
    :round => {
      // The line's vertical plane cuts the ball in a circle, whose radius is the half chord.
      length = (run * run + climb * climb).sqrt()
      (half_chord * (climb / length), tip.radius - half_chord * (run / length))
    }
    :cone(slope) => {
      // It cuts the cone in a hyperbola, which is tangent only to lines less steep than the cone.
      excess = (slope * run - climb) * (slope * run + climb)
      tangent = if excess > 0.0 { aside * climb / excess.sqrt() } else { uphill_rim }
      along = if tangent.abs() < half_chord { tangent } else { uphill_rim }
      (along, tip.rise(aside * aside + along * along))
    }
  }
}

fn touch_face(tip: Tip, at: Position, triangle: Triangle) -> Touch? {
  across = (triangle.b - triangle.a).cross(triangle.c - triangle.a)

  // A face that's vertical, or has no area, is never met before its edges.
  if across.z == 0.0 { return none }

  touch_slope(tip, at, triangle, across / across.max_abs_component())
}

// The normal's largest part is 1 or -1, so that its squares don't depend on the triangle's size.
fn touch_slope(tip: Tip, at: Position, triangle: Triangle, normal: Point) -> Touch? {
  // With less tilt than this, the face rises by far less than a rounding across the whole tip.
  tilt_squared = normal.xy().length_squared()
  if tilt_squared < 1e-56 { return touch_above(at, triangle, vec2(0.0, 0.0), 0.0) }

  uphill = if normal.z > 0.0 { -normal.xy() } else { normal.xy() }
  match tip.shape {
    :flat => touch_above(at, triangle, uphill / tilt_squared.sqrt() * tip.radius, 0.0)
    :round => {
      length = normal.length()
      rise = tip.radius - tip.radius * (normal.z.abs() / length)
      touch_above(at, triangle, uphill / length * tip.radius, rise)
    }
    :cone(slope) => {
      // Both are tried, since a sliver's normal is too inexact to say which of the two is steeper.
      on_point = touch_above(at, triangle, vec2(0.0, 0.0), 0.0)
      rim = uphill / tilt_squared.sqrt() * tip.radius
      on_rim = touch_above(at, triangle, rim, slope * tip.radius) else return on_point
      if on_point is some(found) and found.height >= on_rim.height { found } else { on_rim }
    }
  }
}

// Rests the part of the tip that's at `offset` from its axis, and `rise` above its lowest point, on
// the face. It slices the triangle at that x, and then the slice at that y. Unlike dividing by the
// normal, that stays on the triangle however thin or steep it is.
fn touch_above(at: Position, triangle: Triangle, offset: Position, rise: F64) -> Touch? {
  target = vec3(at.x, at.y, 0.0)
  (low, high) = left_to_right(triangle.a - target, triangle.b - target)
  (left, rest) = left_to_right(low, triangle.c - target)
  (middle, right) = left_to_right(rest, high)
  if not left.x <= offset.x <= right.x or left.x == right.x { return none }

  one = at_x(left, right, offset.x)
  is_left_half = offset.x < middle.x or middle.x == right.x
  other = if is_left_half { at_x(left, middle, offset.x) } else { at_x(middle, right, offset.x) }
  if not smaller(one.y, other.y) <= offset.y <= larger(one.y, other.y) { return none }
  if one.y == other.y { return none }

  z = one.z + (other.z - one.z) * ((offset.y - one.y) / (other.y - one.y))
  Touch { height: z - rise, point: vec3(at.x + offset.x, at.y + offset.y, z) }
}

fn left_to_right(a: Point, b: Point) -> (Point, Point) {
  if a.x < b.x or (a.x == b.x and a.y <= b.y) { (a, b) } else { (b, a) }
}
