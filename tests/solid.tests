// A slow judge of contacts, written from the spec's words. It treats the tip as a solid, and finds
// by numerical search how deep a triangle goes into it. It shares no formula with the package.

import tipdrop { Feature, Point, Position, Tip, Triangle }
import vectors { vec3 }

pub type Kind = flat | round | cone
pub data Solid { kind: Kind, radius: F64, degrees: F64 }

pub fn Solid.tip(self) -> Tip {
  match @kind {
    :flat => Tip.flat(@radius)
    :round => Tip.round(@radius)
    :cone => Tip.cone(@radius, @degrees)
  }
}

// How far a point is outside the solid, whose lowest point is `bottom`. It's negative inside.
pub fn Solid.gap(self, bottom: Point, point: Point) -> F64 {
  @gap_in_section(@lean(), (point - bottom).xy().length(), point.z - bottom.z)
}

// The least gap of any point of the triangle.
pub fn Solid.clearance(self, bottom: Point, triangle: Triangle) -> F64 {
  lean = @lean()
  least_on(
    triangle,
    point => @gap_in_section(lean, (point - bottom).xy().length(), point.z - bottom.z),
  )
}

// The least clearance anywhere on a straight move.
pub fn Solid.clearance_along(self, start: Point, end: Point, triangle: Triangle) -> F64 {
  least(t => @clearance(start + (end - start) * t, triangle))
}

// The same for all the moves that are shifted by up to `aside`, either way.
pub fn Solid.clearance_beside(
  self,
  start: Point,
  end: Point,
  aside: Point,
  triangle: Triangle,
) -> F64 {
  least(
    t => @clearance_along(start + aside * (2.0 * t - 1.0), end + aside * (2.0 * t - 1.0), triangle)
  )
}

// The sine and cosine of the angle between a cone's side and its axis.
fn Solid.lean(self) -> (F64, F64) {
  half = @degrees.to_radians() / 2.0
  (half.sin(), half.cos())
}

fn Solid.gap_in_section(self, lean: (F64, F64), out: F64, up: F64) -> F64 {
  in_cylinder = max(out - @radius, -up)
  match @kind {
    :flat => in_cylinder
    :round => if up > @radius {
      out - @radius
    } else {
      vec3(out, 0.0, up - @radius).length() - @radius
    }
    :cone => max(in_cylinder, out * lean.1 - up * lean.0)
  }
}

// How far the triangle is from a position, as seen from above.
pub fn horizontal_distance(at: Position, triangle: Triangle) -> F64 {
  least_on(triangle, point => (point.xy() - at).length())
}

pub fn distance_to_feature(point: Point, triangle: Triangle, feature: Feature) -> F64 {
  Triangle { a, b, c } = triangle
  match feature {
    :corner(:a) => (point - a).length()
    :corner(:b) => (point - b).length()
    :corner(:c) => (point - c).length()
    :edge(:ab) => least(t => (point - a.mix(b, t)).length())
    :edge(:bc) => least(t => (point - b.mix(c, t)).length())
    :edge(:ca) => least(t => (point - c.mix(a, t)).length())
    :face => least_on(triangle, other => (point - other).length())
  }
}

// The least value of a convex function on a triangle.
fn least_on(triangle: Triangle, f: fn(Point) -> F64) -> F64 {
  least(s => {
    (from, to) = (triangle.a.mix(triangle.b, s), triangle.a.mix(triangle.c, s))
    least(t => f(from + (to - from) * t))
  })
}

// The least value of a convex function from 0 to 1, by golden-section search.
fn least(f: fn(F64) -> F64) -> F64 {
  ratio = (F64(5).sqrt() - 1.0) / 2.0
  var low = 0.0, high = 1.0, left = 1.0 - ratio, right = ratio
  var at_left = f(left), at_right = f(right)
  for _ in 0..66 {
    if at_left < at_right {
      (high, right, at_right) = (right, left, at_left)
      left = high - ratio * (high - low)
      at_left = f(left)
    } else {
      (low, left, at_left) = (left, right, at_right)
      right = low + ratio * (high - low)
      at_right = f(right)
    }
  }

  min(at_left, at_right)
}
