// What the rules about a contact mean, for claims to use. Nothing here is worked out the way that
// the solvers do it, so a slip in one of them can't also be in what judges it.

part proofs/meaning, proofs/resting

import ./features { Feature }
import ./geometry { Point, Position, Triangle }
import ./proofs/arithmetic
import ./proofs/lengths { hypotenuse }
import ./tip as tips { Tip }

// Whether a point is in the tip, or within `margin` of it, when the tip's lowest point is at
// `height`. With a negative margin, it's whether the point is at least that far inside.
pub spec fn is_in_tip(point: Point, tip: Tip, at: Position, height: F64, margin: F64) -> Bool {
  is_in_section(tip, hypotenuse(point.x - at.x, point.y - at.y), point.z - height, margin)
}

// The same for a point that's `out` from the tip's axis, and `up` from its lowest point.
pub spec fn is_in_section(tip: Tip, out: F64, up: F64, margin: F64) -> Bool {
  out <= tip.radius + margin and up >= -margin and match tip.shape {
    :flat => true
    :round => hypotenuse(out, max(tip.radius - up, 0.0)) <= tip.radius + margin
    :cone(slope) => slope * out - up <= margin * hypotenuse(1.0, slope)
  }
}

pub spec fn is_corner_of(point: Point, triangle: Triangle) -> Bool {
  identical(point, triangle.a) or identical(point, triangle.b) or identical(point, triangle.c)
}

// Whether a point is on a feature, to within a distance.
pub spec fn is_on(point: Point, triangle: Triangle, feature: Feature, distance: F64) -> Bool {
  // A point of the face takes this twice, along each of three axes.
  slack = distance / 4.0
  match feature {
    :corner(:a) => identical(point, triangle.a)
    :corner(:b) => identical(point, triangle.b)
    :corner(:c) => identical(point, triangle.c)
    :edge(:ab) => is_on_edge(point, triangle.a, triangle.b, slack)
    :edge(:bc) => is_on_edge(point, triangle.b, triangle.c, slack)
    :edge(:ca) => is_on_edge(point, triangle.c, triangle.a, slack)
    :face => is_on_face(point, triangle, slack)
  }
}

// It's between two points of the triangle's border.
pub spec fn is_on_face(point: Point, triangle: Triangle, slack: F64) -> Bool {
  any one: Point {
    any other: Point {
      is_on_border(one, triangle, slack)
        and is_on_border(other, triangle, slack)
        and is_between(point, one, other, slack)
    }
  }
}

pub spec fn is_on_border(point: Point, triangle: Triangle, slack: F64) -> Bool {
  any one in triangle.corners() {
    any other in triangle.corners() { is_between(point, one, other, slack) }
  }
}

pub spec fn is_on_edge(point: Point, one: Point, other: Point, slack: F64) -> Bool {
  is_between(point, one, other, slack) or is_between(point, other, one, slack)
}

pub spec fn is_between(point: Point, one: Point, other: Point, slack: F64) -> Bool {
  any fraction: F64 {
    0.0 <= fraction <= 1.0 and is_within(point - (one + (other - one) * fraction), slack)
  }
}

// No coordinate is beyond the limit, ignoring signs.
pub spec fn is_within(point: Point, limit: F64) -> Bool {
  point.x.abs() <= limit and point.y.abs() <= limit and point.z.abs() <= limit
}

pub spec fn is_all_within(triangle: Triangle, limit: F64) -> Bool {
  is_within(triangle.a, limit) and is_within(triangle.b, limit) and is_within(triangle.c, limit)
}

// Some coordinate has this size, ignoring signs.
pub spec fn has_coordinate(triangle: Triangle, size: F64) -> Bool {
  any corner in triangle.corners() {
    corner.x.abs() == size or corner.y.abs() == size or corner.z.abs() == size
  }
}
