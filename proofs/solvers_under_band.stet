// No solver holds a standing tip above the ceiling of a band, since the point that it finds is in
// the band. points_under_band.stet has the rest of the reason.

part of features

pub proof fn height_is_under_band(band: Band, triangle: Triangle, tip: Tip, at: Position) {
  spec size = band.magnitude + tip.radius

  require band.is_valid(), band.covers(triangle), is_near_model(at, size)

  claim height(tip, at, triangle) <= band.ceiling(tip, at)

  spec place = band.across.dot(at)
  spec distance = larger(band.low - place, place - band.high)
  if tip.radius >= 1e-12 {
    prove band.magnitude <= size and meaning.is_usual(tip, size)
    bands.valid_is_usual(band, size)
    prove is_all_within(triangle, size)
    prove band.ceiling(tip, at) >= -F64.infinity() by {
      bands.ceiling_is_a_number(band.top, tip, distance, size)
    }

    prove every feature: Feature {
      if touch(tip, at, triangle, feature) is some(found) { found.height <= band.ceiling(tip, at) }
    } by {
      if touch(tip, at, triangle, feature) is some(found) {
        point_is_on_feature(tip, at, triangle, feature, size)
        tip_touches_point(tip, at, triangle, feature, size)
        bands.feature_is_held(band, triangle, feature, found.point, size)
        bands.band_is_no_further(band, found.point, at, size)
        bands.rest_is_under_ceiling(found.point, tip, at, found.height, band.top, distance, size)
      }
    }
  }
}

// The same for a line in the plane x = 0, and a tip at the origin. The band's way across is along
// y, and may be shorter than 1.
pub proof fn segment_is_under_band(
  band: Band,
  tip: Tip,
  reach: F64,
  start: Point,
  end: Point,
  distance: F64,
  size: F64,
) {
  require meaning.is_usual(tip, size), band.is_usual(size), band.is_along_y()
  require tip.radius <= reach <= tip.radius + 3e-14 * size
  require band.holds(start, 2e-12 * size), is_within(start, size)
  require band.holds(end, 2e-12 * size), is_within(end, size)
  require distance.abs() <= 20.0 * size,
    distance <= larger(larger(band.low, -band.high) + 5e-13 * size, 0.0)

  claim height_on_segment(tip, reach, start, end) <= bands.ceiling_at(band.top, tip, distance, size)

  spec at = vec2(0.0, 0.0)
  bands.ceiling_is_a_number(band.top, tip, distance, size)
  if touch_corner(tip, at, reach, start) is some(found) {
    tip_touches_corner(tip, at, reach, start, size)
    bands.holds_more(band, start, 2e-12 * size, 3e-12 * size, size)
    bands.rest_along_y_is_under_ceiling(band, start, tip, found.height, distance, size)
  }

  if touch_corner(tip, at, reach, end) is some(found) {
    tip_touches_corner(tip, at, reach, end, size)
    bands.holds_more(band, end, 2e-12 * size, 3e-12 * size, size)
    bands.rest_along_y_is_under_ceiling(band, end, tip, found.height, distance, size)
  }

  if touch_edge(tip, at, reach, start, end) is some(found) {
    spec slack = 1e-12 * size / 4.0
    tip_touches_edge(tip, at, reach, start, end, size)
    point_is_on_edge(tip, at, reach, start, end, size, slack)
    spec (one, other) = if is_between(found.point, start, end, slack) {
      (start, end)
    } else {
      (end, start)
    }

    bands.between_is_held(band, found.point, one, other, 2e-12 * size, 3e-12 * size, size)
    bands.rest_along_y_is_under_ceiling(band, found.point, tip, found.height, distance, size)
  }
}

// The point where a line crosses some x between its ends.
pub proof fn crossing_is_between(left: Point, right: Point, x: F64, size: F64) {
  require 1e-12 <= size <= 3e25, is_within(left, size), is_within(right, size)
  require left.x <= x <= right.x, left.x != right.x

  claim is_between(at_x(left, right, x), left, right, 1e-12 * size / 4.0)
  claim (at_x(left, right, x).x - x).abs() <= 3e-14 * size

  arithmetic.fraction_leads_to(left.x, right.x, x, size)
  mix_is_between(left, right, (x - left.x) / (right.x - left.x), size, 1e-12 * size / 4.0)
}
