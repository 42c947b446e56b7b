// Measures a straight move against the stock that earlier passes have left along its leg.

import vectors { Vec2, vec2 }
import ./geometry { Point, larger }

// A place beside a leg's line. Its x is the distance along the leg, and its y is a height.
type Place = Vec2<F64>

// From one distance along a leg to another.
data Stretch { from: F64, to: F64 }

pub data Stock {
  // None is left above this.
  top: F64,
  // Nor is any left above the lowest that a pass has come within this distance along the leg.
  accuracy: F64,
  // A pass may take off this much, plus the accuracy.
  depth: F64,
}

// Whether one move along a whole leg takes off no more than it may, after a pass through these
// points.
pub fn Stock.allows(self, start: Point, end: Point, after: [Point]) -> Bool {
  span = (end - start).xy()
  length = span.length()
  grade = (end.z - start.z) / length
  pass = after.map(point => vec2((point - start).xy().dot(span / length), point.z))

  var shallow = @lids(pass, length).filter_map(((one, other)) => {
    (back, front) = (one.y - grade * one.x - start.z, other.y - grade * other.x - start.z)
    part_within(Stretch { from: one.x, to: other.x }, back, front, @depth + @accuracy)
  })

  shallow.sort_by(stretch => stretch.from)
  var covered = 0.0
  for stretch in shallow {
    if stretch.from <= covered { covered = larger(stretch.to, covered) }
  }

  covered >= length
}

// Straight lines that no stock is above. At each distance, it reaches up to the lowest of them.
fn Stock.lids(self, pass: [Place], length: F64) -> List<(Place, Place)> {
  shift = vec2(@accuracy, 0.0)

  // The lowest that the pass comes in a stretch is at one of its points, or at an end of that.
  var lids: List<(Place, Place)> = [(vec2(0.0, @top), vec2(length, @top))]
  for index, place in pass {
    before = pass[max(index - 1, 0)]
    lids.push((place - shift, place + shift))
    lids.push((before - shift, place - shift))
    lids.push((before + shift, place + shift))
  }

  lids
}

// The part of a stretch where a depth that runs evenly from `back` to `front` is within the limit.
fn part_within(stretch: Stretch, back: F64, front: F64, limit: F64) -> Stretch? {
  if back <= limit and front <= limit { return stretch }
  if back > limit and front > limit { return none }

  crossing = stretch.from + (stretch.to - stretch.from) * ((limit - back) / (front - back))
  if back > limit {
    Stretch { ..stretch, from: crossing }
  } else {
    Stretch { ..stretch, to: crossing }
  }
}
