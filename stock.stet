// Measures a straight move against the stock that earlier passes have left along its leg.

import vectors { Vec2, vec2 }
import ./geometry { Point, larger }

// A place beside a leg's line. Its x is the distance along the leg, and its y is a height.
type Place = Vec2<F64>

// From one distance along a leg to another.
data Stretch { from: F64, to: F64 }

pub data Stock {
  // None is left above this.
  top: F64,
  // Nor is any left above the lowest that the last pass came within this distance along the leg.
  accuracy: F64,
  // The points of that pass, from one end of the leg to the other.
  pass: [Point],
}

// Whether one move from the pass's first point to its last goes nowhere deeper than `limit`.
pub fn Stock.allows_one_move(self, limit: F64) -> Bool {
  (start, end) = (@pass[0], @pass[@pass.size - 1])
  span = (end - start).xy()
  length = span.length()
  grade = (end.z - start.z) / length

  var shallow = @lids(length).filter_map(((one, other)) => {
    (back, front) = (one.y - grade * one.x - start.z, other.y - grade * other.x - start.z)
    part_within(Stretch { from: one.x, to: other.x }, back, front, limit)
  })

  shallow.sort_by(stretch => stretch.from)
  var covered = 0.0
  for stretch in shallow {
    if stretch.from <= covered { covered = larger(stretch.to, covered) }
  }

  covered >= length
}

// Straight lines that no stock is above. At each distance, it reaches up to the lowest of them.
fn Stock.lids(self, length: F64) -> List<(Place, Place)> {
  way = (@pass[@pass.size - 1] - @pass[0]).xy() / length
  places = @pass.map(point => vec2((point - @pass[0]).xy().dot(way), point.z))
  shift = vec2(@accuracy, 0.0)

  // The lowest that the pass comes in a stretch is at one of its points, or at an end of that.
  var lids: List<(Place, Place)> = [(vec2(0.0, @top), vec2(length, @top))]
  for index, place in places {
    before = places[max(index - 1, 0)]
    lids.push((place - shift, place + shift))
    lids.push((before - shift, place - shift))
    lids.push((before + shift, place + shift))
  }

  lids
}

// The part of a stretch where a depth that runs evenly from `back` to `front` is within the limit.
fn part_within(stretch: Stretch, back: F64, front: F64, limit: F64) -> Stretch? {
  if back <= limit and front <= limit { return stretch }
  if back > limit and front > limit { return none }

  crossing = stretch.from + (stretch.to - stretch.from) * ((limit - back) / (front - back))
  if back > limit {
    Stretch { ..stretch, from: crossing }
  } else {
    Stretch { ..stretch, to: crossing }
  }
}
