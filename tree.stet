// A tree of nested boxes, which lets a search pass over all but the triangles near the tip.

import ./bounds { Bounds }
import ./geometry { Point, Triangle }

// `first` is the lowest index of a triangle in the tree. A leaf has only that one.
pub type Tree {
  pub readonly bounds: Bounds,
  pub readonly first: Size,
  pub readonly halves: Box<Halves>?,
}

pub data Halves { one: Tree, other: Tree }

data Item { index: Size, center: Point }

// Returns none if there are no triangles.
pub fn build(triangles: [Triangle]) -> Tree? {
  if triangles.is_empty() { return none }

  var items = List.filled_by(triangles.size, index => {
    Triangle { a, b, c } = triangles[index]
    Item { index, center: (a + b + c) / 3.0 }
  })

  tree_of(triangles, edit items)
}

fn tree_of(triangles: [Triangle], edit items: [Item]) -> Tree {
  require items.size > 0

  if items.size == 1 {
    first = items[0].index
    return Tree { bounds: Bounds.of(triangles[first]), first, halves: none }
  }

  middle = split(edit items)
  one = tree_of(triangles, edit items[..middle])
  other = tree_of(triangles, edit items[middle..])
  Tree {
    bounds: one.bounds.union(other.bounds),
    first: min(one.first, other.first),
    halves: Box.of(Halves { one, other }),
  }
}

// Cuts the items in two across the middle of their longest side, and returns where the second part
// starts. Each cut halves a side, so the range of an F64 limits the tree to a few thousand levels.
fn split(edit items: [Item]) -> Size {
  require items.size >= 2

  var low = items[0].center, high = low
  for item in items { (low, high) = (low.min(item.center), high.max(item.center)) }
  axis = (high - low).dominant_axis()
  cut = (low.component(axis) + high.component(axis)) / 2.0

  var below: Size = 0
  for at in 0..items.size {
    if items[at].center.component(axis) < cut {
      items.swap(below, at)
      below += 1
    }
  }

  // If the centers are too close to tell apart, any cut will do.
  if 0 < below < items.size { below } else { items.size / 2 }
}
