// A tree of nested boxes, which lets a search pass over all but the triangles near the tip.

import ./bands { Band }
import ./bounds as boxes { Bounds }
import ./geometry { Position, Triangle, smaller }
import ./proofs/lengths
import ./tip { Tip }

// `first` is the lowest index of a triangle in the tree. A leaf has only that one.
pub type Tree {
  pub readonly bounds: Bounds,
  pub readonly band: Box<Band>?,  // It only has one that's much narrower than its box.
  pub readonly first: Size,
  pub readonly halves: Box<Halves>?,
}

pub data Halves { one: Tree, other: Tree }

// None of its triangles holds the tip higher than this, going by both its box and its band.
pub inline fn Tree.ceiling(self, tip: Tip, at: Position) -> F64 {
  ceiling = @bounds.ceiling(tip, at)
  band = @band else return ceiling
  smaller(band.ceiling(tip, at), ceiling)
}

pub spec fn Tree.has(self, index: Int) -> Bool {
  halves = @halves else return index == @first
  halves.one.has(index) or halves.other.has(index)
}

// Each leaf has its triangle's box, and each fork's box and `first` allow for both of its halves.
// A band covers every triangle under it.
pub spec fn Tree.fits(self, triangles: [Triangle]) -> Bool {
  if not @bounds.is_valid() { return false }
  if @band is some(band) and not (band.is_valid() and @is_covered_by(band, triangles)) {
    return false
  }

  halves =
    @halves else return @first < triangles.size and identical(@bounds, Bounds.of(triangles[@first]))
  halves.one.fits(triangles)
    and @bounds.covers(halves.one.bounds)
    and @first <= halves.one.first
    and halves.other.fits(triangles)
    and @bounds.covers(halves.other.bounds)
    and @first <= halves.other.first
}

pub spec fn Tree.is_covered_by(self, band: Band, triangles: [Triangle]) -> Bool {
  every index in 0..triangles.size {
    if @has(index) { band.covers(triangles[index]) }
  }
}

// Cuts in space may take off one triangle at a time. Below this depth each cut leaves as many on
// both sides, which is slower, but keeps the tree shallow enough for any stack.
const max_cuts = 64

// It has no z. A tip comes from above, so a cut across z would leave both halves beneath it.
data Item { index: Size, center: Position }

// Returns none if there are no triangles.
pub fn build(triangles: [Triangle]) -> Tree? {
  proved require every triangle in triangles { triangle.is_valid() }

  claim (result is none) == triangles.is_empty()
  claim if result is some(tree) {
    tree.fits(triangles) and every index in 0..triangles.size { tree.has(index) }
  }

  if triangles.is_empty() { return none }

  var items = List<Item>()
  items.reserve(triangles.size)
  for index, triangle in triangles {
    items.push(Item { index, center: (triangle.a + triangle.b + triangle.c).xy() / 3.0 })
  }

  tree_of(triangles, edit items, max_cuts)
}

fn tree_of(triangles: [Triangle], edit items: [Item], cuts: Size) -> Tree {
  require items.size > 0
  proved require every triangle in triangles { triangle.is_valid() }
  proved require every item in items { item.index < triangles.size }
  decreases items.size

  claim terminates
  claim result.fits(triangles)
  claim every item in old items { result.has(item.index) }

  if items.size == 1 {
    first = items[0].index
    proof boxes.box_is_valid(triangles[first])
    bounds = Bounds.of(triangles[first])
    return Tree { bounds, band: bands.around(triangles[first], bounds), first, halves: none }
  }

  middle = split(edit items, is_even: cuts == 0)
  cuts_left = max(cuts - 1, 0)

  // allow(deep-input): each level past max_cuts halves the list.
  one = tree_of(triangles, edit items[..middle], cuts_left)
  other = tree_of(triangles, edit items[middle..], cuts_left)
  bounds = one.bounds.union(other.bounds)
  Tree {
    bounds,
    band: shared_band(triangles, one, other, bounds),
    first: min(one.first, other.first),
    halves: Box.of(Halves { one, other }),
  }
}

// It goes the way of one of their bands. The larger half is the surer guide to how they both lie.
fn shared_band(triangles: [Triangle], one: Tree, other: Tree, bounds: Bounds) -> Box<Band>? {
  proved require every triangle in triangles { triangle.is_valid() }
  proved require one.fits(triangles), other.fits(triangles)

  claim terminates
  claim if result is some(band) {
    band.is_valid() and one.is_covered_by(band, triangles) and other.is_covered_by(band, triangles)
  }

  is_led_by_one =
    other.band is none or (one.band is not none and one.bounds.girth() > other.bounds.girth())
  across = try if is_led_by_one { one.band?.across } else { other.band?.across }
  one.band_across(triangles, across).union(other.band_across(triangles, across)).kept_for(bounds)
}

fn Tree.band_across(self, triangles: [Triangle], across: Position) -> Band {
  proved require every triangle in triangles { triangle.is_valid() }
  proved require @fits(triangles), lengths.is_unit(across.x, across.y)

  claim terminates
  claim result.is_valid() and @is_covered_by(result, triangles) and identical(result.across, across)

  halves = @halves else return Band.of(triangles[@first], across)
  halves.one.band_across(triangles, across).union(halves.other.band_across(triangles, across))
}

// Cuts the items in two across their longest side, and returns where the second part starts. The
// cut is at the middle item if `is_even`, and otherwise at the middle of the side.
fn split(edit items: [Item], is_even: Bool) -> Size {
  require items.size >= 2

  claim 0 < result < items.size
  claim is_permutation(items, old items)

  var low = items[0].center, high = low
  for item in items { (low, high) = (low.min(item.center), high.max(item.center)) }
  axis = (high - low).dominant_axis()
  if is_even {
    items.sort_by(item => item.center.component(axis))
    return items.size / 2
  }

  cut = (low.component(axis) + high.component(axis)) / 2.0
  var below: Size = 0
  for at in 0..items.size {
    if items[at].center.component(axis) < cut {
      items.swap(below, at)
      below += 1
    }
  }

  // If the centers are too close to tell apart, any cut will do.
  if 0 < below < items.size { below } else { items.size / 2 }
}
