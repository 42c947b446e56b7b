// Lowers a tip onto a whole model.

part cuts, paths, proofs/model, proofs/paths

import parallel
import ./bounds as boxes { Bounds }
import ./cutting { Cutting }
import ./features { Feature }
import ./geometry { Point, Position, Triangle, is_position, larger, max_length, smaller }
import ./meaning { has_coordinate, is_all_within }
import ./passes { Move, Plan }
import ./problem { Problem }
import ./profile as profiles { Profile }
import ./search
import ./setup { Setup, unrounded_level }
import ./steps { is_on_step, is_on_steps }
import ./sweep
import ./tip { Tip }
import ./tree as trees { Tree }

// Where a tip comes to rest.
pub data Contact {
  height: F64,     // The z of the tip's lowest point.
  triangle: Size,  // An index into the list that the model was made from.
  feature: Feature,
  point: Point,  // Where on that feature the tip touches it.
}

pub type Model { pub readonly triangles: List<Triangle>, tree: Tree?, magnitude: Magnitude }
  claim (@tree is none) == @triangles.is_empty()
  claim if @tree is some(tree) {
    tree.fits(@triangles) and every index in 0..@triangles.size { tree.has(index) }
  }
  claim every triangle in @triangles { is_all_within(triangle, @magnitude) }
  claim @magnitude == 0.0 or any triangle in @triangles { has_coordinate(triangle, @magnitude) }

// The largest coordinate, ignoring signs.
type Magnitude = F64 where 0.0 <= it <= max_length

pub fn Model.new(take triangles: List<Triangle>) -> Model fails Problem {
  claim never panics except ["deep recursion"]
  claim fails == (old triangles).any(triangle => not is_all_within(triangle, 1e25))
  claim if succeeds { identical(result.triangles, old triangles) }

  var magnitude = 0.0
  for index, triangle in triangles {
    invariant 0.0 <= magnitude <= max_length
    invariant every seen in triangles[..index] { is_all_within(seen, magnitude) }
    invariant magnitude == 0.0 or any seen in triangles[..index] { has_coordinate(seen, magnitude) }

    if not triangle.is_valid() { fail :bad_triangle(index) }
    magnitude = larger(magnitude, triangle.magnitude())
  }

  tree = trees.build(triangles)
  Model { triangles, tree, magnitude }
}

// The distance that's allowed for rounding. The tip is never further than this inside a triangle,
// or away from the point that it's said to touch.
pub fn Model.tolerance(self, tip: Tip) -> F64 {
  // The laws are stated in terms of it, so it mustn't grow unnoticed.
  claim result == 1e-12 * @extent(tip)

  1e-12 * (@magnitude + tip.radius)
}

// The largest coordinate, plus the tip's radius.
pub spec fn Model.extent(self, tip: Tip) -> F64 { @magnitude + tip.radius }

// Heights this near the highest are ties. The other half of the tolerance is left for the rounding
// of the contact that wins.
fn Model.tie_margin(self, tip: Tip) -> F64 { @tolerance(tip) / 2.0 }

// Lowers the tip at one position. Returns none for a miss, where nothing is beneath the tip.
pub fn Model.drop(self, tip: Tip, at: Position) -> Contact? fails Problem {
  claim never panics except ["deep recursion"]
  claim fails == not is_position(at)
  claim if succeeds { @is_contact(result, tip, at) }

  if not is_position(at) { fail :bad_position(0) }

  @contact(tip, at)
}

// Lowers the tip at each position, on all of the machine's cores.
pub fn Model.drop_all(self, tip: Tip, positions: [Position]) -> List<Contact?> fails Problem {
  claim never panics except ["deep recursion"]
  claim fails == positions.any(at => not is_position(at))
  claim if succeeds {
    result.size == positions.size
      and every index, at in positions { @is_contact(result[index], tip, at) }
  }

  check_positions(positions)
  parallel.map(positions, at => @contact(tip, at))
}

// Whether this is the contact that trying every feature of every triangle would give.
pub spec fn Model.is_contact(self, found: Contact?, tip: Tip, at: Position) -> Bool {
  hold = found.map(contact => search.Hold { triangle: contact.triangle, height: contact.height })
  is_position(at)
    and search.is_highest(hold, @triangles, tip, at, @tie_margin(tip))
    and if found is some(contact) {
      features.is_first_reaching(
        tip,
        at,
        @triangles[contact.triangle],
        contact.height - @tie_margin(tip),
        contact.feature,
        contact.point,
      )
    }
}

fn check_positions(positions: [Position]) fails Problem {
  if positions.find_where(at => not is_position(at)) is some(index) { fail :bad_position(index) }
}

fn Model.contact(self, tip: Tip, at: Position) -> Contact? {
  require is_position(at)

  claim @is_contact(result, tip, at)

  margin = @tie_margin(tip)
  search.Hold { triangle, height } = try search.highest(try @tree, @triangles, tip, at, margin)
  (feature, point) = features.first_reaching(tip, at, @triangles[triangle], height - margin)
    else panic("a triangle's height comes from one of its features")
  Contact { height, triangle, feature, point }
}

// It ignores signs.
internal fn Model.largest_coordinate(self) -> Magnitude { @magnitude }

// The height of its highest corner, or minus infinity if it has no triangles.
internal fn Model.top(self) -> F64 { @tree?.bounds.top else -F64.infinity() }

// The greatest height, and a triangle that has exactly that.
internal fn Model.hold(self, tip: Tip, at: Position) -> search.Hold? {
  require is_position(at)

  search.highest(try @tree, @triangles, tip, at, 0.0)
}

// The same for anywhere on a short line.
internal fn Model.hold_across(self, tip: Tip, from: Position, to: Position) -> search.Hold? {
  sweep.highest_across(try @tree, @triangles, tip, from, to)
}

// See `sweep.gouge`.
internal fn Model.gouge(
  self,
  tip: Tip,
  start: Point,
  end: Point,
  margin: F64,
  enough: F64,
  half_width: F64,
) -> F64 {
  tree = @tree else return 0.0
  sweep.gouge(tree, @triangles, tip, start, end, margin, enough, half_width)
}
