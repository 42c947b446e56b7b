// Laws that compare two calls.

import ./geometry { Position, is_position }
import ./model { Model }
import ./tip { Tip }

// The new triangles may go anywhere in the list, and the old ones may be put in another order.
pub proof fn adding_triangles_never_lowers_a_height(
  before: Model,
  after: Model,
  tip: Tip,
  at: Position,
) {
  require is_position(at)
  require every triangle in before.triangles {
    any kept in after.triangles { identical(kept, triangle) }
  }

  claim if before.drop(tip, at) returns earlier {
    if after.drop(tip, at) returns later {
      if earlier is some(low) { later is some(high) and high.height >= low.height }
    }
  }
}
