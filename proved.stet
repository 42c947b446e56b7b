// The spec's rules, as laws. Those that require `is_contact` hold for every answer from `drop`,
// `drop_all` and `trace`, which each claim it.

import ./features
import ./geometry { Position, is_position }
import ./meaning { is_on }
import ./model as models { Contact, Model }
import ./tip { Tip }

pub proof fn a_contact_is_on_the_feature_that_it_names(
  model: Model,
  tip: Tip,
  at: Position,
  contact: Contact,
) {
  require model.is_contact(contact, tip, at)

  spec triangle = model.triangles[contact.triangle]
  claim is_on(contact.point, triangle, contact.feature, model.tolerance(tip))

  models.extent_covers(model, tip, contact.triangle)
  models.contact_is_near_model(model, tip, at, contact)
  features.point_is_on_feature(tip, at, triangle, contact.feature, model.extent(tip))
}

// The new triangles may go anywhere in the list, and the old ones may be put in another order.
pub proof fn adding_triangles_never_lowers_a_height(
  before: Model,
  after: Model,
  tip: Tip,
  at: Position,
) {
  require is_position(at)
  require every triangle in before.triangles {
    any kept in after.triangles { identical(kept, triangle) }
  }

  claim if before.drop(tip, at) returns earlier {
    if after.drop(tip, at) returns later {
      if earlier is some(low) { later is some(high) and high.height >= low.height }
    }
  }
}
