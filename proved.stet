// The spec's rules, as laws. Those that require `is_contact` hold for every answer from `drop`,
// `drop_all` and `trace`, which each claim it.

import ./bounds as boxes { Bounds }
import ./features
import ./geometry { Point, Position, is_position }
import ./meaning { is_corner_of, is_in_tip, is_on }
import ./model as models { Contact, Model }
import ./tip { Tip }

// A miss counts as a tip that has gone all the way down, so no corner is beneath one.
pub proof fn no_corner_is_inside_the_tip(
  model: Model,
  tip: Tip,
  at: Position,
  found: Contact?,
  index: Size,
  corner: Point,
) {
  require model.is_contact(found, tip, at), tip.radius >= 1e-12
  require index < model.triangles.size, is_corner_of(corner, model.triangles[index])

  spec height = found?.height else -F64.infinity()
  claim not is_in_tip(corner, tip, at, height, -model.tolerance(tip))

  spec triangle = model.triangles[index]
  models.extent_covers(model, tip, index)
  if features.height(tip, at, triangle) <= height {
    features.height_clears_corner(triangle, corner, tip, at, height, model.extent(tip))
  } else {
    boxes.ceiling_clears_corner(triangle, corner, tip, at, height, model.extent(tip))
  }
}

pub proof fn a_contact_is_on_the_feature_that_it_names(
  model: Model,
  tip: Tip,
  at: Position,
  contact: Contact,
) {
  require model.is_contact(contact, tip, at)

  spec triangle = model.triangles[contact.triangle]
  claim is_on(contact.point, triangle, contact.feature, model.tolerance(tip))

  models.extent_covers(model, tip, contact.triangle)
  models.contact_is_near_model(model, tip, at, contact)
  features.point_is_on_feature(tip, at, triangle, contact.feature, model.extent(tip))
}

pub proof fn the_tip_touches_a_contacts_point(
  model: Model,
  tip: Tip,
  at: Position,
  contact: Contact,
) {
  require model.is_contact(contact, tip, at), tip.radius >= 1e-12

  claim is_in_tip(contact.point, tip, at, contact.height, model.tolerance(tip))

  spec triangle = model.triangles[contact.triangle]
  models.extent_covers(model, tip, contact.triangle)
  models.contact_is_near_model(model, tip, at, contact)
  features.tip_touches_point(tip, at, triangle, contact.feature, model.extent(tip))
  models.height_is_in_range(model, tip, at, contact)
}

// The new triangles may go anywhere in the list, and the old ones may be put in another order.
pub proof fn adding_triangles_never_lowers_a_height(
  before: Model,
  after: Model,
  tip: Tip,
  at: Position,
) {
  require is_position(at)
  require every triangle in before.triangles {
    any kept in after.triangles { identical(kept, triangle) }
  }

  claim if before.drop(tip, at) returns earlier {
    if after.drop(tip, at) returns later {
      if earlier is some(low) { later is some(high) and high.height >= low.height }
    }
  }
}
