part of model

pub proof fn extent_covers(model: Model, tip: Tip, index: Size) {
  require index < model.triangles.size

  spec size = model.extent(tip)
  claim 1e-25 <= tip.radius <= size <= 3e25
  claim is_all_within(model.triangles[index], size) and model.triangles[index].is_valid()

  prove model.magnitude <= size
}

// A tip that reaches a triangle isn't far from the origin.
pub proof fn contact_is_near_model(model: Model, tip: Tip, at: Position, contact: Contact) {
  require model.is_contact(contact, tip, at)

  claim features.is_near_model(at, model.extent(tip))

  spec triangle = model.triangles[contact.triangle]
  extent_covers(model, tip, contact.triangle)
  prove Bounds.of(triangle).ceiling(tip, at) != -F64.infinity()
  boxes.reached_box_is_near(Bounds.of(triangle), tip, at, model.extent(tip))
}
