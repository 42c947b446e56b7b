// A model's extent bounds its triangles, and the place and the height of any contact with it.

part of model

pub proof fn extent_covers(model: Model, tip: Tip, index: Size) {
  require index < model.triangles.size

  spec size = model.extent(tip)
  claim 1e-25 <= tip.radius <= size <= 3e25
  claim is_all_within(model.triangles[index], size) and model.triangles[index].is_valid()

  prove model.magnitude <= size
}

// A tip that reaches a triangle isn't far from the origin.
pub proof fn contact_is_near_model(model: Model, tip: Tip, at: Position, contact: Contact) {
  require model.is_contact(contact, tip, at)

  claim features.is_near_model(at, model.extent(tip))

  spec triangle = model.triangles[contact.triangle]
  extent_covers(model, tip, contact.triangle)
  boxes.box_is_snug(triangle, model.extent(tip))
  boxes.reached_box_is_near(Bounds.of(triangle), tip, at, model.extent(tip))
}

pub proof fn height_is_in_range(model: Model, tip: Tip, at: Position, contact: Contact) {
  require model.is_contact(contact, tip, at)

  spec triangle = model.triangles[contact.triangle]
  claim contact.height <= 1e55
  claim if features.height(tip, at, triangle) >= -1e55 { contact.height >= -1e55 }

  prove every index in 0..model.triangles.size {
    spec ceiling = Bounds.of(model.triangles[index]).ceiling(tip, at)
    ceiling == -F64.infinity() or -1e55 <= ceiling <= 1e55
  } by {
    extent_covers(model, tip, index)
    boxes.box_is_valid(model.triangles[index])
    boxes.ceiling_is_in_range(Bounds.of(model.triangles[index]), tip, at)
  }
}
