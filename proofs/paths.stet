part of model

// The sample is a true contact, at `level` or above.
spec fn Model.stands_at(self, tip: Tip, sample: Sample, level: F64) -> Bool {
  @is_contact(sample.contact, tip, sample.position)
    and sample.contact is some(contact)
    and contact.height >= level
}

proof fn named_triangle_holds(model: Model, tip: Tip, sample: Sample, level: F64) {
  claim if model.stands_at(tip, sample, level) and sample.contact is some(contact) {
    model.holds(tip, sample.position, model.triangles[contact.triangle], level)
  }

  if sample.contact is some(contact) and contact.height >= level {
    slack_covers_a_tie(contact.height, level, model.tolerance(tip))
  }
}

proof fn slack_covers_a_tie(height: F64, level: F64, tolerance: F64) {
  require level <= height, 0.0 <= tolerance <= 1e25
  claim level - tolerance <= height - tolerance / 2.0

  prove 0.0 <= tolerance / 2.0 <= tolerance
  prove level - tolerance <= height - tolerance
  prove height - tolerance <= height - tolerance / 2.0
}
