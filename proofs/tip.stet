// The shape of a tip's surface, as `Tip.rise` works it out.

part of tip

// The tip's surface never goes down on the way out from its axis, even after rounding.
pub proof fn rise_grows(tip: Tip, near: F64, far: F64) {
  require 0.0 <= near <= far

  claim -1e54 <= tip.rise(near) <= tip.rise(far) <= 1e54

  spec rim = tip.radius * tip.radius
  spec a = if near < rim { near } else { rim }
  spec b = if far < rim { far } else { rim }
  prove 0.0 <= a <= b <= rim <= 1e51
  match tip.shape {
    :flat => {}
    :round => {
      prove 0.0 <= rim - b <= rim - a <= 1e52
      arithmetic.root_rises(rim - b, rim - a)
      prove 0.0 <= (rim - b).sqrt() and (rim - a).sqrt() <= 1e27
      prove tip.radius - (rim - a).sqrt() <= tip.radius - (rim - b).sqrt()
    }
    :cone(slope) => {
      arithmetic.root_rises(a, b)
      prove 0.0 <= a.sqrt() and b.sqrt() <= 1e27
      prove slope * a.sqrt() <= slope * b.sqrt()
    }
  }
}
