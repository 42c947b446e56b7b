// The numbers of a cut, for the tests of the planner's parts.

import ../model { Model }
import ../stock { Stock }
import ../tip { Tip }
import ../tolerance { Tolerance }
import ../wanted { Wanted }

pub fn wanted_over(model: Model, tip: Tip, resolution: F64? = none) -> Wanted {
  tolerance = Tolerance { whole: 1e-11 }
  Wanted {
    model,
    tip,
    lift: 0.0,
    stock: Stock { top: 8.0, accuracy: 0.01, depth: 2.0 },
    floor: 0.0,
    roof: 9.0,
    accuracy: if resolution is none { 0.01 } else { 0.0025 },
    tolerance,
    steps: tolerance.steps(resolution),
  }
}
