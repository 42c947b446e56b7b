// The numbers of a cut, for the tests of the planner's parts.

import ../cutting { Cutting }
import ../model { Model }
import ../setup { Setup }
import ../tip { Tip }

const usual = Cutting { top: 8.0, floor: 0.0, depth: 2.0, accuracy: 0.01, clearance: 2.0 }

pub fn setup_over(model: Model, tip: Tip) -> Setup { Setup.new(model, tip, [], usual) }

// The tip is flat, and the accuracy is the finest that the steps allow.
pub fn setup_on_steps(model: Model) -> Setup {
  Setup.new(model, Tip.flat(1.0), [], Cutting { ..usual, accuracy: 0.004, resolution: 0.001 })
}
