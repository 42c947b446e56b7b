// Random choices, for the tests and for the scripts in test/.

import math { tau }
import random { Rng }
import tipdrop { Position }
import vectors { vec2 }

pub fn any_direction(edit rng: Rng) -> Position {
  angle = tau * rng.float()
  vec2(angle.cos(), angle.sin())
}

pub fn one_of<T: Copy>(edit rng: Rng, choices: [T]) -> T { choices[rng.below(choices.size)] }
