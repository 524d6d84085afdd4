// Draws the inputs of generated tests.

import random { Rng }

pub fn pick(edit rng: Rng, choices: [Text]) -> Text { choices[rng.below(choices.size)] }
