// For the tests that draw their own text.
import random { Rng }

pub fn pick(edit rng: Rng, choices: [Str]) -> Text { choices[rng.below(choices.size)] }
