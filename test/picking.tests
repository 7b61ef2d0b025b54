// A helper for the tests that make up equations as text.
import random { Rng }

pub fn pick(options: [Text], edit rng: Rng) -> Text { options[rng.below(options.size)] }
