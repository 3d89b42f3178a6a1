// Repeats a conjecture on new random figures.
import random { Rng }
import ./conjecture { Conjecture }
import ./field { Field }
import ./steps { draw, lies_on }

// Each trial has a prime of its own, so an accident of one prime can't pass them all.
pub data Trial { field: Field, seed: u64 }

pub fn Trial.random(edit rng: Rng) -> Trial {
  Trial { field: Field.random(edit rng), seed: rng.next() }
}

// A conjecture whose figure can't be drawn doesn't pass.
pub fn Trial.passes(self, conjecture: Conjecture) -> Bool {
  var rng = random.new(@seed)
  shapes = draw(@field, conjecture.steps, edit rng) catch _ { return false }
  lies_on(@field, shapes[conjecture.point], shapes[conjecture.curve])
}
