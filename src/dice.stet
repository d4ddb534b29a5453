import random { Rng }

pub fn pick<T: Copy>(edit rng: Rng, choices: [T]) -> T {
  require choices.size > 0

  choices[rng.below(choices.size)]
}

pub fn shuffled<T: Copy>(edit rng: Rng, items: [T]) -> List<T> {
  var order = copy items
  rng.shuffle(edit order)
  order
}
