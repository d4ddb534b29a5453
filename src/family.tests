test "every child loses something findable, and nothing is lost twice" (seed: u64) {
  var rng = random.new(seed)
  family = imagine(edit rng)
  expect 2 <= family.children.size <= 4 and family.losses.size <= 4
  expect Set.of(family.children.map(child => child.name)).size == family.children.size
  for child in 0..family.children.size { expect family.losses.any(loss => loss.child == child) }

  everything = family.losses + [family.still_missing]
  expect Set.of(everything.map(loss => loss.belonging)).size == everything.size
}

test "things are lost in childhood, while the trampoline is in use, years ago" (seed: u64) {
  var rng = random.new(seed)
  family = imagine(edit rng)
  for loss in family.losses + [family.still_missing] {
    expect 6 <= loss.year - family.children[loss.child].born <= 15
    expect family.first_bounce() <= loss.year <= family.last_bounce() <= 2018
  }
}
