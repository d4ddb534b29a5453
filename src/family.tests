test "every child loses something findable, and nothing is lost twice" (seed: u64) {
  var rng = random.new(seed)
  family = imagine(edit rng)
  expect 2 <= family.children.size <= 4 and family.losses.size <= 4
  expect Set.of(family.children.map(child => child.name)).size == family.children.size
  for child in 0..family.children.size { expect family.losses.any(loss => loss.child == child) }

  everything = family.losses + [family.still_missing]
  expect Set.of(everything.map(loss => loss.belonging)).size == everything.size
}

test "things are lost in childhood, while the trampoline is in use, years ago" (seed: u64) {
  var rng = random.new(seed)
  family = imagine(edit rng)
  for loss in family.losses + [family.still_missing] {
    expect 6 <= loss.year - family.children[loss.child].born <= 15
    expect family.first_bounce() <= loss.year <= family.last_bounce() <= 2018
  }
}

test "the years of service stretch to take in any loss, found or not" {
  (found, missing, first, last) =
    each((1995, 1998, 1994, 2006), (1991, 2009, 1991, 2009), (2007, 1993, 1993, 2007))
  family = Family {
    address: "14 Larch Avenue",
    children: [
      Child { name: "Ada", born: 1988, moved_out: 2009 },
      Child { name: "Ben", born: 1991, moved_out: 2007 },
    ],
    losses: [
      Loss { child: 1, belonging: :cap, year: 2000 },
      Loss { child: 0, belonging: :sandal, year: found },
    ],
    still_missing: Loss { child: 0, belonging: :car, year: missing },
  }

  expect family.first_bounce() == first and family.last_bounce() == last
}
