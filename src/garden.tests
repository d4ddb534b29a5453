import ./family

fn sample(seed: u64) -> (Family, Garden) {
  var rng = random.new(seed)
  owners = family.imagine(edit rng)
  (owners, imagine(edit rng, owners))
}

test "no two things stand on the same ground" (seed: u64) {
  (_, garden) = sample(seed)
  blocks = garden.fixtures.map(fixture => fixture.block) + [garden.tree.block()]
  for index, block in blocks {
    expect not blocks[..index].any(other => other.overlaps(block))
  }
}

fn Garden.stands_at(self, point: Point) -> Kind? {
  @fixtures.first_where(fixture => fixture.block.overlaps(Block.around(point, 2, 2, 0)))?.kind
}

test "an exit is a gap between two stretches, and a child could walk through it" (seed: u64) {
  (_, garden) = sample(seed)
  expect 2 <= garden.exits.size <= 3
  for exit in garden.exits {
    for out in -150..=150 by 2 { expect garden.stands_at(exit.beyond(out)) is none }
    for aside in [-80, 80] {
      expect garden.stands_at(exit.beyond(0, aside)) is some(:fence | :hedge)
    }
  }
}

test "each exit was last used in a year of its own, while a child was 9 to 15" (seed: u64) {
  (owners, garden) = sample(seed)
  years = garden.exits.map(exit => exit.last_used)
  expect Set.of(years).size == years.size
  for year in years {
    expect owners.children.any(child => 9 <= year - child.born <= 15)
  }
}

test "a loss that comes long after childhood doesn't move the exits' years" (seed: u64) {
  var owners = sample(seed).0, rng = random.new(seed)
  owners.still_missing.year = 2099
  for exit in imagine(edit rng, owners).exits {
    expect owners.children.any(child => 9 <= exit.last_used - child.born <= 15)
  }
}

test "the tree has at least doubled in height" (seed: u64) {
  tree = sample(seed).1.tree
  expect 2 * tree.back_then().block().top <= tree.block().top
}
