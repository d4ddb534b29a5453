// Measures how much shows of each place that holds a lost thing. Such a place can't be left out of
// the picture, so the search has to refuse the map.
part of scraps

// A place has to show over 45%, and one that shows 60% mustn't cost a seed its card. This is
// midway, since the shapes can be out by a few points either way.
const least_percent = 53

// Rule 14 in NOTES.md. A gutter runs the length of a house, and is let off.
pub fn shows_places(made: Plan, placed: Labels) -> Bool {
  yard = made.garden
  left_out = among(yard, made.finds)
  var covers = label_shapes(placed)
  for index in yard.back_to_front().reversed() {
    fixture = yard.fixtures.get(index) else {
      covers += tree_shape(yard.tree)
      continue
    }

    shape = closer_shape_of(fixture)
    if fixture.kind is not :gutter and made.finds.any(find => find.place == fixture) {
      var in_front = made.finds.filter(find => find.place != fixture).flat_map(thing_shape)
      in_front.extend(covers)
      percent = percent_showing(fixture.block, shape, in_front, rows: 100)
      if percent < least_percent { return false }
    }

    if not left_out.has(fixture) { covers += shape }
  }

  true
}

fn label_shapes(placed: Labels) -> List<Cover> {
  var covers = placed.numbers.map(number => Cover.disc(number.center, number.width / 2.0))
    + (placed.exits + [placed.tree]).map(patch => Cover.sign(patch))
  if placed.leader is some(line) { covers.push(:pointer(line)) }
  covers
}

// `shape_of` can be out by a tenth around a hedge, a pond or a roof. It has to stay so, or cards
// that are fine would have other furniture left out.
fn closer_shape_of(fixture: Fixture) -> List<Cover> {
  block = fixture.block
  match fixture.kind {
    :hedge => [:box(Block { ..block.widened(-12), top: block.top + 10 }, -5)]
    :pond => [:puddle(block.center().plus(-30, 0), 107), :puddle(block.center().plus(60, 20), 77)]
    :shed => pitched(block, eaves: 198, narrowing: (0, 20))
    :greenhouse => pitched(block, eaves: 163, narrowing: (20, 0))
    :doghouse => pitched(block, eaves: 74, narrowing: (11, 0))
    else => shape_of(fixture)
  }
}

// A building whose roof rises in ten steps, each this much less wide and less deep than the last.
fn pitched(block: Block, eaves: Int, narrowing: (Int, Int)) -> List<Cover> {
  List.filled_by(10, step => {
    width = block.right - block.left - narrowing.0 * step
    depth = block.near - block.far - narrowing.1 * step
    top = eaves + (block.top - eaves) * step / 10
    Cover.box(Block.around(block.center(), width, depth, top), 0)
  })
}

fn thing_shape(find: Find) -> List<Cover> {
  middle = labels.resting_on(project(find.arc.to)).center
  discs_of(find.loss.belonging)
    .map(((x, y, radius)) => Cover.disc(middle.plus(F64(x), F64(y)), F64(radius)))
}

// Three discs that make up a belonging on the map, with its white edge. Each has an offset from the
// middle and a radius, in pixels.
table discs_of(belonging: Belonging) -> [(Int, Int, Int); 3] {
  :sandal    => [(0, -10, 13), (1, 0, 12), (1, 13, 10)]
  :retainer  => [(-9, 3, 12), (0, -2, 15), (8, 2, 13)]
  :astronaut => [(2, -7, 15), (-12, 3, 6), (0, 13, 11)]
  :glasses   => [(-11, 4, 12), (11, 4, 11), (11, -10, 5)]
  :recorder  => [(12, -12, 8), (0, 0, 8), (-12, 12, 9)]
  :rabbit    => [(-4, -14, 8), (10, -12, 8), (0, 8, 15)]
  :key       => [(-10, 0, 13), (10, 2, 9), (14, 2, 8)]
  :mitten    => [(2, -9, 13), (-12, -2, 7), (1, 9, 14)]
  :dinosaur  => [(-13, -2, 9), (0, 1, 16), (17, 2, 6)]
  :watch     => [(0, -15, 8), (0, 0, 14), (0, 15, 8)]
  :radio     => [(-6, -18, 5), (0, -2, 13), (0, 10, 13)]
  :boot      => [(-6, -10, 12), (-4, 8, 13), (9, 12, 10)]
  :cap       => [(-12, 0, 9), (-2, -2, 13), (13, 8, 7)]
  :car       => [(-11, 5, 11), (-2, -2, 13), (12, 6, 10)]
  :medal     => [(-10, -17, 6), (0, -11, 12), (0, 9, 13)]
  :sock      => [(-5, -11, 11), (-4, 4, 12), (10, 13, 9)]
}
