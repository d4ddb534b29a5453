// Finds a free spot on the map for each label, close to what it names.
import ./garden { Exit, Garden, Tree }
import ./plan { Plan }
import ./svg { Pixel, xy }
import ./tracing
import ./view { project }

pub data Patch { center: Pixel, width: F64, height: F64 }

fn square(center: Pixel, side: F64) -> Patch { Patch { center, width: side, height: side } }

pub fn Patch.corner(self) -> Pixel { @center.plus(-@width / 2.0, -@height / 2.0) }

fn Patch.overlaps(self, other: Patch) -> Bool {
  (@center.x - other.center.x).abs() < (@width + other.width) / 2.0
    and (@center.y - other.center.y).abs() < (@height + other.height) / 2.0
}

pub fn Patch.fits_among(self, taken: [Patch]) -> Bool {
  view.is_in_frame(@corner(), 6.0)
    and view.is_in_frame(@corner().plus(@width, @height), 6.0)
    and not taken.any(other => other.overlaps(self))
}

pub fn Patch.nearest_to(self, pixel: Pixel) -> Pixel {
  corner = @corner()
  xy(pixel.x.clamp(corner.x, corner.x + @width), pixel.y.clamp(corner.y, corner.y + @height))
}

// Where a belonging is drawn, so that it rests on the spot where it landed.
pub fn resting_on(spot: Pixel) -> Patch { square(spot.plus(0.0, -12.0), 46.0) }

// The lost thing that an arc leads to, or the star where the tree stops it.
pub fn end_of(track: tracing.Track) -> Patch {
  if track.is_stopped { square(track.end, 34.0) } else { resting_on(track.end) }
}

pub data Line { from: Pixel, to: Pixel }

pub data Labels {
  numbers: List<Patch>,  // one for each of `tracing.tracks`
  exits: List<Patch>,
  tree: Patch,         // the inset of the young tree
  leader: Line?,       // from there to today's tree, if there's a way through
  taken: List<Patch>,  // all that the inset has to keep off
}

// Whether there's room between two patches, side to side or top to bottom.
spec fn are_apart(one: Patch, other: Patch) -> Bool {
  not ((one.center.x - other.center.x).abs() < (one.width + other.width) / 2.0)
    or not ((one.center.y - other.center.y).abs() < (one.height + other.height) / 2.0)
}

// Whether no patch from `first` on covers an earlier one.
spec fn are_spread(patches: [Patch], first: Int) -> Bool {
  every index in first..patches.size {
    every earlier in 0..index { are_apart(patches[earlier], patches[index]) }
  }
}

// Returns none if the map is too crowded for any one of them.
pub fn place(made: Plan) -> Labels? {
  // No label covers another, or a dot of any arc.
  claim if result is some(labels) {
    all = labels.numbers + labels.exits + [labels.tree]
    are_spread(all, 0)
      and (every track in tracing.tracks(made) {
        every dot in track.dots {
          every label in all { are_apart(square(dot, 14.0), label) }
        }
      })
  }

  tracks = tracing.tracks(made)
  ends = tracks.map(end_of)
  var taken = landmarks(made.garden) + ends
  for index, track in tracks {
    invariant every done in tracks[..index] {
      every dot in done.dots {
        any patch in taken { identical(patch, square(dot, 14.0)) }
      }
    }

    taken += track.dots.map(dot => square(dot, 14.0))
  }

  spec drawn = taken

  var numbers = List<Patch>()
  for end in ends {
    invariant identical(taken, drawn + numbers) and are_spread(taken, drawn.size)

    spots = [-90, -45, -135, 0, 180, 45, 135, 90]
      .map(degrees => end.center.toward(F64(degrees), if degrees % 90 == 0 { 40.0 } else { 54.0 }))
      .filter(spot => ends.all(other => other == end or other.center.distance(spot) > 70.0))
    numbers.push(try occupy(edit taken, spots, 28.0, 28.0))
  }

  var exits = List<Patch>()
  for exit in made.garden.exits {
    invariant identical(taken, drawn + numbers + exits) and are_spread(taken, drawn.size)

    exits.push(try occupy(edit taken, sign_spots(exit), 104.0, 50.0))
  }

  tree = try find_inset(made.garden, taken)
  Labels { numbers, exits, tree, leader: leader(tree, made.garden, taken), taken }
}

fn on_trunk(tree: Tree) -> Pixel { project(tree.block().center(50)) }

// Returns the free place that's nearest to the trunk, among those with a clear line to it if there
// are any. This looks over much of the map, so that no seed loses its arcs for want of room.
fn find_inset(yard: Garden, taken: [Patch]) -> Patch? {
  claim if result is some(inset) {
    every other in taken { are_apart(other, inset) }
  }

  (trunk, crown) = (on_trunk(yard.tree), project(yard.tree.crown))
  spots = List.filled_by(
    61 * 61,
    step => trunk.plus(F64(step % 61 - 30) * 12.0, F64(step / 61 - 30) * 12.0),
  )

  // A gap only looks like one if the fence shows on both sides of it.
  posts = yard.exits.flat_map(
    exit => [-90, 90].map(aside => square(project(exit.beyond(0, aside).plus(0, 0, 60)), 36.0))
  )
  foot = square(project(yard.tree.block().center()), 20.0)
  var nearest: Patch? = none
  for center in spots.sorted_by(spot => spot.distance(trunk)) {
    inset = Patch { center, width: 86.0, height: 102.0 }
    is_free = inset.nearest_to(crown).distance(crown) > F64(yard.tree.radius) * view.scale + 3.0
      and not inset.overlaps(foot)
      and inset.fits_among(posts)
      and inset.fits_among(taken)
    if is_free and leader(inset, yard, taken) is not none { return inset }
    if is_free and nearest is none { nearest = inset }
  }

  nearest
}

// An inset points at the trunk, or at the crown if it's up beside that. Returns none if the line
// would cross anything but furniture, which hems in many a trunk.
fn leader(inset: Patch, yard: Garden, taken: [Patch]) -> Line? {
  (crown, radius) = (project(yard.tree.crown), F64(yard.tree.radius) * view.scale)
  to = if inset.center.y > crown.y + radius {
    on_trunk(yard.tree)
  } else {
    crown.part_way(inset.center, 0.8 * radius / crown.distance(inset.center))
  }

  from = inset.nearest_to(to)
  crossable = furniture(yard) + [trunk_patch(yard.tree)]
  for step in 0..=100 {
    piece = square(from.part_way(to, F64(step) / 100.0), 6.0)
    if taken.any(other => other.overlaps(piece) and not crossable.has(other)) { return none }
  }

  Line { from, to }
}

// What no label should cover: the trampoline, the exits, the tree's trunk and the furniture.
pub fn landmarks(yard: Garden) -> List<Patch> {
  var patches: List<Patch> = [
    Patch { center: project(yard.mat), width: 196.0, height: 116.0 },
    trunk_patch(yard.tree),
  ]
  for exit in yard.exits {
    for out in -150..=170 by 40 { patches.push(square(project(exit.beyond(out)), 22.0)) }
    patches += exit.way_out().map(point => square(project(point), 3.0))
  }

  patches + furniture(yard)
}

fn trunk_patch(tree: Tree) -> Patch {
  Patch { center: project(tree.block().center(100)), width: 46.0, height: 78.0 }
}

fn furniture(yard: Garden) -> List<Patch> {
  yard.fixtures.filter(fixture => fixture.kind.stands_free()).map(fixture => {
    (width, depth, top) = (F64(fixture.kind.width), F64(fixture.kind.depth), F64(fixture.kind.top))
    center = project(fixture.block.center(fixture.block.top / 2))
    Patch { center, width: 0.4 * width + 0.15 * depth, height: 0.25 * depth + 0.35 * top }
  })
}

// A sign goes just past the tip of its arrow, or else alongside.
fn sign_spots(exit: Exit) -> List<Pixel> {
  out = F64(exit.side.out_x)
  offsets: List<(F64, F64)> = if exit.side is :back {
    [(-72.0, 0.0), (104.0, 6.0)]
  } else {
    [
      (62.0 * out, 0.0),
      (62.0 * out, 22.0),
      (62.0 * out, -22.0),
      (30.0 * out, 48.0),
      (30.0 * out, -48.0),
    ]
  }

  offsets.map(((x, y)) => project(exit.beyond(185)).plus(x, y))
}

fn occupy(edit taken: List<Patch>, spots: [Pixel], width: F64, height: F64) -> Patch? {
  claim if result is some(patch) {
    identical(taken, old taken + [patch]) and (every other in old taken { are_apart(other, patch) })
  }

  for center in spots {
    patch = Patch { center, width, height }
    if patch.fits_among(taken) {
      taken.push(patch)
      return patch
    }
  }

  none
}
