import ./flight { Arc }
import ./samples

// A stone that's flown by Newton's laws, in meters and seconds, without the program's arithmetic.
data Stone { x: F64, y: F64, z: F64, vx: F64, vy: F64, vz: F64 }

fn meters(centimeters: Int) -> F64 { F64(centimeters) / 100.0 }

// Returns the stone at each millisecond, when it leaves as steeply as its hollow says, at the speed
// that takes it to `goal`.
fn fly(made: Plan, child: Size, goal: Point) -> List<Stone> {
  hollow = made.hollows[child]
  start = hollow.seat.on(made.garden.mat)
  (x, y, z) = (meters(goal.x - start.x), meters(goal.y - start.y), meters(goal.z - start.z))
  climb = x.hypot(y) * F64(hollow.slope) / 100.0
  seconds = (2.0 * (climb - z) / 9.81).sqrt()
  var stone = Stone {
    x: meters(start.x),
    y: meters(start.y),
    z: meters(start.z),
    vx: x / seconds,
    vy: y / seconds,
    vz: climb / seconds,
  }

  var trail = List<Stone>()
  while F64(trail.size + 3) / 1000.0 < seconds {
    stone.x += stone.vx / 1000.0
    stone.y += stone.vy / 1000.0
    stone.z += (stone.vz - 9.81 / 2000.0) / 1000.0
    stone.vz -= 9.81 / 1000.0
    trail.push(stone)
  }

  trail
}

fn Stone.is_in(self, block: space.Block) -> Bool {
  meters(block.left) <= @x <= meters(block.right)
    and meters(block.far) <= @y <= meters(block.near)
    and @z < meters(block.top)
}

fn Stone.distance(self, point: Point) -> F64 {
  (@x - meters(point.x)).hypot(@y - meters(point.y)).hypot(@z - meters(point.z))
}

fn expect_clean_bounce(made: Plan, child: Size, trail: [Stone]) {
  (first, lean) = (trail[0], made.hollows[child].bearing.to_radians())
  expect first.vx.hypot(first.vy).hypot(first.vz) < 14.05
  expect (first.vx * lean.cos() + first.vy * lean.sin()) / first.vx.hypot(first.vy) > 0.95
  expect trail[trail.size - 1].vz < 0.0
  for fixture in made.garden.fixtures { expect not trail.any(stone => stone.is_in(fixture.block)) }
}

test "real stones reach the lost things, apart from the one that the tree stops" (seed: u64) {
  set_time_limit(120s)
  expect_real_flights(plan_for(seed))
}

test "any family's things are in their places, by real flights that can be seen" (seed: u64) {
  set_time_limit(120s)
  owners = samples.any_family(seed)
  made = plan_for(seed, owners)
  expect made.family == owners
  expect_real_flights(made)
  expect made.finds.all(find => find.loss.place is none or find.loss.place == find.place.kind)
  expect sight.is_open(made.garden)
    and tracing.tracks(made).all(track => sight.is_in_view(track, made.garden))

  // No two things are in the same kind of place, and no furniture is there twice or on another's
  // ground.
  expect Set.of(made.finds.map(find => find.place.kind)).size == made.finds.size
  fixtures = made.garden.fixtures
  for index, fixture in fixtures {
    expect not fixture.block.overlaps(made.garden.tree.block())
    for other in fixtures[..index] {
      expect not other.block.overlaps(fixture.block)
      expect other.kind != fixture.kind or not fixture.kind.stands_free()
    }
  }
}

fn expect_real_flights(made: Plan) {
  tree = made.garden.tree
  for find in made.finds {
    trail = fly(made, find.loss.child, find.arc.to)
    expect_clean_bounce(made, find.loss.child, trail)
    expect not trail.any(stone => stone.is_in(tree.block()))
    expect trail[trail.size - 1].distance(find.arc.to) < 0.05
  }

  trail = fly(made, made.family.still_missing.child, made.over_tree.to)
  expect_clean_bounce(made, made.family.still_missing.child, trail)
  expect not trail.any(stone => stone.is_in(tree.back_then().block()))
  struck = trail.first_where(stone => stone.distance(tree.crown) <= meters(tree.radius + 2))
  expect struck is some(stone) and stone.distance(made.over_tree.position(made.stop())) < 0.3

  expect made.finds.size == made.family.losses.size
  for loss in made.family.losses { expect made.finds.any(find => find.loss == loss) }
}

test "no arc comes down at just under 45 degrees on cards 872 and 3223" {
  set_time_limit(120s)
  for find in plan_for(each(872, 3223)).finds {
    Arc { from, to, rise } = find.arc
    expect F64(to.x - from.x).hypot(F64(to.y - from.y)) <= F64(4 * rise - (to.z - from.z))
  }
}

// Someone may have noted the number at the foot of their card.
test "a seed keeps its family, and its landing places" {
  set_time_limit(120s)
  made = plan_for(7)
  expect made.family.address == "62 Reservoir Road"
  expect made.finds.map(find => (find.loss.belonging, find.place.kind))
    == [(:radio, :doghouse), (:medal, :shed), (:watch, :hedge), (:sandal, :gutter)]
  expect plan_for(70).finds.map(find => find.arc.to)
    == [at(-820, 12, 275), at(-280, 239, 115), at(491, 1300, 135), at(951, 594, 110)]
}

test "a seed whose arcs broke a rule keeps its children, and what they lost" {
  set_time_limit(120s)
  expect lost_on(5052)
    == ["Ben: Retainer", "Ben: Toy rabbit", "Omar: Medal", "Omar: Rain boot", "Rosa: Sock"]
  expect lost_on(124)
    == ["Gus: Glasses", "Gus: Retainer", "Pia: Sandal", "Sam: Dinosaur", "Uma: Medal"]
  expect lost_on(6803) == ["Cleo: Mitten", "Cleo: Retainer", "Dev: Medal", "Dev: Recorder"]
}

fn lost_on(seed: u64) -> List<Text> {
  made = plan_for(seed)
  (made.finds.map(find => find.loss) + [made.family.still_missing])
    .map(loss => "{made.family.children[loss.child].name}: {loss.belonging.label}")
    .sorted()
}

type Flaw =
  | child_left_out
  | wrong_year
  | loss_not_found
  | wrong_place
  | shared_seat
  | hollow_faces_away
  | wall_in_the_way
  | ends_in_the_air
  | tree_never_grew
  | tree_always_tall

test "the final check refuses a plan with any one flaw" {
  set_time_limit(120s)
  var made = plan_for(7)
  expect made.is_sound()
  match each(Flaw.all) {
    :child_left_out => made.finds.retain(find => find.loss.child != 0)
    :wrong_year => made.finds[0].loss.year += 20
    :loss_not_found => made.family.losses.push(made.family.still_missing)
    :wrong_place => {
      index = made.family.losses.find(made.finds[0].loss) else panic("the family lost it")
      made.family.losses[index].place = :pond
      made.finds[0].loss.place = :pond
    }
    :shared_seat => made.hollows[0].seat = made.hollows[1].seat
    :hollow_faces_away => made.hollows[0].bearing += 40.0
    :wall_in_the_way => {
      block = space.Block.around(made.finds[0].arc.position(3000), 8, 8, 2000)
      made.garden.fixtures.push(Fixture { kind: :fence, block })
    }
    :ends_in_the_air => made.finds[0].place = made.finds[1].place
    :tree_never_grew => made.garden.tree = made.garden.tree.back_then()
    :tree_always_tall => made.garden.tree.old_height = 900
  }

  expect not made.is_sound()
}
