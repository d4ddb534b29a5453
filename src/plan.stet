// Everything that a card shows, and the rules of bouncing that it has to keep.
import ./family { Family, Loss }
import ./flight { Arc, Tick, never_hits }
import ./garden { Fixture, Garden, Tree }
import ./space { Point, squared_distance }

// The mat has five rows, counted from the house, and an aisle between seats B and C.
pub table Column | letter: Str | x: Int {
  a              | "A"         | -112
  b              | "B"         | -48
  c              | "C"         | 48
  d              | "D"         | 112
}

pub type Row = Int where 1 <= it <= 5
pub data Seat { row: Row, column: Column }

pub fn Seat.label(self) -> Text { "{@row}{@column.letter}" }

pub fn Seat.on(self, mat: Point) -> Point { mat.plus(@column.x, (@row - 3) * 62) }

// A hollow is 60 cm across on the map, so two seats' hollows never touch.
pub proof fn seats_are_apart(one: Seat, other: Seat, mat: Point) {
  claim if one != other { squared_distance(one.on(mat), other.on(mat)) > 60 * 60 }
  claim one.on(mat).z == mat.z
  claim squared_distance(mat, one.on(mat)) < garden.mat_radius * garden.mat_radius
}

// The mat is round, so its first and last rows have no outer seats.
pub fn seats() -> List<Seat> {
  var all = List<Seat>()
  for row in 1..=5 {
    for column in Column.all {
      if 1 < row < 5 or column is :b | :c { all.push(Seat { row, column }) }
    }
  }

  all
}

// A hollow is worn lopsided, so whatever strikes it leaves with this slope, in percent, and within
// `scatter` degrees of this bearing.
pub data Hollow { seat: Seat, bearing: F64, slope: Int }

const scatter = 18.0

// Whether the arc starts in this hollow, and leaves the way that it leans.
pub spec fn comes_from(arc: Arc, hollow: Hollow, mat: Point) -> Bool {
  arc.from == hollow.seat.on(mat)
    and flight.leaves_at(arc, hollow.slope)
    and space.turn(hollow.bearing, arc.from.bearing(arc.to)).abs() <= 18.0
}

pub fn Hollow.throws(self, arc: Arc, mat: Point) -> Bool {
  claim if result { comes_from(arc, self, mat) }

  flight.launch(@seat.on(mat), arc.to, @slope) == arc
    and space.turn(@bearing, arc.from.bearing(arc.to)).abs() <= scatter
}

// The way that a belonging went.
pub data Bounce { loss: Loss, arc: Arc }

pub data Find { loss: Loss, arc: Arc, place: Fixture }

pub fn Find.bounce(self) -> Bounce { Bounce { loss: @loss, arc: @arc } }

pub data Plan {
  family: Family,
  garden: Garden,
  hollows: List<Hollow>,  // one for each child, in the same order
  finds: List<Find>,      // from left to right on the map
  over_tree: Arc,         // the whole flight of what's still missing, as it went at the time
}

// One for each find, and then the one that the tree stops.
pub fn Plan.bounces(self) -> List<Bounce> {
  @finds.map(find => find.bounce()) + [Bounce { loss: @family.still_missing, arc: @over_tree }]
}

// Whether the stone is in the crown at this tick, or less than a centimeter from it.
pub spec fn touches(arc: Arc, tick: Tick, tree: Tree) -> Bool {
  tree.radius >= 0
    and squared_distance(arc.position(tick), tree.crown) < (tree.radius + 1) * (tree.radius + 1)
}

// Returns when a stone on this arc first touches the tree's crown, if it does.
pub fn strike(arc: Arc, tree: Tree) -> Tick? {
  claim if result is some(tick) { touches(arc, tick, tree) }
  claim every tick in 0..(result else flight.ticks + 1) {
    if tick % 16 == 0 { not touches(arc, tick, tree) }
  }

  for tick in 0..=flight.ticks by 16 {
    invariant every done in 0..tick {
      if done % 16 == 0 { not touches(arc, done, tree) }
    }

    if arc.position(tick).distance(tree.crown) <= tree.radius { return tick }
  }

  none
}

pub fn Plan.stop(self) -> Tick {
  strike(@over_tree, @garden.tree) else panic("a sound plan has an arc that strikes the tree")
}

pub spec fn misses_fixtures(arc: Arc, yard: Garden) -> Bool {
  every fixture in yard.fixtures { never_hits(arc, fixture.block) }
}

fn clears_fixtures(arc: Arc, yard: Garden) -> Bool {
  claim if result { misses_fixtures(arc, yard) }

  yard.fixtures.all(fixture => arc.clears(fixture.block))
}

pub fn Find.is_on_top(self) -> Bool {
  (end, block) = (@arc.to, @place.block)
  block.left < end.x < block.right and block.far < end.y < block.near and end.z == block.top
}

pub fn Find.arrives(self, yard: Garden) -> Bool {
  claim if result {
    misses_fixtures(@arc, yard) and never_hits(@arc, yard.tree.block())
  }

  @is_on_top()
    and yard.fixtures.has(@place)
    and @arc.clears(yard.tree.block())
    and clears_fixtures(@arc, yard)
}

// Whether the tree's growth, and nothing else, is what stops this arc.
pub fn is_outgrown(arc: Arc, yard: Garden) -> Bool {
  claim if result {
    misses_fixtures(arc, yard) and never_hits(arc, yard.tree.back_then().block())
  }

  strike(arc, yard.tree) is some(tick)
    and tick < flight.ticks
    and arc.clears(yard.tree.back_then().block())
    and clears_fixtures(arc, yard)
}

// Whether the arc is a bounce that hail could make, from the hollow of the child who lost this.
pub spec fn is_bounce_of(plan: Plan, loss: Loss, arc: Arc) -> Bool {
  plan.hollows.get(loss.child) is some(hollow)
    and comes_from(arc, hollow, plan.garden.mat)
    and flight.is_within_rebound(arc)
    and flight.lands_steeply(arc)
}

fn Plan.has_thrown(self, loss: Loss, arc: Arc) -> Bool {
  claim if result { is_bounce_of(self, loss, arc) }

  @hollows.get(loss.child) is some(hollow)
    and hollow.throws(arc, @garden.mat)
    and arc.is_believable()
}

fn Plan.provides_for_everyone(self) -> Bool {
  claim result == nobody_is_left_out(self)

  @hollows.size == @family.children.size
    and (every child in 0..@hollows.size {
      @finds.any(find => find.loss.child == child)
        and (every elder in 0..child { @hollows[elder].seat != @hollows[child].seat })
    })
}

// Rule 1 in NOTES.md.
pub spec fn bounces_are_believable(plan: Plan) -> Bool {
  is_bounce_of(plan, plan.family.still_missing, plan.over_tree)
    and (every find in plan.finds { is_bounce_of(plan, find.loss, find.arc) })
    and (every find in plan.finds {
      plan.garden.fixtures.has(find.place)
        and find.place.block.left < find.arc.to.x < find.place.block.right
        and find.place.block.far < find.arc.to.y < find.place.block.near
        and find.arc.to.z == find.place.block.top
    })
}

// Rule 2.
pub spec fn nothing_is_pierced(plan: Plan) -> Bool {
  misses_fixtures(plan.over_tree, plan.garden)
    and (every find in plan.finds {
      misses_fixtures(find.arc, plan.garden) and never_hits(find.arc, plan.garden.tree.block())
    })
}

// Rule 3.
pub spec fn tree_stops_just_one(plan: Plan) -> Bool {
  tree = plan.garden.tree
  strike(plan.over_tree, tree) is some(tick)
    and tick < flight.ticks
    and touches(plan.over_tree, tick, tree)
    and never_hits(plan.over_tree, tree.back_then().block())
    and (every find in plan.finds { strike(find.arc, tree) is none })
}

// Rule 4.
pub spec fn nobody_is_left_out(plan: Plan) -> Bool {
  count = plan.family.children.size
  plan.hollows.size == count
    and (every child in 0..count { plan.finds.any(find => find.loss.child == child) })
    and (every child in 0..count {
      every other in 0..count {
        child == other or plan.hollows[child].seat != plan.hollows[other].seat
      }
    })
}

// The card prints each find's own copy of a loss, so what's claimed of the family's years only
// reaches the card if this holds.
pub spec fn finds_are_the_losses(plan: Plan) -> Bool {
  (every find in plan.finds { plan.family.losses.has(find.loss) })
    and (every loss in plan.family.losses { plan.finds.any(find => find.loss == loss) })
}

// Whatever has a place that someone remembers is in a place of that kind.
pub spec fn places_are_kept(plan: Plan) -> Bool {
  every find in plan.finds {
    if find.loss.place is some(kind) { find.place.kind == kind }
  }
}

pub fn Plan.is_sound(self) -> Bool {
  claim if result { bounces_are_believable(self) }
  claim if result { nothing_is_pierced(self) }
  claim if result { tree_stops_just_one(self) }
  claim if result { nobody_is_left_out(self) }
  claim if result { finds_are_the_losses(self) }
  claim if result { places_are_kept(self) }

  @provides_for_everyone()
    and @finds.all(find => @family.losses.has(find.loss))
    and @family.losses.all(loss => @finds.any(find => find.loss == loss))
    and @finds.all(find => (find.loss.place else find.place.kind) == find.place.kind)
    and @finds.all(find => @has_thrown(find.loss, find.arc))
    and @finds.all(find => find.arrives(@garden))
    // An arc can miss the tree's block by so little that `strike`, which rounds, still stops it.
    and @finds.all(find => strike(find.arc, @garden.tree) is none)
    and @has_thrown(@family.still_missing, @over_tree)
    and is_outgrown(@over_tree, @garden)
}
