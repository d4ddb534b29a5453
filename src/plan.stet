// Everything that a card shows, and the rules of bouncing that it has to keep.
import ./family { Family, Loss }
import ./flight { Arc, Tick, never_hits }
import ./garden { Fixture, Garden, Tree }
import ./space { Point }

// The mat has five rows, counted from the house, and an aisle between seats B and C.
pub table Column | letter: Str | x: Int {
  a              | "A"         | -112
  b              | "B"         | -48
  c              | "C"         | 48
  d              | "D"         | 112
}

pub type Row = Int where 1 <= it <= 5
pub data Seat { row: Row, column: Column }

pub fn Seat.label(self) -> Text { "{@row}{@column.letter}" }

pub fn Seat.on(self, mat: Point) -> Point { mat.plus(@column.x, (@row - 3) * 62) }

// The mat is round, so its first and last rows have no outer seats.
pub fn seats() -> List<Seat> {
  var all = List<Seat>()
  for row in 1..=5 {
    for column in Column.all {
      if 1 < row < 5 or column is :b | :c { all.push(Seat { row, column }) }
    }
  }

  all
}

// A hollow is worn lopsided, so whatever strikes it leaves with this slope, in percent, and within
// `scatter` degrees of this bearing.
pub data Hollow { seat: Seat, bearing: F64, slope: Int }

const scatter = 18.0

pub fn Hollow.throws(self, arc: Arc, mat: Point) -> Bool {
  flight.launch(@seat.on(mat), arc.to, @slope) == arc
    and space.turn(@bearing, arc.from.bearing(arc.to)).abs() <= scatter
}

pub data Find { loss: Loss, arc: Arc, place: Fixture }

pub data Plan {
  family: Family,
  garden: Garden,
  hollows: List<Hollow>,  // one for each child, in the same order
  finds: List<Find>,      // from left to right on the map
  over_tree: Arc,         // the whole flight of what's still missing, as it went at the time
}

// Returns when a stone on this arc first touches the tree's crown, if it does.
pub fn strike(arc: Arc, tree: Tree) -> Tick? {
  for tick in 0..=flight.ticks by 16 {
    if arc.position(tick).distance(tree.crown) <= tree.radius { return tick }
  }

  none
}

pub fn Plan.stop(self) -> Tick {
  strike(@over_tree, @garden.tree) else panic("a sound plan has an arc that strikes the tree")
}

pub spec fn misses_fixtures(arc: Arc, yard: Garden) -> Bool {
  every fixture in yard.fixtures { never_hits(arc, fixture.block) }
}

fn clears_fixtures(arc: Arc, yard: Garden) -> Bool {
  claim if result { misses_fixtures(arc, yard) }

  yard.fixtures.all(fixture => arc.clears(fixture.block))
}

pub fn Find.is_on_top(self) -> Bool {
  (end, block) = (@arc.to, @place.block)
  block.left < end.x < block.right and block.far < end.y < block.near and end.z == block.top
}

pub fn Find.arrives(self, yard: Garden) -> Bool {
  claim if result {
    misses_fixtures(@arc, yard) and never_hits(@arc, yard.tree.block())
  }

  @is_on_top()
    and yard.fixtures.has(@place)
    and @arc.clears(yard.tree.block())
    and clears_fixtures(@arc, yard)
}

// Whether the tree's growth, and nothing else, is what stops this arc.
pub fn is_outgrown(arc: Arc, yard: Garden) -> Bool {
  claim if result {
    misses_fixtures(arc, yard) and never_hits(arc, yard.tree.back_then().block())
  }

  strike(arc, yard.tree) is some(tick)
    and tick < flight.ticks
    and arc.clears(yard.tree.back_then().block())
    and clears_fixtures(arc, yard)
}

fn Plan.has_thrown(self, loss: Loss, arc: Arc) -> Bool {
  @hollows.get(loss.child) is some(hollow)
    and hollow.throws(arc, @garden.mat)
    and arc.is_believable()
}

fn Plan.has_find_for_everyone(self) -> Bool {
  every child in 0..@family.children.size { @finds.any(find => find.loss.child == child) }
}

fn Plan.has_seat_for_everyone(self) -> Bool {
  @hollows.size == @family.children.size
    and Set.of(@hollows.map(hollow => hollow.seat)).size == @hollows.size
}

pub spec fn keeps_promises(plan: Plan) -> Bool {
  (every find in plan.finds {
    misses_fixtures(find.arc, plan.garden) and never_hits(find.arc, plan.garden.tree.block())
  })
    and (every find in plan.finds { find.is_on_top() and plan.garden.fixtures.has(find.place) })
    and misses_fixtures(plan.over_tree, plan.garden)
    and never_hits(plan.over_tree, plan.garden.tree.back_then().block())
    and (every child in 0..plan.family.children.size {
      plan.finds.any(find => find.loss.child == child)
    })
}

pub fn Plan.is_sound(self) -> Bool {
  claim if result { keeps_promises(self) }

  @has_seat_for_everyone()
    and @has_find_for_everyone()
    and @finds.all(find => @has_thrown(find.loss, find.arc))
    and @finds.all(find => find.arrives(@garden))
    and @has_thrown(@family.still_missing, @over_tree)
    and is_outgrown(@over_tree, @garden)
}
