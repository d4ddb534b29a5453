// Finds a plan for a seed, by trying hollows in a garden, and another garden if those run out.
//
// Three kinds of check can refuse something:
// - Rules that each garden or each try has to keep are in `plan`, `sight` and `crowding`.
// - Guesses, which no rule depends on, are in `guesses`.
// - The final check on a whole plan is `Plan.is_sound` and `is_readable`.
//
// A seed has to keep its card, so the first two kinds are frozen, wherever they're asked. So are
// the number and order of the tries, and each roll of the dice here and in `family` and `garden`.
// Refusing one try more or less changes every later roll, and so the arcs of cards that were fine.
part fitting

import random { Rng }
import ./crossings
import ./crowding
import ./dice
import ./exits
import ./family { Family, Loss }
import ./flight
import ./garden { Fixture, Garden }
import ./guesses
import ./labels
import ./landings
import ./plan { Bounce, Find, Hollow, Plan, Seat }
import ./sight
import ./space { Point, at }
import ./tracing { Track }
import ./view

// The hardest mix of places suits about one garden in 1,000, so no seed should come near this.
const most_gardens = 200_000
const tries_per_child = 250

// How far a hollow may lean from straight out of the mat, in degrees.
pub const widest_lean = 80.0

const seats = plan.seats()

pub data NoGarden {}

// The seed imagines a family, unless it's given one.
pub fn plan_for(seed: u64, ours: Family? = none) -> Plan {
  claim if succeeds { plan.bounces_are_believable(result) }
  claim if succeeds { plan.nothing_is_pierced(result) }
  claim if succeeds { plan.tree_stops_just_one(result) }
  claim if succeeds { plan.nobody_is_left_out(result) }
  claim if succeeds and ours is none { family.years_fit(result.family) }
  claim if succeeds and ours is some(given) { result.family == given }
  claim if succeeds { plan.finds_are_the_losses(result) }
  claim if succeeds { plan.places_are_kept(result) }
  claim if succeeds { crossings.can_follow_arcs(result) }
  claim if succeeds { exits.are_in_view(result) }
  claim if succeeds {
    labels.place(result) is some(placed)
      and guesses.has_room_by_trunk(result.garden.tree, placed)
      and landings.shows_places(result, placed)
  }

  var rng = random.new(seed)
  owners = ours else family.imagine(edit rng)
  for _ in 0..most_gardens {
    proposal = propose(edit rng, owners) else continue
    if proposal.is_sound() and is_readable(proposal) { return proposal }
  }

  fail NoGarden {}
}

// A new rule belongs here, where it only changes the cards that break it.
pub fn is_readable(made: Plan) -> Bool {
  crossings.can_follow_arcs(made)
    and exits.are_in_view(made)
    and labels.place(made) is some(placed)
    and guesses.has_room_by_trunk(made.garden.tree, placed)
    and landings.shows_places(made, placed)
}

// One child's hollow, and where things go from it.
data Share { child: Size, hollow: Hollow, finds: List<Find>, over_tree: Bounce? }

fn propose(edit rng: Rng, owners: Family) -> Plan? {
  var yard = garden.imagine(edit rng, owners)
  if not sight.is_open(yard) { return none }

  if owners.remembers_places() { return fit(edit rng, owners, yard) }

  var shares = List<Share>()

  // The child whose hollow has to face the tree has the least choice, and so goes first.
  for turn in 0..owners.children.size {
    child = Size((owners.still_missing.child + turn) % owners.children.size)
    shares.push(try seat_child(edit rng, owners, child, edit yard, shares))
  }

  assemble(owners, yard, shares)
}

fn assemble(owners: Family, yard: Garden, take shares: List<Share>) -> Plan {
  over_tree = shares[0].over_tree else panic("the first child to be seated faces the tree")
  shares.sort_by(share => share.child)
  Plan {
    family: owners,
    garden: yard,
    hollows: shares.map(share => share.hollow),
    finds: shares.flat_map(share => share.finds).sorted_by(find => view.project(find.arc.to).x),
    over_tree: over_tree.arc,
  }
}

// A thing to find, and the places where it could be.
data Errand { loss: Loss, places: List<Fixture> }

// Tries hollows for one child. If the family remembers places, the child's furniture is added to
// the garden.
fn seat_child(
  edit rng: Rng,
  owners: Family,
  child: Size,
  edit yard: Garden,
  seated: [Share],
) -> Share? {
  is_fitting = owners.remembers_places()

  // It wastes tries to pick among seats that aren't free, but that roll of the dice is frozen.
  choices = seats.filter(seat => not is_fitting or is_free(seat, seated, yard))
  errands = owners.losses_of(child)
    .map(loss => Errand { loss, places: places_for(edit rng, loss, owners, yard) })
  if choices.is_empty() or errands.any(errand => errand.places.is_empty()) { return none }

  drawn = seated.flat_map(other => other.tracks(yard))
  for _ in 0..tries_per_child {
    share = try_hollow(edit rng, owners, child, yard, choices, errands) else continue
    if not has_room(share, seated, yard) { continue }

    if not is_fitting {
      if suits(share, drawn, yard) { return share }
    } else if furnish_for(share, owners, yard, seated, drawn) is some(furnished) {
      yard = furnished
      return share
    }
  }

  none
}

fn places_for(edit rng: Rng, loss: Loss, owners: Family, yard: Garden) -> List<Fixture> {
  match loss.place {
    some(kind) if kind.stands_free() => yard.sites_for(edit rng, kind)
      .filter(site => guesses.could_end_at(site.block.center(site.block.top), yard))
    some(kind) => yard.fixtures.filter(fixture => fixture.kind == kind)
    none => yard.fixtures.filter(
      fixture => fixture.kind.place is not none and not owners.places().has(fixture.kind)
    )
  }
}

fn try_hollow(
  edit rng: Rng,
  owners: Family,
  child: Size,
  yard: Garden,
  choices: [Seat],
  errands: [Errand],
) -> Share? {
  (seat, slope) = (dice.pick(edit rng, choices), rng.between(140, 290))
  start = seat.on(yard.mat)
  var finds = List<Find>(), over_tree: Bounce? = none
  for Errand { loss, places } in errands {
    place = dice.pick(edit rng, places)
    finds.push(Find { loss, arc: try flight.launch(start, perch(edit rng, place), slope), place })
  }

  var arcs = finds.map(find => find.arc)
  if owners.still_missing.child == child {
    arc = try flight.launch(start, past_tree(edit rng, start, yard), slope)
    arcs.push(arc)
    over_tree = Bounce { loss: owners.still_missing, arc }
  }

  // The hollow leans midway between its one or two arcs.
  (first, last) = (start.bearing(arcs[0].to), start.bearing(arcs[arcs.size - 1].to))
  hollow = Hollow { seat, bearing: first + space.turn(first, last) / 2.0, slope }
  if not arcs.all(arc => hollow.throws(arc, yard.mat) and arc.is_roughly_believable()) {
    return none
  }

  Share { child, hollow, finds, over_tree }
}

// Returns a spot on top of the fixture where something could have stayed for years.
fn perch(edit rng: Rng, place: Fixture) -> Point {
  block = place.block
  middle = block.center(block.top)
  if place.kind is not :gutter | :hedge { return middle }
  if block.width() > block.depth() {
    Point { ..middle, x: rng.between(block.left + 60, block.right - 60) }
  } else {
    Point { ..middle, y: rng.between(block.far + 60, block.near - 60) }
  }
}

// Returns a spot on the ground that's straight past the trunk.
fn past_tree(edit rng: Rng, start: Point, yard: Garden) -> Point {
  (trunk, percent) = (yard.tree.crown, rng.between(125, 175))
  at(start.x + (trunk.x - start.x) * percent / 100, start.y + (trunk.y - start.y) * percent / 100)
}

// Hollows aren't side by side and don't throw back across the mat, and no two things land in the
// same kind of place.
fn has_room(share: Share, seated: [Share], yard: Garden) -> Bool {
  spot = share.hollow.seat.on(yard.mat)
  kinds = (seated.flat_map(other => other.finds) + share.finds).map(find => find.place.kind)
  is_free(share.hollow.seat, seated, yard)
    and space.turn(yard.mat.bearing(spot), share.hollow.bearing).abs() <= widest_lean
    and Set.of(kinds).size == kinds.size
}

fn is_free(seat: Seat, seated: [Share], yard: Garden) -> Bool {
  seated.all(other => other.hollow.seat.on(yard.mat).distance(seat.on(yard.mat)) > 100)
}

fn suits(share: Share, drawn: [Track], yard: Garden) -> Bool {
  flies_clear(share, yard) and reads_well(share, drawn, yard)
}

fn flies_clear(share: Share, yard: Garden) -> Bool {
  if share.over_tree is some(bounce) and not plan.is_outgrown(bounce.arc, yard) { return false }
  share.finds.all(find => find.arrives(yard))
}

fn Share.bounces(self) -> List<Bounce> {
  var bounces = @finds.map(find => find.bounce())
  if @over_tree is some(bounce) { bounces.push(bounce) }
  bounces
}

fn Share.tracks(self, yard: Garden) -> List<Track> {
  @bounces().map(bounce => Track(bounce.loss, bounce.arc, yard))
}

// Tracing is slow, so a second arc is only traced if the first reads well.
fn reads_well(share: Share, drawn: [Track], yard: Garden) -> Bool {
  var own = List<Track>()
  for Bounce { loss, arc } in share.bounces() {
    track = Track(loss, arc, yard)
    is_plain = sight.is_in_view(track, yard)
      and not drawn.any(other => crowding.are_crowded(track, other))
      and not own.any(
        other => crowding.are_crowded(track, other) or guesses.seem_to_cross(track, other)
      )
    if not is_plain { return false }
    own.push(track)
  }

  true
}
