// Seats a family that remembers where things are. A garden that's furnished by chance almost never
// suits one, so each child tries sites for their own furniture, along with their hollow.
part of search

// Few gardens can seat the child who faces the tree, so the others get several goes at one that
// can.
const goes_per_garden = 10

fn fit(edit rng: Rng, owners: Family, take yard: Garden) -> Plan? {
  first = try seat_child(edit rng, owners, owners.still_missing.child, edit yard, [])
  for _ in 0..goes_per_garden {
    if fit_others(edit rng, owners, yard, first) is some(made) { return made }
  }

  none
}

fn fit_others(edit rng: Rng, owners: Family, take yard: Garden, first: Share) -> Plan? {
  everyone = List.filled_by(owners.children.size, child => Size(child))
  others = dice.shuffled(edit rng, everyone.filter(child => child != first.child))
  var shares: List<Share> = [first]

  // A child with two things to find has less choice, and so goes sooner.
  for child in others.sorted_by(child => -owners.losses_of(child).size) {
    shares.push(try seat_child(edit rng, owners, child, edit yard, shares))
  }

  assemble(owners, yard, shares)
}

// Returns the garden with this share's furniture in it, if that suits everyone.
fn furnish_for(
  share: Share,
  owners: Family,
  yard: Garden,
  seated: [Share],
  drawn: [Track],
) -> Garden? {
  if guesses.seem_crowded(share.bounces(), drawn) { return none }

  furnished = try with_places(yard, share)
  suits_everyone = suits(share, drawn, furnished)
    and is_undisturbed(furnished, seated, drawn)
    and guesses.could_be_labeled(assemble(owners, furnished, seated + [share]))
  if suits_everyone { furnished } else { none }
}

// Returns the garden with any furniture that this share brings, if there's room for that.
fn with_places(take yard: Garden, share: Share) -> Garden? {
  for find in share.finds {
    if yard.fixtures.has(find.place) { continue }
    if not yard.has_room_for(find.place.block) { return none }
    yard.fixtures.push(find.place)
  }

  yard
}

// New furniture mustn't hide anything, or get in the way of the children who are already seated.
fn is_undisturbed(yard: Garden, seated: [Share], drawn: [Track]) -> Bool {
  sight.is_open(yard)
    and drawn.all(track => sight.is_in_view(track, yard))
    and seated.all(share => flies_clear(share, yard))
}
