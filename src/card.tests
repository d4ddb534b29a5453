import ./pictograms
import ./sight

test "the card shows every child, seat, arc, lost thing and exit in its plan" {
  set_time_limit(120s)
  seed = u64(each(0..12))
  (made, picture) = (search.plan_for(seed), draw(seed))
  for child, person in made.family.children {
    expect picture.contains(">{person.name}<")
      and picture.contains(">Moved away {person.born + 18}<")
    expect picture.count(">{made.hollows[child].seat.label()}<") == 2  // on the mat, and in the key
  }

  losses = made.finds.map(find => find.loss) + [made.family.still_missing]
  for index, track in sight.tracks(made) {
    expect picture.contains(
      overlay.dotted(track.dots[1..], pictograms.color_of(losses[index].child)).text()
    )
    expect picture.contains("<title>{losses[index].belonging.label}<") != track.is_stopped
  }

  expect picture.count(">EXIT<") == made.garden.exits.size
  for exit in made.garden.exits { expect picture.contains(">Last used {exit.last_used}<") }
  expect not picture.contains("NaN")
}

test "each lost thing has a panel, where it's retrieved and then held" {
  set_time_limit(120s)
  seed = u64(each(0..12))
  made = search.plan_for(seed)
  drawn = panels.draw(made, Parent(seed))
  for index, find in made.finds {
    panel = drawn[index].text()
    expect panel.contains(">{index + 1}<") and panel.contains(", {find.loss.year}<")
    expect panel.contains(">{made.family.children[find.loss.child].name}’s ")
    expect panel.count(pictograms.draw(find.loss).text()) == 2
  }
}

test "the last panel is the tree's, where the missing thing is seen once and never held" {
  set_time_limit(120s)
  seed = u64(each(0..12))
  made = search.plan_for(seed)
  drawn = panels.draw(made, Parent(seed))
  expect drawn.size == 5
  expect drawn[3].text().contains("At all times") == (made.finds.size == 3)
  expect drawn[4].text().count(pictograms.draw(made.family.still_missing).text()) == 1
}
