// Rule 14 in NOTES.md: each place that holds a lost thing shows. Such a place can't be left out of
// the picture, so the search has to refuse the map.
import ./garden { Fixture }
import ./labels { Labels }
import ./plan { Find, Plan }
import ./scraps
import ./shapes { Cover }
import ./showing

// A place has to show over 45%, and one that shows 60% mustn't cost a seed its card. This is
// midway, since the shapes can be out by a few points either way.
const least_percent = 53

pub fn shows_places(made: Plan, placed: Labels) -> Bool {
  painted = scraps.leave_out(made.garden, made.finds)
  seen = showing.without_hidden(painted, :close, shapes.of_labels(placed), (fixture, in_front) => {
    is_hidden_place(fixture, made.finds, in_front)
  })

  seen == painted
}

// A gutter runs the length of a house, and is let off.
fn is_hidden_place(fixture: Fixture, finds: [Find], in_front: [Cover]) -> Bool {
  if fixture.kind is :gutter or not finds.any(find => find.place == fixture) { return false }

  var covers =
    finds.filter(find => find.place != fixture).flat_map(find => shapes.of_thing(find, :close))
  covers.extend(in_front)
  showing.percent(fixture, :close, covers) < least_percent
}
