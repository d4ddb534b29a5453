// Finds the furniture that the frame, or what's in front of it, would cut down to a scrap.
import ./garden { Fixture, Garden }
import ./plan { Find }
import ./shapes
import ./showing

// The shapes are only rough, so this is a little over half.
const least_percent = 51

// These are only left out of the picture. The arcs and labels still keep clear of them, so that a
// seed keeps its arcs.
pub fn among(yard: Garden, finds: [Find]) -> List<Fixture> {
  things = finds.flat_map(find => shapes.of_thing(find, :rough))
  showing.hidden_in(yard, :rough, things, (fixture, in_front) => {
    is_spare(fixture, finds) and showing.percent(fixture, :rough, in_front) < least_percent
  })
}

fn is_spare(fixture: Fixture, finds: [Find]) -> Bool {
  fixture.kind.stands_free()
    and fixture.kind is not :trampoline
    and not finds.any(find => find.place == fixture)
}
