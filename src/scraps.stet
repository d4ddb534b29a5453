// Leaves out the furniture that the frame, or what's in front of it, would cut down to a scrap.
import ./garden { Feature, Fixture, Garden }
import ./plan { Find }
import ./shapes
import ./showing

// The shapes are only rough, so this is a little over half.
const least_percent = 51

// Returns what's painted of the garden, from back to front. A scrap is only left out of the
// picture. The arcs and labels still keep clear of it, so that a seed keeps its arcs.
pub fn leave_out(yard: Garden, finds: [Find]) -> List<Feature> {
  things = finds.flat_map(find => shapes.of_thing(find, :rough))
  showing.without_hidden(yard.back_to_front(), :rough, things, (fixture, in_front) => {
    is_spare(fixture, finds) and showing.percent(fixture, :rough, in_front) < least_percent
  })
}

fn is_spare(fixture: Fixture, finds: [Find]) -> Bool {
  fixture.kind.stands_free()
    and fixture.kind is not :trampoline
    and not finds.any(find => find.place == fixture)
}
