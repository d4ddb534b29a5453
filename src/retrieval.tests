import ./family { Loss }
import ./flight { Arc }
import ./garden { Kind }
import ./marks { area_of, copies_of, only, read_parts }
import ./space { Block, at }

fn find_on(kind: Kind) -> Find {
  Find {
    loss: Loss { child: 0, belonging: :watch, year: 2000 },
    arc: Arc { from: at(0, 0), to: at(500, 0, kind.top), rise: 300 },
    place: Fixture { kind, block: Block.around(at(500, 0), 100, 100, kind.top) },
  }
}

const places = Kind.all.filter(kind => kind.place is not none)

test "a thing is retrieved from its own kind of place, and lies on it" {
  find = find_on(each(places))
  scene = read_parts(draw(find, Parent(0)))
  shown = places.filter(kind => not copies_of(side_view(find_on(kind).place), scene).is_empty())
  expect shown == [find.place.kind]

  thing = area_of(only(copies_of([pictograms.draw(find.loss)], scene)))
  place = area_of(read_parts(side_view(find.place)))
  expect thing.widened(3.0).overlaps(place) and thing.top < place.center().y
}
