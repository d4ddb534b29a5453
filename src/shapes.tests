// A touched-up drawing may need a new shape.
import ./flight { Arc }
import ./family { Loss }
import ./garden { Kind }
import ./marks
import ./pictograms
import ./space { at }

// Expects the shape and the drawing to differ by under one part in `parts` of what's drawn.
fn expect_alike(shape: [Cover], ground: [Point], parts: Int, is_drawn: fn(Pixel) -> Bool) {
  drawn = Set.of(ground.filter(point => is_drawn(project(point))))
  guessed = Set.of(ground.filter(point => shape.any(cover => cover.is_over(point))))
  expect parts * (drawn.difference(guessed).size + guessed.difference(drawn).size) < drawn.size
}

test "a belonging's discs are where it's drawn, to within a third of its area" {
  (belonging, spot) = (each(Belonging.all), at(0, 0))
  place = Fixture { kind: :pond, block: Block.around(spot, 100, 100, 0) }
  loss = Loss { child: 0, belonging, year: 2002 }
  find = Find { loss, arc: Arc { from: at(500, 0), to: spot, rise: 300 }, place }
  middle = labels.resting_on(project(spot)).center
  drawing = marks.read_parts([svg.placed(middle, [pictograms.halo(belonging)], 0.87)])
  ground = List.filled_by(60 * 60, step => at(step % 60 * 5 - 170, step / 60 * 5 - 190))
  expect_alike(of_thing(find, :close), ground, 3, pixel => {
    drawing.any(mark => mark.distance(pixel) <= 0.0)
  })
}

test "a fixture's rough shape is its drawing to within a fifth, and its close one a seventh" {
  kind = each(Kind.all.filter(kind => kind.stands_free() or kind is :hedge))
  (precision, parts) = each((Precision.rough, 5), (Precision.close, 7))
  width = if kind is :hedge { 400 } else { kind.width }
  fixture = Fixture { kind, block: Block.around(at(0, 0), width, kind.depth, kind.top) }
  drawing = marks.read_parts([fixtures.draw(fixture)]).filter(mark => mark.fill != "none")
  ground = List.filled_by(140 * 160, step => at(step % 140 * 5 - 450, step / 140 * 5 - 550))
  expect_alike(of_fixture(fixture, precision), ground, parts, pixel => {
    drawing.any(mark => mark.surrounds(pixel))
  })
}
