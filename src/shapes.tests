import ./flight { Arc }
import ./family { Loss }
import ./marks
import ./pictograms
import ./space { at }

// A touched-up drawing may need new discs.
test "a belonging's discs are where it's drawn, to within a third of its area" {
  (belonging, spot) = (each(Belonging.all), at(0, 0))
  place = Fixture { kind: :pond, block: Block.around(spot, 100, 100, 0) }
  loss = Loss { child: 0, belonging, year: 2002 }
  find = Find { loss, arc: Arc { from: at(500, 0), to: spot, rise: 300 }, place }
  discs = of_thing(find, :close)
  middle = labels.resting_on(project(spot)).center
  drawing = marks.read_parts([svg.placed(middle, [pictograms.halo(belonging)], 0.87)])
  ground = List.filled_by(60 * 60, step => at(step % 60 * 5 - 170, step / 60 * 5 - 190))
  drawn = Set.of(ground.filter(point => drawing.any(mark => mark.distance(project(point)) <= 0.0)))
  guessed = Set.of(ground.filter(point => discs.any(disc => disc.is_over(point))))
  expect 3 * (drawn.difference(guessed).size + guessed.difference(drawn).size) < drawn.size
}
