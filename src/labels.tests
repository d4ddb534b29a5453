import ./flight
import ./search

fn Patch.covers(self, pixel: Pixel) -> Bool {
  0.0 < pixel.x - @corner().x < @width and 0.0 < pixel.y - @corner().y < @height
}

test "no label covers an arc or another label, or leaves the map" (seed: u64) {
  set_time_limit(120s)
  made = search.plan_for(seed)
  labels = place(made) else panic("the search let a crowded map through")
  expect labels.exits.size == made.garden.exits.size
  patches = labels.numbers + labels.exits + [labels.tree]
  flights =
    made.finds.map(find => (find.arc, flight.Tick(flight.ticks))) + [(made.over_tree, made.stop())]
  for index, patch in patches {
    for (arc, last) in flights {
      for tick in 0..=last by 20 { expect not patch.covers(project(arc.position(tick))) }
    }

    for step in 0..121 {
      pixel = patch.corner()
        .plus(patch.width * F64(step % 11) / 10.0, patch.height * F64(step / 11) / 10.0)
      expect view.is_in_frame(pixel, 0.0) and not patches[..index].any(other => other.covers(pixel))
    }
  }
}

test "each number is closer to the end of its own arc than to any other's" (seed: u64) {
  set_time_limit(120s)
  made = search.plan_for(seed)
  labels = place(made) else panic("the search let a crowded map through")
  tracks = tracing.tracks(made)
  expect labels.numbers.size == tracks.size
  for index, number in labels.numbers {
    expect tracks.find_min_by(track => resting_on(track.end).center.distance(number.center))
      == index
  }
}
