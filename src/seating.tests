// These tests read the seating plan on the finished card, and hold it to the plan.
import ./garden
import ./marks { Mark, nearest, only }
import ./samples { Sample }
import ./search
import ./typefaces

test "the seating plan has each child in their seat, with an arrow along their arcs" {
  set_time_limit(120s)
  expect_true_seating(Sample(u64(each(0..12))))
}

test "the seating plan is true for a family from a file" (seed: u64) {
  set_time_limit(120s)
  expect_true_seating(Sample(seed, samples.any_family(seed)))
}

fn expect_true_seating(sample: Sample) {
  (made, box) = (sample.made, sample.box_saying("HOUSE"))
  mat = only(box.filter(mark => mark.shape is :circle and mark.fill == fixtures.mat))
  expect only(box.filter(mark => mark.says("HOUSE"))).area.bottom < mat.area.top

  on_mat = box.filter(mark => mat.area.widened(30.0).holds(mark.area))
  for seat in plan.seats() {
    spot = seen_from_above(seat, mat)
    is_taken = made.hollows.any(hollow => hollow.seat == seat)
    words = nearest(on_mat.filter(mark => mark.shape is :text), spot)
    expect words.center().distance(spot) < 4.0
    expect words.says(if is_taken { "{seat.row}{seat.column.letter}" } else { seat.column.letter })
    expect nearest(samples.numbers_in(on_mat), spot).says("{seat.row}")
  }

  for child, hollow in made.hollows {
    expect sample.marks.count(mark => mark.says(hollow.seat.label())) == 2  // the mat and the key
    expect_arrow(made, child, on_mat, seen_from_above(hollow.seat, mat))
    expect_in_key(made, child, box.filter(mark => mark.area.top > mat.area.bottom + 20.0))
  }
}

// The house is at the top, so x runs right and y runs down, as they do on the card.
fn seen_from_above(seat: Seat, mat: Mark) -> Pixel {
  (spot, pixels) = (seat.on(space.at(0, 0)), mat.area.width() / F64(2 * garden.mat_radius))
  mat.center().plus(F64(spot.x) * pixels, F64(spot.y) * pixels)
}

fn expect_arrow(made: Plan, child: Size, on_mat: [Mark], seat: Pixel) {
  colored = on_mat.filter(mark => mark.fill == color_of(child))
  center = only(colored.filter(mark => mark.shape is :circle)).center()
  expect center.distance(seat) < 2.0

  arrow = only(colored.filter(mark => mark.shape is :path))
  tip = arrow.points.max_by(point => point.distance(center)) else panic("it has points")
  length = tip.distance(center)
  expect tip.distance(center.toward(made.hollows[child].bearing, length)) < 0.1

  flights =
    made.finds.map(find => (find.loss, find.arc)) + [(made.family.still_missing, made.over_tree)]
  for (_, arc) in flights.filter(((loss, _)) => loss.child == child) {
    (x, y) = (F64(arc.to.x - arc.from.x), F64(arc.to.y - arc.from.y))
    cosine = ((tip.x - center.x) * x + (tip.y - center.y) * y) / length / x.hypot(y)
    expect cosine > F64(18.01).to_radians().cos()
  }
}

fn expect_in_key(made: Plan, child: Size, key: [Mark]) {
  (person, seat) = (made.family.children[child], made.hollows[child].seat)
  height = only(key.filter(mark => mark.says(person.name))).center().y
  line = key.filter(mark => mark.area.top < height < mark.area.bottom)
  expect line.filter(mark => mark.shape is :text).map(mark => mark.source)
    == [seat.label(), person.name, "Moved away {person.moved_out}"]
  expect only(line.filter(mark => mark.shape is :rect)).fill == color_of(child)
}

test "an arrow on the seating plan doesn't cross the next seat's letter" {
  set_time_limit(120s)
  expect covered_words(Sample(each(0, 7)).box_saying("HOUSE")) == []
}

test "nothing on the seating plan is covered, whichever seat is worn and however it leans" {
  set_time_limit(120s)
  var made = search.plan_for(7)
  (center, typeface) = (space.at(0, 0), each(typefaces.Typeface.all))
  for seat in plan.seats() {
    for step in -8..=8 {
      bearing = center.bearing(seat.on(center)) + search.widest_lean * F64(step) / 8.0
      made.hollows = [Hollow { seat, bearing, slope: 200 }]
      expect covered_words(marks.read_parts(draw(made), typeface)) == []
    }
  }
}

// Returns the words that a later shape is painted over, or within a pixel of.
fn covered_words(drawn: [Mark]) -> List<Text> {
  var covered = List<Text>()
  for index, words in drawn {
    if words.shape is not :text { continue }

    area = words.area.widened(1.0)
    pixels = List.filled_by(49, step => {
      xy(area.left, area.top)
        .plus(area.width() * F64(step % 7) / 6.0, area.height() * F64(step / 7) / 6.0)
    })

    above = drawn[index + 1..].filter(mark => mark.fill != "none" and mark.area.overlaps(area))
    if above.any(mark => pixels.any(pixel => mark.surrounds(pixel))) { covered.push(words.source) }
  }

  covered
}

test "only an only child's key mentions the other seats" {
  set_time_limit(120s)
  var made = search.plan_for(7)
  made.hollows.truncate(each(1, 2))
  expect marks.read_parts(draw(made)).any(mark => mark.says("The other seats were for guests."))
    == (made.hollows.size == 1)
}
