// These tests read the map on the finished card, and hold it to the plan.
import ./flight { Arc }
import ./geometry
import ./marks { Mark, area_of, copies_of, nearest, only }
import ./samples { Sample, dots_of, is_dot, map_area, numbers_in }
import ./search
import ./space { at }

test "the map shows what the plan says, where it says, with nothing covered" (seed: u64) {
  set_time_limit(120s)
  expect_true_map(Sample(seed))
}

test "the map is true on the first twelve cards" {
  set_time_limit(120s)
  expect_true_map(Sample(u64(each(0..12))))
}

test "the map shows what the plan says for a family from a file" (seed: u64) {
  set_time_limit(120s)
  expect_true_map(Sample(seed, samples.any_family(seed)))
}

test "a label that's right beside a recorder doesn't cover its end" {
  set_time_limit(120s)
  expect_true_map(Sample(4139))
}

fn expect_true_map(sample: Sample) {
  (made, map) = (sample.made, sample.over_map())
  expect_dots_follow_flights(made, map)
  expect_dots_are_tracks(made, map)
  expect_hollows_in_their_seats(made, map)
  expect trespassers(made, map) == []
  expect_things_where_they_landed(made, map)
  expect not sample.marks.any(mark => mark.title == made.family.still_missing.belonging.label)
  expect_numbers_match_panels(sample, map)
  expect_tree_then_and_now(made, map)
  expect_signs_at_exits(made, map)
  expect sample.marks.count(mark => mark.says("EXIT")) == made.garden.exits.size
  expect_nothing_covered(made, map)
}

// One stone's way across the paper, as far as it gets today.
data Trail { loss: Loss, pixels: List<Pixel> }

fn Trail.new(loss: Loss, arc: Arc, share: F64) -> Trail {
  pixels = List.filled_by(1001, step => {
    time = share * F64(step) / 1000.0
    over_chord = (4.0 * F64(arc.rise) * time * (1.0 - time)).round().to_int() else panic("finite")
    geometry.between(
      project(arc.from.plus(0, 0, over_chord)),
      project(arc.to.plus(0, 0, over_chord)),
      time,
    )
  })

  Trail { loss, pixels }
}

fn Trail.end(self) -> Pixel { @pixels[@pixels.size - 1] }

// The one that the tree stops comes last.
fn trails(made: Plan) -> List<Trail> {
  stop = F64(made.stop()) / F64(flight.ticks)
  made.finds.map(find => Trail(find.loss, find.arc, 1.0))
    + [Trail(made.family.still_missing, made.over_tree, stop)]
}

fn is_near(pixel: Pixel, others: [Pixel], distance: F64) -> Bool {
  others.any(other => other.distance(pixel) < distance)
}

fn expect_dots_follow_flights(made: Plan, map: [Mark]) {
  expect map.filter(is_dot).all(dot => dot.area.width() < 9.0)

  all = trails(made)
  for child in 0..made.hollows.size {
    dots = dots_of(child, map).map(dot => dot.center())
    flown = all.filter(trail => trail.loss.child == child).flat_map(trail => trail.pixels)
    expect dots.all(dot => is_near(dot, flown, 1.5))
    expect flown.all(pixel => is_near(pixel, dots, 15.0))
  }
}

// What's proved of the dots is about the tracks, so the map has to have just those. A track's first
// dot isn't drawn, since the hollow is there.
fn expect_dots_are_tracks(made: Plan, map: [Mark]) {
  colors = trails(made).map(trail => color_of(trail.loss.child))
  var wanted = List<Html>()
  for index, track in tracing.tracks(made) { wanted.push(dotted(track.dots[1..], colors[index])) }
  expect map.filter(is_dot) == marks.read_parts(wanted)
}

// A child's color fills only their hollow, their belongings, and the star if that's theirs.
fn patches_of(child: Size, map: [Mark]) -> List<Mark> {
  color = color_of(child)
  map.filter(mark => mark.shape is :path and mark.fill == color and mark.title == "")
}

fn expect_hollows_in_their_seats(made: Plan, map: [Mark]) {
  for trail in trails(made) {
    (child, start) = (trail.loss.child, trail.pixels[0])
    patches = patches_of(child, map)
    expect patches.size == if child == made.family.still_missing.child { 2 } else { 1 }
    hollow = nearest(patches, start)
    expect hollow.center().distance(start) < 0.5 and 20.0 < hollow.area.width() < 30.0
  }
}

fn drawing_of(loss: Loss, map: [Mark]) -> List<Mark> {
  only(copies_of([pictograms.halo(loss.belonging), pictograms.draw(loss)], map))
}

// A thing rests on the spot, so the spot is at its foot, or under its lower half.
fn expect_things_where_they_landed(made: Plan, map: [Mark]) {
  for find in made.finds {
    (thing, spot) = (drawing_of(find.loss, map), project(find.arc.to))
    area = area_of(thing)
    expect area.distance(spot) < 4.0 and area.center().y < spot.y
    expect (area.center().x - spot.x).abs() < 6.0 and 20.0 < area.width() < 56.0
    expect thing.all(mark => mark.title == find.loss.belonging.label)
  }

  expect copies_of([pictograms.halo(made.family.still_missing.belonging)], map).is_empty()
}

fn expect_numbers_match_panels(sample: Sample, map: [Mark]) {
  (numbers, all) = (numbers_in(map), trails(sample.made))
  expect numbers.size == all.size
  for index, trail in all {
    number = nearest(numbers, trail.end().plus(0.0, -6.0))
    expect number.center().distance(trail.end()) < 70.0 and number.says("{index + 1}")
    expect only(numbers_in(sample.panel_of(trail.loss))).source == number.source
  }

  expect all[..all.size - 1].map(trail => trail.end().x).is_sorted()
}

fn expect_tree_then_and_now(made: Plan, map: [Mark]) {
  (tree, loss) = (made.garden.tree, made.family.still_missing)
  stop = project(made.over_tree.position(made.stop()))
  expect nearest(patches_of(loss.child, map), stop).center().distance(stop) < 0.5

  expect_young_tree(tree, loss.year, map)
}

fn expect_young_tree(tree: Tree, year: Int, map: [Mark]) {
  drawing = map.filter(mark => mark.title == "The same tree in {year}")
  inset = only(drawing.filter(mark => mark.fill == long_ago))
  label = only(map.filter(mark => mark.source.starts_with("Tree in")))
  expect label.says("Tree in {year}") and inset.area.holds(label.area)

  // It has today's bark and leaves, and is as tall as the plan says, at the map's scale.
  trunk = only(drawing.filter(mark => mark.fill == fixtures.bark))
  crown = only(drawing.filter(mark => mark.fill == fixtures.dark_leaf))
  foot = project(at(tree.crown.x, tree.crown.y))
  height = foot.y - project(at(tree.crown.x, tree.crown.y, tree.old_height)).y
  expect (trunk.area.bottom - crown.area.top - height).abs() < 4.0
  expect trunk.area.top < crown.area.bottom < trunk.area.bottom - 20.0
  expect (trunk.center().x - crown.center().x).abs() < 1.0
  expect inset.area.holds(area_of([trunk, crown])) and trunk.area.bottom < label.area.top

  // It's clear of today's tree, and its line, if it has one, leads there.
  today = marks.read_parts([fixtures.tree(tree)])
  expect today.all(mark => mark.points.all(point => inset.area.distance(point) > 0.0))
  line = leader_in(map) else return
  (from, to) = (line.points[0], line.points[1])
  expect inset.area.distance(from) < 0.1 and today.any(mark => mark.surrounds(to))

  // The line crosses no arc, lost thing, label or hailstone.
  others = map.filter(mark => {
    mark.title != inset.title
      and (mark.stroke == white or mark.fill == exit_green or mark.title == "Hailstone")
      and mark.area.overlaps(line.area.widened(9.0))
  })

  for step in 0..=100 {
    expect others.all(mark => mark.distance(geometry.between(from, to, F64(step) / 100.0)) > 0.9)
  }
}

fn leader_in(map: [Mark]) -> Mark? {
  map.first_where(
    mark => mark.title.starts_with("The same tree") and mark.fill == "none" and mark.stroke == ink
  )
}

test "the young tree is a small tree of its own, even where there's no room beside the trunk" {
  set_time_limit(120s)
  sample = Sample(each(7, 42, 115, 240, 863, 954, 7387))
  expect (leader_in(sample.marks) is none) == (sample.seed == 863)  // whose trunk is hemmed in
  expect_true_map(sample)
}

fn expect_signs_at_exits(made: Plan, map: [Mark]) {
  years = map.filter(mark => mark.source.starts_with("Last used"))
  expect years.size == made.garden.exits.size
  for exit in made.garden.exits {
    arrow_tip = project(exit.beyond(185))
    year = nearest(years, arrow_tip)
    expect year.says("Last used {exit.last_used}") and year.area.distance(arrow_tip) < 70.0
    expect nearest(map.filter(mark => mark.says("EXIT")), year.center()).area
        .distance(year.center())
      < 20.0
  }
}

// The backgrounds of the numbers, the signs and the young tree.
fn labels_on(map: [Mark]) -> List<Mark> {
  map.filter(mark => match mark.shape {
    :circle => mark.fill == ink and mark.title == ""
    :rect => mark.area.height() > 20.0 and mark.fill != fixtures.bark
    :path | :text => false
  })
}

// How far the pixel is from a mark's paint, taking a path to fill the area around it.
fn gap(mark: Mark, pixel: Pixel) -> F64 {
  bare = if mark.shape is :circle {
    mark.center().distance(pixel) - mark.area.width() / 2.0
  } else {
    mark.area.distance(pixel)
  }

  bare - mark.stroke_width / 2.0
}

fn expect_nothing_covered(made: Plan, map: [Mark]) {
  expect map.all(mark => map_area.holds(mark.area))

  labels = labels_on(map)
  expect labels.size == made.finds.size + 1 + made.garden.exits.size + 1
  for index, label in labels {
    expect not labels[..index].any(other => other.area.overlaps(label.area))
  }

  // An arc runs into what it leads to, but stays out from under everything else.
  things = made.finds.map(find => drawing_of(find.loss, map))
  for index, trail in trails(made) {
    var covers = copy labels
    for other, thing in things {
      if other != index { covers += thing }
    }

    for step in 0..trail.pixels.size by 5 {
      expect covers.all(cover => gap(cover, trail.pixels[step]) > 4.1)
    }

    for mark in things.get(index) else [] {
      expect mark.points.all(point => covers.all(cover => gap(cover, point) > 0.0))
    }
  }
}

// Returns each child who has a dot on another child's hollow, or within a margin of it, counting
// both white edges.
fn trespassers(made: Plan, map: [Mark], margin: F64 = 0.0) -> List<Text> {
  var names = List<Text>()
  for owner, hollow in made.hollows {
    worn = nearest(patches_of(owner, map), project(hollow.seat.on(made.garden.mat)))
    for child, person in made.family.children {
      touches = dots_of(child, map).any(
        dot => worn.distance(dot.center()) - (dot.area.width() + dot.stroke_width) / 2.0 <= margin
      )
      if child != owner and touches { names.push(person.name) }
    }
  }

  names
}

test "Rosa's arc keeps off Ben's hollow, and Uma's off Sam's" {
  set_time_limit(120s)
  sample = Sample(each(5052, 124))
  expect trespassers(sample.made, sample.over_map()) == []
}

// Few seeds put a hollow under an arc, so this tries one in every free seat.
test "wherever a hollow is, the map is refused if a dot touches it, and kept if none is near" (
  seed: u64,
) {
  set_time_limit(120s)
  var made = search.plan_for(seed)
  child = Int(seed % u64(made.hollows.size))
  for seat in plan.seats().filter(seat => not made.hollows.any(hollow => hollow.seat == seat)) {
    made.hollows[child].seat = seat
    map = marks.read_parts([draw(made)])
    if search.is_readable(made) {
      expect trespassers(made, map) == []
    } else {
      expect trespassers(made, map, margin: 1.0) != []
    }
  }
}

test "every belonging, lost in any year, is drawn within the square that labels keep off" {
  spot = at(500, 500)
  patch = labels.resting_on(project(spot))
  square = geometry.around([patch.corner(), patch.corner().plus(patch.width, patch.height)])
  belonging = each(family.Belonging.all)
  for year in 1992..=2018 {
    loss = Loss { child: 0, belonging, year }
    expect square.holds(area_of(marks.read_parts([lost_thing(loss, project(spot))])))
  }
}
