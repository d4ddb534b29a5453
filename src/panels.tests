// These tests read the panels on the finished card, and hold them to the plan.
import random
import ./family
import ./fixtures
import ./garden
import ./marks { Mark, area_of, copies_of, only }
import ./plan { Find }
import ./samples { Sample }
import ./search

test "each panel says where its own thing landed, and shows it retrieved and then held" {
  set_time_limit(120s)
  expect_true_panels(Sample(u64(each(0..12))))
}

test "the panels are true for a family from a file, even with titles on two lines" (seed: u64) {
  set_time_limit(120s)
  var owners = samples.any_family(seed)
  if seed % 2 == 0 {
    for edit child in owners.children { child.name += "ŒŒŒŒŒŒŒŒ" }
  }

  expect_true_panels(Sample(seed, owners))
}

fn expect_true_panels(sample: Sample) {
  expect_panels_in_order(sample.made, Parent(sample.seed))
  for find in sample.made.finds {
    expect_find_panel(sample.panel_of(find.loss), find, Parent(sample.seed))
  }

  loss = sample.made.family.still_missing
  expect_tree_panel(sample.panel_of(loss), loss, Parent(sample.seed))
}

// The finds come first, then any advice, and the tree's panel is last.
fn expect_panels_in_order(made: Plan, finder: Parent) {
  words = draw(made, finder).map(panel => words_in(marks.read_parts([panel])))
  expect words.size == 5 and words[4].has("whereabouts unknown")
  expect words[3].has("At all times") == (made.finds.size < 4)
  for index, find in made.finds {
    expect words[index][0] == "{index + 1}"
    expect words[index][1].starts_with("{made.family.children[find.loss.child].name}’s ")
    expect words[index][1].ends_with(find.loss.belonging.label.lower_ascii())
  }
}

fn words_in(panel: [Mark]) -> List<Text> {
  panel.filter(mark => mark.shape is :text).map(mark => mark.source)
}

// Returns what each frame shows, from left to right.
fn frames_in(panel: [Mark]) -> List<List<Mark>> {
  lefts = panel.filter_map(mark => mark.window?.left.round().to_int())
  Set.of(lefts)
    .keys()
    .sorted()
    .map(left => panel.filter(mark => mark.window?.left.round().to_int() == left))
}

// Whether the frame has this drawing once, with none of it cut off.
fn shows_whole(frame: [Mark], parts: [Html]) -> Bool {
  copies_of(parts, frame)[..] is [found]
    and found[0].window is some(window)
    and window.holds(area_of(found))
}

fn expect_find_panel(panel: [Mark], find: Find, finder: Parent) {
  Loss { belonging, year, .. } = find.loss
  [_, _, landing, _, remark] = words_in(panel)[..] else panic("a panel has five sets of words")
  expect landing == "{find.place.kind.place else "nowhere"}, {year}"
  expect remark == belonging.remark or remark == belonging.other_remark

  [retrieving, holding] = frames_in(panel)[..] else panic("a panel has two frames")
  thing: List<Html> = [pictograms.draw(find.loss)]
  expect shows_whole(retrieving, thing) and shows_whole(holding, thing)
  expect copies_of(thing, panel).size == 2
  expect copies_of(retrieval.draw(find, finder), retrieving).size == 1

  // The last mark is a hand, which is under the thing.
  hand = only(copies_of(finder.holding(thing), holding)).last() else panic("it has marks")
  expect area_of(only(copies_of(thing, holding))).distance(hand.center()) < 12.0
}

fn expect_tree_panel(panel: [Mark], loss: Loss, finder: Parent) {
  expect words_in(panel).has("whereabouts unknown")
  [then, now, waiting] = frames_in(panel)[..] else panic("the tree's panel has three frames")
  expect words_in(then) == ["{loss.year}"] and words_in(now) == ["Now"]
  expect shows_whole(then, [pictograms.draw(loss)]) and shows_whole(waiting, finder.holding([]))
  expect copies_of([pictograms.draw(loss)], panel).size == 1

  // The dots went over the tree, and now end in it.
  for (frame, is_stopped) in [(then, false), (now, true)] {
    leaves = only(frame.filter(mark => mark.fill == fixtures.dark_leaf))
    dots = samples.dots_of(loss.child, frame)
    expect dots.any(dot => dot.area.overlaps(leaves.area)) == is_stopped
    expect dots.any(dot => dot.area.left > leaves.area.right) != is_stopped
  }
}

test "however few things there are to find, every place has a full panel, and no advice repeats" {
  set_time_limit(120s)
  var made = search.plan_for(7)
  made.finds.truncate(each(1..=4))
  drawn = draw(made, Parent(7)).map(panel => marks.read_parts([panel]))
  expect drawn[..4].map(panel => "{panel[0].points[0]}") == ["0 0", "397 0", "0 228", "397 228"]

  advice = drawn[made.finds.size..4]
  words = advice.flat_map(words_in)
  expect words.size == 3 * advice.size and Set.of(words).size == words.size

  // The first two marks in a frame are its sky and its ground.
  scenes = advice.flat_map(frames_in).map(frame => copy frame[2..])
  expect Set.of(scenes.map(scene => scene.map(mark => mark.source))).size == 2 * advice.size
  expect scenes.all(scene => area_of(scene).width() > 100.0 and area_of(scene).height() > 80.0)
}

test "no imagined name is wide enough to change the size of a title, or to need two lines" {
  set_time_limit(120s)
  var made = search.plan_for(7), rng = random.new(0), names = Set<Text>()
  for _ in 0..500 {
    names.extend(family.imagine(edit rng).children.map(child => child.name))
  }

  var find = copy made.finds[0]
  for name in names {
    made.family.children[find.loss.child].name = name
    for belonging in family.Belonging.all {
      for kind in garden.Kind.all.filter(kind => kind.place is not none) {
        (find.loss.belonging, find.place.kind) = (belonging, kind)
        letters = name_of(find.loss, made.family).char_count() + landing_of(find).char_count()
        expect size_on_one_line(find, made.family) == title_size(letters)
      }
    }
  }
}
