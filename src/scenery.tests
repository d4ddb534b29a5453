// These tests read the gardens on the finished card, and hold them to the plan.
import ./marks { Mark, area_of, is_among, only, unmoved }
import ./samples { Sample }
import ./view { project }

test "the gardens are drawn as planned, under the arcs' ends and the exits" {
  set_time_limit(120s)
  expect_true_gardens(Sample(u64(each(0..12))))
}

test "the gardens are drawn as planned for a family from a file" (seed: u64) {
  set_time_limit(120s)
  expect_true_gardens(Sample(seed, samples.any_family(seed)))
}

fn expect_true_gardens(sample: Sample) {
  (made, gardens) = (sample.made, sample.gardens())
  expect_nearer_things_in_front(made.garden, gardens)
  for find in made.finds {
    expect area_of(unmoved(fixtures.draw(find.place), gardens)).distance(project(find.arc.to)) < 1.0
  }

  // The stopped arc ends on the leaves, and not deep among them or in the air.
  leaves = only(
    unmoved(fixtures.tree(made.garden.tree), gardens)
      .filter(mark => mark.fill == fixtures.dark_leaf)
  )
  stop = project(made.over_tree.position(made.stop()))
  expect -32.0 < leaves.center().distance(stop) - leaves.area.width() / 2.0 < 4.0

  arrows = gardens.filter(mark => mark.fill == exit_green)
  expect arrows.size == made.garden.exits.size
  for exit in made.garden.exits {
    // An arrow's tip is the corner that's between its two barbs.
    (gap, mat) = (project(exit.gap.center()), project(made.garden.mat.plus(0, 0, -85)))
    arrow = only(arrows.filter(mark => mark.center().distance(gap) < 12.0))
    (tail, tip) = (arrow.points[0], arrow.points[3])
    expect tail.distance(mat) < gap.distance(mat) < tip.distance(mat)
  }
}

fn expect_nearer_things_in_front(yard: Garden, gardens: [Mark]) {
  shown =
    yard.fixtures.filter(fixture => is_among(marks.read_parts([fixtures.draw(fixture)]), gardens))
  blocks = shown.map(fixture => fixture.block) + [yard.tree.block()]
  drawings = shown.map(fixtures.draw) + [fixtures.tree(yard.tree)]
  painted =
    drawings.map(drawing => gardens.find(unmoved(drawing, gardens)[0]) else panic("it was found"))
  for index, block in blocks {
    for other, behind in blocks {
      spots = [
        space.at(behind.left + 1, behind.far + 1),
        behind.center(),
        space.at(behind.right - 1, behind.near - 1),
      ]
      if other != index and spots.any(spot => view.hides(block, spot)) {
        expect painted[index] > painted[other]
      }
    }
  }
}
