// For tests: a finished card as a reader sees it, beside the plan that it should show.
import ./card
import ./family { Loss }
import ./marks { Area, Mark, only }
import ./plan { Plan }
import ./search
import ./svg { white }
import ./view

pub data Sample { seed: u64, made: Plan, marks: List<Mark> }

pub fn Sample.new(seed: u64) -> Sample {
  Sample { seed, made: search.plan_for(seed), marks: marks.read_svg(card.draw(seed)) }
}

pub const map_area = Area {
  left: view.corner.x,
  top: view.corner.y,
  right: view.corner.x + view.width,
  bottom: view.corner.y + view.height,
}

// The card's own paper, and the map's sky and frame.
fn is_backdrop(mark: Mark) -> Bool { mark.area.widened(1.0).holds(map_area) }

// What's printed over the gardens, which are themselves drawn in a window.
pub fn Sample.over_map(self) -> List<Mark> {
  @marks.filter(
    mark => mark.window is none and mark.area.overlaps(map_area) and not is_backdrop(mark)
  )
}

// Returns all that's in the white box that has these words in it, starting with the box.
pub fn Sample.box_saying(self, words: Str) -> List<Mark> {
  spot = only(@marks.filter(mark => mark.says(words))).center()
  box = only(@marks.filter(mark => {
    mark.shape is :rect and mark.fill == white and mark.area.distance(spot) == 0.0
  }))

  @marks.filter(mark => {
    (mark.window else mark.area).overlaps(box.area) and not is_backdrop(mark)
  })
}

pub fn Sample.panel_of(self, loss: Loss) -> List<Mark> {
  owner = @made.family.children[loss.child].name
  @box_saying("{owner}’s {loss.belonging.label.lower_ascii()}")
}

pub fn numbers_in(marks: [Mark]) -> List<Mark> {
  marks.filter(mark => mark.shape is :text and mark.source.to_int() is some(1..=99))
}
