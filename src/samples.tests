// For tests: a finished card as a reader sees it, beside the plan that it should show.
import random
import ./card
import ./dice
import ./family { Belonging, Family, Loss }
import ./family_file
import ./garden { Kind }
import ./marks { Area, Mark, only }
import ./plan { Plan }
import ./search
import ./svg { white }
import ./view

pub data Sample { seed: u64, made: Plan, marks: List<Mark> }

pub fn Sample.new(seed: u64, ours: Family? = none) -> Sample {
  Sample { seed, made: search.plan_for(seed, ours), marks: marks.read_svg(card.draw(seed, ours)) }
}

pub const map_area = Area {
  left: view.corner.x,
  top: view.corner.y,
  right: view.corner.x + view.width,
  bottom: view.corner.y + view.height,
}

// The card's own paper, and the map's sky and frame.
fn is_backdrop(mark: Mark) -> Bool { mark.area.widened(1.0).holds(map_area) }

// What's printed over the gardens, which are themselves drawn in a window.
pub fn Sample.over_map(self) -> List<Mark> {
  @marks.filter(
    mark => mark.window is none and mark.area.overlaps(map_area) and not is_backdrop(mark)
  )
}

// Returns all that's in the white box that has these words in it, starting with the box.
pub fn Sample.box_saying(self, words: Str) -> List<Mark> {
  spot = only(@marks.filter(mark => mark.says(words))).center()
  box = only(@marks.filter(mark => {
    mark.shape is :rect and mark.fill == white and mark.area.distance(spot) == 0.0
  }))

  @marks.filter(mark => {
    (mark.window else mark.area).overlaps(box.area) and not is_backdrop(mark)
  })
}

pub fn Sample.panel_of(self, loss: Loss) -> List<Mark> {
  owner = @made.family.children[loss.child].name
  @box_saying("{owner}’s {loss.belonging.label.lower_ascii()}")
}

pub fn numbers_in(marks: [Mark]) -> List<Mark> {
  marks.filter(mark => mark.shape is :text and mark.source.to_int() is some(1..=99))
}

// Returns a family that a file could describe: of any size, with any years, and with most of its
// places remembered.
pub fn any_family(seed: u64) -> Family {
  var rng = random.stream(seed, 9), lines: List<Text> = ["address: 14 Larch Avenue"], lost = 0
  belongings = dice.shuffled(edit rng, Belonging.all)
  places =
    dice.shuffled(edit rng, Kind.all.filter_map(kind => kind.place.map(words => Text(words[7..]))))
  names = dice.shuffled(edit rng, ["Ada", "Ben", "Cleo", "Dev"])
  counts = dice.pick(edit rng, ["2", "21", "22", "211", "221", "2111"])
  for child, count in counts.bytes {
    born = rng.between(1900, 2070)
    moved_out = born + rng.between(16, 29)
    lines.push("child: {names[child]}, {born}, {moved_out}")
    for _ in '0'..count {
      place = if lost == 0 { ", tree" } else if rng.chance(0.75) { ", {places[lost]}" } else { "" }
      year = rng.between(born + 3, moved_out)
      lines.push("lost: {names[child]}, {belongings[lost].label}, {year}{place}")
      lost += 1
    }
  }

  family_file.read(lines.join("\n"))
}

// Returns each character that a name or an address may hold.
pub fn letters() -> List<Text> {
  codes =
    List.filled_by(0x180, code => u32(code)).filter(code => code is 0x20..=0x7e | 0xc0..=0x17f)
  codes.filter_map(code => Char.of(code)).map(letter => Text("{letter}")) + ["’"]
}
