// For tests: a finished card as a reader sees it, beside the plan that it should show.
import random { Rng }
import ./card
import ./dice
import ./family { Belonging, Child, Family, Loss }
import ./garden { Kind }
import ./geometry { Area }
import ./marks { Mark, only }
import ./pictograms { color_of }
import ./plan { Plan }
import ./search
import ./space { Point }
import ./svg { Pixel, white }
import ./view

pub data Sample { seed: u64, made: Plan, marks: List<Mark> }

pub fn Sample.new(seed: u64, ours: Family? = none) -> Sample {
  Sample { seed, made: search.plan_for(seed, ours), marks: marks.read_svg(card.draw(seed, ours)) }
}

pub const map_area = Area {
  left: view.corner.x,
  top: view.corner.y,
  right: view.corner.x + view.width,
  bottom: view.corner.y + view.height,
}

// The card's own paper, and the map's sky and frame.
fn is_backdrop(mark: Mark) -> Bool { mark.area.widened(1.0).holds(map_area) }

pub fn Sample.gardens(self) -> List<Mark> {
  @marks.filter(mark => mark.window is some(window) and window.overlaps(map_area))
}

// What's printed over the gardens, which are themselves drawn in a window.
pub fn Sample.over_map(self) -> List<Mark> {
  @marks.filter(
    mark => mark.window is none and mark.area.overlaps(map_area) and not is_backdrop(mark)
  )
}

// Returns all that's in the white box that has these words in it, starting with the box.
pub fn Sample.box_saying(self, words: Str) -> List<Mark> {
  spot = only(@marks.filter(mark => mark.says(words))).center()
  box = only(@marks.filter(mark => {
    mark.shape is :rect and mark.fill == white and mark.area.distance(spot) == 0.0
  }))

  @marks.filter(mark => {
    (mark.window else mark.area).overlaps(box.area) and not is_backdrop(mark)
  })
}

pub fn Sample.panel_of(self, loss: Loss) -> List<Mark> {
  owner = @made.family.children[loss.child].name
  @box_saying("{owner}’s {loss.belonging.label.lower_ascii()}")
}

// On the map and in the tree's panel, the only circles in a child's color are the dots of arcs.
pub fn is_dot(mark: Mark) -> Bool {
  mark.shape is :circle and [0, 1, 2, 3].any(child => mark.fill == color_of(child))
}

pub fn dots_of(child: Size, drawn: [Mark]) -> List<Mark> {
  drawn.filter(mark => is_dot(mark) and mark.fill == color_of(child))
}

pub fn numbers_in(marks: [Mark]) -> List<Mark> {
  marks.filter(mark => mark.shape is :text and mark.source.to_int() is some(1..=99))
}

fn is_painted(pixel: Pixel, drawn: [Mark]) -> Bool {
  drawn.any(mark => mark.fill != "none" and mark.surrounds(pixel))
}

// How much of the drawing is on the map, and under neither the fill of what's in front nor any
// paint of the `edges`.
pub fn share_showing(drawing: [Mark], in_front: [Mark], edges: [Mark] = []) -> F64 {
  area = marks.area_of(drawing)
  covers = in_front.filter(mark => mark.area.overlaps(area))
  pixels = List
    .filled_by(900, step => {
      (across, down) = ((F64(step % 30) + 0.5) / 30.0, (F64(step / 30) + 0.5) / 30.0)
      svg.xy(area.left + area.width() * across, area.top + area.height() * down)
    })
    .filter(pixel => is_painted(pixel, drawing))

  near = edges.filter(mark => mark.area.widened(mark.stroke_width).overlaps(area))
  showing = pixels.count(pixel => {
    map_area.distance(pixel) == 0.0
      and not is_painted(pixel, covers)
      and near.all(mark => mark.distance(pixel) > 0.0)
  })

  F64(showing) / F64(pixels.size)
}

// test/bytes.sh reads this file too.
pub const ada_and_jose: Str = embed "../test/ada_and_jose.txt"

pub const ada_and_ben = """
  address: 14 Larch Avenue
  child: Ada, 1988, 2007
  child: Ben, 1991, 2009
  lost: Ada, sandal, 1995, tulips
  lost: Ada, watch, 2000, shed
  lost: Ben, mitten, 1997, rain barrel
  lost: Ben, toy car, 1998, tree

  """

// Returns a family that a file could describe: of any size, with any years, and with most of its
// places remembered.
pub fn any_family(seed: u64) -> Family {
  var rng = random.stream(seed, 9), children = List<Child>(), losses = List<Loss>()
  belongings = dice.shuffled(edit rng, Belonging.all)
  places = dice.shuffled(edit rng, Kind.all.filter(kind => kind.place is not none))
  names = dice.shuffled(edit rng, ["Ada", "Ben", "Cleo", "Dev"])

  // Each digit is how many things a child lost, and the child with a T also lost one over the tree.
  shape = dice.pick(edit rng, ["T", "T1", "T2", "T11", "T12", "T111"])
  var born = rng.between(1900, 2010), over_tree = 0
  for child, count in dice.shuffled(edit rng, shape.bytes) {
    moved_out = born + rng.between(16, 29)
    children.push(Child { name: names[child], born, moved_out })
    if count == 'T' { over_tree = losses.size }
    for _ in 0..(if count == '1' { 1 } else { 2 }) {
      (belonging, year) = (belongings[losses.size], rng.between(born + 3, moved_out))
      place: Kind? = if rng.chance(0.75) { places[losses.size] } else { none }
      losses.push(Loss { child, belonging, year, place })
    }

    born += rng.between(0, 20)
  }

  still_missing = Loss { ..losses.remove(over_tree), place: none }
  losses.sort_by(loss => Int(loss.belonging))
  Family { address: "14 Larch Avenue", children, losses, still_missing }
}

pub type Intruder = furniture | tree | lost_thing

// Moves something to this spot on the map. Returns none if something already stands there.
pub fn intrude(edit rng: Rng, take made: Plan, intruder: Intruder, spot: Point) -> Plan? {
  standing = made.garden.fixtures.map(fixture => fixture.block) + [made.garden.tree.block()]
  match intruder {
    :furniture => {
      kind = dice.pick(edit rng, Kind.all.filter(kind => kind.stands_free()))
      block = space.Block.around(spot, kind.width, kind.depth, kind.top)
      if standing.any(other => other.overlaps(block)) { return none }
      made.garden.fixtures.push(garden.Fixture { kind, block })
    }
    :tree => {
      made.garden.tree.crown = spot.plus(0, 0, made.garden.tree.crown.z)
      if standing.any(other => other.overlaps(made.garden.tree.block())) { return none }
    }
    :lost_thing => made.finds[0].arc.to = spot
  }

  made
}

// Returns each character that a name or an address may hold.
pub fn letters() -> List<Text> {
  codes =
    List.filled_by(0x180, code => u32(code)).filter(code => code is 0x20..=0x7e | 0xc0..=0x17f)
  codes.filter_map(code => Char.of(code)).map(letter => Text("{letter}")) + ["’"]
}
