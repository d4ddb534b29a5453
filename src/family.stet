// Who lived here, and what they lost.
import random { Rng }
import ./dice
import ./garden { Kind }

// A belonging is lost between the two ages. One remark is printed under the parent who holds it.
pub table Belonging | label: Str      | youngest: Int | oldest: Int | remark: Str                       | other_remark: Str {
  sandal            | "Sandal"        | 6             | 8           | "You kept the other one."         | "It will not fit anyone."
  retainer          | "Retainer"      | 11            | 14          | "It was not at school after all." | "The teeth turned out fine."
  astronaut         | "Toy astronaut" | 6             | 10          | "He has remained at his post."    | "Welcome him back."
  glasses           | "Glasses"       | 8             | 13          | "Clean them on your shirt."       | "Do not try them on."
  recorder          | "Recorder"      | 7             | 10          | "You did ask for quiet."          | "This may not have been an accident."
  rabbit            | "Toy rabbit"    | 6             | 7           | "Support the head."               | "The replacement fooled no one."
  key               | "House key"     | 11            | 15          | "It still fits."                  | "Do not change the locks."
  mitten            | "Mitten"        | 6             | 9           | "Hands were this size."           | "Your handwriting is inside."
  dinosaur          | "Dinosaur"      | 6             | 9           | "You used to know which kind."    | "Presumed extinct."
  watch             | "Watch"         | 9             | 14          | "There is no need to set it."     | "It is still four o’clock."
  radio             | "Walkie-talkie" | 7             | 12          | "They may be out of range."       | "Press to talk. Release to listen."
  boot              | "Rain boot"     | 6             | 8           | "Bought with room to grow."       | "Empty before holding."
  cap               | "Cap"           | 8             | 14          | "Do not adjust the strap."        | "Worn daily for one summer."
  car               | "Toy car"       | 6             | 9           | "They have a real one now."       | "Check that the wheels still turn."
  medal             | "Medal"         | 8             | 13          | "Third place. You were there."    | "You may still be proud."
  sock              | "Sock"          | 6             | 15          | "The dryer was not to blame."     | "Fold it anyway."
}

const names: List<Text> = [
  "Ada", "Ben", "Cleo", "Dev", "Edie", "Finn", "Gus", "Hana", "Ivo", "June", "Kit", "Lena", "Milo",
  "Nell", "Omar", "Pia", "Rosa", "Sam", "Theo", "Uma", "Vera", "Wes", "Yuki", "Zoe",
]

const streets: List<Text> = [
  "Alder Court", "Larch Avenue", "Linden Road", "Orchard Way", "Plover Lane", "Quarry Street",
  "Reservoir Road", "Swift Crescent",
]

pub data Child { name: Text, born: Int, moved_out: Int }

// `child` is a position in the family's children. `place` is where the thing is, if anyone
// remembers, and otherwise the seed chooses.
pub data Loss { child: Size, belonging: Belonging, year: Int, place: Kind? = none }

pub data Family {
  address: Text,
  children: List<Child>,  // eldest first
  losses: List<Loss>,     // what the hail leads to
  still_missing: Loss,    // what went over the tree
  dedication: Text? = none,
}

pub fn Family.losses_of(self, child: Size) -> List<Loss> {
  @losses.filter(loss => loss.child == child)
}

// The places where things are known to be, which the garden has to have.
pub fn Family.places(self) -> List<Kind> { @losses.filter_map(loss => loss.place) }

pub fn Family.remembers_places(self) -> Bool { not @places().is_empty() }

// The year that the youngest turned 15.
pub fn Family.end_of_childhood(self) -> Int { @children[@children.size - 1].born + 15 }

// The trampoline was in service through all of their childhoods, and whenever something was lost.
pub fn Family.first_bounce(self) -> Int {
  claim result <= @still_missing.year and (every loss in @losses { result <= loss.year })

  var year = min(@children[0].born + 6, @still_missing.year)
  for loss in @losses { year = min(year, loss.year) }
  year
}

pub fn Family.last_bounce(self) -> Int {
  claim result >= @still_missing.year and (every loss in @losses { result >= loss.year })

  var year = max(@end_of_childhood(), @still_missing.year)
  for loss in @losses { year = max(year, loss.year) }
  year
}

// A map has room for this many arcs. Six can seldom leave one mat without crossing.
pub const most_losses = 5

// Whether the thing was lost by one of these children, between the ages of 6 and 15.
spec fn is_in_childhood(loss: Loss, children: [Child]) -> Bool {
  loss.child < children.size and 6 <= loss.year - children[loss.child].born <= 15
}

pub spec fn years_fit(family: Family) -> Bool {
  is_in_childhood(family.still_missing, family.children)
    and (every loss in family.losses { is_in_childhood(loss, family.children) })
    and (every child in family.children { child.born + 18 == child.moved_out <= 2021 })
}

pub fn imagine(edit rng: Rng) -> Family {
  claim 2 <= result.children.size <= 4 and years_fit(result)

  count = dice.pick(edit rng, [2, 3, 3, 3, 4])
  var children = List<Child>(), born = rng.between(1986, 1994)
  for index, name in dice.shuffled(edit rng, names)[..count] {
    invariant children.size == index and born <= 1994 + 3 * index
    invariant every child in children { child.born + 18 == child.moved_out <= 2021 }

    children.push(Child { name, born, moved_out: born + 18 })
    born += rng.between(2, 3)
  }

  // Everyone loses one thing, and one or two of them lose a second. The last is never found.
  everyone = List.filled_by(count, child => Size(child))
  second_losses = min(count, most_losses - count)
  owners = everyone + dice.shuffled(edit rng, everyone)[..second_losses]
  belongings = dice.shuffled(edit rng, Belonging.all)
  var losses = List<Loss>()
  for index, child in owners {
    invariant every loss in losses { is_in_childhood(loss, children) }

    belonging = belongings[index]
    age = rng.between(belonging.youngest, belonging.oldest)
    losses.push(Loss { child, belonging, year: children[child].born + age })
  }

  still_missing = losses.pop() else panic("every child lost something")
  address = "{rng.between(2, 98)} {dice.pick(edit rng, streets)}"
  Family { address, children, losses, still_missing }
}
