// Reads the file in which someone describes their own family. README.md gives its form.
import ./family { Belonging, Child, Family, Loss }
import ./garden { Kind }

const longest_address = 30
const longest_dedication = 60
const longest_name = 12
const most_children = 4
const most_losses_each = 2
const byte_order_mark = "\u{feff}"

// Why a file is refused, in plain words.
pub data Fault { words: Text }

// What follows the colon on a line, and that line's number.
data Entry { line: Int, rest: Text }

fn fault_on(line: Int, words: Str) -> Fault { Fault { words: "line {line}: {words}" } }

// Whether one of these children lost the thing, between turning 3 and moving away.
spec fn was_lost_at_home(loss: Loss, children: [Child]) -> Bool {
  loss.child < children.size
    and children[loss.child].born + 3 <= loss.year <= children[loss.child].moved_out
}

// A lost thing that has been read, and whether it went over the tree.
data Thing { loss: Loss, is_over_tree: Bool }

pub fn read(contents: [u8]) -> Family {
  claim if succeeds { was_lost_at_home(result.still_missing, result.children) }
  claim if succeeds {
    every loss in result.losses { was_lost_at_home(loss, result.children) }
  }

  var address: Text? = none, dedication: Text? = none
  var children = List<Child>(), lost = List<Entry>(), line = 0
  for bytes in (contents.strip_prefix(byte_order_mark) else contents).split('\n') {
    line += 1
    text = (bytes.utf8() else fail fault_on(line, "this isn't UTF-8")).replace("\r", "")
    if text.is_blank() { continue }

    (label, rest) = text.cut(':')
    match (field(label), rest) {
      ("address", some(words)) => {
        if address is not none { fail fault_on(line, "there's already an address") }
        address = printable(line, "the address", field(words), longest_address)
      }
      ("child", some(fields)) => children.push(Entry { line, rest: fields }.child(children))
      ("lost", some(fields)) => lost.push(Entry { line, rest: fields })
      ("dedication", some(words)) => {
        if dedication is not none { fail fault_on(line, "there's already a dedication") }
        dedication = printable(line, "the dedication", field(words), longest_dedication)
      }
      else =>
        fail fault_on(line, `this should begin with "address:", "child:", "lost:" or "dedication:"`)
    }
  }

  if children.is_empty() { fail Fault { words: "there's no child" } }

  // The sort is stable, so twins stay in the file's order.
  children.sort_by(child => child.born)
  var things = List<Thing>()
  for entry in lost {
    invariant every thing in things { was_lost_at_home(thing.loss, children) }

    thing = entry.thing(children)
    if thing.clash_with(things, children) is some(words) { fail fault_on(entry.line, words) }
    things.push(thing)
  }

  gather(address else fail Fault { words: "there's no address" }, dedication, children, things)
}

fn gather(address: Str, dedication: Str?, children: [Child], things: [Thing]) -> Family {
  over_tree = things.first_where(thing => thing.is_over_tree)
    else fail Fault { words: "nothing has the place \"tree\", and one lost thing has to" }
  losses = things.filter(thing => not thing.is_over_tree).map(thing => thing.loss)
  for index, child in children {
    if not losses.any(loss => loss.child == index) {
      fail Fault { words: "{child.name} needs a lost thing to find, that didn't go over the tree" }
    }
  }

  // These are sorted so that the order of the file's lines doesn't change the card.
  Family {
    address,
    children,
    losses: losses.sorted_by(loss => Int(loss.belonging)),
    still_missing: over_tree.loss,
    dedication,
  }
}

fn field(text: Str) -> Str { text.trim_chars(" ") }

fn Entry.fields(self) -> List<Text> { @rest.split(',').map(part => Text(field(part))) }

fn Entry.fault(self, words: Str) -> Fault { fault_on(@line, words) }

fn printable(line: Int, what: Str, words: Str, longest: Int) -> Text {
  for letter in words.chars {
    if letter is not ' '..='~' | '’' | 'À'..='ſ' {
      code = Int(letter).hex(4).upper_ascii()
      fail fault_on(line, "{what} has a character that the card can't print, U+{code}")
    }
  }

  if not (1 <= words.char_count() <= longest) {
    fail fault_on(line, "{what} has to have 1 to {longest} characters")
  }

  words
}

fn Entry.year(self, digits: Str) -> Int {
  if digits.size == 4 and digits.parse_digits(10) is some(year) and 1900 <= year <= 2099 {
    return year
  }

  fail @fault("\"{digits}\" isn't a year from 1900 to 2099")
}

fn Entry.child(self, earlier: [Child]) -> Child {
  [typed, born, moved_out] =
    @fields()[..] else fail @fault("a child has a name, a year of birth and a year of moving away")
  name = printable(@line, "the name", typed, longest_name)
  child = Child { name, born: @year(born), moved_out: @year(moved_out) }
  if child.moved_out < child.born + 16 {
    fail @fault("{name} can't have moved away before {child.born + 16}, 16 years after being born")
  }

  if earlier.any(other => other.name == name) {
    fail @fault("there's already a child named {name}")
  }

  if earlier.size == most_children { fail @fault("a card has room for {most_children} children") }
  child
}

fn Entry.thing(self, children: [Child]) -> Thing {
  claim if succeeds { was_lost_at_home(result.loss, children) }

  fields = @fields()
  if not (3 <= fields.size <= 4) {
    fail @fault("a lost thing has an owner, a belonging, a year and perhaps a place")
  }

  child = children.find_where(other => other.name == fields[0])
    else fail @fault("no child is named \"{fields[0]}\"")
  (owner, belonging, year) = (children[child], @belonging(fields[1]), @year(fields[2]))
  if not (owner.born + 3 <= year <= owner.moved_out) {
    fail @fault("{owner.name} can only have lost it from {owner.born + 3} to {owner.moved_out}")
  }

  var loss = Loss { child, belonging, year }
  place = fields.get(3) else return Thing { loss, is_over_tree: false }
  is_over_tree = place.lower_ascii() == "tree"
  if not is_over_tree { loss.place = @place(place) }
  Thing { loss, is_over_tree }
}

fn Entry.belonging(self, word: Str) -> Belonging {
  known = Belonging.all.map(belonging => belonging.label.lower_ascii())
  index = known.find(word.lower_ascii())
    else fail @fault("\"{word}\" isn't a belonging. They are: {known.join(", ")}")
  Belonging.all[index]
}

fn Entry.place(self, word: Str) -> Kind {
  kinds = Kind.all.filter(kind => kind.place is not none)
  known = kinds.map(word_for)
  index = known.find(word.lower_ascii())
    else fail @fault("\"{word}\" isn't a place. They are: {known.join(", ")}, tree")
  kinds[index]
}

// A file says "pond" where the card says "in the pond".
fn word_for(kind: Kind) -> Text {
  kind.place?.cut_text(" the ").1 else panic("each place is in or on the something")
}

// Returns why this can't be added to the things on earlier lines, if it can't.
fn Thing.clash_with(self, earlier: [Thing], children: [Child]) -> Text? {
  Loss { child, belonging, place, .. } = @loss
  if earlier.any(other => other.loss.belonging == belonging) {
    "the {belonging.label.lower_ascii()} is already lost"
  } else if place is some(kind) and earlier.any(other => other.loss.place == place) {
    "something else already has the place \"{word_for(kind)}\""
  } else if @is_over_tree and earlier.any(other => other.is_over_tree) {
    "something else already went over the tree"
  } else if earlier.count(other => other.loss.child == child) == most_losses_each {
    "{children[child].name} can lose {most_losses_each} things at most"
  } else if earlier.size == family.most_losses {
    "a card has room for {family.most_losses} lost things"
  } else {
    none
  }
}
