import random
import ./dice
import ./samples { ada_and_jose }

fn usual_lines() -> List<Text> { ada_and_jose.lines().map(line => Text(line)) }

// Returns Ada and José's file with one line changed, or with more after its last.
fn with_line(number: Int, text: Str) -> Text {
  var lines = usual_lines()
  lines.grow_to(number, "")
  lines[number - 1] = text
  lines.join("\n")
}

fn verdict(contents: [u8]) -> Text {
  _ = read(contents) catch fault { return fault.words }
  "accepted"
}

test "a file gives just the family that it describes, whatever the order of its lines" (seed: u64) {
  var rng = random.new(seed)
  expect read(dice.shuffled(edit rng, usual_lines()).join("\n")) == Family {
    address: "14 Larch Avenue",
    children: [
      Child { name: "Ada", born: 1988, moved_out: 2007 },
      Child { name: "José", born: 1991, moved_out: 2009 },
    ],
    losses: [
      Loss { child: 0, belonging: :sandal, year: 1995, place: :pond },
      Loss { child: 1, belonging: :retainer, year: 2003 },
    ],
    still_missing: Loss { child: 1, belonging: :car, year: 1998 },
  }
}

test "any family that's written down is read back with nothing dropped or changed" (seed: u64) {
  owners = samples.any_family(seed)
  var lines: List<Text> = ["address: {owners.address}"], rng = random.new(seed)
  for loss in owners.losses + [owners.still_missing] {
    var line = "lost: {owners.children[loss.child].name}, {loss.belonging.label}, {loss.year}"
    if loss.place?.place is some(place) { line += ", {place[7..]}" }
    if loss == owners.still_missing { line += ", tree" }
    lines.push(line)
  }

  lines = dice.shuffled(edit rng, lines)
  for child in owners.children {
    lines.push("child: {child.name}, {child.born}, {child.moved_out}")
  }

  expect read(lines.join("\n")) == owners
}

test "blank lines, carriage returns, spaces around a field and a byte-order mark are ignored" {
  loose = ada_and_jose.replace(",", "  , ").replace(":", " :").replace("\n", " \r\n\r\n \n ")
  expect read("\u{feff}{loose}\r\n") == read(ada_and_jose)
}

test "twins stay in the file's order, and keep their own things" {
  twin = each("Abe", "Zed")
  owners = read(with_line(7, "child: {twin}, 1988, 2004\nlost: {twin}, cap, 2000"))
  expect owners.children.map(child => child.name) == ["Ada", twin, "José"]
  expect owners.losses.map(loss => (loss.belonging, loss.child))
    == [(:sandal, 0), (:retainer, 2), (:cap, 1)]
}

test "an address is kept as it's typed" {
  address = each("7", "Flat 2,  Rear: <A&B>", "’ !~Àſ", "Œ".repeat(30))
  expect read(with_line(1, "address: {address}")).address == address
}

test "a dedication is kept as it's typed, on any line, and changes nothing else" {
  dedication = each("7", "For Mom,  with love: <A&B>", "lost: ’ !~Àſ", "Œ".repeat(60))
  var lines = usual_lines()
  lines.insert(each(0..=6), "  dedication :  {dedication} \r")
  expect read(lines.join("\n")) == Family { ..read(ada_and_jose), dedication }
}

test "a second dedication is to blame, even if it's the same" {
  expect verdict(with_line(7, "dedication: For Mom\n\ndedication: For Mom"))
    == "line 9: there's already a dedication"
}

test "each belonging and place is known by the card's word for it, in any capitals" {
  file = "address: 1\nchild: A, 1900, 1916\nlost: A, THING, 1903, PLACE\nlost: A, OTHER, 1916, Tree"
  (belonging, kind) = (each(Belonging.all), each(Kind.all.filter(kind => kind.place is not none)))
  typed = file
    .replace("OTHER", if belonging is :cap { "sock" } else { "cap" })
    .replace("THING", belonging.label.upper_ascii())
    .replace("PLACE", (kind.place else "")[7..].upper_ascii())
  expect read(typed).losses == [Loss { child: 0, belonging, year: 1903, place: kind }]
}

test "a file may go right up to each limit" {
  expect verdict(
    each(
      with_line(4, "lost: Ada, sandal, 1991"),
      with_line(4, "lost: Ada, sandal, 2007"),
      with_line(2, "child: Ada, 1900, 2099"),
      with_line(2, "child: Ada, 1988, 2004"),
      with_line(7, "child: ŁŁŁŁŁŁŁŁŁŁŁŁ, 2083, 2099\nlost: ŁŁŁŁŁŁŁŁŁŁŁŁ, cap, 2099"),
      with_line(7, "child: ada, 1990, 2010\nlost: ada, cap, 1999\nlost: ada, sock, 1999"),
    )
  ) == "accepted"
}

test "a line that's to blame is named, with its fault" {
  (line, text, words) = each(
    (1, "address:  ", "the address has to have 1 to 30 characters"),
    (1, "address: 1140 North Meadowbrook Parkways", "the address has to have 1 to 30 characters"),
    (1, "address: 14\tLarch", "the address has a character that the card can't print, U+0009"),
    (1, "address: 14½ Larch", "the address has a character that the card can't print, U+00BD"),
    (7, "address: 14 Larch Avenue", "there's already an address"),
    (7, "pet: Rex", `this should begin with "address:", "child:", "lost:" or "dedication:"`),
    (7, "child", `this should begin with "address:", "child:", "lost:" or "dedication:"`),
    (7, "dedication:  ", "the dedication has to have 1 to 60 characters"),
    (7, "dedication: {"x".repeat(61)}", "the dedication has to have 1 to 60 characters"),
    (7, "dedication: Mom\t", "the dedication has a character that the card can't print, U+0009"),
    (2, "child: Ada, 1988", "a child has a name, a year of birth and a year of moving away"),
    (2, "child: A, B, 1988, 2007", "a child has a name, a year of birth and a year of moving away"),
    (2, "child: , 1988, 2007", "the name has to have 1 to 12 characters"),
    (2, "child: Ada Elizabeth, 1988, 2007", "the name has to have 1 to 12 characters"),
    (2, "child: ƀ, 1988, 2007", "the name has a character that the card can't print, U+0180"),
    (2, "child: \u{7f}, 1988, 2007", "the name has a character that the card can't print, U+007F"),
    (2, "child: Ada, 1899, 2007", "\"1899\" isn't a year from 1900 to 2099"),
    (2, "child: Ada, 1988, 2100", "\"2100\" isn't a year from 1900 to 2099"),
    (2, "child: Ada, 01988, 2007", "\"01988\" isn't a year from 1900 to 2099"),
    (
      2,
      "child: Ada, 1988, 2003",
      "Ada can't have moved away before 2004, 16 years after being born",
    ),
    (7, "child: Ada, 1990, 2010", "there's already a child named Ada"),
    (4, "lost: Ada, sandal", "a lost thing has an owner, a belonging, a year and perhaps a place"),
    (
      4,
      "lost: Ada,cap,1995,pond,",
      "a lost thing has an owner, a belonging, a year and perhaps a place",
    ),
    (4, "lost: ada, sandal, 1995", "no child is named \"ada\""),
    (4, "lost: Ada, sandal, +995", "\"+995\" isn't a year from 1900 to 2099"),
    (4, "lost: Ada, sandal, 1990", "Ada can only have lost it from 1991 to 2007"),
    (4, "lost: Ada, sandal, 2008", "Ada can only have lost it from 1991 to 2007"),
    (7, "lost: Ada, Toy Car, 1995", "the toy car is already lost"),
    (7, "lost: Ada, cap, 1995, Pond", "something else already has the place \"pond\""),
    (7, "lost: Ada, cap, 1995, tree", "something else already went over the tree"),
    (7, "lost: José, cap, 1995", "José can lose 2 things at most"),
  )
  expect verdict(with_line(line, text)) == "line {line}: {words}"
}

test "the line that brings a fifth child or a sixth thing is to blame" {
  expect verdict(with_line(7, ["B", "C", "D"].map(name => "child: {name},1990,2010").join("\n")))
    == "line 9: a card has room for 4 children"
  more = "child: B, 1990, 2010\nlost: B, cap, 1999\nlost: B, sock, 1999\nlost: Ada, medal, 1999"
  expect verdict(with_line(7, more)) == "line 10: a card has room for 5 lost things"
}

expect verdict(concat(["\r\n\nchild: Jos", [u8(0xe9)]])) == "line 3: this isn't UTF-8"

test "an unknown belonging or place is answered with the known ones" {
  expect verdict(with_line(4, "lost: Ada, rabbit, 1995"))
    == "line 4: \"rabbit\" isn't a belonging. They are: sandal, retainer, toy astronaut, glasses, "
      + "recorder, toy rabbit, house key, mitten, dinosaur, watch, walkie-talkie, rain boot, cap, "
      + "toy car, medal, sock"
  place = each("flowers", "fence", "")
  expect verdict(with_line(4, "lost: Ada, sandal, 1995, {place}"))
    == "line 4: \"{place}\" isn't a place. They are: gutter, hedge, shed, greenhouse, pond, "
      + "cabbages, tulips, birdbath, rain barrel, doghouse, tree"
}

test "if no line is to blame, the fault names the child or what's missing" {
  expect verdict("") == "there's no child"
  expect verdict(with_line(1, "")) == "there's no address"
  expect verdict(with_line(6, "")) == "nothing has the place \"tree\", and one lost thing has to"
  expect verdict(with_line(4, "")) == "Ada needs a lost thing to find, that didn't go over the tree"
  expect verdict(with_line(5, "")).starts_with("José needs a lost thing")
}

test "a damaged file is refused, or read with a child or a thing for each such line" (
  line: u8,
  at: u8,
  damage: List<u8>,
) {
  var lines = usual_lines().map(text => copy text.bytes)
  edit damaged = lines[Int(line) % lines.size]
  cut = Int(at) % damaged.size
  damaged = concat([damaged[..cut], damage, damaged[cut + 1..]])
  owners = read(lines.join("\n")) catch _ { return }
  expect owners.children.size == 2 and owners.losses.size == 2
}
