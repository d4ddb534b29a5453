import random
import ./dice
import ./garden { Kind }
import ./marks { Mark, only, read_parts }
import ./plan
import ./samples { Sample }
import ./typefaces { Typeface }

test "no number on a card is NaN" {
  set_time_limit(120s)
  expect not draw(u64(each(0..12))).contains("NaN")
}

test "the header gives the address, and years that span every other year of use" {
  set_time_limit(120s)
  Sample { made, marks: drawn, .. } = Sample(u64(each(0..4)))
  children = made.family.children
  (first, last) = (children[0].born + 6, children[children.size - 1].born + 15)
  for words in [made.family.address, "Trampoline in service {first}–{last}"] {
    expect only(drawn.filter(mark => mark.says(words))).area.bottom < 112.0
  }

  for exit in made.garden.exits { expect first <= exit.last_used <= last }
}

test "the card asks for the four fonts that its words fit in, before any other" {
  expect svg.document(1, 1, "", [])
    .contains("font-family='Helvetica, Arial, Liberation Sans, DejaVu Sans, sans-serif'")
}

fn Mark.is_under(self, pixel: svg.Pixel) -> Bool {
  match @shape {
    :rect => @area.distance(pixel) == 0.0
    :circle => @center().distance(pixel) <= @area.width() / 2.0
    :path | :text => false
  }
}

// A ground for words that are tried without the rest of the card.
fn paper_only() -> Html { svg.rect(xy(1.0, 1.0), 1198.0, 1718.0, flat(paper)) }

// Words keep 6 pixels from other words, stay 2 pixels inside the box or disc that they're printed
// on, and aren't cut by the edge of any other box.
fn expect_words_fit(drawn: [Mark]) {
  for index, words in drawn {
    if words.shape is not :text { continue }
    expect words.font_size >= 12.0
    expect not drawn[..index].any(
      other => other.shape is :text and other.area.overlaps(words.area.widened(6.0))
    )

    ground = drawn[..index].last_where(mark => mark.is_under(words.center()))
      else panic("{words.source} is on nothing")
    room = words.area.widened(2.0)
    for x in [room.left, room.right] {
      expect ground.is_under(xy(x, room.top)) and ground.is_under(xy(x, room.bottom))
    }

    for box in drawn.filter(mark => mark.shape is :rect and mark.area.overlaps(words.area)) {
      expect box.area.holds(words.area)
    }
  }
}

test "the words fit on a finished card, even one with the longest number" {
  set_time_limit(120s)
  picture = draw(each(0, 1, 2, 3, 18446744073709551615))
  for typeface in Typeface.all { expect_words_fit(marks.read_svg(picture, typeface)) }
}

test "card 7's footer, titles and signs read cleanly in DejaVu Sans" {
  set_time_limit(120s)
  expect_words_fit(marks.read_svg(draw(7), :dejavu_sans))
}

test "the longest address is whole and clear of the title, in any letter and each font" {
  set_time_limit(120s)
  var owners = samples.any_family(0)
  for letter in samples.letters() {
    owners.address = letter.repeat(30)
    for typeface in Typeface.all {
      drawn = read_parts([paper_only(), header(owners)], typeface)
      expect_words_fit(drawn)
      expect drawn.count(mark => mark.says(owners.address)) == 1
    }
  }
}

// Returns the names and addresses of enough families to have met every name and street.
fn names_and_addresses() -> (List<Text>, List<Text>) {
  var names = Set<Text>(), addresses = Set<Text>(), rng = random.new(0)
  for _ in 0..500 {
    owners = family.imagine(edit rng)
    names.extend(owners.children.map(child => child.name))
    addresses.add(owners.address)
  }

  (names.keys(), addresses.keys())
}

fn widest(choices: [Text], typeface: Typeface) -> Text {
  font = Font { size: 16, is_bold: true }
  choices.max_by(
    words => read_parts([svg.text(xy(0.0, 0.0), words, font)], typeface)[0].area.width()
  ) else panic("there are choices")
}

test "the words fit in each font, with the widest names, and every belonging in every place" {
  set_time_limit(120s)
  var made = search.plan_for(7)
  (typeface, (names, addresses)) = (each(Typeface.all), names_and_addresses())
  made.family.address = widest(addresses, typeface)
  expect_words_fit(read_parts([paper_only(), header(made.family)], typeface))

  letters = each(Set.of(names.map(name => name.size)).keys())
  name = widest(names.filter(other => other.size == letters), typeface)
  for edit child in made.family.children { child.name = name }
  expect_words_fit(read_parts(seating.draw(made), typeface))

  // The year chooses the remark, and every digit is equally wide.
  for belonging in family.Belonging.all {
    for index, kind in Kind.all.filter(kind => kind.place is not none) {
      loss = family.Loss { child: 0, belonging, year: 2000 + index % 2 }
      made.finds = [
        plan.Find { ..made.finds[0], loss, place: garden.Fixture { ..made.finds[0].place, kind } },
      ]
      made.family.still_missing = loss
      expect_words_fit(read_parts(panels.draw(made, Parent(7)), typeface))
    }
  }
}

// Expects the key and the panels to have each name whole, and to keep all of their words apart.
fn expect_names_fit(made: plan.Plan) {
  (key, titles) = (seating.draw(made), panels.draw(made, Parent(7)))
  for typeface in Typeface.all {
    (in_key, in_panels) = (read_parts(key, typeface), read_parts(titles, typeface))
    expect_words_fit(in_key)
    expect_words_fit(in_panels)
    for child in 0..made.hollows.size {
      expect in_key.any(mark => mark.says(made.family.children[child].name))
    }

    for loss in made.finds.map(find => find.loss) + [made.family.still_missing] {
      title = "{made.family.children[loss.child].name}’s {loss.belonging.label.lower_ascii()}"
      expect in_panels.any(mark => mark.says(title))
    }
  }
}

test "names of every length fit in the widest letters, with the longest things and places" {
  set_time_limit(120s)
  var made = search.plan_for(124)
  expect made.hollows.size == 4
  for index, belonging in [family.Belonging.astronaut, :radio, :astronaut, :radio] {
    made.finds[index].loss.belonging = belonging
    made.finds[index].place.kind = if index < 2 { :greenhouse } else { :barrel }
  }

  made.family.still_missing.belonging = :astronaut
  for length in 1..=12 {
    for letter in ["Œ", "W", "J", "g"] {
      for edit child in made.family.children { child.name = letter.repeat(length) }
      expect_names_fit(made)
    }
  }
}

test "any names fit, in a family of any size" (seed: u64) {
  set_time_limit(120s)
  var made = search.plan_for(seed, samples.any_family(seed)), rng = random.new(seed)
  letters = samples.letters().filter(letter => letter != " ")
  for _ in 0..8 {
    for edit child in made.family.children {
      child.name = List.filled_by(rng.between(1, 12), _ => dice.pick(edit rng, letters)).join("")
    }

    expect_names_fit(made)
  }
}

test "respelling the names and the address moves nothing on the map" (seed: u64) {
  set_time_limit(120s)
  var owners = samples.any_family(seed)
  before = draw(seed, owners)
  owners.address = "Œ".repeat(30)
  for index, edit child in owners.children { child.name = "{9 - index}WWWWWWWWWWW" }
  expect map_in(draw(seed, owners)) == map_in(before)
}

fn map_in(picture: Str) -> Text {
  below_header = picture.cut_text("Trampoline in service").1 else panic("it has a header")
  below_header.cut_text("SEATING PLAN").0
}

// Expects the whole dedication to be one text, below the panels, and between the other two texts
// of the foot, which haven't moved.
fn expect_dedication_fits(seed: u64, dedication: Str) {
  foot = footer(seed, dedication)
  expect foot.text().count("<text ") == 3
  for typeface in Typeface.all {
    drawn = read_parts([paper_only(), foot], typeface)
    expect_words_fit(drawn)

    (request, lines, number) = (drawn[1], drawn[2..drawn.size - 1], drawn[drawn.size - 1])
    usual = read_parts([footer(seed, none)], typeface)
    expect request == usual[0] and number == usual[2]
    expect lines.map(line => line.source).join("") == dedication

    area = marks.area_of(lines)
    expect request.area.right < area.left and area.right < number.area.left and area.top > 1666.0
  }
}

test "a dedication of any length and any letter fits, even beside the longest number" {
  set_time_limit(120s)
  seed: u64 = each(7, 18446744073709551615)
  for letter in samples.letters().filter(letter => letter != " ") {
    expect_dedication_fits(seed, letter.repeat(60))
  }

  for length in 1..=60 { expect_dedication_fits(seed, "Œ".repeat(length)) }
}

test "a dedication fits with spaces anywhere, or with markup" (seed: u64) {
  var rng = random.new(seed)
  letters = dice.shuffled(edit rng, samples.letters())[..3] + [" ", "W", "Œ", "@", "m", "<", "&"]
  for length in [rng.between(0, 58), 58] {
    inside = List.filled_by(length, _ => dice.pick(edit rng, letters)).join("")
    expect_dedication_fits(seed, "W{inside}W")
  }
}

test "a short dedication is set just as the line that it replaces" {
  expect footer(7, "For Mom").text()
    == footer(7, none).text().replace("Belongings are smaller than you remember.", "For Mom")
}

test "a dedication changes nothing above the foot, nor the card's size" (seed: u64) {
  set_time_limit(120s)
  var owners = samples.any_family(seed), rng = random.new(seed)
  before = draw(seed, owners)
  owners.dedication = dice.pick(edit rng, ["For Mom, with love.", "Œ".repeat(60)])
  expect draw(seed, owners)
    == before.replace(footer(seed, none).xml(), footer(seed, owners.dedication).xml())
}
