// These tests run the real main on a simulated machine.
import server/scenarios { CommandResult, read_file, run_command, write_file }
import ./marks
import ./samples { ada_and_ben, ada_and_jose }

fn with_tool(scene: fn()) { scenarios.run(main, autostart: false, scene) }

test "a seed gives the same card, printed or saved, and another seed doesn't" with scenarios {
  set_time_limit(120s)
  with_tool(() => {
    printed = run_command("7")
    expect printed == CommandResult { stdout: card.draw(7) }
    expect run_command("7 --out card.svg") == CommandResult {}
    expect read_file("card.svg") == printed.stdout
    expect run_command("8").stdout != printed.stdout
  })
}

test "a card is saved in silence, even if its seed's first garden is refused" with scenarios {
  set_time_limit(120s)
  seed = each(7, 5052, 124, 6803, 254, 42, 4963)
  with_tool(() => {
    expect run_command("{seed} -o card-{seed}.svg") == CommandResult {}
    expect read_file("card-{seed}.svg") is some(picture) and picture.contains(">Card {seed}<")
  })
}

test "with no seed, the card names the one that draws it again" with scenarios {
  set_time_limit(120s)
  with_tool(() => {
    picture = run_command("").stdout
    (_, some(rest)) = picture.cut_text(">Card ") else panic("the card has no number")
    expect run_command(rest.cut('<').0).stdout == picture
  })
}

test "a seed that isn't a whole number in range is refused" with scenarios {
  with_tool(() => {
    for seed in ["hail", "-1", "1.5", "18446744073709551616"] {
      for options in ["", " -o card.svg"] {
        refusal = run_command("{seed}{options}")
        expect refusal.exit_code == 2 and refusal.stdout == "" and read_file("card.svg") is none
      }
    }
  })
}

test "a card that can't be saved is reported" with scenarios {
  set_time_limit(120s)
  with_tool(() => {
    expect run_command("7 -o attic/card.svg") == CommandResult {
      exit_code: 1,
      stderr: "landed: \"attic/card.svg\": no such file or folder\n",
    }

    expect read_file("attic/card.svg") is none
  })
}

test "a card isn't saved over the family file, however that's spelled" with scenarios {
  set_time_limit(120s)
  command = each(
    "7 --family family.txt -o family.txt",
    "7 --family family.txt -o ./family.txt",
    "--out cards/../family.txt --family ./family.txt",
  )
  with_tool(() => {
    write_file("family.txt", ada_and_ben)
    write_file("card.svg", "an old card\n")
    write_file("cards/old.svg", "an old card\n")
    refusal = run_command(command)
    expect refusal.exit_code == 1 and refusal.stdout == ""
    expect refusal.stderr.contains("family file") and refusal.stderr.count("\n") == 1
    expect read_file("family.txt") == ada_and_ben and read_file("card.svg") == "an old card\n"
  })
}

test "a card replaces any file but the family file, even a copy of that" with scenarios {
  set_time_limit(120s)
  with_tool(() => {
    write_file("family.txt", ada_and_ben)
    write_file("card.svg", each("an old card\n", ada_and_ben))
    expect run_command("7 --family family.txt -o card.svg") == CommandResult {}
    expect read_file("card.svg") == card.draw(7, family_file.read(ada_and_ben))
    expect read_file("family.txt") == ada_and_ben
  })
}

// Saves this family's card, expects it to have each of these sets of words, and returns all of its
// words in order.
fn expect_card_says(seed: u64, file: Str, wanted: [Str]) -> List<Text> {
  var words = List<Text>()
  with_tool(() => {
    write_file("family.txt", file)
    expect run_command("{seed} --family family.txt -o ours.svg") == CommandResult {}
    picture = read_file("ours.svg") else panic("the card wasn't saved")
    expect run_command("{seed} --family family.txt") == CommandResult { stdout: picture }
    words = marks.read_svg(picture).filter(mark => mark.shape is :text).map(mark => mark.source)
  })

  // Each set has to come together, and in this order.
  all = "|{words.join("|")}|"
  for set in wanted { expect all.contains("|{set}|") }
  words
}

test "Ada and José's card says what their file says" with scenarios {
  set_time_limit(120s)
  words = expect_card_says(7, ada_and_jose, [
    "14 Larch Avenue|Trampoline in service 1994–2006",
    "Ada|Moved away 2007",
    "José|Moved away 2009",
    "Ada’s sandal|in the pond, 1995",
    "José’s toy car|whereabouts unknown|1998",
    "Tree in 1998",
  ])
  landing = words[(words.find("José’s retainer") else panic("it has no panel")) + 1]
  expect landing.ends_with(", 2003") and not landing.contains("pond")
}

test "an only child's card says what her untidy file says" with scenarios {
  set_time_limit(120s)
  file = "lost:  Zoë , Toy Rabbit , 2008 , TULIPS\r\n\r\nlost: Zoë, house key, 2026, tree\r\n"
    + "child: Zoë, 2005, 2026\r\naddress: Flat 2, Smith & Sons <rear>"
  _ = expect_card_says(42, file, [
    "Flat 2, Smith & Sons <rear>|Trampoline in service 2008–2026",
    "Zoë|Moved away 2026",
    "1|Zoë’s toy rabbit|in the tulips, 2008",
    "2|Zoë’s house key|whereabouts unknown|2026",
    "Tree in 2026",
  ])
}

test "four children are listed eldest first, with their things in the places given" with scenarios {
  set_time_limit(120s)
  file = """
    address: 1140 North Meadowbrook Parkway
    child: D’Arcy, 1990, 2006
    child: Mary-Frances, 1979, 1997
    child: Łucja, 1979, 2003
    child: Christopher, 1974, 1992
    lost: Christopher, toy astronaut, 1981, greenhouse
    lost: Mary-Frances, walkie-talkie, 1989, rain barrel
    lost: Mary-Frances, recorder, 1987, tree
    lost: Łucja, glasses, 1991, cabbages
    lost: D’Arcy, dinosaur, 1996, shed
    """
  words = expect_card_says(1, file, [
    "1140 North Meadowbrook Parkway|Trampoline in service 1980–2005",
    "Christopher’s toy astronaut|on the greenhouse, 1981",
    "Mary-Frances’s walkie-talkie|in the rain barrel, 1989",
    "Łucja’s glasses|in the cabbages, 1991",
    "D’Arcy’s dinosaur|on the shed, 1996",
    "Mary-Frances’s recorder|whereabouts unknown|1987",
  ])
  names: List<Text> = ["Christopher", "Mary-Frances", "Łucja", "D’Arcy"]
  expect words.filter(word => names.has(word)) == names
}

test "the widest words are whole, on the largest seed" with scenarios {
  set_time_limit(120s)
  file = """
    address: WWWWWWWWWWWWWWWWWWWWWWWWWWWWWW
    child: WWWWWWWWWWWW, 1900, 1916
    child: ŒŒŒŒŒŒŒŒŒŒŒŒ, 2083, 2099
    lost: WWWWWWWWWWWW, toy astronaut, 1908, greenhouse
    lost: WWWWWWWWWWWW, retainer, 1913, doghouse
    lost: ŒŒŒŒŒŒŒŒŒŒŒŒ, walkie-talkie, 2092, rain barrel
    lost: ŒŒŒŒŒŒŒŒŒŒŒŒ, rain boot, 2090, tree
    """
  _ = expect_card_says(18446744073709551615, file, [
    "WWWWWWWWWWWWWWWWWWWWWWWWWWWWWW|Trampoline in service 1906–2098",
    "WWWWWWWWWWWW|Moved away 1916",
    "ŒŒŒŒŒŒŒŒŒŒŒŒ|Moved away 2099",
    "WWWWWWWWWWWW’s toy astronaut|on the greenhouse, 1908",
    "WWWWWWWWWWWW’s retainer|on the doghouse, 1913",
    "ŒŒŒŒŒŒŒŒŒŒŒŒ’s walkie-talkie|in the rain barrel, 2092",
    "ŒŒŒŒŒŒŒŒŒŒŒŒ’s rain boot|whereabouts unknown|2090",
  ])
}

test "twins whose names differ only in a capital are listed in the file's order" with scenarios {
  set_time_limit(120s)
  file = "\u{feff}address: 9  Swift Crescent\nchild: sam, 1992, 2008\nchild: Sam, 1992, 2013\n"
    + "lost: Sam, glasses, 1995, hedge\nlost: sam, cap, 2008, birdbath\n"
    + "lost: Sam, medal, 2003, doghouse\nlost: sam, sock, 2000, tree\n"
  words = expect_card_says(12, file, ["9  Swift Crescent|Trampoline in service 1995–2008"])
  expect words.filter(word => word.lower_ascii() == "sam") == ["sam", "Sam"]
}

const request = "Please do not remove this card from the yard."

test "a dedication takes the place of one line, and all else is as it was" with scenarios {
  set_time_limit(120s)
  dedication = each("For Mom, with love.", "lí".repeat(30))
  with_tool(() => {
    write_file("family.txt", ada_and_jose)
    before = run_command("7 --family family.txt").stdout
    write_file("family.txt", "{ada_and_jose}dedication: {dedication}\n")
    expect run_command("7 --family family.txt -o present.svg") == CommandResult {}
    picture = read_file("present.svg") else panic("the card wasn't saved")
    expect picture == before.replace("Belongings are smaller than you remember.", dedication)
    expect picture.contains(">{dedication}<")
  })
}

test "Zoë's dedication is as she typed it, in an untidy file" with scenarios {
  set_time_limit(120s)
  file = "  dedication :  À Mémé & Pop: <3, Zoë \r\n\r\naddress: 2 Plover Lane\r\n"
    + "child: Zoë, 1995, 2014\r\nlost: Zoë, toy rabbit, 2001, tulips\r\n"
    + "lost: Zoë, house key, 2008, tree"
  _ = expect_card_says(42, file, ["{request}|À Mémé & Pop: <3, Zoë|Card 42"])
}

test "the widest dedication is whole, on the largest seed" with scenarios {
  set_time_limit(120s)
  (seed, half) = (u64.max_value(), "Œ".repeat(30))
  file = "{ada_and_jose}dedication: {half}{half}"
  _ = expect_card_says(seed, file, ["{request}|{half}|{half}|Card {seed}"])
}

test "a file with a fault is refused, and nothing is printed or saved" with scenarios {
  (lost, fault) = each(
    (
      "\nlost: Ada, sandal, 1995\nlost: Ben, mitten, 1993, hedge\nlost: Ben, toy car, 1998, tree\n",
      "line 6: Ben can only have lost it from 1994 to 2009",
    ),
    (
      "lost: Ada, sandal, 1995, gutter\nlost: Ada, watch, 2000\nlost: Ben, toy car, 1998, tree\n",
      "Ben needs a lost thing to find",
    ),
    (
      "lost: Ada, frisbee, 1995, gutter\nlost: Ben, mitten, 1997\nlost: Ben, toy car, 1998, tree\n",
      "walkie-talkie",
    ),
    (
      "lost: Ada, sandal, 1995, gutter\nlost: Ben, toy car, 1998, tree\nlost: Ben, mitten, 1997, Gutter\n",
      "line 6: something else already has the place",
    ),
  )
  with_tool(() => {
    write_file(
      "family.txt",
      "address: 14 Larch Avenue\nchild: Ada, 1988, 2007\nchild: Ben, 1991, 2009\n{lost}",
    )
    for options in ["", " -o ours.svg"] {
      refusal = run_command("7 --family family.txt{options}")
      expect refusal.exit_code == 1 and refusal.stdout == "" and read_file("ours.svg") is none
      expect refusal.stderr.contains(fault) and refusal.stderr.count("\n") == 1
    }
  })
}

test "a faulty or second dedication is refused, and an unknown word is offered it" with scenarios {
  (before, after, fault) = each(
    ("", "dedication: {"lí".repeat(30)}l\n", "line 7: the dedication has to have 1 to 60"),
    ("\ndedication:  \n", "", "line 2: the dedication has to have 1 to 60"),
    ("dedication: For Mom\n", "dedication: For Dad\n", "line 8: there's already a dedication"),
    ("", "dedication: For Mom ♥\n", "line 7: the dedication has a character"),
    ("", "for: Mom\n", "dedication:"),
  )
  with_tool(() => {
    write_file("family.txt", "{before}{ada_and_jose}{after}")
    refusal = run_command("7 --family family.txt")
    expect refusal.exit_code == 1 and refusal.stdout == "" and refusal.stderr.contains(fault)
  })
}

test "a file that can't be read is reported" with scenarios {
  with_tool(() => {
    expect run_command("7 --family family.txt -o ours.svg")
      == CommandResult { exit_code: 1, stderr: "landed: \"family.txt\": no such file or folder\n" }
    expect read_file("ours.svg") is none
  })
}

test "a family file that's missing leaves an old card as it was" with scenarios {
  with_tool(() => {
    write_file("card.svg", "an old card\n")
    refusal = run_command("7 --family missing.txt -o card.svg")
    expect refusal.exit_code == 1
      and refusal.stdout == ""
      and refusal.stderr.contains("missing.txt")
    expect read_file("card.svg") == "an old card\n"
  })
}

const five_children = """
  address: 9 Swift Crescent
  child: Ada, 1990, 2012
  child: Ben, 1991, 2012
  child: Cleo, 1992, 2012
  child: Dev, 1993, 2012
  child: Edie, 1994, 2012
  lost: Ada, cap, 2000, tree
  lost: Ada, sock, 2000
  lost: Ben, medal, 2000
  lost: Cleo, watch, 2000
  lost: Dev, mitten, 2000

  """

const nothing_over_tree = """
  address: 9 Swift Crescent
  child: Ada, 1988, 2007
  lost: Ada, sandal, 1995, pond

  """

test "a faulty file is left as it was, and saving over it is the first fault" with scenarios {
  (file, out, fault) = each(
    (five_children, "card.svg", "line 6"),
    (nothing_over_tree, "card.svg", "tree"),
    (nothing_over_tree, "family.txt", "family file"),
  )
  with_tool(() => {
    write_file("family.txt", file)
    refusal = run_command("7 --family family.txt -o {out}")
    expect refusal.exit_code == 1 and refusal.stdout == "" and refusal.stderr.contains(fault)
    expect read_file("family.txt") == file and read_file("card.svg") is none
  })
}
