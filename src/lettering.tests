import ./marks { only, read_parts }
import ./samples
import ./svg { Font, xy }
import ./typefaces { Typeface }

test "each letter gets the room that it takes in the widest font, and little more" {
  is_bold = each(false, true)
  for letter in samples.letters() {
    words = "i{letter}i"
    drawn = svg.text(xy(0.0, 0.0), words, Font { size: 100, is_bold })
    room = width(words, 100, if is_bold { :bold } else { :plain })
    spare = Typeface.all.map(typeface => room - only(read_parts([drawn], typeface)).area.width())
    expect spare.all(pixels => pixels > -0.001) and spare.any(pixels => pixels < 16.0)
  }
}

expect size_to_fit("WW", 44.4, 26) == 20 and size_to_fit("WW", 44.3, 26) == 19
expect size_to_fit("i", 44.4, 26) == 26

test "plain words shrink before they break, and break evenly, after a space if they can" {
  (words, room, size, lines) = each(
    ("WW WW", 100.0, 15, "WW WW"),
    ("WW WW", 56.0, 13, "WW WW"),
    ("WW WW", 51.4, 12, "WW WW"),
    ("WW WW", 51.3, 12, "WW |WW"),
    ("W WW WW W", 70.0, 12, "W WW |WW W"),
    ("W WWWWW", 60.0, 12, "W |WWWWW"),
    ("W WWWWW", 59.0, 12, "W WW|WWW"),
    ("ŒŒŒŒ", 40.0, 12, "ŒŒ|ŒŒ"),
  )
  paragraph = fit_plain(words, room, 15)
  expect paragraph.size == size and paragraph.lines.join("|") == lines
}
