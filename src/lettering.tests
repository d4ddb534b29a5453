import ./marks { Typeface, only, read_parts }
import ./samples
import ./svg { Font, xy }

test "each letter gets the room that it takes in the widest font, and little more" {
  is_bold = each(false, true)
  for letter in samples.letters() {
    words = "i{letter}i"
    drawn = svg.text(xy(0.0, 0.0), words, Font { size: 100, is_bold })
    room = if is_bold { bold_width(words, 100) } else { plain_width(words, 100) }
    spare = Typeface.all.map(typeface => room - only(read_parts([drawn], typeface)).area.width())
    expect spare.all(pixels => pixels > -0.001) and spare.any(pixels => pixels < 16.0)
  }
}

expect size_to_fit("WW", 44.4, 26) == 20 and size_to_fit("WW", 44.3, 26) == 19
expect size_to_fit("i", 44.4, 26) == 26
