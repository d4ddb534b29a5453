// How much room words need, in whichever of the card's four fonts sets them widest. Widths are in
// hundredths of the font's size, rounded up.

// A name, an address or a dedication is never set smaller than this.
pub const smallest_size = 12

// The bold apostrophe includes the room that a font may add after an f.
pub table Weight | ascii: [Int] | accented: [Int] | apostrophe: Int {
  plain          | plain_ascii  | plain_accented  | 32
  bold           | bold_ascii   | bold_accented   | 45
}

pub fn width(words: Str, size: Int, weight: Weight) -> F64 {
  F64(size * words.char_list().sum(letter => letter_width(letter, weight))) / 100.0
}

fn letter_width(letter: Char, weight: Weight) -> Int {
  match letter {
    ' '..='~' => weight.ascii[Int(letter) - 0x20]
    'À'..='ſ' => weight.accented[Int(letter) - 0xc0]
    '’' => weight.apostrophe
    else => panic("a family file with any other character is refused")
  }
}

// Returns the largest size, up to `largest`, at which the words fit on one line, if there is one.
fn size_on_one_line(words: Str, weight: Weight, room: F64, largest: Int) -> Int? {
  claim if result is some(size) {
    smallest_size <= size <= largest and width(words, size, weight) <= room
  }

  for size in reverse smallest_size..=largest {
    if width(words, size, weight) <= room { return size }
  }

  none
}

// Returns the size for a name or an address, which is bold and stays on one line.
pub fn size_to_fit(words: Str, room: F64, largest: Int) -> Int {
  claim smallest_size <= result <= largest

  size_on_one_line(words, :bold, room, largest)
    else panic("a family file limits the length of names and addresses, so that they fit")
}

pub data Paragraph { size: Int, lines: List<Text> }

// Sets plain words on one line, as large as fits, or else on two lines at the smallest size.
pub fn fit_plain(words: Str, room: F64, largest: Int) -> Paragraph {
  require largest >= smallest_size
  claim result.lines.join("") == words
  claim smallest_size <= result.size <= largest and 1 <= result.lines.size <= 2
  claim every line in result.lines { width(line, result.size, :plain) <= room }

  if size_on_one_line(words, :plain, room, largest) is some(size) {
    return Paragraph { size, lines: [words] }
  }

  at = best_break(words, room)
  Paragraph { size: smallest_size, lines: [words[..at], words[at..]] }
}

// Returns the byte at which the second line starts. It follows a space if it can, and then makes
// the two lines as even as it can.
fn best_break(words: Str, room: F64) -> Int {
  breaks = List.filled_by(words.size, at => at).filter(at => words.slice(0, at) is not none)
  fitting = breaks.filter(at => wider_part(words, at) <= room)
  fitting.min_by(at => (not words[..at].ends_with(" "), wider_part(words, at)))
    else panic("a family file limits the length of a dedication, so that it fits")
}

fn wider_part(words: Str, at: Int) -> F64 {
  max(width(words[..at], smallest_size, :plain), width(words[at..], smallest_size, :plain))
}

const plain_ascii = [
  32, 41, 46, 84, 64, 95, 78, 28, 39, 39, 50, 84, 32, 37, 32, 34, 64, 64, 64, 64, 64, 64, 64, 64,
  64, 64, 34, 34, 84, 84, 84, 56, 102, 69, 69, 73, 77, 67, 62, 78, 76, 30, 50, 67, 56, 87, 75, 79,
  67, 79, 73, 67, 62, 74, 69, 99, 69, 67, 69, 39, 34, 39, 84, 56, 50, 62, 64, 55, 64, 62, 36, 64,
  64, 28, 28, 58, 28, 98, 64, 62, 64, 64, 42, 53, 40, 64, 60, 82, 60, 60, 53, 64, 34, 64, 84,
]

const plain_accented = [
  69, 69, 69, 69, 69, 69, 100, 73, 67, 67, 67, 67, 30, 30, 30, 30, 78, 75, 79, 79, 79, 79, 79, 84,
  79, 74, 74, 74, 74, 67, 67, 63, 62, 62, 62, 62, 62, 62, 99, 55, 62, 62, 62, 62, 28, 28, 28, 28,
  62, 64, 62, 62, 62, 62, 62, 84, 62, 64, 64, 64, 64, 60, 64, 60, 69, 62, 69, 62, 69, 62, 73, 55,
  73, 55, 73, 55, 73, 55, 78, 64, 78, 64, 67, 62, 67, 62, 67, 62, 67, 62, 67, 62, 78, 64, 78, 64,
  78, 64, 78, 64, 76, 64, 92, 70, 30, 28, 30, 28, 30, 28, 30, 28, 30, 28, 74, 56, 50, 28, 67, 58,
  58, 56, 28, 56, 28, 56, 38, 56, 35, 57, 29, 75, 64, 75, 64, 75, 64, 82, 75, 64, 79, 62, 79, 62,
  79, 62, 107, 103, 73, 42, 73, 42, 73, 42, 67, 53, 67, 53, 67, 53, 67, 53, 62, 40, 62, 40, 62, 40,
  74, 64, 74, 64, 74, 64, 74, 64, 74, 64, 74, 64, 99, 82, 67, 60, 67, 69, 53, 69, 53, 69, 53, 36,
]

const bold_ascii = [
  35, 46, 53, 84, 70, 101, 88, 31, 46, 46, 53, 84, 38, 42, 38, 37, 70, 70, 70, 70, 70, 70, 70, 70,
  70, 70, 40, 40, 84, 84, 84, 62, 100, 78, 77, 74, 83, 69, 69, 83, 84, 38, 56, 78, 64, 100, 84, 85,
  74, 85, 77, 72, 69, 82, 78, 111, 78, 73, 73, 46, 37, 46, 84, 56, 50, 68, 72, 60, 72, 68, 44, 72,
  72, 35, 35, 67, 35, 105, 72, 69, 72, 72, 50, 60, 48, 72, 66, 93, 65, 66, 59, 72, 37, 72, 84,
]

const bold_accented = [
  78, 78, 78, 78, 78, 78, 109, 74, 69, 69, 69, 69, 38, 38, 38, 38, 84, 84, 85, 85, 85, 85, 85, 84,
  85, 82, 82, 82, 82, 73, 74, 72, 68, 68, 68, 68, 68, 68, 105, 60, 68, 68, 68, 68, 35, 35, 35, 35,
  69, 72, 69, 69, 69, 69, 69, 84, 69, 72, 72, 72, 72, 66, 72, 66, 78, 68, 78, 68, 78, 68, 74, 60,
  74, 60, 74, 60, 74, 60, 83, 72, 84, 72, 69, 68, 69, 68, 69, 68, 69, 68, 69, 68, 83, 72, 83, 72,
  83, 72, 83, 72, 84, 72, 98, 79, 38, 35, 38, 35, 38, 35, 38, 35, 38, 35, 79, 69, 56, 35, 78, 67,
  67, 64, 35, 64, 35, 64, 48, 64, 56, 65, 38, 84, 72, 84, 72, 84, 72, 99, 84, 72, 85, 69, 85, 69,
  85, 69, 117, 110, 77, 50, 77, 50, 77, 50, 72, 60, 72, 60, 72, 60, 72, 60, 69, 48, 69, 48, 69, 48,
  82, 72, 82, 72, 82, 72, 82, 72, 82, 72, 82, 72, 111, 93, 73, 66, 73, 73, 59, 73, 59, 73, 59, 44,
]
