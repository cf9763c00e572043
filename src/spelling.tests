// Each row has the ways to write one letter. Many rows look alike, or differ only by an accent.
const alphabet: List<List<Text>> = [
  ["i", "ı", "I", "İ", "I\u{307}", "i\u{307}"],
  ["î", "Î", "i\u{302}"],
  ["l", "L"],
  ["1"],
  ["s", "S"],
  ["ş", "Ş", "s\u{327}"],
  ["ș", "Ș"],
  ["c", "C"],
  ["ç", "Ç", "C\u{327}"],
  ["с", "С"],  // Cyrillic
  ["g", "G"],
  ["ğ", "Ğ"],
  ["ġ", "Ġ", "g\u{307}"],
  ["o", "O"],
  ["ö", "Ö"],
  ["-"],
]

const gaps: List<Text> = [
  "",
  " ",
  "  ",
  "\t",
  "\u{a0}",
  "\u{3000}",
  "\u{200b}",
  "\u{ad}",
  "\u{0}",
  "\u{2800}",
]

// A row of the alphabet, which of its ways is used, and what comes before it.
data Letter { row: u8, way: u8, gap: u8 }

fn written(letters: [Letter]) -> Text {
  letters
    .map(letter => {
      ways = alphabet[letter.row % alphabet.size]
      gaps[letter.gap % gaps.size] + ways[letter.way % ways.size]
    })
    .join("")
}

test "a name stays the same in any case and spacing" (pairs: List<(Letter, Letter)>) {
  first = pairs.map(((letter, _)) => letter)
  second = pairs.map(((letter, other)) => Letter { ..other, row: letter.row })
  expect comparable(written(first)) == comparable(written(second) + " ")
}

test "any other letter makes another name" {
  (row, other_row) = (each(0..alphabet.size), each(0..alphabet.size))
  for first in alphabet[row] {
    for second in alphabet[other_row] {
      expect (comparable("El{first}f") == comparable("El{second}f")) == (row == other_row)
    }
  }
}

// Each range is its first and last character.
fn is_in(ranges: [Int], code: Int) -> Bool { ranges.chunks(2).any(it => it[0] <= code <= it[1]) }

test "of all the characters, just those that draw nothing are ignored" {
  set_time_limit(2m)
  spaces = unicode.property_ranges("White_Space") else never
  ignorables = unicode.property_ranges("Default_Ignorable_Code_Point") else never
  controls_and_braille: List<Int> = [0, 0x1f, 0x7f, 0x9f, 0x2800, 0x2800]
  blanks = spaces + ignorables + controls_and_braille
  for code in 0..=0x10ffff {
    letter = Char.of(u32(code)) else continue
    expect (comparable("E{letter}l") == "el") == is_in(blanks, code)
  }
}
