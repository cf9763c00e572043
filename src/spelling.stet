// Which names count as the same one, and which can't be read.
import unicode

const dot_above = '\u{307}'
const blank_braille = '\u{2800}'
const right_to_left_override = "\u{202e}"

// Two names are the same if this gives the same for both. It ignores case, spaces and invisible
// characters. Unicode pairs i with I and Turkish pairs it with İ, so i, ı, I and İ are one letter.
pub fn comparable(name: Str) -> Text {
  var letters = ""
  for letter in name.chars {
    if is_invisible(letter) { continue }

    // An İ may arrive as two characters, and usually does once it's been put in lower case.
    if letter == dot_above and letters.ends_with("i") { continue }
    letters.push_char(if letter is 'ı' | 'I' | 'İ' { 'i' } else { letter })
  }

  unicode.name_key(letters)
}

fn is_invisible(letter: Char) -> Bool {
  letter.is_space()
    or unicode.is_default_ignorable(letter)
    or unicode.category(letter) is :control
    or letter == blank_braille
}

// Why nobody may be given this name, or none if they may. It isn't part of `UserName`, since an
// older release saved such names.
pub fn flaw_in(name: Str) -> Str? {
  if comparable(name).is_empty() { return "Enter a name that isn't blank." }
  if name.contains(right_to_left_override) {
    return "That name has a hidden character that reverses its letters. Type it again."
  }

  none
}
