// Which names count as the same one.
import unicode

const dot_above = '\u{307}'

// Two names are the same if this gives the same for both. It ignores case, spaces and invisible
// characters. Unicode pairs i with I and Turkish pairs it with İ, so i, ı, I and İ are one letter.
pub fn comparable(name: Str) -> Text {
  var letters = ""
  for letter in name.chars {
    if letter.is_space() or unicode.is_default_ignorable(letter) { continue }

    // An İ may arrive as two characters, and usually does once it's been put in lower case.
    if letter == dot_above and letters.ends_with("i") { continue }
    letters.push_char(if letter is 'ı' | 'I' | 'İ' { 'i' } else { letter })
  }

  unicode.name_key(letters)
}
