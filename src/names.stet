// Finds and shows the slips in a typed name that shouldn't make it another sponsor's.
import text_search
import unicode

// Returns the name's letters and digits, without their case or accents.
pub fn letters_and_digits(name: Str) -> Text {
  var kept = ""
  for char in unicode.nfd(unicode.name_key(name)).chars {
    if is_letter_or_digit(char) { kept.push_char(char) }
  }

  text_search.fold(kept)  // This drops what NFD can't separate from its letter, as in ø.
}

fn is_letter_or_digit(char: Char) -> Bool {
  // Unicode counts the ordinal signs, some apostrophes, lone accents and invisible fillers as
  // letters.
  if char is 'º' | 'ª' | '\u{2b9}'..='\u{2cf}' or is_invisible(char) { return false }
  unicode.is_letter(char)
    or unicode.category(char) is :decimal_number | :letter_number | :other_number
}

// Returns the name in quotes, with each invisible character written as its code, as in <U+00A0>.
pub fn spelled_out(name: Str) -> Text {
  parts = name.chars.map(char => {
    if is_invisible(char) { "<U+{Int(char).hex(4).upper_ascii()}>" } else { "{char}" }
  })

  "\"{parts.join("")}\""
}

const braille_blank = '\u{2800}'

// That includes every kind of space but the plain one.
fn is_invisible(char: Char) -> Bool {
  not unicode.is_printable(char) or unicode.is_default_ignorable(char) or char == braille_blank
}
