expect letters_and_digits(" AÇAÍ & Cia. 2™") == "acaicia2"

expect letters_and_digits("1º 2ª 3o") == "123o"

expect spelled_out("Cafe\u{301}  Sol") == "\"Cafe\u{301}  Sol\""

expect spelled_out("a\t\n\u{3164}\u{2800}\u{e0020}")
  == `"a<U+0009><U+000A><U+3164><U+2800><U+E0020>"`

fn all_chars() -> List<Char> {
  var chars = List<Char>()
  for code in 0..=0x10ffff {
    if Char.of(u32(code)) is some(char)
        and unicode.category(char) is not :unassigned | :private_use {
      chars.push(char)
    }
  }

  chars
}

test "no character's case or accent tells two names apart" {
  for char in all_chars() {
    name = "{char}"
    for retyped in [unicode.upper(name), unicode.lower(name), "{name}\u{301}"] {
      expect (name, letters_and_digits(retyped)) == (name, letters_and_digits(name))
    }
  }
}

test "no space, punctuation, symbol or invisible character tells two names apart" {
  for char in all_chars() {
    if unicode.category(char).label[0] is 'Z' | 'P' | 'S' | 'C'
        or unicode.is_default_ignorable(char) {
      expect (char, letters_and_digits("a{char}1")) == (char, "a1")
    }
  }
}
