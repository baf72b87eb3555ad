// When two varieties' names count as the same. Names are saved and shown just as they were typed.
import unicode

// Case, invisible characters, and the kind and amount of white space make no difference. Letters
// of different alphabets still differ, however alike they look.
pub fn key(name: Str) -> Text {
  // What's invisible goes first, since it could split a run of spaces, or a letter from its accent.
  var visible = ""
  for c in name.chars {
    if c.is_space() or c == braille_blank {
      visible.push(' ')
    } else if not is_invisible(c) {
      visible.push_char(c)
    }
  }

  unicode.name_key(unicode.words(visible).join(" "))
}

// Unicode calls this a symbol, but it's drawn as a space.
const braille_blank: Char = '\u{2800}'

fn is_invisible(c: Char) -> Bool {
  unicode.is_default_ignorable(c) or unicode.category(c) is :control | :format
}
