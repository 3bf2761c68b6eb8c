// The workshop finds a beam by its name, so names that read alike have to count as one.
import unicode

// Leaves out invisible characters and spare spaces, and has one spelling for an accented letter.
pub fn as_shown(typed: Str) -> Text {
  var visible = ""
  for char in typed.chars {
    if not unicode.is_default_ignorable(char) { visible.push_char(char) }
  }

  unicode.nfc(unicode.words(visible).join(" "))
}

// It's the same for two names that differ only in case, spare spaces or invisible characters.
pub fn key(name: Str) -> Text { unicode.name_key(as_shown(name)) }
