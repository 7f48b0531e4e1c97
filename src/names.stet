// When two names count as the same.
import unicode

// Two names have the same key if a reader would take them for one. A browser draws any run of
// spaces as one space, and some characters not at all.
pub fn key(name: Str) -> Text {
  var shown = ""
  for char in name.chars {
    if not unicode.is_default_ignorable(char) { shown.push_char(char) }
  }

  unicode.name_key(unicode.words(shown).list().join(" "))
}
