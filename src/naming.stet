// When two languages, or two subjects, have the same name.
import unicode

// Names that read the same have the same key. A page shows any run of spaces as one, and a pasted
// name often brings characters that can't be seen. Accents count, and capitals don't.
pub fn key(name: Str) -> Text {
  var visible = ""
  for character in name.chars {
    if not unicode.is_default_ignorable(character) { visible.push_char(character) }
  }

  unicode.name_key(unicode.words(visible).join(" "))
}
