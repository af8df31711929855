// When two languages, or two subjects, have the same name, and which names a member may take.
import unicode

// Names that read the same have the same key. A page shows any run of spaces as one, and a pasted
// name often brings characters that can't be seen. Accents count, and capitals don't.
pub fn key(name: Str) -> Text {
  var visible = ""
  for character in name.chars {
    if not unicode.is_default_ignorable(character) { visible.push_char(character) }
  }

  unicode.name_key(unicode.words(visible).join(" "))
}

// Our mail begins with a member's name. This isn't on `UserName`, since saved names have to stay.
pub fn is_fit_for_mail(name: Str) -> Bool {
  not (line_breaks.any(it => name.contains(it))
    or name.contains("://")
    or name.lower_ascii().contains("www."))
}

// All of Unicode's, since a mail reader may start a line at any of them.
const line_breaks: List<Text> = ["\n", "\u{b}", "\u{c}", "\r", "\u{85}", "\u{2028}", "\u{2029}"]
