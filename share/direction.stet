// What a member wrote runs in the direction of its own first letter. In markup, `dir="auto"` or
// `bdi` sees to that.

// For a name that's quoted in an English sentence, where there's no markup. The marks that this
// adds can't be seen, but some mail readers draw them, so a name that doesn't need them gets none.
pub fn isolated(name: Str) -> Text {
  for character in name.chars {
    if is_right_to_left(character) { return "\u{2068}{name}\u{2069}" }
  }

  name
}

// The blocks that Unicode keeps for such scripts.
fn is_right_to_left(character: Char) -> Bool {
  character is '\u{590}'..='\u{8ff}' | '\u{fb1d}'..='\u{fdff}' | '\u{fe70}'..='\u{fefc}'
    | '\u{10800}'..='\u{10fff}' | '\u{1e800}'..='\u{1efff}'
}

// Arabic, Syriac, N'Ko, Adlam, and Hebrew after a number.
expect ["سمك", "ܢܘܢܐ", "ߖߍ߰", "𞤤𞤭𞤲𞤺𞤵", "3 דגים"].all(it => isolated(it) == "\u{2068}{it}\u{2069}")
expect ["Fisher’s terms", "ᐃᖃᓗᒃ"].all(it => isolated(it) == it)
