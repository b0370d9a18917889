// Names that are written from right to left, among the page's English.

// A browser draws what follows an Arabic word from right to left too, as far as the next Latin
// letter, so "09:00–11:00" would read "11:00–09:00". This puts such a name between two invisible
// marks, which keep it apart and leave it as it would be drawn alone.
pub fn isolated(name: Str) -> Text {
  if name.chars.any(is_right_to_left) { "\u{2066}{name}\u{2069}" } else { name }
}

// These are the blocks that Unicode keeps for such scripts, and its marks that turn text that way.
fn is_right_to_left(letter: Char) -> Bool {
  letter is '\u{590}'..='\u{8ff}' | '\u{fb1d}'..='\u{fdff}' | '\u{fe70}'..='\u{fefc}'
    | '\u{10800}'..='\u{10fff}' | '\u{1e800}'..='\u{1efff}' | '\u{200f}' | '\u{202b}' | '\u{202e}'
    | '\u{2067}'
}
