// How players are told apart.
import unicode

// The code of the refusal for a name that another player has.
pub const name_taken = "name_taken"

// Spaces at either end and the case of A to Z are ignored. Other look-alikes don't match.
pub fn names_match(first: Str, second: Str) -> Bool { plain(first) == plain(second) }

fn plain(name: Str) -> Text { unicode.trim(name).lower_ascii() }

pub fn is_legible(name: Str) -> Bool {
  not name.chars.any(is_control) and not name.chars.all(is_blank)
}

// This includes the characters that break a line, or change the direction of the text after them.
fn is_control(character: Char) -> Bool {
  character is '\u{0}'..='\u{1f}' | '\u{7f}'..='\u{9f}' | '\u{2028}'..='\u{202e}'
    | '\u{2066}'..='\u{2069}'
}

fn is_blank(character: Char) -> Bool {
  "{character}".is_blank()
    or character is '\u{115f}' | '\u{1160}' | '\u{2800}' | '\u{3164}' | '\u{fe0f}' | '\u{ffa0}'
}
