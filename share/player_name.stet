// How players are told apart.
import unicode

pub const name_taken = "Someone in that town already has this name."

// Spaces at either end and the case of A to Z are ignored. Other look-alikes don't match.
pub fn names_match(first: Str, second: Str) -> Bool { plain(first) == plain(second) }

fn plain(name: Str) -> Text { unicode.trim(name).lower_ascii() }

expect names_match("Bo", each("Bo", "bo ", "  BO", "\u{a0}bO\u{3000}"))
expect not names_match("Bo", each("B o", "Bo B", "Bob", "B\u{43e}", "B0"))
expect not names_match("Zoë", "ZOË")
