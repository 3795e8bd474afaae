test "names match whatever their case and outer spaces, and other look-alikes don't" {
  for name in ["Bo", "bo ", "  BO", "\u{a0}bO\u{3000}"] { expect names_match("Bo", name) }
  for name in ["B o", "Bo B", "Bob", "B\u{43e}", "B0"] { expect not names_match("Bo", name) }
  expect not names_match("Zoë", "ZOË")
}

test "each character is refused in a name, counts as a blank or is allowed, as it should be" {
  for code in 0..0x11000 {
    character = Char.of(code) else continue
    is_barred = unicode.category(character).label == "Cc"
      or 0x2028 <= code <= 0x202e
      or 0x2066 <= code <= 0x2069
    is_unseen =
      "{character}".is_blank() or [0x115f, 0x1160, 0x2800, 0x3164, 0xfe0f, 0xffa0].has(code)
    expect is_legible("a{character}b") == not is_barred
    expect is_legible(" {character}\u{3164}") == not (is_barred or is_unseen)
  }
}
