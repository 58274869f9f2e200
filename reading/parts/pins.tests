import ../text/tokens { tokenize }

// Returns the first pinpoint, and the text that follows the last.
fn read(text: Str) -> (Pin, Text)? {
  passage = Passage(tokenize(text))
  pins = try read_pins(passage, 0)
  (pins.first, passage.quote(pins.end, passage.tokens.size))
}

expect read("at 495–96, 499 & n.3 (1954)") == (Pin.page(495), "(1954)")
expect read(", at p. 12 n. 4; see") == (Pin.page(12), "; see")
expect read("at 495, 74 S. Ct. at 690") == (Pin.page(495), ", 74 S. Ct. at 690")
expect read("at *3.") == (Pin.unchecked, "")
expect read("¶¶ 4, 7") == (Pin.unchecked, "")
expect read("§ 1983") == (Pin.section, "")
expect read(each("at home", "at 5-year", "495", "at +5", "at 99999999999999999999", "")) is none
