fn split(text: Str) -> Text { tokenize(text).map(token => token.text).join("|") }

expect split("Roe, 410 U.S. at 153–54 (1973).") == "Roe|,|410|U.S.|at|153–54|(|1973|)|."
expect split("Nat’l Ass'n said ‘no.’") == "Nat'l|Ass'n|said|‘|no.|'"
expect split("*Id.* at\u{a0}5; _Bro\u{ad}wn_") == "Id.|at|5|;|Brown"
expect split("Educa-\ntion Slaughter-\n\u{c}House 495-\n96") == "Education|Slaughter-House|495-96"
expect split("pre- and post -\nwar") == "pre-|and|post|-|war"
expect split("R.4-5 J.A.15 P.2d R4") == "R.|4-5|J.A.|15|P.2d|R4"

test "a token knows its bytes, its page and its line on that page" {
  tokens = tokenize("§ 1\r\né\n\u{c}\u{c}\nend")
  expect tokens.map(token => (token.span.start.offset, token.span.end_offset))
    == [(0, 2), (3, 4), (6, 8), (12, 15)]
  expect tokens.map(token => (token.span.start.page, token.span.start.line))
    == [(1, 1), (1, 1), (1, 2), (3, 2)]
}

test "a token knows the whitespace before it" {
  expect tokenize("a, b\nc\n \nd\n\u{c}\ne").map(token => token.gap)
    == [:touching, :touching, :space, :line_break, :blank_line, :page_break]
}

test "pieces give the same tokens as the whole" (pieces: List<Text>) {
  var tokenizer = Tokenizer(), tokens = List<Token>()
  for piece in pieces { tokens.append(tokenizer.push(piece)) }
  if tokenizer.finish() is some(last) { tokens.push(last) }
  expect tokens == tokenize(pieces.join(""))
}
