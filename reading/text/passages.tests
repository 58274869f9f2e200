import ./tokens { tokenize }

fn split(text: Str) -> Text {
  var splitter = Splitter(), passages = List<Passage>()
  for token in tokenize(text) {
    if splitter.push(token) is some(passage) { passages.push(passage) }
  }

  passages.push(splitter.finish())
  passages.map(passage => passage.quote(0, passage.tokens.size)).join(" | ")
}

expect split("It failed.\nRoe v. Wade, 410 U.S. 113 (1973). Id. at 5. Id. Why? So.")
  == "It failed. | Roe v. Wade, 410 U.S. 113 (1973). | Id. at 5. | Id. | Why? | So."

expect split("He said “stop.” (R. at 3.) She did.") == "He said “stop.” | (R. at 3.) | She did."

expect split("It held so. (quoting B). It is so. (see B). It is. (id.)")
  == "It held so. (quoting B). | It is so. | (see B). | It is. | (id.)"

test "abbreviations and parentheticals don't end a passage" {
  text = each(
    "See, e.g., Gen. Motors Corp. v. Bd. of Educ., 1 F. Supp. 2d 1, cert. denied, 2 U.S. 2.",
    "Id. (“It failed. We reverse.”) (citation omitted); id. § 5.",
  )
  expect split(text) == text
}

test "a parenthesis that's never closed holds text only to the end of its paragraph" {
  expect split("A (b c. D e.\n\nF g. H i.") == "A (b c. D e. | F g. | H i."
}

test "parentheses are matched from the inside" {
  passage = Passage(tokenize(") ( ( a ) b"))
  expect passage.after_parenthetical(1) is none
  expect passage.after_parenthetical(2) == 5
}

test "a span leaves out the period after a number" {
  passage = Passage(tokenize("Id. at 5."))
  expect passage.span(0, 3).end_offset == 8
  expect passage.span(0, 1).end_offset == 3
}
