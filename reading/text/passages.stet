// Gathers tokens into passages, which are the units that citations are read from. A passage is
// usually one sentence. No citation is split between two of them, and nor are its parentheticals.

import ../../places { Span }
import ./marks { follows_inner_mark, opening_before }
import ./tokens { Token, is_closing, is_opening_mark }
import ./vocabulary {
  is_attribution, is_capital_id, is_citation_abbreviation, is_division, is_id, is_page_label,
  is_title_word, opens_parenthetical, takes_articles, takes_pinpoint,
}
import ./words {
  ends_in_digit, is_capitalized, is_lower_case, roman_value, starts_with_digit,
  without_final_period,
}

pub type Passage {
  pub readonly tokens: List<Token>,
  // The position of each "(" that's closed, with the position of its ")".
  closers: Map<Size, Size>,
  // The same for "[" and "]".
  bracket_closers: Map<Size, Size>,
  // The two ends of each "(quoting …)" or "(citing …)" that isn't in another, in order.
  attributions: List<(Size, Size)>,
}

pub fn Passage.new(take tokens: List<Token>) -> Passage {
  var closers = Map<Size, Size>(), bracket_closers = Map<Size, Size>()
  var open = List<Size>(), open_brackets = List<Size>()
  var attributions = List<(Size, Size)>()
  for at, token in tokens {
    if token.kind == :word { continue }
    if token.text == "(" { open.push(at) }
    if token.text == "[" { open_brackets.push(at) }
    opener = match token.text {
      ")" => open.pop() else continue
      "]" => open_brackets.pop() else continue
      else => continue
    }

    if token.text == ")" { closers[opener] = at } else { bracket_closers[opener] = at }
    if is_attribution(tokens[opener + 1].text) {
      attributions.truncate(attributions.partition_point(earlier => earlier.0 < opener))
      attributions.push((opener, at))
    }
  }

  Passage { tokens, closers, bracket_closers, attributions }
}

// Readers look ahead and behind freely, so every position outside the passage is blank.
pub fn Passage.text(self, at: Int) -> Str {
  if @tokens.get(at) is some(token) { token.text } else { "" }
}

pub fn Passage.is_word(self, at: Int) -> Bool { @tokens.get(at)?.kind == :word }

// Whether a title could have this token.
pub fn Passage.fits_title(self, at: Int) -> Bool {
  word = @text(at)
  if @is_word(at) {
    not is_lower_case(word) or is_title_word(word)
  } else {
    word is not ";" | "(" | ")"
  }
}

pub fn Passage.follows_blank(self, at: Int) -> Bool { @tokens.get(at)?.follows_blank == true }

// Whether no whitespace comes before this token.
pub fn Passage.touches(self, at: Int) -> Bool { @tokens.get(at)?.gap == :touching }

// Steps forward over a comma, if there's one here.
pub fn Passage.skip_comma(self, at: Int) -> Int {
  if @text(at) == "," { at + 1 } else { at }
}

// Steps back over a comma, if there's one just before this position.
pub fn Passage.trim_comma(self, end: Int) -> Int {
  if @text(end - 1) == "," { end - 1 } else { end }
}

// Returns the position of the first comma in `from..to`.
pub fn Passage.first_comma(self, from: Int, to: Int) -> Int? {
  from + try @tokens[from..to].find_where(token => token.text == ",")
}

pub fn Passage.count_commas(self, from: Int, to: Int) -> Int {
  @tokens[from..to].count(token => token.text == ",")
}

// Returns the position after the ")" that closes a "(" at this position.
pub fn Passage.after_parenthetical(self, at: Int) -> Int? { try @closers.get(try Size.of(at)) + 1 }

// The same, if it holds just one token, as "(d)" and "(JSR)" do.
pub fn Passage.after_one_word_parenthetical(self, at: Int) -> Int? {
  if @after_parenthetical(at) == at + 3 { at + 3 } else { none }
}

// Returns the position after any parentheticals and notes in brackets that begin here and belong to
// the same sentence.
pub fn Passage.after_parentheticals(self, from: Int) -> Int {
  var end = from
  loop {
    if @after_attribution(end) is some(next) {
      end = next
    } else if @after_note(end) is some(next) and not @is_own_sentence(end, next) {
      end = next
    } else {
      return end
    }
  }
}

// Reads "(quoting B)" or "(emphasis added) (citing B)" after a period, which is then a slip and
// doesn't end the sentence.
fn Passage.after_attribution(self, from: Int) -> Int? {
  if @text(from) != "." and not @text(from - 1).ends_with(".") { return none }
  var at = if @text(from) == "." { from + 1 } else { from }
  loop {
    first = @text(at + 1)
    at = try @after_note(at)
    if is_attribution(first) { return at }
    if not opens_parenthetical(first) { return none }
  }
}

pub fn Passage.after_note(self, at: Int) -> Int? {
  if @text(at) == "," { return @after_parenthetical(at + 1) }  // "A, (quoting B)"
  if @text(at) == "[" { try @bracket_closers.get(at) + 1 } else { @after_parenthetical(at) }
}

pub fn Passage.is_in_attribution(self, at: Int) -> Bool {
  last_opened = @attributions.partition_point(ends => ends.0 < at) - 1
  @attributions.get(last_opened) is some(ends) and at < ends.1
}

// Tells "Id. (R. at 4.) He ran." from "Id. (Doe, J., dissenting).", where the sentence goes on
// after the parenthesis at `from..to`.
fn Passage.is_own_sentence(self, from: Int, to: Int) -> Bool {
  if @text(from) == "," { return false }
  if @starts_sentence(from) { return true }
  first = @text(from + 1)
  @text(from - 1).ends_with(".")
    and not is_lower_case(first)
    and first is not "\"" | "“"
    and (@text(to - 2).ends_with(".") and @text(to) == "("
      or @text(to) is not "." | "," | ";" | "(" | ")" | "[" and not is_lower_case(@text(to)))
}

pub fn Passage.starts_sentence(self, at: Int) -> Bool {
  at == 0
    or 0 < at < @tokens.size
      and is_sentence_break(@tokens[..at], @tokens[at])
      and not follows_inner_mark(@tokens, at)
}

// Unlike `starts_sentence`, this allows a period that may be an abbreviation's, as in "the Act."
pub fn Passage.follows_period(self, at: Int) -> Bool {
  @tokens[at].gap != :touching and @has_period_before(at)
}

pub fn Passage.has_period_before(self, at: Int) -> Bool { @word_before(at).ends_with(".") }

// Looks past any closing quotation marks and parentheses.
pub fn Passage.word_before(self, at: Int) -> Str {
  @text(@tokens[..at].find_last_where(token => not is_closing(token)) else return "")
}

// Returns some tokens as text, with one space for any whitespace between them.
pub fn Passage.quote(self, from: Int, to: Int) -> Text {
  var text = ""
  for at, token in @tokens[from..to] {
    if at > 0 and token.gap != :touching { text.add(" ") }
    text.add(token.text)
  }

  text
}

// Returns where some tokens are, leaving out a period after a final number.
pub fn Passage.span(self, from: Int, to: Int) -> Span {
  last = @tokens[to - 1]
  period = last.text.size - without_final_period(last.text).size
  Span { start: @tokens[from].span.start, end_offset: last.span.end_offset - period }
}

pub type Splitter {
  held: List<Token> = [],
  open_parentheses: Size = 0,
  // Whether the last token is a "(" or a "[" after a sentence's end. The next word tells whether it
  // opens a parenthetical of that sentence, as in "A. (quoting B)."
  is_at_opener: Bool = false,
}

pub fn Splitter.new() -> Splitter { Splitter {} }

// Returns a passage, if this token shows that one has ended.
pub fn Splitter.push(edit self, take token: Token) -> Passage? {
  @mend_dotted_at(token.text)

  // A parenthetical may hold several sentences, but one that's never closed ends with its
  // paragraph.
  may_split = @open_parentheses == 0 or token.gap == :blank_line

  // Only later tokens can tell whether a sentence ends in "Jo Doe, Is It Dead? A".
  is_break = may_split and is_sentence_break(@held, token) and opening_before(@held, token) is none
  var passage: Passage? = none
  if @is_at_opener and not opens_parenthetical(token.text) {
    opener = @held.split_off(@held.size - 1)
    passage = Passage(replace(edit @held, opener))
  }

  @is_at_opener = is_break and token.text is "(" | "["
  if is_break { @open_parentheses = 0 }
  if is_break and not @is_at_opener { passage = @finish() }
  if token.text == "(" { @open_parentheses += 1 }
  if token.text == ")" and @open_parentheses > 0 { @open_parentheses -= 1 }
  @hold(token)
  passage
}

// The last period of "389 U.S. at." is a slip if a page follows, but that of "looked at." isn't.
fn Splitter.mend_dotted_at(edit self, next: Str) {
  [.., before, last] = @held else return
  if last.text != "at." or not starts_with_digit(next) and not is_page_label(next) { return }
  if is_lower_case(before.text) and not takes_pinpoint(before.text) { return }
  @held[@held.size - 1].text = "at"
}

// "as well as" becomes one token, so that it's read wherever "and" is.
fn Splitter.hold(edit self, take token: Token) {
  if token.text == "as"
      and @held is [.., first, last]
      and first.text == "as"
      and last.text == "well" {
    @held.truncate(@held.size - 1)
    edit phrase = @held[@held.size - 1]
    phrase.text = "as well as"
    phrase.span.end_offset = token.span.end_offset
  } else {
    @held.push(token)
  }
}

// Returns the tokens that are still held, as a passage.
pub fn Splitter.finish(edit self) -> Passage {
  @open_parentheses = 0
  Passage(replace(edit @held, []))
}

// Finds only the breaks that are certain. A period after a capitalized word may be an
// abbreviation's, and splitting there could hide that two cases are cited together.
fn is_sentence_break(before: [Token], next: Token) -> Bool {
  if next.gap == :touching or is_lower_case(next.text) { return false }
  if next.kind == :mark and not is_opening_mark(next.text) { return false }

  end = before.find_last_where(token => not is_closing(token)) else return false

  // In `("It failed.") (citation omitted)`, the period belongs to the quotation.
  if next.text == "(" and before[end..].any(token => token.text == ")") { return false }
  word = before[end].text
  if is_id(word) {
    // A word processor turns "Id. at 5" into "Id. At 5".
    return is_capitalized(next.text) and next.text is not "At" | "Amdt." | "Amend." | "Art."
  }

  if word is "." | "?" | "!" { return true }
  stem = word.strip_suffix(".") else return false
  marker = before.get(end - 1)?.text else ""
  if word is "amends." | "arts." and takes_articles(marker) { return false }
  if is_lower_case(word) {
    // The sentence goes on in "G.L. c. 265", but not in "cmt. c. 42 U.S.C. § 1983".
    is_numbered = starts_with_digit(next.text) and marker != "cmt."
    return not is_citation_abbreviation(word) and not (is_numbered and is_division(word))
  }

  if marker == "§" { return true }  // "§ 2000e."

  // The numeral in "amend. V." is no initial of the next name.
  if next.text != "§" and roman_value(stem) is not none and ends_in_articles(before[..end]) {
    return true
  }

  ends_in_digit(stem)
    or (is_capital_id(next.text) or next.text == "See") and word is not "Cf." | "E.g."
}

// Whether a numeral after these tokens is an article's or an amendment's, as in "amends. IV, V".
fn ends_in_articles(tokens: [Token]) -> Bool {
  for token in reverse tokens {
    if token.text is "," | "and" | "&" or roman_value(token.text) is not none { continue }
    return token.text.lower_ascii() is "amdt." | "amend." | "amends." | "art." | "arts."
  }

  false
}
