// Tells a "?" or a "!" that's inside a name or a title, as in "Yahoo! Inc.", from one that ends a
// sentence.

import ./limits { longest_title }
import ./tokens { Token, is_closing }
import ./vocabulary {
  is_capital_id, is_code_abbreviation, is_company_word, is_function_word, is_link, is_opener,
  is_preposition, is_signal, is_title_word, is_versus,
}
import ./words { has_digit, is_capitalized, is_lower_case, starts_with_digit }

// What the words before such a mark could begin.
pub type Opening =
  // A company's name, which the word after the mark completes.
  | company
  // A name that has a "v." or an "In re", or that follows a signal or another citation.
  | name
  // A title that follows its author.
  | title

// Returns none unless `before` ends with such a mark, and a name or a title could go on at `next`.
pub fn opening_before(before: [Token], next: Token) -> Opening? {
  mark = try before.find_last_where(token => not is_closing(token))
  if before[mark].text is not "?" | "!" or before[mark].gap != :touching { return none }
  if next.kind == :mark and next.text is not "“" | "\"" or next.gap == :blank_line { return none }
  if is_signal(next.text) or is_capital_id(next.text) { return none }

  // Only its volume follows a title in quotation marks.
  if mark < before.size - 1 and not starts_with_digit(next.text) { return none }
  if is_company_word(next.text) { return :company }
  var start = mark
  while start > max(0, mark - longest_title) and is_title_like(before[start - 1]) { start -= 1 }
  lead = before.get(start - 1)?.text else "."
  words = before[start..mark]
  first = try words.find_where(token => is_capitalized(token.text) and not is_link(token.text))
  is_linked = first > 0 and words[..first].all(token => is_link(token.text))
  is_introduced = lead == ";" or is_linked and (lead is "(" | ")" or lead.ends_with("."))
  if not is_introduced and not lead.ends_with(".") { return none }

  // A short question may have a comma too, as in "Really, Your Honor?"
  if words[first..].find_where(token => token.text == ",") is some(comma) {
    word = words[first].text
    is_long = comma > 1 or words.size - first > 4
    is_author = is_introduced or is_long and not is_opener(word) and not is_function_word(word)
    return if is_author { :title } else { none }
  }

  is_party =
    before[mark].text == "!" and words.any(token => is_versus(token.text) or token.text == "re")
  if is_introduced or is_party { :name } else { none }
}

// Whether the token at `at` follows such a mark, and the name or the title goes on from there to
// the rest of a citation.
pub fn follows_inner_mark(tokens: [Token], at: Int) -> Bool {
  opening = opening_before(tokens[..at], tokens[at]) else return false
  if opening == :company { return true }
  ahead = tokens[at..].first_items(longest_title)
  end = ahead.find_where(token => not is_title_like(token) or starts_with_digit(token.text))
    else return false
  stop = ahead[end].text
  if not starts_with_digit(stop) and stop is not "(" | "§" | "supra" | "supra." { return false }

  // A case may follow a question, as in "Officer Doe, Was It Lawful? A v. B, 1 U.S. 1".
  opening == :name
    or not ahead[..end].any(token => is_versus(token.text))
    or ahead[end..].first_items(8).any(token => token.text is "L.J." | "Rev.")
}

fn is_title_like(token: Token) -> Bool {
  word = token.text
  if token.kind == :mark { return word is not ";" | "(" | ")" | "." | "§" }
  if is_lower_case(word) {
    return is_title_word(word) or is_preposition(word) or is_signal(word) or word == "re"
  }

  not word.ends_with(".") or is_signal(word) or is_code_abbreviation(word) and not has_digit(word)
}
