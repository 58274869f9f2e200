// Reads the prose of a sentence that compares citations, as in "Compare A, which held so, with B."

import ../parts/names { widest_start }
import ../text/passages { Passage }
import ../text/tokens { is_opening_mark }
import ../text/vocabulary {
  is_citation_abbreviation, is_code_abbreviation, is_division, is_function_word, is_opener,
  is_prose_abbreviation,
}
import ../text/words { is_lower_case, number }

// Whether the citation that begins here opens a comparison.
pub fn follows_compare(passage: Passage, start: Int) -> Bool {
  at = widest_start(passage, 0, start)
  has_example =
    passage.text(at - 3) == "," and passage.text(at - 2) == "e.g." and passage.text(at - 1) == ","
  passage.text(if has_example { at - 4 } else { at - 1 }) is "Compare" | "compare"
}

// Whether the citations that end at `from` and begin at `to` are in one sentence. A passage may
// have several, since it only ends at a break that's certain.
pub fn are_in_one_sentence(passage: Passage, from: Int, to: Int) -> Bool {
  var at = from
  while at <= to {
    if is_past_comparison(passage, at, at == from) { return false }
    at = passage.after_note(at) else (at + 1)
  }

  true
}

const digits = ascii_set("0123456789")

// Whether the comparison's sentence seems to have ended just before this token. A footnote's number
// may follow the period, as in `so.3` or `“so.”3`.
fn is_past_comparison(passage: Passage, at: Int, follows_citation: Bool) -> Bool {
  next = passage.text(at)
  if is_lower_case(if next is "(" | "[" { passage.text(at + 1) } else { next }) { return false }
  if passage.starts_sentence(at) { return true }
  if not passage.is_word(at) and not is_opening_mark(next) { return false }
  is_footnote = number(next) is not none and passage.tokens[at - 1].gap == :touching
  if passage.tokens[at].gap == :touching and not is_footnote { return false }

  // In prose, an abbreviation only ends its sentence before a word such as "The".
  last = passage.word_before(at).trim_end_chars(digits)
  last.ends_with(".")
    and (follows_citation or not is_abbreviated(last) or is_opener(next) or is_function_word(next))
}

fn is_abbreviated(word: Str) -> Bool {
  word != "."
    and (is_code_abbreviation(word)
      or is_citation_abbreviation(word)
      or is_division(word)
      or is_prose_abbreviation(word))
}
