// Reads what stands where a citation belongs, after "See" or in a list of citations, but has no
// volume, page or section to know it by.

import ../cases/shorthand { by_name }
import ../mentions { Found }
import ../parts/names { short_name }
import ../text/dates { after_date }
import ../text/passages { Passage }
import ../text/vocabulary {
  follows_abbreviation, is_abbreviation, is_and, is_attribution, is_code_abbreviation, is_code_word,
  is_cross_reference, is_link, is_signal, is_source_word,
}
import ../text/words { is_capitalized }
import ./bare { read_code }
import ./noticed { other_source }

// The number of tokens in ", but see also, e.g.,".
const longest_link = 7

// "See Brown." is a short name, and any other title is a source that isn't a case. It only looks at
// the tokens `floor..ceiling`, which no other citation has taken.
pub fn read_clause(passage: Passage, floor: Int, at: Int, ceiling: Int) -> Found? {
  word = passage.text(at)
  if not is_capitalized(word) or is_signal(word) or is_cross_reference(word) { return none }
  is_compared = passage.text(at - 1) == "Compare"
  if not is_compared
      and not follows_signal(passage, at)
      and not continues_list(passage, floor, at) {
    return none
  }

  end = try end_of_whole_clause(passage, at, ceiling)

  // "Compare Congress with the President" is prose, which has no comma.
  if is_compared and not is_before_with(passage, passage.after_parentheticals(end)) { return none }
  is_source = passage.tokens[at..end].any(token => is_source_word(token.text))
    or is_edition(passage, end)
    or read_code(passage, at, ceiling) is not none
  if not is_source and short_name(passage, floor, end) is some(name) and name.start == at {
    return by_name(name, :unchecked, end)
  }

  other_source(passage, at, end, end)
}

// Only a book has a parenthetical such as "(11th ed. 2019)".
fn is_edition(passage: Passage, at: Int) -> Bool {
  after_date(passage, at) is some(end) and passage.tokens[at..end].any(token => token.text == "ed.")
}

// The signal has to begin its clause, which it doesn't in "He went to see Brown." A bare name is
// weaker evidence than a section, so this accepts fewer signals than `has_signal` does.
fn follows_signal(passage: Passage, at: Int) -> Bool {
  var start = at
  while is_signal(passage.text(start - 1)) or passage.text(start - 1) is "but" | "," { start -= 1 }
  start = passage.skip_comma(start)
  passage.text(start) is "See" | "Cf." | "Accord"
    or passage.text(start) is "see" | "cf." | "accord" | "but" | "citing" | "quoting"
      and passage.text(start - 1) is ";" | "(" | "But"
}

fn continues_list(passage: Passage, floor: Int, at: Int) -> Bool {
  is_compared = is_before_with(passage, at - 2) and passage.text(0) == "Compare"
  is_added = is_and(passage.text(at - 1)) and passage.text(0) is "See" | "Cf."
  link = if is_compared or is_added { passage.trim_comma(at - 1) } else { at - 1 }
  floor > 0
    and (is_compared or is_added or passage.text(link) == ";")
    and (link == floor or passage.text(link - 1) == ")")
}

fn is_before_with(passage: Passage, at: Int) -> Bool {
  passage.text(at) == "," and passage.text(at + 1) == "with"
}

// Whether words such as ", but see" lead from the end of the name at `start..end` straight to
// another citation.
fn links_to_citation(passage: Passage, start: Int, end: Int, ceiling: Int) -> Bool {
  var at = end
  while at < min(ceiling, end + longest_link) and is_link(passage.text(at)) { at += 1 }
  next = passage.text(at)
  if not passage.tokens[end..at].any(token => token.kind == :word) { return false }
  if next == "§" { return true }
  if at != ceiling or next.is_empty() { return false }

  // "Health and Safety Code § 5" and "Food, Drug, and Cosmetic Act § 5" are each one citation.
  not is_capitalized(next) or passage.first_comma(start, at) == end
}

// Returns where a name or a title ends that's all of its clause, or none if the clause turns out
// to be prose, or runs into another citation.
fn end_of_whole_clause(passage: Passage, from: Int, ceiling: Int) -> Int? {
  for at in from..ceiling {
    word = passage.text(at)
    if word is ";" | "(" | ")" | "." or at > from and passage.starts_sentence(at) { return at }
    if word == "[" and is_attribution(passage.text(at + 1)) { return at }
    if is_before_with(passage, at) and passage.text(from - 1) == "Compare"
        or links_to_citation(passage, from, at, ceiling) {
      return at
    }

    if not passage.fits_title(at) { return none }
    if word.ends_with(".")
        and word != "v."
        and not is_abbreviation(word)
        and not (is_code_abbreviation(word) and is_code_word(passage.text(at + 1)))
        and not follows_abbreviation(passage.text(at + 1)) {
      return at + 1
    }
  }

  if ceiling == passage.tokens.size { ceiling } else { none }
}
