// Judges where sentences and clauses begin and end inside a passage.
//
// Plain text leaves that in doubt, so there are four tests of a beginning. Each accepts all that
// the one before it does, and more:
// - `Passage.starts_sentence` accepts only a break between sentences that's certain.
// - `surely_starts_clause` adds a semicolon, a parenthesis, a quotation mark or a signal.
// - `may_start_clause` adds any period, though that may be an abbreviation's.
// - `may_start_phrase` adds "in", a comma, or an "and" after another citation.

import ./passages { Passage }
import ./vocabulary {
  is_and, is_code_abbreviation, is_code_word, is_jurisdiction, is_prose_abbreviation, is_signal,
}
import ./words { has_digit, is_capitalized, is_lower_case, starts_with_digit }

// The period in "Rev. Rul. No. 20-5" ends no sentence.
pub fn surely_starts_clause(passage: Passage, at: Int) -> Bool {
  passage.starts_sentence(at) or may_start_clause(passage, at) and not passage.has_period_before(at)
}

pub fn may_start_clause(passage: Passage, at: Int) -> Bool {
  before = passage.text(at - 1)
  if before == "," { return is_signal(passage.text(at - 2)) }
  passage.starts_sentence(at)
    or before is ";" | "(" | "\"" | "”"
    or before.ends_with(".")
    or is_signal(before)
}

pub fn may_start_phrase(passage: Passage, at: Int) -> Bool {
  before = passage.text(at - 1)
  may_start_clause(passage, at)
    or before is "In" | "in" | ","
    or is_and(before) and (passage.text(at - 2) is "," | ")" or has_digit(passage.text(at - 2)))
}

// Whether a clause ends before this position. Of commas, only a comparison's ", with" ends one.
pub fn ends_clause(passage: Passage, end: Int) -> Bool {
  is_at_stop(passage, end) or passage.text(end) == "," and passage.text(end + 1) == "with"
}

// Whether no prose goes on from the number before this position. Unlike a clause, a pinpoint may
// end at a comma before a parenthetical or another number, and doesn't at ", with".
pub fn ends_pinpoint(passage: Passage, end: Int) -> Bool {
  next = passage.text(end + 1)
  is_at_stop(passage, end) or passage.text(end) == "," and (next == "(" or starts_with_digit(next))
}

fn is_at_stop(passage: Passage, end: Int) -> Bool {
  passage.text(end) is "" | "." | ";" | "(" | ")" | "[" or passage.text(end - 1).ends_with(".")
}

// Whether a capitalized word has a period that's no abbreviation's. One that isn't in the lists is
// still an abbreviation after another, as in "N.Y. Gen. Oblig. Law".
pub fn has_closing_period(passage: Passage, at: Int) -> Bool {
  word = passage.text(at)
  if not is_capitalized(word) or not word.ends_with(".") or is_code_abbreviation(word) {
    return false
  }

  before = passage.text(at - 1)
  is_in_name = before.ends_with(".") or before is "Rule" | "Rules"
  not (is_jurisdiction(before) or is_jurisdiction(passage.text(at - 2)) and is_in_name)
    or is_code_word(word.trim_suffix("."))
}

// Returns the start of the last sentence in `from..to`. A dated source may have been read with the
// end of the one before.
pub fn start_of_last_sentence(passage: Passage, from: Int, to: Int) -> Int {
  for at in reverse from + 1..to {
    if not passage.follows_period(at) or not passage.is_word(at) { continue }
    if is_lower_case(passage.text(at)) or is_prose_abbreviation(passage.text(at - 1)) { continue }
    if not passage.is_word(at - 1) or has_closing_period(passage, at - 1) { return at }
  }

  from
}

// Whether `from..to` has a signal that isn't prose, as "Generally," and "conflicts with" are.
pub fn has_signal(passage: Passage, from: Int, to: Int) -> Bool {
  for at in from..to {
    before = passage.text(at - 1)
    is_sure = match passage.text(at) {
      "See" | "Cf." | "cf." | "E.g." | "e.g." | "Accord" | "Compare" | "Contra" => true
      "see" | "accord" | "compare" | "contra" =>
        before is "But" | "but" or not passage.is_word(at - 1)
      "citing" | "quoting" => before == "("
      "with" => before == "," and passage.text(0) == "Compare"
      else => false
    }

    if is_sure { return true }
  }

  false
}
