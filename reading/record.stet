// Reads a part of the record or a filing that stands as a citation, such as "Ex. A at 4a" or "Brief
// for Petitioner, p. 12". others.stet reads the plain "R. at 4", even in running prose.

import ./bare { is_link }
import ./full { after_date }
import ./mentions { Found }
import ./names { is_suffix }
import ./others { end_of_locator, other_source, start_of_source }
import ./passages { Passage, has_digit, is_capitalized, is_lower_case, starts_with_digit }
import ./pins { after_blank, page_number, spells_out_page }
import ./shorthand { ends_clause, starts_clause }
import ./vocabulary {
  is_code_abbreviation, is_conjunction, is_filing_word, is_function_word, is_page_label,
  is_record_initials, is_record_word, is_signal, is_title_word, is_weak_record_word,
}

// How many tokens are searched for the end of a filing's title.
const longest_title = 40

// It only looks at the tokens `floor..ceiling`, which no other citation has taken.
pub fn read_record(passage: Passage, floor: Int, at: Int, ceiling: Int) -> Found? {
  (title_end, page_end) = try read_title_and_page(passage, at, ceiling)
  is_last = passage.text(page_end - 1).ends_with(".")
  end = if is_last { page_end } else { end_of_locator(passage, page_end, ceiling) }
  from = start_of_source(passage, floor, at, false)
  is_in_prose = is_prose(passage.text(from - 1)) and not passage.text(from - 1).ends_with(".")
    or is_prose(passage.text(end)) and not passage.text(end - 1).ends_with(".")

  // With a date, it's read as a publication.
  if end > ceiling or is_in_prose or after_date(passage, end) is not none { return none }
  if spells_out_page(passage, title_end, end) and not stands_apart(passage, floor, from, end) {
    return none
  }

  other_source(passage, from, title_end, end)
}

// Whether `from..to` is a clause or a member of a list, and so isn't the subject of a sentence, as
// in "The Order, at page 5, says so".
fn stands_apart(passage: Passage, floor: Int, from: Int, to: Int) -> Bool {
  before = passage.text(from - 1)
  is_introduced = before is "," | "[" or is_signal(before) or is_conjunction(before) and floor > 0
  if not is_introduced and not starts_clause(passage, from) { return false }
  var next = to
  while is_link(passage.text(next)) { next += 1 }
  not is_function_word(passage.text(from))
    and (ends_clause(passage, to)
      or next > to and (is_introduced or not is_lower_case(passage.text(next))))
}

// Whether a title has one of the record's words. In "Wayne R. LaFave", the "R." is an initial.
pub fn names_record(title: Str) -> Bool {
  words = title.words().list()
  for at, word in words {
    is_initial = word is "R" | "R." | "J.A." and is_capitalized(words.get(at + 1) else "")
    forms = [word, word.trim_suffix(".")]  // It may end its sentence.
    if not is_initial and forms.any(form => is_record_word(form) or is_weak_record_word(form)) {
      return true
    }
  }

  false
}

fn is_prose(word: Str) -> Bool {
  is_lower_case(word) and not is_signal(word) and not is_conjunction(word)
}

// Returns where each of them ends.
fn read_title_and_page(passage: Passage, at: Int, ceiling: Int) -> (Int, Int)? {
  word = passage.text(at)
  if is_joined_to_page(word) { return (at + 1, at + 1) }
  if not is_capitalized(word) or not is_record_word(word) { return none }
  if (word == "Record" or is_record_initials(word)) and starts_with_digit(passage.text(at + 1)) {
    return (at + 1, at + 2)
  }

  var end = at + 1
  while end < min(ceiling, at + longest_title) and continues_title(passage, end) { end += 1 }
  if after_page(passage, end) is some(page_end) { return (end, page_end) }

  // The Supreme Court leaves out the "at", as in "Brief for Petitioner 12, A v. B".
  is_before_name = passage.text(end + 1) == "," and not is_lower_case(passage.text(end + 2))
  if is_before_name
      and end > at + 1
      and is_filing_word(word)
      and page_number(passage.text(end)) is not none {
    return (end, end + 1)
  }

  before_last = passage.text(end - 2)
  if end > at + 1 and (is_numbered(before_last) or before_last is "vol." | "Vol.") {
    (end, end)
  } else {
    none
  }
}

// Such as "2-ER-104" or "ROA.104".
pub fn is_joined_to_page(word: Str) -> Bool {
  has_digit(word) and is_record_initials(word.trim_chars(page_characters))
}

const page_characters = ascii_set("0123456789-.")

fn continues_title(passage: Passage, at: Int) -> Bool {
  word = passage.text(at)
  before = passage.text(at - 1)
  is_volume = before is "vol." | "Vol." | "No."
  if passage.starts_sentence(at) { return false }
  if is_volume or is_numbered(before) { return starts_with_digit(word) or is_capitalized(word) }

  // An exhibit's letter ends its title in "Ex. A and Ex. B", and in "Ex. A. It is so."
  if is_numbered(passage.text(at - 2)) and (word == "and" or before.ends_with(".")) { return false }
  if word == "," { return is_suffix(passage.text(at + 1)) }
  if before.ends_with(".") and not is_code_abbreviation(before) and before != "al." { return false }
  is_capitalized(word) or word == "vol." or is_title_word(word) and word != "at"
}

// The number after one of these says which document it is, and isn't a page.
fn is_numbered(word: Str) -> Bool { word is "Ex." | "Exh." | "Dkt." | "Doc." | "ECF" }

// Reads "at 4a", ", p. A-4", "at page iv" or "at ___".
fn after_page(passage: Passage, from: Int) -> Int? {
  label = if passage.text(from) == "," { from + 1 } else { from }
  if passage.text(label) is not "at" | "p." | "pp." { return none }
  at = if is_page_label(passage.text(label + 1)) { label + 2 } else { label + 1 }
  page = passage.text(at).trim_suffix(".")
  is_roman = not page.is_empty() and page.bytes.all(c => "ivx".has(c))
  if has_digit(page) or is_roman { at + 1 } else { after_blank(passage, at) }
}
