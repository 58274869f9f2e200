// Reads a part of the record or a filing that stands as a citation, such as "Ex. A at 4a" or "Brief
// for Petitioner, p. 12". anchored.stet also reads the plain "R. at 4" in running prose.

import ../mentions { Found }
import ../parts/locators { end_of_locator, is_before_locator }
import ../parts/names { ends_heading, widest_start }
import ../parts/pins { after_blank, spells_out_page }
import ../text/boundaries { ends_clause, has_signal, may_start_clause }
import ../text/dates { after_date }
import ../text/passages { Passage }
import ../text/vocabulary {
  introduces_page, is_code_abbreviation, is_code_word, is_conjunction, is_document_label,
  is_filing_abbreviation, is_filing_word, is_function_word, is_joined_to_page, is_link,
  is_page_label, is_record_initials, is_record_word, is_signal, is_suffix, is_title_word, is_versus,
  is_volume_label, may_be_initials, takes_number,
}
import ../text/words { has_digit, is_capitalized, is_lower_case, page_number, starts_with_digit }
import ./noticed { other_source, start_of_source }

// How many tokens are searched for the end of a filing's title.
const longest_record_title = 40

// It only looks at the tokens `floor..ceiling`, which no other citation has taken.
pub fn read_record(passage: Passage, floor: Int, at: Int, ceiling: Int) -> Found? {
  title_end = try end_of_record_title(passage, at, ceiling)
  marked_end = after_marked_page(passage, at, title_end)
  page_end = try (marked_end else after_bare_page(passage, at, title_end))
  is_last = passage.text(page_end - 1).ends_with(".")
  end = if is_last { page_end } else { end_of_locator(passage, page_end, ceiling) }
  from = start_of_record_title(passage, floor, at)
  is_in_prose = is_prose(passage.text(from - 1)) and not passage.text(from - 1).ends_with(".")
    or is_prose(passage.text(end)) and not passage.text(end - 1).ends_with(".")

  // With a date, it's read as a publication.
  if end > ceiling or is_in_prose or after_date(passage, end) is not none { return none }
  is_prose_like = marked_end is none or spells_out_page(passage, title_end, end)
  if is_prose_like and not stands_apart(passage, floor, from, title_end, end, ceiling) {
    return none
  }

  other_source(passage, from, title_end, end)
}

// The party may come first, as in "Def.'s Opp'n".
fn start_of_record_title(passage: Passage, floor: Int, anchor: Int) -> Int {
  start = start_of_source(passage, floor, anchor, false)
  apostrophe = if passage.text(start - 1) == "s" { start - 2 } else { start - 1 }
  if apostrophe > floor and is_possessive(passage, apostrophe) {
    start_of_source(passage, floor, apostrophe - 1, false)
  } else {
    start
  }
}

// After an abbreviation's period, an apostrophe is a token of its own, and so is its "s".
fn is_possessive(passage: Passage, at: Int) -> Bool {
  owner = passage.text(at - 1)
  passage.text(at) == "'" and is_capitalized(owner) and is_title_abbreviation(owner)
}

fn is_title_abbreviation(word: Str) -> Bool {
  is_code_abbreviation(word) or is_filing_abbreviation(word)
}

// Whether `from..to` is a clause or a member of a list, and so isn't the subject of a sentence, as
// in "The Order, at page 5, says so".
fn stands_apart(
  passage: Passage,
  floor: Int,
  from: Int,
  title_end: Int,
  to: Int,
  ceiling: Int,
) -> Bool {
  if is_function_word(passage.text(from)) { return false }
  var link = from, next = to
  while link > floor and is_link(passage.text(link - 1)) { link -= 1 }
  while is_link(passage.text(next)) { next += 1 }
  is_listed = link < from and floor > 0 and (link == floor or passage.text(link - 1) is ")" | ";")
  if is_listed or has_signal(passage, link, from) { return next > to or ends_clause(passage, to) }
  opens = link == from and may_start_clause(passage, from)

  // After one word, the number may be a name, as in "Motion 12 and Motion 13 failed".
  if title_end == from + 1 and has_digit(passage.text(title_end)) {
    is_before_case = passage.text(to) == ","
      and ceiling < passage.tokens.size
      and widest_start(passage, to, ceiling) == to + 1
    return opens and (ends_clause(passage, to) or is_before_case)
  }

  // "She agreed, Reply Brief 12, but lost."
  if passage.word_before(from) == "," {
    return ends_clause(passage, to) or is_conjunction(passage.text(next - 1))
  }

  opens and (ends_clause(passage, to) or next > to and not is_lower_case(passage.text(next)))
}

fn is_prose(word: Str) -> Bool {
  is_lower_case(word) and not is_signal(word) and not is_conjunction(word)
}

// Returns none unless one of the record's words is here.
fn end_of_record_title(passage: Passage, at: Int, ceiling: Int) -> Int? {
  word = passage.text(at)
  if is_joined_to_page(word) { return at + 1 }
  if not is_capitalized(word) or not is_record_word(word) { return none }
  var end = at + 1
  while end < min(ceiling, at + longest_record_title) and continues_record_title(passage, end) {
    end += 1
  }

  end
}

// Returns the position after the page of the title at `at..end`, if its words or what follows it
// show it to be a citation. An exhibit needs no page.
fn after_marked_page(passage: Passage, at: Int, end: Int) -> Int? {
  word = passage.text(at)
  if is_joined_to_page(word) { return end }
  if (word == "Record" or is_record_initials(word)) and starts_with_digit(passage.text(at + 1)) {
    return at + 2
  }

  if after_page(passage, end) is some(page_end) { return page_end }

  // Its case may follow, as in "Brief for Petitioner 12, A v. B".
  is_before_name = passage.text(end + 1) == "," and not is_lower_case(passage.text(end + 2))
  if is_before_name
      and end > at + 1
      and is_filing_word(word)
      and page_number(passage.text(end)) is not none {
    return end + 1
  }

  before_last = passage.text(end - 2)
  if end > at + 1 and (is_document_label(before_last) or is_volume_label(before_last)) {
    end
  } else {
    none
  }
}

// The Supreme Court leaves out the "at", as in "Brief for Petitioner 12".
fn after_bare_page(passage: Passage, at: Int, end: Int) -> Int? {
  page = passage.text(end)
  last = passage.text(end - 1)
  if not starts_with_digit(page) and not (is_roman_page(page) and not is_versus(page)) {
    return none
  }

  if may_be_initials(passage.text(at)) or passage.starts_sentence(end) { return none }

  // The plain "Reply Br. 12" and the laws such as "Exec. Order 9066" have their own readers.
  if is_before_locator(passage, end - 1) or end == at + 1 and is_code_word(last) { return none }

  // A heading may come before a paragraph's number.
  gap = passage.tokens[end].gap
  is_heading = gap == :blank_line or gap.starts_line() and ends_heading(passage, end - 1)
  is_worded = is_title_word(last) and last != "al." or takes_number(last)
  if is_heading or is_worded { none } else { end + 1 }
}

fn continues_record_title(passage: Passage, at: Int) -> Bool {
  word = passage.text(at)
  before = passage.text(at - 1)
  is_volume = is_volume_label(before) or before == "No."
  if passage.starts_sentence(at) { return false }
  if is_volume or is_document_label(before) {
    return starts_with_digit(word) or is_capitalized(word)
  }

  // An exhibit's letter ends its title in "Ex. A and Ex. B", and in "Ex. A. It is so."
  if is_document_label(passage.text(at - 2)) and (word == "and" or before.ends_with(".")) {
    return false
  }

  if word == "," { return is_suffix(passage.text(at + 1)) }
  if is_possessive(passage, if word == "s" { at - 1 } else { at }) { return true }
  if before.ends_with(".") and not is_title_abbreviation(before) and before != "al." {
    return false
  }

  is_capitalized(word) or word == "vol." or is_title_word(word) and word != "at"
}

// Reads "at 4a", ", p. A-4", "at page iv" or "at ___".
fn after_page(passage: Passage, from: Int) -> Int? {
  label = passage.skip_comma(from)
  if not introduces_page(passage.text(label)) { return none }
  at = if is_page_label(passage.text(label + 1)) { label + 2 } else { label + 1 }
  page = passage.text(at)
  if has_digit(page) or is_roman_page(page) { at + 1 } else { after_blank(passage, at) }
}

fn is_roman_page(word: Str) -> Bool {
  page = word.trim_suffix(".")
  not page.is_empty() and page.bytes.all(c => "ivx".has(c))
}
