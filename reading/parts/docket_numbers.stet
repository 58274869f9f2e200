// Reads docket numbers, such as "No. 1:20-cv-123 (JSR)", and the "slip op." that may follow them.

import ../text/dates { after_date }
import ../text/passages { Passage }
import ../text/vocabulary {
  is_capital_id, is_docket_kind, is_docket_label, is_history_word, is_number_sign, is_signal,
}
import ../text/words { has_digit, is_capitalized, is_lower_case, starts_with_digit }
import ./pins { read_loose_pins }
import ./reporters { Table }

// How many tokens are searched for the start of a docket number.
const longest_docket = 12

// How many tokens a list is searched for another "No.". It keeps a long run of them from being
// searched over and over.
const longest_list = 60

pub fn is_docket_sign(passage: Passage, at: Int) -> Bool {
  word = passage.text(at)
  is_number_sign(word) or word is "No" | "Nos" and has_digit(passage.text(at + 1))
}

// Looks back from a "No.", past any words such as "Civil Action", for a comma or the last word of a
// phrase such as "adopted by".
pub fn link_before_docket(passage: Passage, floor: Int, from: Int) -> Int? {
  var at = from - 1
  while at >= floor and is_docket_label(passage.text(at)) { at -= 1 }
  word = passage.text(at)
  if at >= floor and (word == "," or is_lower_case(word) and is_history_word(word)) {
    at
  } else {
    none
  }
}

// Returns the position of the comma before a ", No. 1:20-cv-123 (JSR)" that ends at `end`, or else
// `end`.
pub fn before_docket_number(passage: Passage, floor: Int, end: Int) -> Int {
  var has_number = false
  for at in reverse max(floor, end - longest_docket)..end {
    word = passage.text(at)
    if is_docket_sign(passage, at) { return link_before_docket(passage, floor, at) else end }
    if has_digit(word) {
      has_number = true
    } else if is_lower_case(word) or word == ";" or word == "," and not has_number {
      break
    }
  }

  end
}

// Returns the plain docket numbers that stand between a name and its report, within `from..to`.
pub fn docket_numbers_in(table: Table, passage: Passage, from: Int, to: Int) -> List<Text> {
  for at in from..to {
    if is_docket_sign(passage, at) and link_before_docket(passage, 0, at) is not none {
      return read_docket_numbers(table, passage, at)?.0 else []
    }
  }

  []
}

// Reads "Nos. 1:20-cv-123 (JSR) & 20-124" from its sign. Returns the plain form of each number,
// without any initials in parentheses, and where they end.
pub fn read_docket_numbers(table: Table, passage: Passage, sign: Int) -> (List<Text>, Int)? {
  var numbers = List<Text>(), start = sign + 1
  loop {
    var end = end_of_number(table, passage, start)
    number = plain_spelling(passage.quote(start, end))
    if not has_digit(number) or number.ends_with("-") { return none }  // "No. 20-___"
    numbers.push(number)
    while after_undated_note(passage, end) is some(next)
        and may_be_in_number(passage.text(end + 1)) {
      end = next
    }

    start = next_number(table, passage, sign, end) else return (numbers, end)
  }
}

// A number may have several words, as "20 Civ. 123", "CV 20-123 ABC" and "141, Orig." do.
fn end_of_number(table: Table, passage: Passage, from: Int) -> Int {
  var end = from, has_number = false
  loop {
    word = passage.text(end)
    next = passage.text(end + 1)
    if word == "," and next == "Orig." { return end + 2 }
    is_inside = has_digit(word)
      or may_be_in_number(word) and not is_docket_sign(passage, end)
      or word is ":" | "-" | "–" and (has_digit(next) or is_capitalized(next))
    if not is_inside or passage.starts_sentence(end) { return end }
    if has_number and table.read_reference(passage, end)?.is_listed == true { return end }
    if has_digit(word) { has_number = true }
    end += 1

    // The period of "20-cv-123-ABC." ends its sentence.
    if has_number and word.ends_with(".") and not is_docket_kind(plain_spelling(word)) {
      return end
    }
  }
}

pub fn may_be_in_number(word: Str) -> Bool {
  is_capitalized(word) and word != "Slip" and not is_capital_id(word) and not is_signal(word)
}

// Reads a note of one word that's no date, such as the judge's "(JSR)".
fn after_undated_note(passage: Passage, at: Int) -> Int? {
  end = try passage.after_one_word_parenthetical(at)
  if after_date(passage, at) is none { end } else { none }
}

// Returns where the next number of a list begins. After "No.", a plain number is a page or prose.
fn next_number(table: Table, passage: Passage, sign: Int, end: Int) -> Int? {
  var at = passage.skip_comma(end)
  if passage.text(at) is "&" | "and" { at += 1 }
  if at == end { return none }
  if is_docket_sign(passage, at) and has_digit(passage.text(at + 1)) and at < sign + longest_list {
    return at + 1
  }

  word = plain_spelling(passage.text(at))
  if not has_digit(word) { return none }
  if passage.text(at + 1) == ":" or is_docket_kind(plain_spelling(passage.text(at + 1))) {
    return at
  }

  if table.read_reference(passage, at) is not none { return none }
  if word.has('-') or passage.text(sign).starts_with("Nos") { at } else { none }
}

// The number of tokens in "slip op."
const opinion_words = 2

// Reads ", slip op." or ", mem. op.", whatever its comma, capitals and periods.
pub fn after_slip_opinion(passage: Passage, from: Int) -> Int? {
  at = passage.skip_comma(from)
  is_opinion = plain_spelling(passage.text(at)) is "slip" | "mem"
    and plain_spelling(passage.text(at + 1)) == "op"
  if is_opinion { at + opinion_words } else { none }
}

// Returns the end of what stands for a number that `read_docket_numbers` couldn't read, which may
// be nothing at all. Only its extent is needed, so any capitals and digits will do.
pub fn end_of_unread_number(passage: Passage, sign: Int, ceiling: Int) -> Int {
  var end = sign + 1
  while end < ceiling and not passage.starts_sentence(end) {
    word = passage.text(end)
    is_inside = word is "," | ":" and starts_with_digit(passage.text(end + 1))
    if not is_inside and not has_digit(word) and not is_capitalized(word) { break }
    end += 1
  }

  end
}

// Returns the position after any "(JSR)" and ", slip op. at 4" that follow such a number. Unlike
// `after_slip_opinion`, it goes by a lower-case "slip" alone, and needs the page.
pub fn after_unread_number_notes(passage: Passage, from: Int) -> Int {
  comma = after_undated_note(passage, from) else from
  slip = comma + 1
  if passage.text(slip) != "slip" { return comma }
  read_loose_pins(passage, slip + opinion_words)?.end else comma
}

// Returns what a docket number, a court or a date is compared by.
pub fn plain_spelling(text: Str) -> Text {
  text.replace(" ", "").replace(".", "").replace(",", "").replace("–", "-").lower_ascii()
}
