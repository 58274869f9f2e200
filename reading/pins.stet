// Reads page numbers, and the pinpoints that say which part of a source is cited.

import ./passages { Passage, is_capitalized, starts_with_digit }
import ./vocabulary { is_id }

// A pinpoint that can't be compared with a reporter's pages, such as "at *3", is unchecked.
pub type Pin = page(Int) | section | unchecked

pub data Pins { first: Pin, end: Int }

pub fn number(word: Str) -> Int? {
  if word.get(0)?.is_digit() == true { word.to_int() } else { none }
}

// Returns the first page of "495", "495." or "495-96". In "495.3", the 3 is a footnote's mark.
pub fn page_number(word: Str) -> Int? {
  if not starts_with_digit(word) { return none }  // Most words end here.
  (pages, footnote) = word.cut('.')
  if footnote is some(mark) and not mark.is_empty() and number(mark) is none { return none }
  (first, last) = pages.cut_text(if word.contains("–") { "–" } else { "-" })
  if last is some(digits) and number(digits) is none { none } else { number(first) }
}

// Reads "at 495", ", at p. 495", "§ 5" or "¶ 5", and any pinpoints that follow it.
pub fn read_pins(passage: Passage, from: Int) -> Pins? {
  var at = if passage.text(from) == "," { from + 1 } else { from }
  is_labeled = passage.text(at) == "at"
  if is_labeled { at += 1 }
  mark = passage.text(at)
  if mark is "§" | "¶" {
    while passage.text(at) == mark { at += 1 }
    if not passage.is_word(at) or is_id(passage.text(at)) { return none }
    return Pins {
      first: if mark == "§" { :section } else { :unchecked },
      end: skip_pins(passage, at + 1),
    }
  }

  if not is_labeled { return none }
  if mark is "p." | "pp." { at += 1 }
  page = try page_number(passage.text(at))
  is_starred = passage.tokens.get(at)?.follows_star == true
  Pins { first: if is_starred { :unchecked } else { :page(page) }, end: skip_pins(passage, at + 1) }
}

// Returns the position after a run of further pinpoints, such as ", 497 & n.3".
pub fn skip_pins(passage: Passage, from: Int) -> Int {
  var end = from
  while after_pin(passage, end) is some(next) { end = next }
  end
}

// Returns the position after a stray "at 495", which students put after a first page or a date.
pub fn skip_labeled_pins(passage: Passage, from: Int) -> Int {
  label = passage.text(if passage.text(from) == "," { from + 1 } else { from })
  if label == "at" { read_pins(passage, from)?.end else from } else { from }
}

fn after_pin(passage: Passage, from: Int) -> Int? {
  is_separated = passage.text(from) is "," | "&"
  var at = if is_separated { from + 1 } else { from }
  if passage.text(at) == "and" and passage.text(at + 1).starts_with("n.") { at += 1 }
  word = passage.text(at)
  if (word.strip_prefix("n.") else word.strip_prefix("nn.")) is some(note) {
    if page_number(note) is not none { return at + 1 }
    return if page_number(passage.text(at + 1)) is none { none } else { at + 2 }
  }

  if not is_separated { return none }
  if word == "at" { at += 1 }
  while passage.text(at) == "¶" { at += 1 }
  _ = try page_number(passage.text(at))

  // In "483, 74 S. Ct. 686", the 74 is another reporter's volume.
  is_volume = number(passage.text(at)) is not none and is_capitalized(passage.text(at + 1))
  if is_volume { none } else { at + 1 }
}
