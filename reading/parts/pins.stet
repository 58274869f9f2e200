// Reads page numbers, and the pinpoints that say which part of a source is cited.

import ../text/boundaries { ends_pinpoint }
import ../text/passages { Passage }
import ../text/vocabulary { is_capital_id, is_conjunction, is_page_label, is_page_word }
import ../text/words { is_capitalized, is_lower_case, number, page_number }

// A pinpoint that can't be compared with a reporter's pages, such as "at *3", is unchecked.
pub type Pin = page(Int) | section | unchecked

pub data Pins { first: Pin, end: Int }

// Reads "at 495", ", at p. 495", "§ 5" or "¶ 5", and any pinpoints that follow it.
pub fn read_pins(passage: Passage, from: Int) -> Pins? {
  var at = passage.skip_comma(from)
  label = passage.text(at)
  is_labeled = label is "at" | "At"
  if is_labeled { at += 1 }
  mark = passage.text(at)
  if mark is "§" | "¶" {
    while passage.text(at) == mark { at += 1 }
    if not passage.is_word(at) or is_capital_id(passage.text(at)) { return none }
    return Pins {
      first: if mark == "§" { :section } else { :unchecked },
      end: skip_pins(passage, at + 1),
    }
  }

  if not is_labeled { return none }
  pins = try read_pages(passage, at)

  // "At 5" may begin the next sentence.
  if label == "at" or ends_pinpoint(passage, pins.end) { pins } else { none }
}

// Also reads pinpoints that have left out their "at", as in "Id. 495" or "supra, p. 495". Those
// aren't checked, since the number could be a footnote's.
pub fn read_loose_pins(passage: Passage, from: Int) -> Pins? {
  if read_pins(passage, from) is some(pins) { return pins }
  at = passage.skip_comma(from)
  end = (try read_pages(passage, at)).end
  begins_paragraph = passage.tokens.get(at)?.gap == :blank_line
  is_before_sentence = passage.after_parenthetical(end) is some(close)
    and passage.text(close - 2).ends_with(".")
    and passage.text(close) is not "." | ";"
  if begins_paragraph or is_before_sentence or not ends_pinpoint(passage, end) { return none }
  Pins { first: :unchecked, end }
}

// Reads "495" or "p. 495", and any pinpoints that follow it.
pub fn read_pages(passage: Passage, from: Int) -> Pins? {
  at = if is_page_label(passage.text(from)) { from + 1 } else { from }
  if page_number(passage.text(at)) is some(page) {
    is_starred = passage.tokens.get(at)?.follows_star == true
    return Pins {
      first: if is_starred { :unchecked } else { :page(page) },
      end: skip_pins(passage, at + 1),
    }
  }

  end = try (after_blank(passage, at) else after_footnote(passage, at))
  Pins { first: :unchecked, end: skip_pins(passage, end) }
}

// Whether `from..to` says "page", as prose often does.
pub fn spells_out_page(passage: Passage, from: Int, to: Int) -> Bool {
  passage.tokens[from..to].any(token => is_page_word(token.text))
}

// Returns the position after a number that's left blank, as "___", "___–___" or "----". Underscores
// take up no token.
pub fn after_blank(passage: Passage, at: Int) -> Int? {
  if is_dash(passage.text(at).trim_suffix(".")) { return at + 1 }
  if passage.follows_blank(at) { at } else { none }
}

fn is_dash(word: Str) -> Bool {
  not word.is_empty() and word.chars.all(c => c is '-' | '–' | '—')
}

// Reads "n.3", "fn. 3" or "note 3".
pub fn after_footnote(passage: Passage, at: Int) -> Int? {
  (label, mark) = passage.text(at).cut('.')
  if not (if mark is none { label is "note" | "Note" } else { label is "n" | "nn" | "fn" }) {
    return none
  }

  if page_number(mark else "") is not none { return at + 1 }
  if page_number(passage.text(at + 1)) is none { none } else { at + 2 }
}

// Returns the position after a run of further pinpoints, such as ", 497 & n.3".
pub fn skip_pins(passage: Passage, from: Int) -> Int {
  var end = from
  while after_pin(passage, end) is some(next) {
    // The number is prose in "at 5, and 12 students agreed".
    is_counted = (passage.text(next - 2) == "and" or is_dash(passage.text(next - 2)))
      and number(passage.text(next - 1)) is not none
      and is_lower_case(passage.text(next))
      and not is_conjunction(passage.text(next))
      and passage.text(next) != "with"
    if is_counted and after_pin(passage, next) is none { break }
    end = next
  }

  end
}

// Returns the position after a stray "at 495", which students put after a first page or a date.
pub fn skip_labeled_pins(passage: Passage, from: Int) -> Int {
  label = passage.text(passage.skip_comma(from))
  if label == "at" { read_pins(passage, from)?.end else from } else { from }
}

fn after_pin(passage: Passage, from: Int) -> Int? {
  is_separated = passage.text(from) is "," | "&"
  var at = if is_separated { from + 1 } else { from }
  word = passage.text(at)
  if word is "passim" | "passim." { return at + 1 }
  if word == "et" and passage.text(at + 1) == "seq." { return at + 2 }
  is_linked = word == "and" or is_dash(word)
  if is_linked { at += 1 }
  if after_footnote(passage, at) is some(end) { return end }
  if not is_separated and not is_linked { return none }
  if word == "at" { at += 1 }
  while passage.text(at) == "¶" { at += 1 }
  if page_number(passage.text(at)) is none {
    return if is_separated and is_dash(word) and not passage.is_word(at) { at } else { none }
  }

  // In "483, 74 S. Ct. 686", the 74 is another reporter's volume.
  is_volume = number(passage.text(at)) is not none and is_capitalized(passage.text(at + 1))
  if is_volume { none } else { at + 1 }
}
