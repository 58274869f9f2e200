// What the readers that notice a source share: where it begins, and the `Found` that stands for it.
//
// Sources that aren't cases are noticed so that an Id. after one isn't tied to an earlier case. The
// readers here only find a source's tokens, and identifying/ then says which source it is.

import ../mentions { Found, OtherSource, SourceKind }
import ../parts/names { party_words }
import ../text/boundaries { has_closing_period }
import ../text/passages { Passage }
import ../text/vocabulary {
  connectors, is_citation_abbreviation, is_opener, is_signal, names_record,
}
import ../text/words { is_capitalized, starts_with_digit, without_final_period }

// The source takes up `from..to`, and `from..label_end` says which source it is.
pub fn other_source(passage: Passage, from: Int, label_end: Int, to: Int) -> Found {
  label: Text = without_final_period(passage.quote(from, label_end))
  Found { from, to, cited: :other(record_or_publication(passage, from, label_end, label)) }
}

// The same, but its label loses a period after a letter too, so that "§ 2000e." is the same source
// as "§ 2000e". "et seq." keeps its period.
pub fn bare_source(passage: Passage, from: Int, label_end: Int, to: Int) -> Found {
  written = passage.quote(from, label_end)
  is_abbreviated = is_citation_abbreviation(passage.text(label_end - 1))
  label: Text = if is_abbreviated { written } else { written.trim_suffix(".") }
  Found { from, to, cited: :other(record_or_publication(passage, from, label_end, label)) }
}

fn record_or_publication(
  passage: Passage,
  from: Int,
  label_end: Int,
  take label: Text,
) -> OtherSource {
  author_end = end_of_author(passage, from, label_end)
  kind: SourceKind = if names_record(passage.quote(from, author_end)) {
    :record
  } else {
    :publication
  }

  OtherSource { label, author: party_words(passage, from, author_end), kind }
}

pub fn end_of_author(passage: Passage, from: Int, to: Int) -> Int {
  passage.first_comma(from, to) else to
}

// A dated source may be a publication, whose author and title are part of it.
pub fn start_of_source(passage: Passage, floor: Int, anchor: Int, is_dated: Bool) -> Int {
  var start = anchor, at = anchor
  while at > floor and not passage.starts_sentence(at) {
    at -= 1
    word = passage.text(at)
    if word == ")" and at - 2 >= floor and passage.text(at - 2) == "(" {
      at -= 2  // "Restatement (Second) of Torts"
    } else if word == ":" and passage.text(at - 3) == ")" and passage.text(at - 2) == "of" {
      continue  // "Restatement (Third) of Torts: Prods. Liab."
    } else if is_signal(word) or not is_dated and has_closing_period(passage, at) {
      break
    } else if is_capitalized(word) and not is_opener(word)
        or starts_with_digit(word)
        or word == "§" and is_dated {
      start = at
    } else if not connectors.has(word)
        and not (is_dated
          and (passage.fits_title(at) or word is "section" | "sections" | "through")) {
      break
    }
  }

  start
}

pub fn is_web_address(passage: Passage, at: Int) -> Bool {
  word = passage.text(at)
  word is "http" | "https" and passage.text(at + 1) == ":" or word.starts_with("www.")
}
