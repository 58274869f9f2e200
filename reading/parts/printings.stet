// Finds where a work says that it was printed: an article's journal and page, or a book's edition.

import ../../findings { Group, Report }
import ../text/limits { longest_code }
import ../text/passages { Passage }
import ../text/vocabulary { is_page_label, is_title_word, names_record }
import ../text/words { is_capitalized, number, page_number, starts_with_digit }
import ./codes { plain_words }

// How many tokens are searched for a journal's name.
pub const longest_journal = 12

// An article's volume at `from`, its journal up to `journal_end`, and its page up to `to`.
// In a short citation, the page follows "at" and isn't its first.
pub data Printing {
  report: Report,
  group: Group,
  is_short: Bool,
  from: Int,
  journal_end: Int,
  to: Int,
}

// Finds the last "111 Mich. L. Rev. 311" in `from..to`. A journal with no abbreviation has to
// follow an author and a title, since a book may have a volume too.
pub fn find_printing(passage: Passage, from: Int, to: Int) -> Printing? {
  for at in reverse from..to {
    volume = number(passage.text(at)) else continue
    if not is_capitalized(passage.text(at + 1)) { continue }
    var end = at + 1
    while end < min(to, at + longest_journal) and is_in_journal(passage.text(end)) { end += 1 }
    label = passage.skip_comma(end)
    is_short = passage.text(label) == "at"
    pin = if is_page_label(passage.text(label + 1)) { label + 2 } else { label + 1 }
    (page, page_end) =
      read_journal_page(passage, if is_short { pin } else { end }, to) else continue
    journal = passage.quote(at + 1, end)
    is_journal = journal.has('.')
      or passage.text(at - 1) == "," and (at == from or passage.count_commas(from, at) > 1)
    if not is_journal or names_record(journal) and not journal.starts_with("Cong.") { continue }
    reporter = plain_words(journal).join("")
    group: Group = match reporter {
      "stat" => :statutes
      "fedreg" => :rules_and_regulations
      else => :other_authorities
    }

    report = Report { volume, reporter, first_page: page }
    return Printing { report, group, is_short, from: at, journal_end: end, to: page_end }
  }

  none
}

fn is_in_journal(word: Str) -> Bool {
  is_capitalized(word)
    or is_title_word(word) and word != "at"
    or word is "2d" | "3d" | "4th" | "5th" | "6th"
}

// Reads "311" or "12,345", and returns the position after it.
fn read_journal_page(passage: Passage, at: Int, ceiling: Int) -> (Int, Int)? {
  if at >= ceiling { return none }
  if passage.text(at + 1) == ","
      and passage.touches(at + 2)
      and at + 2 < ceiling
      and passage.text(at).size < 3 {
    if page_number("{passage.text(at)}{passage.text(at + 2)}") is some(page) {
      return (page, at + 3)
    }
  }

  (try page_number(passage.text(at)), at + 1)
}

// Returns the 6 of a "(6th ed. 2020)" that ends `from..to`. A code may have a "(2012 ed.)".
pub fn edition(passage: Passage, from: Int, to: Int) -> Text? {
  for at in max(from, to - longest_code) + 1..to {
    ordinal = passage.text(at - 1)
    digits = ordinal.trim_end_chars(ordinal_letters)
    if passage.text(at) == "ed." and starts_with_digit(digits) and digits != ordinal {
      return digits
    }
  }

  none
}

const ordinal_letters = ascii_set("dhnrst")
