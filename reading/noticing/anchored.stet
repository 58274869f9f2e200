// Notices a source by its anchor, which is a token that shows it to be a citation even in prose:
// the "U.S.C." of "42 U.S.C. § 1983", the "R." of "R. at 4", a web address, or a page before a
// date.

import ../mentions { Found }
import ../parts/codes { start_of_restatement }
import ../parts/locators { end_of_numbers, is_before_locator }
import ../text/dates { after_date }
import ../text/limits { longest_code }
import ../text/passages { Passage }
import ../text/vocabulary { is_number_sign }
import ../text/words { is_capitalized, number, page_number }
import ./noticed { is_web_address, other_source, start_of_source }
import ./record { read_record }
import ./unindexed_cases { read_unindexed_case }

// It only looks at the tokens `floor..ceiling`, which no other citation has taken.
pub fn read_anchored(passage: Passage, floor: Int, at: Int, ceiling: Int) -> Found? {
  if is_web_address(passage, at) { return read_web_address(passage, at, ceiling) }
  if is_number_sign(passage.text(at))
      and read_unindexed_case(passage, floor, at, ceiling) is some(found) {
    return found
  }

  if read_record(passage, floor, at, ceiling) is some(found) { return found }
  if not is_before_locator(passage, at) and not is_dated_page(passage, at) { return none }
  read_located(passage, floor, at, ceiling)
}

fn read_web_address(passage: Passage, from: Int, ceiling: Int) -> Found {
  var end = from + 1
  while end < ceiling and passage.touches(end) and passage.text(end) is not ";" | "," | ")" {
    end += 1
  }

  other_source(passage, from, end, end)
}

// Reads forward from the anchor through its locator and date, and back from it through its name.
fn read_located(passage: Passage, floor: Int, at: Int, ceiling: Int) -> Found {
  locator_end = end_of_numbers(passage, at + 1, ceiling)
  date_end = after_date(passage, locator_end)
  is_dated = date_end is some(end) and end <= ceiling
  var from =
    min(start_of_source(passage, floor, at, is_dated), journal_volume(passage, floor, at) else at)
  if passage.text(at + 1) == "§" {
    from = start_of_restatement(passage, floor, from, at + 1) else from
  }

  // Two pages of the record are one source, while two sections of a code aren't.
  is_paged = passage.text(at + 1) is "at" | "¶"
    or from == at and page_number(passage.text(at + 1)) is not none
  to = if is_dated { date_end else locator_end } else { locator_end }
  other_source(passage, from, if is_paged { at + 1 } else { locator_end }, to)
}

// Finds the volume of a journal whose name ends here, whatever abbreviations that name has.
fn journal_volume(passage: Passage, floor: Int, last: Int) -> Int? {
  ending = passage.text(last)
  if ending is not "L." | "L.J." | "Reg." and not ending.ends_with("Rev.") { return none }
  for at in reverse max(floor, last - longest_code)..last {
    word = passage.text(at)
    if passage.starts_sentence(at + 1) { break }
    if number(word) is not none { return at }
    if not is_capitalized(word) and word is not "&" | "on" { break }
  }

  none
}

// The end of a book or an article, as in "Law of Torts 12 (5th ed. 1984)".
fn is_dated_page(passage: Passage, at: Int) -> Bool {
  page_number(passage.text(at)) is not none and after_date(passage, at + 1) is not none
}
