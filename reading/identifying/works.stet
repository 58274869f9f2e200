// Says which book, article or other work a source cites, once its place in the passage is known.

import unicode
import ../../findings { Group }
import ../mentions { Found, OtherSource, WorkCitation }
import ../noticing/noticed { end_of_author, is_web_address, start_of_source }
import ../parts/codes { is_in_heading, kind_of, plain_words }
import ../parts/names { party_words, short_name }
import ../parts/pins { after_footnote }
import ../parts/printings { Printing, edition, find_printing, longest_journal }
import ../text/boundaries { may_start_clause, start_of_last_sentence }
import ../text/dates { after_date }
import ../text/limits { longest_title }
import ../text/passages { Passage }
import ../text/vocabulary {
  introduces_page, is_joined_to_page, is_page_label, is_preposition, is_record_word, is_title_word,
}
import ../text/words { has_digit, is_acronym, is_capitalized, is_year, number, starts_with_digit }

// Reads the source at `from..to`, whose author may begin as early as `floor`. Returns none for the
// record, and for a number with no words.
pub fn read_work(passage: Passage, floor: Int, from: Int, to: Int, source: OtherSource) -> Found? {
  if is_web_address(passage, from) { return read_web_page(passage, floor, from, to) }
  end = find_date(passage, from, to) else to
  if find_printing(passage, from, end) is some(printing) and edition(passage, end, to) is none {
    if printing.is_short { return none }
    return read_article(passage, floor, from, end, to, printing)
  }

  if source.kind == :record or is_record_page(passage, from) { return none }
  read_book(passage, floor, from, end, to)
}

// Such as "2 R.4", "ROA.104" or "A.R. 12". A bill has the same shape as the last.
fn is_record_page(passage: Passage, from: Int) -> Bool {
  at = if number(passage.text(from)) is none { from } else { from + 1 }
  word = passage.text(at)
  is_joined_to_page(word)
    or starts_with_digit(passage.text(at + 1))
      and (is_record_word(word)
        or is_record_word(word.replace(".", ""))
        or is_acronym(word) and word.size == 4 and word.has('.') and word != "H.R.")
}

fn find_date(passage: Passage, from: Int, to: Int) -> Int? {
  for at in from..to {
    if after_date(passage, at) is not none { return at }
  }

  none
}

// Its date, if it has one, is at `end`.
fn read_article(
  passage: Passage,
  floor: Int,
  from: Int,
  end: Int,
  to: Int,
  printing: Printing,
) -> Found {
  has_title = passage.text(printing.from - 1) is "," | "”" | "\"" | "?" | "!"
  start = if has_title {
    start_of_work(passage, floor, from, printing.from, 2)
  } else {
    printing.from
  }

  first = first_word(passage, start, printing.from)
  date = quote_notes(passage, end, after_notes(passage, end))
  (author, title) = author_and_title(passage, first, printing.from)
  citation = WorkCitation {
    key: "{printing.report}",
    group: printing.group,
    name: "{passage.quote(first, printing.to).trim_suffix(".")}{date}",
    is_dated: not date.is_empty(),
    author,
    title,
    report: printing.report,
  }

  Found { from: start, to, cited: :work(citation) }
}

// Reads any work that isn't in a journal. Its date, if it has one, is at `end`.
fn read_book(passage: Passage, floor: Int, from: Int, end: Int, to: Int) -> Found? {
  title_end = start_of_pinpoint(passage, from, end)
  start = start_of_work(passage, floor, from, title_end, 1)
  first = first_word(passage, start, title_end)
  if first == title_end { return none }
  notes_end = after_notes(passage, end)
  has_notes = notes_end > end
  if not has_notes and is_word_before_section(passage, start, title_end) { return none }

  (author, title) = author_and_title(passage, first, title_end)
  var text = quote_without_volume(passage, first, title_end)
  has_sentence_period = title_end == to and not has_notes and not is_acronym(passage.text(to - 1))
  if has_sentence_period { text = text.trim_suffix(".") }
  words = plain_words(text)
  citation = WorkCitation {
    key: "{unicode.name_key(words.join(""))} {version(passage, end, notes_end)}",
    group: if has_notes or not title.is_empty() {
      :other_authorities
    } else {
      group_of_name(words)
    },
    name: "{text}{quote_notes(passage, end, notes_end)}",
    is_dated: find_date(passage, end, notes_end) is not none,
    author,
    title,
  }

  Found { from: start, to, cited: :work(citation) }
}

// No work is named at `from..to` in a heading's "VALID § 1983", or in "her Monell § 1983 theory".
fn is_word_before_section(passage: Passage, from: Int, to: Int) -> Bool {
  passage.text(to) == "§"
    and (to == from + 1 and not may_start_clause(passage, from) or is_in_heading(passage, to))
}

// A book's volume may follow its author, as in "Joseph Story, 3 Commentaries".
fn quote_without_volume(passage: Passage, from: Int, to: Int) -> Text {
  if passage.first_comma(from, to) is some(comma)
      and number(passage.text(comma + 1)) is not none
      and comma + 2 < to
      and is_capitalized(passage.text(comma + 2)) {
    return "{passage.quote(from, comma + 1)} {passage.quote(comma + 2, to)}"
  }

  passage.quote(from, to)
}

// Returns what tells a work from another of its name, given its notes at `from..to`. A day tells
// two letters or two editorials apart, but a year may only be a reprint's.
fn version(passage: Passage, from: Int, to: Int) -> Text {
  if edition(passage, from, to) is some(ordinal) { return ordinal }
  has_day =
    passage.tokens[from..to].any(token => token.text.size < 3 and number(token.text) is not none)
  if has_day { plain_words(passage.quote(from, to)).join("") } else { "" }
}

// A name with no author or date may be a law's whose number wasn't read.
fn group_of_name(words: [Text]) -> Group {
  is_law = words.any(word => word is "cfr" | "code" | "r" | "rule" | "rules" | "usc")
  if is_law { kind_of(words).group } else { :other_authorities }
}

// It goes by the title and the date before its address, if it has those.
fn read_web_page(passage: Passage, floor: Int, from: Int, to: Int) -> Found? {
  if passage.text(from - 1) == ","
      and find_date(passage, max(floor, from - longest_journal), from) is some(date)
      and date > floor
      and after_date(passage, date) == from - 1 {
    start = start_of_source(passage, floor, date - 1, true)
    if read_book(passage, floor, start, date, to) is some(found) { return found }
  }

  address = copy passage.quote(from, to).trim_end_chars(after_address)
  citation = WorkCitation {
    key: address,
    group: :other_authorities,
    name: address,
    is_dated: false,
    author: [],
    title: [],
  }

  Found { from, to, cited: :work(citation) }
}

const after_address = ascii_set(".]")

// Returns where a work begins whose title ends at `end`. It was noticed from `from` on, which may
// be in the sentence before. With fewer than this many commas, it may have lost its author.
fn start_of_work(passage: Passage, floor: Int, from: Int, end: Int, commas: Int) -> Int {
  start = start_of_last_sentence(passage, from, end)
  if start > from or passage.count_commas(from, end) >= commas { return start }
  var at = from, found = passage.count_commas(from, end)
  while at > max(floor, from - longest_title) and not passage.starts_sentence(at) {
    at -= 1
    word = passage.text(at)
    if not passage.fits_title(at) and not is_preposition(word) { break }
    if word != "," { continue }
    found += 1
    author = short_name(passage, floor, at) else continue
    opens = may_start_clause(passage, first_volume(passage, floor, author.start))
    if opens
        and (found >= commas or from == end)
        and (is_capitalized(passage.text(at + 1)) or at + 1 == end) {
      return start_of_last_sentence(passage, author.start, end)
    }
  }

  from
}

fn first_volume(passage: Passage, floor: Int, author: Int) -> Int {
  if author > floor and number(passage.text(author - 1)) is not none { author - 1 } else { author }
}

// Passes over a book's volume or a footnote's number.
fn first_word(passage: Passage, from: Int, to: Int) -> Int {
  from
    + (passage.tokens[from..to].find_where(
      token => is_capitalized(token.text) or token.text is "“" | "\""
    ) else to - from)
}

fn author_and_title(passage: Passage, from: Int, to: Int) -> (List<Text>, List<Text>) {
  comma = end_of_author(passage, from, to)
  (party_words(passage, from, comma), party_words(passage, comma, to))
}

// Returns where the "§ 2.1(b)", the ", at A1" or the "12, 15 n.3" of `from..to` begins.
fn start_of_pinpoint(passage: Passage, from: Int, to: Int) -> Int {
  var end = to
  for at in from + 1..to {
    word = passage.text(at)
    next = passage.text(if is_page_label(passage.text(at + 1)) { at + 2 } else { at + 1 })
    is_labeled = (introduces_page(word) or word is "ch." | "pt." | "vol.") and has_digit(next)
    if word is "§" | "¶" or is_labeled {
      end = at
      break
    }
  }

  if end == to { end = start_of_pages(passage, from, to) }
  if end > from { passage.trim_comma(end) } else { end }
}

// The number is a part of the title in "No. 78", "Act of 1964", "H.R. 1234" and "June 22, 2018".
fn start_of_pages(passage: Passage, from: Int, to: Int) -> Int {
  if is_year(passage.text(to - 1))
      and passage.text(to - 2) == ","
      and number(passage.text(to - 3)) is some(..=31) {
    return to
  }

  var at = to
  while at > from
      and (starts_with_digit(passage.text(at - 1))
        or passage.text(at - 1) is "," | "&" | "-" | "–"
        or after_footnote(passage, at - 1) is not none) {
    at -= 1
  }

  before = passage.text(at - 1)
  is_titled =
    before is "No." | "Res." or is_title_word(before) or at == from + 1 and before.ends_with(".")
  if at > from and is_titled and starts_with_digit(passage.text(at)) and at < to {
    at + 1
  } else {
    at
  }
}

// Returns the position after a date, and after any "(Alexander Hamilton)" before it.
fn after_notes(passage: Passage, from: Int) -> Int {
  if after_date(passage, from) is some(end) { return end }
  end = passage.after_parenthetical(from) else return from
  is_name =
    end > from + 3 and passage.tokens[from + 1..end - 1].all(token => is_capitalized(token.text))
  if is_name { after_date(passage, end) else end } else { from }
}

fn quote_notes(passage: Passage, from: Int, to: Int) -> Text {
  if from == to { "" } else { " {passage.quote(from, to)}" }
}
