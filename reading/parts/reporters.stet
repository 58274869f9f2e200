// Holds the caller's table of reporters, and reads references to their volumes.

import ../text/boundaries { ends_clause, may_start_phrase }
import ../text/dates { after_date }
import ../text/passages { Passage }
import ../text/tokens { tokenize }
import ../text/vocabulary {
  is_capital_id, is_code_word, is_month, is_number_sign, is_page_label, is_record_initials,
  is_source_word, names_record,
}
import ../text/words { is_capitalized, is_year, number, page_number, starts_with_digit }
import ./names { short_name }
import ./pins { Pin, after_blank, read_pages, read_pins, skip_labeled_pins, skip_pins }

// A series of volumes in which cases appear.
pub data Reporter {
  // How the index writes it, such as "S. Ct.". A brief's spaces and periods needn't match.
  abbreviation: Text,
  // Other abbreviations for the same series, such as "Sup. Ct.".
  variants: List<Text> = [],
}

// Why a table of reporters was refused. Each case holds the abbreviation.
pub type TableError =
  // It could never be found in a citation, as when it's blank or holds a comma.
  | unreadable(Text)
  // It would stand for two different reporters.
  | conflicting(Text)

TableError is Shown {
  fn text(self) -> Text {
    match self {
      :unreadable(spelling) => "\"{spelling}\" can't be read as a reporter's abbreviation"
      :conflicting(spelling) => "\"{spelling}\" stands for two different reporters"
    }
  }
}

// Each spelling, without its spaces and periods, has its reporter's abbreviation.
pub type Table { abbreviations: Map<Text, Text> }

pub fn Table.new(reporters: [Reporter]) -> Table fails TableError {
  var abbreviations = Map<Text, Text>()
  for reporter in reporters {
    _ = abbreviations.get_or_insert(spelling_key(reporter.abbreviation), reporter.abbreviation)
  }

  for reporter in reporters {
    abbreviation = abbreviations.get(spelling_key(reporter.abbreviation))
      else panic("every abbreviation was added")
    for variant in reporter.variants {
      if abbreviations.get_or_insert(spelling_key(variant), abbreviation) != abbreviation {
        fail :conflicting(variant)
      }
    }
  }

  Table { abbreviations }
}

// What follows the reporter: "483" in a full citation, "at 495" in a short one, or "___".
pub type Page = first(Int) | within(Pin) | blank

// A volume, a reporter and a page, with any pinpoints. The volume may be blank, and the reporter
// may not be in the table.
pub data Reference { volume: Int?, reporter: Text, is_listed: Bool, page: Page, end: Int }

pub fn Table.read_reference(self, passage: Passage, from: Int) -> Reference? {
  volume = number(passage.text(from))
  if volume is none and starts_with_digit(passage.text(from)) {
    return @read_hyphenated(passage, from)
  }

  start = if volume is none { try after_blank(passage, from) } else { from + 1 }
  reporter_end = try end_of_reporter(passage, start)
  if volume is none and not has_blank_page(passage, reporter_end) { return none }
  spelling = passage.quote(start, reporter_end)
  listed = @abbreviations.get(reporter_key(spelling))

  // "No. 20 Civ. 123" is a docket number, and "3 March at 10" is a date.
  if listed is none and (not has_capitals(spelling) or is_number_sign(passage.text(from - 1))) {
    return none
  }

  if listed is none and is_month(passage.text(reporter_end - 1)) { return none }
  (page, end) = try read_page(passage, reporter_end, listed is not none)

  // Only its place tells "A v. B, 5 Cal App 4th 12 (1990)" from "on 22 January 1973".
  is_sure = listed is not none
    or spelling.has('.')
    or spelling == spelling.upper_ascii()
    or passage.text(from - 1) == ","
      and page is :first(_)
      and (after_date(passage, end) is not none
        or has_paragraph(passage, from, end)
        or passage.text(end) == "," and number(passage.text(end + 1)) is not none)
    or page is :within(_) and stands_as_short(passage, from, spelling, end)
  if not is_sure { return none }
  Reference { volume, reporter: listed else spelling, is_listed: listed is not none, page, end }
}

// Whether something that looks like a reporter is a journal, a code or a volume of the record.
// "Ohio Law Abs." and "Trade Reg. Rep." are reporters.
pub fn is_other_series(spelling: Str) -> Bool {
  spelling.contains("Rev.")
    or spelling.contains("L.J.")
    or (spelling.starts_with("Fed. R. ") or spelling.starts_with("Fed. Rule"))
      and ["Evid.", "P.", "Proc."].any(ending => spelling.ends_with(ending))
    or is_source_word(spelling)
    or is_record_initials(spelling)
    or not spelling.contains("Rep.")
      and spelling.words().any(word => word == "Cong." or word != "Law" and is_code_word(word))
}

pub fn may_be_report(reference: Reference) -> Bool {
  reference.is_listed or not is_other_series(reference.reporter)
}

// Tells "Marbury, 1 Cranch at 177", whose reference is at `from..to`, from prose, from the record
// and from a book with its date.
fn stands_as_short(passage: Passage, from: Int, spelling: Str, to: Int) -> Bool {
  if passage.text(from - 1) != "," or after_date(passage, to) is not none { return false }
  if names_record(spelling) { return false }
  start = short_name(passage, 0, from - 1)?.start else return false
  may_start_phrase(passage, start) and (ends_clause(passage, to) or passage.text(to) is "," | "and")
}

// Some courts number their own decisions as "2020-Ohio-1234".
fn Table.read_hyphenated(self, passage: Passage, at: Int) -> Reference? {
  [year, spelling, serial] = passage.text(at).split('-').list() else return none
  if not is_year(year) or not is_capitalized(spelling) or is_number_sign(passage.text(at - 1)) {
    return none
  }

  listed = @abbreviations.get(reporter_key(spelling))
  Reference {
    volume: number(year),
    reporter: listed else spelling,
    is_listed: listed is not none,
    page: :first(try page_number(serial)),
    end: skip_pins(passage, skip_labeled_pins(passage, at + 1)),
  }
}

fn has_blank_page(passage: Passage, from: Int) -> Bool {
  after_blank(passage, from) is not none
    or read_pins(passage, from) is some(pins) and pins.first == :unchecked
}

// A pinpoint to a paragraph is the sign of a court's own numbering.
pub fn has_paragraph(passage: Passage, from: Int, to: Int) -> Bool {
  passage.tokens[from..to].any(token => token.text == "¶")
}

fn end_of_reporter(passage: Passage, from: Int) -> Int? {
  var end = from
  while passage.is_word(end)
      and passage.text(end) is not "at" | "At"
      and not (end > from and is_page_label(passage.text(end)))
      and not is_capital_id(passage.text(end))
      and (end == from or after_blank(passage, end) is none)
      and page_number(passage.text(end)) is none {
    end += 1
  }

  if end > from { end } else { none }
}

fn read_page(passage: Passage, from: Int, is_listed: Bool) -> (Page, Int)? {
  // An early volume also has its editor's name, as in "5 U.S. (1 Cranch) 137".
  at = passage.after_parenthetical(from) else from
  if page_number(passage.text(at)) is some(page) {
    return (:first(page), skip_pins(passage, skip_labeled_pins(passage, at + 1)))
  }

  if read_pins(passage, at) is some(pins) and pins.first != :section {
    return (:within(pins.first), pins.end)
  }

  // "389 U.S. p. 350" has left out its "at".
  if is_listed and read_pages(passage, at) is some(pins) and is_page_label(passage.text(at)) {
    return (:within(pins.first), pins.end)
  }

  if passage.text(from) == "at" and not passage.is_word(from + 1) {
    return (:within(:unchecked), from + 1)
  }

  end = after_blank(passage, from)
  if end is none and passage.text(from) is not "," | "(" { return none }
  (:blank, skip_pins(passage, end else from))
}

fn has_capitals(spelling: Str) -> Bool {
  is_capitalized(spelling)
    and spelling.words()
      .all(word => is_capitalized(word) or word == "&" or word.get(0)?.is_digit() == true)
}

fn reporter_key(spelling: Str) -> Text { spelling.replace(".", "").replace(" ", "") }

// Reads a spelling as a brief's would be read, so that the table holds nothing that can't match.
fn spelling_key(spelling: Str) -> Text fails TableError {
  passage = Passage(tokenize(spelling))
  end = end_of_reporter(passage, 0) else fail :unreadable(spelling)
  found = reporter_key(passage.quote(0, end))
  is_whole = (passage.after_parenthetical(end) else end) == passage.tokens.size
  if found.is_empty() or not is_whole { fail :unreadable(spelling) }
  found
}
