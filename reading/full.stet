// Reads a full citation of a case, outward from its first volume number.

import ../case_keys { CaseKey }
import ../findings { Report }
import ./dates { after_date }
import ./dockets { docket_numbers }
import ./mentions { Found, FullCitation, ShortCitation, Volume }
import ./names { FoundName, Name, declared_name, full_name, whole_name }
import ./passages { Passage }
import ./pins { skip_labeled_pins }
import ./reporters { Reference, Table, has_paragraph }
import ./shorthand { with_volume }
import ./vocabulary {
  history_verbs, is_code_word, is_history_word, is_record_initials, is_source_word,
}
import ./words { has_digit, is_lower_case }

// How many tokens are searched for the start of a docket number.
const longest_docket = 12

// `first` is the reference at the position `at`. The name can't begin before `floor`.
pub fn read_full(table: Table, passage: Passage, floor: Int, at: Int, first: Reference) -> Found? {
  (reports, end) = read_parallels(table, passage, first)

  // A blank pinpoint leaves a comma before the date.
  date_start = passage.skip_comma(end)
  date_end = after_date(passage, date_start)
  to = if date_end is some(after) { skip_labeled_pins(passage, after) } else { end }
  heading = read_heading(passage, floor, at, not is_before_prose(passage, to))
  if report_of(first) is none and not looks_like_case(passage, at, heading, first, reports) {
    return none
  }

  if reports.is_empty() {
    // "Dobbs, 597 U.S. ___" is shorthand whose page isn't known yet.
    if heading.names is [name] and not name.is_caption() {
      short =
        with_volume(table, passage, FoundName { name, start: heading.start }, heading.start, first)
      return Found { ..short, to: max(to, short.to) }
    }

    return Found {
      from: heading.start,
      to,
      cited: :defective_full(
        if first.is_listed { :missing_page } else { :unknown_reporter(first.reporter) }
      ),
    }
  }

  court_and_year = if date_end is some(after) {
    some(passage.quote(date_start + 1, after - 1))
  } else {
    heading.year
  }

  // "Terry, 392 U.S. 21" has left out its "at", and isn't a new case that begins on page 21.
  if heading.names is [name] and not name.is_caption() and court_and_year is none {
    volume = Volume { number: reports[0].volume, reporter: reports[0].reporter }
    return Found {
      from: heading.start,
      to,
      cited: :short(ShortCitation(name, volume, :page(reports[0].first_page))),
    }
  }

  citation = FullCitation {
    keys: reports.map(report => CaseKey.report(report)),
    title: heading.names.first(),
    names: heading.names + declared_names(passage, to),
    court_and_year,
    docket_numbers: docket_numbers(table, passage, heading.start, at),
  }

  Found { from: heading.start, to, cited: :full(citation) }
}

pub fn is_before_prose(passage: Passage, from: Int) -> Bool {
  if passage.text(from - 1).ends_with(".") { return false }
  end = passage.after_parentheticals(from)
  next = passage.text(passage.skip_comma(end))
  next is not "" | "." | ";" | ")" and not history_verbs.has(next)
}

// Returns the short names that the notes after a citation give its case.
pub fn declared_names(passage: Passage, from: Int) -> List<Name> {
  var names = List<Name>(), at = from
  end = passage.after_parentheticals(from)
  while at < end and passage.after_note(at) is some(next) {
    // After the date, a plain "(Title VII)" explains the case and doesn't name it.
    is_marked = passage.text(at + 1) is "hereinafter" | "“" | "\""
    if is_marked and declared_name(passage, at, next) is some(name) { names.push(name) }
    at = next
  }

  names
}

// Judges a citation whose first reference is no usable report. `reports` are its parallel ones.
fn looks_like_case(
  passage: Passage,
  at: Int,
  heading: Heading,
  first: Reference,
  reports: [Report],
) -> Bool {
  if is_other_series(first.reporter) { return false }
  has_name = not heading.names.is_empty()
  is_dated = after_date(passage, first.end) is not none
  if has_name and heading.names[0].is_caption() { return true }
  if first.is_listed or first.volume is none {
    return has_name or is_dated or not reports.is_empty()
  }

  // An article would begin with its author, and has no numbered paragraphs.
  passage.starts_sentence(at) and is_dated or has_name and has_paragraph(passage, at, first.end)
}

// Whether something that looks like a reporter is a journal, a code or a volume of the record.
// "Ohio Law Abs." and "Trade Reg. Rep." are reporters.
pub fn is_other_series(spelling: Str) -> Bool {
  spelling.contains("Rev.")
    or spelling.contains("L.J.")
    or (spelling.starts_with("Fed. R. ") or spelling.starts_with("Fed. Rule"))
      and ["Evid.", "P.", "Proc."].any(ending => spelling.ends_with(ending))
    or is_source_word(spelling)
    or is_record_initials(spelling)
    or not spelling.contains("Rep.")
      and spelling.words().any(word => word == "Cong." or word != "Law" and is_code_word(word))
}

pub fn may_be_report(reference: Reference) -> Bool {
  reference.is_listed or not is_other_series(reference.reporter)
}

fn report_of(reference: Reference) -> Report? {
  :first(first_page) = reference.page else return none
  if not reference.is_listed { return none }
  Report { volume: try reference.volume, reporter: reference.reporter, first_page }
}

// Reads "347 U.S. 483, 74 S. Ct. 686". Returns the reports that are usable, and where they end.
fn read_parallels(table: Table, passage: Passage, first: Reference) -> (List<Report>, Int) {
  var reports = List<Report>(), reporters = Set<Text>(), reference = first
  var is_in_brackets = false
  loop {
    if report_of(reference) is some(report) { reports.push(report) }
    reporters.add(reference.reporter)

    // A blank pinpoint leaves two commas together.
    var at = reference.end
    while passage.text(at) == "," { at += 1 }

    // California puts the later reports in brackets.
    opens_brackets = passage.text(at) == "["
    if opens_brackets { at += 1 }

    // No case is printed twice in one reporter, so a repeated reporter begins another citation.
    if at > reference.end
        and table.read_reference(passage, at) is some(next)
        and next.page is not :within(_)
        and may_be_report(next)
        and not reporters.has(next.reporter) {
      reference = next
      if opens_brackets { is_in_brackets = true }
    } else {
      is_closed = is_in_brackets and passage.text(reference.end) == "]"
      return (reports, if is_closed { reference.end + 1 } else { reference.end })
    }
  }
}

// What comes before the volume number or the docket number.
pub data Heading { start: Int, names: List<Name> = [], year: Text? = none }

fn read_heading(passage: Passage, floor: Int, volume: Int, is_alone: Bool) -> Heading {
  has_comma = volume > floor and passage.text(volume - 1) == ","
  if not has_comma {
    return heading_before(passage, floor, volume, false, is_alone)
  }

  heading_before(passage, floor, before_docket_number(passage, floor, volume - 1), true, is_alone)
}

// Reads the name that ends at `link`, where a comma or a word may link it to what follows.
pub fn heading_before(
  passage: Passage,
  floor: Int,
  link: Int,
  is_linked: Bool,
  is_alone: Bool,
) -> Heading {
  unnamed = Heading { start: if is_linked { link + 1 } else { link } }

  // "Brown v. Board (Brown II), 349 U.S. 294" gives a second name, and California puts the year
  // here.
  var end = link, year: Text? = none, nickname: Name? = none
  if start_of_note(passage, floor, end) is some(open) {
    if after_date(passage, open) is none {
      nickname = declared_name(passage, open, end)
    } else {
      year = passage.quote(open + 1, end - 1)
    }

    end = open
  }

  found = (if is_alone { whole_name(passage, floor, end) } else { full_name(passage, floor, end) })
    else return unnamed
  if not found.name.is_caption() and not is_linked { return unnamed }
  if history_verbs.has(found.name.text.lower_ascii()) { return unnamed }  // "Aff'd, 2 U.S. 2"
  var names: List<Name> = [found.name]
  if nickname is some(second) { names.push(second) }
  Heading { start: found.start, names, year }
}

// Returns the position of the comma before a ", No. 1:20-cv-123 (JSR)" that ends at `end`, or else
// `end`.
pub fn before_docket_number(passage: Passage, floor: Int, end: Int) -> Int {
  var has_number = false
  for at in reverse max(floor, end - longest_docket)..end {
    word = passage.text(at)
    if is_docket_sign(passage, at) { return link_before_docket(passage, floor, at) else end }
    if has_digit(word) {
      has_number = true
    } else if is_lower_case(word) or word == ";" or word == "," and not has_number {
      break
    }
  }

  end
}

// Looks back from a "No.", past any words such as "Civil Action", for a comma or the last word of a
// phrase such as "adopted by".
pub fn link_before_docket(passage: Passage, floor: Int, from: Int) -> Int? {
  var at = from - 1
  while at >= floor and is_docket_label(passage.text(at)) { at -= 1 }
  word = passage.text(at)
  if at >= floor and (word == "," or is_lower_case(word) and is_history_word(word)) {
    at
  } else {
    none
  }
}

pub fn is_docket_sign(passage: Passage, at: Int) -> Bool {
  word = passage.text(at)
  word is "No." | "Nos." or word is "No" | "Nos" and has_digit(passage.text(at + 1))
}

fn is_docket_label(word: Str) -> Bool {
  word is "Case" | "Docket" | "Civ." | "Civil" | "Crim." | "Criminal" | "A." | "Action" | "C.A."
    or word is "Adv." | "Bankr." | "Cause" | "Index" | "MDL" | "Misc."
}

// Finds the start of a parenthetical or a note of a few words that ends at `end`.
fn start_of_note(passage: Passage, floor: Int, end: Int) -> Int? {
  for at in reverse max(floor, end - 8)..end {
    if passage.text(at) != "," and passage.after_note(at) == end { return at }
  }

  none
}
