// Reads a full citation of a case, outward from its first volume number.

import ../../case_keys { CaseKey }
import ../../findings { Report }
import ../mentions { Found, FullCitation, ShortCitation, Volume }
import ../parts/docket_numbers { before_docket_number, docket_numbers_in }
import ../parts/leads { Lead, declared_names, is_before_prose, lead_before }
import ../parts/names { FoundName }
import ../parts/pins { skip_labeled_pins }
import ../parts/reporters { Reference, Table, has_paragraph, is_other_series, may_be_report }
import ../text/dates { after_date }
import ../text/passages { Passage }
import ./shorthand { with_volume }

// `first` is the reference at the position `at`. The name can't begin before `floor`.
pub fn read_full(table: Table, passage: Passage, floor: Int, at: Int, first: Reference) -> Found? {
  (reports, end) = read_parallels(table, passage, first)

  // A blank pinpoint leaves a comma before the date.
  date_start = passage.skip_comma(end)
  date_end = after_date(passage, date_start)
  to = if date_end is some(after) { skip_labeled_pins(passage, after) } else { end }
  lead = read_lead(passage, floor, at, not is_before_prose(passage, to))
  if report_of(first) is none and not looks_like_case(passage, at, lead, first, reports) {
    return none
  }

  if reports.is_empty() {
    // "Dobbs, 597 U.S. ___" is shorthand whose page isn't known yet.
    if lead.names is [name] and not name.is_caption() {
      short = with_volume(table, passage, FoundName { name, start: lead.start }, lead.start, first)
      return Found { ..short, to: max(to, short.to) }
    }

    return Found {
      from: lead.start,
      to,
      cited: :defective_full(
        if first.is_listed { :missing_page } else { :unknown_reporter(first.reporter) }
      ),
    }
  }

  court_and_year = if date_end is some(after) {
    some(passage.quote(date_start + 1, after - 1))
  } else {
    lead.year
  }

  // "Terry, 392 U.S. 21" has left out its "at", and isn't a new case that begins on page 21.
  if lead.names is [name] and not name.is_caption() and court_and_year is none {
    volume = Volume { number: reports[0].volume, reporter: reports[0].reporter }
    return Found {
      from: lead.start,
      to,
      cited: :short(ShortCitation(name, volume, :page(reports[0].first_page))),
    }
  }

  citation = FullCitation {
    keys: reports.map(report => CaseKey.report(report)),
    title: lead.names.first(),
    names: lead.names + declared_names(passage, to),
    court_and_year,
    docket_numbers: docket_numbers_in(table, passage, lead.start, at),
  }

  Found { from: lead.start, to, cited: :full(citation) }
}

// Judges a citation whose first reference is no usable report. `reports` are its parallel ones.
fn looks_like_case(
  passage: Passage,
  at: Int,
  lead: Lead,
  first: Reference,
  reports: [Report],
) -> Bool {
  if is_other_series(first.reporter) { return false }
  has_name = not lead.names.is_empty()
  is_dated = after_date(passage, first.end) is not none
  if has_name and lead.names[0].is_caption() { return true }
  if first.is_listed or first.volume is none {
    return has_name or is_dated or not reports.is_empty()
  }

  // An article would begin with its author, and has no numbered paragraphs.
  passage.starts_sentence(at) and is_dated or has_name and has_paragraph(passage, at, first.end)
}

fn report_of(reference: Reference) -> Report? {
  :first(first_page) = reference.page else return none
  if not reference.is_listed { return none }
  Report { volume: try reference.volume, reporter: reference.reporter, first_page }
}

// Reads "347 U.S. 483, 74 S. Ct. 686". Returns the reports that are usable, and where they end.
fn read_parallels(table: Table, passage: Passage, first: Reference) -> (List<Report>, Int) {
  var reports = List<Report>(), reporters = Set<Text>(), reference = first
  var is_in_brackets = false
  loop {
    if report_of(reference) is some(report) { reports.push(report) }
    reporters.add(reference.reporter)

    // A blank pinpoint leaves two commas together.
    var at = reference.end
    while passage.text(at) == "," { at += 1 }

    // California puts the later reports in brackets.
    opens_brackets = passage.text(at) == "["
    if opens_brackets { at += 1 }

    // No case is printed twice in one reporter, so a repeated reporter begins another citation.
    if at > reference.end
        and table.read_reference(passage, at) is some(next)
        and next.page is not :within(_)
        and may_be_report(next)
        and not reporters.has(next.reporter) {
      reference = next
      if opens_brackets { is_in_brackets = true }
    } else {
      is_closed = is_in_brackets and passage.text(reference.end) == "]"
      return (reports, if is_closed { reference.end + 1 } else { reference.end })
    }
  }
}

fn read_lead(passage: Passage, floor: Int, volume: Int, is_alone: Bool) -> Lead {
  has_comma = volume > floor and passage.text(volume - 1) == ","
  if not has_comma { return lead_before(passage, floor, volume, false, is_alone) }

  lead_before(passage, floor, before_docket_number(passage, floor, volume - 1), true, is_alone)
}
