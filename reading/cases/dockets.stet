// Reads a case that's cited with a docket number and no report, outward from its "No.".

import ../../case_keys { CaseKey }
import ../../findings { Docket }
import ../mentions { Found, FullCitation, ShortCitation }
import ../parts/docket_numbers {
  after_slip_opinion, is_docket_sign, link_before_docket, may_be_in_number, read_docket_numbers,
}
import ../parts/leads { Lead, declared_names, is_before_prose, lead_before }
import ../parts/names { Name, short_name }
import ../parts/pins { read_loose_pins, skip_labeled_pins }
import ../parts/reporters { Table, may_be_report }
import ../text/boundaries { ends_clause, may_start_clause, surely_starts_clause }
import ../text/dates { after_date }
import ../text/history { is_history }
import ../text/passages { Passage }
import ../text/vocabulary {
  is_code_word, is_court_word, is_history_word, is_source_word, names_record,
}

// With no date it's shorthand. If it has a report after all, it's left to full.stet, and if it
// has a blank for its number, to noticing/unindexed_cases.stet.
pub fn read_docketed(table: Table, passage: Passage, floor: Int, at: Int) -> Found? {
  if not is_docket_sign(passage, at) { return none }
  link = link_before_docket(passage, floor, at)
  start = if link is some(before) { before + 1 } else { at }
  (numbers, number_end) = try read_docket_numbers(table, passage, at)
  pin_end = after_pinpoint(passage, number_end)
  date_start = passage.skip_comma(pin_end)
  date_end = after_date(passage, date_start)
  to = if date_end is some(after) { after_late_pinpoint(passage, after) } else { pin_end }
  if is_before_report(table, passage, to) { return none }
  if to == number_end and is_party_number(passage, at, to) { return none }

  is_opinion = after_slip_opinion(passage, number_end) is not none
  lead = if link is some(before) {
    read_name(passage, floor, before, to, date_end is none and is_opinion)
  } else {
    Lead { start }
  }

  number = passage.quote(start, number_end)
  end = date_end else {
    if not is_shorthand(passage, lead, numbers[0], is_opinion, to) { return none }
    name: read Name? = lead.names.first()
    prefix = if name is some(written) { "{written.text}, " } else { "" }
    text = "{prefix}{number.trim_suffix(".")}"
    short = ShortCitation { text, name, volume: none, pin: :unchecked, docket_number: numbers[0] }
    return Found { from: lead.start, to, cited: :short(short) }
  }

  date = passage.quote(date_start + 1, end - 1)
  if not is_case(passage, floor, lead, numbers[0], date) { return none }
  citation = FullCitation {
    keys: [CaseKey.docket(Docket { number, court_and_date: date })],
    title: lead.names.first(),
    names: lead.names + declared_names(passage, to),
    court_and_year: date,
    docket_numbers: numbers,
  }

  Found { from: lead.start, to, cited: :full(citation) }
}

// Reports and orders have numbers and dates too, so without a name such as "A v. B", it takes more
// to be a case.
fn is_case(passage: Passage, floor: Int, lead: Lead, number: Str, date: Str) -> Bool {
  has_court = date.words().any(word => is_court_word(word))
  name = lead.names.first() else {
    if follows_history(passage, floor, lead.start) { return is_docket_like(number) or has_court }
    return is_docket_like(number) and has_court and surely_starts_clause(passage, lead.start)
  }

  name.is_caption()
    or is_docket_like(number) and has_court and is_short_name(passage, lead.start, name)
}

// The same for a citation with no date, which ends at `to` and may say "slip op.". Prose has "Lot,
// No. 5-A" too, so that has to be all of its clause.
fn is_shorthand(passage: Passage, lead: Lead, number: Str, is_opinion: Bool, to: Int) -> Bool {
  name = lead.names.first() else return is_opinion and surely_starts_clause(passage, lead.start)
  name.is_caption()
    or is_opinion
    or is_docket_like(number)
      and is_short_name(passage, lead.start, name)
      and may_start_clause(passage, lead.start)
      and ends_clause(passage, to)
}

fn is_docket_like(number: Str) -> Bool { not number.bytes.all(c => c.is_digit()) }

fn follows_history(passage: Passage, floor: Int, at: Int) -> Bool {
  var start = at
  while start > floor and is_history_word(passage.text(start - 1)) { start -= 1 }
  is_history(passage.tokens[start..at])
}

// A title would follow its author's comma, and a filing or a code has a word of its own.
fn is_short_name(passage: Passage, start: Int, name: Name) -> Bool {
  (passage.text(start - 1) != "," or may_start_clause(passage, start))
    and not names_record(name.text)
    and not name.text.words().any(word => is_source_word(word) or is_code_word(word))
}

// Reads the name before `link`, in a citation that ends at `to`.
fn read_name(passage: Passage, floor: Int, link: Int, to: Int, is_short: Bool) -> Lead {
  if is_short and short_name(passage, floor, link) is some(found) {
    return Lead { start: found.start, names: [found.name] }
  }

  // A filing's title is no part of the name, as in "Indictment, United States v. Doe".
  lead = lead_before(passage, floor, link, true, not is_before_prose(passage, to))
  if lead.names.first() is some(name) and names_record(name.text.cut(',').0) {
    lead_before(passage, floor, link, true, false)
  } else {
    lead
  }
}

// Reads ", slip op. at 4", ", slip op." or ", at *4", if there's one.
fn after_pinpoint(passage: Passage, from: Int) -> Int {
  if passage.text(from - 1).ends_with(".") and passage.text(from) != "," { return from }
  end = after_slip_opinion(passage, from) else from
  read_loose_pins(passage, end)?.end else end
}

// After the date, a pinpoint needs its "at" or its "slip op.".
fn after_late_pinpoint(passage: Passage, from: Int) -> Int {
  if after_slip_opinion(passage, from) is none {
    skip_labeled_pins(passage, from)
  } else {
    after_pinpoint(passage, from)
  }
}

// A party may have a number, as in "Keyes v. School District, No. 1, Denver".
fn is_party_number(passage: Passage, sign: Int, end: Int) -> Bool {
  not is_docket_like(passage.text(sign + 1))
    and (passage.text(end) == "of"
      or passage.text(end) == "," and may_be_in_number(passage.text(end + 1)))
}

// The report may have a blank, or be in a reporter that the table lacks.
fn is_before_report(table: Table, passage: Passage, from: Int) -> Bool {
  end = passage.after_parentheticals(from)
  var at = passage.skip_comma(end)
  if passage.text(at) == "available" and passage.text(at + 1) == "at" { at += 2 }
  (at > end or not passage.text(end - 1).ends_with("."))
    and table.read_reference(passage, at) is some(reference)
    and may_be_report(reference)
}
