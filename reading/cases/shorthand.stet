// Reads the citations that depend on an earlier one.

import ../mentions { Found, ShortCitation, Volume }
import ../parts/docket_numbers { after_slip_opinion, before_docket_number }
import ../parts/names { FoundName, shorthand_name }
import ../parts/pins { Pin, after_footnote, read_loose_pins, read_pins, skip_pins }
import ../parts/reporters { Reference, Table, is_other_series, may_be_report }
import ../parts/sections { numbers_after_id }
import ../text/boundaries { ends_clause, may_start_clause, may_start_phrase }
import ../text/dates { after_date }
import ../text/passages { Passage }
import ../text/vocabulary {
  is_and, is_command, is_cross_reference, is_determiner, is_id, is_id_joined_to_at, is_mistyped_id,
  is_page_label, is_record_initials, is_signal, is_source_word, is_supra, is_volume_label,
}
import ../text/words { is_capitalized, number, page_number }

pub fn read_id(table: Table, passage: Passage, at: Int) -> Found? {
  // No Id. is missed, and no other word is taken for one. The claims spell the words out, so that
  // they check the vocabulary too.
  claim if passage.text(at) is "Id." | "Ibid." | "ibid." { result is not none }
  claim if result is some(found) {
    found.from == at
      and found.cited is :id(_, _)
      and passage.text(at) is "Id." | "id." | "ID." | "Id" | "id" | "Id.at" | "id.at" | "Ibid."
        | "ibid." | "Ibid"
  }

  word = passage.text(at)
  if is_id_joined_to_at(word) and page_number(passage.text(at + 1)) is some(page) {
    return Found { from: at, to: skip_pins(passage, at + 2), cited: :id(:page(page), none) }
  }

  if not is_id(word) and not is_mistyped_id(word) { return none }
  if read_pins(passage, at + 1) is some(pins) {
    return Found {
      from: at,
      to: max(
        parallel_pins(table, passage, pins.end).last()?.end else pins.end,
        end_of_sections(passage, at + 1),
      ),
      cited: :id(pins.first, none),
    }
  }

  // With no pinpoint, "id." may just end a sentence about a photo id.
  before = passage.text(at - 1)
  is_in_prose = passage.is_word(at - 1)
    and not before.ends_with(".")
    and not is_signal(before)
    and before != "in"
  if is_mistyped_id(word) or word == "id." and is_in_prose { return none }
  end = read_loose_pins(passage, at + 1)?.end else (at + 1)
  to = parallel_pins(table, passage, end).last()?.end else end
  Found { from: at, to: max(to, end_of_sections(passage, at + 1)), cited: :id(:unchecked, none) }
}

// Returns the end of those, and of any ", § 2, cl. 1" after them.
fn end_of_sections(passage: Passage, from: Int) -> Int {
  last = numbers_after_id(passage, from).last() else return from
  var end = last.to
  if last.number.unit == :section { return end }
  if passage.text(end) == "," and passage.text(end + 1) == "§" {
    end = numbers_after_id(passage, end).last()?.to else end
  }

  is_clause = passage.text(end) == "," and passage.text(end + 1) == "cl."
  if is_clause and page_number(passage.text(end + 2)) is not none { end + 3 } else { end }
}

// Reads "Brown, 347 U.S. at 495" or "347 U.S. at 495". `first` is the reference at `at`.
pub fn read_short(table: Table, passage: Passage, floor: Int, at: Int, first: Reference) -> Found? {
  name = if passage.text(at - 1) == "," { name_before(passage, floor, at) } else { none }
  could_be_case =
    not is_other_series(first.reporter) and (name is not none or may_start_clause(passage, at))
  if not first.is_listed and not could_be_case { return none }

  with_volume(table, passage, name, name?.start else at, first)
}

// Reads "Brown, supra", with any note number, volume or pinpoint that follows it.
pub fn read_supra(table: Table, passage: Passage, floor: Int, at: Int) -> Found? {
  word = passage.text(at)
  if not is_supra(word) { return none }
  name = try name_before(passage, floor, at)
  end = after_footnote(passage, at + 1) else (at + 1)
  pins = if word.ends_with(".") { read_pins(passage, end) } else { read_loose_pins(passage, end) }

  // "Supra" is a name in "a Toyota Supra" and "Ohio, Supra Corp."
  if is_capitalized(word) {
    is_set_off = passage.text(at - 1) == "," or is_own_clause(passage, name, at)
    runs_on = pins is none and end == at + 1 and passage.is_word(end) and not word.ends_with(".")
    if not is_set_off or runs_on { return none }
  }

  if passage.text(end) == ","
      and table.read_reference(passage, end + 1) is some(reference)
      and reference.page is not :blank {
    return with_volume(table, passage, name, name.start, reference)
  }

  by_name(name, pins?.first else :unchecked, pins?.end else end)
}

// Reads "Brown, slip op. at 5", whose page isn't a reporter's. With a date, it's not shorthand.
pub fn read_slip_opinion(passage: Passage, floor: Int, at: Int) -> Found? {
  word = passage.text(at)
  if word.trim_suffix(".") is not "slip" | "Slip" | "SLIP" | "mem" { return none }
  end = (try read_loose_pins(passage, try after_slip_opinion(passage, at))).end
  if after_date(passage, end) is not none { return none }
  has_comma = passage.text(at - 1) == ","
  name_end = if has_comma { before_docket_number(passage, floor, at - 1) } else { at }
  found = try shorthand_name(passage, floor, name_end)
  if not has_comma and not is_own_clause(passage, found, at) { return none }

  // "Trial Ct. Slip Op. at 5" is the record.
  is_record = is_capitalized(passage.text(at + 1))
    and not found.name.is_caption()
    and found.name.text.words().any(part => is_source_word(part) or part == "Court")
  if is_record { none } else { by_name(found, :unchecked, end) }
}

// Whether a name opens a citation that goes on at `at`, though no comma shows that.
fn is_own_clause(passage: Passage, name: FoundName, at: Int) -> Bool {
  last = passage.text(at - 1)
  may_start_phrase(passage, name.start)
    and not is_determiner(last)
    and not (last.ends_with(".") and is_capitalized(passage.text(at)))
}

// Reads "Brown at 495". Prose says "Brown at 5" too, so it has to be all of its clause.
pub fn read_name_and_pin(passage: Passage, floor: Int, at: Int) -> Found? {
  if passage.text(at) != "at" { return none }
  pins = try read_pins(passage, at)
  is_linked = is_list_word(passage.text(passage.skip_comma(pins.end)))
  is_last = ends_clause(passage, pins.end)
  if not is_last and not is_linked { return none }

  // "Brown, 347 at 495" has left out its reporter.
  has_volume = passage.text(at - 2) == "," and number(passage.text(at - 1)) is not none
  name = try name_before(passage, floor, if has_volume { at - 1 } else { at })
  before = passage.text(name.start - 1)

  // "Look at page 5" and "See Part II at page 5" name no case.
  first = passage.text(name.start)
  if is_page_label(passage.text(at + 1)) and (is_command(first) or is_cross_reference(first)) {
    return none
  }

  // "Ex. B at 4" and "Tr. Vol. II at 4" are the record.
  if before is "Ex." | "Exh." or is_volume_label(before) or is_record_initials(name.name.text) {
    return none
  }

  if name.name.text.words().any(word => is_source_word(word)) { return none }

  // A list takes a signal or an earlier citation, as "See Ames at 5 and Bell at 6" has.
  is_listed = before is "See" | "Cf." | "Compare"
    or is_list_word(before) and floor > 0 and name.start <= floor + 2
  if not is_listed and not (is_last and may_start_clause(passage, name.start)) { return none }
  by_name(name, pins.first, pins.end)
}

fn is_list_word(word: Str) -> Bool { is_and(word) or word == "with" }

pub fn by_name(found: FoundName, pin: Pin, to: Int) -> Found {
  citation = ShortCitation { text: found.name.text, name: found.name, volume: none, pin }
  Found { from: found.start, to, cited: :short(citation) }
}

// Reads the name that ends at `at`, or at a comma just before it.
fn name_before(passage: Passage, floor: Int, at: Int) -> FoundName? {
  shorthand_name(passage, floor, passage.trim_comma(at))
}

pub fn with_volume(
  table: Table,
  passage: Passage,
  name: FoundName?,
  from: Int,
  first: Reference,
) -> Found {
  var references: List<Reference> = [first]
  references.append(parallel_pins(table, passage, first.end, first.reporter))
  to = references.last()?.end else first.end
  reference = references.first_where(cited => cited.is_listed)
    else return Found { from, to, cited: :defective_short(:unknown_reporter(first.reporter)) }

  pin: Pin = match reference.page {
    :within(within) => within
    :first(page) => :page(page)
    :blank => :unchecked
  }

  cited_volume = reference.volume else {
    if name is some(found) { return by_name(found, pin, to) }
    return Found { from, to, cited: :defective_short(:missing_page) }
  }

  volume = Volume { number: cited_volume, reporter: reference.reporter }
  Found { from, to, cited: :short(ShortCitation(name?.name, volume, pin)) }
}

// In "at 495, 74 S. Ct. at 690", the second part gives the same place in another reporter.
fn parallel_pins(
  table: Table,
  passage: Passage,
  from: Int,
  first_reporter: Str = "",
) -> List<Reference> {
  var references = List<Reference>(), end = from
  while passage.text(end) == ","
      and table.read_reference(passage, end + 1) is some(next)
      and next.page is :within(_)
      and may_be_report(next)
      and next.reporter != first_reporter {
    end = next.end
    references.push(next)
  }

  references
}
