// Reads a bare section, such as "§ 2703(d)" or "Rule 403", a code that no sign follows, such as
// "MCL 750.316", and the title of a book or an article that has no plain page. Prose has those too,
// so only its place in the sentence makes one a citation.

import ../mentions { Found }
import ../parts/codes { names_code }
import ../parts/locators { is_locator, is_part_letter }
import ../parts/names { full_name }
import ../parts/sections { no_sign, read_numbers, read_sign, starts_bare_rule }
import ../text/boundaries { has_signal }
import ../text/dates { after_date }
import ../text/history { is_history }
import ../text/limits { longest_code }
import ../text/passages { Passage }
import ../text/vocabulary {
  connectors, is_abbreviation, is_citation_abbreviation, is_function_word, is_history_word, is_link,
  is_opener, is_rules_word,
}
import ../text/words {
  has_digit, is_capitalized, is_lettered, is_lower_case, is_year, number, starts_with_digit,
}
import ./noticed { bare_source }

// Reads one passage, from its start to its end.
pub type BareReader {
  // The sources that were found already and aren't cases, in order.
  others: List<Found>,
  // Where the later members of each list begin, so that the list isn't read again for each of them.
  listed: Set<Int> = Set(),
}

pub fn BareReader.new(known: [Found]) -> BareReader {
  BareReader { others: known.filter(found => found.cited is :other(_)) }
}

// It only looks at the tokens `floor..ceiling`, which no other citation has taken.
pub fn BareReader.read(edit self, passage: Passage, floor: Int, at: Int, ceiling: Int) -> Found? {
  word = passage.text(at)
  if word != "§" and not starts_with_digit(word) and not may_start_title(passage, at) {
    return none
  }

  var link = at
  while link > floor and is_link(passage.text(link - 1)) { link -= 1 }
  is_signaled = has_signal(passage, link, at)
  if not is_signaled
      and not is_place_for_bare_source(passage, at)
      and not is_in_list(passage, floor, link, at, ceiling) {
    return none
  }

  section = read_section(passage, at, ceiling)
  found = try (section else read_named(passage, at, ceiling))
  if section is none and @is_part_of_other(passage, found) { return none }
  if not is_signaled and not @listed.has(at) {
    @listed.extend(try rest_of_list(passage, found.to, ceiling))
  }

  found
}

// A comma joins the parts of one citation, as in "A Title (2018), https://example.org".
fn BareReader.is_part_of_other(self, passage: Passage, title: Found) -> Bool {
  end = passage.after_parentheticals(title.to)
  next = @others.partition_point(source => source.from < title.from)
  passage.text(title.from - 1) == "," and @others.get(next - 1)?.to == title.from - 1
    or passage.text(end) == "," and @others.get(next)?.from == end + 1
}

fn read_section(passage: Passage, from: Int, ceiling: Int) -> Found? {
  if starts_bare_rule(passage, from) { return read_number(passage, from, from + 1, ceiling) }
  if passage.text(from) == "§" { read_number(passage, from, from, ceiling) } else { none }
}

// Reads the rest of a source that begins at `from`, and whose name, if any, ends at `name_end`. A
// number has to follow, since "§ II.A" is a part of the brief itself.
fn read_number(passage: Passage, from: Int, name_end: Int, ceiling: Int) -> Found? {
  var first = name_end
  while first < name_end + 2 and is_section_sign(passage.text(first)) { first += 1 }
  if first >= ceiling or not starts_with_digit(passage.text(first)) { return none }
  sign = read_sign(passage, name_end) else no_sign(:section, first)
  list_end = read_numbers(passage, sign, ceiling).last()?.to else (first + 1)
  end = end_of_section(passage, max(first + 1, list_end), ceiling)
  to = if after_date(passage, end) is some(date_end) and date_end <= ceiling {
    date_end
  } else {
    end
  }

  bare_source(passage, from, end, to)
}

fn is_section_sign(word: Str) -> Bool { word is "§" | "No." | "section" | "sections" }

// Returns the end of what follows a section's number, such as "(a)-(c), 2704 and 2705" or "cmt. b".
fn end_of_section(passage: Passage, from: Int, ceiling: Int) -> Int {
  var end = from, at = from
  while at < ceiling and passage.text(at) != "§" and not passage.starts_sentence(at) {
    word = passage.text(at)
    is_attached = at > end or passage.tokens[at].gap == :touching or passage.text(at - 1) == "subd."
    if is_attached and passage.after_one_word_parenthetical(at) is some(next) and next <= ceiling {
      at = next
      end = at
    } else if word is "," | ":" | "&" | "and" | "or" | "et" | "to" | "through" | "-" | "–" | "—" {
      at += 1
    } else if is_locator(passage, at)
        or passage.is_word(at) and at == end and (is_attached or passage.text(at - 1) == "cmt.") {
      at += 1
      end = at
    } else {
      break
    }
  }

  end
}

fn read_named(passage: Passage, from: Int, ceiling: Int) -> Found? {
  read_code(passage, from, ceiling)
    else read_rule(passage, from, ceiling)
    else read_title(passage, from, ceiling)
}

// Reads "Local Rule 56" or "Fed. Rules Civ. Proc., rule 56".
fn read_rule(passage: Passage, from: Int, ceiling: Int) -> Found? {
  var end = from
  while end < min(ceiling, from + longest_code) and is_rules_word(passage.text(end)) { end += 1 }
  sign = passage.skip_comma(end)
  if end == from or passage.text(sign) is not "Rule" | "rule" { return none }
  if is_lettered(passage.text(end - 1)) { return none }  // "B. Rule 403" is a heading.
  read_number(passage, from, sign + 1, ceiling)
}

// Reads "720 ILCS 5/9-1", "Pen. Code, § 187" or "Securities Act of 1933 § 5".
pub fn read_code(passage: Passage, from: Int, ceiling: Int) -> Found? {
  start = if number(passage.text(from)) is none { from } else { from + 1 }

  // Most sentences end the search here.
  second = passage.text(start + 1)
  if is_lower_case(second) and second != "of" { return none }
  var is_code = false
  for at in start..min(ceiling, start + longest_code) {
    if at > from and passage.starts_sentence(at) { return none }
    word = passage.text(at)
    if is_code and is_section_sign(word)
        or at > start and starts_with_digit(word) and names_code(passage, at - 1) {
      return read_number(passage, from, at, ceiling)
    }

    is_in_name = is_capitalized(word) and not is_opener(word) and not is_function_word(word)
      or at > start and (word is "," | "(" | ")" or connectors.has(word) or is_year(word))
    if not is_in_name { return none }
    if names_code(passage, at) { is_code = true }
  }

  none
}

fn read_title(passage: Passage, from: Int, ceiling: Int) -> Found? {
  if not may_start_title(passage, from) { return none }
  end = try end_of_dated_title(passage, from, ceiling)

  // "Terry (1968)" and "Terry v. Ohio (1968)" name a case, unless an author comes first.
  is_case = end == from + 1
    or full_name(passage, from, end) is some(found)
      and found.name.is_caption()
      and passage.first_comma(from, found.start) is none
  if is_case { none } else { bare_source(passage, from, end, end) }
}

fn may_start_title(passage: Passage, at: Int) -> Bool {
  word = passage.text(at)
  (is_capitalized(word) or word is "\"" | "“") and not has_signal(passage, at, at + 1)
}

// Unlike a heading, a title has a year or a "No.", and ends at a parenthesis or with "at" and a
// page.
fn end_of_dated_title(passage: Passage, from: Int, ceiling: Int) -> Int? {
  var has_year_or_number = false
  for at in from + 1..ceiling {
    word = passage.text(at)
    if passage.starts_sentence(at) or is_source_after_period(passage, at) { return none }
    if word == "(" and (has_year_or_number or after_date(passage, at) is not none) { return at }
    if not passage.fits_title(at) { return none }
    if not has_digit(word) { continue }
    before = passage.text(at - 1)
    if before == "at" and has_year_or_number { return end_of_pages(passage, at + 1, ceiling) }
    if before == "No." or before == "," and is_year(word) { has_year_or_number = true }
  }

  none
}

// Returns the end of any further pages, such as the ", A5" of "at A1, A5".
fn end_of_pages(passage: Passage, from: Int, ceiling: Int) -> Int {
  var end = from
  while end + 2 <= ceiling and passage.text(end) == "," and has_digit(passage.text(end + 1)) {
    end += 2
  }

  end
}

// Whether a sentence or a parenthesis may begin here, after any footnote's or volume's number.
fn is_place_for_bare_source(passage: Passage, at: Int) -> Bool {
  passage.starts_sentence(at)
    or is_source_after_period(passage, at)
    or passage.text(at - 1) == "("
    or passage.after_parenthetical(0) == at  // "He ran. (R. 4) § 5."
    or number(passage.text(at - 1)) is not none and passage.starts_sentence(at - 1)
    or number(passage.text(at)) is not none and passage.follows_period(at)  // "Id. 720 ILCS 5/9-1."
    or follows_footnote_mark(passage, at)
}

// Whether a sentence ends just before this position, as in `so.3` or `“so.”3`.
fn follows_footnote_mark(passage: Passage, at: Int) -> Bool {
  (word, mark) = passage.text(at - 1).cut_last('.')
  if mark is some(digits) {
    return is_lower_case(word)
      and number(digits) is not none
      and not is_citation_abbreviation("{word}.")
  }

  number(word) is not none
    and passage.has_period_before(at - 1)
    and passage.tokens[at - 1].gap == :touching
}

// Whether a section or a title begins here, after a period that may end a sentence. None ends in
// "St. Louis" or "Jan. 2". One may end in "no. § 5", since a section that follows its code's
// abbreviation has been read with it already.
fn is_source_after_period(passage: Passage, at: Int) -> Bool {
  if not passage.follows_period(at) { return false }
  before = passage.text(at - 1)
  is_in_name = before is "v." | "vs."
    or is_capitalized(before) and is_abbreviation(before) and not is_part_letter(passage, at - 1)
  passage.text(at) == "§" or may_start_title(passage, at) and not is_in_name
}

// Whether the link at `from..to` follows a semicolon among citations, or follows a citation
// directly.
fn is_in_list(passage: Passage, floor: Int, from: Int, to: Int, ceiling: Int) -> Bool {
  if passage.text(from - 1) == ";" { return floor > 0 or ceiling < passage.tokens.size }
  if floor == 0 or from == to { return false }

  // The last citation may be in another's parenthetical, as in "A (quoting B), and".
  var end = passage.after_parentheticals(floor)
  while passage.text(end) == ")" { end = passage.after_parentheticals(end + 1) }
  end == from
}

// Returns where each section or title begins that's listed after the one that ends at `from`, or
// none if prose follows them, as in "§ 1981 and § 1983 apply."
fn rest_of_list(passage: Passage, from: Int, ceiling: Int) -> List<Int>? {
  var starts = List<Int>(), end = from
  loop {
    end = passage.after_parentheticals(end)
    word = passage.text(end)
    if word is "" | "." | ";" | ")" | "[" { return starts }
    if passage.follows_period(end) and not is_lower_case(word) { return starts }
    if has_history(passage, end, ceiling) { return starts }
    var at = end
    while at != ceiling and is_link(passage.text(at)) { at += 1 }
    if at == ceiling { return starts }

    // The next citation was in a parenthetical, so only a linking word shows that more follow.
    if at > ceiling {
      return if passage.is_word(at - 1) { starts } else { none }
    }

    member = try (read_section(passage, at, ceiling) else read_named(passage, at, ceiling))
    starts.push(at)
    end = member.to
  }
}

// Whether words such as ", overruled by" lead from here to another citation.
fn has_history(passage: Passage, from: Int, ceiling: Int) -> Bool {
  var end = from
  while is_history_word(passage.text(end)) { end += 1 }
  ceiling <= end < passage.tokens.size and is_history(passage.tokens[from..end])
}
