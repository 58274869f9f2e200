// Reads the name of a case, backward from the place where it ends.

import unicode
import ../text/passages { Passage }
import ../text/vocabulary {
  connectors, follows_abbreviation, is_abbreviation, is_citation_abbreviation, is_judge_title,
  is_link, is_opener, is_plain_company_word, is_preposition, is_procedural, is_signal,
  is_source_word, is_suffix, is_title_word, is_versus, weak_connectors,
}
import ../text/words { is_all_capitals, is_capitalized, is_lettered, is_lower_case, number }

// A name as it's written, with each party's words in lower case and without their periods.
pub data Name { text: Text, parties: List<List<Text>> }

pub data FoundName { name: Name, start: Int }

// How many tokens are searched for each party. It keeps a long run of capitals from being searched
// over and over, and a longer name is only cut short.
const longest_party = 40

// Whether it has the form "A v. B", "In re A" or "Ex parte A", and so can only be a case's.
pub fn Name.is_caption(self) -> Bool {
  if @parties.size == 2 { return true }
  [first, second, _, ..] = @text.words().list() else return false
  is_procedural(first, second)
}

pub spec fn Name.has_word(self, word: Text) -> Bool {
  any party in @parties { party.has(word) }
}

pub spec fn Name.has_words(self) -> Bool {
  any party in @parties { party.size > 0 }
}

// Whether each party of this name appears, word for word, within a party of the other. If it has
// two, each has to be on its own side.
pub spec fn Name.appears_in(self, other: Name) -> Bool {
  if @parties.size == 2 {
    return other.parties.size == 2
      and is_run_of(@parties[0], other.parties[0])
      and is_run_of(@parties[1], other.parties[1])
  }

  every part in @parties {
    any party in other.parties { is_run_of(part, party) }
  }
}

spec fn is_run_of(run: [Text], party: [Text]) -> Bool {
  any end in run.size..party.size + 1 { party[end - run.size..end] == run }
}

// Whether it appears in the other, or each of its parties shares a telling word with the other.
pub spec fn Name.is_like(self, other: Name) -> Bool {
  @appears_in(other) or every part in @parties {
    any word in part { tells_cases_apart(word) and other.has_word(word) }
  }
}

pub fn Name.words(self) -> List<Text> {
  claim every word: Text { result.has(word) == @has_word(word) }
  claim result.is_empty() == not @has_words()

  @parties.flat_map(party => party)
}

pub fn Name.is_part_of(self, other: Name) -> Bool {
  claim result == @appears_in(other)

  if @parties is [plaintiff, defendant] {
    return other.parties is [first, second]
      and has_run(first, plaintiff)
      and has_run(second, defendant)
  }

  @parties.all(part => other.parties.any(party => has_run(party, part)))
}

// This allows for abbreviations and nicknames, and is enough where the volume matches too.
pub fn Name.resembles(self, other: Name) -> Bool {
  claim result == @is_like(other)

  @is_part_of(other)
    or @parties.all(
      part => part.any(
        word => tells_cases_apart(word) and other.parties.any(party => party.has(word))
      )
    )
}

fn tells_cases_apart(word: Str) -> Bool {
  not connectors.has(word) and not is_plain_company_word(word)
}

fn has_run(party: [Text], run: [Text]) -> Bool {
  claim result == is_run_of(run, party)

  for end in run.size..=party.size {
    if party[end - run.size..end] == run { return true }
  }

  false
}

// So a search for a name only has to try the names that have any one of its words.
pub proof fn has_words_of_part(part: Name, whole: Name, word: Text) {
  claim if part.appears_in(whole) and part.has_word(word) { whole.has_word(word) }
}

// Reads the name in a full citation, which lies within `floor..end`.
pub fn full_name(passage: Passage, floor: Int, end: Int) -> FoundName? {
  // Once "v." is found, all that follows it is the defendant, however it's abbreviated.
  name_with(passage, floor, defendant_start(passage, floor, end), end)
    else procedural_name(passage, floor, end)
    else short_name(passage, floor, end)
}

// After "In re", a name may have any of a title's small words. Prose has the longer ones too, as in
// "It decided In re Gault before Winship", so those count only where a citation begins.
fn procedural_name(passage: Passage, floor: Int, end: Int) -> FoundName? {
  if not passage.is_word(end - 1) or is_title_word(passage.text(end - 1)) { return none }
  var has_preposition = false, has_with = false
  for at in reverse max(floor + 1, end - longest_party)..end {
    word = passage.text(at)
    if is_procedural(passage.text(at - 1), word) {
      is_compared = has_with and passage.text(at - 2) == "Compare"
      if is_compared or has_preposition and not leads_citation(passage, at - 1) { return none }
      return name_with(passage, floor, at + 1, end)
    }

    if is_preposition(word) { has_preposition = true }
    if word == "with" { has_with = true }
    is_inside = if is_lower_case(word) and not is_brand(word) {
      (is_title_word(word) or is_preposition(word)) and not is_versus(word)
    } else {
      passage.is_word(at)
        or is_mark_in_name(passage, at)
        or word == ","
          and (not is_lower_case(passage.text(at + 1)) or is_suffix(passage.text(at + 1)))
    }

    if not is_inside or is_name_break(passage, at) { break }
  }

  none
}

// Reads the name in a citation that no prose follows. If its clause begins with capitalized words
// and commas, they can't be prose either, as in "Merrill Lynch, Pierce, Fenner & Smith v. Dabit".
pub fn whole_name(passage: Passage, floor: Int, end: Int) -> FoundName? {
  found = try full_name(passage, floor, end)
  [plaintiff, defendant] = found.name.parties else return found
  var start = found.start
  while start > max(floor, found.start - longest_party) and passage.text(start - 1) == "," {
    wider = party_start(passage, floor, start - 1)
    if wider == start - 1 { break }
    start = wider
  }

  if start == found.start or not leads_citation(passage, start) { return found }
  if passage.tokens[start..found.start].any(token => is_source_word(token.text)) { return found }
  parties: List<List<Text>> = [party_words(passage, start, found.start) + plaintiff, defendant]
  FoundName { name: Name { text: passage.quote(start, end), parties }, start }
}

// Returns where a name that was read from `from` could really begin, since it may have lost words
// such as "The", "303" or "Merrill Lynch, Pierce,".
pub fn widest_start(passage: Passage, floor: Int, from: Int) -> Int {
  var start = from
  for at in reverse max(floor, from - longest_party)..from {
    word = passage.text(at)
    if is_name_break(passage, at + 1) { break }
    is_number = number(word) is not none and passage.text(at - 1) == ","
    if is_number or is_name_word(word) and not is_opener(word) {
      start = at
    } else if word != "," and not connectors.has(word) and not weak_connectors.has(word) {
      break
    }
  }

  start
}

// Whether a name that begins here is the first thing in its citation: it follows a signal or a
// semicolon, or the word before it couldn't be in the same name.
fn leads_citation(passage: Passage, at: Int) -> Bool {
  introduces_citation(passage.text(passage.trim_comma(at) - 1))
    or is_name_break(passage, at) and not is_citation_abbreviation(passage.text(at - 1))
}

// Reads a name that's all of the note at `open..end`, as in "(Brown II)" or "[hereinafter “NFIB”]".
pub fn declared_name(passage: Passage, open: Int, end: Int) -> Name? {
  var from = open + 1, to = end - 1
  if passage.text(from) == "hereinafter" { from += 1 }
  if passage.text(from) is "“" | "\"" {
    from += 1
    to -= 1
  }

  found = try short_name(passage, from, max(from, to))
  if found.start == from or passage.text(from) == "The" { found.name } else { none }
}

// Reads a name that may be a single party's, so that it can't reach into the sentence before.
pub fn short_name(passage: Passage, floor: Int, end: Int) -> FoundName? {
  start = party_start(passage, floor, end)
  if start == end { return none }
  if name_with(passage, floor, start, end) is some(found) { return found }
  FoundName {
    name: Name { text: passage.quote(start, end), parties: [party_words(passage, start, end)] },
    start,
  }
}

// The same, but it may be all of a long "In re …" that begins its citation and can't be a list.
pub fn shorthand_name(passage: Passage, floor: Int, end: Int) -> FoundName? {
  if procedural_name(passage, floor, end) is some(found)
      and leads_citation(passage, found.start)
      and not passage.tokens[found.start..end].any(token => is_link(token.text)) {
    return found
  }

  short_name(passage, floor, end)
}

// Completes a name if "v.", "In re" or "Ex parte" comes before the party at `from..end`.
fn name_with(passage: Passage, floor: Int, from: Int, end: Int) -> FoundName? {
  if from == end or from == floor { return none }
  party = party_words(passage, from, end)
  if is_versus(passage.text(from - 1)) {
    start = plaintiff_start(passage, floor, from - 1)
    if start == from - 1 { return none }
    parties: List<List<Text>> = [party_words(passage, start, from - 1), party]
    return FoundName { name: Name { text: passage.quote(start, end), parties }, start }
  }

  if from - 2 < floor or not is_procedural(passage.text(from - 2), passage.text(from - 1)) {
    return none
  }

  FoundName { name: Name { text: passage.quote(from - 2, end), parties: [party] }, start: from - 2 }
}

// A name of the form "A v. B" in prose. In a heading, it may have gained the words around it.
pub data Caption { name: Name, is_in_heading: Bool }

// Returns none unless they all give one name.
pub fn only_name(given: [Caption]) -> Name? {
  name = (try (given.last_where(caption => not caption.is_in_heading) else given.last())).name
  is_only = given.all(caption => {
    caption.name.parties == name.parties or caption.is_in_heading and name.is_part_of(caption.name)
  })

  if is_only { name } else { none }
}

// Returns those that come before `end`.
pub fn captions(passage: Passage, end: Int) -> List<Caption> {
  var names = List<Caption>(), floor = 0, heading_end: Int? = none
  for at in 0..end {
    if not is_versus(passage.text(at)) { continue }

    // A heading's last words are no part of the name in the next line, and nor is its "In".
    if heading_end is some(line) and floor < line < at {
      floor = if is_opener(passage.text(line)) { line + 1 } else { line }
    }

    if name_with(passage, floor, at + 1, defendant_end(passage, at + 1, end)) is some(found) {
      heading_end = end_of_heading(passage, found.start)
      names.push(Caption { name: found.name, is_in_heading: heading_end is not none })
    }

    floor = at + 1
  }

  names
}

// Returns where a name's line ends, if that's capitalized as a title or the name has taken a
// heading's letter.
fn end_of_heading(passage: Passage, start: Int) -> Int? {
  before = passage.tokens[..=start].last_items(longest_party)
  after = passage.tokens[start + 1..].first_items(longest_party)
  from = start + 1 - before.size + (before.find_last_where(token => token.gap.starts_line()) else 0)
  to = start + 1 + (after.find_where(token => token.gap.starts_line()) else after.size)
  is_title = passage.tokens[from..to].all(
    token => not is_lower_case(token.text)
      or is_title_word(token.text)
      or is_preposition(token.text)
  )
  if is_title or is_lettered(passage.text(start)) { to } else { none }
}

fn defendant_end(passage: Passage, from: Int, ceiling: Int) -> Int {
  var end = from
  for at in from..min(ceiling, from + longest_party) {
    word = passage.text(at)
    if at > from and is_name_break(passage, at) { break }
    if is_name_word(word) { end = at + 1 } else if not is_joining(passage, at, ceiling) { break }
  }

  end
}

fn defendant_start(passage: Passage, floor: Int, end: Int) -> Int {
  var start = end
  while start > max(floor, end - longest_party) and not passage.starts_sentence(start) {
    word = passage.text(start - 1)
    is_inside = word == ","
      or is_mark_in_name(passage, start - 1)
      or weak_connectors.has(word)
      or connectors.has(word)
      or passage.is_word(start - 1) and not is_lower_case(word)
    if not is_inside and not is_brand(word) { break }
    start -= 1
  }

  start
}

// Tells "See Parents Involved in Community Schools" from "It applied the Fourth Amendment in Katz",
// by whether the longer name would be all of its clause.
fn plaintiff_start(passage: Passage, floor: Int, end: Int) -> Int {
  start = party_start(passage, floor, end)
  link = passage.text(start - 1)
  if start == end or start == floor { return start }

  // In "See Xyz. Corp. v. Doe", the period is an abbreviation's that isn't in the list.
  is_dotted = is_capitalized(link) and link.ends_with(".") and not passage.starts_sentence(start)
  if is_dotted and not is_opener(link) and introduces_citation(passage.text(start - 2)) {
    return start - 1
  }

  if not weak_connectors.has(link) { return start }
  wider = party_start(passage, floor, start - 1)
  if wider == start - 1 or is_judge_title(passage.text(wider)) { return start }
  before = passage.text(wider - 1)
  if introduces_citation(before) { return wider }
  is_first = passage.starts_sentence(wider) or before == "In"
  if is_first and link != "and" and wider < start - 2 { wider } else { start }
}

fn introduces_citation(word: Str) -> Bool { word == ";" or is_signal(word) and word != "with" }

// Returns `end` if no party's name ends there.
fn party_start(passage: Passage, floor: Int, end: Int) -> Int {
  var start = end, at = end
  while at > max(floor, end - longest_party) {
    if at < end and is_name_break(passage, at) { break }
    at -= 1
    word = passage.text(at)
    is_section = passage.text(at - 1) == "§"  // "§ 402A" has a capital, but is no brand.
    if is_section
        or is_procedural(passage.text(at - 1), word)
        or is_capitalized(word) and is_opener(word) and not is_party_word(passage, at) {
      break
    } else if is_name_word(word) {
      if word != "The" { start = at }
    } else if not is_joining(passage, at, end) {
      break
    }
  }

  if floor < start < end and is_leading_number(passage, start - 1) { start - 1 } else { start }
}

// Tells the number in "303 Creative" from a footnote's, which begins a line.
fn is_leading_number(passage: Passage, at: Int) -> Bool {
  before = passage.text(at - 1)
  number(passage.text(at)) is not none
    and (introduces_citation(before)
      or passage.starts_sentence(at) and passage.tokens[at].gap == :space)
}

// Whether a word that usually introduces a name is part of it, as in "Superior Court" or "See v.
// Seattle".
fn is_party_word(passage: Passage, at: Int) -> Bool {
  before = passage.text(at - 1)
  is_versus(passage.text(at + 1))
    or is_name_word(before)
      and not is_opener(before)
      and before != "The"
      and not is_name_break(passage, at)
}

// Whether a token that can't begin a name can stand inside one.
fn is_joining(passage: Passage, at: Int, end: Int) -> Bool {
  word = passage.text(at)
  if number(word) is not none {
    return passage.text(at - 1) is "No." | "Local"
      or passage.text(at + 1) == "," and is_suffix(passage.text(at + 2))
  }

  if word.starts_with("#") or is_mark_in_name(passage, at) { return true }
  if word == "," { return is_suffix(passage.text(at + 1)) }
  word is "al." or at + 1 < end and connectors.has(word)
}

// Whether this is the "!" of a name such as "Yahoo!", if no sentence ends there.
fn is_mark_in_name(passage: Passage, at: Int) -> Bool {
  passage.text(at) is "!" | "?"
    and passage.touches(at)
    and is_name_word(passage.text(at - 1))
    and not (passage.touches(at + 1) and passage.is_word(at + 1))
}

// Whether the token at this position and the one before it can't be in the same name.
fn is_name_break(passage: Passage, at: Int) -> Bool {
  before = passage.text(at - 1)
  word = passage.text(at)
  if passage.starts_sentence(at) { return true }
  if before.ends_with(".")
      and not is_abbreviation(before)
      and not connectors.has(before)
      and not follows_abbreviation(word) {
    return true
  }

  if connectors.has(before) or connectors.has(word) or before == "," { return false }

  // A heading has no period to end it.
  gap = passage.tokens[at].gap
  if gap == :blank_line { return true }
  if not gap.starts_line() or not ends_heading(passage, at - 1) { return false }
  next = passage.text(at + 1)
  not is_all_capitals(word) or next != next.upper_ascii()
}

// Whether this word ends a line that's all in capitals. "AT&T" may only happen to end its line.
pub fn ends_heading(passage: Passage, last: Int) -> Bool {
  if not is_all_capitals(passage.text(last)) { return false }
  for at in reverse max(0, last - longest_party)..=last {
    token = passage.tokens[at]

    // A heading keeps the lower case of "TERRY v. OHIO" and "§ 2703(d)".
    may_be_lower = is_versus(token.text) or passage.text(at - 1) == "(" and token.text.size == 1
    if token.text == ";" or not may_be_lower and token.text != token.text.upper_ascii() {
      return false
    }

    if token.gap != :space and (at == 0 or token.gap.starts_line()) { return true }
    if passage.starts_sentence(at) { return at < last }
  }

  true
}

fn is_name_word(word: Str) -> Bool { is_capitalized(word) or is_brand(word) }

// Such as "eBay" or "3M".
fn is_brand(word: Str) -> Bool { word.chars.any(c => unicode.is_upper(c)) }

pub fn party_words(passage: Passage, from: Int, to: Int) -> List<Text> {
  passage.tokens[from..to].filter_map(token => {
    if token.kind == :word { some(unicode.name_key(token.text.replace(".", ""))) } else { none }
  })
}
