// Notices sources that aren't cases, so that an Id. after one isn't tied to an earlier case. It
// only looks at the tokens `floor..ceiling`, which no other citation has taken.

import ./boundaries { ends_sentence }
import ./codes { code_words, rules_abbreviation, says_rules, start_of_code, start_of_restatement }
import ./dates { after_date }
import ./docket_numbers { link_before_docket }
import ./limits { longest_code }
import ./mentions { Found, OtherSource }
import ./names { full_name, party_words }
import ./passages { Passage }
import ./pins { after_footnote, read_loose_pins, read_pins, spells_out_page }
import ./record { read_record }
import ./sections { Sign, no_sign, read_numbers, read_sign }
import ./vocabulary {
  connectors, is_abbreviation, is_citation_abbreviation, is_code_word, is_conjunction,
  is_determiner, is_division, is_opener, is_page_label, is_rules_abbreviation, is_signal,
  is_source_word, names_record,
}
import ./words {
  has_digit, is_capitalized, is_lettered, is_lower_case, number, page_number, starts_with_digit,
  without_final_period,
}

// Reads a source by its most telling token, such as the "U.S.C." of "42 U.S.C. § 1983".
pub fn read_other(passage: Passage, floor: Int, at: Int, ceiling: Int) -> Found? {
  word = passage.text(at)
  if is_web_address(passage, at) {
    var end = at + 1
    while end < ceiling
        and passage.tokens[end].gap == :touching
        and passage.text(end) is not ";" | "," | ")" {
      end += 1
    }

    return other_source(passage, at, end, end)
  }

  if word is "No." | "Nos." and read_unreported(passage, floor, at, ceiling) is some(found) {
    return found
  }

  if read_record(passage, floor, at, ceiling) is some(found) { return found }
  if not is_before_locator(passage, at) and not is_dated_page(passage, at) { return none }
  locator_end = end_of_numbers(passage, at + 1, ceiling)
  date_end = after_date(passage, locator_end)
  is_dated = date_end is some(end) and end <= ceiling
  var from =
    min(start_of_source(passage, floor, at, is_dated), journal_volume(passage, floor, at) else at)
  if passage.text(at + 1) == "§" {
    from = start_of_restatement(passage, floor, from, at + 1) else from
  }

  // Two pages of the record are one source, while two sections of a code aren't.
  is_paged = passage.text(at + 1) is "at" | "¶"
    or from == at and page_number(passage.text(at + 1)) is not none
  to = if is_dated { date_end else locator_end } else { locator_end }
  other_source(passage, from, if is_paged { at + 1 } else { locator_end }, to)
}

pub fn is_web_address(passage: Passage, at: Int) -> Bool {
  word = passage.text(at)
  word is "http" | "https" and passage.text(at + 1) == ":" or word.starts_with("www.")
}

// Finds the volume of a journal whose name ends here, whatever abbreviations that name has.
fn journal_volume(passage: Passage, floor: Int, last: Int) -> Int? {
  ending = passage.text(last)
  if ending is not "L." | "L.J." | "Reg." and not ending.ends_with("Rev.") { return none }
  for at in reverse max(floor, last - longest_code)..last {
    word = passage.text(at)
    if passage.starts_sentence(at + 1) { break }
    if number(word) is not none { return at }
    if not is_capitalized(word) and word is not "&" | "on" { break }
  }

  none
}

// Reads a case that dockets.stet has left, such as "Doe v. Roe, No. ___ (D. Mass. 2020)", by its
// "No.". It can't be indexed.
fn read_unreported(passage: Passage, floor: Int, at: Int, ceiling: Int) -> Found? {
  name = try full_name(passage, floor, try link_before_docket(passage, floor, at))
  if not name.name.is_caption() { return none }
  var number_end = at + 1
  while number_end < ceiling and not passage.starts_sentence(number_end) {
    word = passage.text(number_end)
    is_inside = word is "," | ":" and starts_with_digit(passage.text(number_end + 1))
    if not is_inside and not has_digit(word) and not is_capitalized(word) { break }
    number_end += 1
  }

  // A judge's initials may follow, as in "(JSR)".
  var end = number_end
  if passage.after_parenthetical(end) == end + 3 and after_date(passage, end) is none { end += 3 }
  if passage.text(end + 1) == "slip" { end = read_loose_pins(passage, end + 3)?.end else end }
  end = after_date(passage, end) else end
  var found =
    other_source(passage, name.start, number_end, if end <= ceiling { end } else { number_end })
  if edit found.cited is :other(source) { source.kind = :unreported_case }
  found
}

// The source takes up `from..to`, and `from..label_end` says which source it is.
pub fn other_source(passage: Passage, from: Int, label_end: Int, to: Int) -> Found {
  author_end = passage.first_comma(from, label_end) else label_end
  source = OtherSource {
    label: without_final_period(passage.quote(from, label_end)),
    author: party_words(passage, from, author_end),
    kind: if names_record(passage.quote(from, author_end)) { :record } else { :publication },
  }

  Found { from, to, cited: :other(source) }
}

// "Executive Order 9066" is prose, and a bare "§ 1983" is left to bare.stet.
pub fn is_before_locator(passage: Passage, at: Int) -> Bool {
  word = passage.text(at)
  next = passage.text(at + 1)
  if not is_capitalized(word) { return false }
  if next == "§" and is_prose_before_section(passage, at) { return false }
  if next is "§" | "¶" {
    return not is_opener(word)
      and (is_abbreviation(word)
        or not word.ends_with(".")
        or is_source_word(word)
        or is_code_word(word)
        or continues_code(passage, at)
        or ends_rules(passage, at))
  }

  if is_before_division(passage, at) { return true }
  if word == "U.S.Const." { return true }
  if starts_with_digit(next) and ends_rules(passage, at) { return true }
  if not is_source_word(word) and not word.ends_with("L.Rev.") { return false }

  // Those are journals.
  if word == "Const." { return next is not "L." | "L.J." | "L.Q." | "Comment." }
  is_abbreviated = word.ends_with(".") or word == word.upper_ascii()
  if read_pins(passage, at + 1) is some(pins) {
    is_spelled_out = spells_out_page(passage, at, pins.end)
    return not is_time_of_day(passage, pins.end) and (is_abbreviated or not is_spelled_out)
  }

  is_abbreviated and (starts_with_digit(next) or next == "No.")
}

// Whether the name of some rules ends here, however it's spaced and dotted, as "Fed.R.Evid.", "Fed
// R Civ P" and "Sup. Ct. Rule" do.
fn ends_rules(passage: Passage, at: Int) -> Bool {
  last = passage.text(at).trim_suffix(".")
  if last is "Rule" | "Rules" {
    // "She went to the Sup. Ct. Rule 10 applies" has two sentences.
    start = start_of_code(passage, 0, at)
    return passage.text(start - 1) != "the"
      and (is_rules_abbreviation(passage.text(at - 1)) or says_rules(passage.quote(start, at)))
  }

  if last.ends_with("Proc") or last == "PROC" {
    return says_rules(passage.quote(start_of_code(passage, 0, at + 1), at + 1))
  }

  if not last.ends_with("Evid") and not last.ends_with("P") { return false }
  words = code_words(passage.quote(max(at - 2, 0), at + 1))
  words.map(word => copy rules_abbreviation(word)) is [.., "r", "evid"] | [.., "r", _, "p"]
}

// Whether the number before this position is an hour, as in "filed the Complaint at 5:30 p.m."
fn is_time_of_day(passage: Passage, at: Int) -> Bool {
  unit = passage.text(if passage.text(at) == ":" { at + 2 } else { at })
  unit.replace(".", "").lower_ascii() is "am" | "pm" | "o'clock"
}

// Whether a code's name ends here, as in "Del. Code Ann. tit. 8" or "40 C.F.R. pt. 60".
fn is_before_division(passage: Passage, at: Int) -> Bool {
  if not starts_division(passage, at + 1) { return false }
  word = passage.text(at)
  division = passage.text(at + 1)

  // "42 U.S.C. Section 1983" is a citation, but "in the U.S.C. Section 1983 is" has two sentences.
  if not division.ends_with(".") {
    return is_code_word(word) and is_source_word(word) and number(passage.text(at - 1)) is not none
  }

  // The others are also found in prose, as in "American art. I think so" or "Rome c. 1500".
  is_legal = division is "ch." | "pt." | "r." | "tit."
  names_code(passage, at) or is_legal and not is_opener(word) and not is_determiner(word)
}

// Whether a part of a code and its number begin here, as in "ch. 93A", "art. IV" or "app. § 3".
fn starts_division(passage: Passage, at: Int) -> Bool {
  next = passage.text(at + 1).trim_suffix(".")
  begins_sentence = next is "A" | "I"
    and passage.text(at) is "app." | "art."
    and is_lower_case(passage.text(at + 2))
  if begins_sentence { return false }
  (starts_with_digit(next) or is_lettered(next) or next == "§") and is_division(passage.text(at))
}

// Whether a code's name could end here, as it does in "Penal Code Ann." or "N.J.S.A."
pub fn names_code(passage: Passage, at: Int) -> Bool {
  word = passage.text(at)
  is_dotted_acronym = word.ends_with(".")
    and word.count(".") > 1
    and word == word.upper_ascii()
    and word is not "U.S." | "D.C."
  is_capitalized(word)
    and (is_code_word(word)
      or is_dotted_acronym
      or word.ends_with(".") and continues_code(passage, at))
}

// No code is named in "The § 1983 issue", "Doe's § 1983 theory", "a Fourth Amendment § 1983 claim"
// or "She sued Acme Inc. § 1983 gives a remedy."
fn is_prose_before_section(passage: Passage, at: Int) -> Bool {
  word = passage.text(at)
  if word is "Inc." | "Co." | "Ltd." { return not continues_code(passage, at) }
  if word.ends_with(".") or word == word.upper_ascii() or word == "Code" { return false }
  noun = passage.text(passage.after_parentheticals(at + 3)).trim_suffix(".").trim_suffix("s")
  is_determiner(word)
    or noun.lower_ascii() is "action" | "case" | "claim" | "liability" | "plaintiff" | "suit"
}

// The last period of "Code Civ. Proc. § 425.16" doesn't end a sentence, so the section isn't bare.
pub fn continues_code(passage: Passage, at: Int) -> Bool {
  for before in reverse max(0, at - longest_code)..at {
    word = passage.text(before)
    if word is "Code" | "Laws" | "Stat." { return true }
    if word != "," and not word.ends_with(".") { break }
  }

  false
}

// The end of a book or an article, as in "Law of Torts 12 (5th ed. 1984)".
fn is_dated_page(passage: Passage, at: Int) -> Bool {
  page_number(passage.text(at)) is not none and after_date(passage, at + 1) is not none
}

// Returns the end of a locator, with all of any list or range of provisions in it.
fn end_of_numbers(passage: Passage, from: Int, ceiling: Int) -> Int {
  end = end_of_locator(passage, from, ceiling)
  sign = first_sign(passage, from, end) else return end
  last = read_numbers(passage, sign, ceiling).last() else return end
  if last.to > end { end_of_locator(passage, last.to, ceiling) } else { end }
}

fn first_sign(passage: Passage, from: Int, to: Int) -> Sign? {
  name = passage.text(from - 1)
  if name.lower_ascii() == "const." { return read_sign(passage, passage.skip_comma(from)) }

  needs_no_sign = name is "Evid." | "P." | "U.S.C." | "C.F.R." or ends_rules(passage, from - 1)
  if needs_no_sign and starts_with_digit(passage.text(from)) { return no_sign(:section, from) }

  read_sign(passage, from + try passage.tokens[from..to].find_where(token => token.text == "§"))
}

// Returns the end of a run such as "amend. XIV, § 1" or "12(b)(6)".
pub fn end_of_locator(passage: Passage, from: Int, ceiling: Int) -> Int {
  var end = from
  while end < ceiling and not passage.starts_sentence(end) {
    // After a period, "(a)" is still a subsection, but "(emphasis added)" isn't.
    if passage.tokens[end].gap == :touching
        and passage.after_parenthetical(end) is some(next)
        and next <= ceiling
        and (passage.after_one_word_parenthetical(end) is not none
          or not passage.text(end - 1).ends_with(".")) {
      end = next
    } else if is_locator(passage, end)
        or after_footnote(passage, end) == end + 1
        or passage.text(end) == "&" and after_footnote(passage, end + 1) is not none
        or passage.text(end) is "," | "&" | ":" | "et" and is_locator(passage, end + 1) {
      end += 1
    } else {
      break
    }
  }

  end
}

pub fn is_locator(passage: Passage, at: Int) -> Bool {
  word = passage.text(at)
  next = passage.text(at + 1)
  if follows_last_number(passage, at) { return false }
  if word == "at" or is_page_label(word) and passage.text(at - 1) == "at" {
    return next == "¶"
      or starts_with_digit(if is_page_label(next) { passage.text(at + 2) } else { next })
  }

  if starts_with_digit(word) { return not is_next_volume(passage, at) }
  word is "§" | "¶" | "No." | "Stat."
    or is_citation_abbreviation(word) and word is not "cert." | "cf." | "e.g."
    or starts_division(passage, at)
    or starts_division(passage, at - 1)
    or passage.is_word(at) and passage.text(at - 1) is "§" | "art." | "amend." | "No."
}

// Whether a sentence begins here, after a period such as that of "et seq.", "§ 1981a." or "app. A."
fn follows_last_number(passage: Passage, at: Int) -> Bool {
  before = passage.text(at - 1)
  if before == "seq." { return not is_lower_case(passage.text(at)) }
  is_number = has_digit(before) or is_part_letter(passage, at - 1)
  is_number and before.ends_with(".") and starts_with_digit(passage.text(at))
}

// Whether this is the "A." of "app. A.", and so is no initial.
pub fn is_part_letter(passage: Passage, at: Int) -> Bool {
  division = passage.text(at - 1)
  is_lettered(passage.text(at)) and is_lower_case(division) and is_division(division)
}

// In "§ 1983, 28 U.S.C. § 1331", the 28 begins another source. "124 Stat." only says where the same
// law is printed.
fn is_next_volume(passage: Passage, at: Int) -> Bool {
  before = passage.text(at - 1)
  next = passage.text(at + 1)
  (before == "," or is_conjunction(before))
    and number(passage.text(at)) is not none
    and is_capitalized(next)
    and next != "Stat."
}

// A dated source may be a publication, whose author and title are part of it.
pub fn start_of_source(passage: Passage, floor: Int, anchor: Int, is_dated: Bool) -> Int {
  var start = anchor, at = anchor
  while at > floor and not passage.starts_sentence(at) {
    at -= 1
    word = passage.text(at)
    if word == ")" and at - 2 >= floor and passage.text(at - 2) == "(" {
      at -= 2  // "Restatement (Second) of Torts"
    } else if word == ":" and passage.text(at - 3) == ")" and passage.text(at - 2) == "of" {
      continue  // "Restatement (Third) of Torts: Prods. Liab."
    } else if is_signal(word) or not is_dated and ends_sentence(passage, at) {
      break
    } else if is_capitalized(word) and not is_opener(word)
        or starts_with_digit(word)
        or word == "§" and is_dated {
      start = at
    } else if not connectors.has(word)
        and not (is_dated
          and (passage.fits_title(at) or word is "section" | "sections" | "through")) {
      break
    }
  }

  start
}
