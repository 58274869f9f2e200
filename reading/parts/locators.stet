// Finds the locator of a source that isn't a case, which says what part of it is cited: the
// "§ 1983" of a statute, the "amend. XIV, § 1" of a constitution or the "at 4" of the record.

import ../text/passages { Passage }
import ../text/vocabulary {
  is_abbreviation, is_citation_abbreviation, is_claim_noun, is_code_word, is_company_ending,
  is_conjunction, is_determiner, is_division, is_opener, is_page_label, is_source_word,
}
import ../text/words {
  has_digit, is_capitalized, is_lettered, is_lower_case, number, starts_with_digit,
}
import ./codes { continues_code, ends_rules, names_code }
import ./pins { after_footnote, read_pins, spells_out_page }
import ./sections { Sign, no_sign, read_numbers, read_sign }

// Whether a source's name ends here, and its locator follows. "Executive Order 9066" is prose, and
// a bare "§ 1983" is left to bare.stet.
pub fn is_before_locator(passage: Passage, at: Int) -> Bool {
  word = passage.text(at)
  next = passage.text(at + 1)
  if not is_capitalized(word) { return false }
  if next == "§" and is_prose_before_section(passage, at) { return false }
  if next is "§" | "¶" {
    return not is_opener(word)
      and (is_abbreviation(word)
        or not word.ends_with(".")
        or is_source_word(word)
        or is_code_word(word)
        or continues_code(passage, at)
        or ends_rules(passage, at))
  }

  if is_before_division(passage, at) { return true }
  if word == "U.S.Const." { return true }
  if starts_with_digit(next) and ends_rules(passage, at) { return true }
  if not is_source_word(word) and not word.ends_with("L.Rev.") { return false }

  // Those are journals.
  if word == "Const." { return next is not "L." | "L.J." | "L.Q." | "Comment." }
  is_abbreviated = word.ends_with(".") or word == word.upper_ascii()
  if read_pins(passage, at + 1) is some(pins) {
    is_spelled_out = spells_out_page(passage, at, pins.end)
    return not is_time_of_day(passage, pins.end) and (is_abbreviated or not is_spelled_out)
  }

  is_abbreviated and (starts_with_digit(next) or next == "No.")
}

// Whether the number before this position is an hour, as in "filed the Complaint at 5:30 p.m."
fn is_time_of_day(passage: Passage, at: Int) -> Bool {
  unit = passage.text(if passage.text(at) == ":" { at + 2 } else { at })
  unit.replace(".", "").lower_ascii() is "am" | "pm" | "o'clock"
}

// Whether a code's name ends here, as in "Del. Code Ann. tit. 8" or "40 C.F.R. pt. 60".
fn is_before_division(passage: Passage, at: Int) -> Bool {
  if not starts_division(passage, at + 1) { return false }
  word = passage.text(at)
  division = passage.text(at + 1)

  // "42 U.S.C. Section 1983" is a citation, but "in the U.S.C. Section 1983 is" has two sentences.
  if not division.ends_with(".") {
    return is_code_word(word) and is_source_word(word) and number(passage.text(at - 1)) is not none
  }

  // The others are also found in prose, as in "American art. I think so" or "Rome c. 1500".
  is_legal = division is "ch." | "pt." | "r." | "tit."
  names_code(passage, at) or is_legal and not is_opener(word) and not is_determiner(word)
}

// Whether a part of a code and its number begin here, as in "ch. 93A", "art. IV" or "app. § 3".
fn starts_division(passage: Passage, at: Int) -> Bool {
  next = passage.text(at + 1).trim_suffix(".")
  begins_sentence = next is "A" | "I"
    and passage.text(at) is "app." | "art."
    and is_lower_case(passage.text(at + 2))
  if begins_sentence { return false }
  (starts_with_digit(next) or is_lettered(next) or next == "§") and is_division(passage.text(at))
}

// No code is named in "The § 1983 issue", "Doe's § 1983 theory", "a Fourth Amendment § 1983 claim"
// or "She sued Acme Inc. § 1983 gives a remedy."
fn is_prose_before_section(passage: Passage, at: Int) -> Bool {
  word = passage.text(at)
  if is_company_ending(word) { return not continues_code(passage, at) }
  if word.ends_with(".") or word == word.upper_ascii() or word == "Code" { return false }
  noun = passage.text(passage.after_parentheticals(at + 3))
  is_determiner(word) or is_claim_noun(noun)
}

// Returns the end of a locator, with all of any list or range of provisions in it.
pub fn end_of_numbers(passage: Passage, from: Int, ceiling: Int) -> Int {
  end = end_of_locator(passage, from, ceiling)
  sign = first_sign(passage, from, end) else return end
  last = read_numbers(passage, sign, ceiling).last() else return end
  if last.to > end { end_of_locator(passage, last.to, ceiling) } else { end }
}

fn first_sign(passage: Passage, from: Int, to: Int) -> Sign? {
  name = passage.text(from - 1)
  if name.lower_ascii() == "const." { return read_sign(passage, passage.skip_comma(from)) }

  needs_no_sign = name is "Evid." | "P." | "U.S.C." | "C.F.R." or ends_rules(passage, from - 1)
  if needs_no_sign and starts_with_digit(passage.text(from)) { return no_sign(:section, from) }

  read_sign(passage, from + try passage.tokens[from..to].find_where(token => token.text == "§"))
}

// Returns the end of a run such as "amend. XIV, § 1" or "12(b)(6)".
pub fn end_of_locator(passage: Passage, from: Int, ceiling: Int) -> Int {
  var end = from
  while end < ceiling and not passage.starts_sentence(end) {
    // After a period, "(a)" is still a subsection, but "(emphasis added)" isn't.
    if passage.tokens[end].gap == :touching
        and passage.after_parenthetical(end) is some(next)
        and next <= ceiling
        and (passage.after_one_word_parenthetical(end) is not none
          or not passage.text(end - 1).ends_with(".")) {
      end = next
    } else if is_locator(passage, end)
        or after_footnote(passage, end) == end + 1
        or passage.text(end) == "&" and after_footnote(passage, end + 1) is not none
        or passage.text(end) is "," | "&" | ":" | "et" and is_locator(passage, end + 1) {
      end += 1
    } else {
      break
    }
  }

  end
}

pub fn is_locator(passage: Passage, at: Int) -> Bool {
  word = passage.text(at)
  next = passage.text(at + 1)
  if follows_last_number(passage, at) { return false }
  if word == "at" or is_page_label(word) and passage.text(at - 1) == "at" {
    return next == "¶"
      or starts_with_digit(if is_page_label(next) { passage.text(at + 2) } else { next })
  }

  if starts_with_digit(word) { return not is_next_volume(passage, at) }
  word is "§" | "¶" | "No." | "Stat."
    or is_citation_abbreviation(word) and word is not "cert." | "cf." | "e.g."
    or starts_division(passage, at)
    or starts_division(passage, at - 1)
    or passage.is_word(at) and passage.text(at - 1) is "§" | "art." | "amend." | "No."
}

// Whether a sentence begins here, after a period such as that of "et seq.", "§ 1981a." or "app. A."
fn follows_last_number(passage: Passage, at: Int) -> Bool {
  before = passage.text(at - 1)
  if before == "seq." { return not is_lower_case(passage.text(at)) }
  is_number = has_digit(before) or is_part_letter(passage, at - 1)
  is_number and before.ends_with(".") and starts_with_digit(passage.text(at))
}

// Whether this is the "A." of "app. A.", and so is no initial.
pub fn is_part_letter(passage: Passage, at: Int) -> Bool {
  division = passage.text(at - 1)
  is_lettered(passage.text(at)) and is_lower_case(division) and is_division(division)
}

// In "§ 1983, 28 U.S.C. § 1331", the 28 begins another source. "124 Stat." only says where the same
// law is printed.
fn is_next_volume(passage: Passage, at: Int) -> Bool {
  before = passage.text(at - 1)
  next = passage.text(at + 1)
  (before == "," or is_conjunction(before))
    and number(passage.text(at)) is not none
    and is_capitalized(next)
    and next != "Stat."
}
