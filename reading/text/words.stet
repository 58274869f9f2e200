// Tells what a word is by its letters and digits alone. The rest of reading/ is built on this.

import unicode

pub fn is_capitalized(word: Str) -> Bool {
  var rest = word
  rest.next_char() is some(first) and unicode.is_upper(first)
}

pub fn is_lower_case(word: Str) -> Bool {
  var rest = word
  rest.next_char() is some(first) and unicode.is_lower(first)
}

pub fn is_all_capitals(word: Str) -> Bool {
  is_capitalized(word) and not word.has('.') and word == word.upper_ascii()
}

// Such as "U.C.C." or "ERISA".
pub fn is_acronym(word: Str) -> Bool {
  word.replace(".", "").size > 1
    and word.bytes.all(c => c is 'A'..='Z' | '.')
    and (word.count(".") > 1 or not word.has('.') and word is not "CODE" | "LAW" | "LAWS")
}

pub fn starts_with_digit(word: Str) -> Bool { word.get(0)?.is_digit() == true }

pub fn ends_in_digit(word: Str) -> Bool { word.bytes.last() is some(last) and last.is_digit() }

pub fn has_digit(word: Str) -> Bool { word.bytes.any(c => c.is_digit()) }

// A period after a number ends the sentence, and isn't part of the citation.
pub fn without_final_period(text: Str) -> Str {
  if text.strip_suffix(".") is some(stem) and ends_in_digit(stem) { stem } else { text }
}

pub fn number(word: Str) -> Int? {
  if word.get(0)?.is_digit() == true { word.to_int() } else { none }
}

// Returns the first page of "495", "495.", "495-96" or "495n.3". In "495.3", the 3 is a footnote's
// mark.
pub fn page_number(word: Str) -> Int? {
  if not starts_with_digit(word) { return none }  // Most words end here.
  (page, note) = word.cut_text("n.")
  (pages, footnote) = (if starts_with_digit(note else "") { page } else { word }).cut('.')
  if footnote is some(mark) and not mark.is_empty() and number(mark) is none { return none }
  (first, last) = pages.cut_text(if word.contains("–") { "–" } else { "-" })
  if last is some(digits) and number(digits.trim_prefix("-")) is none {
    none
  } else {
    number(first)
  }
}

pub fn is_year(word: Str) -> Bool { word.size == 4 and number(word) is not none }

pub fn roman_value(numeral: Str) -> Int? {
  var total = 0, largest = 0
  for letter in reverse numeral.bytes {
    value = match letter {
      'I' => 1
      'V' => 5
      'X' => 10
      'L' => 50
      else => return none
    }

    total += if value < largest { -value } else { value }
    largest = max(largest, value)
  }

  if total > 0 { total } else { none }
}

// Such as the "A" of "app. A" or the "IV" of "art. IV".
pub fn is_lettered(word: Str) -> Bool {
  stem = word.trim_suffix(".")
  is_capitalized(stem) and (stem.size == 1 or roman_value(stem) is not none)
}
