// Reads the name of a code, backward from the sign or the number that follows it.

import ../../findings { Code, CodeKind }
import ../text/boundaries { has_closing_period }
import ../text/limits { longest_code }
import ../text/passages { Passage }
import ../text/vocabulary {
  connectors, is_code_abbreviation, is_code_word, is_determiner, is_jurisdiction, is_opener,
  is_regulation_word, is_rules_abbreviation, numbers_its_titles,
}
import ../text/words {
  is_acronym, is_all_capitals, is_capitalized, is_year, number, starts_with_digit,
}
import ./sections { Unit }

// Returns where a name begins that lies within `floor..end`, or `end` if there's none. It begins at
// its title's number, or else at a word such as "Cal.", or else where its capitals do.
pub fn start_of_code(passage: Passage, floor: Int, end: Int) -> Int {
  var start = end, at = end
  while at > max(floor, end - longest_code) and (at == end or not passage.starts_sentence(at)) {
    at -= 1
    word = passage.text(at)
    if start < end and start == at + 1 and is_title_number(passage, at, end) { return at }
    if start < end
        and is_first_word(passage.text(start))
        and not is_part_of_place(passage, at, start) {
      break
    }

    if word == ")" and at - 2 > floor and passage.text(at - 3) == "Restatement" {
      at -= 2
    } else if is_capitalized(word) {
      if is_opener(word) and word != "Court" or is_determiner(word) { break }
      if has_closing_period(passage, at) and not continues_code(passage, at) { break }
      start = at
    } else if not is_inside_name(passage, at) {
      break
    }
  }

  start_of_restatement(passage, floor, start, end) else start
}

// A Restatement's subject may have any of a title's words, so `start..end` may be only its end.
pub fn start_of_restatement(passage: Passage, floor: Int, start: Int, end: Int) -> Int? {
  if start == end or is_first_word(passage.text(start)) or not is_capitalized(passage.text(start)) {
    return none
  }

  for at in reverse max(floor, end - longest_code)..start {
    word = passage.text(at)
    if passage.starts_sentence(at + 1) or has_closing_period(passage, at) { break }
    if word == "Restatement" and passage.text(at + 1) is "(" | "of" | "2d" | "3d" {
      return if passage.text(end - 1) is "Act" | "Code" { none } else { at }
    }

    if word is not "(" | ")" and not passage.fits_title(at) or number(word) is not none { break }
  }

  none
}

// A footnote's number touches the end of its sentence, or comes before a code that has no titles.
fn is_title_number(passage: Passage, at: Int, end: Int) -> Bool {
  if passage.text(at + 1) == "Cir." { return starts_with_digit(passage.text(at)) }
  number(passage.text(at).trim_end_chars(capitals)) is not none
    and not (passage.touches(at) and at > 0 and passage.has_period_before(at))
    and has_titles(passage, at + 1, end)
}

// Few states put a title before their statutes, but their session laws have a year there.
fn has_titles(passage: Passage, start: Int, end: Int) -> Bool {
  first = passage.text(start)
  match kind_of(plain_words(passage.quote(start, end))) {
    :constitution | :rules | :restatement => false
    :regulations => true
    :statutes => not is_jurisdiction(first)
      or numbers_its_titles(first)
      or is_year(passage.text(start - 1)) and passage.text(end - 1) is "Acts" | "Laws" | "Stat."
  }
}

const capitals = ascii_set("ABCD")

// Whether a code's name could end here, as it does in "Penal Code Ann." or "N.J.S.A."
pub fn names_code(passage: Passage, at: Int) -> Bool {
  word = passage.text(at)
  is_dotted_acronym = word.ends_with(".")
    and word.count(".") > 1
    and word == word.upper_ascii()
    and word is not "U.S." | "D.C."
  is_capitalized(word)
    and (is_code_word(word)
      or is_dotted_acronym
      or word.ends_with(".") and continues_code(passage, at))
}

// The last period of "Code Civ. Proc. § 425.16" doesn't end a sentence, so the section isn't bare.
pub fn continues_code(passage: Passage, at: Int) -> Bool {
  for before in reverse max(0, at - longest_code)..at {
    word = passage.text(before)
    if word is "Code" | "Laws" | "Stat." { return true }
    if word != "," and not word.ends_with(".") { break }
  }

  false
}

// Whether the name of some rules ends here, however it's spaced and dotted, as "Fed.R.Evid.", "Fed
// R Civ P" and "Sup. Ct. Rule" do.
pub fn ends_rules(passage: Passage, at: Int) -> Bool {
  last = passage.text(at).trim_suffix(".")
  if last is "Rule" | "Rules" {
    // "She went to the Sup. Ct. Rule 10 applies" has two sentences.
    start = start_of_code(passage, 0, at)
    return passage.text(start - 1) != "the"
      and (is_rules_abbreviation(passage.text(at - 1)) or says_rules(passage.quote(start, at)))
  }

  if last.ends_with("Proc") or last == "PROC" {
    return says_rules(passage.quote(start_of_code(passage, 0, at + 1), at + 1))
  }

  if not last.ends_with("Evid") and not last.ends_with("P") { return false }
  words = plain_words(passage.quote(max(at - 2, 0), at + 1))
  words.map(word => copy rules_abbreviation(word)) is [.., "r", "evid"] | [.., "r", _, "p"]
}

fn is_first_word(word: Str) -> Bool {
  is_jurisdiction(word) or word is "Restatement" | "Model" or is_acronym(word) and word != "L.R."
}

// Whether the word before `end` is one of several in capitals, as in "A VALID § 1983 THEORY".
pub fn is_in_heading(passage: Passage, end: Int) -> Bool {
  is_all_capitals(passage.text(end - 2)) and is_all_capitals(passage.text(end - 1))
}

// Whether a name goes on before a word that could begin it, as "W. Va.", "La. R.S." and "Chi.,
// Ill." do.
fn is_part_of_place(passage: Passage, at: Int, start: Int) -> Bool {
  if passage.text(start) is "Fed." | "U.S." | "U.S.C." | "Restatement" { return false }
  word = passage.text(at)
  if word == "," { return is_inside_name(passage, at) }
  is_jurisdiction(word)
    or is_capitalized(word) and word.size == 2 and word.ends_with(".")
    or is_acronym(word) and word.has('.') and word != "U.S."
}

// Whether a token that has no capital can stand inside a name.
fn is_inside_name(passage: Passage, at: Int) -> Bool {
  before = passage.text(at - 1)
  match passage.text(at) {
    // "Md. Code Ann., Crim. Law", but not "Brown Act, Gov't Code".
    "," => before == "Code"
      or is_capitalized(before) and before.ends_with(".") and is_code_abbreviation(before)
    ":" => passage.text(at - 3) == ")"              // "Restatement (Third) of Torts: Prods. Liab."
    "and" => is_jurisdiction(passage.text(at - 2))  // "Cal. Health and Safety Code"
    "2d" | "3d" => true
    word => connectors.has(word) or before == "of" and number(word) is not none  // "Act of 1933"
  }
}

const separators = ascii_set(" .,:()")

// Returns a name's words in lower case, the same however it's spaced. Initials are one word.
pub fn plain_words(name: Str) -> List<Text> {
  var words = List<Text>(), follows_initial = false
  for part in name.lower_ascii().split_in(separators) {
    if part.is_empty() { continue }
    is_initial = part.size == 1 and part[0].is_letter()
    if is_initial and follows_initial { words[words.size - 1].add(part) } else { words.push(part) }
    follows_initial = is_initial
  }

  words.map(word => if word is "usca" | "uscs" { "usc" } else { word })
}

// Whether any of a name's words shows that it's a code's.
pub fn has_code_word(words: [Text]) -> Bool {
  words.any(word => is_code_word(word) or is_code_word("{word}.") or is_regulation_word(word))
}

// `unit` is what the code's numbers count. "Sup. Ct. R." and "Pub. L. No." are the same without
// their signs.
pub fn identify_code(name: Str, unit: Unit) -> Code {
  words = plain_words(name)
  kind = if unit == :rule { CodeKind.rules } else { kind_of(words) }
  var key = ""
  for at, written in words {
    word = if kind == :rules { rules_abbreviation(written) } else { written[..] }
    if word == "no" or word == "r" and at == words.size - 1 { continue }
    if key.bytes.last()?.is_digit() == true and word[0].is_digit() { key.add(".") }
    key.add(word)
  }

  Code { kind, key }
}

// Whether a name has "R.", "Rule" or "Rules" in it.
pub fn says_rules(name: Str) -> Bool {
  plain_words(name).any(word => rules_abbreviation(word) == "r")
}

// Returns the one spelling of a word in the name of a set of rules.
pub fn rules_abbreviation(word: Str) -> Str {
  match word {
    "rule" | "rules" => "r"
    "proc" => "p"
    else => word
  }
}

pub fn kind_of(words: [Text]) -> CodeKind {
  if words.last() is some("const" | "constitution") { return :constitution }
  if words.has("restatement") { return :restatement }
  if words.any(word => is_regulation_word(word)) { return :regulations }

  // "Cal. Evid. Code" and "Cal. Code Civ. P." are statutes.
  is_rules = words.any(word => word is "r" | "lr" | "rule" | "rules")
    or words.last() is some("evid" | "p") and words.size > 1 and not words.has("code")
  if is_rules { :rules } else { :statutes }
}
