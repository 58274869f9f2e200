// Says which provision of which code a source cites, once its place in the passage is known.

import ../../findings { Code }
import ../mentions { Found, OtherSource, ProvisionCitation }
import ../parts/codes {
  has_code_word, identify_code, is_in_heading, kind_of, names_code, plain_words, start_of_code,
}
import ../parts/pins { Pin }
import ../parts/printings { edition, find_printing }
import ../parts/sections {
  Number, Numbered, Sign, Unit, no_sign, numbers_after_id, read_numbers, read_sign,
  starts_bare_rule,
}
import ../text/boundaries { has_closing_period, start_of_last_sentence }
import ../text/limits { longest_code, longest_title }
import ../text/passages { Passage }
import ../text/vocabulary { is_jurisdiction, is_record_word, shows_rules }
import ../text/words { is_acronym, is_capitalized, number, starts_with_digit }

// A code's name, which runs with any title or chapter from `start` up to its number's sign.
type NumberedCode { start: Int, sign: Sign, numbers: List<Numbered> } where not numbers.is_empty()

fn NumberedCode.end(self) -> Int { @numbers[@numbers.size - 1].to }

// Reads the source at `from..to`, whose name may begin as early as `floor`. Returns a citation
// for each section that it lists, and none if it's another kind of source.
pub fn read_provisions(
  passage: Passage,
  floor: Int,
  from: Int,
  to: Int,
  source: OtherSource,
) -> List<Found> {
  cited =
    last_code(passage, floor, from, to, source) else return read_bare_sections(passage, from, to)

  // An article's title may name a provision.
  if find_printing(passage, cited.end(), to)?.group == :other_authorities { return [] }
  (code_name, own_numbers) = cited.name_and_numbers(passage)
  var numbers = own_numbers + repeated_signs(passage, cited.sign.unit, cited.end(), to)
  numbers[0].from = start_with_act(passage, from, cited.start)
  numbers[numbers.size - 1].to = to
  to_provisions(identify_code(code_name, cited.sign.unit), code_name, source.author, numbers)
}

// The last code counts, since "Sherman Act Section 2, 15 U.S.C. § 2" names its act first.
fn last_code(
  passage: Passage,
  floor: Int,
  from: Int,
  to: Int,
  source: OtherSource,
) -> NumberedCode? {
  var last: NumberedCode? = none, at = from + 1
  while at < to {
    if read_numbered_code(passage, last?.end() else floor, from, at, to, source) is some(found) {
      at = found.end()
      last = found
    } else {
      at += 1
    }
  }

  if last is none { read_whole_constitution(passage, floor, to) } else { last }
}

// A chapter that's cited with no section goes in its code's name, so that an "Id. § 2" after "Mass.
// Gen. Laws ch. 93A" is a section of that chapter.
fn NumberedCode.name_and_numbers(self, passage: Passage) -> (Text, List<Numbered>) {
  name = passage.quote(@start, @sign.from)
  if @sign.unit != :title or starts_with_digit(name) { return (name, @numbers) }
  var numbers = copy @numbers
  numbers[0].number = Number { unit: :title, text: "", key: "", order: "" }
  ("{name} {@numbers[0].number.text},", numbers)
}

// An act's name before the code is a part of the citation, but the end of the sentence before
// isn't.
fn start_with_act(passage: Passage, from: Int, code_start: Int) -> Int {
  has_act = from < code_start and passage.text(code_start - 1) == ","
  if has_act { start_of_last_sentence(passage, from, code_start) } else { code_start }
}

// Only the first has the words that a later "supra" may use, since once is enough.
fn to_provisions(
  code: Code,
  code_name: Str,
  author: [Text],
  take numbers: List<Numbered>,
) -> List<Found> {
  var found = List<Found>()
  for at, numbered in take numbers {
    citation = ProvisionCitation {
      code,
      code_name,
      number: numbered.number,
      author: if at == 0 { copy author } else { [] },
    }

    found.push(Found { from: numbered.from, to: numbered.to, cited: :provision(citation) })
  }

  found
}

// With a date, a section may have been read with a word of prose, as in "Her § 2703 (2018) claim".
fn read_bare_sections(passage: Passage, from: Int, to: Int) -> List<Found> {
  at = if starts_bare_rule(passage, from) {
    from
  } else {
    from + (passage.tokens[from..to].find_where(token => token.text == "§") else return [])
  }

  if at > from {
    end = passage.trim_comma(at)
    has_name = end == at and start_of_code(passage, from, end) < end
    is_book = has_author(passage, from, end) or edition(passage, at, to) is not none
    if has_name or is_book or passage.text(to - 1) != ")" { return [] }
  }

  sign = read_sign(passage, at) else return []
  var numbers = read_numbers(passage, sign, to)
  if numbers.is_empty() or not starts_with_digit(passage.text(sign.to)) { return [] }
  numbers.append(repeated_signs(passage, sign.unit, numbers[numbers.size - 1].to, to))
  numbers[numbers.size - 1].to = to
  numbers.map(numbered => Found {
    from: numbered.from,
    to: numbered.to,
    cited: :bare_section(numbered.number),
  })
}

// Reads the Id. at `from..to` again, as a citation for each section that it gives.
pub fn read_id_sections(passage: Passage, from: Int, to: Int, pin: Pin) -> List<Found> {
  var parts = numbers_after_id(passage, from + 1).map(numbered => Found {
    from: numbered.from,
    to: numbered.to,
    cited: :next_section(numbered.number),
  })

  some(:next_section(first)) = parts.first()?.cited else return []
  parts[0] = Found { from, to: parts[0].to, cited: :id(pin, first) }
  parts[parts.size - 1].to = to
  parts
}

// Reads the rest of "§ 1, § 2" or of "art. I, § 8, amend. IV".
fn repeated_signs(passage: Passage, unit: Unit, from: Int, to: Int) -> List<Numbered> {
  var numbers = List<Numbered>(), at = from
  while at < to {
    if read_sign(passage, at) is some(sign) and (sign.unit == unit or sign.unit == :amendment) {
      if unit is not :title | :part { numbers.append(read_numbers(passage, sign, to)) }
      at = max(sign.to, numbers.last()?.to else 0)
    } else {
      at += 1
    }
  }

  numbers
}

// Reads the code whose name ends before `at`, if a sign or a number of the source at `from..to` is
// there.
fn read_numbered_code(
  passage: Passage,
  floor: Int,
  from: Int,
  at: Int,
  to: Int,
  source: OtherSource,
) -> NumberedCode? {
  written = read_sign(passage, at)
  is_signless = starts_with_digit(passage.text(at)) and read_sign(passage, at - 1) is none
  if written is none and not is_signless { return none }
  end = if written is none { at } else { passage.trim_comma(at) }
  start = start_of_code(passage, floor, end)
  if start == end or is_in_record(passage, start, end) { return none }

  // The initials are a party's in "Brief for N.L.R.B. 12".
  if source.kind == :record and written is none and passage.text(start - 1) == "for" { return none }
  words = plain_words(passage.quote(start, end))
  var sign = written else no_sign(if is_numbered_law(words) { :title } else { :section }, at)
  if not is_code(passage, from, start, end, sign, to) { return none }
  if source.kind == :record and sign.unit == :part and not has_code_word(words) { return none }

  // A title or a chapter belongs to the code's name if another sign follows it.
  loop {
    numbers = read_numbers(passage, sign, to)
    next = passage.skip_comma(numbers.last()?.to else sign.to)
    may_nest = sign.unit is not :section | :rule and kind_of(words) != :constitution
    if may_nest and next < to and read_sign(passage, next) is some(inner) {
      sign = inner
    } else if numbers.is_empty() {
      return none
    } else if is_capitalized(passage.text(next)) and next < to and next == sign.to + 1
        or passage.text(sign.to) == "P." {
      return none  // "Communications Act 18 U.S.C." and "Fed. R. App. P." go on.
    } else {
      return NumberedCode { start, sign, numbers }
    }
  }
}

// Reads a "U.S. Const." that ends at `end`, with no article or amendment.
fn read_whole_constitution(passage: Passage, floor: Int, end: Int) -> NumberedCode? {
  if passage.text(end - 1).lower_ascii() != "const." { return none }
  start = start_of_code(passage, floor, end)
  if start == end { return none }
  is_preamble = passage.text(end) is "pmbl." | "preamble" | "preamble."
  text: Text = if is_preamble { "pmbl." } else { "" }
  NumberedCode {
    start,
    sign: no_sign(:part, end),
    numbers: [
      Numbered { number: Number { unit: :part, text, key: text, order: "" }, from: end, to: end },
    ],
  }
}

// "Fed. R. App. P." and "Exec. Order" have the record's words too.
fn is_in_record(passage: Passage, start: Int, end: Int) -> Bool {
  last = passage.text(end - 1)
  is_record_word(last) and not (last == "Order" and passage.text(end - 2).starts_with("Exec"))
    or passage.tokens[start..end].any(
      token => is_record_word(token.text) and token.text is not "R" | "R." | "App." | "Order"
    )
}

// Whether each number in this series is a law of its own, which may have sections.
fn is_numbered_law(words: [Text]) -> Bool {
  words is [.., "pub", "l"] | [.., "public", "law"] | [.., "order" | "ordinance" | "proclamation"]
}

// Tells a code from a book, a journal or the record, by its name and the sign after it.
fn is_code(passage: Passage, from: Int, start: Int, end: Int, sign: Sign, to: Int) -> Bool {
  words = plain_words(passage.quote(start, end))
  last = passage.text(end - 1)
  if kind_of(words) == :constitution {
    return not sign.label.is_empty()
      and not (last == "Constitution" and has_author(passage, from, start))
  }

  if words.has("restatement") {
    return sign.unit == :section
      and passage.text(end) is not "2d" | "3d"
      and not (sign.label.is_empty() and has_author(passage, from, start))
  }

  if words.last() is some("usc" | "cfr") or is_numbered_law(words) and sign.unit == :title {
    return true
  }

  is_encyclopedia =
    passage.tokens[max(from, end - longest_code)..end].any(token => token.text is "Jur." | "C.J.S.")
  if is_encyclopedia or sign.label == "No. " or edition(passage, end, to) is not none {
    return false
  }

  if sign.label.is_empty() {
    return is_code_before_number(passage, from, start, end, words)
  }

  if sign.label == "R. " {
    return is_jurisdiction(passage.text(start)) or words.any(word => shows_rules(word))
  }

  if is_acronym(last) and not is_in_heading(passage, end)
      or has_code_word(words.filter(word => word is not "law" | "laws")) {
    return true
  }

  // "N.Y. Penal Law" is a code, but "Jo Doe, Criminal Law" isn't.
  not has_author(passage, from, start)
    and (has_code_word(words)
      or sign.unit == :rule and sign.from == end
      or last.ends_with(".") and not has_closing_period(passage, end - 1) and last != "Cong.")
}

// With no sign, the number could be a page, as it is in "The Common Law 1" and "A.R. 12".
fn is_code_before_number(passage: Passage, from: Int, start: Int, end: Int, words: [Text]) -> Bool {
  first = passage.text(start)
  last = passage.text(end - 1)
  is_placed = is_jurisdiction(first) or starts_with_digit(first)
  if is_periodical(passage, end) { return false }
  if kind_of(words) == :rules {
    return is_jurisdiction(first) or not has_author(passage, from, start)
  }

  names_code(passage, end - 1)
    and not has_author(passage, from, start)
    and (is_placed
      or last is "Code" | "Rul."
      or is_acronym(last)
        and last.replace(".", "").size > 2
        and not is_record_word(last.replace(".", ""))
      or passage.text(end).trim_suffix(".").has('.'))
}

// Whether the name of a series of numbered pages ends before this position.
fn is_periodical(passage: Passage, end: Int) -> Bool {
  last = passage.text(end - 1)
  before = passage.text(end - 2)
  last is "L." | "J." | "Q." | "A.L.R."
    or ["Rev.", ".J.", ".L.", ".Q.", "T.S."].any(ending => last.ends_with(ending))
      and last != "G.L."
    or last == "Stat." and number(before) is not none
    or before == "Fed." and last == "Reg."
    or before == "Cong." and last == "Rec."
}

fn has_author(passage: Passage, from: Int, start: Int) -> Bool {
  for at in start_of_last_sentence(passage, max(from, start - longest_title), start)..start {
    if passage.text(at) == ","
        and passage.text(at - 1) != "Act"
        and not starts_with_digit(passage.text(at - 1)) {
      return true
    }
  }

  false
}
