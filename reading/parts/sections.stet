// Reads the numbers of provisions, with their sign and subsections, as in "§§ 2703(d), 2705".

import ../text/passages { Passage }
import ../text/vocabulary { is_and, is_code_word, is_conjunction, is_division }
import ../text/words {
  has_digit, is_capitalized, is_lettered, is_lower_case, number, roman_value, starts_with_digit,
}

pub data Number {
  unit: Unit,
  // As the index spells it, such as "§ 2703".
  text: Text,
  // The same for every spelling.
  key: Text,
  // What the index sorts it by.
  order: Text,
  // The first and last of the whole numbers that it takes in, if it's one or a range of them.
  bounds: (Int, Int)? = none,
}

// A number that takes up the tokens `from..to`, with its subsections.
pub data Numbered { number: Number, from: Int, to: Int }

// What a number counts. A title or a chapter may have its own sections, and a part is any other
// division.
pub type Unit = section | rule | article | amendment | title | part

// What marks a number. `label` is how it's written for one, with any space after it, and `plural`
// is how it's written here, if that's for several.
pub data Sign { unit: Unit, label: Text, plural: Text? = none, from: Int, to: Int }

table singular(word: Str) -> Str? {
  "amdts."   => "amdt."
  "Amdts."   => "Amdt."
  "amends."  => "amend."
  "Amends."  => "Amend."
  "arts."    => "art."
  "Arts."    => "Art."
  "Rules"    => "Rule"
  "secs."    => "sec."
  "sections" => "section"
  "Sections" => "Section"
  else       => none
}

pub fn read_sign(passage: Passage, from: Int) -> Sign? {
  written = passage.text(from)
  word = singular(written) else written
  unit: Unit = match word.lower_ascii() {
    "§" | "sec." | "section" => :section
    "r." | "rule" => :rule
    "art." | "article" => :article
    "amend." | "amdt." | "amendment" => :amendment
    "ch." | "chapter" | "no." | "tit." | "title" => :title
    "c." => if word == "c." { :title } else { return none }  // "8 Del. C." is a name.
    else => if is_division(word) { :part } else { return none }
  }

  to = if word == "§" and passage.text(from + 1) == "§" { from + 2 } else { from + 1 }
  space = if passage.touches(to) { "" } else { " " }
  is_plural = word != written or to > from + 1
  plural = if is_plural { some("{written.repeat(to - from)}{space}") } else { none }
  Sign { unit, label: "{word}{space}", plural, from, to }
}

// Stands for the sign that's left out before a number, as in "18 USC 2703".
pub fn no_sign(unit: Unit, at: Int) -> Sign { Sign { unit, label: "", from: at, to: at } }

// "Rule 11 Sanctions" is a title, and "Rule 11 of the Federal Rules" gives its code.
pub fn starts_bare_rule(passage: Passage, at: Int) -> Bool {
  if passage.text(at) is not "Rule" | "Rules" or not starts_with_digit(passage.text(at + 1)) {
    return false
  }

  next = passage.text(passage.after_parentheticals(at + 2))
  passage.text(at + 1).ends_with(".") or not is_capitalized(next) and next != "of"
}

// Reads the "§ 2703(c)(1)" or the "art. III" that follows an Id. here.
pub fn numbers_after_id(passage: Passage, from: Int) -> List<Numbered> {
  var at = passage.skip_comma(from)
  if passage.text(at) == "at" { at += 1 }
  sign = read_sign(passage, at) else return []
  if sign.unit == :part or passage.starts_sentence(at) or sign.label == "no. " { return [] }
  numbers = read_numbers(passage, sign, passage.tokens.size)
  last = numbers.last() else return []
  if passage.text(at) == "§" or passage.text(last.to - 1).ends_with(".") { return numbers }

  // "Id. Art. III says so" has two sentences, and a number before a capital is a volume.
  next = passage.text(last.to)
  if is_capitalized(next) or is_capitalized(sign.label) and is_lower_case(next) {
    []
  } else {
    numbers
  }
}

// A number as it's written. A range that's spelled out, as "2701 to 2712" is, has a link and a
// last.
type Member { first: Text, link: Text = "", last: Text = "", from: Int, to: Int }

// Reads each number of the list after a sign. It only looks at the tokens before `ceiling`.
pub fn read_numbers(passage: Passage, sign: Sign, ceiling: Int) -> List<Numbered> {
  var members: List<Member> = [read_member(passage, sign, sign.to, ceiling) else return []]
  members[0].from = sign.from
  read_run(passage, sign, ceiling, edit members)
  while sign.plural is some(plural) and plural.starts_with("§§") {
    members.append(after_semicolon(passage, sign, members[members.size - 1], ceiling) else break)
  }

  // "§§ 2-207, 2-208" has two sections, but "§§ 1-7, 12-27" has two ranges.
  var beginnings = Map<Text, Int>()
  for member in members { beginnings.increment(cut_at_dash(member.first).0) }
  members.map(member => {
    may_be_range = beginnings[cut_at_dash(member.first).0] == 1
      and (sign.plural is not none or sign.label.is_empty() and member.first.contains("–"))
    range = if may_be_range or not member.link.is_empty() {
      identify_range(sign, member)
    } else {
      none
    }

    Numbered {
      number: range else identify_number(sign, member.first),
      from: member.from,
      to: member.to,
    }
  })
}

// Adds the members that commas or an "and" join to the last one.
fn read_run(passage: Passage, sign: Sign, ceiling: Int, edit members: List<Member>) {
  while sign.unit is not :title | :part {
    previous = members[members.size - 1]
    var at = passage.skip_comma(previous.to)
    is_last = is_conjunction(passage.text(at)) and passage.text(at) != "but"
    if is_last { at += 1 }
    if at == previous.to { break }
    member = read_later_member(passage, sign, previous, at, ceiling) else break
    is_expected = sign.plural is not none and (is_last or not previous.first.contains("–"))
    if is_outside_list(passage, member, is_expected) { break }
    members.push(member)
    if is_last { break }
  }
}

// Reads the members after a semicolon that follows `previous`. A semicolon also comes before prose
// and other citations, so they have to end as a citation does.
fn after_semicolon(passage: Passage, sign: Sign, previous: Member, ceiling: Int) -> List<Member>? {
  if passage.text(previous.to) != ";" { return none }
  at = if is_and(passage.text(previous.to + 1)) { previous.to + 2 } else { previous.to + 1 }
  first = try read_later_member(passage, sign, previous, at, ceiling)

  // "2-ER-104" and "7-Eleven" have a name in them.
  if first.first.split('-').any(part => part.size > 1 and is_capitalized(part)) { return none }
  var members: List<Member> = [first]
  read_run(passage, sign, ceiling, edit members)
  end = members[members.size - 1].to
  next = passage.text(end)
  runs_on = next == "§"
    or next == "," and (passage.touches(end + 1) or is_code_word(passage.text(end + 1)))
    or passage.is_word(end) and not is_conjunction(next) and next is not "et" | "with"
  if runs_on and not passage.text(end - 1).ends_with(".") { none } else { members }
}

// One that opens with a hyphen or a point repeats the section before it, up to its last such mark.
fn read_later_member(
  passage: Passage,
  sign: Sign,
  previous: Member,
  from: Int,
  ceiling: Int,
) -> Member? {
  word = passage.text(from)
  if sign.unit is not :section | :rule or starts_with_digit(word) {
    return read_member(passage, sign, from, ceiling)
  }

  // The mark is a token of its own if it's a point, or if a line ends after it.
  is_apart = word == "." and passage.touches(from + 1)
    or word is "-" | "–" and passage.tokens.get(from + 1)?.gap.starts_line() == true
  if not is_apart and word.chars.first() is not some('-' | '–') { return none }
  member = try read_member(passage, sign, if is_apart { from + 1 } else { from }, ceiling)
  digits = member.first.trim_prefix("-").trim_prefix("–")
  if not starts_with_digit(digits) { return none }
  mark = if word == "." { "." } else { "-" }
  Member { ..member, first: "{try previous.stem(mark)}{mark}{digits}", from }
}

// Returns what comes before the last such mark in its number. Of a range, that's its last number,
// unless that one is shortened too.
fn Member.stem(self, mark: Str) -> Text? {
  (low, high) = @first.replace("-.", "–.").cut_text("–")
  for numeral in [@last[..], high else "", low] {
    if numeral.bytes.find_last(mark[0]) is some(end) and end > 0 { return numeral[..end] }
  }

  // "2000e–2" may have a dash for its hyphen.
  if mark == "-" and high is not none { low } else { none }
}

// The last number is a volume in "§ 1983, 28 U.S.C. § 1331", and prose in "§ 1983, 12 inmates
// sued".
fn is_outside_list(passage: Passage, member: Member, is_expected: Bool) -> Bool {
  next = passage.text(member.to)
  if passage.text(member.to - 1).ends_with(".") or passage.text(member.to - 1) == ")" {
    return false
  }

  is_capitalized(next)
    or is_lower_case(next)
      and not is_expected
      and not is_conjunction(next)
      and next is not "et" | "with"
}

fn read_member(passage: Passage, sign: Sign, from: Int, ceiling: Int) -> Member? {
  word = passage.text(from)
  if from >= ceiling
      or not has_digit(word) and not (sign.unit is not :section | :rule and is_lettered(word)) {
    return none
  }

  (first, to) = read_numeral(passage, from, ceiling, sign)
  next = passage.text(to)

  // The link is a part of the last number's token in "§§ 2703(d)–2705" and "§§ 16-5-1 to -5".
  is_linked = next is "to" | "through" | "-" | "–" | "—"
  at = if is_linked { to + 1 } else { to }
  has_last = at < ceiling
    and not passage.text(to - 1).ends_with(".")
    and (is_linked and starts_with_digit(passage.text(at))
      or passage.text(at).chars.first() is some('-' | '–') and has_digit(passage.text(at)))
  if sign.plural is none or not has_last { return Member { first, from, to } }
  (last, end) = read_numeral(passage, at, ceiling, sign)
  if is_linked {
    Member { first, link: if is_lower_case(next) { " {next} " } else { next }, last, from, to: end }
  } else {
    Member { first, link: "–", last: last.trim_prefix("-").trim_prefix("–"), from, to: end }
  }
}

// Returns a number without its subsections, and the position after them.
fn read_numeral(passage: Passage, from: Int, ceiling: Int, sign: Sign) -> (Text, Int) {
  end = end_of_numeral(passage, from, ceiling, sign)
  numeral = copy passage.quote(from, end).trim_suffix(".").trim_suffix("'s")
  (numeral, after_subsections(passage, end, ceiling))
}

fn cut_at_dash(numeral: Str) -> (Str, Str?) {
  numeral.cut_text(
    if numeral.contains("–") { "–" } else if numeral.contains("--") { "--" } else { "-" }
  )
}

// Returns none if it doesn't go upward, as "2000e-2" doesn't. "2701–12" ends at 2712.
fn identify_range(sign: Sign, member: Member) -> Number? {
  (first, rest) = if member.link.is_empty() {
    cut_at_dash(member.first)
  } else {
    (member.first[..], some(member.last[..]))
  }

  last = try rest
  text = "{sign.plural else ""}{member.first}{member.link}{member.last}"
  start = identify_number(sign, first)
  if start.bounds is some((low, _)) and number(last) is not none {
    high = try number("{first[..max(first.size - last.size, 0)]}{last}")
    if high <= low { return none }
    return Number {
      unit: sign.unit,
      text,
      key: "{low}-{high}",
      order: start.order,
      bounds: (low, high),
    }
  }

  is_upward = last.starts_with(".") or leading_number(first) <= leading_number(last)
  if member.link.is_empty() and not is_upward { return none }
  Number {
    unit: sign.unit,
    text,
    key: "{start.key}-{identify_number(sign, last).key}",
    order: start.order,
  }
}

fn leading_number(numeral: Str) -> Int {
  number(numeral[..numeral.bytes.find_where(c => not c.is_digit()) else numeral.size])
    else roman_value(numeral)
    else 0
}

// "amend. XIV" and "Amdt. 14" are one number, which sorts after every article's.
fn identify_number(sign: Sign, numeral: Str) -> Number {
  plain = if sign.unit is :article | :amendment and roman_value(numeral) is some(value) {
    "{value}"
  } else {
    numeral.lower_ascii().replace("–", "-").replace(",", "")
  }

  key = match sign.unit {
    :section | :rule => plain
    :article | :amendment => "{sign.unit.name} {plain}"
    :title | :part => "{sign.label.trim().lower_ascii().replace(".", "")} {plain}"
  }

  Number {
    unit: sign.unit,
    text: "{sign.label}{numeral}",
    key,
    order: if sign.unit == :amendment { key } else { plain },
    bounds: number(key).map(whole => (whole, whole)),
  }
}

// A number may have several tokens, as "14:30", "25-21,185" and "1.401(k)-1" do.
fn end_of_numeral(passage: Passage, from: Int, ceiling: Int, sign: Sign) -> Int {
  var end = from + 1
  while end + 1 < ceiling and passage.touches(end) and passage.touches(end + 1) {
    next = passage.text(end + 1).trim_suffix(".")
    if passage.text(end) == ":" and starts_with_digit(next)
        or passage.text(end) == ","
          and sign.plural is none
          and next.size == 3
          and number(next) is not none {
      end += 2
    } else if after_subsection(passage, end, ceiling - 1) is some(rest)
        and (sign.plural is none or is_treasury_number(passage.text(from), passage.text(rest)))
        and passage.touches(rest)
        and starts_with_digit(passage.text(rest).strip_prefix("-") else "") {
      end = rest + 1
    } else {
      break
    }
  }

  end
}

// Tells "§§ 1.401(k)-1" from the ranges "§§ 2703(d)-2705" and "§§ 1.1(a)-1.5", by what comes before
// and after the subsection.
fn is_treasury_number(before: Str, after: Str) -> Bool {
  before.has('.') and not after.trim_suffix(".").has('.')
}

// Returns the end of a run such as "(c)(1)" or "(a)–(b), (d)".
fn after_subsections(passage: Passage, from: Int, ceiling: Int) -> Int {
  var end = from
  loop {
    var at = if end > from { passage.skip_comma(end) } else { end }
    if end > from and passage.text(at) is "and" | "or" | "&" | "to" | "-" | "–" { at += 1 }
    next = after_subsection(passage, at, ceiling) else return end
    if passage.starts_sentence(at) { return end }
    end = next
  }
}

// With a space before it, "(a)" is still a subsection, but "(2018)" and "(same)" aren't.
fn after_subsection(passage: Passage, at: Int, ceiling: Int) -> Int? {
  end = try passage.after_one_word_parenthetical(at)
  label = passage.text(at + 1)
  if end > ceiling or label.has('.') { return none }
  if label.size < 4 or passage.touches(at) and not has_digit(label) { end } else { none }
}
