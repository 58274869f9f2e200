// Reads the number of a provision, with its sign and its subsections, as in "§ 2703(c)(1)".

import ./passages { Passage, has_digit, is_capitalized, starts_with_digit }
import ./pins { number }
import ./vocabulary { is_division }

pub data Number {
  // As the index spells it, such as "§ 2703".
  text: Text,
  // The same for every spelling.
  key: Text,
  // What the index sorts it by.
  order: Text,
}

// A number that takes up the tokens `from..to`, with its subsections.
pub data Numbered { number: Number, from: Int, to: Int }

// What a number counts. A title or a chapter may have its own sections, and a part is any other
// division.
pub type Unit = section | rule | article | amendment | title | part

// What marks a number. `label` is how it's written, with any space after it.
pub data Sign { unit: Unit, label: Text, from: Int, to: Int }

pub fn read_sign(passage: Passage, from: Int) -> Sign? {
  word = passage.text(from)
  unit: Unit = match word.lower_ascii() {
    "§" | "sec." | "section" => :section
    "r." | "rule" => :rule
    "art." | "article" => :article
    "amend." | "amdt." | "amendment" => :amendment
    "ch." | "chapter" | "no." | "tit." | "title" => :title
    "c." => if word == "c." { :title } else { return none }  // "8 Del. C." is a name.
    else => if is_division(word) { :part } else { return none }
  }

  to = if word == "§" and passage.text(from + 1) == "§" { from + 2 } else { from + 1 }
  Sign { unit, label: if touches(passage, to) { word } else { "{word} " }, from, to }
}

// Reads the number after a sign. It only looks at the tokens before `ceiling`.
pub fn read_number(passage: Passage, sign: Sign, ceiling: Int) -> Numbered? {
  is_part = sign.unit is not :section | :rule
  word = passage.text(sign.to)
  if sign.to >= ceiling or not has_digit(word) and not (is_part and is_lettered(word)) {
    return none
  }

  end = end_of_numeral(passage, sign.to, ceiling)
  numeral = copy passage.quote(sign.to, end).trim_suffix(".").trim_suffix("'s")
  Numbered {
    number: identify_number(sign, numeral),
    from: sign.from,
    to: after_subsections(passage, end, ceiling),
  }
}

// "amend. XIV" and "Amdt. 14" are one number, which sorts after every article's.
fn identify_number(sign: Sign, numeral: Str) -> Number {
  plain = if sign.unit is :article | :amendment and roman_value(numeral) is some(value) {
    "{value}"
  } else {
    numeral.lower_ascii().replace("–", "-").replace(",", "")
  }

  key = match sign.unit {
    :section | :rule => plain
    :article | :amendment => "{sign.unit.name} {plain}"
    :title | :part => "{sign.label.trim().lower_ascii().replace(".", "")} {plain}"
  }

  Number {
    text: "{sign.label}{numeral}",
    key,
    order: if sign.unit == :amendment { key } else { plain },
  }
}

pub fn roman_value(numeral: Str) -> Int? {
  var total = 0, largest = 0
  for letter in reverse numeral.bytes {
    value = match letter {
      'I' => 1
      'V' => 5
      'X' => 10
      'L' => 50
      else => return none
    }

    total += if value < largest { -value } else { value }
    largest = max(largest, value)
  }

  if total > 0 { total } else { none }
}

// Such as the "A" of "app. A" or the "IV" of "art. IV".
pub fn is_lettered(word: Str) -> Bool {
  stem = word.trim_suffix(".")
  is_capitalized(stem) and (stem.size == 1 or roman_value(stem) is not none)
}

// A number may have several tokens, as "14:30", "25-21,185" and "1.401(k)-1" do.
fn end_of_numeral(passage: Passage, from: Int, ceiling: Int) -> Int {
  var end = from + 1
  while end + 1 < ceiling and touches(passage, end) and touches(passage, end + 1) {
    next = passage.text(end + 1).trim_suffix(".")
    if passage.text(end) == ":" and starts_with_digit(next)
        or passage.text(end) == "," and next.size == 3 and number(next) is not none {
      end += 2
    } else if is_subsection(passage, end, ceiling - 1)
        and touches(passage, end + 3)
        and starts_with_digit(passage.text(end + 3).strip_prefix("-") else "") {
      end += 4
    } else {
      break
    }
  }

  end
}

// Returns the end of a run such as "(c)(1)" or "(a)–(b), (d)".
fn after_subsections(passage: Passage, from: Int, ceiling: Int) -> Int {
  var end = from
  loop {
    var at = end
    if end > from and passage.text(at) == "," { at += 1 }
    if end > from and passage.text(at) is "and" | "or" | "&" | "to" | "-" | "–" { at += 1 }
    if not is_subsection(passage, at, ceiling) or passage.starts_sentence(at) { return end }
    end = at + 3
  }
}

// With a space before it, "(a)" is still a subsection, but "(2018)" and "(same)" aren't.
fn is_subsection(passage: Passage, at: Int, ceiling: Int) -> Bool {
  passage.after_parenthetical(at) == at + 3
    and at + 3 <= ceiling
    and not passage.text(at + 1).has('.')
    and (passage.text(at + 1).size < 4
      or touches(passage, at) and not has_digit(passage.text(at + 1)))
}

pub fn touches(passage: Passage, at: Int) -> Bool { passage.tokens.get(at)?.gap == :touching }
