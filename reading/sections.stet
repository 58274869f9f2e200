// Reads the number of a provision, with its sign and its subsections, as in "§ 2703(c)(1)".

import ./passages { Passage, has_digit, starts_with_digit }
import ./pins { number }

pub data Number {
  // As the index spells it, such as "§ 2703".
  text: Text,
  // The same for every spelling.
  key: Text,
  // What the index sorts it by.
  order: Text,
}

// A number that takes up the tokens `from..to`, with its subsections.
pub data Numbered { number: Number, from: Int, to: Int }

// What marks a number. `label` is how it's written, with any space after it.
pub data Sign { label: Text, from: Int, to: Int }

pub fn read_sign(passage: Passage, from: Int) -> Sign? {
  word = passage.text(from)
  if word.lower_ascii() is not "§" | "sec." | "section" { return none }
  to = if word == "§" and passage.text(from + 1) == "§" { from + 2 } else { from + 1 }
  Sign { label: if touches(passage, to) { word } else { "{word} " }, from, to }
}

// Reads the number after a sign. It only looks at the tokens before `ceiling`.
pub fn read_number(passage: Passage, sign: Sign, ceiling: Int) -> Numbered? {
  if sign.to >= ceiling or not has_digit(passage.text(sign.to)) { return none }
  end = end_of_numeral(passage, sign.to, ceiling)
  numeral = copy passage.quote(sign.to, end).trim_suffix(".").trim_suffix("'s")
  key = numeral.lower_ascii().replace("–", "-").replace(",", "")
  Numbered {
    number: Number { text: "{sign.label}{numeral}", key, order: key },
    from: sign.from,
    to: after_subsections(passage, end, ceiling),
  }
}

// A number may have several tokens, as "14:30", "25-21,185" and "1.401(k)-1" do.
fn end_of_numeral(passage: Passage, from: Int, ceiling: Int) -> Int {
  var end = from + 1
  while end + 1 < ceiling and touches(passage, end) and touches(passage, end + 1) {
    next = passage.text(end + 1).trim_suffix(".")
    if passage.text(end) == ":" and starts_with_digit(next)
        or passage.text(end) == "," and next.size == 3 and number(next) is not none {
      end += 2
    } else if is_subsection(passage, end, ceiling - 1)
        and touches(passage, end + 3)
        and starts_with_digit(passage.text(end + 3).strip_prefix("-") else "") {
      end += 4
    } else {
      break
    }
  }

  end
}

// Returns the end of a run such as "(c)(1)" or "(a)–(b), (d)".
fn after_subsections(passage: Passage, from: Int, ceiling: Int) -> Int {
  var end = from
  loop {
    var at = end
    if end > from and passage.text(at) == "," { at += 1 }
    if end > from and passage.text(at) is "and" | "or" | "&" | "to" | "-" | "–" { at += 1 }
    if not is_subsection(passage, at, ceiling) or passage.starts_sentence(at) { return end }
    end = at + 3
  }
}

// With a space before it, "(a)" is still a subsection, but "(2018)" and "(same)" aren't.
fn is_subsection(passage: Passage, at: Int, ceiling: Int) -> Bool {
  passage.after_parenthetical(at) == at + 3
    and at + 3 <= ceiling
    and not passage.text(at + 1).has('.')
    and (passage.text(at + 1).size < 4
      or touches(passage, at) and not has_digit(passage.text(at + 1)))
}

pub fn touches(passage: Passage, at: Int) -> Bool { passage.tokens.get(at)?.gap == :touching }
