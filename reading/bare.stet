// Reads a bare section, such as "§ 2703(d)". Prose has those too, so only its place in the sentence
// makes it a citation.

import ./full { after_date }
import ./mentions { Found, OtherSource }
import ./others { is_locator, starts_with_digit }
import ./passages { Passage, is_citation_abbreviation, is_lower_case }
import ./pins { number }
import ./vocabulary { is_conjunction, is_signal }

// It only looks at the tokens `floor..ceiling`, which no other citation has taken.
pub fn read_bare(passage: Passage, floor: Int, at: Int, ceiling: Int) -> Found? {
  if passage.text(at) != "§" { return none }
  var link = at
  while link > floor and is_link(passage.text(link - 1)) { link -= 1 }
  is_signaled = has_signal(passage, link, at)
  if not is_signaled
      and not opens_clause(passage, at)
      and not is_in_list(passage, floor, link, at, ceiling) {
    return none
  }

  found = try read_section(passage, at, ceiling)
  if is_signaled or closes_clause(passage, found.to, ceiling) { found } else { none }
}

// A number has to follow the sign, since "§ II.A" is a part of the brief itself.
fn read_section(passage: Passage, from: Int, ceiling: Int) -> Found? {
  if passage.text(from) != "§" { return none }
  first = if passage.text(from + 1) == "§" { from + 2 } else { from + 1 }
  if first >= ceiling or not starts_with_digit(passage.text(first)) { return none }
  end = end_of_section(passage, first + 1, ceiling)
  to = if after_date(passage, end) is some(date_end) and date_end <= ceiling {
    date_end
  } else {
    end
  }

  // "§ 2000e." is the same source as "§ 2000e", but "et seq." keeps its period.
  var label = passage.quote(from, end)
  if label.ends_with(".") and not is_citation_abbreviation(passage.text(end - 1)) {
    _ = label.pop()
  }

  Found { from, to, cited: :other(OtherSource { label, author: [] }) }
}

// Returns the end of what follows a section's number, such as "(a)-(c), 2704 and 2705" or "cmt. b".
fn end_of_section(passage: Passage, from: Int, ceiling: Int) -> Int {
  var end = from, at = from
  while at < ceiling and passage.text(at) != "§" and not passage.starts_sentence(at) {
    word = passage.text(at)
    is_attached = at > end or passage.tokens[at].gap == :touching
    if is_attached and passage.after_parenthetical(at) == at + 3 and at + 3 <= ceiling {
      at += 3
      end = at
    } else if word is "," | "&" | "and" | "or" | "et" | "to" | "through" | "-" | "–" | "—" {
      at += 1
    } else if is_locator(passage, at)
        or passage.is_word(at) and at == end and (is_attached or passage.text(at - 1) == "cmt.") {
      at += 1
      end = at
    } else {
      break
    }
  }

  end
}

// Whether a token can stand between two citations of a list, as those of ", but see, e.g.," do.
fn is_link(word: Str) -> Bool { word == "," or is_conjunction(word) or is_signal(word) }

// Whether `from..to` has a signal that isn't prose, as "Generally," and "conflicts with" are.
fn has_signal(passage: Passage, from: Int, to: Int) -> Bool {
  for at in from..to {
    before = passage.text(at - 1)
    is_sure = match passage.text(at) {
      "See" | "Cf." | "cf." | "E.g." | "e.g." | "Accord" | "Compare" | "Contra" => true
      "see" | "accord" | "compare" | "contra" =>
        before is "But" | "but" or not passage.is_word(at - 1)
      "citing" | "quoting" => before is "(" | ";"
      "with" => before == "," and passage.text(0) == "Compare"
      else => false
    }

    if is_sure { return true }
  }

  false
}

// Whether a sentence or a parenthesis may begin here, after any footnote's number.
fn opens_clause(passage: Passage, at: Int) -> Bool {
  passage.starts_sentence(at)
    or passage.follows_period(at)
    or passage.text(at - 1) == "("
    or number(passage.text(at - 1)) is not none and passage.starts_sentence(at - 1)
}

// Whether the link at `from..to` follows a semicolon among citations, or follows a citation
// directly.
fn is_in_list(passage: Passage, floor: Int, from: Int, to: Int, ceiling: Int) -> Bool {
  if passage.text(from - 1) == ";" { return floor > 0 or ceiling < passage.tokens.size }
  if floor == 0 or from == to { return false }

  // The last citation may be in another's parenthetical, as in "A (quoting B), and".
  var end = passage.after_parentheticals(floor)
  while passage.text(end) == ")" { end = passage.after_parentheticals(end + 1) }
  end == from
}

// Whether only citations follow the one that ends at `from`, unlike in "§ 1981 and § 1983 apply."
fn closes_clause(passage: Passage, from: Int, ceiling: Int) -> Bool {
  var at = from
  loop {
    end = passage.after_parentheticals(at)
    word = passage.text(end)
    if word is "" | "." | ";" | ")" { return true }
    if passage.follows_period(end) and not is_lower_case(word) { return true }
    at = end
    while at != ceiling and is_link(passage.text(at)) { at += 1 }
    if at == ceiling { return true }

    // The next citation was in a parenthetical, so only a linking word shows that more follow.
    if at > ceiling { return passage.is_word(at - 1) }
    at = (read_section(passage, at, ceiling) else return false).to
  }
}
