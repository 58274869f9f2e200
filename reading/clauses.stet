// Reads what stands where a citation belongs, after "See" or in a list of citations, but has no
// volume, page or section to know it by.

import ./bare { read_code }
import ./full { after_date }
import ./mentions { Found }
import ./names { short_name }
import ./others { is_in_title, other_source }
import ./passages { Passage, is_capitalized }
import ./shorthand { by_name }
import ./vocabulary {
  is_abbreviation, is_code_abbreviation, is_code_word, is_signal, is_source_word,
}

// "See Brown." is a short name, and any other title is a source that isn't a case. It only looks at
// the tokens `floor..ceiling`, which no other citation has taken.
pub fn read_clause(passage: Passage, floor: Int, at: Int, ceiling: Int) -> Found? {
  word = passage.text(at)
  is_cross_reference = word is "Part" | "Parts" | "Point" | "Section" | "Argument"
  if not is_capitalized(word) or is_signal(word) or is_cross_reference { return none }
  if not follows_signal(passage, at) and not continues_list(passage, floor, at) { return none }
  end = try end_of_title(passage, at, ceiling)
  is_source = passage.tokens[at..end].any(token => is_source_word(token.text))
    or is_edition(passage, end)
    or read_code(passage, at, ceiling) is not none
  if not is_source and short_name(passage, floor, end) is some(name) and name.start == at {
    return by_name(name, :unchecked, end)
  }

  other_source(passage, at, end, end)
}

// Only a book has a parenthetical such as "(11th ed. 2019)".
fn is_edition(passage: Passage, at: Int) -> Bool {
  after_date(passage, at) is some(end) and passage.tokens[at..end].any(token => token.text == "ed.")
}

// The signal has to begin its clause, which it doesn't in "He went to see Brown."
fn follows_signal(passage: Passage, at: Int) -> Bool {
  var start = at
  while is_signal(passage.text(start - 1)) or passage.text(start - 1) is "but" | "," { start -= 1 }
  if passage.text(start) == "," { start += 1 }
  passage.text(start) is "See" | "Cf." | "Accord"
    or passage.text(start) is "see" | "cf." | "accord" | "but" | "citing" | "quoting"
      and passage.text(start - 1) is ";" | "(" | "But"
}

fn continues_list(passage: Passage, floor: Int, at: Int) -> Bool {
  floor > 0 and passage.text(at - 1) == ";" and (at - 1 == floor or passage.text(at - 2) == ")")
}

// Returns none if the clause turns out to be prose, or runs into another citation.
fn end_of_title(passage: Passage, from: Int, ceiling: Int) -> Int? {
  for at in from..ceiling {
    word = passage.text(at)
    if word is ";" | "(" | ")" | "." or at > from and passage.starts_sentence(at) { return at }
    if not is_in_title(passage, at) { return none }
    if word.ends_with(".")
        and word != "v."
        and not is_abbreviation(word)
        and not (is_code_abbreviation(word) and is_code_word(passage.text(at + 1)))
        and passage.text(at + 1) is not "," | "v." {
      return at + 1
    }
  }

  if ceiling == passage.tokens.size { ceiling } else { none }
}
