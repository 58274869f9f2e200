// Says which provision of which code a source cites, once its place in the passage is known.

import ./codes { code_words, has_code_word, identify_code, is_initials, start_of_code }
import ./full { after_date }
import ./mentions { Found, OtherSource, ProvisionCitation }
import ./others { ends_sentence, start_of_sentence }
import ./passages { Passage, starts_with_digit }
import ./sections { read_number, read_sign }

// Reads the source at `from..to`, whose name may begin as early as `floor`. Returns nothing unless
// it cites a code.
pub fn read_provisions(
  passage: Passage,
  floor: Int,
  from: Int,
  to: Int,
  source: OtherSource,
) -> List<Found> {
  if source.kind == :record { return [] }
  for at in from + 1..to {
    sign = read_sign(passage, at) else continue
    name_end = if passage.text(at - 1) == "," { at - 1 } else { at }
    start = start_of_code(passage, floor, name_end)
    if start == name_end or not is_code(passage, from, start, name_end, to) { continue }
    numbered = read_number(passage, sign, to) else continue
    code_name = passage.quote(start, at)
    citation = ProvisionCitation {
      code: identify_code(code_name),
      code_name,
      number: numbered.number,
      author: source.author,
    }

    // An act's name is a part of the citation, but the end of the sentence before isn't.
    has_act = from < start and passage.text(start - 1) == ","
    first = if has_act { start_of_sentence(passage, from, start) } else { start }
    return [Found { from: first, to, cited: :provision(citation) }]
  }

  []
}

// Tells a code from a book that has sections, by its name at `start..end`.
fn is_code(passage: Passage, from: Int, start: Int, end: Int, to: Int) -> Bool {
  words = code_words(passage.quote(start, end))
  last = passage.text(end - 1)
  if words.has("restatement") { return true }
  is_encyclopedia = passage.tokens[from..end].any(token => token.text is "Jur." | "C.J.S.")
  if is_encyclopedia or edition(passage, end, to) is not none { return false }
  if is_initials(last) or has_code_word(words.filter(word => word is not "law" | "laws")) {
    return true
  }

  // "N.Y. Penal Law" is a code, but "Jo Doe, Criminal Law" isn't.
  not has_author(passage, from, start)
    and (has_code_word(words)
      or last.ends_with(".") and not ends_sentence(passage, end - 1) and last != "Cong.")
}

fn has_author(passage: Passage, from: Int, start: Int) -> Bool {
  for at in start_of_sentence(passage, from, start)..start {
    if passage.text(at) == ","
        and passage.text(at - 1) != "Act"
        and not starts_with_digit(passage.text(at - 1)) {
      return true
    }
  }

  false
}

// Returns the 6 of a "(6th ed. 2020)" that lies within `from..to`. A code may have a "(2012 ed.)".
pub fn edition(passage: Passage, from: Int, to: Int) -> Text? {
  for at in from + 1..to {
    ordinal = passage.text(at - 1)
    digits = ordinal.trim_end_chars(ordinal_letters)
    if passage.text(at) == "ed." and starts_with_digit(digits) and digits != ordinal {
      return digits
    }
  }

  none
}

const ordinal_letters = ascii_set("dhnrst")
