// Reads the names that a full citation gives its case, before its number and in its notes.

import ../text/dates { after_date }
import ../text/passages { Passage }
import ../text/vocabulary { history_verbs }
import ./names { Name, declared_name, full_name, whole_name }

// What comes before the volume number or the docket number in a case's citation.
pub data Lead { start: Int, names: List<Name> = [], year: Text? = none }

// Reads the name that ends at `link`, where a comma or a word may link it to what follows.
pub fn lead_before(
  passage: Passage,
  floor: Int,
  link: Int,
  is_linked: Bool,
  is_alone: Bool,
) -> Lead {
  unnamed = Lead { start: if is_linked { link + 1 } else { link } }

  // "Brown v. Board (Brown II), 349 U.S. 294" gives a second name, and California puts the year
  // here.
  var end = link, year: Text? = none, nickname: Name? = none
  if start_of_note(passage, floor, end) is some(open) {
    if after_date(passage, open) is none {
      nickname = declared_name(passage, open, end)
    } else {
      year = passage.quote(open + 1, end - 1)
    }

    end = open
  }

  found = (if is_alone { whole_name(passage, floor, end) } else { full_name(passage, floor, end) })
    else return unnamed
  if not found.name.is_caption() and not is_linked { return unnamed }
  if history_verbs.has(found.name.text.lower_ascii()) { return unnamed }  // "Aff'd, 2 U.S. 2"
  var names: List<Name> = [found.name]
  if nickname is some(second) { names.push(second) }
  Lead { start: found.start, names, year }
}

// Finds the start of a parenthetical or a note of a few words that ends at `end`.
fn start_of_note(passage: Passage, floor: Int, end: Int) -> Int? {
  for at in reverse max(floor, end - 8)..end {
    if passage.text(at) != "," and passage.after_note(at) == end { return at }
  }

  none
}

// Whether the sentence goes on in prose after the citation that ends at `from`.
pub fn is_before_prose(passage: Passage, from: Int) -> Bool {
  if passage.text(from - 1).ends_with(".") { return false }
  end = passage.after_parentheticals(from)
  next = passage.text(passage.skip_comma(end))
  next is not "" | "." | ";" | ")" and not history_verbs.has(next)
}

// Returns the short names that the notes after a citation give its case.
pub fn declared_names(passage: Passage, from: Int) -> List<Name> {
  var names = List<Name>(), at = from
  end = passage.after_parentheticals(from)
  while at < end and passage.after_note(at) is some(next) {
    // After the date, a plain "(Title VII)" explains the case and doesn't name it.
    is_marked = passage.text(at + 1) is "hereinafter" | "“" | "\""
    if is_marked and declared_name(passage, at, next) is some(name) { names.push(name) }
    at = next
  }

  names
}
