// Reads the date of a citation.

import ./passages { Passage }
import ./vocabulary { month_of }
import ./words { is_lower_case, is_year, number }

// Returns the position after a parenthetical such as "(1954)" or "(9th Cir. 1990)".
pub fn after_date(passage: Passage, at: Int) -> Int? {
  end = try passage.after_parenthetical(at)
  if not passage.is_word(at + 1) or is_lower_case(passage.text(at + 1)) { return none }
  for inside in at + 1..end {
    word = passage.text(inside)
    if word is "(" | "v." { return none }

    // Westlaw prints "(9th Cir.1990)".
    if is_year(word.cut_last('.').1 else word) and passage.text(inside + 1) is ")" | "," {
      return end
    }
  }

  none
}

pub data Day { year: Int, month: Int, day: Int }

const separators = ascii_set(" .,")

// Finds the "Jan. 2, 2020" or the "2 January 2020" in a court and date.
pub fn day_in(court_and_date: Str) -> Day? {
  words = court_and_date.split_in(separators).filter(word => not word.is_empty())
  for at in 2..words.size {
    year = number(words[at]) else continue
    for (name, digits) in [(words[at - 2], words[at - 1]), (words[at - 1], words[at - 2])] {
      if month_of(name) is some(month) and number(digits) is some(day) {
        return Day { year, month, day }
      }
    }
  }

  none
}
