// Reads the day on which a case was decided.

import ./vocabulary { month_of }
import ./words { number }

pub data Day { year: Int, month: Int, day: Int }

const separators = ascii_set(" .,")

// Finds the "Jan. 2, 2020" or the "2 January 2020" in a court and date.
pub fn day_in(court_and_date: Str) -> Day? {
  words = court_and_date.split_in(separators).filter(word => not word.is_empty())
  for at in 2..words.size {
    year = number(words[at]) else continue
    for (name, digits) in [(words[at - 2], words[at - 1]), (words[at - 1], words[at - 2])] {
      if month_of(name) is some(month) and number(digits) is some(day) {
        return Day { year, month, day }
      }
    }
  }

  none
}
