// Reads the citations that depend on an earlier one.

import ./mentions { Found }
import ./passages { Passage }
import ./pins { read_pins }
import ./reporters { Table }
import ./vocabulary { is_signal }

pub fn read_id(table: Table, passage: Passage, at: Int) -> Found? {
  word = passage.text(at)
  if word is not "Id." | "id." | "Ibid." | "ibid." | "Id" | "id" | "Ibid" { return none }
  if read_pins(passage, at + 1) is some(pins) {
    return Found {
      from: at,
      to: skip_parallel_pins(table, passage, pins.end),
      cited: :id(pins.first),
    }
  }

  // With no pinpoint, "id." may just end a sentence about a photo id.
  before = passage.text(at - 1)
  is_in_prose = passage.is_word(at - 1)
    and not before.ends_with(".")
    and not is_signal(before)
    and before != "in"
  if not word.ends_with(".") or word == "id." and is_in_prose { return none }
  Found { from: at, to: at + 1, cited: :id(:unchecked) }
}

// In "at 495, 74 S. Ct. at 690", the second part gives the same place in another reporter.
fn skip_parallel_pins(table: Table, passage: Passage, from: Int) -> Int {
  var end = from
  while passage.text(end) == ","
      and table.read_reference(passage, end + 1) is some(next)
      and next.page is :within(_) {
    end = next.end
  }

  end
}
