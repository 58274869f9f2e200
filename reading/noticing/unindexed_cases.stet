// Notices a case that cases/dockets.stet has turned down, such as "Doe v. Roe, No. ___ (D. Mass.
// 2020)". It can't be indexed, but an Id. after it mustn't mean the case before it. This waits
// until the cases have been found, since a report may yet follow the number.

import ../mentions { Found, OtherSource }
import ../parts/docket_numbers {
  after_unread_number_notes, end_of_unread_number, link_before_docket,
}
import ../parts/names { full_name, party_words }
import ../text/dates { after_date }
import ../text/passages { Passage }
import ../text/words { without_final_period }
import ./noticed { end_of_author }

// Its "No." is at `sign`. It only looks at the tokens `floor..ceiling`, which no other citation has
// taken.
pub fn read_unindexed_case(passage: Passage, floor: Int, sign: Int, ceiling: Int) -> Found? {
  found = try full_name(passage, floor, try link_before_docket(passage, floor, sign))
  if not found.name.is_caption() { return none }
  from = found.start
  number_end = end_of_unread_number(passage, sign, ceiling)
  pin_end = after_unread_number_notes(passage, number_end)
  end = after_date(passage, pin_end) else pin_end
  source = OtherSource {
    label: without_final_period(passage.quote(from, number_end)),
    author: party_words(passage, from, end_of_author(passage, from, number_end)),
    kind: :unindexed_case,
  }

  Found { from, to: if end <= ceiling { end } else { number_end }, cited: :other(source) }
}
