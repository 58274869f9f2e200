// Knows which citations give the same docket number, court and date, however they spell them.

import ../case_keys { CaseKey }
import ./dockets { plain }
import ./mentions { FullCitation }

// Each decision's docket as it was first cited, under its plain numbers and its plain court and
// date.
pub type Decisions { dockets: Map<(List<Text>, Text), CaseKey> = Map() }

pub fn Decisions.new() -> Decisions { Decisions {} }

// Gives a citation the key that its decision already has.
pub fn Decisions.identify(edit self, edit full: FullCitation) {
  if full.keys[0] is not :docket(_) { return }
  date = plain(full.court_and_year else return)
  full.keys = [@dockets.get_or_insert((full.docket_numbers, date), full.keys[0])]
}
