// Knows which citations give the same docket number, court and date, however they spell them.

import ../../case_keys { CaseKey }
import ../mentions { FullCitation }
import ../parts/docket_numbers { plain_spelling }

// The first report that a decision was cited with, and its docket as first cited with no report.
type Decision { report: CaseKey? = none, docket: CaseKey? = none }

// Each is under its plain numbers, and its plain court and date.
pub type Decisions { known: Map<(List<Text>, Text), Decision> = Map() }

pub fn Decisions.new() -> Decisions { Decisions {} }

// Gives a citation the keys that its decision already has, as if they were cited in parallel. Only
// the first report counts, since two reports of one docket and one year may be two decisions.
pub fn Decisions.identify(edit self, edit full: FullCitation) {
  if full.docket_numbers.is_empty() { return }
  date = plain_spelling(full.court_and_year else return)
  edit decision = @known.get_or_insert((copy full.docket_numbers, date), Decision {})
  if full.keys[0] is :docket(_) {
    docket = decision.docket else full.keys[0]
    decision.docket = docket
    full.keys = if decision.report is some(report) { [report, docket] } else { [docket] }
  } else if decision.report is none {
    decision.report = full.keys[0]
    if decision.docket is some(docket) { full.keys.push(docket) }
  }
}
