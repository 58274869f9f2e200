// Finds how a full citation disagrees with the earlier ones.

part of directory

// The citation mustn't have been added yet.
pub fn Directory.conflicts(self, full: FullCitation, cases: Cases) -> List<Problem> {
  proved require every key, _ in @listings { cases.mains.has(key) }

  var problems = List<Problem>()
  match @renamed(full) {
    some(:report(report)) => problems.push(:conflicting_name(report))
    some(:docket(docket)) => problems.push(:conflicting_docket(docket))
    none => {}
  }

  if @with_other_first_page(full, cases) is some(report) {
    problems.push(:second_first_page(report))
  }

  problems
}

// Returns a key that this citation gives a name unlike every one that it has had.
fn Directory.renamed(self, citation: FullCitation) -> CaseKey? {
  name = try citation.names.first_where(name => name.is_caption())
  citation.keys.first_where(key => {
    @listings.get(key) is some(listing)
      and listing.names.any(earlier => earlier.is_caption())
      and not listing.names.any(earlier => earlier.is_caption() and name.resembles(earlier))
  })
}

// Returns the first report that has this citation's name, and the volume of one of its new reports.
// In a database, one of another day is just another decision.
fn Directory.with_other_first_page(self, citation: FullCitation, cases: Cases) -> Report? {
  proved require every key, _ in @listings { cases.mains.has(key) }

  name = try citation.title
  if citation.is_history or not @known_parties.has(name.parties) { return none }
  for key in citation.keys {
    :report(report) = key else continue
    if @listings.has(key) { continue }
    day = if is_database(report.reporter) { day_in(citation.court_and_year else "") } else { none }
    for earlier in @by_volume.get(volume_of(report)) else continue {
      is_namesake = cases.keys_of(earlier)
        .any(other => @listings[other].names.any(given => given.parties == name.parties))
      if is_namesake and not @is_of_other_day(earlier, day) { return earlier.as_report() }
    }
  }

  none
}

// Its volumes are years, and each decision in a case has a number of its own.
fn is_database(reporter: Str) -> Bool { reporter == "WL" or reporter.contains("LEXIS") }

fn Directory.is_of_other_day(self, key: CaseKey, day: Day?) -> Bool {
  day is some(given) and day_in(@listings[key].court_and_year else "") is some(own) and own != given
}
