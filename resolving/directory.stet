// Remembers what the brief has called each report.

import ../findings { Report }
import ../reading/mentions { FullCitation }
import ../reading/names { Name }

pub data Listing { title: Name? = none, court_and_year: Text? = none }

pub type Directory { pub readonly listings: Map<Report, Listing> }

pub fn Directory.new() -> Directory {
  claim result.listings.is_empty()

  Directory { listings: Map() }
}

pub fn Directory.add(edit self, citation: FullCitation) {
  claim every report, _ in @listings { (old @listings).has(report) or citation.reports.has(report) }

  for report in citation.reports {
    edit listing = @listings.get_or_insert(report, Listing {})
    if rank(citation.title) > rank(listing.title) { listing.title = citation.title }
    if listing.court_and_year is none { listing.court_and_year = citation.court_and_year }
  }
}

// Returns the name and the date that the index gives to the case with these reports.
pub fn Directory.describe(self, reports: [Report]) -> (Text?, Text?) {
  var title: Name? = none, court_and_year: Text? = none
  for report in reports {
    listing = @listings.get(report) else panic("every report of a case is listed")
    if rank(listing.title) > rank(title) { title = listing.title }
    if court_and_year is none { court_and_year = listing.court_and_year }
  }

  (title?.text, court_and_year)
}

// A case keeps its first name, unless that was only a short one.
fn rank(title: Name?) -> Int {
  name = title else return 0
  if name.is_caption() { 2 } else { 1 }
}
