// Remembers what the brief has called each report, and finds the ones that a short citation fits.

import ../findings { Report }
import ../reading/mentions { FullCitation, OtherSource, ShortCitation, Volume }
import ../reading/names { Name }
import ../reading/pins { Pin }
import ./cases { Cases }

pub data Listing {
  names: List<Name> = [],
  // The same, without a name that a later decision only took from the case that it follows.
  own_names: List<Name> = [],
  court_and_year: Text? = none,
  // The number of the full citation that first gave it a name such as "A v. B".
  captioned_by: Int? = none,
}

pub type Directory {
  pub readonly listings: Map<Report, Listing>,
  by_volume: Map<Volume, Set<Report>>,
  // The reports whose names have each word.
  by_word: Map<Text, Set<Report>>,
  // The words that name the authors of other sources.
  authors: Set<Text>,
  full_citations: Int = 0,
}
  claim every volume, reports in @by_volume {
    every report in reports { @listings.has(report) and is_in(report, volume) }
  }
  claim every _, reports in @by_word {
    every report in reports { @listings.has(report) }
  }

pub spec fn is_in(report: Report, volume: Volume) -> Bool {
  report.volume == volume.number and report.reporter == volume.reporter
}

pub fn Directory.new() -> Directory {
  claim result.listings.is_empty()

  Directory { listings: Map(), by_volume: Map(), by_word: Map(), authors: Set() }
}

pub fn Directory.add(edit self, citation: FullCitation) {
  claim every report, _ in @listings { (old @listings).has(report) or citation.reports.has(report) }

  @full_citations += 1
  for report in citation.reports { @add_report(report, citation) }
}

fn Directory.add_report(edit self, report: Report, citation: FullCitation) {
  claim every listed, _ in @listings { (old @listings).has(listed) or listed == report }

  @listings.get_or_insert(report, Listing {}).update(citation, @full_citations)
  @by_volume.get_or_insert(Volume { number: report.volume, reporter: report.reporter }, Set())
    .add(report)
  for word in citation.names.flat_map(name => name.parties.flat_map(party => party)) {
    @by_word.get_or_insert(word, Set()).add(report)
  }
}

fn Listing.update(edit self, citation: FullCitation, number: Int) {
  if citation.title is some(title) { @names.push_unique(title) }
  for name in citation.names {
    @names.push_unique(name)
    @own_names.push_unique(name)
  }

  if @captioned_by is none and @names.any(name => name.is_caption()) { @captioned_by = number }
  if @court_and_year is none { @court_and_year = citation.court_and_year }
}

pub fn Directory.add_other(edit self, source: OtherSource) { @authors.extend(source.author) }

// Whether it's like "Prosser, supra" after a book by Prosser.
pub fn Directory.names_author(self, short: ShortCitation) -> Bool {
  short.volume is none
    and short.name is some(name)
    and not name.is_caption()
    and name.parties.all(party => party.all(word => @authors.has(word)))
}

// Returns a report that this citation gives a name unlike every one that it has had.
pub fn Directory.renamed(self, citation: FullCitation) -> Report? {
  name = try citation.names.first_where(name => name.is_caption())
  citation.reports.first_where(report => {
    @listings.get(report) is some(listing)
      and listing.names.any(earlier => earlier.is_caption())
      and not listing.names.any(earlier => earlier.is_caption() and name.resembles(earlier))
  })
}

// Returns the reports that a short citation could mean.
pub fn Directory.matching(self, short: ShortCitation, cases: Cases) -> List<Report> {
  proved require every report, _ in @listings { cases.mains.has(report) }
  claim every report in result { @listings.has(report) }

  // The name never overrules the volume.
  claim if short.volume is some(volume) {
    every report in result { is_in(report, volume) }
  }

  volume = short.volume else return @named(short.name)
  in_volume = @in_volume(volume)
  name = short.name else return nearest(in_volume, short.pin)

  // A case goes by the names of all its reports.
  named = in_volume.filter(report => {
    cases.reports_of(report).any(other => @names(other).any(full => name.resembles(full)))
  })

  if not named.is_empty() { return nearest(named, short.pin) }
  nameless =
    in_volume.filter(report => cases.reports_of(report).all(other => @names(other).is_empty()))
  nearest(nameless, short.pin)
}

fn Directory.in_volume(self, volume: Volume) -> List<Report> {
  claim every report in result { @listings.has(report) and is_in(report, volume) }

  (@by_volume.get(volume) else return []).keys()
}

fn Directory.names(self, report: Report) -> [Name] { @listings[report].names }

pub fn Directory.named(self, short_name: Name?) -> List<Report> {
  claim every report in result { @listings.has(report) }

  name = short_name else return []

  // A match has every word, so only the reports with the rarest need to be tried.
  words = name.parties.flat_map(party => party)
  word = words.min_by(candidate => @by_word.get(candidate)?.size else 0) else return []
  reports = (@by_word.get(word) else return []).keys()
  reports.filter(report => @listings[report].own_names.any(full => name.is_part_of(full)))
}

// Of the cases in one volume, a page belongs to the last that begins at or before it.
fn nearest(reports: [Report], pin: Pin) -> List<Report> {
  claim every report in result { reports.has(report) }

  :page(page) = pin else return reports
  best = reports.filter(report => report.first_page <= page).max_by(report => report.first_page)
    else return reports
  [best]
}

// Returns the name and the date that the index gives to the case with these reports. A case keeps
// its first name, unless that was only a short one.
pub fn Directory.describe(self, reports: [Report]) -> (Text?, Text?) {
  listings =
    reports.map(report => @listings.get(report) else panic("every report of a case is listed"))
  names = listings
    .sorted_by(listing => listing.captioned_by else Int.max_value())
    .flat_map(listing => listing.names)
  title = names.first_where(name => name.is_caption()) else names.first()
  (title?.text, listings.filter_map(listing => listing.court_and_year).first())
}
