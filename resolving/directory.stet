// Remembers what the brief has called each report, and finds the ones that a short citation fits.

import ../findings { Report }
import ../reading/mentions { FullCitation, OtherSource, ShortCitation, Volume }
import ../reading/names { Name, has_words_of_part }
import ../reading/record { names_record }
import ./cases { Cases }
import ./fitting {
  could_mean, fits, goes_by, has_name_like, is_cited, is_cited_as, is_cited_in, is_in, is_nameless,
  is_outside, was_given, was_written,
}
import ./parallels { Earlier }

pub data Listing {
  names: List<Name> = [],
  // The same, without a name that a later decision only took from the case that it follows.
  own_names: List<Name> = [],
  court_and_year: Text? = none,
  // The number of the full citation that first gave it a name such as "A v. B".
  captioned_by: Int? = none,
}

pub type Directory {
  pub readonly listings: Map<Report, Listing>,
  by_volume: Map<Volume, Set<Report>>,
  // The reports whose names have each word.
  by_word: Map<Text, Set<Report>>,
  // The parties of every name so far, which spare a new name the search of its volume.
  known_parties: Set<List<List<Text>>> = Set(),
  // The words that name codes, unreported cases and other sources that aren't on the shelf of
  // works.
  authors: Set<Text>,
  // Those of them that name unreported cases.
  unreported: Set<Text> = Set(),
  // The same for the record and filings, which a name alone never means.
  record_titles: Set<Text> = Set(),
  full_citations: Int = 0,
}
  claim every volume, reports in @by_volume {
    every report in reports { @listings.has(report) and is_in(report, volume) }
  }
  claim every _, reports in @by_word {
    every report in reports { @listings.has(report) }
  }
  claim every report, _ in @listings {
    @by_volume.has(volume_of(report)) and @by_volume[volume_of(report)].has(report)
  }
  claim every report: Report, name: Name, word: Text {
    if @has_own_name(report, name) and name.has_word(word) { is_filed(@by_word, word, report) }
  }

spec fn is_filed(by_word: Map<Text, Set<Report>>, word: Text, report: Report) -> Bool {
  by_word.has(word) and by_word[word].has(report)
}

spec fn Directory.has_name(self, report: Report, name: Name) -> Bool {
  @listings.has(report) and @listings[report].names.has(name)
}

spec fn Directory.has_own_name(self, report: Report, name: Name) -> Bool {
  @listings.has(report) and @listings[report].own_names.has(name)
}

// Whether it has just the reports and the names that these citations gave.
pub spec fn Directory.summarizes(self, earlier: [FullCitation]) -> Bool {
  (every report: Report { @listings.has(report) == is_cited(report, earlier) })
    and (every report: Report, name: Name {
      @has_name(report, name) == was_given(report, name, earlier)
    })
    and every report: Report, name: Name {
      @has_own_name(report, name) == was_written(report, name, earlier)
    }
}

// Whether it and `cases` are both up to date with these citations.
pub spec fn Directory.is_current(self, cases: Cases, earlier: [FullCitation]) -> Bool {
  @summarizes(earlier)
    and cases.summarizes(earlier)
    and every report: Report { @listings.has(report) == cases.mains.has(report) }
}

fn volume_of(report: Report) -> Volume {
  Volume { number: report.volume, reporter: report.reporter }
}

pub fn Directory.new() -> Directory {
  claim result.listings.is_empty()

  Directory { listings: Map(), by_volume: Map(), by_word: Map(), authors: Set() }
}

pub fn Directory.add(edit self, citation: FullCitation, earlier: Earlier) {
  proved require @summarizes(earlier)
  claim @summarizes(earlier + [citation])
  claim every report: Report {
    @listings.has(report) == ((old @listings).has(report) or citation.reports.has(report))
  }

  @full_citations += 1
  for name in citation.names { @known_parties.add(name.parties) }
  for at, report in citation.reports {
    invariant @has_added(old self, citation.reports[..at], citation)

    @add_report(report, citation)
  }
}

// Whether it's as it was `before`, apart from these reports and the names that a citation gives
// them.
spec fn Directory.has_added(
  self,
  before: Directory,
  reports: [Report],
  citation: FullCitation,
) -> Bool {
  (every report: Report {
    @listings.has(report) == (before.listings.has(report) or reports.has(report))
  })
    and (every report: Report, name: Name {
      @has_name(report, name)
        == (before.has_name(report, name)
          or reports.has(report) and (citation.title == name or citation.names.has(name)))
    })
    and every report: Report, name: Name {
      @has_own_name(report, name)
        == (before.has_own_name(report, name) or reports.has(report) and citation.names.has(name))
    }
}

fn Directory.add_report(edit self, report: Report, citation: FullCitation) {
  claim @has_added(old self, [report], citation)

  @listings.get_or_insert(report, Listing {}).update(citation, @full_citations)
  @by_volume.get_or_insert(volume_of(report), Set()).add(report)
  file_by_words(edit @by_word, citation.names, report)
}

fn file_by_words(edit by_word: Map<Text, Set<Report>>, names: [Name], report: Report) {
  claim every word: Text, other: Report {
    is_filed(by_word, word, other)
      == (is_filed(old by_word, word, other)
        or other == report and any name in names { name.has_word(word) })
  }

  for name in names { file_under(edit by_word, name.words(), report) }
}

fn file_under(edit by_word: Map<Text, Set<Report>>, words: [Text], report: Report) {
  claim every word: Text, other: Report {
    is_filed(by_word, word, other)
      == (is_filed(old by_word, word, other) or other == report and words.has(word))
  }

  for word in words { by_word.get_or_insert(word, Set()).add(report) }
}

fn Listing.update(edit self, citation: FullCitation, number: Int) {
  claim every name: Name {
    @names.has(name)
      == ((old @names).has(name) or citation.title == name or citation.names.has(name))
  }

  claim every name: Name {
    @own_names.has(name) == ((old @own_names).has(name) or citation.names.has(name))
  }

  if citation.title is some(title) { @names.push_unique(title) }
  for name in citation.names {
    @names.push_unique(name)
    @own_names.push_unique(name)
  }

  if @captioned_by is none and @names.any(name => name.is_caption()) { @captioned_by = number }
  if @court_and_year is none { @court_and_year = citation.court_and_year }
}

pub fn Directory.add_other(edit self, source: OtherSource) {
  edit words = if source.kind == :record { @record_titles } else { @authors }
  words.extend(source.author)
  if source.kind == :unreported_case { @unreported.extend(source.author) }
}

pub fn Directory.add_author(edit self, words: [Text]) { @authors.extend(words) }

pub fn Directory.names_unreported_case(self, name: Name) -> Bool {
  name.parties.all(party => party.all(word => @unreported.has(word)))
}

// Whether it's like "Restatement, supra" after that code, or "Brown Decl., supra" after that
// filing.
pub fn Directory.names_author(self, short: ShortCitation) -> Bool {
  short.volume is none
    and short.name is some(name)
    and not name.is_caption()
    and name.parties.all(
      party => party.all(
        word => @authors.has(word) or @record_titles.has(word) and names_record(name.text)
      )
    )
}

// Returns a report that this citation gives a name unlike every one that it has had.
pub fn Directory.renamed(self, citation: FullCitation) -> Report? {
  name = try citation.names.first_where(name => name.is_caption())
  citation.reports.first_where(report => {
    @listings.get(report) is some(listing)
      and listing.names.any(earlier => earlier.is_caption())
      and not listing.names.any(earlier => earlier.is_caption() and name.resembles(earlier))
  })
}

// Returns the first report that has this citation's name, and the volume of one of its new reports.
pub fn Directory.with_other_first_page(self, citation: FullCitation, cases: Cases) -> Report? {
  proved require every report, _ in @listings { cases.mains.has(report) }

  name = try citation.title
  if citation.is_history or not @known_parties.has(name.parties) { return none }
  for report in citation.reports {
    if @listings.has(report) { continue }
    for earlier in @by_volume.get(volume_of(report)) else continue {
      is_namesake = cases.reports_of(earlier)
        .any(other => @listings[other].names.any(given => given.parties == name.parties))
      if is_namesake { return earlier }
    }
  }

  none
}

// Returns the reports that a short citation could mean.
pub fn Directory.matching(
  self,
  short: ShortCitation,
  cases: Cases,
  earlier: Earlier,
) -> List<Report> {
  proved require @is_current(cases, earlier)
  claim every report: Report { result.has(report) == could_mean(short, report, earlier) }
  claim every report in result { @listings.has(report) }

  // The name never overrules the volume.
  claim if short.volume is some(volume) {
    every report in result { is_in(report, volume) }
  }

  // Its page only chooses among the reports that fit, and never rules them all out.
  claim if result.is_empty() {
    every report: Report { not fits(short, report, earlier) }
  }

  reports = @fitting(short, cases, earlier)
  if short.volume is not none and short.pin is :page(page) {
    nearest(reports, page)
  } else {
    reports
  }
}

fn Directory.fitting(self, short: ShortCitation, cases: Cases, earlier: Earlier) -> List<Report> {
  proved require @is_current(cases, earlier)
  claim every report: Report { result.has(report) == fits(short, report, earlier) }

  volume = short.volume else return @named(short.name, earlier)
  in_volume = @in_volume(volume, earlier)
  name = short.name else return in_volume
  var exact = List<Report>(), named = List<Report>(), nameless = List<Report>()
  for at, report in in_volume {
    invariant every other: Report {
      exact.has(other) == (named.has(other) and goes_by(other, name, earlier))
    }

    invariant every other: Report {
      named.has(other) == (in_volume[..at].has(other) and has_name_like(other, name, earlier))
    }

    invariant every other: Report {
      nameless.has(other) == (in_volume[..at].has(other) and is_nameless(other, earlier))
    }

    if @resembles(report, name, cases, earlier) {
      named.push(report)
      if @answers_to(report, name, cases, earlier) { exact.push(report) }
    }

    if @lacks_name(report, cases, earlier) { nameless.push(report) }
  }

  if named.is_empty() { return nameless }
  prove is_cited_in(named[0], volume, earlier) and has_name_like(named[0], name, earlier)
  if exact.is_empty() { return named }
  prove is_cited_in(exact[0], volume, earlier) and goes_by(exact[0], name, earlier)
  exact
}

fn Directory.in_volume(self, volume: Volume, earlier: Earlier) -> List<Report> {
  proved require @summarizes(earlier)
  claim every report: Report { result.has(report) == is_cited_in(report, volume, earlier) }

  (@by_volume.get(volume) else return []).keys()
}

// A case goes by the names of all its reports.
fn Directory.resembles(self, report: Report, name: Name, cases: Cases, earlier: Earlier) -> Bool {
  proved require @is_current(cases, earlier) and @listings.has(report)
  claim result == has_name_like(report, name, earlier)

  cases.reports_of(report).any(other => @listings[other].names.any(full => name.resembles(full)))
}

fn Directory.answers_to(self, report: Report, name: Name, cases: Cases, earlier: Earlier) -> Bool {
  proved require @is_current(cases, earlier) and @listings.has(report)
  claim result == goes_by(report, name, earlier)

  cases.reports_of(report).any(other => @listings[other].names.any(full => name.is_part_of(full)))
}

// A report with no name may be a slip for a page of the case before it, so it doesn't end that
// case.
pub fn Directory.lacks_page(
  self,
  report: Report,
  page: Int,
  cases: Cases,
  earlier: Earlier,
) -> Bool {
  proved require @is_current(cases, earlier)
  claim result == is_outside(page, report, earlier)

  page < report.first_page
    or @in_volume(volume_of(report), earlier).any(
      later => report.first_page < later.first_page < page
        and not @lacks_name(later, cases, earlier)
    )
}

fn Directory.lacks_name(self, report: Report, cases: Cases, earlier: Earlier) -> Bool {
  proved require @is_current(cases, earlier) and @listings.has(report)
  claim result == is_nameless(report, earlier)

  prove every other, listing in @listings {
    if not listing.names.is_empty() {
      @has_name(other, listing.names[0]) and was_given(other, listing.names[0], earlier)
    }
  }

  cases.reports_of(report).all(other => @listings[other].names.is_empty())
}

pub fn Directory.named(self, short_name: Name?, earlier: Earlier) -> List<Report> {
  proved require @summarizes(earlier)
  claim every report in result { @listings.has(report) }
  claim every report: Report {
    result.has(report) == (short_name is some(name) and is_cited_as(report, name, earlier))
  }

  name = short_name else return []

  // A match has every word, so only the reports with the rarest need to be tried.
  words = name.words()
  word = words.min_by(candidate => @by_word.get(candidate)?.size else 0) else return []
  prove every full: Name {
    if name.appears_in(full) { full.has_word(word) }
  } by {
    has_words_of_part(name, full, word)
  }

  prove every report: Report {
    if is_cited_as(report, name, earlier) { is_filed(@by_word, word, report) }
  }

  reports = (@by_word.get(word) else return []).keys()
  reports.filter(report => @is_named(report, name, earlier))
}

fn Directory.is_named(self, report: Report, name: Name, earlier: Earlier) -> Bool {
  proved require @summarizes(earlier) and @listings.has(report) and name.has_words()
  claim result == is_cited_as(report, name, earlier)

  @listings[report].own_names.any(full => name.is_part_of(full))
}

// Of the cases in one volume, a page belongs to the last that begins at or before it.
fn nearest(take reports: List<Report>, page: Int) -> List<Report> {
  claim every report in result { reports.has(report) }

  best = reports.filter(report => report.first_page <= page).max_by(report => report.first_page)
    else return reports
  [best]
}

// Returns the name and the date that the index gives to the case with these reports. A case keeps
// its first name, unless that was only a short one.
pub fn Directory.describe(self, reports: [Report]) -> (Text?, Text?) {
  listings =
    reports.map(report => @listings.get(report) else panic("every report of a case is listed"))
  names = listings
    .sorted_by(listing => listing.captioned_by else Int.max_value())
    .flat_map(listing => listing.names)
  title = names.first_where(name => name.is_caption()) else names.first()
  (title?.text, listings.filter_map(listing => listing.court_and_year).first())
}
