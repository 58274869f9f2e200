// Remembers what the brief has called each key, and finds the ones that a short citation fits.

import ../case_keys { CaseKey }
import ../findings { Report }
import ../reading/mentions { FullCitation, ShortCitation, Volume, volume_of }
import ../reading/parts/names { Name, has_words_of_part }
import ../reading/text/dates { Day, day_in }
import ./cases { Cases }
import ./fitting {
  could_mean, fits, fits_without_volume, case_name_contains, case_name_resembles, has_number,
  is_picked_by_name, is_cited, own_name_contains, is_cited_in, is_in, is_nameless, is_outside,
  is_picked_by_number, any_name_contains, has_any_name, has_own_name,
}
import ./parallels { Earlier, are_one_case }

pub data Listing {
  names: List<Name> = [],
  // The same, without a name that a later decision only took from the case that it follows.
  own_names: List<Name> = [],
  court_and_year: Text? = none,
  // The number of the full citation that first gave it a name such as "A v. B".
  captioned_by: Int? = none,
}

pub type Directory {
  pub readonly listings: Map<CaseKey, Listing>,
  by_volume: Map<Volume, Set<CaseKey>>,
  // The keys whose names have each word.
  by_word: Map<Text, Set<CaseKey>>,
  // The keys that have been cited with each docket number.
  by_number: Map<Text, Set<CaseKey>> = Map(),
  // The parties of every name so far, which spare a new name the search of its volume.
  known_parties: Set<List<List<Text>>> = Set(),
  full_citations: Int = 0,
}
  claim every volume, keys in @by_volume {
    every key in keys { @listings.has(key) and is_in(key, volume) }
  }
  claim every _, keys in @by_word {
    every key in keys { @listings.has(key) }
  }
  claim every _, keys in @by_number {
    every key in keys { @listings.has(key) }
  }
  claim every key, _ in @listings {
    if key is :report(report) {
      @by_volume.has(volume_of(report)) and @by_volume[volume_of(report)].has(key)
    }
  }
  claim every key: CaseKey, name: Name, word: Text {
    if @lists_own_name(key, name) and name.has_word(word) { is_filed(@by_word, word, key) }
  }

spec fn is_filed(by_word: Map<Text, Set<CaseKey>>, word: Text, key: CaseKey) -> Bool {
  by_word.has(word) and by_word[word].has(key)
}

spec fn Directory.lists_name(self, key: CaseKey, name: Name) -> Bool {
  @listings.has(key) and @listings[key].names.has(name)
}

spec fn Directory.lists_own_name(self, key: CaseKey, name: Name) -> Bool {
  @listings.has(key) and @listings[key].own_names.has(name)
}

// Whether it has just the keys, the names and the numbers that these citations gave.
pub spec fn Directory.summarizes(self, earlier: [FullCitation]) -> Bool {
  (every key: CaseKey { @listings.has(key) == is_cited(key, earlier) })
    and (every key: CaseKey, number: Text {
      is_filed(@by_number, number, key) == has_number(key, number, earlier)
    })
    and (every key: CaseKey, name: Name {
      @lists_name(key, name) == has_any_name(key, name, earlier)
    })
    and every key: CaseKey, name: Name {
      @lists_own_name(key, name) == has_own_name(key, name, earlier)
    }
}

// Whether it and `cases` are both up to date with these citations.
pub spec fn Directory.is_current(self, cases: Cases, earlier: [FullCitation]) -> Bool {
  @summarizes(earlier)
    and cases.summarizes(earlier)
    and every key: CaseKey { @listings.has(key) == cases.mains.has(key) }
}

pub fn Directory.new() -> Directory {
  claim result.listings.is_empty()

  Directory { listings: Map(), by_volume: Map(), by_word: Map() }
}

pub fn Directory.add(edit self, citation: FullCitation, earlier: Earlier) {
  proved require @summarizes(earlier)
  claim @summarizes(earlier + [citation])
  claim every key: CaseKey {
    @listings.has(key) == ((old @listings).has(key) or citation.keys.has(key))
  }

  @full_citations += 1
  for name in citation.names { @known_parties.add(name.parties) }
  for at, key in citation.keys {
    invariant @has_added(old self, citation.keys[..at], citation)

    @add_key(key, citation)
  }
}

// Whether it's as it was `before`, apart from these keys and the names and numbers that a citation
// gives them.
spec fn Directory.has_added(
  self,
  before: Directory,
  keys: [CaseKey],
  citation: FullCitation,
) -> Bool {
  (every key: CaseKey {
    @listings.has(key) == (before.listings.has(key) or keys.has(key))
  })
    and (every key: CaseKey, number: Text {
      is_filed(@by_number, number, key)
        == (is_filed(before.by_number, number, key)
          or keys.has(key) and citation.docket_numbers.has(number))
    })
    and (every key: CaseKey, name: Name {
      @lists_name(key, name)
        == (before.lists_name(key, name)
          or keys.has(key) and (citation.title == name or citation.names.has(name)))
    })
    and every key: CaseKey, name: Name {
      @lists_own_name(key, name)
        == (before.lists_own_name(key, name) or keys.has(key) and citation.names.has(name))
    }
}

fn Directory.add_key(edit self, key: CaseKey, citation: FullCitation) {
  claim @has_added(old self, [key], citation)

  @listings.get_or_insert(key, Listing {}).update(citation, @full_citations)
  if key is :report(report) { @by_volume.get_or_insert(volume_of(report), Set()).add(key) }
  file_by_words(edit @by_word, citation.names, key)
  file_under(edit @by_number, citation.docket_numbers, key)
}

fn file_by_words(edit by_word: Map<Text, Set<CaseKey>>, names: [Name], key: CaseKey) {
  claim every word: Text, other: CaseKey {
    is_filed(by_word, word, other)
      == (is_filed(old by_word, word, other)
        or other == key and any name in names { name.has_word(word) })
  }

  for name in names { file_under(edit by_word, name.words(), key) }
}

fn file_under(edit by_word: Map<Text, Set<CaseKey>>, words: [Text], key: CaseKey) {
  claim every word: Text, other: CaseKey {
    is_filed(by_word, word, other)
      == (is_filed(old by_word, word, other) or other == key and words.has(word))
  }

  for word in words { by_word.get_or_insert(word, Set()).add(key) }
}

fn Listing.update(edit self, citation: FullCitation, number: Int) {
  claim every name: Name {
    @names.has(name)
      == ((old @names).has(name) or citation.title == name or citation.names.has(name))
  }

  claim every name: Name {
    @own_names.has(name) == ((old @own_names).has(name) or citation.names.has(name))
  }

  if citation.title is some(title) { @names.push_unique(title) }
  for name in citation.names {
    @names.push_unique(name)
    @own_names.push_unique(name)
  }

  if @captioned_by is none and @names.any(name => name.is_caption()) { @captioned_by = number }
  if @court_and_year is none { @court_and_year = citation.court_and_year }
}

// Returns a key that this citation gives a name unlike every one that it has had.
pub fn Directory.renamed(self, citation: FullCitation) -> CaseKey? {
  name = try citation.names.first_where(name => name.is_caption())
  citation.keys.first_where(key => {
    @listings.get(key) is some(listing)
      and listing.names.any(earlier => earlier.is_caption())
      and not listing.names.any(earlier => earlier.is_caption() and name.resembles(earlier))
  })
}

// Returns the first report that has this citation's name, and the volume of one of its new reports.
// In a database, one of another day is just another decision.
pub fn Directory.with_other_first_page(self, citation: FullCitation, cases: Cases) -> Report? {
  proved require every key, _ in @listings { cases.mains.has(key) }

  name = try citation.title
  if citation.is_history or not @known_parties.has(name.parties) { return none }
  for key in citation.keys {
    :report(report) = key else continue
    if @listings.has(key) { continue }
    day = if is_database(report.reporter) { day_in(citation.court_and_year else "") } else { none }
    for earlier in @by_volume.get(volume_of(report)) else continue {
      is_namesake = cases.keys_of(earlier)
        .any(other => @listings[other].names.any(given => given.parties == name.parties))
      if is_namesake and not @is_of_other_day(earlier, day) { return earlier.as_report() }
    }
  }

  none
}

// Its volumes are years, and each decision in a case has a number of its own.
fn is_database(reporter: Str) -> Bool { reporter == "WL" or reporter.contains("LEXIS") }

fn Directory.is_of_other_day(self, key: CaseKey, day: Day?) -> Bool {
  day is some(given) and day_in(@listings[key].court_and_year else "") is some(own) and own != given
}

// Returns the keys that a short citation could mean.
pub fn Directory.matching(
  self,
  short: ShortCitation,
  cases: Cases,
  earlier: Earlier,
) -> List<CaseKey> {
  proved require @is_current(cases, earlier)
  claim every key: CaseKey { result.has(key) == could_mean(short, key, earlier) }
  claim every key in result { @listings.has(key) }

  // The name never overrules the volume.
  claim if short.volume is some(volume) {
    every key in result { is_in(key, volume) }
  }

  // Its page only chooses among the keys that fit, and never rules them all out.
  claim if result.is_empty() {
    every key: CaseKey { not fits(short, key, earlier) }
  }

  keys = @fitting(short, cases, earlier)
  if short.volume is not none and short.pin is :page(page) { nearest(keys, page) } else { keys }
}

fn Directory.fitting(self, short: ShortCitation, cases: Cases, earlier: Earlier) -> List<CaseKey> {
  proved require @is_current(cases, earlier)
  claim every key: CaseKey { result.has(key) == fits(short, key, earlier) }

  volume = short.volume else return @fitting_without_volume(short, earlier)
  in_volume = @in_volume(volume, earlier)
  name = short.name else return in_volume
  var exact = List<CaseKey>(), named = List<CaseKey>(), nameless = List<CaseKey>()
  for at, key in in_volume {
    invariant every other: CaseKey {
      exact.has(other) == (named.has(other) and case_name_contains(other, name, earlier))
    }

    invariant every other: CaseKey {
      named.has(other) == (in_volume[..at].has(other) and case_name_resembles(other, name, earlier))
    }

    invariant every other: CaseKey {
      nameless.has(other) == (in_volume[..at].has(other) and is_nameless(other, earlier))
    }

    if @case_name_resembles(key, name, cases, earlier) {
      named.push(key)
      if @case_name_contains(key, name, cases, earlier) { exact.push(key) }
    }

    if @is_nameless(key, cases, earlier) { nameless.push(key) }
  }

  if named.is_empty() { return nameless }
  prove is_cited_in(named[0], volume, earlier) and case_name_resembles(named[0], name, earlier)
  if exact.is_empty() { return named }
  prove is_cited_in(exact[0], volume, earlier) and case_name_contains(exact[0], name, earlier)
  exact
}

fn Directory.fitting_without_volume(self, short: ShortCitation, earlier: Earlier) -> List<CaseKey> {
  proved require @summarizes(earlier)
  claim every key: CaseKey { result.has(key) == fits_without_volume(short, key, earlier) }

  if short.docket_number is none { return @named(short.name, earlier) }
  picked = @picked_by_number(short, earlier)
  if picked.is_empty() {
    named = @named(short.name, earlier)
    return if named.all(key => key is :docket(_) and key == named[0]) { [] } else { named }
  }

  prove is_picked_by_number(short, picked[0], earlier)
  called = @picked_by_name(picked, short, earlier)
  if called.is_empty() { return picked }
  prove is_picked_by_number(short, called[0], earlier)
    and is_picked_by_name(short, called[0], earlier)
  called
}

fn Directory.picked_by_number(self, short: ShortCitation, earlier: Earlier) -> List<CaseKey> {
  proved require @summarizes(earlier)
  claim every key: CaseKey { result.has(key) == is_picked_by_number(short, key, earlier) }
  claim every key in result { @listings.has(key) }

  number = short.docket_number else return []
  keys = (@by_number.get(number) else return []).keys()
  name = short.name else return keys
  var picked = List<CaseKey>()
  for at, key in keys {
    invariant every other: CaseKey {
      picked.has(other) == (keys[..at].has(other) and any_name_contains(other, name, earlier))
    }

    if @any_name_contains(key, name, earlier) { picked.push(key) }
  }

  picked
}

fn Directory.any_name_contains(self, key: CaseKey, name: Name, earlier: Earlier) -> Bool {
  proved require @summarizes(earlier) and @listings.has(key)
  claim result == any_name_contains(key, name, earlier)

  @listings[key].names.any(full => name.is_part_of(full))
}

// Leaves out the later decisions that only took the name from their case.
fn Directory.picked_by_name(
  self,
  keys: [CaseKey],
  short: ShortCitation,
  earlier: Earlier,
) -> List<CaseKey> {
  proved require @summarizes(earlier) and every key in keys { @listings.has(key) }
  claim every key: CaseKey {
    result.has(key) == (keys.has(key) and is_picked_by_name(short, key, earlier))
  }

  name = short.name else return []
  if name.words().is_empty() { return [] }
  keys.filter(key => @own_name_contains(key, name, earlier))
}

fn Directory.in_volume(self, volume: Volume, earlier: Earlier) -> List<CaseKey> {
  proved require @summarizes(earlier)
  claim every key: CaseKey { result.has(key) == is_cited_in(key, volume, earlier) }

  (@by_volume.get(volume) else return []).keys()
}

// A case goes by the names of all its keys.
fn Directory.case_name_resembles(
  self,
  key: CaseKey,
  name: Name,
  cases: Cases,
  earlier: Earlier,
) -> Bool {
  proved require @is_current(cases, earlier) and @listings.has(key)
  claim result == case_name_resembles(key, name, earlier)

  keys = cases.keys_of(key)
  prove every other: CaseKey { keys.has(other) == are_one_case(earlier, key, other) }
  for at, other in keys {
    invariant every done in keys[..at] {
      every given: Name {
        if has_any_name(done, given, earlier) { not name.is_like(given) }
      }
    }

    if @any_name_resembles(other, name) { return true }
  }

  false
}

fn Directory.any_name_resembles(self, key: CaseKey, name: Name) -> Bool {
  proved require @listings.has(key)
  claim result == any given: Name { @lists_name(key, given) and name.is_like(given) }

  @listings[key].names.any(full => name.resembles(full))
}

fn Directory.case_name_contains(
  self,
  key: CaseKey,
  name: Name,
  cases: Cases,
  earlier: Earlier,
) -> Bool {
  proved require @is_current(cases, earlier) and @listings.has(key)
  claim result == case_name_contains(key, name, earlier)

  keys = cases.keys_of(key)
  prove every other: CaseKey { keys.has(other) == are_one_case(earlier, key, other) }
  for at, other in keys {
    invariant every done in keys[..at] { not any_name_contains(done, name, earlier) }

    if @any_name_contains(other, name, earlier) { return true }
  }

  false
}

// A report with no name may be a slip for a page of the case before it, so it doesn't end that
// case.
pub fn Directory.is_outside(self, key: CaseKey, page: Int, cases: Cases, earlier: Earlier) -> Bool {
  proved require @is_current(cases, earlier)
  claim result == is_outside(page, key, earlier)

  page < key.first_page()
    or key is :report(report)
      and @in_volume(volume_of(report), earlier).any(
        later => key.first_page() < later.first_page() < page
          and not @is_nameless(later, cases, earlier)
      )
}

fn Directory.is_nameless(self, key: CaseKey, cases: Cases, earlier: Earlier) -> Bool {
  proved require @is_current(cases, earlier) and @listings.has(key)
  claim result == is_nameless(key, earlier)

  prove every other, listing in @listings {
    if not listing.names.is_empty() {
      @lists_name(other, listing.names[0]) and has_any_name(other, listing.names[0], earlier)
    }
  }

  cases.keys_of(key).all(other => @listings[other].names.is_empty())
}

pub fn Directory.named(self, short_name: Name?, earlier: Earlier) -> List<CaseKey> {
  proved require @summarizes(earlier)
  claim every key in result { @listings.has(key) }
  claim every key: CaseKey {
    result.has(key) == (short_name is some(name) and own_name_contains(key, name, earlier))
  }

  name = short_name else return []

  // A match has every word, so only the keys with the rarest need to be tried.
  words = name.words()
  word = words.min_by(candidate => @by_word.get(candidate)?.size else 0) else return []
  prove every full: Name {
    if name.appears_in(full) { full.has_word(word) }
  } by {
    has_words_of_part(name, full, word)
  }

  prove every key: CaseKey {
    if own_name_contains(key, name, earlier) { is_filed(@by_word, word, key) }
  }

  keys = (@by_word.get(word) else return []).keys()
  keys.filter(key => @own_name_contains(key, name, earlier))
}

fn Directory.own_name_contains(self, key: CaseKey, name: Name, earlier: Earlier) -> Bool {
  proved require @summarizes(earlier) and @listings.has(key) and name.has_words()
  claim result == own_name_contains(key, name, earlier)

  @listings[key].own_names.any(full => name.is_part_of(full))
}

// Of the cases in one volume, a page belongs to the last that begins at or before it.
fn nearest(take keys: List<CaseKey>, page: Int) -> List<CaseKey> {
  claim every key in result { keys.has(key) }

  best =
    keys.filter(key => key.first_page() <= page).max_by(key => key.first_page()) else return keys
  [best]
}

// Returns the name and the date that the index gives to the case with these keys. A case keeps
// its first name, unless that was only a short one.
pub fn Directory.describe(self, keys: [CaseKey]) -> (Text?, Text?) {
  listings = keys.map(key => @listings.get(key) else panic("every key of a case is listed"))
  names = listings
    .sorted_by(listing => listing.captioned_by else Int.max_value())
    .flat_map(listing => listing.names)
  title = names.first_where(name => name.is_caption()) else names.first()
  (title?.text, listings.filter_map(listing => listing.court_and_year).first())
}
