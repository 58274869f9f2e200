// Remembers what the brief has called each case, under each of its keys. Its parts search it.

part conflicts, matching

import ../case_keys { CaseKey }
import ../findings { Problem, Report }
import ../reading/mentions { FullCitation, ShortCitation, Volume, volume_of }
import ../reading/parts/names { Name, has_words_of_part }
import ../reading/text/dates { Day, day_in }
import ./cases { Cases }
import ./fitting {
  any_name_contains, case_name_contains, case_name_resembles, could_mean, fits, fits_without_volume,
  has_any_name, has_number, has_own_name, is_cited, is_cited_in, is_in, is_nameless, is_outside,
  is_picked_by_name, is_picked_by_number, own_name_contains,
}
import ./parallels { Earlier, are_one_case }

pub data Listing {
  names: List<Name> = [],
  // The same, without a name that a later decision only took from the case that it follows.
  own_names: List<Name> = [],
  court_and_year: Text? = none,
  // The number of the full citation that first gave it a name such as "A v. B".
  captioned_by: Int? = none,
}

pub type Directory {
  pub readonly listings: Map<CaseKey, Listing>,
  by_volume: Map<Volume, Set<CaseKey>>,
  // The keys whose names have each word.
  by_word: Map<Text, Set<CaseKey>>,
  // The keys that have been cited with each docket number.
  by_number: Map<Text, Set<CaseKey>> = Map(),
  // The parties of every name so far, which spare a new name the search of its volume.
  known_parties: Set<List<List<Text>>> = Set(),
  full_citations: Int = 0,
}
  claim every volume, keys in @by_volume {
    every key in keys { @listings.has(key) and is_in(key, volume) }
  }
  claim every _, keys in @by_word {
    every key in keys { @listings.has(key) }
  }
  claim every _, keys in @by_number {
    every key in keys { @listings.has(key) }
  }
  claim every key, _ in @listings {
    if key is :report(report) {
      @by_volume.has(volume_of(report)) and @by_volume[volume_of(report)].has(key)
    }
  }
  claim every key: CaseKey, name: Name, word: Text {
    if @lists_own_name(key, name) and name.has_word(word) { is_filed(@by_word, word, key) }
  }

spec fn is_filed(by_word: Map<Text, Set<CaseKey>>, word: Text, key: CaseKey) -> Bool {
  by_word.has(word) and by_word[word].has(key)
}

spec fn Directory.lists_name(self, key: CaseKey, name: Name) -> Bool {
  @listings.has(key) and @listings[key].names.has(name)
}

spec fn Directory.lists_own_name(self, key: CaseKey, name: Name) -> Bool {
  @listings.has(key) and @listings[key].own_names.has(name)
}

// Whether it has just the keys, the names and the numbers that these citations gave.
pub spec fn Directory.summarizes(self, earlier: [FullCitation]) -> Bool {
  (every key: CaseKey { @listings.has(key) == is_cited(key, earlier) })
    and (every key: CaseKey, number: Text {
      is_filed(@by_number, number, key) == has_number(key, number, earlier)
    })
    and (every key: CaseKey, name: Name {
      @lists_name(key, name) == has_any_name(key, name, earlier)
    })
    and every key: CaseKey, name: Name {
      @lists_own_name(key, name) == has_own_name(key, name, earlier)
    }
}

// Whether it and `cases` are both up to date with these citations.
pub spec fn Directory.is_current(self, cases: Cases, earlier: [FullCitation]) -> Bool {
  @summarizes(earlier)
    and cases.summarizes(earlier)
    and every key: CaseKey { @listings.has(key) == cases.mains.has(key) }
}

pub fn Directory.new() -> Directory {
  claim result.listings.is_empty()

  Directory { listings: Map(), by_volume: Map(), by_word: Map() }
}

pub fn Directory.add(edit self, citation: FullCitation, earlier: Earlier) {
  proved require @summarizes(earlier)
  claim @summarizes(earlier + [citation])
  claim every key: CaseKey {
    @listings.has(key) == ((old @listings).has(key) or citation.keys.has(key))
  }

  @full_citations += 1
  for name in citation.names { @known_parties.add(name.parties) }
  for at, key in citation.keys {
    invariant @has_added(old self, citation.keys[..at], citation)

    @add_key(key, citation)
  }
}

// Whether it's as it was `before`, apart from these keys and the names and numbers that a citation
// gives them.
spec fn Directory.has_added(
  self,
  before: Directory,
  keys: [CaseKey],
  citation: FullCitation,
) -> Bool {
  (every key: CaseKey {
    @listings.has(key) == (before.listings.has(key) or keys.has(key))
  })
    and (every key: CaseKey, number: Text {
      is_filed(@by_number, number, key)
        == (is_filed(before.by_number, number, key)
          or keys.has(key) and citation.docket_numbers.has(number))
    })
    and (every key: CaseKey, name: Name {
      @lists_name(key, name)
        == (before.lists_name(key, name)
          or keys.has(key) and (citation.title == name or citation.names.has(name)))
    })
    and every key: CaseKey, name: Name {
      @lists_own_name(key, name)
        == (before.lists_own_name(key, name) or keys.has(key) and citation.names.has(name))
    }
}

fn Directory.add_key(edit self, key: CaseKey, citation: FullCitation) {
  claim @has_added(old self, [key], citation)

  @listings.get_or_insert(key, Listing {}).update(citation, @full_citations)
  if key is :report(report) { @by_volume.get_or_insert(volume_of(report), Set()).add(key) }
  file_by_words(edit @by_word, citation.names, key)
  file_under(edit @by_number, citation.docket_numbers, key)
}

fn file_by_words(edit by_word: Map<Text, Set<CaseKey>>, names: [Name], key: CaseKey) {
  claim every word: Text, other: CaseKey {
    is_filed(by_word, word, other)
      == (is_filed(old by_word, word, other)
        or other == key and any name in names { name.has_word(word) })
  }

  for name in names { file_under(edit by_word, name.words(), key) }
}

fn file_under(edit by_word: Map<Text, Set<CaseKey>>, words: [Text], key: CaseKey) {
  claim every word: Text, other: CaseKey {
    is_filed(by_word, word, other)
      == (is_filed(old by_word, word, other) or other == key and words.has(word))
  }

  for word in words { by_word.get_or_insert(word, Set()).add(key) }
}

fn Listing.update(edit self, citation: FullCitation, number: Int) {
  claim every name: Name {
    @names.has(name)
      == ((old @names).has(name) or citation.title == name or citation.names.has(name))
  }

  claim every name: Name {
    @own_names.has(name) == ((old @own_names).has(name) or citation.names.has(name))
  }

  if citation.title is some(title) { @names.push_unique(title) }
  for name in citation.names {
    @names.push_unique(name)
    @own_names.push_unique(name)
  }

  if @captioned_by is none and @names.any(name => name.is_caption()) { @captioned_by = number }
  if @court_and_year is none { @court_and_year = citation.court_and_year }
}

// Returns the name and the date that the index gives to the case with these keys. A case keeps
// its first name, unless that was only a short one.
pub fn Directory.describe(self, keys: [CaseKey]) -> (Text?, Text?) {
  listings = keys.map(key => @listings.get(key) else panic("every key of a case is listed"))
  names = listings
    .sorted_by(listing => listing.captioned_by else Int.max_value())
    .flat_map(listing => listing.names)
  title = names.first_where(name => name.is_caption()) else names.first()
  (title?.text, listings.filter_map(listing => listing.court_and_year).first())
}
