// Builds the index of authorities.

import unicode
import ../case_keys { CaseKey, case_of, has_key }
import ../findings { Authority, Citation, Docket, Report, Source }
import ./cases { Cases }
import ./catalog { Catalog }
import ./directory { Directory }

// One case, with its keys and the pages that cite it.
data CaseEntry { keys: List<CaseKey>, pages: List<Int> }

spec fn cites(citation: Citation, authority: Authority) -> Bool {
  case_of(citation.target) is some(key) and has_key(authority, key)
}

// Each authority that's cited is in the index once, with exactly the pages where its citations
// begin.
pub spec fn is_index_of(index: [Authority], citations: [Citation]) -> Bool {
  lists_every_case(index, citations)
    and lists_none_twice(index)
    and lists_every_source_once(index, citations)
    and every authority in index {
      is_case_entry(authority, citations) or is_other_entry(authority, citations)
    }
}

spec fn is_case_entry(authority: Authority, citations: [Citation]) -> Bool {
  authority.group == :cases
    and authority.source is none
    and (any citation in citations { cites(citation, authority) })
    and has_exact_pages(authority, citations)
}

spec fn is_other_entry(authority: Authority, citations: [Citation]) -> Bool {
  source = authority.source else return false
  pages = authority.pages
  authority.reports.is_empty()
    and authority.dockets.is_empty()
    and (any citation in citations { citation.target == :indexed(source) })
    and (every at in 1..pages.size { pages[at - 1] < pages[at] })
    and every page: Int { pages.has(page) == is_cited_on(source, page, citations) }
}

spec fn is_cited_on(source: Source, page: Int, citations: [Citation]) -> Bool {
  any citation in citations {
    citation.target == :indexed(source) and citation.span.start.page == page
  }
}

spec fn lists_every_source_once(index: [Authority], citations: [Citation]) -> Bool {
  (every citation in citations {
    if citation.target is :indexed(source) {
      any authority in index { authority.source == source }
    }
  })
    and every i in 0..index.size {
      every j in 0..index.size {
        if i != j and index[i].source is not none { index[i].source != index[j].source }
      }
    }
}

spec fn lists_every_case(index: [Authority], citations: [Citation]) -> Bool {
  every citation in citations {
    if case_of(citation.target) is not none {
      any authority in index { cites(citation, authority) }
    }
  }
}

spec fn lists_only_cited(index: [Authority], citations: [Citation]) -> Bool {
  every authority in index {
    any citation in citations { cites(citation, authority) }
  }
}

spec fn lists_none_twice(index: [Authority]) -> Bool {
  every i in 0..index.size {
    every j in 0..index.size {
      if i != j {
        every key: CaseKey { not (has_key(index[i], key) and has_key(index[j], key)) }
      }
    }
  }
}

spec fn has_exact_pages(authority: Authority, citations: [Citation]) -> Bool {
  pages = authority.pages
  (every at in 1..pages.size { pages[at - 1] < pages[at] }) and every page: Int {
    pages.has(page) == any citation in citations {
      cites(citation, authority) and citation.span.start.page == page
    }
  }
}

// Returns the entries of the cases, which come first in the index.
pub fn case_authorities(
  cases: Cases,
  directory: Directory,
  citations: [Citation],
) -> List<Authority> {
  proved require every citation in citations {
    if case_of(citation.target) is some(key) { cases.mains.has(key) }
  }

  proved require every _, main in cases.mains {
    any citation in citations { citation.target == main.target() }
  }

  claim lists_every_case(result, citations)
  claim lists_only_cited(result, citations)
  claim lists_none_twice(result)
  claim every authority in result { has_exact_pages(authority, citations) }

  claim every authority in result { authority.group == :cases and authority.source is none }

  // An entry has all the keys of one case, and no others.
  claim every authority in result {
    any main: CaseKey {
      has_key(authority, main)
        and every key: CaseKey { has_key(authority, key) == (cases.mains.get(key) == main) }
    }
  }

  found = case_entries(cases, citations)
  prove every _, entry in found {
    any citation in citations {
      case_of(citation.target) is some(key) and entry.keys.has(key)
    }
  }

  order = sorted_positions(found.map((_, entry) => sort_key(directory, entry.keys)))
  index = order.map(at => to_authority(found.value_at(at), directory))
  prove every _, entry in found {
    any listed in index { is_entry(listed, entry) }
  } by {
    prove every at in 0..found.size {
      any place in 0..order.size {
        order[place] == at and is_entry(index[place], found.value_at(at))
      }
    }
  }

  prove every place in 0..index.size {
    every key: CaseKey {
      if has_key(index[place], key) { cases.mains.get(key) == found.key_at(order[place]) }
    }
  }

  index
}

spec fn is_entry(authority: Authority, entry: CaseEntry) -> Bool {
  authority.pages == entry.pages
    and every key: CaseKey { has_key(authority, key) == entry.keys.has(key) }
}

fn to_authority(entry: CaseEntry, directory: Directory) -> Authority {
  claim is_entry(result, entry)
  claim result.group == :cases and result.source is none

  var reports = List<Report>(), dockets = List<Docket>()
  for key in entry.keys {
    match key {
      :report(report) => reports.push(report)
      :docket(docket) => dockets.push(docket)
    }
  }

  (name, court_and_year) = directory.describe(entry.keys)
  Authority {
    group: :cases,
    name,
    reports,
    dockets,
    source: none,
    court_and_year,
    pages: entry.pages,
  }
}

// Returns the entries that follow the cases. Those that tie stay in the order of their first
// citations.
pub fn other_authorities(catalog: Catalog, citations: [Citation]) -> List<Authority> {
  claim lists_every_source_once(result, citations)
  claim every authority in result { is_other_entry(authority, citations) }

  pages = pages_by_source(citations)
  keys = pages.map((source, _) => catalog.sort_key(source))
  order = sorted_positions(keys)
  index = order.map(at => {
    description = catalog.describe(pages.key_at(at))
    Authority {
      group: description.group,
      name: description.name,
      reports: [],
      dockets: [],
      source: pages.key_at(at),
      court_and_year: none,
      pages: ascending(pages.value_at(at)),
    }
  })

  prove every source, _ in pages {
    any listed in index { listed.source == source }
  }

  index
}

fn pages_by_source(citations: [Citation]) -> Map<Source, Set<Int>> {
  claim every source: Source {
    result.has(source) == any citation in citations { citation.target == :indexed(source) }
  }

  claim every source: Source, page: Int {
    (result.has(source) and result[source].has(page)) == is_cited_on(source, page, citations)
  }

  var pages = Map<Source, Set<Int>>()
  for citation in citations {
    if citation.target is :indexed(source) {
      pages.get_or_insert(source, Set()).add(citation.span.start.page)
    }
  }

  pages
}

fn sorted_positions(keys: [Text]) -> List<Int> {
  claim result.all_distinct(at => at)
  claim every at in result { 0 <= at < keys.size }
  claim every at in 0..keys.size { result.has(at) }

  positions = List.filled_by(keys.size, at => at)
  positions.sorted_by(at => keys[at][..])
}

// Cases that tie stay in the order in which they were first cited. One with no report follows those
// of its name, since a line feed sorts before anything that a longer name could go on with.
fn sort_key(directory: Directory, keys: [CaseKey]) -> Text {
  order = name_order(directory.describe(keys).0)
  if keys.any(key => key is :report(_)) { order } else { "{order}\n" }
}

// No text sorts after U+10FFFF.
fn name_order(given: Text?) -> Text {
  name = given else return "\u{10ffff}"
  unicode.nfd(unicode.name_key(name)).chars
    .filter(c => c == ' ' or c.is_digit() or unicode.is_letter(c))
    .map(c => "{c}")
    .join("")
}

// Returns each case's entry, under its main key.
fn case_entries(cases: Cases, citations: [Citation]) -> Map<CaseKey, CaseEntry> {
  proved require every citation in citations {
    if case_of(citation.target) is some(key) { cases.mains.has(key) }
  }

  claim every _, main in cases.mains { result.has(main) }
  claim every main, entry in result {
    entry.keys.has(main)
      and every key: CaseKey { entry.keys.has(key) == (cases.mains.get(key) == main) }
  }

  claim every main, entry in result {
    (every at in 1..entry.pages.size { entry.pages[at - 1] < entry.pages[at] })
      and every page: Int {
        entry.pages.has(page) == any citation in citations { is_on(citation, cases, main, page) }
      }
  }

  pages = pages_by_case(cases, citations)
  var found = Map<CaseKey, CaseEntry>()
  for main, keys in keys_by_case(cases) {
    found[main] = CaseEntry {
      keys,
      pages: if pages.get(main) is some(set) { ascending(set) } else { [] },
    }
  }

  found
}

fn keys_by_case(cases: Cases) -> Map<CaseKey, List<CaseKey>> {
  claim every key, main in cases.mains { result.has(main) and result[main].has(key) }
  claim every main, keys in result {
    not keys.is_empty() and every key in keys { cases.mains.get(key) == main }
  }

  var groups = Map<CaseKey, List<CaseKey>>()
  for key, main in cases.mains { groups.get_or_insert(main, []).push(key) }
  groups
}

spec fn is_on(citation: Citation, cases: Cases, main: CaseKey, page: Int) -> Bool {
  case_of(citation.target) is some(key)
    and cases.mains.get(key) == main
    and citation.span.start.page == page
}

fn pages_by_case(cases: Cases, citations: [Citation]) -> Map<CaseKey, Set<Int>> {
  proved require every citation in citations {
    if case_of(citation.target) is some(key) { cases.mains.has(key) }
  }

  claim every main: CaseKey, page: Int {
    (result.has(main) and result[main].has(page))
      == any citation in citations { is_on(citation, cases, main, page) }
  }

  var pages = Map<CaseKey, Set<Int>>()
  for citation in citations {
    if case_of(citation.target) is some(key) {
      pages.get_or_insert(cases.mains[key], Set()).add(citation.span.start.page)
    }
  }

  pages
}

fn ascending(pages: Set<Int>) -> List<Int> {
  claim every page: Int { result.has(page) == pages.has(page) }
  claim every at in 1..result.size { result[at - 1] < result[at] }

  pages.keys().sorted()
}
