// Builds the index of authorities.

import unicode
import ../findings { Authority, Citation, Report, Source }
import ./cases { Cases }
import ./catalog { Catalog }
import ./directory { Directory }

// One case, with its reports and the pages that cite it.
data Entry { reports: List<Report>, pages: List<Int> }

spec fn cites(citation: Citation, reports: [Report]) -> Bool {
  citation.target is :case(report) and reports.has(report)
}

// Each authority that's cited is in the index once, with exactly the pages where its citations
// begin.
pub spec fn is_index_of(index: [Authority], citations: [Citation]) -> Bool {
  lists_every_case(index, citations)
    and lists_none_twice(index)
    and lists_every_source_once(index, citations)
    and every authority in index {
      is_case_entry(authority, citations) or is_other_entry(authority, citations)
    }
}

spec fn is_case_entry(authority: Authority, citations: [Citation]) -> Bool {
  authority.group == :cases
    and authority.source is none
    and (any citation in citations { cites(citation, authority.reports) })
    and has_exact_pages(authority.pages, authority.reports, citations)
}

spec fn is_other_entry(authority: Authority, citations: [Citation]) -> Bool {
  source = authority.source else return false
  pages = authority.pages
  authority.reports.is_empty()
    and (any citation in citations { citation.target == :indexed(source) })
    and (every at in 1..pages.size { pages[at - 1] < pages[at] })
    and every page: Int { pages.has(page) == is_cited_on(source, page, citations) }
}

spec fn is_cited_on(source: Source, page: Int, citations: [Citation]) -> Bool {
  any citation in citations {
    citation.target == :indexed(source) and citation.span.start.page == page
  }
}

spec fn lists_every_source_once(index: [Authority], citations: [Citation]) -> Bool {
  (every citation in citations {
    if citation.target is :indexed(source) {
      any authority in index { authority.source == source }
    }
  })
    and every i in 0..index.size {
      every j in 0..index.size {
        if i != j and index[i].source is not none { index[i].source != index[j].source }
      }
    }
}

spec fn lists_every_case(index: [Authority], citations: [Citation]) -> Bool {
  every citation in citations {
    if citation.target is :case(_) {
      any authority in index { cites(citation, authority.reports) }
    }
  }
}

spec fn lists_only_cited(index: [Authority], citations: [Citation]) -> Bool {
  every authority in index {
    any citation in citations { cites(citation, authority.reports) }
  }
}

spec fn lists_none_twice(index: [Authority]) -> Bool {
  every i in 0..index.size {
    every j in 0..index.size {
      if i != j {
        every report in index[i].reports { not index[j].reports.has(report) }
      }
    }
  }
}

spec fn has_exact_pages(pages: [Int], reports: [Report], citations: [Citation]) -> Bool {
  (every at in 1..pages.size { pages[at - 1] < pages[at] }) and every page: Int {
    pages.has(page) == any citation in citations {
      cites(citation, reports) and citation.span.start.page == page
    }
  }
}

pub fn authorities(cases: Cases, directory: Directory, citations: [Citation]) -> List<Authority> {
  proved require every citation in citations {
    if citation.target is :case(report) { cases.mains.has(report) }
  }

  proved require every _, main in cases.mains {
    any citation in citations { citation.target == :case(main) }
  }

  claim lists_every_case(result, citations)
  claim lists_only_cited(result, citations)
  claim lists_none_twice(result)
  claim every authority in result {
    has_exact_pages(authority.pages, authority.reports, citations)
  }

  claim every authority in result { authority.group == :cases and authority.source is none }

  // An entry has all the reports of one case, and no others.
  claim every authority in result {
    any main in authority.reports {
      every report: Report {
        authority.reports.has(report) == (cases.mains.get(report) == main)
      }
    }
  }

  found = entries(cases, citations)
  prove every _, entry in found {
    any citation in citations { cites(citation, entry.reports) }
  }

  keys = found.map((_, entry) => sort_key(directory, entry.reports))
  order = sorted_positions(keys)
  index = order.map(at => to_authority(found.value_at(at), directory))
  prove every _, entry in found {
    any listed in index { listed.reports == entry.reports }
  } by {
    prove every at in 0..found.size {
      any place in 0..order.size {
        order[place] == at and index[place].reports == found.value_at(at).reports
      }
    }
  }

  prove every place in 0..index.size {
    every report in index[place].reports { cases.mains.get(report) == found.key_at(order[place]) }
  }

  index
}

fn to_authority(entry: Entry, directory: Directory) -> Authority {
  claim result.reports == entry.reports and result.pages == entry.pages
  claim result.group == :cases and result.source is none

  (name, court_and_year) = directory.describe(entry.reports)
  Authority {
    group: :cases,
    name,
    reports: entry.reports,
    source: none,
    court_and_year,
    pages: entry.pages,
  }
}

// Returns the entries that follow the cases. Those that tie stay in the order of their first
// citations.
pub fn other_authorities(catalog: Catalog, citations: [Citation]) -> List<Authority> {
  claim lists_every_source_once(result, citations)
  claim every authority in result { is_other_entry(authority, citations) }

  pages = pages_by_source(citations)
  keys = pages.map((source, _) => catalog.sort_key(source))
  order = sorted_positions(keys)
  index = order.map(at => {
    description = catalog.describe(pages.key_at(at))
    Authority {
      group: description.group,
      name: description.name,
      reports: [],
      source: pages.key_at(at),
      court_and_year: none,
      pages: ascending(pages.value_at(at)),
    }
  })

  prove every source, _ in pages {
    any listed in index { listed.source == source }
  }

  index
}

fn pages_by_source(citations: [Citation]) -> Map<Source, Set<Int>> {
  claim every source: Source {
    result.has(source) == any citation in citations { citation.target == :indexed(source) }
  }

  claim every source: Source, page: Int {
    (result.has(source) and result[source].has(page)) == is_cited_on(source, page, citations)
  }

  var pages = Map<Source, Set<Int>>()
  for citation in citations {
    if citation.target is :indexed(source) {
      pages.get_or_insert(source, Set()).add(citation.span.start.page)
    }
  }

  pages
}

fn sorted_positions(keys: [Text]) -> List<Int> {
  claim result.all_distinct(at => at)
  claim every at in result { 0 <= at < keys.size }
  claim every at in 0..keys.size { result.has(at) }

  positions = List.filled_by(keys.size, at => at)
  positions.sorted_by(at => keys[at][..])
}

// Cases that tie stay in the order in which they were first cited. No text sorts after U+10FFFF.
fn sort_key(directory: Directory, reports: [Report]) -> Text {
  name = directory.describe(reports).0 else return "\u{10ffff}"
  unicode.nfd(unicode.name_key(name)).chars
    .filter(c => c == ' ' or c.is_digit() or unicode.is_letter(c))
    .map(c => "{c}")
    .join("")
}

// Returns each case's entry, under its main report.
fn entries(cases: Cases, citations: [Citation]) -> Map<Report, Entry> {
  proved require every citation in citations {
    if citation.target is :case(report) { cases.mains.has(report) }
  }

  claim every _, main in cases.mains { result.has(main) }
  claim every main, entry in result {
    entry.reports.has(main) and every report: Report {
      entry.reports.has(report) == (cases.mains.get(report) == main)
    }
  }

  claim every _, entry in result { has_exact_pages(entry.pages, entry.reports, citations) }

  pages = pages_by_case(cases, citations)
  var found = Map<Report, Entry>()
  for main, reports in reports_by_case(cases) {
    found[main] = Entry {
      reports,
      pages: if pages.get(main) is some(set) { ascending(set) } else { [] },
    }
  }

  found
}

fn reports_by_case(cases: Cases) -> Map<Report, List<Report>> {
  claim every report, main in cases.mains { result.has(main) and result[main].has(report) }
  claim every main, reports in result {
    not reports.is_empty() and every report in reports { cases.mains.get(report) == main }
  }

  var groups = Map<Report, List<Report>>()
  for report, main in cases.mains { groups.get_or_insert(main, []).push(report) }
  groups
}

spec fn is_on(citation: Citation, cases: Cases, main: Report, page: Int) -> Bool {
  citation.target is :case(report)
    and cases.mains.get(report) == main
    and citation.span.start.page == page
}

fn pages_by_case(cases: Cases, citations: [Citation]) -> Map<Report, Set<Int>> {
  proved require every citation in citations {
    if citation.target is :case(report) { cases.mains.has(report) }
  }

  claim every main: Report, page: Int {
    (result.has(main) and result[main].has(page))
      == any citation in citations { is_on(citation, cases, main, page) }
  }

  var pages = Map<Report, Set<Int>>()
  for citation in citations {
    if citation.target is :case(report) {
      pages.get_or_insert(cases.mains[report], Set()).add(citation.span.start.page)
    }
  }

  pages
}

fn ascending(pages: Set<Int>) -> List<Int> {
  claim every page: Int { result.has(page) == pages.has(page) }
  claim every at in 1..result.size { result[at - 1] < result[at] }

  pages.keys().sorted()
}
