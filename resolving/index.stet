// Works out which pages cite each case.

import ../findings { Citation, Report }
import ./cases { Cases }

// One case, with its reports and the pages that cite it.
pub data Entry { reports: List<Report>, pages: List<Int> }

pub spec fn cites(citation: Citation, reports: [Report]) -> Bool {
  citation.target is :case(report) and reports.has(report)
}

// Returns each case's entry, under its main report.
pub fn entries(cases: Cases, citations: [Citation]) -> Map<Report, Entry> {
  proved require every citation in citations {
    if citation.target is :case(report) { cases.mains.has(report) }
  }

  claim every _, main in cases.mains { result.has(main) }
  claim every main, entry in result {
    entry.reports.has(main) and every report: Report {
      entry.reports.has(report) == (cases.mains.get(report) == main)
    }
  }

  claim every _, entry in result {
    every page: Int {
      entry.pages.has(page) == any citation in citations {
        cites(citation, entry.reports) and citation.span.start.page == page
      }
    }
  }

  claim every _, entry in result {
    every at in 1..entry.pages.size { entry.pages[at - 1] < entry.pages[at] }
  }

  pages = pages_by_case(cases, citations)
  var found = Map<Report, Entry>()
  for main, reports in reports_by_case(cases) {
    found[main] = Entry {
      reports,
      pages: if pages.get(main) is some(set) { ascending(set) } else { [] },
    }
  }

  found
}

fn reports_by_case(cases: Cases) -> Map<Report, List<Report>> {
  claim every report, main in cases.mains { result.has(main) and result[main].has(report) }
  claim every main, reports in result {
    not reports.is_empty() and every report in reports { cases.mains.get(report) == main }
  }

  var groups = Map<Report, List<Report>>()
  for report, main in cases.mains { groups.get_or_insert(main, []).push(report) }
  groups
}

spec fn is_on(citation: Citation, cases: Cases, main: Report, page: Int) -> Bool {
  citation.target is :case(report)
    and cases.mains.get(report) == main
    and citation.span.start.page == page
}

fn pages_by_case(cases: Cases, citations: [Citation]) -> Map<Report, Set<Int>> {
  proved require every citation in citations {
    if citation.target is :case(report) { cases.mains.has(report) }
  }

  claim every main: Report, page: Int {
    (result.has(main) and result[main].has(page))
      == any citation in citations { is_on(citation, cases, main, page) }
  }

  var pages = Map<Report, Set<Int>>()
  for citation in citations {
    if citation.target is :case(report) {
      pages.get_or_insert(cases.mains[report], Set()).add(citation.span.start.page)
    }
  }

  pages
}

fn ascending(pages: Set<Int>) -> List<Int> {
  claim every page: Int { result.has(page) == pages.has(page) }
  claim every at in 1..result.size { result[at - 1] < result[at] }

  pages.keys().sorted()
}
