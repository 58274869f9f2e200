// Knows which reports are of the same case. A case that's printed in several reporters has one main
// report, which stands for all of them.

import ../findings { Report }

// Each report that has been cited in full has its case's main report.
pub type Cases {
  pub readonly mains: Map<Report, Report>,
  // For each main report, the lowest page on which its case begins in any reporter.
  lowest_pages: Map<Report, Int>,
}
  claim every _, main in @mains { @mains.get(main) == main }

pub fn Cases.new() -> Cases {
  claim result.mains.is_empty()

  Cases { mains: Map(), lowest_pages: Map() }
}

// Records that these parallel reports are of one case, and returns its main report.
pub fn Cases.add(edit self, reports: [Report]) -> Report {
  require not reports.is_empty()
  spec before = old @mains

  // The reports become one case, with every report that was of the same case as any of them.
  claim every report in reports { @mains.get(report) == result }
  claim every report, main in before {
    @mains.get(report)
      == if reports.any(cited => before.get(cited) == main) { result } else { main }
  }

  claim every report, _ in @mains { before.has(report) or reports.has(report) }

  known = reports.filter_map(report => @mains.get(report))
  main = known.first() else reports[0]
  var lowest = main.first_page
  for report in reports { lowest = min(lowest, report.first_page) }
  for other in known { lowest = min(lowest, @lowest_page(other)) }
  @lowest_pages[main] = lowest
  var mains = replace(edit @mains, Map())

  // This visits every report, but only when two cases that were cited apart turn out to be one.
  if known.any(other => other != main) {
    for _, edit other in mains {
      if known.has(other) { other = main }
    }
  }

  for report in reports { mains[report] = main }
  @mains = mains
  main
}

pub fn Cases.lowest_page(self, main: Report) -> Int {
  @lowest_pages.get(main) else panic("every main report has a lowest page")
}
