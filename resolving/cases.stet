// Knows which reports are of the same case. A case that's printed in several reporters has one main
// report, which stands for all of them.

import ../findings { Report }
import ../reading/mentions { FullCitation }
import ./parallels { Earlier, are_one_case, is_joined_by }

// Each report that has been cited in full has its case's main report.
pub type Cases {
  pub readonly mains: Map<Report, Report>,
  // Each main report has all the reports of its case.
  members: Map<Report, List<Report>>,
}
  claim every _, main in @mains { @mains.get(main) == main }
  claim every report, main in @mains { @members.has(main) and @members[main].has(report) }
  claim every main, reports in @members {
    every report in reports { @mains.get(report) == main }
  }

pub spec fn Cases.joins(self, first: Report, second: Report) -> Bool {
  @mains.has(first) and @mains.get(first) == @mains.get(second)
}

// Whether it joins just the reports that these citations do.
pub spec fn Cases.summarizes(self, fulls: [FullCitation]) -> Bool {
  every first: Report, second: Report {
    are_one_case(fulls, first, second) == @joins(first, second)
  }
}

pub fn Cases.new() -> Cases {
  claim result.mains.is_empty()

  Cases { mains: Map(), members: Map() }
}

// Adds the full citation that comes after `earlier`, and returns its main report.
pub fn Cases.add_citation(edit self, full: FullCitation, earlier: Earlier) -> Report {
  proved require @summarizes(earlier)
  claim @summarizes(earlier + [full])
  claim every report in full.reports { @mains.get(report) == result }
  claim every first: Report, second: Report {
    if (old self).joins(first, second) { @joins(first, second) }
  }

  claim every report, _ in old @mains { @mains.has(report) }
  claim every report, main in @mains { main == result or (old @mains).get(report) == main }

  spec before = self
  main = @add(full.reports)
  prove every other: Report {
    (@mains.get(other) == main) == is_joined_by(full, earlier, other)
  } by {
    prove is_joined_by(full, earlier, other)
      == any report in full.reports { report == other or before.joins(report, other) }
  }

  prove every other: Report {
    @mains.get(other) == main or @mains.get(other) == before.mains.get(other)
  }

  prove every first: Report, second: Report {
    @joins(first, second)
      == (before.joins(first, second) or @mains.get(first) == main and @mains.get(second) == main)
  }

  main
}

// Records that these parallel reports are of one case, and returns its main report.
fn Cases.add(edit self, reports: [Report]) -> Report {
  require not reports.is_empty()
  spec before = old @mains

  // The reports become one case, with every report that was of the same case as any of them.
  claim every report in reports { @mains.get(report) == result }
  claim every report, main in before {
    @mains.get(report)
      == if reports.any(cited => before.get(cited) == main) { result } else { main }
  }

  claim every report, _ in @mains { before.has(report) or reports.has(report) }
  claim any report in reports { result == (before.get(report) else report) }

  first = reports.first_where(report => @mains.has(report)) else reports[0]
  main = @main_or_add(first)
  for at, report in reports {
    invariant @mains.get(main) == main
    invariant every done in reports[..at] { @mains.get(done) == main }
    invariant every known, _ in @mains {
      before.has(known) or reports.has(known) and @mains[known] == main
    }

    invariant every known, its_main in before {
      @mains.get(known)
        == if reports[..at].any(done => before.get(done) == its_main) { main } else { its_main }
    }

    other = @main_or_add(report)
    if other != main { @merge(other, main) }
  }

  main
}

// Returns a report's main report. A new report begins as a case of its own.
fn Cases.main_or_add(edit self, report: Report) -> Report {
  claim result == ((old @mains).get(report) else report)
  claim every other: Report {
    @mains.get(other) == if other == report { some(result) } else { (old @mains).get(other) }
  }

  if @mains.get(report) is some(main) { return main }
  @mains[report] = report
  @members[report] = [report]
  report
}

// Moves every report of one case into another. Each is given by its main report.
fn Cases.merge(edit self, from: Report, into: Report) {
  proved require from != into and @mains.get(from) == from and @mains.get(into) == into
  claim every report: Report {
    @mains.get(report)
      == if (old @mains).get(report) == from { some(into) } else { (old @mains).get(report) }
  }

  moved = @members.swap_remove(from) else panic("every main report has its members")
  assign(edit @mains, moved, into)
  @members[into].append(moved)
}

fn assign(edit mains: Map<Report, Report>, reports: [Report], main: Report) {
  claim every report: Report {
    mains.get(report) == if reports.has(report) { some(main) } else { (old mains).get(report) }
  }

  for report in reports { mains[report] = main }
}

// Returns every report of the case that has this one.
pub fn Cases.reports_of(self, report: Report) -> [Report] {
  proved require @mains.has(report)
  claim every other: Report { result.has(other) == (@mains.get(other) == @mains[report]) }

  @members[@mains[report]]
}
