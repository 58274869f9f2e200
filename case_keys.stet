// What a case is known by, so that one with only a docket number is resolved like any other.

import ./findings { Authority, Docket, Report, Target }

pub type CaseKey = report(Report) | docket(Docket)

CaseKey is Shown {
  fn text(self) -> Text {
    match self {
      :report(report) => "{report}"
      :docket(docket) => "{docket}"
    }
  }
}

pub fn CaseKey.as_report(self) -> read Report? {
  if self is :report(report) { report } else { none }
}

// A slip opinion has its own pages.
pub fn CaseKey.first_page(self) -> Int {
  match self {
    :report(report) => report.first_page
    :docket(_) => 1
  }
}

pub fn CaseKey.target(self) -> Target {
  match self {
    :report(report) => :case(report)
    :docket(docket) => :docketed(docket)
  }
}

// Returns none unless a citation with this target means a case.
pub fn case_of(target: Target) -> CaseKey? {
  match target {
    :case(report) => :report(report)
    :docketed(docket) => :docket(docket)
    :indexed(_) | :other_source(_) | :unresolved(_) => none
  }
}

pub spec fn has_key(authority: Authority, key: CaseKey) -> Bool {
  match key {
    :report(report) => authority.reports.has(report)
    :docket(docket) => authority.dockets.has(docket)
  }
}
