// What the tests of several modules share.

import ./citations { Ending, Findings, Report, Resolver, Target }
import ./reading/reporters { Reporter }

pub fn reporters() -> List<Reporter> {
  abbreviations: List<Text> = ["U.S.", "L. Ed.", "F.2d", "F.3d", "F. Supp. 2d", "Cal. 3d", "WL"]
  abbreviations.map(abbreviation => Reporter { abbreviation })
    + [Reporter { abbreviation: "S. Ct.", variants: ["Sup. Ct."] }]
}

pub const ames = "Ames v. Orr, 1 U.S. 100 (1990)"
pub const bell = "Bell v. Orr, 2 U.S. 200 (1991)"

pub fn check(brief: Str) -> Ending {
  var resolver = Resolver(reporters())
  first = resolver.push(brief)
  last = resolver.finish()
  Ending {
    findings: Findings {
      citations: first.citations + last.findings.citations,
      warnings: first.warnings + last.findings.warnings,
    },
    index: last.index,
  }
}

// Returns what the last citation means.
pub fn last_target(brief: Str) -> Target? { check(brief).findings.citations.last()?.target }

pub fn us(volume: Int, first_page: Int) -> Target {
  :case(Report { volume, reporter: "U.S.", first_page })
}
