// What the tests of several modules share.

import ./citations { Ending, Findings, Report, Resolver, Target }
import ./reading/parts/reporters { Reporter }

pub fn reporters() -> List<Reporter> {
  abbreviations: List<Text> = ["U.S.", "L. Ed.", "F.2d", "F.3d", "F. Supp. 2d", "Cal. 3d", "WL"]
  abbreviations.map(abbreviation => Reporter { abbreviation })
    + [Reporter { abbreviation: "S. Ct.", variants: ["Sup. Ct."] }]
}

pub const ames = "Ames v. Orr, 1 U.S. 100 (1990)"
pub const bell = "Bell v. Orr, 2 U.S. 200 (1991)"

pub const terry = "Terry v. Ohio, 392 U.S. 1, 21 (1968)"

// These are spelled as their entries are.
pub const terry_entry = "Terry v. Ohio, 392 U.S. 1 (1968)"
pub const katz = "Katz v. United States, 389 U.S. 347 (1967)"
pub const doe = "Doe v. Roe, No. 20-123 (D. Mass. Jan. 2, 2020)"

pub const kerr = "Orin S. Kerr, The Mosaic Theory, 111 Mich. L. Rev. 311, 320 (2012)"

// A ⏎ is a page break. The table also gets any `more_reporters`.
pub fn check(brief: Str, more_reporters: [Reporter] = []) -> Ending {
  var resolver = Resolver(reporters() + more_reporters)
  first = resolver.push(brief.replace("⏎", "\u{c}"))
  last = resolver.finish()
  Ending {
    findings: Findings {
      citations: first.citations + last.findings.citations,
      warnings: first.warnings + last.findings.warnings,
    },
    index: last.index,
  }
}

// Returns what the last citation means.
pub fn last_target(brief: Str) -> Target? { check(brief).findings.citations.last()?.target }

// Returns the name of the entry that isn't a case, if that's what a citation means.
pub fn entry_of(ending: Ending, target: Target) -> Text? {
  :indexed(source) = target else return none
  ending.index.first_where(authority => authority.source == source)?.name
}

pub fn last_entry(brief: Str) -> Text? {
  ending = check(brief)
  entry_of(ending, try ending.findings.citations.last()?.target)
}

// Returns each entry with its pages, and then each warning with its page.
pub fn report(brief: Str, more_reporters: [Reporter] = []) -> List<Text> {
  ending = check(brief, more_reporters)
  ending.index.map(authority => "{authority} {authority.pages}")
    + ending.findings.warnings.map(warning => "{warning.span.start.page}: {warning.problem}")
}

pub fn us(volume: Int, first_page: Int) -> Target {
  :case(Report { volume, reporter: "U.S.", first_page })
}
