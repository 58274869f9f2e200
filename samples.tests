// What the tests of several modules share.

import ./citations { Authority, Ending, Findings, Problem, Report, Resolver, Target }
import ./reading/parts/reporters { Reporter }

pub fn reporters() -> List<Reporter> {
  abbreviations: List<Text> = ["U.S.", "L. Ed.", "F.2d", "F.3d", "F. Supp. 2d", "Cal. 3d", "WL"]
  abbreviations.map(abbreviation => Reporter { abbreviation })
    + [Reporter { abbreviation: "S. Ct.", variants: ["Sup. Ct."] }]
}

// These are spelled as their entries are.
pub const ames = "Ames v. Orr, 1 U.S. 100 (1990)"
pub const bell = "Bell v. Orr, 2 U.S. 200 (1991)"
pub const katz = "Katz v. United States, 389 U.S. 347 (1967)"
pub const doe = "Doe v. Roe, No. 20-123 (D. Mass. Jan. 2, 2020)"

// These have a pinpoint, which their entries leave out.
pub const terry = "Terry v. Ohio, 392 U.S. 1, 21 (1968)"
pub const terry_entry = "Terry v. Ohio, 392 U.S. 1 (1968)"
pub const kerr = "Orin S. Kerr, The Mosaic Theory, 111 Mich. L. Rev. 311, 320 (2012)"
pub const kerr_entry = "Orin S. Kerr, The Mosaic Theory, 111 Mich. L. Rev. 311 (2012)"
pub const katz_at_351 = "Katz v. United States, 389 U.S. 347, 351 (1967)"

// It gives a code to a bare section such as § 2703.
pub const chapter = "18 U.S.C. §§ 2701–2712"

// A ⏎ is a page break. The table also gets any `more_reporters`.
pub fn check(brief: Str, more_reporters: [Reporter] = []) -> Ending {
  var resolver = Resolver(reporters() + more_reporters)
  first = resolver.push(brief.replace("⏎", "\u{c}"))
  last = resolver.finish()
  Ending {
    findings: Findings {
      citations: first.citations + last.findings.citations,
      warnings: first.warnings + last.findings.warnings,
    },
    index: last.index,
  }
}

// Returns what the last citation means.
pub fn last_target(brief: Str) -> Target? { check(brief).findings.citations.last()?.target }

// Returns the name of the entry that isn't a case, if that's what a citation means.
pub fn entry_of(ending: Ending, target: Target) -> Text? {
  :indexed(source) = target else return none
  ending.index.first_where(authority => authority.source == source)?.name
}

pub fn last_entry(brief: Str) -> Text? {
  ending = check(brief)
  entry_of(ending, try ending.findings.citations.last()?.target)
}

// Returns each entry with its pages, and then each warning with its page.
pub fn report(brief: Str, more_reporters: [Reporter] = []) -> List<Text> {
  ending = check(brief, more_reporters)
  ending.index.map(authority => "{authority} {authority.pages}")
    + ending.findings.warnings.map(warning => "{warning.span.start.page}: {warning.problem}")
}

// The line that `report` gives to shorthand that matches no earlier citation.
pub fn stranded(page: Int, text: Str) -> Text { "{page}: {Problem.no_earlier_citation(text)}" }

pub fn problems(brief: Str) -> List<Text> {
  check(brief).findings.warnings.map(warning => "{warning.problem}")
}

pub fn pages(ending: Ending) -> List<List<Int>> { ending.index.map(entry => entry.pages) }

// Returns the text of each citation.
pub fn texts(brief: Str) -> List<Text> {
  text = brief.replace("⏎", "\u{c}")
  check(text).findings.citations
    .map(citation => copy text[citation.span.start.offset..citation.span.end_offset])
}

// What two spellings of one brief should agree on.
pub data Answers { targets: List<Target>, index: List<Authority>, flagged_pages: List<Int> }

pub fn answers(brief: Str) -> Answers {
  ending = check(brief)
  Answers {
    targets: ending.findings.citations.map(citation => citation.target),
    index: ending.index,
    flagged_pages: ending.findings.warnings.map(warning => warning.span.start.page),
  }
}

pub fn us(volume: Int, first_page: Int) -> Target {
  :case(Report { volume, reporter: "U.S.", first_page })
}
