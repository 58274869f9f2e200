// A short citation with a small slip resolves, or is flagged, as it would be without the slip.

import ../citations { Problem }
import ../samples { answers, check, doe, katz, kerr, report, terry, terry_entry }

test "a short citation with a slip keeps its page and its Id., and is flagged if it's stranded" {
  (case, short) = each(
    (katz, "Katz, 389 U.S. at page 350."),
    (katz, "Katz, 389 U.S. at. 350."),
    (katz, "Katz, 389 U.S. at 350.."),
    (katz, "Katz, 389 U.S. at 350.The Court said so."),
    (katz, "Katz, Supra at 350."),
    (doe, "Doe, Slip op. at 6."),
    (doe, "Doe, Slip Op. at 6."),
    (doe, "Doe slip op. at 6."),
    (doe, "Doe, slip op at 6."),
  )
  brief = "{terry}. ⏎ {short} ⏎ Id. at 351."
  expect report("{case}. {brief}") == ["{case} [1, 2, 3]", "{terry_entry} [1]"]
  alone = check(brief)
  expect alone.findings.warnings.map(warning => warning.span.start.page) == [2, 3]
  expect alone.index.map(entry => "{entry} {entry.pages}") == ["{terry_entry} [1]"]
}

test "a short citation is flagged if its reporter has no period and isn't in the table" {
  expect report("{terry}. ⏎ Marbury, 1 Cranch at 177. ⏎ Id. at 351.") == [
    "{terry_entry} [1]",
    "2: {Problem.unknown_reporter("Cranch")}",
    "3: {Problem.id_follows_unresolved}",
  ]
}

// Each is written as `before` and then a pinpoint. The first spelling has no slip.
table Form | before: Str {
  volume   | "Katz, 389 U.S."
  nameless | "389 U.S."
  unlisted | "Katz, 1 Wheat."
  name     | "Katz"
  supra    | "Katz, supra|Katz, Supra|Katz, SUPRA|Katz Supra"
  noted    | "Katz, supra note 3,|Katz, Supra Note 3,"
  opinion  | "Doe, slip op.|Doe, Slip op.|Doe, Slip Op.|Doe slip op.|Doe, slip op|Doe Slip Op"
  caption  | "Doe v. Roe, slip op.|Doe v. Roe slip op.|Doe v. Roe, Slip Op."
  docket   | "Doe, No. 20-123, slip op.|Doe, No. 20-123, Slip Op"
  article  | "Kerr, 111 Mich. L. Rev."
  author   | "Kerr, supra|Kerr, Supra"
  id       | "Id."
  record   | "R."
  filing   | "Brief for Petitioner"
}

table Label | text: Str {
  plain     | "at "
  page      | "at page "
  pages     | "at pages "
  capital   | "at Page "
  pg        | "at pg. "
  no_period | "at p "
  tight     | "at p."
  dotted    | "at. "
  crowded   | "at."
}

// The first of each pair has no slip.
table Ending | plain: Str             | slipped: Str {
  period     | ". It is so."          | ". It is so."
  doubled    | ". It is so."          | ".. It is so."
  crowded    | ". It is so."          | ".It is so."
  before_id  | ". Id."                | ".Id."
  range      | "–51, 355. It is so."  | "–51, 355.It is so."
  quoting    | " (quoting 9 U.S. 9)." | " (quoting 9 U.S. 9)."
  list       | "; see also 9 U.S. 9." | "; see also 9 U.S. 9."
}

test "no slip or run of slips changes an answer" (label: Label, ending: Ending, is_signaled: Bool) {
  for form in Form.all {
    spellings = form.before.split('|').list()
    for earlier in ["{katz}. {doe}. {kerr}. {terry}.", "{terry}."] {
      lead = "{earlier} ⏎ {if is_signaled { "See " } else { "" }}"
      plain = answers("{lead}{spellings[0]} at 350{ending.plain} ⏎ Id.")
      expect plain.targets.size >= check(earlier).findings.citations.size + 2
      for spelling in spellings {
        brief = "{lead}{spelling} {label.text}350{ending.slipped} ⏎ Id."
        expect (brief, answers(brief)) == (brief, plain)
      }
    }
  }
}

test "nor does a slip in any other form" {
  (plain, slipped) = each(
    ("Katz, supra.", "Katz, Supra."),
    ("Katz, supra.", "Katz, supra.."),
    ("Katz, supra. It is so.", "Katz, supra.It is so."),
    ("In Katz, supra, it held so.", "In Katz, Supra, it held so."),
    ("See {terry}, and Katz, supra, at 350.", "See {terry}, and Katz Supra at 350."),
    ("See {terry} and Doe, slip op. at 6.", "See {terry} and Doe slip op. at 6."),
    ("It is so, Doe, slip op. at 6, but not here.", "It is so, Doe slip op. at 6, but not here."),
    ("Id.", "Id.."),
    ("Katz, 389 U.S. at 350.", "Katz, 389 U.S. p. 350."),
    ("Katz, 389 U.S. at 350.", "Katz, 389 at 350."),
    ("S. Rep. No. 99-541, at 3 (1986).", "S. Rep. No. 99-541, at page 3 (1986)."),
    ("18 U.S.C. § 2703.", "18 U.S.C. § 2703.."),
  )
  expect answers("{katz}. {terry}. ⏎ {slipped} ⏎ Id.")
    == answers("{katz}. {terry}. ⏎ {plain} ⏎ Id.")
}

test "a reporter that the table lacks is flagged with its period or without" {
  reporter = each("Cranch", "Idaho", "Cal App 4th")
  sentence = each(
    "CITE.",
    "See CITE (holding so).",
    "It is so (CITE).",
    "See {katz}; CITE.",
    "Compare CITE, with {katz}.",
    "{katz}, and CITE.",
    "In CITE, it held so.",
    "It held so in CITE.",
    "It is so, CITE, but not here.",
  )
  brief = "{terry}. ⏎ {sentence.replace("CITE", "Marbury, 1 {reporter} at 177")} ⏎ Id."
  expect check(brief).findings.warnings.first()?.problem == :unknown_reporter(reporter)
  expect answers(brief).index == answers(brief.replace(reporter, "Wheat.")).index
}

test "a work's short citation isn't taken for one in such a reporter" {
  (full, short) = each(
    ("Jo Doe, Genes, 9 Nature 5 (1990)", "Doe, 9 Nature at 6"),
    ("Joseph Story, 3 Commentaries § 5 (1833)", "Story, 3 Commentaries at 12"),
  )
  expect report("{full}. {terry}. ⏎ {each("", "See ")}{short}. ⏎ Id.") is [_, work]
    and work.ends_with("[1, 2, 3]")
}

test "prose that looks like a slip doesn't take an Id. from its case" {
  prose = each(
    "Police stopped Katz, 45, at 350 Main Street.",
    "Look at page 350.",
    "See Part II at page 5.",
    "The Complaint at page 4 says so.",
    "The Order, at page 5, says so.",
    "He left Ohio and Iowa, 5 Marines at 10, and more.",
    "It is what she looked at. 350 others did too.",
    "He drove a Toyota Supra.",
    "He drove the Toyota Supra at 90.",
    "In Ohio, Supra Corp. sued.",
    "The Court's slip op. at 6 says so.",
    "They met on Monday, 3 March at 10.",
    "Monday, 3 March at 10.",
    "He saw Katz, 2 Officers at 10 paces.",
  )
  expect report("{katz}. {terry}. ⏎ {prose} ⏎ Id.") == ["{katz} [1]", "{terry_entry} [1, 3]"]
}

test "an opinion that has no case's name is still a part of the record" {
  opinion = each("Slip Op.", "See Slip Op.", "Trial Ct. Slip Op.", "It is for Congress. Slip Op.")
  expect report("{terry}. ⏎ {opinion} at 6. ⏎ Id.") == ["{terry_entry} [1]"]
}

expect report("Ariz. Rev. Stat. § 13-1105.A.") == ["Ariz. Rev. Stat. § 13-1105.A [1]"]
