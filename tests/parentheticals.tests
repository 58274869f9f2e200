// Which parentheses describe the citation before them. A stray period before "(quoting …)" or
// "(citing …)" changes nothing that a brief means.

import ../citations { Role, Target }
import ../samples { ames, bell, check, katz_at_351, last_target, pages, terry, us }

test "an Id. passes over a parenthetical that a period parts from its citation" {
  quoting = check("{terry}. (quoting {katz_at_351}). \u{c} Id. at 22.")
  expect pages(quoting) == [[1], [1, 2]] and quoting.findings.warnings.is_empty()
  citing = check("{terry}. \u{c} Id. at 9. (citing {katz_at_351}). \u{c} Id. at 22.")
  expect pages(citing) == [[2], [1, 2, 3]] and citing.findings.warnings.is_empty()
}

test "a sentence in parentheses after a period still takes the Id." {
  ending = check("{terry}. (See {katz_at_351}.) \u{c} Id. at 352.")
  expect pages(ending) == [[1, 2], [1]] and ending.findings.warnings.is_empty()
}

test "a sentence in parentheses isn't a parenthetical of the citation before it" {
  before = each("Id.", "See Ames.", "U.S. Const. amend. IV.")
  expect last_target(
    "{ames}. {before} {each("(R. at 4.)", "(R. 4) He ran.", "(See R. at 4.)")} Id."
  ) == :other_source("R.")
}

test "a parenthetical may follow an abbreviation's period, or a note in brackets" {
  citation = each(
    "Id. (quoting {bell}).",
    "Id. (Doe, J., dissenting) (quoting {bell}).",
    "Id. (42 U.S.C. § 1983 applies).",
    "Id. (“It follows {bell}.”)",
    "{ames} [hereinafter Ames I] (quoting {bell}).",
  )
  expect last_target("{ames}. {citation} Id.") == us(1, 100)
}

// Ames is cited in full before each test's text.
table Cite  | text: Str {
  full      | "Cole v. Orr, 3 U.S. 300 (1992)"
  undated   | "Cole v. Orr, 3 U.S. 300, 305"
  explained | "Cole v. Orr, 3 U.S. 300 (1992) (holding so)"
  short     | "Ames, 1 U.S. at 105"
  supra     | "Ames, supra"
  paged     | "Ames at 105"
  name      | "See Ames"
  id        | "Id. at 105"
  statute   | "42 U.S.C. § 1983"
  section   | "§ 2703(d)"
  record    | "R. at 4"
}

table Gap  | text: Str {
  space    | " "
  touching | ""
  line     | "\n"
  page     | "\n\u{c}"
}

table Note | text: Str {
  quoting  | "(quoting Bell v. Orr, 2 U.S. 200 (1991))"
  citing   | "(citing Bell v. Orr, 2 U.S. 200; 18 U.S.C. § 2)"
  nested   | "(quoting Bell v. Orr, 2 U.S. 200 (citing 4 U.S. 400))"
  second   | "(emphasis added) (quoting Bell v. Orr, 2 U.S. 200)"
  brackets | "[quoting Bell v. Orr, 2 U.S. 200]"
}

// Each is written as `before`, the citation with its notes, and `after`.
table Setting | before: Str                 | after: Str {
  alone       | ""                          | "."
  enclosed    | "("                         | ".)"
  listed      | ""                          | "; 5 U.S. 500."
  affirmed    | ""                          | ", aff'd, 6 U.S. 600."
  compared    | "Compare 7 U.S. 700, with " | ", which held so, and 5 U.S. 500."
}

fn reading(text: Str) -> (List<(Role, Target)>, List<Text>) {
  ending = check("{ames}. {text}\u{c}Id.")
  (
    ending.findings.citations.map(citation => (citation.role, citation.target)),
    ending.index.map(case => "{case} {case.pages}"),
  )
}

test "a citation keeps its parentheticals across a period" (
  setting: Setting,
  cite: Cite,
  first: (Gap, Note),
  rest: List<(Gap, Note)>,
) {
  var plain = "{setting.before}{cite.text}"
  var stray = copy plain
  for (gap, note) in [first] + rest.first_items(2) {
    plain.add("{gap.text} {note.text}")
    stray.add(".{gap.text}{note.text}")
  }

  expect (stray, reading("{stray}{setting.after}")) == (stray, reading("{plain}{setting.after}"))
  expect last_target("{ames}. {stray}{setting.after} Id.") != us(2, 200)
}

test "other parentheses after a period are a sentence of their own" {
  sentence = each(
    "({bell}.)",
    "(see {bell}).",
    "(Quoting {bell}.)",
    "(discussing {bell}).",
    "(See {bell}.) (quoting 4 U.S. 400).",
    "(R. at 4) (citing {bell}).",
    "It is so. (quoting {bell}).",
  )
  expect check("{ames}. {sentence}").findings.citations[1].role == :opens
}
