// All that a comparison cites is cited together, up to the end of its sentence and no further.

import ../citations { Role }
import ../samples { ames, bell, check, katz_at_351, pages, terry }

test "an Id. after a comparison with prose in it is ambiguous" {
  sentence = each(
    "Compare {terry}, which upheld a frisk, with {katz_at_351}.",
    "Compare {terry}, which upheld a frisk, with the rule of {katz_at_351}.",
    "See {terry}, as well as {katz_at_351}.",
  )
  ending = check("{sentence} \u{c} Id. at 352.")
  expect ending.findings.warnings.map(warning => warning.problem) == [:ambiguous_id]
  expect pages(ending) == [[1], [1]]
}

test "prose still parts two citations that aren't compared" {
  ending = check("The Court decided {terry}, a year after {katz_at_351}. \u{c} Id. at 352.")
  expect pages(ending) == [[1, 2], [1]] and ending.findings.warnings.is_empty()
}

test "a comparison in prose isn't a citation" {
  prose = each(
    "Compare Congress with the President.",
    "Compare Congress.",
    "She left, with Bell.",
    "She sued Doe and Ames.",
    "She met Ames at 5 and Bell at 6.",
    "Ames at 5 and Bell at 6 were shy.",
  )
  expect check("{ames}. {prose} Id.").findings.citations.size == 2
}

// Each is a source of its own. The cases are cited in full before each test's text.
table Cite | text: Str {
  full     | "Cole v. Orr, 3 U.S. 300 (1992)"
  undated  | "Dunn v. Orr, 4 U.S. 400, 405"
  article  | "The Star v. Orr, 9 U.S. 900 (1992)"
  partners | "Fox, Gray, Hale & Co. v. Orr, 10 U.S. 10 (1992)"
  short    | "Ames, 1 U.S. at 105"
  supra    | "Bell, supra"
  statute  | "42 U.S.C. § 1983"
  record   | "R. at 4"
}

table Opening | before: Str                      | after: Str {
  plain       | "Compare"                        | "."
  example     | "Compare, e.g.,"                 | "."
  clause      | "The rule is unsettled: compare" | "."
  enclosed    | "(Compare"                       | ".)"
}

// What follows a citation that's compared, and how many citations that has.
table Note | text: Str                     | asides: Int {
  bare     | ""                            | 0
  quoting  | " (quoting 5 U.S. 500)"       | 1
  history  | ", aff'd, 6 U.S. 600 (1993)"  | 1
  quoted   | " (“It failed. We reverse.”)" | 0
}

table Prose   | text: Str                                     | asides: Int {
  no_prose    | ", with"                                      | 0
  clause      | ", which held so, with"                       | 0
  both_sides  | ", which held so, with the later rule of"     | 0
  no_with     | ", an old authority, to"                      | 0
  initials    | ", which bound the U.S. Government, with"     | 0
  company     | ", where Acme Inc. lost to Mr. J. Doe, with"  | 0
  senator     | ", which Sen. Doe praised, with"              | 0
  dated       | ", decided Jan. 2, 1990, with"                | 0
  decimals    | ", which found a .45 in a 2.5 acre lot, with" | 0
  ellipsis    | ", which held that “a frisk . . . is a search,” with" | 0
  quotation   | ", which held so (“It failed. We reverse.”), with" | 0
  attribution | ", which held so (citing 7 U.S. 700; 8 U.S. 800), with" | 2
}

type Compared { prose: Prose, cite: Cite, note: Note }

fn roles(text: Str) -> List<Role> {
  copy check("{ames}. {bell}. {text}").findings.citations.map(citation => citation.role)[2..]
}

test "a comparison cites its sources together, whatever prose lies between them" (
  opening: Opening,
  first: Cite,
  note: Note,
  rest: List<Compared>,
) {
  var text = "{opening.before} {first.text}{note.text}"
  var expected = [Role.opens] + List.filled(note.asides, Role.aside)
  for next in rest.first_items(4) {
    text.add("{next.prose.text} {next.cite.text}{next.note.text}")
    expected += List.filled(next.prose.asides, Role.aside) + [Role.joins]
    expected += List.filled(next.note.asides, Role.aside)
  }

  text.add(opening.after)
  expect (text, roles(text)) == (text, expected)

  ending = check("{ames}. {bell}. {text}\u{c}Id.")
  is_ambiguous = rest.first_items(4).any(next => next.cite != first)
  expect ending.findings.warnings.map(warning => warning.problem)
    == if is_ambiguous { [:ambiguous_id] } else { [] }
  if is_ambiguous { expect ending.index.all(case => case.pages == [1]) }
}

test "a comparison ends with its sentence" {
  ending = each(
    ".",
    ".3",
    ", which held so.",
    ", which held so.3",
    ", which read the Act.",
    ", which read the Act. Congress then acted, with",
    ", which protects “the People.”",
    ", which arose in D.C. The Court later agreed, see",
  )
  next = each("Cole v. Orr, 3 U.S. 300.", "42 U.S.C. § 1983.", "§ 2703(d).", "(R. at 4.)")
  expect roles("Compare {ames}, which held so, with {bell}{ending} {next}").last() == :opens
}

test "only a signal directly before a citation makes a comparison" {
  opening = each("Compare the rule of {ames}", "Compared with {ames}", "{ames} (compare 5 U.S. 5)")
  expect roles("{opening}, which held so, with {bell}.").last() == :opens
}

expect roles("Compare {ames}, which held so, with the facts here (R. at 4).") == [:opens, :joins]

test "\"as well as\" joins whatever \"and\" does" {
  first = each(bell, "Ames at 105", "Bell, supra", "§ 2703(d)", "MCL 750.316", "Ex. A")
  second = each(bell, "Ames at 105", "Ames", "§ 1983", "Ex. B", "Jo Doe, Torts (1990)")
  comma = each("", ",")
  with_and = roles("See {first}{comma} and {second}. Id.")
  expect with_and == [:opens, :joins, :opens]
  expect roles("See {first}{comma} as well as {second}. Id.") == with_and
}
