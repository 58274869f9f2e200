// Which reports are one case, and the warnings about a report or its reporter.

import ../citations { Location, Problem, Report, Span, Warning }
import ../samples { ames, bell, check, last_target, pages, problems, report, terry, us }

test "a case that's cited in two reporters is one authority once they're cited together" {
  expect report(
    "Brown, 74 S. Ct. 686 (1954).\u{c}See 347 U.S. 483 (1954).\u{c}Brown v. Board, 347 U.S. 483, 74 S. Ct. 686."
  ) == ["Brown v. Board, 74 S. Ct. 686, 347 U.S. 483 (1954) [1, 2, 3]"]
}

test "parallel reports are one authority, however they're punctuated" {
  full = each(
    "Ames v. Orr, 1 U.S. 100, 105 n.3, 10 S. Ct. 5, 7 n.3, 20 L. Ed. 9 (1990)",
    "Ames v. Orr, 1 U.S. 100, 105, and n. 3, 10 S. Ct. 5, 20 L. Ed. 9 (1990)",
    "Ames v. Orr, 1 U.S. 100 at 105, 10 S. Ct. 5 at 7, 20 L. Ed. 9 at 11 (1990)",
    "Ames v. Orr, 1 U.S. 100, 10 S. Ct. 5, 20 L. Ed. 9 (1990), at 105",
    "Ames v. Orr (1990) 1 U.S. 100, 105 [10 S. Ct. 5, 20 L. Ed. 9]",
  )
  expect report("{full} (quoting {bell}).\u{c}Id.\u{c}Ames v. Orr, 20 L. Ed. 9.")
    == ["Ames v. Orr, 1 U.S. 100, 10 S. Ct. 5, 20 L. Ed. 9 (1990) [1, 2, 3]", "{bell} [1]"]
}

test "reports that a semicolon or a date parts aren't parallel" {
  full = each("Ames v. Orr, 1 U.S. 100; 10 S. Ct. 5 (1990)", "{ames}, 10 S. Ct. 5")
  expect pages(check("{full}.")) == [[1], [1]]
  expect last_target("{full}. Id.") == :unresolved(:ambiguous_id)
}

test "a statute or the record after a comma isn't taken for a parallel report" {
  list = each(
    "Ames v. Orr, 1 U.S. 100, 42 U.S.C. 1983",
    "Ames v. Orr, 1 U.S. 100, 124 Stat. 119",
    "Ames, 1 U.S. at 101, 124 Stat. at 120",
    "Id. at 101, 2 R. at 12",
  )
  expect last_target("{ames}. {list}. Id.") == :unresolved(:ambiguous_id)
}

test "a case goes by its name in a report that was cited without it" {
  earlier = "{ames}. It is so. 1 U.S. 100, 10 S. Ct. 5 (1990). 10 S. Ct. 50."
  expect last_target("{earlier} Ames, 10 S. Ct. at 60.") == us(1, 100)
  expect last_target("{earlier} Zed, 10 S. Ct. at 6.")
    == :case(Report { volume: 10, reporter: "S. Ct.", first_page: 50 })
}

test "a case keeps its first name, whichever of its reports was cited first" {
  expect report("10 S. Ct. 5. {ames}. Cole v. Orr, 1 U.S. 100, 10 S. Ct. 5.") == [
    "Ames v. Orr, 10 S. Ct. 5, 1 U.S. 100 (1990) [1]",
    "1: 1 U.S. 100 was cited earlier under a different name",
  ]
}

test "two names for one report are flagged, since the index has only the first" {
  expect problems("{ames}. Cole v. Orr, 1 U.S. 100.")
    == ["1 U.S. 100 was cited earlier under a different name"]
  expect problems("Ames, 1 U.S. 100 (1990). Ames Corp. v. Bd. of Orr, 1 U.S. 100. {ames}.")
    .is_empty()
}

test "a second first page for a case's name and volume is indexed, and flagged" {
  ending = check("{terry}. \u{c} Terry v. Ohio, 392 U.S. 21{each("", " (1968)")}.")
  expect pages(ending) == [[1], [2]]
  expect ending.findings.warnings.map(warning => (warning.span.start.page, "{warning.problem}"))
    == [(2, "the case of this name was cited as 392 U.S. 1, which has another first page")]
}

test "a case in an unknown reporter is flagged where it stands, and isn't indexed" {
  ending = check("One.\u{c}\nSee Doe v. Roe, 1 F.9th 2 (1990).")
  span = Span { start: Location { offset: 10, page: 2, line: 2 }, end_offset: 38 }
  expect ending.findings.warnings == [Warning { span, problem: :unknown_reporter("F.9th") }]
  expect ending.index.is_empty()
}

test "a reporter matches whatever its spaces and periods, but its capitals count" {
  expect report("Ames v. Orr, 1 F 3d 1 (1st Cir. 1990). ⏎ Id.")
    == ["Ames v. Orr, 1 F.3d 1 (1st Cir. 1990) [1, 2]"]
  expect report("Ames v. Orr, 1 F.3D 1 (1st Cir. 1990). ⏎ Id.")
    == ["1: {Problem.unknown_reporter("F.3D")}", "2: {Problem.id_follows_unresolved}"]
}

expect last_target("Doe v. Roe, 5 Trade Reg. Rep. 6 (1990).")
  == :unresolved(:unknown_reporter("Trade Reg. Rep."))
