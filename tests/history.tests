// A case's later history never takes its Id., and a later decision always has the case's name.

import ../citations { Report, Warning }
import ../samples { ames, bell, check, last_target, problems, report, us }

expect report("Doe v. Roe, 1 F.2d 1 (2d Cir. 1990), aff'd, 2 U.S. 2 (1991).")
  == ["Doe v. Roe, 1 F.2d 1 (2d Cir. 1990) [1]", "Doe v. Roe, 2 U.S. 2 (1991) [1]"]

expect report("{bell} (citing {ames}, aff'd, 3 U.S. 300).")
  == ["{ames} [1]", "Ames v. Orr, 3 U.S. 300 [1]", "{bell} [1]"]

test "an Id. passes over a case's later history, however that's worded" {
  history = each(
    ", aff'd in relevant part,",
    ", aff'd without opinion,",
    ", aff'd by an equally divided court,",
    ", summarily aff'd,",
    ", certiorari denied,",
    ", cert. den.,",
    " aff'd,",
    ", aff'd, 4 U.S. 400, and cert. denied,",
    ", superseded by statute, 42 U.S.C. § 1981, as recognized in Cole v. Orr,",
  )
  expect last_target("{ames}{history} 3 U.S. 300 (1992). Id.") == us(1, 100)
}

test "an Id. passes over history that's worded as state and trial courts word it" {
  history = each(", disapproved on another ground in", ", report and recommendation adopted,")
  expect last_target("{ames}{history} {bell}. Id.") == us(1, 100)
}

test "prose about what became of a case isn't its later history" {
  prose = each(" overruled", " overruled, in part,", ", recognized")
  expect last_target("{ames}{prose} {bell}. Id.") == us(2, 200)
  list = each(", and overruled", ", and on appeal,")
  expect last_target("{ames}{list} {bell}. Id.") == :unresolved(:ambiguous_id)
}

expect last_target("{ames}, aff'd, 3 U.S. 300. Ames, supra.") == us(1, 100)
expect last_target("{ames}, aff'd, 3 U.S. 300. Ames, 3 U.S. at 301.") == us(3, 300)

test "a name alone doesn't mean a later decision that only took that name" {
  brief = "{ames}, aff'd, 3 U.S. 300. Cole v. Orr, 3 U.S. 300. Ames v. Doe, 4 U.S. 4. Ames v. Poe, 5 U.S. 5."
  expect last_target("{brief} Ames v. Orr, supra.") == us(1, 100)
}

test "a later decision may be in its case's own volume" {
  later = "1 F.3d 300 (9th Cir. 1990)"
  brief =
    "Ames v. Orr, 1 F.3d 100, modified, {later}. \u{c} Ames v. Orr, {later}. Ames, 1 F.3d at 305."
  expect problems(brief).is_empty()
  expect last_target(brief) == :case(Report { volume: 1, reporter: "F.3d", first_page: 300 })
}

// model.tests has the commonest ones.
const phrases = """
  abrogation recognized by
  adopted by
  aff'd on reh'g,
  aff'd per curiam,
  Aff'd,
  amended on denial of reh'g,
  appeal docketed,
  appeal filed,
  argued,
  Cert. denied,
  cert. dismissed as improvidently granted,
  cert. granted, vacated, and remanded,
  clarified by
  corrected,
  disapproved of on other grounds by
  disapproved on another ground in
  enforcement denied,
  enforcing
  invalidated by
  judgment vacated,
  leave to appeal denied,
  mandamus denied,
  modifying
  opinion withdrawn and superseded on denial of reh'g,
  Overruled by
  overruled on another point in
  perm. app. denied,
  prob. juris. noted,
  reconsideration denied,
  reh'g en banc granted, opinion vacated,
  report and recommendation adopted,
  rev. denied,
  Rev'd,
  stay granted,
  withdrawn,
  writ denied,
  """

table Later | text: Str {
  reported  | "3 U.S. 300 (1992)"
  docketed  | "No. 20-123, 3 U.S. 300 (1992)"
  blank     | "___ F.3d ___, 3 U.S. 300 (1992)"
}

// Each is written as `before`, the case with its history, and `after`.
table Place | before: Str                                | after: Str   | is_cited: Bool {
  alone     | ""                                         | ""           | true
  quoted    | "Bell v. Orr, 2 U.S. 200 (1991) (quoting " | ")"          | false
  listed    | "Bell v. Orr, 2 U.S. 200 (1991) (citing 4 U.S. 4; " | ")" | false
}

test "a later decision has its case's name, and an Id. passes over it" {
  later = each(Later.all)
  place = each(Place.all)
  note = each("", " (quoting Cole v. Orr, 5 U.S. 5 (1989))")
  for phrase in phrases.lines() {
    brief = "{place.before}{ames}{note}, {phrase} {later.text}{place.after}.\u{c}Id."
    ending = check(brief)
    meant = if place.is_cited { us(1, 100) } else { us(2, 200) }
    expect (brief, ending.findings.citations.last()?.target) == (brief, some(meant))
    expect ending.findings.warnings.is_empty()
    entries = ending.index.filter(case => case.reports[0].volume == 3)
    expect (brief, entries.map(case => "{case} {case.pages}"))
      == (brief, ["Ames v. Orr, 3 U.S. 300 (1992) [1]"])
  }
}

test "so does one with only a docket number" {
  place = each(Place.all)
  later = each("No. 90-12 (1992)", "No. 35 (U.S. Oct. 1, 1992)")
  for phrase in phrases.lines() {
    brief = "{place.before}{ames}, {phrase} {later}{place.after}.\u{c}Id."
    ending = check(brief)
    meant = if place.is_cited { us(1, 100) } else { us(2, 200) }
    expect (brief, ending.findings.citations.last()?.target) == (brief, some(meant))
    expect ending.findings.warnings.is_empty()
    entries = ending.index.filter(case => case.reports.is_empty())
    expect (brief, entries.map(case => "{case} {case.pages}"))
      == (brief, ["Ames v. Orr, {later} [1]"])
  }
}

test "a later decision with a name of its own keeps it" {
  for phrase in phrases.lines() {
    ending = check("{ames}, {phrase} {bell}. Id.")
    expect (phrase, ending.findings.citations.last()?.target) == (phrase, some(us(1, 100)))
    expect ending.index.map(case => "{case}") == [ames, bell]
  }
}

test "a later decision in its case's own volume isn't taken for a slip" {
  place = each(Place.all)
  case = each(ames, "Ames, 1 U.S. at 105")
  name = each("", "Ames v. Orr, ")
  for phrase in phrases.lines() {
    brief = "{ames}. {place.before}{case}, {phrase} {name}1 U.S. 300 (1992){place.after}."
    expect (brief, check("{brief} Ames v. Orr, 1 U.S. 300.").findings.warnings) == (brief, [])
  }
}

test "outside history it is, even in a parenthetical" {
  place = each(Place.all)
  name = each("Ames v. Orr", "AMES v. ORR", "Ames vs. Orr")
  warnings = check("{ames}. {place.before}{name}, 1 U.S. 300{place.after}.").findings.warnings
  expect warnings is [Warning { problem: :second_first_page(Report { first_page: 100, .. }), .. }]
}

test "prose with the same words isn't history" {
  prose = each(
    ", adopted the rule of",
    ", clarified",
    ", argued in part for",
    ", corrected an opinion in",
  )
  expect check("{ames}{prose} {bell}. Id.").findings.citations.last()?.target == us(2, 200)
}
