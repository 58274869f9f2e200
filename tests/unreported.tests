// A case that isn't in the books yet is cited by a docket number, by a report with blanks, or by a
// court's own number. None of those hides the case, or becomes a source or a name.

import ../citations { Findings, Problem, Report, Reporter, Resolver, Target, Warning }
import ../samples { ames, bell, check, last_target, problems, report, us }

test "a case with no volume yet, or with a court's own number, is flagged and not passed over" {
  report = each("___ U.S. ___ (2023)", "2020-Ohio-1234, ¶ 5")
  expect last_target("{ames}. Doe v. Roe, {report}. Id.") == :unresolved(:id_follows_unresolved)
}

test "a docket number or a blank report isn't a source, or a part of the case's name" {
  brief = "Doe v. Roe, {each("No. 20 Civ. 123 (JSR)", "___ F.3d ___")}, 2020 WL 5 (2020). Id."
  expect problems(brief).is_empty()
  expect report(brief) == ["Doe v. Roe, 2020 WL 5 (2020) [1]"]
}

table Docket | text: Str {
  plain      | "No. 20-123"
  divided    | "No. 1:20-cv-123"
  with_judge | "No. 1:20-cv-123 (JSR)"
  new_york   | "No. 20 Civ. 123 (JSR)"
  lettered   | "No. CV 20-123 ABC (JCx)"
  like_ohio  | "No. 2020-CV-123"
  several    | "Nos. 20-123, 20-124"
  case       | "Case No. 20-123"
  action     | "Civ. A. No. 20-123"
}

// Reports that can't be indexed, since they have a blank or aren't in the table.
table Unusable | text: Str {
  no_page      | "600 U.S. ___"
  no_pages     | "600 U.S. ___, ___"
  no_volume    | "___ U.S. ___"
  short_blanks | "__ F.3d __"
  hyphens      | "--- F.3d ----"
  hyphen_page  | "600 U.S. ----, ----"
  dashes       | "— U.S. —"
  unlisted     | "___ F.9th ___"
  no_periods   | "5 Cal App 4th 12"
  illinois     | "2020 IL App (1st) 12345, ¶ 5"
  ohio         | "2020-Ohio-1234, ¶ 5"
}

table Date | text: Str {
  year     | "2020"
  day      | "S.D.N.Y. Jan. 2, 2020"
  tight    | "9th Cir.2020"
}

const westlaw: Target = :case(Report { volume: 2020, reporter: "WL", first_page: 55 })

test "a case with one usable report is indexed by that and its name alone" (
  docket: Docket?,
  unusable: Unusable?,
  date: Date,
) {
  parts = [docket?.text, unusable?.text].filter_map(part => part).map(part => "{part}, ").join("")
  brief = "{ames}. Doe v. Roe, {parts}2020 WL 55, at *3 ({date.text}) (quoting {bell}). Id."
  ending = check(brief)
  expect (brief, ending.findings.citations.map(citation => citation.target))
    == (brief, [us(1, 100), westlaw, us(2, 200), westlaw])
  expect ending.findings.warnings.is_empty()
  expect "{ending.index[2]}" == "Doe v. Roe, 2020 WL 55 ({date.text})"
}

test "a case with no usable report is flagged, and so is its Id." (
  docket: Docket?,
  unusable: Unusable,
  date: Date,
) {
  number = if docket is some(given) { "{given.text}, " } else { "" }
  brief = "{ames}.\u{c}Doe v. Roe, {number}{unusable.text} ({date.text}) (quoting {bell}). Id."
  ending = check(brief)
  [case, id] = ending.findings.warnings else panic("expected two warnings")
  expect case.problem is :missing_page | :unknown_reporter(_)
  expect brief[case.span.start.offset..].starts_with("Doe v. Roe")
  expect id.problem == :id_follows_unresolved
  expect ending.index.map(authority => authority.pages) == [[1], [2]]
}

test "a later decision with a blank report takes the case's name" {
  blank = each(Unusable.no_page, :no_pages, :no_volume, :hyphens, :hyphen_page, :dashes, :unlisted)
  ending = check("{ames}, cert. denied, {blank.text}, 10 S. Ct. 5 (1991). Id.")
  expect ending.findings.citations.last()?.target == us(1, 100)
  expect "{ending.index[1]}" == "Ames v. Orr, 10 S. Ct. 5 (1991)"
}

test "an Id. never passes over a case that has only a docket number" (docket: Docket, date: Date) {
  page = each("", ", slip op. at 5")
  earlier = "{ames}. Doe v. Roe, {docket.text}{page} ({date.text})."
  meant: Target = :docketed(citations.Docket { number: docket.text, court_and_date: date.text })
  expect last_target("{earlier} Id.") == meant
  expect last_target("{earlier} {bell}. Doe, slip op. at 6. Id.") == meant
  expect "{check(earlier).index[1]}" == "Doe v. Roe, {docket.text} ({date.text})"
}

test "a short citation with no page in the reporter still means its case" {
  short = each(
    "Ames, 1 U.S. ___ (1990)",
    "Ames, 1 U.S. ___, ___",
    "Ames, 1 U.S., 105",
    "Ames, ___ U.S. at ___",
    "Ames, slip op. at 5",
    "Ames, No. 20-CV-123, slip op. at 5",
  )
  expect last_target("{ames}. {bell}. {short} (quoting {bell}). Id.") == us(1, 100)
  expect last_target("{bell}. {short}.") is some(:unresolved(:no_earlier_citation(_)))
}

test "a short citation by a court's own number is flagged if that isn't in the table" {
  short = each("Doe, 2020-Ohio-1234, ¶ 5", "Doe, 2020 IL 12345, ¶ 5")
  expect last_target("{ames}. {short}. Id.") == :unresolved(:id_follows_unresolved)
}

test "a court's own number is a report if it's in the table" {
  brief = "State v. Doe, 2020-Ohio-1234, ¶ 5. ⏎ Id. ¶ 6. ⏎ Doe, 2020-Ohio-1234, ¶ 7."
  expect report(brief, [Reporter { abbreviation: "Ohio" }])
    == ["State v. Doe, 2020 Ohio 1234 [1, 2, 3]"]
}

test "dashes, blanks and dates in prose aren't reports" {
  prose = each(
    "Doe v. Roe—U.S. law—held so.",
    "One country, Canada—U.S., too—agreed.",
    "Signed: ______ J. Doe, counsel.",
    "Doe v. Roe, 22 January 1973, held so.",
    "In Doe v. Roe, 7 Justices, all men, held so.",
  )
  expect check("{ames}. {prose}").findings.citations.size == 1
}

test "two Westlaw decisions in one case get a warning only if they're of one day" {
  first = "Smith v. Jones, 2020 WL 111 (D. Mass. Jan. 2, 2020)"
  second = "Smith v. Jones, 2020 WL 222 (D. Mass. May 2, 2020)"
  expect report("{first}. ⏎ {second}.") == ["{first} [1]", "{second} [2]"]
  expect check("{first}. ⏎ {second.replace("May", "Jan.")}.").findings.warnings
    is [Warning { problem: :second_first_page(_), .. }]
}

// `day` is the same for the same day, and 0 if there's none.
table Dated | text: Str                     | day: Int {
  january   | "D. Mass. Jan. 2, 2020"       | 1
  spelled   | "D. Mass. January 2, 2020"    | 1
  tight     | "D.Mass. Jan.2, 2020"         | 1
  reversed  | "D. Mass. 2 Jan. 2020"        | 1
  appeal    | "1st Cir. Jan. 2, 2020"       | 1
  next_day  | "D. Mass. Jan. 3, 2020"       | 2
  may       | "D. Mass. May 2, 2020"        | 3
  islands   | "D. N. Mar. I. Sept. 2, 2020" | 4
  month     | "D. Mass. Jan. 2020"          | 0
  year      | "D. Mass. 2020"               | 0
}

type Dates = List<Dated> where it.size <= 5

test "the warning gives the first decision that may be of the same day" (dates: Dates) {
  for reporter in ["WL", "F.3d"] {
    var brief = "", expected = List<(Int, Problem)>()
    for at, date in dates {
      brief.add("Smith v. Jones, 2020 {reporter} {at + 1} ({date.text}). ⏎ ")
      namesake = dates[..at].find_where(
        earlier => reporter != "WL" or earlier.day == date.day or earlier.day == 0 or date.day == 0
      ) else continue
      expected.push(
        (at + 1, :second_first_page(Report { volume: 2020, reporter, first_page: namesake + 1 }))
      )
    }

    ending = check(brief)
    expect ending.index.size == dates.size
    expect ending.findings.warnings.map(warning => (warning.span.start.page, warning.problem))
      == expected
  }
}

test "the same holds of Lexis" {
  var resolver = Resolver([Reporter { abbreviation: "U.S. Dist. LEXIS" }])
  case = "Smith v. Jones, 2020 U.S. Dist. LEXIS"
  expect resolver.push("{case} 1 (Jan. 2, 2020). {case} 2 (May 2, 2020). It is so.")
    is Findings { citations: [_, _], warnings: [] }
}
