// A filing and the case that it was filed in are one source, which is the filing.

import ../citations { Role }
import ../samples { ames, check, doe, katz_at_351, last_target, pages, report, terry, us }

test "an Id. after a filing in another case means the filing" {
  filing = each("Brief for Petitioner", "Transcript of Oral Argument")
  ending =
    check("{filing} at 12, Katz v. United States, 389 U.S. 347 (1967) (No. 35). \u{c} Id. at 13.")
  [first, _, id] = ending.findings.citations else panic("expected three citations")
  expect first.target is :other_source(_) and id.target == first.target
  expect pages(ending) == [[1]] and ending.findings.warnings.is_empty()
}

test "a case is still listed with a filing that it doesn't describe" {
  list = each(
    "Brief for Petitioner at 12; {katz_at_351}",
    "R. at 12, {katz_at_351}",
    "See Brief for Petitioner at 12, {katz_at_351}; Brief for Petitioner at 3, {terry}",
  )
  expect last_target("{list}. Id.") == :unresolved(:ambiguous_id)
}

table Filing | text: Str {
  brief      | "Brief for Petitioner"
  reply      | "Reply Br."
  possessive | "Pet'r's Br."
  amicus     | "Br. for the United States as Amicus Curiae"
  amici      | "Brief for the Association of Criminal Defense Lawyers et al. as Amici Curiae in Support of Petitioner"
  company    | "Brief for Acme, Inc. as Amicus Curiae"
  support    | "Brief in Support of Motion to Dismiss"
  petition   | "Petition for Writ of Certiorari"
  cert       | "Pet. for Cert."
  argument   | "Transcript of Oral Argument"
  trial      | "Trial Tr."
  complaint  | "Complaint"
  amended    | "First Am. Compl."
  relief     | "Class Action Complaint for Injunctive Relief"
}

table Page | text: Str {
  plain    | " at 12"
  bare     | " 12"
  comma    | ", at 12"
  range    | " at 12–13, 15"
  footnote | " at 12 n.3"
  roman    | " at iv"
  lines    | " at 12:3-5"
  paged    | ", p. 12"
  blank    | " at ___"
}

// No two are one case, though some share a name. A case with a defect has a warning of its own.
table Case  | text: Str                                     | entries: Int          | defects: Int {
  reported  | "Katz v. Orr, 3 U.S. 300 (1967) (No. 35)"     | 1                     | 0
  namesake  | "Katz v. Orr, 4 U.S. 400 (1968)"              | 1                     | 0
  parallel  | "In re Gault, 5 U.S. 500, 50 S. Ct. 5 (1967)" | 1                     | 0
  article   | "The Star v. Orr, 6 U.S. 600 (1989)"          | 1                     | 0
  numbered  | "303 Creative LLC v. Orr, 9 U.S. 900 (2023)"  | 1                     | 0
  long_name | "Parents Involved in Community Schools v. Orr, 7 U.S. 700 (2007)" | 1 | 0
  affirmed  | "Doe v. Roe, 8 F.3d 800 (9th Cir. 1990), aff'd, 8 U.S. 800" | 2       | 0
  pending   | "Doe v. Roe, No. 20-123 (U.S. Jan. 2, 2020)"  | 1                     | 0
  blank     | "Doe v. Roe, 600 U.S. ___ (2023)"             | 0                     | 1
}

type Cite { filing: Filing, page: Page, case: Case }

fn Cite.written(self) -> Text { "{@filing.text}{@page.text}, {@case.text}" }

test "an Id. means the filing, and its case is indexed where it's cited" (cite: Cite) {
  filed = cite.written()
  for sentence in ["{filed}.", "See {filed}.", "({filed}.)", "{filed} (quoting {ames})."] {
    brief = "{ames}.\u{c}It is so. {sentence}\u{c}Id. at 13."
    ending = check(brief)
    citations = ending.findings.citations
    expect (brief, citations[1].form, citations[2].role) == (brief, :other, :aside)
    expect citations.last()?.target == citations[1].target
    expect ending.findings.warnings.size == cite.case.defects
    entries = ending.index.filter(case => case.name != "Ames v. Orr")
    expect entries.map(case => case.pages) == List.filled(cite.case.entries, [2])
  }

  expect last_target("{ames} (citing {filed}). Id.") == us(1, 100)
  expect last_target("{ames}; {filed}. Id.") == :unresolved(:ambiguous_id)
  expect last_target("{filed}; {ames}. Id.") == :unresolved(:ambiguous_id)
}

test "every title and page is read as a filing" {
  filed = Cite { filing: each(Filing.all), page: each(Page.all), case: :reported }.written()
  expect (filed, check("{filed}.").findings.citations.map(citation => citation.role))
    == (filed, [Role.opens, :aside])
}

test "two filings of one title are one source just when they're in one case" {
  (first, second) = (each(Case.all), each(Case.all))
  brief = "Brief for Petitioner at 12, {first.text}; Brief for Petitioner at 3, {second.text}. Id."
  expect (last_target(brief) == :unresolved(:ambiguous_id)) == (first != second)
}

test "any other source, link or citation makes a list" {
  list = each(
    "Pet. App. at 4a, {ames}",
    "Appendix to Petition at 4, {ames}",
    "Mot. to Dismiss at 4, {ames}",
    "Pet. ¶ 4, {ames}",
    "Tr. vol. 2, {ames}",
    "Jo Doe, A Brief History 12 (1984), {ames}",
    "Brief for Petitioner at 12, and {ames}",
    "Brief for Petitioner at 12, see also {ames}",
    "Brief for Petitioner at 12, Ames, 1 U.S. at 105",
    "Brief for Petitioner at 12, 42 U.S.C. § 1983",
    "{ames}, Brief for Petitioner at 12",
  )
  citations = check("{ames}. {list}. Id.").findings.citations
  expect citations.map(citation => citation.role) == [Role.opens, :opens, :joins, :opens]
  expect citations.last()?.target == :unresolved(:ambiguous_id)
}

test "an Id. after a complaint in another case means the complaint" {
  brief = "Complaint at 4, {doe}. ⏎ Id. at 5."
  expect report(brief) == ["{doe} [1]"] and last_target(brief) is some(:other_source(_))
}

test "a complaint may be cited by its paragraphs" (case: Case) {
  for filing in ["Complaint ¶ 4", "Compl. ¶¶ 4–5, 9", "Am. Compl. at ¶ 4"] {
    citations = check("{filing}, {case.text}. Id. ¶ 5.").findings.citations
    expect (filing, citations[1].role, citations.last()?.target)
      == (filing, :aside, some(citations[0].target))
  }
}
