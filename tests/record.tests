// However the record or a filing is cited, an Id. doesn't pass over it, an Id. after it and a case
// is ambiguous, and prose that resembles it changes nothing.

import ../citations { Reporter, Resolver, Role, Target }
import ../samples { ames, check, last_entry, last_target, pages, report, terry, terry_entry, us }

test "an Id. after a lettered page, an exhibit or a brief means that part of the record" {
  record = each("Pet. App. at 4a", "R. p. 4", "Ex. A at 4", "Brief for Petitioner at 12", "ER 4")
  expect last_target("{ames}. He ran. ({record}.) Id.") is some(:other_source(_))
}

expect last_target("{ames}. See Appendix A. Id.") == :other_source("Appendix A.")
expect last_target("(R. at 3; R. at 7.) Id.") == :other_source("R.")
expect last_target("Ex. 4; Ex. 5. Id.") == :unresolved(:ambiguous_id)

test "an Id. after the record with no space means the record" {
  ending = check("{terry}. \u{c} He ran. (R.4) He fell. Id. at 5.")
  expect ending.findings.citations.last()?.target == :other_source("R.")
  expect pages(ending) == [[1]] and ending.findings.warnings.is_empty()
}

test "the record is one source with and without its space" {
  findings = check("He ran. R.4; R. at 9. He fell. Id.").findings
  expect findings.citations.map(citation => citation.target)
    == List.filled(3, Target.other_source("R."))
  expect findings.warnings.is_empty()
}

// Returns each citation's text without its spaces, its role and what it means.
fn readings(brief: Str) -> List<(Text, Role, Target)> {
  check(brief).findings.citations.map(citation => {
    text = brief[citation.span.start.offset..citation.span.end_offset]
    target: Target = if citation.target is :other_source(label) {
      :other_source(label.replace(" ", ""))
    } else {
      citation.target
    }

    (text.replace(" ", ""), citation.role, target)
  })
}

test "the record reads the same with and without its space" {
  part = each("R.", "J.A.", "JA", "Tr.", "Pet. App.", "2 R.")
  page = each("4", "14-15, 19", "4a", "12:3–5")
  brief = each(
    "{ames}. RECORD. Id.",
    "{ames}. He ran (RECORD), and fell. Id.",
    "{ames}. (RECORD.) See Ames.",
    "{ames}; RECORD. Id.",
    "See RECORD, and {ames}. Id.",
    "{ames} (citing RECORD). Id.",
    "RECORD; {part} at 9. Id.",
    "§ 2703(d) and RECORD. Id.",
  )
  spaced = readings(brief.replace("RECORD", "{part} {page}"))
  expect spaced.any(reading => reading.2 is :other_source(_))
  expect readings(brief.replace("RECORD", "{part}{page}")) == spaced
}

test "a reporter that ends like the record is still found" {
  var resolver = Resolver([Reporter { abbreviation: each("Ohio App. 3d", "Ohio App.3d") }])
  _ = resolver.push("Doe v. Roe, 1 {each("Ohio App. 3d", "Ohio App.3d")} 2 (1990).")
  expect pages(resolver.finish()) == [[1]]
}

test "a witness's name doesn't hide a stranded case" {
  ending = check("Brown Decl. ¶ 4. It is so. \u{c} Brown, supra, at 495.")
  expect ending.findings.warnings.map(warning => warning.problem) == [:no_earlier_citation("Brown")]
}

expect last_target("{ames}. He filed the Complaint at 5 p.m. Id.") == us(1, 100)

// Each is a source of its own.
table Part   | text: Str {
  record     | "R."
  spelled    | "Record"
  joint      | "J.A."
  appendix   | "Pet. App."
  transcript | "Tr."
  volume     | "Tr. vol. 2"
  roman      | "Trial Tr. Vol. II"
  deposition | "Smith Dep."
  exhibit_a  | "Ex. A"
  exhibit_b  | "Ex. B"
  exhibit_4  | "Ex. 4"
  exhibit_5  | "Ex. 5"
  docket_4   | "Dkt. 4"
  docket_5   | "Dkt. 5"
  brief      | "Brief for Petitioner"
  amicus     | "Br. for the United States as Amicus Curiae"
  motion     | "Mot. to Dismiss"
  argument   | "Transcript of Oral Argument"
  excerpts   | "ER"
  clerk      | "CT"
}

table Page | text: Str {
  plain    | " at 4"
  comma    | ", at 4"
  range    | " at 14–15, 19"
  lettered | " at 4a"
  prefixed | " at A-4"
  roman    | " at iv"
  lines    | " at 12:3-5"
  paged    | " p. 4"
  pages    | ", pp. 4-5"
  blank    | " at ___"
}

type Cite { part: Part, page: Page }

fn Cite.written(self) -> Text { "{@part.text}{@page.text}" }

fn expect_means_record(record: Str) {
  for sentence in ["{record}.", "({record}.)", "See {record}.", "He ran ({record}), and fell."] {
    brief = "{ames}.\u{c}It is so. {sentence} Id."
    ending = check(brief)
    citations = ending.findings.citations
    expect (brief, citations.map(citation => citation.form)) == (brief, [:full, :other, :id])
    expect citations[2].target == citations[1].target
    expect ending.findings.warnings.is_empty() and ending.index.map(case => case.pages) == [[1]]
  }

  for list in ["{ames}; {record}", "{record}; {ames}", "See {ames}, and {record}"] {
    expect (list, last_target("{list}. Id.")) == (list, some(:unresolved(:ambiguous_id)))
  }

  expect last_target("{ames} (citing {record}). Id.") == us(1, 100)
}

test "an Id. after the record means the record, and adds no page to a case" (cite: Cite) {
  expect_means_record(cite.written())
}

test "the same holds where no word marks a page" {
  expect_means_record(
    each("Ex. A", "Tr. vol. 2, 12", "Record 4", "ER 4", "2 RT 55-56", "2-ER-104", "ROA.104")
  )
}

test "pages of one part of the record are one source, and two parts are two" (
  first: Cite,
  second: Cite,
) {
  for part in [first.part, second.part] {
    brief = "{first.written()}; {Cite { part, page: second.page }.written()}. Id."
    is_ambiguous = last_target(brief) == :unresolved(:ambiguous_id)
    expect (brief, is_ambiguous) == (brief, part != first.part)
  }
}

test "an \"and\" after an exhibit's letter begins another source" {
  expect last_target("See Ex. A and {each(ames, "Ex. B")}. Id.") == :unresolved(:ambiguous_id)
}

expect last_target("{ames}. Ex. A. It is so. Id.") == :other_source("Ex. A.")
expect last_target("{ames}. R. at 4a. 12 students agreed. Id.") == :other_source("R.")

test "a name alone never means the record or a filing, and still means a case or an author" {
  record = each(
    "Brown Decl. ¶ 4",
    "Brown Decl. ¶ 4 (Jan. 2, 2020)",
    "Jo R. Brown Aff. at 2",
    "Decl. of Jo Brown ¶ 4",
    "Declaration of Jo Brown (Jan. 2, 2020)",
    "See Brown Decl",
    "Brown Dep. 12:3",
    "Brown Dep. Vol. II at 4",
    "Brown R. at 4",
    "Brown Ex. A",
    "Brown Answer ¶ 4",
    "Statement of Jo Brown ¶ 4",
    "Brown Mot. to Dismiss at 3",
    "Brief for Brown at 12",
    "Brief for Brown, at 12 (2020)",
  )
  short = each("Brown, supra, at 495", "Brown at 495", "See Brown")
  brief = "{record}. It is so. {short}."
  expect check(brief).findings.citations.map(citation => citation.form) == [:other, :short]
  expect last_target(brief) is some(:unresolved(:no_earlier_citation(quoted)))
    and quoted.trim_suffix(".") == "Brown"
  expect last_target("Brown v. Orr, 3 U.S. 300. {brief}") == us(3, 300)
  expect last_entry("Jo Brown, On Torts 5 (1984). {brief}") == "Jo Brown, On Torts (1984)"
}

test "an author's initial or title isn't taken for the record" {
  book = each(
    "Wayne R. Brown, Search and Seizure § 2.1 (5th ed. 2012)",
    "R. Kent Brown, On Torts 5 (1984)",
    "J.A. Brown & Jo Doe, On Torts 5 (1984)",
    "Jo Brown, A Brief History of the Record, 103 Harv. L. Rev. 1, 5 (1989)",
  )
  expect report("{book}. It is so. ⏎ Brown, supra.") is [entry] and entry.ends_with("[1, 2]")
}

test "shorthand that says which filing it means isn't a name alone" {
  title = each("Brown Decl.", "Brief for Petitioner", "Transcript of Oral Argument")
  expect last_target("{title} at 4. It is so. {title}, supra, at 5.") == :other_source(title)
}

expect last_target("Brown Declaration ¶ 4. See Brown Declaration.") is some(:other_source(_))

test "prose about the record isn't a citation" {
  prose = each(
    "He filed the Complaint at 5 p.m. on Monday.",
    "She signed the Order at 10:30 a.m. and left.",
    "The Motion to Dismiss at 12 pages was short.",
    "He met John R. Smith at 5.",
    "She went to the ER 4 times.",
    "The AR-15, a rifle, was hers.",
    "CT 2 was clear.",
    "It is Exhibit A.",
    "Ex. A shows it.",
    "Record 4 was sealed.",
  )
  expect check("{ames}. {prose}").findings.citations.size == 1
}

test "an Id. means a filing whose page has no \"at\"" {
  filing = each(
    "Brief for Petitioner 12.",
    "Br. for Resp't 12.",
    "Reply Brief 12.",
    "Tr. of Oral Arg. 12.",
    "Pet. for Cert. 12.",
    "App. to Pet. for Cert. 12a.",
    "Def.'s Opp'n 12.",
  )
  brief = "{terry}. ⏎ {filing} ⏎ Id. at 13."
  expect report(brief) == ["{terry_entry} [1]"] and last_target(brief) is some(:other_source(_))
}

table Party | text: Str {
  unnamed   | ""
  defendant | "Def.'s "
  several   | "Pls.' "
  spelled   | "Petitioner's "
}

table Title | text: Str {
  brief     | "Brief for Petitioner"
  state     | "Brief for Ohio"
  agency    | "Brief for N.L.R.B."
  amici     | "Br. for Acme, Inc. et al. as Amici Curiae"
  others    | "Brief for Professors of Law et al."
  law       | "Mem. of Law"
  opposing  | "Br. in Opp."
  reply     | "Reply Brief"
  argument  | "Tr. of Oral Arg."
  petition  | "Pet. for Cert."
  appendix  | "App. to Pet. for Cert."
  joint     | "Joint Appendix"
  motion    | "Mot. to Dismiss"
  judgment  | "Mot. Summ. J."
  support   | "Mem. in Supp. of Pl.'s Mot. for Prelim. Inj."
  opposed   | "Opp'n"
  complaint | "Complaint"
}

table BarePage | text: Str {
  plain        | "12"
  lettered     | "12a"
  range        | "12–13, 15"
  footnote     | "12 n.3"
  lines        | "12:3-5"
  roman        | "ii"
}

test "a page needs no \"at\", in any title" (party: Party, page: BarePage) {
  for title in Title.all {
    filing = "{party.text}{title.text}"
    expect_means_record("{filing} {page.text}")
    expect (
      filing,
      last_target("See {filing} {page.text}; {filing} 3. Id.") is some(:other_source(_)),
    ) == (filing, true)
    expect last_target("{filing} {page.text}; Reply Br. 3. Id.") == :unresolved(:ambiguous_id)
  }
}

test "a filing is one source with its \"at\" and without" {
  filing = each("Brief for Petitioner", "Tr. of Oral Arg.", "Def.'s Opp'n")
  expect last_target("{filing} at 3; {filing} 12. Id.") == :other_source(filing)
  expect last_target("{ames}. She agreed, {filing} 12, but lost. Id.") == :other_source(filing)
}

test "a number in prose or in a heading isn't a filing's page" {
  prose = each(
    "She filed her Reply Brief 12 days late.",
    "The Brief for Petitioner cites 12 cases.",
    "She read the Complaint and Reply Brief 2.",
    "In Reply Brief 2, she lost.",
    "Motion 12 and Motion 13 were denied.",
    "The rule conflicts with Motion 12.",
    "On Monday, Reply Brief 2, which came late, was filed.",
    "Motion to Dismiss Counts 2 and 3.",
    "He filed one motion, Motion 12.",
    "Petitioner's Second Motion 12, however, failed.",
    "Petition Denied May 5.",
    "Brief Filed Jan. 2.",
    "Motion Denied in 2020.",
    "The Motion Was 12.",
    "A. Plaintiff's Complaint Satisfies Rule 8.",
    "Plaintiff's Complaint States a Claim Under Section 1983.",
    "Reply Brief\n\n1. It is so.",
    "BRIEF FOR PETITIONER\n1. It is so.",
    "Exhibit 5.",
    "Wayne R. Smith 12.",
  )
  expect report("{terry}. ⏎ {prose} ⏎ Id. at 13.") == ["{terry_entry} [1, 3]"]
}
