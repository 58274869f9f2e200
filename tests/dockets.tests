// A case with only a docket number is listed among the cases, and shorthand can mean it.

import ../citations { Docket, Form, Group, Problem, Target }
import ../samples { check, doe, last_target, pages, report, stranded, terry_entry }

const docket = Docket { number: "No. 20-123", court_and_date: "D. Mass. Jan. 2, 2020" }

test "it's indexed among the cases, with the pages of its shorthand" {
  adams = "Adams v. Williams, 407 U.S. 143 (1972)"
  brief = """
    {terry_entry}. Doe v. Roe, No. 20-123, slip op. at 4 (D. Mass. Jan. 2, 2020). ⏎ Id. at 5. ⏎ {adams}. ⏎
    Doe, slip op. at 6. ⏎ See Doe. It is so. ⏎ Doe v. Roe, No. 20-123 (D.Mass. Jan. 2, 2020).
    """
  expect report(brief) == ["{adams} [3]", "{doe} [1, 2, 4, 5, 6]", "{terry_entry} [1]"]

  ending = check(brief)
  expect ending.index.all(entry => entry.group == Group.cases)
  expect ending.index.map(entry => entry.dockets) == [[], [docket], []]
  expect ending.findings.citations.count(citation => citation.target == :docketed(docket)) == 5
}

test "another court or date makes another decision" {
  may = "Doe v. Roe, No. 20-123 (D. Mass. May 4, 2020)"
  ace = "Ace v. Bee, No. 20-123 (D. Me. Jan. 2, 2020)"
  expect report("{may}. ⏎ {ace}. ⏎ {doe}.") == ["{ace} [2]", "{may} [1]", "{doe} [3]"]
}

test "another spelling or pinpoint doesn't" {
  again = each(
    "Doe v. Roe, No.20-123 (D Mass Jan 2, 2020)",
    "Doe v. Roe, No 20 - 123 (D. Mass. Jan.2,2020)",
    "Jane Doe v. Roe, Civ. A. No. 20–123 (JSR) (D. MASS. Jan. 2 2020)",
    "Doe v. Roe, No. 20-123, Slip Op. at 4-5 & n.2 (D. Mass. Jan. 2, 2020)",
    "Doe v. Roe, No. 20-123 slip op. ¶ 4, (D. Mass. Jan. 2, 2020)",
    "Doe v. Roe, No. 20-123, slip op. (D. Mass. Jan. 2, 2020)",
    "Doe v. Roe, No. 20-123, at *4 (D. Mass. Jan. 2, 2020) (mem.)",
    "Doe v. Roe, No. 20-123, 4 (D. Mass. Jan. 2, 2020)",
    "Doe v. Roe, No. 20-123 (D. Mass. Jan. 2, 2020), slip op. at 4",
  )
  id = each("Id.", "Id., slip op. at 5.")
  expect report("{doe}. {terry_entry}. ⏎ {again}. ⏎ {id}")
    == ["{doe} [1, 2, 3]", "{terry_entry} [1]"]
}

test "its name and number are kept as they're written" {
  heading = each(
    "Merrill Lynch, Pierce, Fenner & Smith v. Dabit, No. 20-123",
    "Doe v. School Dist. No. 5, No. 20-123",
    "Texas v. New Mexico, No. 141, Orig.",
    "In re Doe, Bankr. No. 20-123",
    "Doe v. Roe, Index No. 12345/2020",
    "Doe v. Roe, Nos. 20 Civ. 123 (JSR) (SN), 20 Civ. 124",
    "Doe v. Roe, Nos. 1, 2, and 3",
    "Doe v. Roe, No. 1:20-cv-123 & No. 1:20-cv-124",
  )
  expect report("See {heading}, slip op. at 4 (U.S. 2020). ⏎ Id.")
    == ["{heading} (U.S. 2020) [1, 2]"]
}

test "within one name it comes last, and before any longer name" {
  (first, second) = ("Doe v. Roe, 9 U.S. 9 (2021)", "Doe v. Roe, 1 F.3d 1 (2022)")
  (later, longer) = ("DOE v. ROE, No. 1 (D. Me. 1999)", "Doe v. Roe Co., 1 U.S. 1 (1990)")
  expect report("{longer}. {doe}. {first}. {later}. {second}.")
    == [first, second, doe, later, longer].map(entry => "{entry} [1]")
}

test "shorthand is flagged before the full citation, or with a volume" {
  expect report("Doe, slip op. at 5. ⏎ {doe}. ⏎ Doe, 392 U.S. at 5. ⏎ Doe v. Roe, No. 20-123.")
    == ["{doe} [2, 4]", stranded(1, "Doe"), stranded(3, "Doe, 392 U.S.")]
  expect report("Cat v. Dog, No. 22-5.") == [stranded(1, "Cat v. Dog, No. 22-5")]
}

test "a memorandum opinion has short citations, as a slip opinion does" {
  rest = "{terry_entry}. ⏎ Doe, mem. op. at 6. ⏎ Id. at 7."
  expect report("{doe}. {rest}") == ["{doe} [1, 2, 3]", "{terry_entry} [1]"]
  expect report(rest)
    == ["{terry_entry} [1]", stranded(2, "Doe"), "3: {Problem.id_follows_unresolved}"]
}

test "a name that a reported case has too is ambiguous" {
  bolton = "Doe v. Bolton, 410 U.S. 179 (1973)"
  expect report("{doe}. {bolton}. ⏎ Doe, supra. ⏎ Doe, 410 U.S. at 190.")
    == ["{bolton} [1, 3]", "{doe} [1]", "2: this could mean {docket} or 410 U.S. 179"]
}

test "a declared short name means it" {
  full = each("Doe v. Roe (Roe II), {docket}", "{doe} [hereinafter Roe II]")
  expect report("{full}. ⏎ Roe II, slip op. at 4.") == ["{doe} [1, 2]"]
}

test "an Id. after it and another source is ambiguous" {
  other = each(terry_entry, "42 U.S.C. § 1983", "R. at 4", "Doe v. Roe, No. 20-123 (D. Mass. 2021)")
  list = each("{other}; {doe}", "{doe}; {other}", "{doe}, and {other}", "{doe}, {other}")
  expect last_target("See {list}. Id.") == :unresolved(:ambiguous_id)
  expect report("See {terry_entry}; {doe}. ⏎ Id.")
    == ["{doe} [1]", "{terry_entry} [1]", "2: {Problem.ambiguous_id}"]
}

test "an Id. after a filing in it means the filing" {
  brief = "Brief for Petitioner at 12, {doe}. ⏎ Id. at 13."
  expect report(brief) == ["{doe} [1]"]
  expect last_target(brief) == Target.other_source("Brief for Petitioner, {docket}")
  expect report("{each("Complaint", "Indictment")}, {doe}.") == ["{doe} [1]"]
}

test "a report, even one with a blank, outweighs a docket number" {
  expect report("Poe v. Moe, No. 21-9, 2021 WL 55, at *3 (D. Me. Mar. 1, 2021).")
    == ["Poe v. Moe, 2021 WL 55 (D. Me. Mar. 1, 2021) [1]"]
  expect report("Loe v. Moe, No. 23-5, 603 U.S. ___ (2024).") == ["1: {Problem.missing_page}"]
  expect report("{doe}{each(",", " (mem.),", ", available at")} 2020 WL 55.")
    == ["Doe v. Roe, 2020 WL 55 [1]"]
}

test "a blank number stays out, and takes the next Id." {
  expect report("{terry_entry}. ⏎ Doe v. Roe, No. {each("___", "20-___")} (U.S. 2020). Id.")
    == ["{terry_entry} [1]"]
}

test "a section or an unrelated name gets a warning, as with a report" {
  expect report("{doe}. ⏎ Id. § 5. ⏎ Ace v. Bee, {docket}.") == [
    "{doe} [1, 2, 3]",
    "2: {Problem.pin_outside_docket(docket)}",
    "3: {Problem.conflicting_docket(docket)}",
  ]
}

test "a number takes no words of the prose after it" {
  brief = each("Cat v. Dog, No. 22-AB. The Court agreed.", "In Cat v. Dog, No. 22-AB, 12 men sued.")
  expect report(brief) == [stranded(1, "Cat v. Dog, No. 22-AB")]
}

test "nor an Id. that follows it with no period" {
  brief = "{doe}. Doe v. Roe, No. 20-123 {each("Id. at 5.", "(Id.)")}"
  expect check(brief).findings.citations.map(citation => citation.form) == [Form.full, :short, :id]
}

const first_circuit = "Ames v. Orr, 1 F.3d 1 (1st Cir. 1990)"

test "later history is its own entry, and shorthand means the first decision" {
  expect report("{first_circuit}, aff'd, No. 90-12 (U.S. Oct. 1, 1991). ⏎ Id. at 3. ⏎ Ames, supra.")
    == ["{first_circuit} [1, 2, 3]", "Ames v. Orr, No. 90-12 (U.S. Oct. 1, 1991) [1]"]
  expect report("{doe}, aff'd, 2 F.3d 5 (2021), cert. denied, No. 21-5 (2022). ⏎ Id. Doe, supra.")
    == ["Doe v. Roe, 2 F.3d 5 (2021) [1]", "{doe} [1, 2]", "Doe v. Roe, No. 21-5 (2022) [1]"]
  expect report("{first_circuit}, aff'd sub nom. {doe}. ⏎ Id.")
    == ["{first_circuit} [1, 2]", "{doe} [1]"]
}

test "its name may be a short one, or be given in prose" {
  full = "No. 20-123, slip op. at 4 (D. Mass. Jan. 2, 2020)"
  expect report("In Doe v. Roe, the court held so. ⏎ {each("", "See ")}{full}.") == ["{doe} [2]"]
  expect report("{doe}. {terry_entry}. ⏎ Doe, {full}. ⏎ In Doe, {docket}, it held so.")
    == ["{doe} [1, 2, 3]", "{terry_entry} [1]"]
}

test "other sources with a number and a date aren't cases" {
  source = each(
    "Complaint, No. 20-123 (D. Mass. Jan. 2, 2020)",
    "Op. Att'y Gen., No. 20-123 (Cal. Jan. 2, 2020)",
    "Rev. Rul. No. 20-5 (U.S. 2020)",
    "Pub. L. No. 20-123 (U.S. 2020)",
    "Jo Doe, Working Paper, No. 20-5 (Mass. Inst. Tech. 2020)",
    "The Federalist, No. 78, at 465 (Clinton Rossiter ed., 1961)",
    "Ordinance No. 5 (2019), amended by No. 7 (2020)",
    "Loe v. Moe, 603 U.S. ___, No. 23-5, slip op. at 4 (U.S. 2024)",
  )
  expect (source, check("{source}.").index.any(entry => entry.group == :cases)) == (source, false)
}

const poe = "Doe v. Poe, No. 19-7 (1st Cir. 2019)"

test "a docket number picks one of the cases of a name" {
  short = each(
    "Doe, No. 19-7, slip op. at 2",
    "It follows Terry v. Ohio. Doe, No. 19-7, slip op. at 2",
    "See Doe, No.19-7, at 2",
    "No. 19-7, slip op. at 2",
  )
  expect report("{doe}. {poe}. ⏎ Doe, slip op. at 5. ⏎ {short}.")
    == ["{poe} [1, 3]", "{doe} [1]", "2: this could mean {docket} or No. 19-7 (1st Cir. 2019)"]
}

test "it may pick a reported case, a consolidated one or a later decision" {
  expect report("{doe}. Doe v. Poe, No. 19-7, 2019 WL 5 (2019). ⏎ Doe, No. 19-7, slip op. at 2.")
    == ["Doe v. Poe, 2019 WL 5 (2019) [1, 2]", "{doe} [1]"]
  expect report("{doe}. Doe v. Poe, Nos. 19-6, 19-7 (2019). ⏎ Doe, No. 19-7, slip op. at 2.")
    == ["Doe v. Poe, Nos. 19-6, 19-7 (2019) [1, 2]", "{doe} [1]"]
  expect report("{first_circuit}, aff'd, No. 90-12 (1991). ⏎ Ames, No. 90-12, slip op. at 2.")
    == ["{first_circuit} [1]", "Ames v. Orr, No. 90-12 (1991) [1, 2]"]
  expect report("{doe}, amended, No. 20-123 (D. Mass. 2021). ⏎ Doe v. Roe, No. 20-123.")
    == ["{doe} [1, 2]", "Doe v. Roe, No. 20-123 (D. Mass. 2021) [1]"]
}

test "a number that picks none of them, or two, leaves it ambiguous" {
  brief = each(
    "{doe}. {poe}. Doe, No. 5, slip op. at 2.",
    "{doe}. Doe v. Roe, No. 20-123 (D. Mass. May 4, 2020). Doe v. Roe, No. 20-123.",
  )
  expect last_target(brief) is some(:unresolved(:ambiguous_source(_, _)))
}

test "another number or another name never means it" {
  short = each("Doe v. Roe, No. 21-456", "Doe, No. 21-456", "Ace v. Bee, No. 20-123")
  expect report("{doe}. ⏎ {short}, slip op. at 2.") == ["{doe} [1]", stranded(2, short)]
}

test "a filing's case may have no date" {
  brief = "{doe}. {terry_entry}. ⏎ Brief for Petitioner at 12, Doe v. Roe, No. 20-123. ⏎ Id. at 13."
  expect report(brief) == ["{doe} [1, 2]", "{terry_entry} [1]"]
}

test "a decision that's also cited with a report has one entry, which shows no docket number" {
  reported = "Doe v. Roe, No. 20-123, 2020 WL 55, at *3 (D.Mass. Jan. 2, 2020)"
  expect report("{reported}. ⏎ {doe}. ⏎ Id. at 4. ⏎ Doe, supra.")
    == ["Doe v. Roe, 2020 WL 55 (D.Mass. Jan. 2, 2020) [1, 2, 3, 4]"]

  brief = "{doe}. ⏎ {reported}. ⏎ Doe, supra. ⏎ Doe, 2020 WL 55, at *4."
  expect report(brief) == ["Doe v. Roe, 2020 WL 55 (D. Mass. Jan. 2, 2020) [1, 2, 3, 4]"]
  expect check(brief).index[0].dockets == [docket]
}

test "a docket number never makes two reports one case" {
  (first, second) = ("Doe v. Roe, No. 5, 2020 WL 55 (2020)", "Doe v. Roe, No. 5, 1 F.3d 9 (2020)")
  expect report("{first}. ⏎ Doe v. Roe, No. 5 (2020). ⏎ {second}.")
    == ["Doe v. Roe, 2020 WL 55 (2020) [1, 2]", "Doe v. Roe, 1 F.3d 9 (2020) [3]"]
  expect check("{first}. {second}.").index.map(entry => entry.dockets.size) == [0, 0]
}

test "a party's own number is no docket number" {
  name = each("Keyes v. School District, No. 1, Denver", "Doe v. Lodge, No. 5 of Erie")
  full = "{name}, {each("413 U.S. 189 (1973)", "No. 20-123 (D. Colo. 2020)")}"
  expect report("{full}. ⏎ Id.") == ["{full} [1, 2]"]
}

test "a case with only a docket number is in the index" {
  ending = check("Doe v. Roe, No. 20-123 (D. Mass. 2020). Id. Doe, supra.")
  expect pages(ending) == [[1]] and ending.findings.warnings.is_empty()
}
