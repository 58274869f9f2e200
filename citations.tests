import ./samples {
  ames, bell, check, katz_at_351, last_entry, last_target, pages, problems, report, terry, us,
}

test "the index lists each case once, in order of name, with the pages where its citations begin" {
  expect report(
    "See 9 F.3d 9. Roe v. Wade, 410 U.S. 113 (1973). eBay v. Doe, 1 U.S. 1.\u{c}\u{c}Roe v.\u{c}Wade, 410 U. S. 113."
  ) == ["eBay v. Doe, 1 U.S. 1 [1]", "Roe v. Wade, 410 U.S. 113 (1973) [1, 3]", "9 F.3d 9 [1]"]
}

test "a citation is returned soon after its sentence ends" {
  var resolver = Resolver(samples.reporters())
  expect resolver.push("See Roe v. Wade, 410 U.S. 11").citations.is_empty()
  expect resolver.push("3. It held").citations.size == 1
  expect resolver.finish().findings.citations.is_empty()
}

expect check("") == Ending { findings: Findings {}, index: [] }

expect report("Doe v. Roe, 1 F.2d 1 (2d Cir. 1990), aff'd, 2 U.S. 2 (1991).")
  == ["Doe v. Roe, 1 F.2d 1 (2d Cir. 1990) [1]", "Doe v. Roe, 2 U.S. 2 (1991) [1]"]

expect last_target("{ames}, aff'd, 3 U.S. 300. Ames, supra.") == us(1, 100)
expect last_target("{ames}, aff'd, 3 U.S. 300. Ames, 3 U.S. at 301.") == us(3, 300)

test "a case may be named in one sentence and cited in the next" {
  expect report(
    "In Brown v. Board of Education, the Court held so. 347 U.S. 483 (1954).\u{c}Brown, supra."
  ) == ["Brown v. Board of Education, 347 U.S. 483 (1954) [1, 2]"]
  expect report("Roe v. Wade held that it is so, 410 U.S. 113.")
    == ["Roe v. Wade, 410 U.S. 113 [1]"]
  expect problems("In Doe v. Roe, it held so. 12 F.9th 34 (1990).")
    == ["\"F.9th\" isn't in the table of reporters"]
}

test "a case gets no name from prose that leaves it in doubt" {
  prose = each("Doe v. Roe overruled Poe v. Moe by name.", "Doe v. Roe held so. It was new.")
  expect report("{prose} 3 U.S. 3.") == ["3 U.S. 3 [1]"]
}

test "an Id. after a publication that goes unnoticed means the citation before it" {
  unnoticed = each(
    "Adam Liptak, Justices Rule, N.Y. Times, June 22, 2018.",
    "Jo Doe, Liberty under Law (1990).",
    "Leviathan (1651).",
    "It is so in the U.S. Jo Doe, Torts (1990).",
  )
  expect last_target("{ames}. {unnoticed} Id.") == us(1, 100)
}

test "a sentence in parentheses isn't a parenthetical of the citation before it" {
  before = each("Id.", "See Ames.", "U.S. Const. amend. IV.")
  expect last_target(
    "{ames}. {before} {each("(R. at 4.)", "(R. 4) He ran.", "(See R. at 4.)")} Id."
  ) == :other_source("R.")
}

test "a parenthetical may follow an abbreviation's period, or a note in brackets" {
  citation = each(
    "Id. (quoting {bell}).",
    "Id. (Doe, J., dissenting) (quoting {bell}).",
    "Id. (42 U.S.C. § 1983 applies).",
    "Id. (“It follows {bell}.”)",
    "{ames} [hereinafter Ames I] (quoting {bell}).",
  )
  expect last_target("{ames}. {citation} Id.") == us(1, 100)
}

test "an Id. passes over a case's later history, however that's worded" {
  history = each(
    ", aff'd in relevant part,",
    ", aff'd without opinion,",
    ", aff'd by an equally divided court,",
    ", summarily aff'd,",
    ", certiorari denied,",
    ", cert. den.,",
    " aff'd,",
    ", aff'd, 4 U.S. 400, and cert. denied,",
    ", superseded by statute, 42 U.S.C. § 1981, as recognized in Cole v. Orr,",
  )
  expect last_target("{ames}{history} 3 U.S. 300 (1992). Id.") == us(1, 100)
}

test "a comparison in prose isn't a citation" {
  prose = each(
    "Compare Congress with the President.",
    "Compare Congress.",
    "She left, with Bell.",
    "She sued Doe and Ames.",
    "She met Ames at 5 and Bell at 6.",
    "Ames at 5 and Bell at 6 were shy.",
  )
  expect check("{ames}. {prose} Id.").findings.citations.size == 2
}

test "a name alone doesn't mean a later decision that only took that name" {
  brief = "{ames}, aff'd, 3 U.S. 300. Cole v. Orr, 3 U.S. 300. Ames v. Doe, 4 U.S. 4. Ames v. Poe, 5 U.S. 5."
  expect last_target("{brief} Ames v. Orr, supra.") == us(1, 100)
}

test "prose about what became of a case isn't its later history" {
  prose = each(" overruled", " overruled, in part,", ", recognized")
  expect last_target("{ames}{prose} {bell}. Id.") == us(2, 200)
  list = each(", and overruled", ", and on appeal,")
  expect last_target("{ames}{list} {bell}. Id.") == :unresolved(:ambiguous_id)
}

expect problems("Doe and Sons v. Roe, 3 U.S. 300. See Doe and Sons, 3 U.S. at 301. Id.").is_empty()

test "a bare name goes unnoticed where it could be prose, or part of another name" {
  list = each("Ames; {bell}.", "See Ames and {bell}.")
  expect last_target("{ames}. {list} Id.") == us(2, 200)
}

test "a short citation is found before a footnote's mark, or with a non-breaking hyphen" {
  pinpoint = each("105.¹", "105‑06.")
  expect last_target("{ames}. {bell}. Ames, 1 U.S. at {pinpoint} Id.") == us(1, 100)
}

test "a citation keeps its parenthetical after a blank pinpoint, or one to a footnote" {
  citation = each("Id. at ___", "Ames v. Orr, 1 U.S. 100, 105 fn. 3 (1990)")
  expect last_target("{ames}. {citation} (quoting {bell}). Id.") == us(1, 100)
}

test "a case with no volume yet, or with a court's own number, is flagged and not passed over" {
  report = each("___ U.S. ___ (2023)", "2020-Ohio-1234, ¶ 5")
  expect last_target("{ames}. Doe v. Roe, {report}. Id.") == :unresolved(:id_follows_unresolved)
}

test "a docket number or a blank report isn't a source, or a part of the case's name" {
  brief = "Doe v. Roe, {each("No. 20 Civ. 123 (JSR)", "___ F.3d ___")}, 2020 WL 5 (2020). Id."
  expect problems(brief).is_empty()
  expect report(brief) == ["Doe v. Roe, 2020 WL 5 (2020) [1]"]
}

test "an Id. passes over history that's worded as state and trial courts word it" {
  history = each(", disapproved on another ground in", ", report and recommendation adopted,")
  expect last_target("{ames}{history} {bell}. Id.") == us(1, 100)
}

expect report("{bell} (citing {ames}, aff'd, 3 U.S. 300).")
  == ["{ames} [1]", "Ames v. Orr, 3 U.S. 300 [1]", "{bell} [1]"]

test "a correct short citation isn't flagged because its case's name was cut short" {
  (full, short) = each(
    ("Meritor Sav. Bank, FSB v. Vinson, 477 U.S. 57 (1986)", "Meritor, 477 U.S. at 60"),
    ("AT&T\nMobility LLC v. Concepcion, 563 U.S. 333 (2011)", "AT&T, 563 U.S. at 340"),
    ("Nat'l Fed'n v. Sebelius, 567 U.S. 519 (2012) [hereinafter NFIB]", "NFIB, 567 U.S. at 530"),
  )
  expect problems("It is so. {full}. {short}.").is_empty()
}

test "an Id. after a comparison with prose in it is ambiguous" {
  sentence = each(
    "Compare {terry}, which upheld a frisk, with {katz_at_351}.",
    "Compare {terry}, which upheld a frisk, with the rule of {katz_at_351}.",
    "See {terry}, as well as {katz_at_351}.",
  )
  ending = check("{sentence} \u{c} Id. at 352.")
  expect ending.findings.warnings.map(warning => warning.problem) == [:ambiguous_id]
  expect pages(ending) == [[1], [1]]
}

test "prose still parts two citations that aren't compared" {
  ending = check("The Court decided {terry}, a year after {katz_at_351}. \u{c} Id. at 352.")
  expect pages(ending) == [[1, 2], [1]] and ending.findings.warnings.is_empty()
}

test "an Id. passes over a parenthetical that a period parts from its citation" {
  quoting = check("{terry}. (quoting {katz_at_351}). \u{c} Id. at 22.")
  expect pages(quoting) == [[1], [1, 2]] and quoting.findings.warnings.is_empty()
  citing = check("{terry}. \u{c} Id. at 9. (citing {katz_at_351}). \u{c} Id. at 22.")
  expect pages(citing) == [[2], [1, 2, 3]] and citing.findings.warnings.is_empty()
}

test "a sentence in parentheses after a period still takes the Id." {
  ending = check("{terry}. (See {katz_at_351}.) \u{c} Id. at 352.")
  expect pages(ending) == [[1, 2], [1]] and ending.findings.warnings.is_empty()
}

test "a later decision may be in its case's own volume" {
  later = "1 F.3d 300 (9th Cir. 1990)"
  brief =
    "Ames v. Orr, 1 F.3d 100, modified, {later}. \u{c} Ames v. Orr, {later}. Ames, 1 F.3d at 305."
  expect problems(brief).is_empty()
  expect last_target(brief) == :case(Report { volume: 1, reporter: "F.3d", first_page: 300 })
}

test "an Id. after a filing in another case means the filing" {
  filing = each("Brief for Petitioner", "Transcript of Oral Argument")
  ending =
    check("{filing} at 12, Katz v. United States, 389 U.S. 347 (1967) (No. 35). \u{c} Id. at 13.")
  [first, _, id] = ending.findings.citations else panic("expected three citations")
  expect first.target is :other_source(_) and id.target == first.target
  expect pages(ending) == [[1]] and ending.findings.warnings.is_empty()
}

test "a case is still listed with a filing that it doesn't describe" {
  list = each(
    "Brief for Petitioner at 12; {katz_at_351}",
    "R. at 12, {katz_at_351}",
    "See Brief for Petitioner at 12, {katz_at_351}; Brief for Petitioner at 3, {terry}",
  )
  expect last_target("{list}. Id.") == :unresolved(:ambiguous_id)
}

test "one common word is enough to match a name in the same volume" {
  brief = "City of Erie v. Pap's A.M., 529 U.S. 277 (2000). City of Chicago, 529 U.S. at 600."
  expect last_target(brief) == us(529, 277) and problems(brief).is_empty()
}

test "a case with only a docket number is in the index" {
  ending = check("Doe v. Roe, No. 20-123 (D. Mass. 2020). Id. Doe, supra.")
  expect pages(ending) == [[1]] and ending.findings.warnings.is_empty()
}

test "some names go unnoticed in a comparison, or are taken for an author's" {
  expect last_target("{ames}. Compare Ames, which held so, with {bell}. Id.") == us(2, 200)
  expect last_target("{bell}. Compare {ames}, which held so, with Bell. Id.") == us(1, 100)
  expect last_entry("Brown Letter ¶ 4. Brown, supra.") == "Brown Letter"
  expect last_entry("Jo Brown, Decl. ¶ 4 (2020). Brown, supra.") == "Jo Brown, Decl. (2020)"
  expect last_target("Brown Act § 5. Brown, supra.") == :other_source("Brown")
}
