import ./samples {
  ames, bell, chapter, check, entry_of, katz_at_351, last_entry, last_target, pages, problems,
  report, terry, us,
}

test "the index lists each case once, in order of name, with the pages where its citations begin" {
  expect report(
    "See 9 F.3d 9. Roe v. Wade, 410 U.S. 113 (1973). eBay v. Doe, 1 U.S. 1.\u{c}\u{c}Roe v.\u{c}Wade, 410 U. S. 113."
  ) == ["eBay v. Doe, 1 U.S. 1 [1]", "Roe v. Wade, 410 U.S. 113 (1973) [1, 3]", "9 F.3d 9 [1]"]
}

test "a citation is returned soon after its sentence ends" {
  var resolver = Resolver(samples.reporters())
  expect resolver.push("See Roe v. Wade, 410 U.S. 11").citations.is_empty()
  expect resolver.push("3. It held").citations.size == 1
  expect resolver.finish().findings.citations.is_empty()
}

expect check("") == Ending { findings: Findings {}, index: [] }

expect report("Doe v. Roe, 1 F.2d 1 (2d Cir. 1990), aff'd, 2 U.S. 2 (1991).")
  == ["Doe v. Roe, 1 F.2d 1 (2d Cir. 1990) [1]", "Doe v. Roe, 2 U.S. 2 (1991) [1]"]

expect last_target("{ames}, aff'd, 3 U.S. 300. Ames, supra.") == us(1, 100)
expect last_target("{ames}, aff'd, 3 U.S. 300. Ames, 3 U.S. at 301.") == us(3, 300)

test "prose about a statute isn't a citation" {
  prose = each(
    "Under § 1983, he may sue.",
    "A § 1983 claim lies.",
    "Executive Order 9066 was void.",
    "Rule 12(b)(6) applies.",
    "§ 2701 et seq. gives a remedy.",
    "§ 2703(d)'s text is clear.",
    "It is so (§ 1983 gives a remedy).",
    "As you can see, § 1983 applies.",
    "She sued under § 1981; § 1983; and § 1985.",
    "She lost; citing § 1983, she appealed.",
    "See § II.A.",
  )
  expect last_target("{ames}. {prose} Id.") == us(1, 100)
}

expect last_target("(R. at 3; R. at 7.) Id.") == :other_source("R.")

expect last_entry("Jo Doe, On Torts 5 (1984). {ames}. Doe, supra, at 6.")
  == "Jo Doe, On Torts (1984)"

expect last_target("Jo Doe, On Brown 5 (1984). Brown, supra.")
  == :unresolved(:no_earlier_citation("Brown"))

expect last_target("{ames}. See Appendix A. Id.") == :other_source("Appendix A.")
expect last_target("{ames}; Jo Doe, A Title with No Page. Id.") == :unresolved(:ambiguous_id)

test "a case may be named in one sentence and cited in the next" {
  expect report(
    "In Brown v. Board of Education, the Court held so. 347 U.S. 483 (1954).\u{c}Brown, supra."
  ) == ["Brown v. Board of Education, 347 U.S. 483 (1954) [1, 2]"]
  expect report("Roe v. Wade held that it is so, 410 U.S. 113.")
    == ["Roe v. Wade, 410 U.S. 113 [1]"]
  expect problems("In Doe v. Roe, it held so. 12 F.9th 34 (1990).")
    == ["\"F.9th\" isn't in the table of reporters"]
}

test "a case gets no name from prose that leaves it in doubt" {
  prose = each("Doe v. Roe overruled Poe v. Moe by name.", "Doe v. Roe held so. It was new.")
  expect report("{prose} 3 U.S. 3.") == ["3 U.S. 3 [1]"]
}

test "an Id. after a bare section means that section" {
  section = each("§ 2703(d).", "See § 2703(d).", "§2703(d).", "§§ 2703-2705.", "(§ 2703.)")
  ending =
    check("{chapter}. {terry}. \u{c} The Act asks for less. {section} It needs no warrant. Id.")
  expect pages(ending) == [[1], [1], [2]] and ending.findings.warnings.is_empty()
  [_, _, third, id] = ending.findings.citations else panic("expected four citations")
  expect third.form == :other and third.target is :indexed(_) and id.target == third.target
}

test "an Id. after a case and a bare section is ambiguous" {
  ending = check("{chapter}. See {each("{terry}; § 2703(d)", "§ 2703(d); {terry}")}. \u{c} Id.")
  expect pages(ending) == [[1], [1], [1]]
  expect ending.findings.warnings.map(warning => (warning.problem, warning.span.start.page))
    == [(Problem.ambiguous_id, 2)]
}

test "a bare section in running prose isn't a citation" {
  ending = check("{terry}. \u{c} She sued under § 1983. § 1983 gives a remedy. Id. at 22.")
  expect ending.findings.citations.map(citation => citation.target) == [us(392, 1), us(392, 1)]
  expect pages(ending) == [[1, 2]] and ending.findings.warnings.is_empty()
}

test "an Id. passes over a bare section in a case's parenthetical" {
  ending = check("{chapter}. {terry} (citing § 2703(d)). \u{c} Id. at 22.")
  expect ending.findings.citations[1..].map(citation => citation.role) == [:opens, :aside, :opens]
  expect pages(ending) == [[1, 2], [1], [1]] and ending.findings.warnings.is_empty()
}

test "a bare section is a citation after a signal, in parentheses or as a sentence" {
  section = each("§ 2703(d)", "§§2703–05", "§ 2703(d) (2018)")
  sentence = each(
    "See, e.g., {section}.",
    "But cf. {section} (asking for less).",
    "See {section} for the rule.",
    "It is so, see {section}, and always was.",
    "The Act ({section}) asks for less.",
    "He said no. {section}.",
    "See Ames. {section}.",
    "Ames, supra. {section}.",
    "Id. at 101. {section}.",
  )
  brief = "{chapter}. {ames}. {sentence} Id."
  expect last_entry(brief) == "18 U.S.C. {section.cut('(').0}"
  expect problems(brief).is_empty()
}

test "a bare section is a citation after the prose of a comparison" {
  section = each("§ 2703(d)", "§§2703–05", "§ 2703(d) (2018)")
  ending = check("{chapter}. Compare {bell}, which held so, with {section}. Id.")
  [_, _, third, id] = ending.findings.citations else panic("expected four citations")
  expect entry_of(ending, third.target) == "18 U.S.C. {section.cut('(').0}"
  expect id.target == :unresolved(:ambiguous_id)
}

test "a bare section is cited together with a case however the list is joined" {
  link = each("; ", ", ", " and ", ", with ", "; but see ")
  list = each("{ames}{link}§ 2703(d)", "§ 2703(d){link}{ames}")
  expect last_target("{each("", "Compare ")}{list}. Id.") == :unresolved(:ambiguous_id)
}

test "a section isn't parted from the name of its code" {
  code = each("Tex. Penal Code Ann.", "Cal. Code Civ. Proc.", "Fla. Stat. Ann.")
  expect last_entry("{ames}. {code} § 19.02. Id.") == "{code} § 19.02"
  expect last_target("{ames}; {code} § 19.02. Id.") == :unresolved(:ambiguous_id)
}

expect check("18 U.S.C. § 2703(d). Id. § 2703(c).").findings.citations
    .map(citation => citation.form)
  == [:other, :id]

expect last_entry("{chapter}. {ames}.\n12 § 2703(d). Id.") == "18 U.S.C. § 2703"
expect last_entry("{chapter}. {ames}. § 2703 (2018). Id.") == "18 U.S.C. § 2703"
expect last_target("{ames}, § 2703 (2018). Id.") == :unresolved(:ambiguous_id)

// With a date, a word that ends in a period is more likely to be its code's than a sentence's.
expect last_entry("{ames}. Wis. Stats. § 1 (2018). Id.") == "Wis. Stats. § 1"

test "an Id. after the record with no space means the record" {
  ending = check("{terry}. \u{c} He ran. (R.4) He fell. Id. at 5.")
  expect ending.findings.citations.last()?.target == :other_source("R.")
  expect pages(ending) == [[1]] and ending.findings.warnings.is_empty()
}

test "the record is one source with and without its space" {
  findings = check("He ran. R.4; R. at 9. He fell. Id.").findings
  expect findings.citations.map(citation => citation.target)
    == List.filled(3, Target.other_source("R."))
  expect findings.warnings.is_empty()
}

// Returns each citation's text without its spaces, its role and what it means.
fn readings(brief: Str) -> List<(Text, Role, Target)> {
  check(brief).findings.citations.map(citation => {
    text = brief[citation.span.start.offset..citation.span.end_offset]
    target: Target = if citation.target is :other_source(label) {
      :other_source(label.replace(" ", ""))
    } else {
      citation.target
    }

    (text.replace(" ", ""), citation.role, target)
  })
}

test "the record reads the same with and without its space" {
  part = each("R.", "J.A.", "JA", "Tr.", "Pet. App.", "2 R.")
  page = each("4", "14-15, 19", "4a", "12:3–5")
  brief = each(
    "{ames}. RECORD. Id.",
    "{ames}. He ran (RECORD), and fell. Id.",
    "{ames}. (RECORD.) See Ames.",
    "{ames}; RECORD. Id.",
    "See RECORD, and {ames}. Id.",
    "{ames} (citing RECORD). Id.",
    "RECORD; {part} at 9. Id.",
    "§ 2703(d) and RECORD. Id.",
  )
  spaced = readings(brief.replace("RECORD", "{part} {page}"))
  expect spaced.any(reading => reading.2 is :other_source(_))
  expect readings(brief.replace("RECORD", "{part}{page}")) == spaced
}

test "a reporter that ends like the record is still found" {
  var resolver = Resolver([Reporter { abbreviation: each("Ohio App. 3d", "Ohio App.3d") }])
  _ = resolver.push("Doe v. Roe, 1 {each("Ohio App. 3d", "Ohio App.3d")} 2 (1990).")
  expect pages(resolver.finish()) == [[1]]
}

test "an Id. after a book or an article with no signal or plain page means that source" {
  source = each(
    "Search, Black's Law Dictionary (11th ed. 2019).",
    "Adam Liptak, Justices Rule, N.Y. Times, June 22, 2018, at A1.",
    "The Federalist No. 78 (Alexander Hamilton).",
  )
  ending = check("{terry}. \u{c} It is so. {source} It is plain. Id.")
  expect pages(ending) == [[1], [2]] and ending.findings.warnings.is_empty()
  [_, other, id] = ending.findings.citations else panic("expected three citations")
  expect entry_of(ending, other.target) == source.trim_suffix(".").trim_suffix(", at A1")
  expect id.target == other.target
}

test "a date or a heading isn't a publication" {
  ending = check(
    "{terry}. \u{c} Officer McFadden testified on June 22, 1964, at noon. Congress Did Not Act. Id. at 22."
  )
  expect ending.findings.citations.map(citation => citation.target) == [us(392, 1), us(392, 1)]
  expect pages(ending) == [[1, 2]] and ending.findings.warnings.is_empty()
}

test "a publication is noticed alone, and in a list with a case" {
  source = each(
    "Adam Liptak, Justices Rule, N.Y. Times, Sept. 22, 2018, at A1, A5",
    "Adam Liptak, Justices Rule, N.Y. Times (June 22, 2018)",
    "The Federalist No. 78, at 465 (Alexander Hamilton) (Clinton Rossiter ed., 1961)",
    "Jo Doe, Rethinking Roe v. Wade (1989)",
  )
  expect last_entry("{ames}. {source}. Id.")
    == source.replace(", at A1, A5", "").replace(", at 465", "")
  link = each("; ", ", ", ", with ")
  expect last_target("{ames}{link}{source}. Id.") == :unresolved(:ambiguous_id)
  expect last_target("{source}{link}{ames}. Id.") == :unresolved(:ambiguous_id)
}

test "a title in prose, or a case's name with its year, isn't a publication" {
  prose = each(
    "In The Federalist No. 78 (Alexander Hamilton), he said so.",
    "Congress passed the Stored Communications Act (1986).",
    "On June 22, 1964, at 5 p.m., he ran.",
    "Congress Did Not Act (Again).",
    "Ames v. Orr (1990).",
    "Ames (1990).",
    "See Ames (1990).",
  )
  expect last_target("{ames}. {prose} Id.") == us(1, 100)
}

test "an Id. after a publication that goes unnoticed means the citation before it" {
  unnoticed = each(
    "Adam Liptak, Justices Rule, N.Y. Times, June 22, 2018.",
    "Jo Doe, Liberty under Law (1990).",
    "Leviathan (1651).",
    "It is so in the U.S. Jo Doe, Torts (1990).",
  )
  expect last_target("{ames}. {unnoticed} Id.") == us(1, 100)
}

expect last_entry("Jo Doe, Torts (2018), www.example.org/a (so). Id.") == "Jo Doe, Torts (2018)"
expect last_entry("{ames}. Jo Doe, Torts (2018) [hereinafter Torts]. Id.") == "Jo Doe, Torts (2018)"
expect last_entry("Jo Doe, Torts (2018). {ames}. Doe, supra.") == "Jo Doe, Torts (2018)"
expect last_entry("{chapter}. He ran. (R.4) § 2703(d). Id.") == "18 U.S.C. § 2703"
expect last_target("{ames}. The § 1983 claim fails. Id.") == us(1, 100)

test "a section with the name of its code is a citation even in prose" {
  source = each("42 U.S.C. § 1983", "ERISA § 502", "Civil Code § 51")
  expect last_entry("{ames}. She has no {source} claim. Id.") == source
  expect last_entry("{ames}. Restatement § 402A says so. Id.") == "Restatement § 402A"
}

test "a sentence in parentheses isn't a parenthetical of the citation before it" {
  before = each("Id.", "See Ames.", "U.S. Const. amend. IV.")
  expect last_target(
    "{ames}. {before} {each("(R. at 4.)", "(R. 4) He ran.", "(See R. at 4.)")} Id."
  ) == :other_source("R.")
}

test "a parenthetical may follow an abbreviation's period, or a note in brackets" {
  citation = each(
    "Id. (quoting {bell}).",
    "Id. (Doe, J., dissenting) (quoting {bell}).",
    "Id. (42 U.S.C. § 1983 applies).",
    "Id. (“It follows {bell}.”)",
    "{ames} [hereinafter Ames I] (quoting {bell}).",
  )
  expect last_target("{ames}. {citation} Id.") == us(1, 100)
}

test "an Id. passes over a case's later history, however that's worded" {
  history = each(
    ", aff'd in relevant part,",
    ", aff'd without opinion,",
    ", aff'd by an equally divided court,",
    ", summarily aff'd,",
    ", certiorari denied,",
    ", cert. den.,",
    " aff'd,",
    ", aff'd, 4 U.S. 400, and cert. denied,",
    ", superseded by statute, 42 U.S.C. § 1981, as recognized in Cole v. Orr,",
  )
  expect last_target("{ames}{history} 3 U.S. 300 (1992). Id.") == us(1, 100)
}

test "a comparison in prose isn't a citation" {
  prose = each(
    "Compare Congress with the President.",
    "Compare Congress.",
    "She left, with Bell.",
    "She sued Doe and Ames.",
    "She met Ames at 5 and Bell at 6.",
    "Ames at 5 and Bell at 6 were shy.",
  )
  expect check("{ames}. {prose} Id.").findings.citations.size == 2
}

test "a name alone doesn't mean a later decision that only took that name" {
  brief = "{ames}, aff'd, 3 U.S. 300. Cole v. Orr, 3 U.S. 300. Ames v. Doe, 4 U.S. 4. Ames v. Poe, 5 U.S. 5."
  expect last_target("{brief} Ames v. Orr, supra.") == us(1, 100)
}

test "prose about what became of a case isn't its later history" {
  prose = each(" overruled", " overruled, in part,", ", recognized")
  expect last_target("{ames}{prose} {bell}. Id.") == us(2, 200)
  list = each(", and overruled", ", and on appeal,")
  expect last_target("{ames}{list} {bell}. Id.") == :unresolved(:ambiguous_id)
}

expect problems("Doe and Sons v. Roe, 3 U.S. 300. See Doe and Sons, 3 U.S. at 301. Id.").is_empty()

test "a bare name goes unnoticed where it could be prose, or part of another name" {
  list = each("Ames; {bell}.", "See Ames and {bell}.")
  expect last_target("{ames}. {list} Id.") == us(2, 200)
}

test "a short citation is found before a footnote's mark, or with a non-breaking hyphen" {
  pinpoint = each("105.¹", "105‑06.")
  expect last_target("{ames}. {bell}. Ames, 1 U.S. at {pinpoint} Id.") == us(1, 100)
}

test "a citation keeps its parenthetical after a blank pinpoint, or one to a footnote" {
  citation = each("Id. at ___", "Ames v. Orr, 1 U.S. 100, 105 fn. 3 (1990)")
  expect last_target("{ames}. {citation} (quoting {bell}). Id.") == us(1, 100)
}

test "a case with no volume yet, or with a court's own number, is flagged and not passed over" {
  report = each("___ U.S. ___ (2023)", "2020-Ohio-1234, ¶ 5")
  expect last_target("{ames}. Doe v. Roe, {report}. Id.") == :unresolved(:id_follows_unresolved)
}

test "a docket number or a blank report isn't a source, or a part of the case's name" {
  brief = "Doe v. Roe, {each("No. 20 Civ. 123 (JSR)", "___ F.3d ___")}, 2020 WL 5 (2020). Id."
  expect problems(brief).is_empty()
  expect report(brief) == ["Doe v. Roe, 2020 WL 5 (2020) [1]"]
}

test "an Id. after a lettered page, an exhibit or a brief means that part of the record" {
  record = each("Pet. App. at 4a", "R. p. 4", "Ex. A at 4", "Brief for Petitioner at 12", "ER 4")
  expect last_target("{ames}. He ran. ({record}.) Id.") is some(:other_source(_))
}

expect last_target("Ex. 4; Ex. 5. Id.") == :unresolved(:ambiguous_id)
expect last_target("{ames}. He filed the Complaint at 5 p.m. Id.") == us(1, 100)

test "an Id. passes over history that's worded as state and trial courts word it" {
  history = each(", disapproved on another ground in", ", report and recommendation adopted,")
  expect last_target("{ames}{history} {bell}. Id.") == us(1, 100)
}

expect report("{bell} (citing {ames}, aff'd, 3 U.S. 300).")
  == ["{ames} [1]", "Ames v. Orr, 3 U.S. 300 [1]", "{bell} [1]"]

test "a correct short citation isn't flagged because its case's name was cut short" {
  (full, short) = each(
    ("Meritor Sav. Bank, FSB v. Vinson, 477 U.S. 57 (1986)", "Meritor, 477 U.S. at 60"),
    ("AT&T\nMobility LLC v. Concepcion, 563 U.S. 333 (2011)", "AT&T, 563 U.S. at 340"),
    ("Nat'l Fed'n v. Sebelius, 567 U.S. 519 (2012) [hereinafter NFIB]", "NFIB, 567 U.S. at 530"),
  )
  expect problems("It is so. {full}. {short}.").is_empty()
}

test "an Id. after a comparison with prose in it is ambiguous" {
  sentence = each(
    "Compare {terry}, which upheld a frisk, with {katz_at_351}.",
    "Compare {terry}, which upheld a frisk, with the rule of {katz_at_351}.",
    "See {terry}, as well as {katz_at_351}.",
  )
  ending = check("{sentence} \u{c} Id. at 352.")
  expect ending.findings.warnings.map(warning => warning.problem) == [:ambiguous_id]
  expect pages(ending) == [[1], [1]]
}

test "prose still parts two citations that aren't compared" {
  ending = check("The Court decided {terry}, a year after {katz_at_351}. \u{c} Id. at 352.")
  expect pages(ending) == [[1, 2], [1]] and ending.findings.warnings.is_empty()
}

test "an Id. passes over a parenthetical that a period parts from its citation" {
  quoting = check("{terry}. (quoting {katz_at_351}). \u{c} Id. at 22.")
  expect pages(quoting) == [[1], [1, 2]] and quoting.findings.warnings.is_empty()
  citing = check("{terry}. \u{c} Id. at 9. (citing {katz_at_351}). \u{c} Id. at 22.")
  expect pages(citing) == [[2], [1, 2, 3]] and citing.findings.warnings.is_empty()
}

test "a sentence in parentheses after a period still takes the Id." {
  ending = check("{terry}. (See {katz_at_351}.) \u{c} Id. at 352.")
  expect pages(ending) == [[1, 2], [1]] and ending.findings.warnings.is_empty()
}

test "a later decision may be in its case's own volume" {
  later = "1 F.3d 300 (9th Cir. 1990)"
  brief =
    "Ames v. Orr, 1 F.3d 100, modified, {later}. \u{c} Ames v. Orr, {later}. Ames, 1 F.3d at 305."
  expect problems(brief).is_empty()
  expect last_target(brief) == :case(Report { volume: 1, reporter: "F.3d", first_page: 300 })
}

test "a witness's name doesn't hide a stranded case" {
  ending = check("Brown Decl. ¶ 4. It is so. \u{c} Brown, supra, at 495.")
  expect ending.findings.warnings.map(warning => warning.problem) == [:no_earlier_citation("Brown")]
}

test "a name alone still means an article's author" {
  brief =
    "Orin S. Kerr, The Mosaic Theory, 111 Mich. L. Rev. 311, 320 (2012). \u{c} Kerr, supra, at 322."
  expect last_entry(brief) == "Orin S. Kerr, The Mosaic Theory, 111 Mich. L. Rev. 311 (2012)"
    and problems(brief).is_empty()
}

test "an Id. after a filing in another case means the filing" {
  filing = each("Brief for Petitioner", "Transcript of Oral Argument")
  ending =
    check("{filing} at 12, Katz v. United States, 389 U.S. 347 (1967) (No. 35). \u{c} Id. at 13.")
  [first, _, id] = ending.findings.citations else panic("expected three citations")
  expect first.target is :other_source(_) and id.target == first.target
  expect pages(ending) == [[1]] and ending.findings.warnings.is_empty()
}

test "a case is still listed with a filing that it doesn't describe" {
  list = each(
    "Brief for Petitioner at 12; {katz_at_351}",
    "R. at 12, {katz_at_351}",
    "See Brief for Petitioner at 12, {katz_at_351}; Brief for Petitioner at 3, {terry}",
  )
  expect last_target("{list}. Id.") == :unresolved(:ambiguous_id)
}

expect last_target("She relies on {ames} and § 1983. Id.") == :unresolved(:ambiguous_id)

test "one common word is enough to match a name in the same volume" {
  brief = "City of Erie v. Pap's A.M., 529 U.S. 277 (2000). City of Chicago, 529 U.S. at 600."
  expect last_target(brief) == us(529, 277) and problems(brief).is_empty()
}

test "a case with only a docket number is in the index" {
  ending = check("Doe v. Roe, No. 20-123 (D. Mass. 2020). Id. Doe, supra.")
  expect pages(ending) == [[1]] and ending.findings.warnings.is_empty()
}

test "some names go unnoticed in a comparison, or are taken for an author's" {
  expect last_target("{ames}. Compare Ames, which held so, with {bell}. Id.") == us(2, 200)
  expect last_target("{bell}. Compare {ames}, which held so, with Bell. Id.") == us(1, 100)
  expect last_entry("Brown Letter ¶ 4. Brown, supra.") == "Brown Letter"
  expect last_entry("Jo Brown, Decl. ¶ 4 (2020). Brown, supra.") == "Jo Brown, Decl. (2020)"
  expect last_target("Brown Act § 5. Brown, supra.") == :other_source("Brown")
}
