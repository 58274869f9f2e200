// Where a section with no code is a citation, and where it's prose. sections.tests has what one
// means.

import ../citations { Problem }
import ../samples {
  ames, bell, chapter, check, entry_of, last_entry, last_target, pages, problems, terry, us,
}

test "an Id. after a bare section means that section" {
  section = each("§ 2703(d).", "See § 2703(d).", "§2703(d).", "§§ 2703-2705.", "(§ 2703.)")
  ending =
    check("{chapter}. {terry}. \u{c} The Act asks for less. {section} It needs no warrant. Id.")
  expect pages(ending) == [[1], [1], [2]] and ending.findings.warnings.is_empty()
  [_, _, third, id] = ending.findings.citations else panic("expected four citations")
  expect third.form == :other and third.target is :indexed(_) and id.target == third.target
}

test "a bare section is a citation after a signal, in parentheses or as a sentence" {
  section = each("§ 2703(d)", "§§2703–05", "§ 2703(d) (2018)")
  sentence = each(
    "See, e.g., {section}.",
    "But cf. {section} (asking for less).",
    "See {section} for the rule.",
    "It is so, see {section}, and always was.",
    "The Act ({section}) asks for less.",
    "He said no. {section}.",
    "See Ames. {section}.",
    "Ames, supra. {section}.",
    "Id. at 101. {section}.",
  )
  brief = "{chapter}. {ames}. {sentence} Id."
  expect last_entry(brief) == "18 U.S.C. {section.cut('(').0}"
  expect problems(brief).is_empty()
}

test "a bare section is a citation after the prose of a comparison" {
  section = each("§ 2703(d)", "§§2703–05", "§ 2703(d) (2018)")
  ending = check("{chapter}. Compare {bell}, which held so, with {section}. Id.")
  [_, _, third, id] = ending.findings.citations else panic("expected four citations")
  expect entry_of(ending, third.target) == "18 U.S.C. {section.cut('(').0}"
  expect id.target == :unresolved(:ambiguous_id)
}

expect last_entry("{chapter}. {ames}.\n12 § 2703(d). Id.") == "18 U.S.C. § 2703"
expect last_entry("{chapter}. {ames}. § 2703 (2018). Id.") == "18 U.S.C. § 2703"
expect last_entry("{chapter}. He ran. (R.4) § 2703(d). Id.") == "18 U.S.C. § 2703"

test "an Id. after a case and a bare section is ambiguous" {
  ending = check("{chapter}. See {each("{terry}; § 2703(d)", "§ 2703(d); {terry}")}. \u{c} Id.")
  expect pages(ending) == [[1], [1], [1]]
  expect ending.findings.warnings.map(warning => (warning.problem, warning.span.start.page))
    == [(Problem.ambiguous_id, 2)]
}

test "a bare section is cited together with a case however the list is joined" {
  link = each("; ", ", ", " and ", ", with ", "; but see ")
  list = each("{ames}{link}§ 2703(d)", "§ 2703(d){link}{ames}")
  expect last_target("{each("", "Compare ")}{list}. Id.") == :unresolved(:ambiguous_id)
}

expect last_target("{ames}, § 2703 (2018). Id.") == :unresolved(:ambiguous_id)
expect last_target("She relies on {ames} and § 1983. Id.") == :unresolved(:ambiguous_id)

test "an Id. passes over a bare section in a case's parenthetical" {
  ending = check("{chapter}. {terry} (citing § 2703(d)). \u{c} Id. at 22.")
  expect ending.findings.citations[1..].map(citation => citation.role) == [:opens, :aside, :opens]
  expect pages(ending) == [[1, 2], [1], [1]] and ending.findings.warnings.is_empty()
}

test "a bare section in running prose isn't a citation" {
  ending = check("{terry}. \u{c} She sued under § 1983. § 1983 gives a remedy. Id. at 22.")
  expect ending.findings.citations.map(citation => citation.target) == [us(392, 1), us(392, 1)]
  expect pages(ending) == [[1, 2]] and ending.findings.warnings.is_empty()
}

expect last_target("{ames}. The § 1983 claim fails. Id.") == us(1, 100)

test "prose about a statute isn't a citation" {
  prose = each(
    "Under § 1983, he may sue.",
    "A § 1983 claim lies.",
    "Executive Order 9066 was void.",
    "Rule 12(b)(6) applies.",
    "§ 2701 et seq. gives a remedy.",
    "§ 2703(d)'s text is clear.",
    "It is so (§ 1983 gives a remedy).",
    "As you can see, § 1983 applies.",
    "She sued under § 1981; § 1983; and § 1985.",
    "She lost; citing § 1983, she appealed.",
    "See § II.A.",
  )
  expect last_target("{ames}. {prose} Id.") == us(1, 100)
}

test "a section isn't parted from the name of its code" {
  code = each("Tex. Penal Code Ann.", "Cal. Code Civ. Proc.", "Fla. Stat. Ann.")
  expect last_entry("{ames}. {code} § 19.02. Id.") == "{code} § 19.02"
  expect last_target("{ames}; {code} § 19.02. Id.") == :unresolved(:ambiguous_id)
}

// With a date, a word that ends in a period is more likely to be its code's than a sentence's.
expect last_entry("{ames}. Wis. Stats. § 1 (2018). Id.") == "Wis. Stats. § 1"

test "a section with the name of its code is a citation even in prose" {
  source = each("42 U.S.C. § 1983", "ERISA § 502", "Civil Code § 51")
  expect last_entry("{ames}. She has no {source} claim. Id.") == source
  expect last_entry("{ames}. Restatement § 402A says so. Id.") == "Restatement § 402A"
}
