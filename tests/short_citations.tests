// Which earlier case a short citation means, and when it's flagged. lookup.tests generates more.

import ../citations { Report, Warning }
import ../samples { ames, bell, chapter, check, last_target, pages, problems, us }

test "a short citation resolves to the earlier case, and is stranded if it comes first" {
  short = each(
    "Brown, 347 U.S. at 495",
    "347 U.S. at 495–96",
    "Brown v. Board, 347 U.S., at 495, 74 S. Ct., at 690",
    "Brown, 74 S. Ct. at 690",
    "Brown I, 347 U.S. at 495",
    "Brown, supra",
    "Board of Education, supra note 3, at 495",
    "Brown, supra, 347 U.S. at p. 495",
    "Brown at 495",
    "Brown, 347 U.S. 495",
    "Brown, 347 U.S. at 495.3 And so on",
    "BROWN, at 495",
  )
  full = "Brown v. Board of Education, 347 U.S. 483, 74 S. Ct. 686 (1954)"
  expect last_target("{full}. {ames}. See {short}.") == us(347, 483)
  expect last_target("{full}. {ames}. {short}. Id.") == us(347, 483)

  early = check("{ames}. {short}.\u{c}{full}.")
  expect early.findings.warnings is [Warning { problem: :no_earlier_citation(_), .. }]
  expect early.index.map(case => case.pages) == [[1], [2]]
}

expect last_target("Ames, 1 F.9th at 5.") == :unresolved(:unknown_reporter("F.9th"))

expect last_target("She met Ames at 5. Ames at 5 was shy. See supra Part II, as noted supra.")
  is none

test "a name that two cases share needs a volume" {
  both = "{ames}. {bell}."
  expect last_target("{both} Orr, supra.") is some(:unresolved(:ambiguous_short(_, _)))
  expect last_target("{both} Orr, 1 U.S. at 101.") == us(1, 100)
  expect last_target("{both} Bell v. Orr, supra.") == us(2, 200)
}

test "a name with its parties the other way round is another case's" {
  jones = "United States v. Jones, 565 U.S. 400 (2012)."
  expect last_target("{jones} Jones v. United States, supra, at 405.")
    == :unresolved(:no_earlier_citation("Jones v. United States"))
  expect last_target(
    "{jones} Jones v. United States, 362 U.S. 257 (1960). United States v. Jones, supra."
  ) == us(565, 400)
}

test "two cases in one volume are told apart by name, or else by page" {
  both = "Cole v. Orr, 1 U.S. 300. {ames}."
  expect last_target("{both} 1 U.S. at 299.") == us(1, 100)
  expect last_target("{both} 1 U.S. at 300.") == us(1, 300)
  expect last_target("{both} Ames, 1 U.S. at 301.") == us(1, 100)
  expect last_target("{both} 1 U.S. at 99.") is some(:unresolved(:ambiguous_short(_, _)))
}

test "a name and a volume that disagree resolve to neither" {
  expect last_target("{ames}. {bell}. Ames, 2 U.S. at 201.")
    == :unresolved(:wrong_volume(Report { volume: 1, reporter: "U.S.", first_page: 100 }))
  expect last_target("{ames}. Cole v. Orr, 1 U.S. at 101.")
    == :unresolved(:no_earlier_citation("Cole v. Orr, 1 U.S."))
  expect last_target("Acme Corp. v. Orr, 1 U.S. 1. Zed Corp., 1 U.S. at 2.") is some(:unresolved(_))
}

const oil_cases = "Ames Oil Co. v. Orr, 1 U.S. 100 (1900). Bell Oil Co. v. Day, 1 U.S. 200 (1900)."

test "a name outweighs a page, and a page past the next case's first is flagged" {
  name = each("Ames Oil", "Ames")
  page = each(150, 200, 205)
  brief = "{oil_cases} \u{c} {name}, 1 U.S. at {page}."
  expect last_target(brief) == us(1, 100) and pages(check(brief)) == [[1, 2], [1]]
  outside = "this refers to 1 U.S. 100, which doesn't have the page or section cited"
  expect problems(brief) == if page == 205 { [copy outside] } else { [] }
}

test "a name outweighs a page before its case too" {
  brief = "{oil_cases} Bell Oil, 1 U.S. at 150."
  expect last_target(brief) == us(1, 200)
  expect problems(brief)
    == ["this refers to 1 U.S. 200, which doesn't have the page or section cited"]
}

test "the page decides where no case has the short name word for word" {
  brief = "{oil_cases} {each("", "Zed Oil, ")}1 U.S. at 205."
  expect last_target(brief) == us(1, 200) and problems(brief).is_empty()
}

test "shorthand that points outside its case still resolves, and is flagged" {
  brief = "{ames}. {bell}. {each("Id. at 199.", "Id. § 300.", "Bell, 2 U.S. at 199.", "Bell, supra, at 199.")}"
  expect last_target(brief) == us(2, 200)
  expect problems(brief)
    == ["this refers to 2 U.S. 200, which doesn't have the page or section cited"]
}

test "a page is compared with the reporter that it could be in" {
  full = "Bell v. Orr, 2 U.S. 200, 20 S. Ct. 20."
  expect problems("{full} Id. at 20. Id. at *3. Id. ¶ 4. 20 S. Ct. at 20. 2 U.S. at 200.")
    .is_empty()
  expect problems("{full} Id. at 19. 2 U.S. at 20.").size == 2
}

test "a name alone is a citation where only a citation could stand" {
  short = each(
    "See Ames.",
    "But see Ames (holding so).",
    "See, e.g., Ames v. Orr.",
    "It is so (see Ames).",
    "Id.; Ames.",
  )
  expect last_target("{ames}. {bell}. {short}") == us(1, 100)
  expect last_target("{bell}. {short}") is some(:unresolved(:no_earlier_citation(_)))
}

test "a name in prose or a cross-reference isn't a citation" {
  prose = each(
    "He went to see Ames.",
    "In Ames, it held so.",
    "See Part II.A.",
    "See Ames run.",
    "It held so; Ames.",
  )
  expect last_target("{ames}. {bell}. {prose} Id.") == us(2, 200)
}

test "a case's bare name is cited together with the rest of its list" {
  list = each(
    "Compare Ames, with Bell.",
    "Compare Ames, with {bell}.",
    "Compare Ames (holding so), with {bell}.",
    "Compare {bell}, with Ames.",
    "Compare Ames at 101 with Bell at 201.",
    "See Ames at 101, and Bell at 201.",
    "See Ames and § 2703(d).",
    "See Ames, and 42 U.S.C. § 1983.",
    "See Ames, but see {bell}.",
    "See {bell} and Ames.",
    "See {bell} (holding so), and Ames (same).",
    "Cf. Bell, 2 U.S. at 201, and Ames.",
  )
  [_, _, _, first, second, id] = check("{chapter}. {ames}. {bell}. {list} Id.").findings.citations
    else panic("expected six citations")
  expect [first.target, second.target].has(us(1, 100)) and second.target is not :unresolved(_)
  expect id.target == :unresolved(:ambiguous_id)
}
