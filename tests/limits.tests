// Some of the limits that README.md lists. These answers are wrong or incomplete, and the tests
// keep that list true. If a change mends one, take it out of both.

import ../citations { Group }
import ../samples {
  ames, bell, check, doe, katz, last_entry, last_target, problems, report, stranded, terry,
  terry_entry, us,
}

test "a stranded short citation with no comma means another case in its volume" {
  expect report("{terry}. ⏎ Sibron 392 U.S. at 60. ⏎ Id. at 61.") == ["{terry_entry} [1, 2, 3]"]
}

test "a stranded Westlaw short citation means another decision" {
  case = "Doe v. Roe, 2020 WL 5555 (D. Mass. Jan. 2, 2020)"
  expect report("{case}. ⏎ Doe, 2020 WL 7777, at *3. ⏎ Id. at *4.") == ["{case} [1, 2, 3]"]
}

test "one common word is enough to match a name in the same volume" {
  brief = "City of Erie v. Pap's A.M., 529 U.S. 277 (2000). City of Chicago, 529 U.S. at 600."
  expect last_target(brief) == us(529, 277) and problems(brief).is_empty()
}

test "an Id. after a publication that goes unnoticed means the citation before it" {
  unnoticed = each(
    "Adam Liptak, Justices Rule, N.Y. Times, June 22, 2018.",
    "Jo Doe, Liberty under Law (1990).",
    "Leviathan (1651).",
    "It is so in the U.S. Jo Doe, Torts (1990).",
  )
  expect last_target("{ames}. {unnoticed} Id.") == us(1, 100)
}

test "a bare name goes unnoticed where it could be prose, or part of another name" {
  list = each("Ames; {bell}.", "See Ames and {bell}.")
  expect last_target("{ames}. {list} Id.") == us(2, 200)
}

test "some names go unnoticed in a comparison, or are taken for an author's" {
  expect last_target("{ames}. Compare Ames, which held so, with {bell}. Id.") == us(2, 200)
  expect last_target("{bell}. Compare {ames}, which held so, with Bell. Id.") == us(1, 100)
  expect last_entry("Brown Letter ¶ 4. Brown, supra.") == "Brown Letter"
  expect last_entry("Jo Brown, Decl. ¶ 4 (2020). Brown, supra.") == "Jo Brown, Decl. (2020)"
  expect last_target("Brown Act § 5. Brown, supra.") == :other_source("Brown")
}

test "an Id. after a law that goes unnoticed means the citation before it" {
  unnoticed = each("She sued under MCL 750.316.", "S. 516, 105th Cong.", "tit. 8, § 102.")
  expect last_target("{ames}. It is so. {unnoticed} Id.") == us(1, 100)
}

test "other words for a docket's number, court or date make a second entry" {
  again = each(
    "No. 20-123 (Mass. Dist. Ct. Jan. 2, 2020)",
    "No. 20-123 (D. Mass. January 2, 2020)",
    "No. 20-123 (D. Mass. 2020)",
    "No. 1:20-cv-123 (D. Mass. Jan. 2, 2020)",
    "Nos. 20-123, 20-124 (D. Mass. Jan. 2, 2020)",
  )
  expect report("{doe}. ⏎ Doe v. Roe, {again}.") == ["{doe} [1]", "Doe v. Roe, {again} [2]"]
}

test "some forms aren't read as a docket's full citation" {
  expect check("Doe v. Roe No. 20-123 (D. Mass. 2020).").index.map(entry => entry.group)
    == [Group.other_authorities]
  expect report("Doe v. Roe, No. 20-123, ECF No. 12 (D. Mass. 2020).")
    == [stranded(1, "Doe v. Roe, No. 20-123")]
  expect report("{doe}. ⏎ Doe, slip op. at 5 (D. Mass. 2020).") == ["{doe} [1]"]
}

test "a question mark parts a title after \"But see\" or \"But cf.\"" {
  article = "Jo Doe, Is Privacy Dead? A Study, 12 Yale L.J. 100 (2020)"
  expect report("{each("But see", "But cf.")} {article}.")
    == ["Jo Doe, Is Privacy Dead? [1]", "Study, 12 Yale L.J. 100 (2020) [1]"]
}

test "a case's name can gain the last word of the sentence before" {
  expect report("{katz}. See Katz. {terry}.") == ["Katz. {terry_entry} [1]", "{katz} [1]"]
  expect report("He called the Feds. {terry}.") == ["Feds. {terry_entry} [1]"]
}

test "a code's name can lose its first word" {
  expect report("Title VII § 703.") == ["VII § 703 [1]"]
}
