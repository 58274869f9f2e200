// How a section that's given without its code is resolved.

import ../citations { Problem }
import ../samples { ames, check, report, stranded, terry, texts }

test "an Id. with a section means that section of the same code" {
  expect report("18 U.S.C. § 2703(d). ⏎ Id. § 2703(c)(1). ⏎ Id. § 2708. ⏎ Id.")
    == ["18 U.S.C. § 2703 [1, 2]", "18 U.S.C. § 2708 [3, 4]"]

  (first, id, second) = each(
    ("18 U.S.C. § 2703", "Id., at § 2705(a)", "18 U.S.C. § 2705"),
    ("18 U.S.C. §§ 2701–2712", "See id. § 2707", "18 U.S.C. § 2707"),
    ("18 U.S.C. § 2510", "Id. §§ 2701–2712", "18 U.S.C. §§ 2701–2712"),
    ("Del. Code Ann. tit. 8, § 102", "Id. § 141(a)", "Del. Code Ann. tit. 8, § 141"),
    ("Mass. Gen. Laws ch. 93A", "Id. § 2", "Mass. Gen. Laws ch. 93A, § 2"),
    ("40 C.F.R. pt. 60", "Id. § 60.1", "40 C.F.R. § 60.1"),
    ("La. Civ. Code art. 2315", "Id. art. 2316", "La. Civ. Code art. 2316"),
    ("Model Rules of Pro. Conduct r. 1.6", "Id. r. 1.7", "Model Rules of Pro. Conduct r. 1.7"),
    ("Restatement of Torts § 652A", "Id. § 652B cmt. b", "Restatement of Torts § 652B"),
  )
  expect report("{first}. ⏎ {id}. ⏎ Id.") == ["{first} [1]", "{second} [2, 3]"]
}

test "a new entry spells its code as the entry just cited does" {
  expect report("18 U.S.C.A. § 2510. 18 U.S.C. § 2703. Id. § 2708.")
    == ["18 U.S.C.A. § 2510 [1]", "18 U.S.C. § 2703 [1]", "18 U.S.C. § 2708 [1]"]
}

test "an Id.'s place takes in its subsections" {
  id = each("Id. § 2703(c)(1)", "Id. § 2703(a)–(b), (d)", "Id. art. III, § 2, cl. 1")
  expect texts("{each("18 U.S.C. § 2703(d)", ames)}. {id} (emphasis added).")[1..] == [id]
}

test "after a constitution, it takes an article or an amendment to change the entry" {
  expect report(
    "U.S. Const. amend. XIV, § 1. ⏎ Id. § 5. ⏎ Id. amend. IX. It is so. Id. art. III, § 2. ⏎ Id. {each("amend.", "Amend.")} V."
  ).map(entry => entry.replace("Amend.", "amend."))
    == [
      "U.S. Const. art. III [3]",
      "U.S. Const. amend. V [4]",
      "U.S. Const. amend. IX [3]",
      "U.S. Const. amend. XIV [1, 2]",
    ]
  expect report("U.S. Const. amend. IV. ⏎ Id. Art. III says so.")
    == ["U.S. Const. amend. IV [1, 2]"]
}

test "an Id. with a list cites each section of the same code" {
  expect report("18 U.S.C. § 2703. Id. §§ 2704(a), 2705, and ⏎ 2706. Id.") == [
    "18 U.S.C. § 2703 [1]",
    "18 U.S.C. § 2704 [1]",
    "18 U.S.C. § 2705 [1]",
    "18 U.S.C. § 2706 [2]",
    "2: {Problem.ambiguous_id}",
  ]
  expect report("{ames}. Id. §§ 1, 2. ⏎ Id.") == report("{ames}. Id. § 1. ⏎ Id.")
}

test "an Id. with a section takes no code from several sources, or from an unresolved one" {
  expect report("18 U.S.C. §§ 2703, 2705. ⏎ Id. § 2707.")
    == ["18 U.S.C. § 2703 [1]", "18 U.S.C. § 2705 [1]", "2: {Problem.ambiguous_id}"]
  expect report("Id. § 2707.") == ["1: {Problem.id_follows_nothing}"]
  expect report("18 U.S.C. § 2703. R. at 4. ⏎ Id. § 2707.") == ["18 U.S.C. § 2703 [1]"]
}

test "an Id. is flagged if it gives what the code just cited can't have" {
  part = each("amend. IX", "art. III", "r. 56", "tit. 10")
  expect report("18 U.S.C. § 2703. ⏎ Id. {part}.") == ["18 U.S.C. § 2703 [1]", stranded(2, part)]
}

test "a bare section means the earlier entry with its number, and is flagged before there's one" {
  expect report("See § 1983. It is so. ⏎ 42 U.S.C. § 1983. It is so. ⏎ See § 1983.")
    == ["42 U.S.C. § 1983 [2, 3]", stranded(1, "§ 1983")]

  entry = each("42 U.S.C. § 90", "29 C.F.R. § 90", "Restatement (Second) of Contracts § 90")
  bare = each(
    "§ 90(a).",
    "It is so (§90).",
    "Her § 90 (2018) claim fails.",
    "Second, § 90 (2018) applies.",
  )
  expect report("{entry}. ⏎ {bare} ⏎ Id.") == ["{entry} [1, 2, 3]"]
}

test "a bare section that several codes have is ambiguous" {
  expect report("15 U.S.C. § 2; 9 U.S.C. § 2. ⏎ See § 2.")
    == ["9 U.S.C. § 2 [1]", "15 U.S.C. § 2 [1]", "2: this could mean 15 U.S.C. § 2 or 9 U.S.C. § 2"]
  expect report("15 U.S.C. §§ 1–7; 9 U.S.C. §§ 1–16. ⏎ See § 2. See § 8.") == [
    "9 U.S.C. §§ 1–16 [1]",
    "9 U.S.C. § 8 [2]",
    "15 U.S.C. §§ 1–7 [1]",
    "2: this could mean 15 U.S.C. § 2 or 9 U.S.C. § 2",
  ]
}

test "a range gives its code to a section that has no entry" {
  expect report("18 U.S.C. §§ 2701–2712. ⏎ See § 2707(a). ⏎ See § 2713.")
    == ["18 U.S.C. §§ 2701–2712 [1]", "18 U.S.C. § 2707 [2]", stranded(3, "§ 2713")]
  expect report("18 U.S.C. §§ 2701–12. ⏎ See §§ 2701, 2712.")
    == ["18 U.S.C. § 2701 [2]", "18 U.S.C. §§ 2701–12 [1]", "18 U.S.C. § 2712 [2]"]
  expect report("15 U.S.C. §§ 1–7. 9 U.S.C. § 2. ⏎ See § 2.")
    == ["9 U.S.C. § 2 [1, 2]", "15 U.S.C. §§ 1–7 [1]"]
}

test "a range only takes in whole numbers" {
  expect report("18 U.S.C. §§ 2701–2712. ⏎ See § 2707. ⏎ See § 2707a.")
    == ["18 U.S.C. §§ 2701–2712 [1]", "18 U.S.C. § 2707 [2]", stranded(3, "§ 2707a")]
}

test "a bare rule does the same among rules" {
  both = "Fed. R. Evid. 403. 18 U.S.C. § 403."
  expect report(
    "{both} ⏎ {each("See Rule 403.", "Rule 403.", "It is so (Rule 403(b)).")} ⏎ See § 403."
  ) == ["18 U.S.C. § 403 [1, 3]", "Fed. R. Evid. 403 [1, 2]"]
  expect report("Fed. R. Evid. 401–403. ⏎ See Rules 402 and 404.")
    == ["Fed. R. Evid. 401–403 [1]", "Fed. R. Evid. 402 [2]", stranded(2, "Rule 404")]
  expect report("Fed. R. Civ. P. 11; Fed. R. Crim. P. 11. ⏎ See Rule 11.").last()
    == "2: this could mean Fed. R. Civ. P. 11 or Fed. R. Crim. P. 11"
}

test "a pinpoint gives no code to a bare section" {
  earlier = each("U.S. Const. amend. XIV, § 5", "U.S. Const. amend. V. Id. § 5", "{ames}. Id. § 5")
  expect report("{earlier}. It is so. ⏎ See § 5.").last() == stranded(2, "§ 5")
}

test "in running prose, a bare section or rule adds no page" {
  expect report(
    "Fed. R. Evid. 403. 42 U.S.C. § 1983. ⏎ Rule 403 bars her § 1983 claim, under Rule 403."
  ) == ["42 U.S.C. § 1983 [1]", "Fed. R. Evid. 403 [1]"]
}

test "an Id. after a stranded section is flagged too" {
  expect report("{terry}. ⏎ See § 1983. Id.") == [
    "Terry v. Ohio, 392 U.S. 1 (1968) [1]",
    stranded(2, "§ 1983"),
    "2: {Problem.id_follows_unresolved}",
  ]
}

expect report("Id. art. 1 U.S. 100.")[0] == "1 U.S. 100 [1]"

test "a word before a section in a heading or in prose makes no entry, and no second code" {
  prose = each(
    "I. SHE HAS A VALID § 1983 THEORY.",
    "THE CITY VIOLATED § 1983.",
    "She has her Monell § 1983 theory.",
  )
  expect report("{prose} ⏎ 42 U.S.C. § 1983. ⏎ See § 1983.") == ["42 U.S.C. § 1983 [2, 3]"]
}

expect check("18 U.S.C. § 2703(d). Id. § 2703(c).").findings.citations
    .map(citation => citation.form)
  == [:other, :id]
