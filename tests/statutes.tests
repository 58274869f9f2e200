// However a statute or a rule is cited, an Id. doesn't pass over it, an Id. after it and a case is
// ambiguous, and prose that resembles it changes nothing.

import ../samples { ames, bell, check, last_entry, last_target, report, texts, us }

// These are citations wherever they stand.
const anywhere = """
  Ariz. Rev. Stat. Ann. § 13-1105
  Cal. Bus. & Prof. Code § 17200
  Cal. Code Regs. tit. 22, § 51303
  Cal. Gov't Code § 12940(a)
  Conn. Gen. Stat. § 53a-54a
  Conn. Agencies Regs. § 22a-174-1
  Del. Code Ann. tit. 8, § 102(b)(7)
  8 Del. C. § 102(b)(7)
  D.C. Code § 22-2101
  D.C. Mun. Regs. tit. 18, § 2200
  Fla. Admin. Code Ann. r. 62-4.070
  O.C.G.A. § 16-5-1
  720 Ill. Comp. Stat. 5/9-1
  Ill. Admin. Code tit. 35, § 201.102
  La. Civ. Code Ann. art. 2315
  La. Stat. Ann. § 14:30
  Me. Stat. tit. 17-A, § 201
  Me. Rev. Stat. Ann. tit. 17-A, § 201
  Mass. Gen. Laws ch. 265, § 1
  Mass. Gen. Laws Ann. ch. 93A, § 2
  G.L. c. 265, § 1
  Mich. Comp. Laws § 750.316
  Minn. Stat. § 609.185, subd. 1
  Minn. R. 7050.0220
  N.J. Stat. Ann. § 2C:11-3
  N.Y. Penal Law § 125.25
  N.Y. Comp. Codes R. & Regs. tit. 22, § 1200.0
  Ohio Rev. Code Ann. § 2903.01
  Okla. Stat. tit. 21, § 701.7
  18 Pa. Cons. Stat. § 2502
  42 Pa.C.S. § 5524
  Tex. Code Crim. Proc. Ann. art. 38.23
  Tex. Civ. Prac. & Rem. Code Ann. § 16.003
  Vt. Stat. Ann. tit. 13, § 2301
  Wash. Rev. Code § 9A.32.030
  W. Va. Code § 61-2-1
  Wis. Stats. § 940.01
  P.R. Laws Ann. tit. 31, § 5141
  29 C.F.R. § 1604.11(a)
  40 C.F.R. pt. 60
  40 C.F.R. pt. 60, app. A
  85 Fed. Reg. 12,345
  5 U.S.C. app. § 3
  18 U.S.C. app. 3, § 4
  18 U.S.C. ch. 121
  42 U.S.C. 1983
  42 USC 1983
  42 U.S.C. sec. 1983
  42 U.S.C. section 1983
  42 U.S.C. Section 1983
  42 U. S. C. §1983
  42 U.S.C.S. § 2000e-2(a)
  42 U.S.C. § 2000e et seq.
  I.R.C. § 501(c)(3)
  Treas. Reg. § 1.61-1
  U.C.C. § 2-207
  U.C.C. art. 9
  Model Penal Code § 2.02 cmt. 3
  Model Rules of Pro. Conduct r. 1.6
  U.S. Sent'g Guidelines Manual § 2D1.1
  U.S.S.G. § 2D1.1
  U.S. Const. art. I, § 8, cl. 3
  U.S. Const. amend. IV
  U.S. CONST. amend. IV
  U.S. Const., Amdt. 14, § 1
  Cal. Const., art. I, § 13
  Fed. R. Evid. 403
  Sup. Ct. R. 10
  Fed. R. Crim. P. 11
  9th Cir. R. 36-3
  2019 Cal. Stat. ch. 296
  123 Cong. Rec. 17,147
  Restatement (Second) of Contracts § 90
  88 C.J.S. Trial § 192
  17 Am. Jur. 2d Contracts § 74
  """

// These are citations only where a bare section would be one.
const outside_prose = """
  Pen. Code, § 187, subd. (a)
  Code Civ. Proc., § 425.16
  Ga. Comp. R. & Regs. 391-3-1-.02
  720 Ill. Comp. Stat. Ann. 5/9-1
  720 ILCS 5/9-1
  La. R.S. 14:30
  310 Mass. Code Regs. 7.02
  MCL 750.316
  HRS 707-701
  Penal Code section 187
  Code of Civil Procedure section 425.16
  Evidence Code sections 350 through 352
  N.J.S.A. 2C:11-3
  N.Y. C.P.L.R. 3211(a)(7)
  Ohio Admin. Code 3745-1-04
  R.C. 2903.01
  RCW 9A.32.030
  Rev. Rul. 83-137
  Exec. Order No. 13,769
  Proclamation No. 9645
  Securities Act of 1933 § 5
  Civil Rights Act of 1964, § 703
  1994 N.Y. Laws 1234
  Restatement (Second) § 90
  """

fn statutes() -> List<Text> { "{anywhere}\n{outside_prose}".lines().map(line => copy line) }

fn sentence(text: Str) -> Text { "{text.trim_suffix(".")}." }

// A citation that ends in a letter takes in its sentence's period, which these tests pass over.
fn trimmed_texts(brief: Str) -> List<Text> { texts(brief).map(text => copy text.trim_suffix(".")) }

test "an Id. after a statute means the statute, and adds no page to the case before it" {
  date = each("", " (2020)", " (West 2020 & Supp. 2021)")
  before = each("", "It is so. ", "See ", "But cf., e.g., ")
  for statute in statutes() {
    brief = "{ames}.\u{c}{before}{sentence(statute + date)} It is so. Id."
    expect trimmed_texts(brief) == [ames, (statute + date).trim_suffix("."), "Id"]
    ending = check(brief)
    [_, other, id] = ending.findings.citations else panic("expected three citations")
    expect other.form == :other and id.target == other.target
    expect other.target is :indexed(_)
    expect ending.findings.warnings.is_empty()
    expect ending.index.map(entry => entry.pages) == [[1], [2]]
  }
}

test "an Id. after a statute and another source, in either order, is ambiguous" {
  other =
    each(ames, "Ames v. Orr, 1 U.S. 100", "Bell, 2 U.S. at 201", "28 U.S.C. § 1331", "R. at 4")
  link = each("; ", ", and ", ", with ", "; see also ")
  for statute in statutes() {
    for list in ["{other}{link}{statute}", "{statute}{link}{other}"] {
      expect (list, last_target("{bell}. {sentence(list)} Id."))
        == (list, some(:unresolved(:ambiguous_id)))
    }
  }
}

test "an Id. passes over a statute in a case's parenthetical, and a case in a statute's" {
  for statute in statutes() {
    expect trimmed_texts("{ames} (citing {statute}).") == [ames, statute.trim_suffix(".")]
    expect last_target("{ames} (citing {statute}). Id.") == us(1, 100)
    expect last_target("{statute} (codifying {ames}). Id.") is some(:indexed(_))
  }
}

test "a code with its section is a citation in running prose" {
  for statute in anywhere.lines() {
    expect trimmed_texts("She sued under {statute}, and lost.") == [statute.trim_suffix(".")]
  }
}

test "a statute doesn't take the volume of the next source for one of its sections" {
  first = each("42 U.S.C. § 1983", "R. at 4")
  brief = "{first}{each(", ", " & ")}28 U.S.C. § 1331. Id."
  expect trimmed_texts(brief) == [first, "28 U.S.C. § 1331", "Id"]
  expect last_target(brief) == :unresolved(:ambiguous_id)
}

test "statutes that differ only in their code or their number are two sources" {
  list = each(
    "Fed. R. Crim. P. 11; Fed. R. Crim. P. 12",
    "18 Pa. Cons. Stat. § 101; 42 Pa. Cons. Stat. § 101",
    "Del. Code Ann. tit. 8, § 1 (2020); Vt. Stat. Ann. tit. 8, § 1 (2020)",
  )
  expect last_target("{list}. Id.") == :unresolved(:ambiguous_id)
}

test "prose that resembles a statute doesn't change what an Id. means" {
  prose = each(
    "It is so in the U.S. Section 1983 gives a remedy.",
    "It is in the U.S.C. Chapter 11 says so.",
    "It violates the Code. Article 9 says so.",
    "The 1964 Act section 703 claim fails.",
    "The ch. 11 trustee filed Acme's ch. 11 plan. Under ch. 7, he can't.",
    "It is American art. I think so.",
    "It was built in Rome c. 1500.",
    "Title VII and Article III apply.",
    "Exec. Order No. 9066 was void.",
    "Under the Act, § 703 applies.",
    "Congress passed the Civil Rights Act of 1964, § 703 of which applies.",
    "The Claim Fails Under the Act, § 703.",
    "Civil Rights Act of 1964.",
    "He drove south on U.S. 101.",
    "COUNT 2.",
    "Penal Code section 187 defines murder.",
    "She sued Acme Inc. § 1983 gives a remedy.",
    "She sued Acme Co. § 1983 gives a remedy.",
    "She sued Acme, Ltd. § 1983 gives a remedy.",
    "She loves N.Y.C. art. A jury agreed.",
    "It is a U.S. app. 12 users agreed.",
    "§ 1983, amended by Congress, gives a remedy.",
  )
  expect trimmed_texts("{ames}. {prose} Id.") == [ames, "Id"]
}

expect trimmed_texts("§ 402A cmt. c. 42 U.S.C. § 1983.") == ["§ 402A cmt. c", "42 U.S.C. § 1983"]

test "a statute is noticed even if only a part of its name or its number is read" {
  statute = each(
    "Md. Code Ann., Cts. & Jud. Proc. § 5-101",
    "Chi., Ill., Mun. Code § 8-4-010",
    "Restatement (Third) of Torts: Prods. Liab. § 2",
    "U.S. Const. pmbl",
    "Health and Safety Code § 11350",
    "Food, Drug, and Cosmetic Act § 505",
    "Americans with Disabilities Act § 102",
    "H.R. 1234, 116th Cong. § 2",
    "Act of July 2, 1890, ch. 647, 26 Stat. 209",
    "Civil Rights Act of 1964, Pub. L. No. 88-352, § 703, 78 Stat. 241, 255",
    "Securities Act of 1933 § 5, 15 U.S.C. § 77e",
  )
  expect last_target("{ames}. {each("", "See ")}{statute}. Id.") is some(:indexed(_))
  expect last_target("{ames}; {statute}. Id.") == :unresolved(:ambiguous_id)
}

test "a statute is noticed after a footnote's mark" {
  before = each("It is so.3", "It is “so.”3", "It is so (as here).3")
  expect last_entry("18 U.S.C. § 2703. {ames}. {before} § 2703(d). Id.") == "18 U.S.C. § 2703"
  for statute in ["MCL 750.316", "42 U.S.C. § 1983"] {
    expect last_entry("{ames}. {before} {statute}. Id.") == statute
  }
}

expect trimmed_texts("§ 402A & {ames}.") == ["§ 402A", ames]

test "a statute keeps its title after \"et seq.\"" {
  expect report("18 U.S.C. § 2701 et seq. ⏎ 18 U.S.C. § 2703(d).")
    == ["18 U.S.C. § 2701 [1]", "18 U.S.C. § 2703 [2]"]
}

test "a citation takes nothing from one that begins the next sentence" {
  first = each(
    "18 U.S.C. § 2701 et seq.",
    "18 U.S.C. § 2701, et seq.",
    "18 U.S.C. §§ 2701, 2702a.",
    "18 U.S.C. § 2701. See § 2701 et seq.",
    "18 U.S.C. § 2701. Id. § 2701 et seq.",
    "Mass. Gen. Laws ch. 93A.",
    "40 C.F.R. pt. 60, app. A.",
    "RCW 9A.32.030 et seq.",
    "R. at 4 et seq.",
    "J.A. 4a.",
  )
  for statute in statutes() {
    brief = "{first} ⏎ {sentence(statute)} ⏎ Id."
    expect (brief, report(brief)) == (brief, report(brief.replace(first, "{first} It is so.")))
  }
}
