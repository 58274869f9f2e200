// How statutes, regulations, rules, constitutions and Restatements are indexed.

import ../citations { Group, Problem }
import ../samples { ames, check, last_entry, report }

fn groups(brief: Str) -> List<Group> { check(brief).index.map(authority => authority.group) }

test "an entry is its code and its number, without subsections, date, act or period" {
  (written, entry, group) = each(
    ("42 U.S.C. § 2000e-2(a)(1)", "42 U.S.C. § 2000e-2", Group.statutes),
    ("42 U.S.C. § 2000e", "42 U.S.C. § 2000e", :statutes),
    ("42 U.S.C. § 2000e et seq", "42 U.S.C. § 2000e", :statutes),
    ("Stored Communications Act, 18 U.S.C. § 2703(d)", "18 U.S.C. § 2703", :statutes),
    ("Section 2 of the Sherman Act, 15 U.S.C. § 2", "15 U.S.C. § 2", :statutes),
    ("Brown Act, Cal. Gov't Code § 54950", "Cal. Gov't Code § 54950", :statutes),
    (
      "Md. Code Ann., Cts. & Jud. Proc. § 5-101",
      "Md. Code Ann., Cts. & Jud. Proc. § 5-101",
      :statutes,
    ),
    ("Chi., Ill., Mun. Code § 8-4-010", "Chi., Ill., Mun. Code § 8-4-010", :statutes),
    ("Cal. Health and Safety Code § 11350", "Cal. Health and Safety Code § 11350", :statutes),
    ("N.Y. Gen. Oblig. Law § 5-701", "N.Y. Gen. Oblig. Law § 5-701", :statutes),
    ("La. Stat. Ann. § 14:30(A)", "La. Stat. Ann. § 14:30", :statutes),
    ("Neb. Rev. Stat. § 25-21,185", "Neb. Rev. Stat. § 25-21,185", :statutes),
    ("Securities Act of 1933 § 5", "Securities Act of 1933 § 5", :statutes),
    ("29 C.F.R. § 1604.11(a)", "29 C.F.R. § 1604.11", :rules_and_regulations),
    ("Treas. Reg. § 1.401(k)-1(a)", "Treas. Reg. § 1.401(k)-1", :rules_and_regulations),
    (
      "Restatement (Second) of Torts § 652B cmt. b",
      "Restatement (Second) of Torts § 652B",
      :other_authorities,
    ),
  )
  brief = "{each("", "See ", "It violates the Act. ⏎ ")}{written}{each("", " (West 2020)")}."
  expect report(brief) == ["{entry} [{brief.count("⏎") + 1}]"]
  expect groups(brief.replace("⏎", "")) == [group]
}

test "a code's name takes no word from the prose before it" {
  entry = each("18 U.S.C. § 2703", "Cal. Penal Code § 187", "U.C.C. § 2-207", "ERISA § 502")
  before = each(
    "Invoking",
    "The",
    "A violation of",
    "Title VII and",
    "Section 2 of the",
    "Congress's",
    "She lost in Title VII.",
    "It is so in the U.S.",
    "It is “so.”3",
  )
  expect report("{before} ⏎ {entry}{each("", " (2018)")} applies.") == ["{entry} [2]"]
}

test "spaces, periods and an annotated edition don't make another entry" {
  spelling = each(
    "18 U.S.C.A. § 2703",
    "18 U.S.C.S. §2703(a)",
    "18 U. S. C. § 2703",
    "18 USC § 2703",
    "18 U.S.C. sec. 2703",
  )
  expect report("18 U.S.C. § 2703. ⏎ {spelling}.") == ["18 U.S.C. § 2703 [1, 2]"]
  expect report("{spelling}. ⏎ 18 U.S.C. § 2703.") == ["{spelling.trim_suffix("(a)")} [1, 2]"]
}

test "a plain Id. means the entry just cited, and two citations of it are one source" {
  expect report("18 U.S.C. § 2703(a); 18 U.S.C.A. § 2703(c). ⏎ Id.") == ["18 U.S.C. § 2703 [1, 2]"]
  expect last_entry("{ames}. 18 U.S.C. § 2703(a). Id.") == "18 U.S.C. § 2703"
}

test "entries go by group, by name and by number, with numbers before letters" {
  sorted: List<Text> = [
    "9 U.S.C. § 2",
    "15 U.S.C. § 2",
    "15 U.S.C.A. § 15",
    "15 USC § 15a",
    "15 U.S.C. § 77",
    "42 U.S.C. § 2000e",
    "42 U.S.C. § 2000e-2",
    "42 U.S.C. § 2000e-10",
    "Cal. Penal Code § 187",
    "Mo. Rev. Stat. § 1",
    "Mont. Code Ann. § 1",
    "29 C.F.R. § 1604.2",
    "29 C.F.R. § 1604.11",
    "Restatement (Second) of Torts § 90",
  ]
  expect report("{sorted.reversed().join(". ")}. {ames}.")
    == ["{ames} [1]"] + sorted.map(entry => "{entry} [1]")
}

test "a code's group goes by the words of its name" {
  brief = "N.Y.C. Admin. Code § 8-107. Model Penal Code § 2.02. U.C.C. § 2-207."
  expect report(brief)
    == ["Model Penal Code § 2.02 [1]", "U.C.C. § 2-207 [1]", "N.Y.C. Admin. Code § 8-107 [1]"]
  expect groups(brief) == [:statutes, :statutes, :rules_and_regulations]
}

test "a title or a chapter is a part of the code's name, and a rule or a code may have no sign" {
  (written, entry, group) = each(
    ("Del. Code Ann. tit. 8, § 102(b)(7)", "Del. Code Ann. tit. 8, § 102", Group.statutes),
    ("Mass. Gen. Laws ch. 93A, § 2", "Mass. Gen. Laws ch. 93A, § 2", :statutes),
    ("Mass. Gen. Laws ch. 93A", "Mass. Gen. Laws ch. 93A", :statutes),
    ("5 U.S.C. app. § 3", "5 U.S.C. app. § 3", :statutes),
    ("Pub. L. No. 88-352, § 703, 78 Stat. 241", "Pub. L. No. 88-352, § 703", :statutes),
    ("Pub. L. No. 111-148, 124 Stat. 119", "Pub. L. No. 111-148", :statutes),
    ("La. Civ. Code Ann. art. 2315", "La. Civ. Code Ann. art. 2315", :statutes),
    ("720 ILCS 5/9-1(a)", "720 ILCS 5/9-1", :statutes),
    ("Cal. Evid. Code § 352", "Cal. Evid. Code § 352", :statutes),
    ("40 C.F.R. pt. 60", "40 C.F.R. pt. 60", :rules_and_regulations),
    ("Exec. Order No. 13,769", "Exec. Order No. 13,769", :rules_and_regulations),
    ("Fed. R. Civ. P. 12(b)(6)", "Fed. R. Civ. P. 12", :rules_and_regulations),
    ("Fed. R. App. P. 4(a)", "Fed. R. App. P. 4", :rules_and_regulations),
    ("Sup. Ct. R. 10", "Sup. Ct. R. 10", :rules_and_regulations),
    ("9th Cir. R. 36-3", "9th Cir. R. 36-3", :rules_and_regulations),
    (
      "Model Rules of Pro. Conduct r. 1.6",
      "Model Rules of Pro. Conduct r. 1.6",
      :rules_and_regulations,
    ),
  )
  brief = "{each("", "See ")}{written}{each("", " (2020)")}."
  expect report(brief) == ["{entry} [1]"] and groups(brief) == [group]
}

test "a missing sign doesn't make another entry" {
  (first, second) = each(
    ("18 U.S.C. § 2703", "18 USC 2703"),
    ("29 C.F.R. § 1604.11", "29 CFR 1604.11(a)"),
    ("Cal. Penal Code § 187", "Cal. Penal Code 187"),
    ("42 Pa.C.S. § 5524", "42 Pa. C.S. 5524"),
    ("Fed. R. Evid. 403", "Fed.R.Evid. 403"),
    ("Fed. R. Civ. P. 12", "Fed. R. Civ. P. § 12(b)"),
    ("Pub. L. No. 111-148", "Pub. L. 111-148"),
  )
  expect report("{first}. ⏎ {second}.") == ["{first} [1, 2]"]
}

test "one number in two titles, chapters or codes makes two entries" {
  (first, second) = each(
    ("9 U.S.C. § 2", "15 U.S.C. § 2"),
    ("Del. Code Ann. tit. 8, § 1", "Del. Code Ann. tit. 10, § 1"),
    ("Fed. R. Civ. P. 11", "Fed. R. Crim. P. 11"),
    ("29 C.F.R. § 1.11", "29 C.F.R. § 11.1"),
  )
  expect report("{second}. ⏎ {first}.") == ["{first} [2]", "{second} [1]"]
}

test "the record stays out, though it may look like a code" {
  record = each(
    "R. 4",
    "Brown R. 4",
    "Admin. R. 4",
    "A.R. 12",
    "C.A. App. 4",
    "Cal. Br. 12",
    "Compl. § 5",
    "Consent Order § 4",
    "ECF No. 12",
  )
  expect report("It is so. {record}.").is_empty()
}

test "a constitution has an entry for each article and then each amendment, in order of numerals" {
  sorted: List<Text> = [
    "Cal. Const. art. I",
    "U.S. Const. pmbl.",
    "U.S. Const. art. I",
    "U.S. Const. art. III",
    "U.S. Const. amend. I",
    "U.S. Const. amend. IV",
    "U.S. Const. amend. V",
    "U.S. Const. amend. IX",
    "U.S. Const. amend. XIV",
  ]
  brief = "{sorted.reversed().join(each(". ", "; ", ", § 8, cl. 3. ")).replace("..", ".")}."
  expect report(brief) == sorted.map(entry => "{entry} [1]")
  expect groups(brief).all(group => group == :constitutions)
}

test "an amendment is one entry, however it's spelled" {
  spelling = each(
    "U.S. CONST. amend. XIV",
    "U.S. Const., Amdt. 14, § 1",
    "U. S. Const. Amend. XIV, §1",
    "U.S.Const. amend. XIV",
  )
  expect report("U.S. Const. amend. XIV, § 5. ⏎ {spelling}.") == ["U.S. Const. amend. XIV [1, 2]"]
}

test "a numeral and its period take nothing from the next citation" {
  first = each("U.S. Const. amend. IV", "U.S. Const. amend. V", "U.S. Const. art. I")
  expect report("{first}. ⏎ 42 U.S.C. § 1983.") == ["{first} [1]", "42 U.S.C. § 1983 [2]"]
  expect report("{first}. ⏎ {ames}. Id.") == ["{ames} [2]", "{first} [1]"]
}

expect report("U.S. Const. ⏎ Id.") == ["U.S. Const. [1, 2]"]

test "a list cites each section, as if semicolons parted them" {
  (code, list, first, second) = each(
    ("18 U.S.C.", "§§ 2703(d), ⏎ 2705", "§ 2703", "§ 2705"),
    ("18 U.S.C.", "§§ 2703(a)–(b), (d), and ⏎ 2705(a)", "§ 2703", "§ 2705"),
    ("18 U.S.C.", "§§ 2703 & ⏎ 2705", "§ 2703", "§ 2705"),
    ("18 U.S.C.", "§ 2703, ⏎ § 2705", "§ 2703", "§ 2705"),
    ("18 U.S.C.", "§§ 1-7, ⏎ 12-27", "§§ 1-7", "§§ 12-27"),
    ("42 U.S.C.", "§§ 2000e-2, ⏎ 2000e-3", "§ 2000e-2", "§ 2000e-3"),
    ("U.C.C.", "§§ 2-207, ⏎ 2-208", "§ 2-207", "§ 2-208"),
    ("Evidence Code", "sections 350 and ⏎ 352", "section 350", "section 352"),
    ("Fed. R. Evid.", "401 and ⏎ 403", "401", "403"),
    ("U.S. Const.", "amends. IV, ⏎ V", "amend. IV", "amend. V"),
    ("U.S. Const.", "art. I, § 8, ⏎ amend. IV", "art. I", "amend. IV"),
  )
  cited = "{code} {list}{each("", " (2018)")}"
  entries: List<Text> = ["{code} {first} [1]", "{code} {second} [2]"]
  expect report("{cited}. Id.") == entries + ["2: {Problem.ambiguous_id}"]
  expect report("{ames} (citing {cited}). Id.") == ["{ames} [1, 2]"] + entries
  expect report("{cited}. {ames}. Id.") == ["{ames} [2]"] + entries
}

test "a list of statutes in a case's history doesn't take its Id." {
  expect report("{ames}, superseded by statute, 42 U.S.C. §§ 1981, 1982. ⏎ Id.")
    == ["{ames} [1, 2]", "42 U.S.C. § 1981 [1]", "42 U.S.C. § 1982 [1]"]
}

test "subsections and a number in prose don't make a list" {
  rest = each(
    "§ 1983, 12 inmates sued",
    "§ 1983 and 12 other laws, she sued",
    "§§ 1983(a), (b), she sued",
    "§ 1983's text, she won",
  )
  expect report("Under 42 U.S.C. {rest}. ⏎ Id.") == ["42 U.S.C. § 1983 [1, 2]"]
}

test "a range is one entry of its own, at its first number" {
  range = each("§§ 2701–2712", "§§ 2701-2712", "§§ 2701–12", "§§ 2701 to 2712", "§§2701—2712")
  expect report(
    "18 U.S.C. § 2702. 18 U.S.C. {range}. ⏎ Id. 18 U.S.C. § 2701. ⏎ 18 U.S.C. §§ 2701(a)–2712."
  ) == ["18 U.S.C. § 2701 [2]", "18 U.S.C. {range} [1, 2, 3]", "18 U.S.C. § 2702 [1]"]
}

test "a range needn't be of whole numbers" {
  range = each(
    "42 U.S.C. §§ 2000e to 2000e-17",
    "29 C.F.R. §§ 1604.1–1604.11",
    "15 U.S.C. §§ 78a-78pp",
    "O.C.G.A. §§ 16-5-1 to -5",
  )
  expect report("{range}. ⏎ Id.") == ["{range} [1, 2]"]
}

test "an act's own section before its place in the U.S.C. makes no second entry" {
  act = each(
    "Sherman Act § 2",
    "Sherman Act §§ 1, 2",
    "ERISA § 502(a)",
    "Securities Act of 1933 § 5",
  )
  expect report("{act}, 15 U.S.C. § 2 (2018). ⏎ Id.") == ["15 U.S.C. § 2 [1, 2]"]
}

expect report("Sherman Act § 2; 15 U.S.C. § 18.") == ["15 U.S.C. § 18 [1]", "Sherman Act § 2 [1]"]

test "rules and codes are noticed with any of their spaces and periods left out" {
  (first, second) = each(
    ("Fed. R. Evid. 403", "Fed R Evid 403"),
    ("Fed. R. Evid. 403", "Fed. R. Evid 403"),
    ("Fed. R. Civ. P. 12", "Fed.R.Civ.P. 12"),
    ("Fed. R. Civ. P. 12", "Fed. R.Civ.P 12"),
    ("18 U.S.C. § 2703", "18 U.S.C 2703"),
    ("18 U.S.C. § 2703", "18 USCA 2703"),
  )
  expect report("{first}. ⏎ {each("", "See ", "It is under ")}{second}.") == ["{first} [1, 2]"]
}

test "a long name is kept whole, and takes nothing from the sentence before" {
  entry = each(
    "Restatement (Third) of Torts: Liability for Physical and Emotional Harm § 7",
    "Restatement of the Law, Second, Torts § 402A",
    "N.D. Cal. Civ. L.R. 7-3",
  )
  expect report("See {entry}{each("", " (2010)")}. ⏎ Id.") == ["{entry} [1, 2]"]
}

expect report("It was in Washington, D.C. ⏎ Fed. R. Evid. 404.") == ["Fed. R. Evid. 404 [2]"]

test "a code's spaces and commas don't change its place" {
  expect report("Fed. R. Evid. 1. Fed.R.Crim.P. 2. Exec. Order No. 13,769. Exec. Order No. 9066.")
    == [
      "Exec. Order No. 9066 [1]",
      "Exec. Order No. 13,769 [1]",
      "Fed.R.Crim.P. 2 [1]",
      "Fed. R. Evid. 1 [1]",
    ]
}

test "a footnote's number isn't a title" {
  entry =
    each("Cal. Penal Code § 187", "U.S. Const. amend. IV", "Fed. R. Evid. 403", "18 U.S.C. § 2703")
  expect report("{entry}. ⏎ 12 {entry}{each("", " (2020)")}.") == ["{entry} [1, 2]"]
}

test "a list keeps a section that's shortened, or that follows a semicolon" {
  (list, entries) = each(
    ("42 U.S.C. §§ 2000e-2(a), -3(a)", "42 U.S.C. § 2000e-2|42 U.S.C. § 2000e-3"),
    ("Fla. Stat. §§ 776.012, .013", "Fla. Stat. § 776.012|Fla. Stat. § 776.013"),
    ("Va. Code Ann. §§ 18.2-32, -33", "Va. Code Ann. § 18.2-32|Va. Code Ann. § 18.2-33"),
    (
      "28 U.S.C. §§ 1331; 1343; 42 U.S.C. § 1983",
      "28 U.S.C. § 1331|28 U.S.C. § 1343|42 U.S.C. § 1983",
    ),
  )
  expect report("{list}. ⏎ Id.")
    == entries.split('|').map(entry => "{entry} [1]") + ["2: {Problem.ambiguous_id}"]
}
