// How statutes, regulations, rules, constitutions and Restatements are indexed.

import ../citations { Group }
import ../samples { ames, check, last_entry, report }

fn groups(brief: Str) -> List<Group> { check(brief).index.map(authority => authority.group) }

test "an entry is its code and its number, without subsections, date, act or period" {
  (written, entry, group) = each(
    ("42 U.S.C. § 2000e-2(a)(1)", "42 U.S.C. § 2000e-2", Group.statutes),
    ("42 U.S.C. § 2000e", "42 U.S.C. § 2000e", :statutes),
    ("42 U.S.C. § 2000e et seq", "42 U.S.C. § 2000e", :statutes),
    ("Stored Communications Act, 18 U.S.C. § 2703(d)", "18 U.S.C. § 2703", :statutes),
    ("Section 2 of the Sherman Act, 15 U.S.C. § 2", "15 U.S.C. § 2", :statutes),
    ("Brown Act, Cal. Gov't Code § 54950", "Cal. Gov't Code § 54950", :statutes),
    (
      "Md. Code Ann., Cts. & Jud. Proc. § 5-101",
      "Md. Code Ann., Cts. & Jud. Proc. § 5-101",
      :statutes,
    ),
    ("Chi., Ill., Mun. Code § 8-4-010", "Chi., Ill., Mun. Code § 8-4-010", :statutes),
    ("Cal. Health and Safety Code § 11350", "Cal. Health and Safety Code § 11350", :statutes),
    ("N.Y. Gen. Oblig. Law § 5-701", "N.Y. Gen. Oblig. Law § 5-701", :statutes),
    ("La. Stat. Ann. § 14:30(A)", "La. Stat. Ann. § 14:30", :statutes),
    ("Neb. Rev. Stat. § 25-21,185", "Neb. Rev. Stat. § 25-21,185", :statutes),
    ("Securities Act of 1933 § 5", "Securities Act of 1933 § 5", :statutes),
    ("29 C.F.R. § 1604.11(a)", "29 C.F.R. § 1604.11", :rules_and_regulations),
    ("Treas. Reg. § 1.401(k)-1(a)", "Treas. Reg. § 1.401(k)-1", :rules_and_regulations),
    (
      "Restatement (Second) of Torts § 652B cmt. b",
      "Restatement (Second) of Torts § 652B",
      :other_authorities,
    ),
  )
  brief = "{each("", "See ", "It violates the Act. ⏎ ")}{written}{each("", " (West 2020)")}."
  expect report(brief) == ["{entry} [{brief.count("⏎") + 1}]"]
  expect groups(brief.replace("⏎", "")) == [group]
}

test "a code's name takes no word from the prose before it" {
  entry = each("18 U.S.C. § 2703", "Cal. Penal Code § 187", "U.C.C. § 2-207", "ERISA § 502")
  before = each("Invoking", "The", "She lost in Title VII.", "It is so in the U.S.", "It is “so.”3")
  expect report("{before} ⏎ {entry}{each("", " (2018)")} applies.") == ["{entry} [2]"]
}

test "spaces, periods and an annotated edition don't make another entry" {
  spelling = each(
    "18 U.S.C.A. § 2703",
    "18 U.S.C.S. §2703(a)",
    "18 U. S. C. § 2703",
    "18 USC § 2703",
    "18 U.S.C. sec. 2703",
  )
  expect report("18 U.S.C. § 2703. ⏎ {spelling}.") == ["18 U.S.C. § 2703 [1, 2]"]
  expect report("{spelling}. ⏎ 18 U.S.C. § 2703.") == ["{spelling.trim_suffix("(a)")} [1, 2]"]
}

test "a plain Id. means the entry just cited, and two citations of it are one source" {
  expect report("18 U.S.C. § 2703(a); 18 U.S.C.A. § 2703(c). ⏎ Id.") == ["18 U.S.C. § 2703 [1, 2]"]
  expect last_entry("{ames}. 18 U.S.C. § 2703(a). Id.") == "18 U.S.C. § 2703"
}

test "entries go by group, by name and by number, with numbers before letters" {
  sorted: List<Text> = [
    "9 U.S.C. § 2",
    "15 U.S.C. § 2",
    "15 U.S.C.A. § 15",
    "15 USC § 15a",
    "15 U.S.C. § 77",
    "42 U.S.C. § 2000e",
    "42 U.S.C. § 2000e-2",
    "42 U.S.C. § 2000e-10",
    "Cal. Penal Code § 187",
    "Mo. Rev. Stat. § 1",
    "Mont. Code Ann. § 1",
    "29 C.F.R. § 1604.2",
    "29 C.F.R. § 1604.11",
    "Restatement (Second) of Torts § 90",
  ]
  expect report("{sorted.reversed().join(". ")}. {ames}.")
    == ["{ames} [1]"] + sorted.map(entry => "{entry} [1]")
}
