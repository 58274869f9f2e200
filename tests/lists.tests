// A list of sections means what its sections would if each were cited with its code.

import ../citations { Problem }
import ../samples { check, katz, report }

// A section's number is `stem` and then `mark` and some digits.
table Series | code: Str         | stem: Str  | mark: Str {
  federal    | "42 U.S.C."       | "2000e"    | "-"
  florida    | "Fla. Stat."      | "776"      | "."
  virginia   | "Va. Code Ann."   | "18.2"     | "-"
  georgia    | "O.C.G.A."        | "16-5"     | "-"
  washington | "Wash. Rev. Code" | "9A.32"    | "."
  jersey     | "N.J. Stat. Ann." | "2C:11"    | "-"
  treasury   | "Treas. Reg."     | "1.401(k)" | "-"
}

table Separator | text: Str {
  comma         | ", "
  semicolon     | "; "
  new_page      | ", ⏎ "
}

type Member { separator: Separator, is_shortened: Bool, has_subsection: Bool }
type Members = List<Member> where it.size <= 3

table Last  | text: Str {
  comma     | ", "
  semicolon | "; "
  word      | " and "
  both      | "; and "
}

// What comes after the list. None of their numbers is one of its sections.
const others: List<Text> = [
  "",
  " (2018)",
  "; 28 U.S.C. § 1331",
  "; 389 U.S. 347 (1967)",
  "; 5 Wayne R. LaFave, Search and Seizure § 2.1 (6th ed. 2020)",
  "; 85 Fed. Reg. 12,345",
  "; 2 R. at 4",
  "; 2-ER-104",
  "; 7-Eleven, Inc. v. Doe, 5 U.S. 500 (1995)",
  "; 12 inmates sued",
  "; 1,000 Marines sued",
  "; 28, U.S.C. § 1331",
  "; 12(b)(6) motions followed",
]

test "a list cites just its own sections, however they're shortened and parted" (
  series: Series,
  members: Members,
  last: Last,
  is_last_shortened: Bool,
) {
  first = "{series.stem}{series.mark}10"
  var list = "§§ {first}", spelled = "{series.code} § {first}"
  for at in 0..=members.size {
    member = members.get(at)
    separator = member?.separator.text else last.text
    tail = "{series.mark}{11 + at}{if member?.has_subsection == true { "(a)" } else { "" }}"
    is_shortened = member?.is_shortened else is_last_shortened
    list.add("{separator}{if is_shortened { "" } else { series.stem }}{tail}")
    spelled.add(if separator.contains("⏎") { "; ⏎ " } else { "; " })
    spelled.add("{series.code} § {series.stem}{tail}")
  }

  for other in others {
    expected = report("{series.code} § {first}. ⏎ {spelled}{other}. ⏎ Id.")
    expect expected.last() is some(warning) and warning.ends_with("{Problem.ambiguous_id}")
    for lead in [series.code, "Id."] {
      brief = "{series.code} § {first}. ⏎ {lead} {list}{other}. ⏎ Id."
      expect (brief, report(brief)) == (brief, expected)
    }
  }

  expect report("{spelled}. ⏎ See {list}.") == report("{spelled}. ⏎ {spelled}.")
  expect report("{katz} (citing {series.code} {list}). ⏎ Id.")
    == report("{katz} (citing {spelled}). ⏎ Id.")
}

test "a shortened section may follow a range or a code with no sign, and be typed in any way" {
  (list, first, second) = each(
    ("Fla. Stat. §§ 776.012–.013, .031", "Fla. Stat. §§ 776.012–.013", "Fla. Stat. § 776.031"),
    ("Fla. Stat. §§ 776.012, .031–.032", "Fla. Stat. § 776.012", "Fla. Stat. §§ 776.031–.032"),
    ("O.C.G.A. §§ 16-5-1 to -5, -7", "O.C.G.A. §§ 16-5-1 to -5", "O.C.G.A. § 16-5-7"),
    ("42 U.S.C. § 2000e-2, –3", "42 U.S.C. § 2000e-2", "42 U.S.C. § 2000e-3"),
    ("42 U.S.C. §§ 2000e–2, –3", "42 U.S.C. § 2000e–2", "42 U.S.C. § 2000e-3"),
    ("U.C.C. §§ 2-207, -\n208", "U.C.C. § 2-207", "U.C.C. § 2-208"),
    ("RCW 9A.32.030, .050", "RCW 9A.32.030", "RCW 9A.32.050"),
    ("29 C.F.R. 1604.11, .12", "29 C.F.R. 1604.11", "29 C.F.R. 1604.12"),
  )
  expect report("{list}. ⏎ Id.") == ["{first} [1]", "{second} [1]", "2: {Problem.ambiguous_id}"]
}

test "a semicolon after one §, or a number with nothing to repeat, makes no list" {
  expect check("28 U.S.C. {each("§ 1331; 1343", "§§ 1331, -3", "§ 1331, .08 percent")}.").index.size
    == 1
}
