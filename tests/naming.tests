// A case is indexed under its whole name, and answers to its short one, wherever a line ends.

import ../citations { Problem }
import ../samples { ames, check, katz, report, us }

// `fits_prose` is false if only a citation sentence shows where the name begins.
table Case | name: Str                                  | short: Str                  | fits_prose: Bool {
  plain    | "Terry v. Ohio"                            | "Terry"                     | true
  initials | "AT&T Mobility LLC v. Concepcion"          | "AT&T"                      | true
  acronym  | "NAACP Legal Def. Fund v. Horner"          | "NAACP"                     | true
  bank     | "Meritor Sav. Bank, FSB v. Vinson"         | "Meritor"                   | true
  country  | "Chevron, U.S.A., Inc. v. NRDC"            | "Chevron"                   | true
  numbered | "Forever 21, Inc. v. Doe"                  | "Forever 21, Inc."          | true
  district | "Safford Unified Sch. Dist. #1 v. Redding" | "Safford"                   | true
  in_re    | "In Re Gault"                              | "Gault"                     | true
  ex_parte | "Ex Parte Young"                           | "Young"                     | true
  firm     | "Merrill Lynch, Pierce, Fenner & Smith, Inc. v. Dabit" | "Merrill Lynch" | false
  city     | "City of Ontario, Cal. v. Quon"            | "Ontario"                   | false
  county   | "Maricopa County, Arizona v. Doe"          | "Maricopa County"           | false
}

table Setting | before: Str                                | after: Str       | is_prose: Bool {
  sentence    | "It is so. "                               | "."              | false
  capital     | "It violates the Act. "                    | " (holding so)." | false
  signal      | "See, e.g., "                              | "."              | false
  list        | "See Ames v. Orr, 1 U.S. 100 (1990); "     | "."              | false
  quoted      | "Ames v. Orr, 1 U.S. 100 (1990) (quoting " | ")."             | false
  heading     | "It is so.\n1. KATZ v. OHIO BARS A § 2703(d) ORDER\n" | "."   | false
  in_prose    | "It is so. In "                            | ", it held so."  | true
}

test "a case keeps its whole name, wherever a line or a page ends in it" {
  case = each(Case.all)
  setting = each(Setting.all)
  if setting.is_prose and not case.fits_prose { return }
  words = case.name.words().list()
  for at in 1..=words.size {
    for gap in ["\n", "\n\u{c}"] {
      // A name's first word that's alone on its line, in capitals, is a heading.
      if at == 1 and setting == :heading and case is :initials | :acronym { continue }
      broken = if at == words.size {
        copy case.name
      } else {
        "{words[..at].join(" ")}{gap}{words[at..].join(" ")}"
      }

      brief =
        "{setting.before}{broken}, 5 U.S. 500 (1995){setting.after} {case.short}, 5 U.S. at 505."
      ending = check(brief)
      expect (brief, ending.findings.warnings) == (brief, [])
      entries = ending.index.filter(authority => authority.reports[0].volume == 5)
      expect (brief, entries.map(authority => (authority.name else "", authority.pages[0])))
        == (brief, [(copy case.name, 1)])
    }
  }
}

test "words before a comma that introduce a case aren't part of its name" {
  (before, after) = each(
    ("Unfortunately, ", ", held so."),
    ("Last Term, ", " held so."),
    ("It is so under Title VII, ", "."),
    ("U.S. Const. amend. IV, ", "."),
    ("Brief for Petitioner, ", "."),
  )
  expect check("{before}{ames}{after}").index
      .filter(entry => entry.group == :cases)
      .map(case => "{case}")
    == [ames]
}

test "a case answers to the short name that its citation declares" {
  note = each(
    "(Big Oil)",
    "(“Big Oil”)",
    "(\"Big Oil\")",
    "[hereinafter Big Oil]",
    "(hereinafter “Big Oil”)",
  )
  full = each("Ames v. Orr {note}, 1 U.S. 100 (1990)", "{ames} {note}", "{ames} (en banc) {note}")
  if note == "(Big Oil)" and full.starts_with(ames) { return }  // That's an explanation.
  short = each("Big Oil, 1 U.S. at 105", "Big Oil, supra")
  ending = check("{full}.\u{c}{short}.")
  expect ending.findings.citations.map(citation => citation.target) == [us(1, 100), us(1, 100)]
  expect ending.index.map(case => "{case} {case.pages}") == ["{ames} [1, 2]"]
}

test "a judge, or a name in an explanation, isn't a short name" {
  note = each("(Doe)", "(Doe, J.)", "(Doe, J., dissenting)", "(following Doe)")
  expect check("{ames} {note}. Doe, supra.").findings.warnings.size == 1
}

test "a name with an abbreviation, a \"!\" or a \"?\" is one source of its list" {
  (source, is_first) = each(
    ("Cmty. for Creative Non-Violence v. Reid, 490 U.S. 730 (1989)", true),
    ("Ams. for Prosperity Found. v. Bonta, 594 U.S. 595 (2021)", true),
    ("Defs. of Wildlife v. Lujan, 911 F.2d 117 (8th Cir. 1990)", true),
    ("Yahoo! Inc. v. La Ligue, 433 F.3d 1199 (9th Cir. 2006)", false),
    ("Jo Doe, Is Privacy Dead? A Study, 12 Yale L.J. 100 (2020)", false),
  )
  (first, second) = if is_first { (source, katz) } else { (katz, source) }
  expect report("See {katz}; {source}. ⏎ Id.")
    == ["{first} [1]", "{second} [1]", "2: {Problem.ambiguous_id}"]
}
