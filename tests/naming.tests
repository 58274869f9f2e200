// A case is indexed under its whole name, and answers to its short one, wherever a line ends.

import ../citations { Problem }
import ../samples { ames, bell, check, katz, problems, report, us }

// `fits_prose` is false if only a citation sentence shows where the name begins.
table Case | name: Str                                  | short: Str                  | fits_prose: Bool {
  plain    | "Terry v. Ohio"                            | "Terry"                     | true
  initials | "AT&T Mobility LLC v. Concepcion"          | "AT&T"                      | true
  acronym  | "NAACP Legal Def. Fund v. Horner"          | "NAACP"                     | true
  bank     | "Meritor Sav. Bank, FSB v. Vinson"         | "Meritor"                   | true
  country  | "Chevron, U.S.A., Inc. v. NRDC"            | "Chevron"                   | true
  numbered | "Forever 21, Inc. v. Doe"                  | "Forever 21, Inc."          | true
  district | "Safford Unified Sch. Dist. #1 v. Redding" | "Safford"                   | true
  in_re    | "In Re Gault"                              | "Gault"                     | true
  ex_parte | "Ex Parte Young"                           | "Young"                     | true
  firm     | "Merrill Lynch, Pierce, Fenner & Smith, Inc. v. Dabit" | "Merrill Lynch" | false
  city     | "City of Ontario, Cal. v. Quon"            | "Ontario"                   | false
  county   | "Maricopa County, Arizona v. Doe"          | "Maricopa County"           | false
}

table Setting | before: Str                                | after: Str       | is_prose: Bool {
  sentence    | "It is so. "                               | "."              | false
  capital     | "It violates the Act. "                    | " (holding so)." | false
  signal      | "See, e.g., "                              | "."              | false
  list        | "See Ames v. Orr, 1 U.S. 100 (1990); "     | "."              | false
  quoted      | "Ames v. Orr, 1 U.S. 100 (1990) (quoting " | ")."             | false
  heading     | "It is so.\n1. KATZ v. OHIO BARS A § 2703(d) ORDER\n" | "."   | false
  in_prose    | "It is so. In "                            | ", it held so."  | true
}

test "a case keeps its whole name, wherever a line or a page ends in it" {
  case = each(Case.all)
  setting = each(Setting.all)
  if setting.is_prose and not case.fits_prose { return }
  words = case.name.words().list()
  for at in 1..=words.size {
    for gap in ["\n", "\n\u{c}"] {
      // A name's first word that's alone on its line, in capitals, is a heading.
      if at == 1 and setting == :heading and case is :initials | :acronym { continue }
      broken = if at == words.size {
        copy case.name
      } else {
        "{words[..at].join(" ")}{gap}{words[at..].join(" ")}"
      }

      brief =
        "{setting.before}{broken}, 5 U.S. 500 (1995){setting.after} {case.short}, 5 U.S. at 505."
      ending = check(brief)
      expect (brief, ending.findings.warnings) == (brief, [])
      entries = ending.index.filter(authority => authority.reports[0].volume == 5)
      expect (brief, entries.map(authority => (authority.name else "", authority.pages[0])))
        == (brief, [(copy case.name, 1)])
    }
  }
}

test "words before a comma that introduce a case aren't part of its name" {
  (before, after) = each(
    ("Unfortunately, ", ", held so."),
    ("Last Term, ", " held so."),
    ("It is so under Title VII, ", "."),
    ("U.S. Const. amend. IV, ", "."),
    ("Brief for Petitioner, ", "."),
  )
  expect check("{before}{ames}{after}").index
      .filter(entry => entry.group == :cases)
      .map(case => "{case}")
    == [ames]
}

test "a case answers to the short name that its citation declares" {
  note = each(
    "(Big Oil)",
    "(“Big Oil”)",
    "(\"Big Oil\")",
    "[hereinafter Big Oil]",
    "(hereinafter “Big Oil”)",
  )
  full = each("Ames v. Orr {note}, 1 U.S. 100 (1990)", "{ames} {note}", "{ames} (en banc) {note}")
  if note == "(Big Oil)" and full.starts_with(ames) { return }  // That's an explanation.
  short = each("Big Oil, 1 U.S. at 105", "Big Oil, supra")
  ending = check("{full}.\u{c}{short}.")
  expect ending.findings.citations.map(citation => citation.target) == [us(1, 100), us(1, 100)]
  expect ending.index.map(case => "{case} {case.pages}") == ["{ames} [1, 2]"]
}

test "a judge, or a name in an explanation, isn't a short name" {
  note = each("(Doe)", "(Doe, J.)", "(Doe, J., dissenting)", "(following Doe)")
  expect check("{ames} {note}. Doe, supra.").findings.warnings.size == 1
}

test "a name with an abbreviation, a \"!\" or a \"?\" is one source of its list" {
  (source, is_first) = each(
    ("Cmty. for Creative Non-Violence v. Reid, 490 U.S. 730 (1989)", true),
    ("Ams. for Prosperity Found. v. Bonta, 594 U.S. 595 (2021)", true),
    ("Defs. of Wildlife v. Lujan, 911 F.2d 117 (8th Cir. 1990)", true),
    ("Yahoo! Inc. v. La Ligue, 433 F.3d 1199 (9th Cir. 2006)", false),
    ("Jo Doe, Is Privacy Dead? A Study, 12 Yale L.J. 100 (2020)", false),
  )
  (first, second) = if is_first { (source, katz) } else { (katz, source) }
  expect report("See {katz}; {source}. ⏎ Id.")
    == ["{first} [1]", "{second} [1]", "2: {Problem.ambiguous_id}"]
}

// Each has a mark that could end a sentence. `needs_signal` is true if, at the start of a sentence,
// nothing shows that it doesn't.
table Marked | text: Str                                        | short: Str                        | needs_signal: Bool {
  before_for | "Zyxo. for Peace v. Orr, 5 U.S. 500 (1995)"      | "Zyxo. for Peace, supra"          | false
  before_of  | "Free Zyxo. of Ohio v. Orr, 5 U.S. 500 (1995)"   | "Free Zyxo. of Ohio at 505"       | false
  before_and | "Zyxo. & Sons v. Orr, 5 U.S. 500 (1995)"         | "Zyxo. & Sons, 5 U.S. at 505"     | false
  inner      | "Indep. Cmty. Bankers v. Orr, 5 U.S. 500 (1995)" | "Indep. Cmty. Bankers, supra"     | false
  plural     | "Nat'l Fams. Coal. v. Orr, 5 U.S. 500 (1995)"    | "Nat'l Fams., supra"              | false
  in_re      | "In re Yahoo! Mail Litig., 5 U.S. 500 (1995)"    | "In re Yahoo!, supra"             | false
  company    | "Yahoo! Inc. v. Orr, 5 U.S. 500 (1995)"          | "Yahoo!, 5 U.S. at 505"           | false
  comma      | "Guess?, Inc. v. Orr, 5 U.S. 500 (1995)"         | "Guess?, supra"                   | false
  last       | "Yahoo! v. Orr, 5 U.S. 500 (1995)"               | "Yahoo! at 505"                   | false
  defendant  | "Poe v. Yahoo! Inc., 5 U.S. 500 (1995)"          | "Yahoo! Inc., supra"              | false
  docket     | "Yahoo! Inc. v. Orr, No. 20-5 (D. Mass. 2020)"   | "Yahoo!, slip op. at 5"           | false
  band       | "Wham! Music Ltd. v. Orr, 5 U.S. 500 (1995)"     | "Wham! Music, supra"              | true
  band_sued  | "Poe v. Wham! Music, 5 U.S. 500 (1995)"          | "Poe, supra"                      | false
  article    | "Jo Poe, Is Privacy Dead? A Study, 12 Yale L.J. 100 (2020)" | "Poe, supra"           | false
  twice      | "Jo Poe, Stop! Who Goes There? On Frisks, 12 Yale L.J. 100 (2020)" | "Poe, supra"    | false
  of_case    | "Jo Poe, Is It Dead? Rethinking Roe v. Wade, 12 Yale L.J. 100 (2020)" | "Poe, supra" | false
  quoting    | "Poe, Is It Dead? “Katz” Today, 12 Yale L.J. 100 (2020)" | "Poe, supra"              | false
  no_comma   | "Jo Poe, Is Privacy Dead? 12 Yale L.J. 100 (2020)" | "Poe, supra"                    | false
  book       | "Jo Poe, Is Privacy Dead? A Study (2d ed. 2020)" | "Poe, Is Privacy Dead?, supra"    | false
}

table Link  | text: Str {
  semicolon | "; "
  signal    | "; see also "
  example   | "; but see, e.g., "
  word      | ", and "
}

test "a mark in a name never parts it, or its list" (marked: Marked, link: Link) {
  source = marked.text
  ambiguous = "2: {Problem.ambiguous_id}"
  for list in ["See {katz}{link.text}{source}", "See {source}{link.text}{katz}"] {
    expect (list, Set.of(report("{list}. ⏎ Id.")))
      == (list, Set.of([copy "{katz} [1]", "{source} [1]", ambiguous]))
  }

  expect Set.of(report("{katz} (quoting {source}). ⏎ Id."))
    == Set.of([copy "{katz} [1, 2]", "{source} [1]"])
  for before in ["See ", "It is so. ", "It violates the Act. "] {
    if marked.needs_signal and before != "See " { continue }
    brief = "{before}{source}. ⏎ Id. ⏎ See {marked.short}."
    expect (brief, report(brief)) == (brief, ["{source} [1, 2, 3]"])
  }
}

test "a question or an exclamation still ends its sentence" {
  before = each(
    "Why?",
    "No!",
    "Really, Your Honor?",
    "Did the officer see Katz?",
    "Does it conflict with Katz?",
    "Does it survive Katz v. United States?",
    "Is {bell} in Conflict with Katz?",
    "She cried, “Stop, Police!”",
    "Officer Smith, Was the Stop Lawful?",
    "See Jo Poe, Is Privacy Dead?",
  )
  ending = check("{katz}; it is so. {before} ⏎ {ames}. ⏎ Id.")
  expect ending.findings.warnings.is_empty()
  expect "{ending.index[0]} {ending.index[0].pages}" == "{ames} [2, 3]"
}

expect report("She sued {each("Pacific Gas", "the Press")}. {ames}.") == ["{ames} [1]"]

expect report("See {katz}; Jo Poe, Is It Dead? The Court said no. ⏎ Id.")
  == ["{katz} [1]", "Jo Poe, Is It Dead? [1]", "2: {Problem.ambiguous_id}"]

test "a name begins at its \"In re\"" {
  case = "In re Warrant to Search a Target Computer at Premises Unknown, 958 F. Supp. 2d 753 (S.D. Tex. 2013)"
  expect report("{case}.") == ["{case} [1]"]
}

table Phrase | text: Str {
  article    | " to Search a Computer"
  other      | " for an Order"
  place      | " at Premises Unknown"
  street     | " at 12 Main Street"
  agent      | " by the United States"
  source     | " from Acme, Inc."
  company    | " with Google"
  choice     | " or Seizure"
  role       | " as Trustee"
  long       | " under Seal"
  city       | " in Oakland, California"
  dated      | " Dated March 25, 2011"
}

type Phrases = List<Phrase> where it.size <= 4

test "such a name keeps every small word of a title" (phrases: Phrases, setting: Setting) {
  if setting.is_prose and phrases.has(:long) { return }
  for opening in ["In re", "In Re", "Ex parte"] {
    for place in ["5 U.S. 500 (1995)", "No. 20-5 (D. Mass. 2020)"] {
      case = "{opening} Warrant{phrases.map(phrase => phrase.text).join("")}, {place}"
      brief = "{setting.before}{case}{setting.after} ⏎ {opening} Warrant, supra."
      expect (brief, report(brief).filter(line => not line.starts_with("Ames")))
        == (brief, ["{case} [1, 2]"])
    }
  }
}

test "its short citation begins at \"In re\" too" {
  name = "In re Warrant to Search a ⏎ Computer"
  expect report("{name}, 5 U.S. 500. ⏎ {name}, {each("5 U.S. at 505", "supra")}.")
    == ["In re Warrant to Search a Computer, 5 U.S. 500 [1, 3]"]
}

expect report("{ames}. ⏎ See In re Gault and Ames, supra.") == ["{ames} [1, 2]"]

test "it takes no words from an earlier name in prose" {
  before = each(
    "Compare In re Gault with",
    "It follows In re Gault, as in",
    "It decided In re Gault before",
    "In re Gault is older than",
    "See In re Gault. As with",
  )
  expect report("{before} Winship, 5 U.S. 500 (1995).").has("Winship, 5 U.S. 500 (1995) [1]")
}

test "a date in a name isn't a report" {
  case = "In re Warrant Dated March 25, 2011 Served May 2, 2011, 5 U.S. 500 (1995)"
  expect report("{case}.") == ["{case} [1]"]
}

test "a nameless report takes the name that a heading and its sentence both give" {
  expect report(
    "A. Katz v. United States Controls This Case\n\nIn Katz v. United States, the Court held so. 389 U.S. 347, 351 (1967)."
  ) == ["{katz} [1]"]
}

table Heading | text: Str {
  absent      | ""
  alone       | "NAME\n\n"
  lettered    | "A. NAME Controls This Case\n\n"
  numbered    | "II. The Search Violated NAME\n\n"
  period      | "B. NAME Applies to This Search.\n\n"
  tight       | "A. NAME Controls This Case\n"
  last_line   | "NAME Controls This Case ⏎ "
  wrapped     | "C. Under NAME, the Search\nWas Unlawful\n\n"
  lower       | "A. NAME controls this case\n\n"
}

table Prose | text: Str {
  once      | "In NAME, the Court held so. REPORT."
  twice     | "NAME held so, and NAME is still law. REPORT."
  apart     | "NAME is still law. In NAME, the Court held so, REPORT."
}

test "one name is one however often it's given, and two are still two" (
  heading: Heading,
  prose: Prose,
) {
  name = "Katz v. United States"
  text = prose.text.replace("NAME", name).replace("REPORT", "389 U.S. 347 (1967)")
  for spelled in [name, "KATZ v. UNITED STATES"] {
    page = heading.text.count("⏎") + 1
    expect report("{heading.text.replace("NAME", spelled)}{text}") == ["{katz} [{page}]"]
  }

  for other in [
    "Olmstead v. United States",
    "United States v. Katz",
    "Katz v. United States Steel",
  ] {
    expect report(text.replace("held so", "cited {other} too")) == ["389 U.S. 347 (1967) [1]"]
  }
}

expect report("A. Terry v. Ohio Controls\n\nIn Katz v. United States, it held so. 389 U.S. 347.")
  == ["389 U.S. 347 [1]"]

test "a case may be named in one sentence and cited in the next" {
  expect report(
    "In Brown v. Board of Education, the Court held so. 347 U.S. 483 (1954).\u{c}Brown, supra."
  ) == ["Brown v. Board of Education, 347 U.S. 483 (1954) [1, 2]"]
  expect report("Roe v. Wade held that it is so, 410 U.S. 113.")
    == ["Roe v. Wade, 410 U.S. 113 [1]"]
  expect problems("In Doe v. Roe, it held so. 12 F.9th 34 (1990).")
    == ["\"F.9th\" isn't in the table of reporters"]
}

test "a case gets no name from prose that leaves it in doubt" {
  prose = each("Doe v. Roe overruled Poe v. Moe by name.", "Doe v. Roe held so. It was new.")
  expect report("{prose} 3 U.S. 3.") == ["3 U.S. 3 [1]"]
}

test "a correct short citation isn't flagged because its case's name was cut short" {
  (full, short) = each(
    ("Meritor Sav. Bank, FSB v. Vinson, 477 U.S. 57 (1986)", "Meritor, 477 U.S. at 60"),
    ("AT&T\nMobility LLC v. Concepcion, 563 U.S. 333 (2011)", "AT&T, 563 U.S. at 340"),
    ("Nat'l Fed'n v. Sebelius, 567 U.S. 519 (2012) [hereinafter NFIB]", "NFIB, 567 U.S. at 530"),
  )
  expect problems("It is so. {full}. {short}.").is_empty()
}

expect problems("Doe and Sons v. Roe, 3 U.S. 300. See Doe and Sons, 3 U.S. at 301. Id.").is_empty()
