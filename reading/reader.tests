import ../samples { texts }

fn mentions(text: Str) -> List<Mention> {
  var reader = Reader(Table(samples.reporters()))
  reader.push(text) + reader.finish()
}

// Returns what the only citation says about its case.
fn described(text: Str) -> Text {
  [mention] = mentions(text) else return "not one citation"
  match mention.cited {
    :full(full) => "{full.names.map(name => name.text).join("/")} | {full.keys.map(key => "{key}").join(", ")} | {full.court_and_year else ""}"
    :defective_full(problem) => "{problem}"
    else => "not a full citation"
  }
}

test "a full citation runs from its name to its date" {
  citation = each(
    "Brown v. Board of Education, 347 U.S. 483, 495–96 & n.11 (1954)",
    "Marbury v. Madison, 5 U.S. (1 Cranch) 137, 177 (1803)",
    "Doe v. Acme, Inc., No. 1:20-cv-12, 2020 WL 12345, at *3 (D. Mass. Jan. 2, 2020)",
    "People v. Wheeler (1978) 22 Cal.3d 258, 276",
    "In re Gault,\n387 U.S.\u{c}1",
    "347 U.S. 483",
  )
  expect texts("It is so. See {citation}. And so on.") == [citation]
  expect texts("In {citation}, the Court agreed (in 1990).") == [citation]
}

expect described("Brown v. Board, 347 U.S. 483, 495, 74 Sup. Ct. 686, 98 Xyz. 873 (1954).")
  == "Brown v. Board | 347 U.S. 483, 74 S. Ct. 686 | 1954"

expect described("Bostock v. Clayton County, 590 U.S. ___, ___, 140 S. Ct. 1731 (2020).")
  == "Bostock v. Clayton County | 140 S. Ct. 1731 | 2020"

expect described("Brown v. Board (Brown II), 349 U.S. 294 (holding so in 1955).")
  == "Brown v. Board/Brown II | 349 U.S. 294 | "

expect described("People v. Wheeler (1978) 22 Cal.3d 258.")
  == "People v. Wheeler | 22 Cal. 3d 258 | 1978"

expect described("Doe v. Roe, 12 F.9th 34 (1990).") == "\"F.9th\" isn't in the table of reporters"

expect described("Doe v. Roe, 600 U.S. ___ (2023).")
  == "this citation doesn't give the case's first page"

expect texts("See 1 U.S. 1, 2 U.S. 2.") == ["1 U.S. 1", "2 U.S. 2"]
expect texts("On 5 Jan. 2020, 50 U.S. states (of the 50 U.S., that is) met.").is_empty()

// A, B and C stand for full citations.
fn roles(text: Str) -> Text {
  brief = text
    .replace("A", "Ames v. Orr, 1 U.S. 1 (1990)")
    .replace("B", "Bell v. Orr, 2 U.S. 2, 5")
    .replace("C", "Cole v. Orr, 3 U.S. 3 (1990)")
  mentions(brief).map(mention => mention.role.name).join(" ")
}

test "citations in a list are cited together" {
  text = each(
    "A; B; see also C.",
    "See A (holding so) (en banc); but see B [hereinafter X]; C.",
    "See A, with B, and C.",
    "In A, B, and the later case of C, it held so.",
    "A (“It is so. It is not.”) (citation omitted); B (never closed; C.",
    "It is so. (See A; B; C.)",
  )
  expect roles(text) == "opens joins joins"
}

test "citations that prose or a sentence's end separates stand alone" {
  expect roles(each("A. See B. (See C.)", "In A, it ignored B, which led to C.", "A. So; B. (C)"))
    == "opens opens opens"
}

expect roles("A (quoting B (citing C)); C.") == "opens aside aside joins"

expect roles("A, rev'd on other grounds sub nom. B (quoting C), cert. denied, 4 U.S. 4; C.")
  == "opens aside aside aside joins"

expect roles("A, overruled a case like B.") == "opens opens"
