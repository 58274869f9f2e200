fn read(text: Str) -> Text {
  table = Table([
    Reporter { abbreviation: "U.S." },
    Reporter { abbreviation: "S. Ct.", variants: ["Sup. Ct."] },
    Reporter { abbreviation: "F." },
    Reporter { abbreviation: "F. Supp. 2d" },
    Reporter { abbreviation: "F. App'x" },
    Reporter { abbreviation: "L.R.R.M. (BNA)" },
  ])
  found = table.read_reference(Passage(tokenize(text)), 0) else return "nothing"
  "{found.volume else panic("these have volumes")} {found.reporter}{if found.is_listed { "" } else { "?" }} {found.page}"
}

expect read(each("74 S. Ct. 686", "74 S.Ct. 686.", "74 S Ct 686", "74 Sup.\nCt. 686"))
  == "74 S. Ct. first(686)"

expect read("12 F.Supp.2d 34") == "12 F. Supp. 2d first(34)"
expect read("12 F. App’x 34") == "12 F. App'x first(34)"
expect read("12 L.R.R.M. (BNA) 34") == "12 L.R.R.M. (BNA) first(34)"
expect read("5 U.S. (1 Cranch) 137") == "5 U.S. first(137)"
expect read(each("347 U.S. at 495", "347 U. S., at 495")) == "347 U.S. within(page(495))"
expect read("590 U.S. ___ (2020)") == "590 U.S. blank"
expect read("590 U.S. at ___.") == "590 U.S. within(unchecked)"
expect read("12 F.9th 34") == "12 F.9th? first(34)"

expect read(each("50 U.S. states in 1990", "42 U.S.C. § 1983", "3 May 2020", "7 8", "U.S. 1"))
  == "nothing"

test "a table is refused if an abbreviation could never match" {
  spelling = each("", ".", "U.S., 2d", "Cal. 4")
  expect Table([Reporter { abbreviation: spelling }]) fails :unreadable(_)
}

test "a table is refused if a spelling stands for two reporters" {
  washington = Reporter { abbreviation: "Wash.", variants: ["Wn."] }
  expect Table([washington, Reporter { abbreviation: "Wn" }]) fails :conflicting("Wn.")
  _ = Table([washington, washington, Reporter { abbreviation: "Wash", variants: ["Wn"] }])
}
