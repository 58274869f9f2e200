import ../text/tokens { tokenize }

fn full(text: Str) -> Text {
  passage = Passage(tokenize(text))
  full_name(passage, 0, passage.tokens.size)?.name.text else "nothing"
}

fn short(text: Str) -> Text {
  passage = Passage(tokenize(text))
  short_name(passage, 0, passage.tokens.size)?.name.text else "nothing"
}

test "a name is told from the words before it" {
  name = each(
    "Brown v. Board of Education",
    "Gen. Motors Corp. v. Bd. of Educ.",
    "Regents of the Univ. of Cal. v. Bakke",
    "Heart of Atlanta Motel, Inc. v. United States",
    "Parents Involved v. Seattle Sch. Dist. No. 1",
    "United States ex rel. Touhy v. Ragen",
    "Globe Newspaper Co. v. Superior Court",
    "Superior Court v. Doe",
    "eBay Inc. v. MercExchange, L.L.C.",
    "Peña-Rodriguez v. Colorado",
    "Burlington N. & Santa Fe Ry. Co. v. White",
    "Doe v. Health and Human Services",
    "See v. City of Seattle",
    "In re Gault",
    "Ex parte Young",
    "Slaughter-House Cases",
  )
  before = each(
    "",
    "See ",
    "See, e.g., ",
    "But see ",
    "In ",
    "Applying ",
    "It rests on ",
    "the rule of ",
    "That is for Congress. ",
    "That is for Congress. See ",
    "Id. ",
    "ARGUMENT\n",
    "Standard of Review\n\n",
    "The Fourth Amendment and ",
    "(quoting ",
    "12 ",
    "However, ",
    "Pursuant to ",
    "The students in ",
    "Justice Scalia in ",
    "It applied the Fourth Amendment in ",
    "This Court's ",
  )
  expect full(before + name) == name
}

test "a name that begins its clause may hold words that usually introduce one" {
  name = "Parents Involved in Community Schools v. Seattle"
  expect full(each("", "See ", "In ", "; ") + name) == name
}

expect full("See Xyz. Corp. v. Doe") == "Xyz. Corp. v. Doe"
expect full(each("See ", " ") + "303 Creative LLC v. Elenis") == "303 Creative LLC v. Elenis"
expect short("as in Brown v. Board. Smith") == "Smith"
expect short("See Brown v. Board") == "Brown v. Board"
expect short("In Acme, Inc.") == "Acme, Inc."
expect short(each("However", "as noted by the Court", "it held", "See", "")) == "nothing"
expect full("Regents of\n\nthe University v. Bakke") == "Regents of the University v. Bakke"

test "a party's words ignore case and periods" {
  passage = Passage(tokenize("ACME, Inc. v. N.L.R.B."))
  expect full_name(passage, 0, 5)?.name.parties == [["acme", "inc"], ["nlrb"]]
}
