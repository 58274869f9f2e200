// An Id. means the source just cited, and is flagged if there's none or there are several.

import ../citations { Problem }
import ../samples { ames, bell, check, last_entry, last_target, pages, report, us }

test "an Id. means the source just cited" {
  id = each(
    "Id.",
    "*Id.* at 205.",
    "See id.",
    "See, e.g., id. at 205–06.",
    "Ibid.",
    "Id at 205.",
    "Id.at 205.",
    "ID. at 205.",
    "Id., 20 S. Ct. at 25.",
    "(Id., at p. 205.)",
  )
  before = each(
    "{ames}. {bell}.",
    "{bell}. Id. It is so. Id. at 201.",
    "{bell} (quoting {ames}).",
    "{bell}, aff'd, 3 U.S. 300 (1992).",
    "{bell}; see also id. at 203.",
    "Bell v. Orr, 2 U.S. 200, 20 S. Ct. 20 (1991).",
    "{ames}; 3 U.S. 300. {bell}.",
  )
  expect last_target("{before} It is so. {id}") == us(2, 200)
}

test "an Id. after several sources is ambiguous" {
  before = each(
    "{ames}; {bell}.",
    "Compare {ames}, with {bell}.",
    "{ames}. Id.; see also {bell}.",
    "{ames}; {bell}; {ames}.",
    "{ames}; {bell} (quoting 3 U.S. 300).",
    "{ames}; Doe v. Roe, 1 F.9th 1.",
    "{ames}; {bell};",
    "{ames} (citing {bell};",
  )
  expect last_target("{before} Id.)") == :unresolved(:ambiguous_id)
}

expect last_target("It is so. Id. at 5.") == :unresolved(:id_follows_nothing)
expect last_target("{ames}; {bell}. Id. Id.") == :unresolved(:id_follows_unresolved)
expect last_target("{ames}. Doe v. Roe, 1 F.9th 1. Id.") == :unresolved(:id_follows_unresolved)
expect last_target("{ames}. 1 F.9th at 5. Id.") == :unresolved(:id_follows_unresolved)
expect last_target("He showed his ID. She had no photo id. The id is Freud's.") is none
expect last_target("{ames}.\n12 Id. at 101.") == us(1, 100)

test "an Id. isn't taken for a reporter, or for a section that was left blank" {
  expect last_target("{ames}. 12 Id. (Doe, J., 1990).") == us(1, 100)
  expect pages(check("{ames}. Id. § ___\u{c}Id.")) == [[1, 2]]
}

test "an Id. adds its page to the index only if it's resolved" {
  expect report("{ames}.\u{c}Id.\u{c}Id.; {bell}.\u{c}Id.")
    == ["{ames} [1, 2, 3]", "{bell} [3]", "4: {Problem.ambiguous_id}"]
}

test "an Id. after another kind of source isn't tied to the case before it" {
  source = each(
    "42 U.S.C. § 1983",
    "28 U.S.C. §§ 1331–1343(a)(3) (2018)",
    "Cal. Penal Code § 187",
    "U.S. Const. amend. XIV, § 1",
    "Fed. R. Civ. P. 12(b)(6)",
    "Pub. L. No. 111-148, 124 Stat. 119 (2010)",
    "H.R. Rep. No. 94-1476, at 5 (1976)",
    "R. at 12–13",
    "2 R. at 12",
    "J.A. 45",
    "Compl. ¶ 7",
    "Pet'r's Br. at 3",
    "Restatement (Second) of Torts § 402A (Am. L. Inst. 1965)",
    "Jane Doe, Rethinking Roe v. Wade, 103 Harv. L. Rev. 1, 5 (1989)",
    "Black's Law Dictionary 12 (11th ed. 2019)",
    "https://example.org/a?b",
  )
  brief = "{ames}. It is so. See {source}. Id. at 5."
  [_, other, id] = check(brief).findings.citations else panic("expected three citations")
  expect brief[other.span.start.offset..other.span.end_offset].trim_suffix(".") == source
  expect other.form == :other and id.target == other.target
  is_record = source.starts_with("R.")
    or source is "2 R. at 12" | "J.A. 45" | "Compl. ¶ 7" | "Pet'r's Br. at 3"
  expect if is_record { other.target is :other_source(_) } else { other.target is :indexed(_) }
  expect last_target("{ames}; {source}. Id.") == :unresolved(:ambiguous_id)
  expect last_target("{source}; {ames}. Id.") == :unresolved(:ambiguous_id)
  expect last_target("{ames} (citing {source}). Id.") == us(1, 100)
}

expect last_entry("1 U.S.C. § 1; 1 U.S.C. § 1. Id.") == "1 U.S.C. § 1"
expect last_target("1 U.S.C. § 1; 1 U.S.C. § 2. Id.") == :unresolved(:ambiguous_id)

test "an Id. in a parenthetical is ambiguous after a list there, whichever source comes last" {
  list = each("{bell}; Ames, 1 U.S. at 101", "Ames, 1 U.S. at 101; {bell}")
  expect last_target("{ames} (citing {list}) (quoting id.).") == :unresolved(:ambiguous_id)
  expect last_target("{ames} (citing {list}). {bell} (quoting id.).") == us(2, 200)
}
