// In the name of a set of rules, "Proc." is the same as "P.", and "Rule" as "R."

import ../citations { Group }
import ../samples { Answers, answers, check, report, terry, terry_entry }

test "a rule that's spelled with \"Proc.\" or \"Rule\" has its entry, as first spelled" {
  brief = "{terry}. ⏎ Fed. R. Civ. Proc. 56. ⏎ Id. ⏎ See Fed. R. Civ. Proc. 12(b)(6). ⏎ Fed. R. Civ. P. 56(a). ⏎ Fed. Rule Civ. Proc. 56(c). ⏎ Sup. Ct. Rule 10."
  expect report(brief) == [
    "{terry_entry} [1]",
    "Fed. R. Civ. Proc. 12 [4]",
    "Fed. R. Civ. Proc. 56 [2, 3, 5, 6]",
    "Sup. Ct. Rule 10 [7]",
  ]
  expect check(brief).index[1..].all(entry => entry.group == :rules_and_regulations)
}

// Each has the Bluebook's spelling. `fits_prose` is false if prose could end in its first words.
table Rules | name: Str                        | fits_prose: Bool {
  civil     | "Fed. R. Civ. P."                | true
  criminal  | "Fed. R. Crim. P."               | true
  appellate | "Fed. R. App. P."                | true
  bankrupt  | "Fed. R. Bankr. P."              | true
  evidence  | "Fed. R. Evid."                  | true
  tight     | "Fed.R.Civ.P."                   | true
  state     | "Tex. R. Civ. P."                | true
  juvenile  | "Tenn. R. Juv. Prac. & P."       | true
  model     | "Model Rules of Pro. Conduct R." | true
  signed    | "Fed. R. Civ. P. R."             | true
  supreme   | "Sup. Ct. R."                    | true
  illinois  | "Ill. Sup. Ct. R."               | true
  circuit   | "9th Cir. R."                    | true
  ohio      | "Ohio Civ. R."                   | true
  local     | "Local R."                       | false
  district  | "D. Mass. Local R."              | false
  minnesota | "Minn. R."                       | false
}

table Setting | text: Str {
  sentence    | "It is so. RULE."
  signal      | "See RULE (2020)."
  listed      | "See 1 U.S. 1; RULE."
  quoted      | "1 U.S. 1 (citing RULE)."
  footnote    | "It is so.\n12 RULE."
  prose       | "Under RULE, she may sue."
}

table Numbers | text: Str {
  one         | "56"
  subsection  | "12(b)(6)"
  list        | "56(a), 57"
}

// An entry is named as it's first spelled, so the names are left out.
fn nameless_answers(brief: Str) -> Answers {
  var found = answers(brief)
  for edit entry in found.index { entry.name = none }
  found
}

test "either spelling gives the same answers, and both give one entry" (
  setting: Setting,
  numbers: Numbers,
) {
  for rules in Rules.all {
    if setting == :prose and not rules.fits_prose { continue }
    with_rule = rules.name.replace("R. ", "Rule ").replace(" R.", " Rule")
    for name in [with_rule, with_rule.replace("P.", "Proc."), rules.name.replace("P.", "Proc.")] {
      (plain, spelled) = ("{rules.name} {numbers.text}", "{name} {numbers.text}")
      brief = "{terry}. ⏎ {setting.text} ⏎ Id. ⏎ See OTHER."
      expected = nameless_answers(brief.replace("RULE", plain).replace("OTHER", plain))
      expect expected.index.any(
        entry => entry.group == :rules_and_regulations and entry.pages.has(2)
      )
      for (first, second) in [(spelled, plain), (plain, spelled), (spelled, spelled)] {
        text = brief.replace("RULE", first).replace("OTHER", second)
        expect (text, nameless_answers(text)) == (text, expected)
      }

      expect report("{name} 56. ⏎ {rules.name} 56.") == ["{name} 56 [1, 2]"]
    }
  }
}

test "a sign may follow the name, and a list may follow \"Rules\"" {
  expect report("Fed. R. Civ. P. 56. ⏎ Fed. Rules Civ. Proc., {each("Rule", "rule")} 56.")
    == ["Fed. R. Civ. P. 56 [1, 2]"]
  expect report("Fed. R. Civ. P. 56. ⏎ Fed. R. Civ. Proc. § 56.") == ["Fed. R. Civ. P. 56 [1, 2]"]
  expect report("Sup. Ct. Rules 10, 14.") == ["Sup. Ct. Rule 10 [1]", "Sup. Ct. Rule 14 [1]"]
}

test "a statute's \"Proc.\" is still its own word" {
  expect check("Cal. Code Civ. Proc. § 5. Cal. Code Civ. P. § 5.").index.map(entry => entry.group)
    == [Group.statutes, :statutes]
}

test "a rule in prose or in a heading doesn't take an Id. from its case" {
  prose = each(
    "She appealed to the Sup. Ct. Rule 10 governs.",
    "She lives in Boston, Mass. Rule 4 governs service.",
    "Local Rule 56 asks for a statement.",
    "Federal Rule 56 applies.",
    "It violates the Federal Rules of Evidence. Rule 403 says so.",
    "B. Rule 403.",
    "The Golden Rule 2.",
    "Plaintiff Violated Local Rule 7.",
  )
  expect report("{terry}. ⏎ {prose} ⏎ Id.") == ["{terry_entry} [1, 3]"]
}
