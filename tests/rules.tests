// In the name of a set of rules, "Proc." is the same as "P.", and "Rule" as "R."

import ../samples { check, report, terry, terry_entry }

test "a rule that's spelled with \"Proc.\" or \"Rule\" has its entry, as first spelled" {
  brief = "{terry}. ⏎ Fed. R. Civ. Proc. 56. ⏎ Id. ⏎ See Fed. R. Civ. Proc. 12(b)(6). ⏎ Fed. R. Civ. P. 56(a). ⏎ Fed. Rule Civ. Proc. 56(c). ⏎ Sup. Ct. Rule 10."
  expect report(brief) == [
    "{terry_entry} [1]",
    "Fed. R. Civ. Proc. 12 [4]",
    "Fed. R. Civ. Proc. 56 [2, 3, 5, 6]",
    "Sup. Ct. Rule 10 [7]",
  ]
  expect check(brief).index[1..].all(entry => entry.group == :rules_and_regulations)
}
