// A short citation with a small slip resolves, or is flagged, as it would be without the slip.

import ../citations { Problem }
import ../samples { check, doe, katz, report, terry, terry_entry }

test "a short citation with a slip keeps its page and its Id., and is flagged if it's stranded" {
  (case, short) = each(
    (katz, "Katz, 389 U.S. at page 350."),
    (katz, "Katz, 389 U.S. at. 350."),
    (katz, "Katz, 389 U.S. at 350.."),
    (katz, "Katz, 389 U.S. at 350.The Court said so."),
    (katz, "Katz, Supra at 350."),
    (doe, "Doe, Slip op. at 6."),
    (doe, "Doe, Slip Op. at 6."),
    (doe, "Doe slip op. at 6."),
    (doe, "Doe, slip op at 6."),
  )
  brief = "{terry}. ⏎ {short} ⏎ Id. at 351."
  expect report("{case}. {brief}") == ["{case} [1, 2, 3]", "{terry_entry} [1]"]
  stranded = check(brief)
  expect stranded.findings.warnings.map(warning => warning.span.start.page) == [2, 3]
  expect stranded.index.map(entry => "{entry} {entry.pages}") == ["{terry_entry} [1]"]
}

test "a short citation is flagged if its reporter has no period and isn't in the table" {
  expect report("{terry}. ⏎ Marbury, 1 Cranch at 177. ⏎ Id. at 351.") == [
    "{terry_entry} [1]",
    "2: {Problem.unknown_reporter("Cranch")}",
    "3: {Problem.id_follows_unresolved}",
  ]
}
