// The interface as a whole. Each subject has a file in tests/.

import ./samples { check, report }

test "the index lists each case once, in order of name, with the pages where its citations begin" {
  expect report(
    "See 9 F.3d 9. Roe v. Wade, 410 U.S. 113 (1973). eBay v. Doe, 1 U.S. 1.\u{c}\u{c}Roe v.\u{c}Wade, 410 U. S. 113."
  ) == ["eBay v. Doe, 1 U.S. 1 [1]", "Roe v. Wade, 410 U.S. 113 (1973) [1, 3]", "9 F.3d 9 [1]"]
}

test "a citation is returned soon after its sentence ends" {
  var resolver = Resolver(samples.reporters())
  expect resolver.push("See Roe v. Wade, 410 U.S. 11").citations.is_empty()
  expect resolver.push("3. It held").citations.size == 1
  expect resolver.finish().findings.citations.is_empty()
}

expect check("") == Ending { findings: Findings {}, index: [] }
