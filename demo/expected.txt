page 2, line 3: Id. is ambiguous, since the citation before it has several sources
page 2, line 4: no earlier full citation matches "Hazelwood, 484 U.S."
page 3, line 1: this refers to 141 S. Ct. 2038, which doesn't have the page or section cited
page 3, line 3: "F3rd." isn't in the table of reporters

Index of authorities

Cases
Bethel Sch. Dist. No. 403 v. Fraser, 478 U.S. 675 (1986) ... 2
Burnside v. Byars, 363 F.2d 744 (5th Cir. 1966) ... 1
Hazelwood Sch. Dist. v. Kuhlmeier, 484 U.S. 260 (1988) ... 4
Mahanoy Area Sch. Dist. v. B.L., 141 S. Ct. 2038 (2021) ... 2, 3
Morse v. Frederick, 551 U.S. 393, 127 S. Ct. 2618 (2007) ... 2, 3
Tinker v. Des Moines Indep. Cmty. Sch. Dist., 393 U.S. 503 (1969) ... 1, 3

Statutes
42 U.S.C. § 1983 ... 1
