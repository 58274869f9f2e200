ARGUMENT

Students do not "shed their constitutional rights to freedom of speech or
expression at the schoolhouse gate." Tinker v. Des Moines Indep. Cmty. Sch.
Dist., 393 U.S. 503, 506 (1969). A school must show more than a wish to avoid
discomfort. Id. at 509 (citing Burnside v. Byars, 363 F.2d 744, 749 (5th Cir.
1966)). An undifferentiated fear is not enough. Id. at 508.

Ms. Okafor posted her essay from home on a Sunday. (R. at 4.) No class was
interrupted. Id. at 7. She sued under 42 U.S.C. § 1983.
The exceptions are narrow. See Bethel Sch. Dist. No. 403 v. Fraser, 478 U.S.
675, 685 (1986); Morse v. Frederick, 551 U.S. 393, 403, 127 S. Ct. 2618 (2007).
Each concerns speech under the school's supervision. Id. at 401. Nor does the
essay bear the school's name. Hazelwood, 484 U.S. at 271. Off campus, the
school's interest is weaker still. Mahanoy Area Sch. Dist. v. B.L., 141 S.
Ct. 2038, 2046 (2021). Discomfort is no ground for punishment. Id. at 509.

The Board relies on Doninger v. Niehoff, 527 F3rd. 41 (2d Cir. 2008), but the
post there urged a disruption. This one did not. Tinker, 393 U.S. at 514; see
also Morse, supra, at 422 (Alito, J., concurring).
Hazelwood Sch. Dist. v. Kuhlmeier, 484 U.S. 260 (1988), is not to the contrary.
The judgment should be reversed.
