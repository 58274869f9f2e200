# Reviews

## 2027-01-08, after cases with only a docket number were indexed
I called the release from Rust with about 250 short, hand-written briefs, mostly of docket numbers, their history and their shorthand, and also of Westlaw numbers, rules and the gaps that README.md names. 400,000 scrambled texts gave no panic, and the same results when cut in two. Eight of nine repetitive briefs, of 8,000 repeats each, took 2 s or less. The ninth, with 8,000 Westlaw cases of one year and a short citation of each, took 11 s (0.6 s for 2,000), which no student's brief would reach.

Below, DOE is `Doe v. Roe, No. 20-123 (D. Mass. Jan. 2, 2020)`, TERRY is `Terry v. Ohio, 392 U.S. 1 (1968)` and ⏎ is a page break. The table has U.S., F.3d and WL. Pages are in brackets, and there was no warning unless one is named.

### Bugs, worst first
1. **A slip opinion's short citation is lost if it's spelled a little differently, and the next Id. goes to another case.**
   - Input: `DOE. TERRY. ⏎ Doe, Slip op. at 6. ⏎ Id. at 7.`
   - Right: DOE [1, 2, 3] and TERRY [1]. A short citation adds its page, and an Id. means the source just cited. `Doe, slip op. at 6` and `Doe, No. 20-123, Slip Op. at 6` both work.
   - Got: DOE [1] and TERRY [1, 3]. So it is with `Doe slip op. at 6`, `Doe, slip op at 5`, `Doe, mem. op. at 6`, and `In Doe, the court held so. Slip op. at 5.` With `Doe, Slip Op. at 6`, neither case gets page 2 or 3. A stranded one, as in `TERRY. ⏎ Doe, Slip op. at 6.`, isn't flagged.
2. **A stranded short citation with no comma after its name means another case in the volume.**
   - Input: `TERRY. ⏎ Sibron 392 U.S. at 60. ⏎ Id. at 61.`, or the same with `Sibron v. New York 392 U.S. at 60`.
   - Right: pages 2 and 3 are flagged, and the index has TERRY [1], as happens with the comma. Sibron was never cited, and NOTES.md asks for a case whose name shares a word.
   - Got: TERRY [1, 2, 3]. So it is with `In Sibron v. New York, the Court held so. 392 U.S. at 60.`
3. **A stranded Westlaw short citation means another decision.**
   - Input: `Doe v. Roe, 2020 WL 5555 (D. Mass. Jan. 2, 2020). ⏎ Doe, 2020 WL 7777, at *3. ⏎ Id. at *4.`
   - Right: a warning on page 2, since 2020 WL 7777 is another document, which was never cited in full. Its page is *3, so it hasn't left out its "at".
   - Got: 2020 WL 5555 [1, 2, 3]. With a lower number, `Doe, 2020 WL 1111, at *3`, there's a warning.
4. **A docket number that wraps at a hyphen makes a second entry.**
   - Input: `Doe v. Roe, No. 20-cv-123 (D. Mass. Jan. 2, 2020). ⏎`, and then the same citation with a line break between `20-` and `cv-123`.
   - Right: one entry, [1, 2]. The index lists each authority once, whatever its spaces, and a break after `20-cv-` does no harm.
   - Got: `No. 20-cv-123` [1] and `No. 20cv-123` [2]. A later `Doe, slip op. at 4` is flagged as ambiguous, and a short citation that wraps there is flagged as having no earlier citation.
5. **An explanation with a four-digit number is taken for a court and date.**
   - Input: `DOE. ⏎ Doe v. Roe, No. 20-123, slip op. at 5 (Fourth Amendment claim under § 1983). ⏎ Doe, slip op. at 6.`
   - Right: DOE [1, 2, 3], and no other case. With no court and date, page 2 has a short citation.
   - Got: DOE [1], a second case `Doe v. Roe, No. 20-123 (Fourth Amendment claim under § 1983)` [2], and page 3 flagged as ambiguous. In `DOE. ⏎ Doe, slip op. at 5 (Congress acted in 1996). ⏎ Id. at 6.`, DOE silently loses pages 2 and 3.
6. **A case whose docket number has no "No." goes unnoticed, and its Id. goes to the case before it.**
   - Input: `TERRY. ⏎ Doe v. Roe, 20-cv-123 (D. Mass. Jan. 2, 2020). ⏎ Id. at 6.`
   - Right: TERRY [1]. README.md says that Doe needs a "No." to be indexed, but the Id. doesn't mean Terry. After "See", the same citation is noticed.
   - Got: TERRY [1, 3]. So it is with `Doe v. Roe (D. Mass. Jan. 2, 2020) (No. 20-123)` and `Donoghue v. Stevenson, [1932] A.C. 562 (H.L.)`. In `Doe v. Roe, 20-cv-123 (D. Mass. Jan. 2, 2020); TERRY. ⏎ Id.`, the Id. means Terry and isn't flagged as ambiguous.
7. **An Id. that gives another rule is indexed under the old one.**
   - Input: `Fed. R. Evid. 403. ⏎ Id. R. 404(b).`
   - Right: Rule 403 [1] and Rule 404 [2], as with `Id. r. 404(b)` and `Id., R. 404(b)`.
   - Got: Rule 403 [1, 2], and no Rule 404. So it is with `Id. at 404(b)`, and with `Id. Rule 404`, which is also flagged as having no earlier citation.
8. **A web address after a case takes its Id.**
   - Input: `DOE, available at https://x.gov/a.pdf. ⏎ Id. at 3.`
   - Right: DOE [1, 2]. The address only says where to find the decision, as it does after a work or a statute.
   - Got: DOE [1], and the address [1, 2] among the other authorities. With no "available at", the Id. is flagged as ambiguous.
9. **A report beside a docket number is misread in two orders.**
   - Input: `Doe v. Roe, No. 20-123, slip op. at 4, 2020 WL 55 (D. Mass. Jan. 2, 2020).`
   - Right: one full citation, and the entry `Doe v. Roe, 2020 WL 55 (D. Mass. Jan. 2, 2020)`.
   - Got: a warning that no earlier citation matches "Doe v. Roe", and an entry with no name. A later `Doe, supra` is flagged too.
   - Input: `DOE. ⏎ DOE, 2020 WL 55. ⏎ Doe, slip op. at 3.`
   - Right: one entry, [1, 2, 3], since the report is beside the same number, court and date (NOTES.md).
   - Got: DOE [1], `Doe v. Roe, 2020 WL 55` [2] with no date, and page 3 flagged as ambiguous.
10. **Later history has no name if it follows a short citation.**
    - Input: `Ames v. Orr, 1 F.3d 1 (1st Cir. 1990). ⏎ Ames, 1 F.3d at 3, aff'd, No. 90-12 (U.S. Oct. 1, 1991).`
    - Right: the later decision is listed under the case's name, as NOTES.md says.
    - Got: `No. 90-12 (U.S. Oct. 1, 1991)` [2], with no name. So it is with `aff'd, 2 U.S. 2 (1991)`.

### For the owner to decide
README.md or NOTES.md allows each of these. I saw each, and each could hurt an instructor.
- **Should a docket number be ignored if the case of that name has a report?** In `United States v. Smith, No. 20-123, 2020 WL 55 (D. Mass. Jan. 2, 2020). ⏎ United States v. Smith, No. 18-777, slip op. at 4.`, the stranded second Smith means the first, although their numbers differ.
- **Should a case that's left out of the index still make its name ambiguous?** In `Trump v. Anderson, 601 U.S. 100 (2024). ⏎ Trump v. United States, 603 U.S. ___ (2024). ⏎ Trump, slip op. at 5.`, Anderson gets page 3, and only page 2 is flagged.
- **Should a filing's date make a decision?** `Brief for Petitioner at 3, Doe v. Roe, No. 20-123 (U.S. Jan. 2, 2020)`, the other side's brief and the transcript, each with its own date, list Doe three times beside the real decision. `Doe, slip op. at 3` is then ambiguous.
- **Should `DOE, ECF No. 12.` be two sources?** It's a usual way to cite one order, and the Id. after it is flagged as ambiguous.
- **Should a case beat an author of the same name?** After Smith v. Maryland, 442 U.S. 735, and an article by Jo Smith that begins on page 811, `Smith, supra note 4, at 820` means the case.
- **Should a stranded citation that resembles something else be flagged?** `City of Chicago, 529 U.S. at 600` means City of Erie, and `Brown, supra` means `Brown Letter ¶ 4`. `Terry, 392 U.S. 21 (1968)` and a nameless `2020 WL 7777, at *3` each make a new entry.
- **Should an Id. be flagged where its source is in doubt?** It goes to the wrong source after `Adam Liptak, Justices Rule, N.Y. Times, June 22, 2018.`, `Stops rose to 12 (2019).`, the heading `Respondent Violated § 1983.`, `A. (discussing B).`, and `A, appeal pending, No. 90-12 (U.S. Oct. 1, 1991)`, whose number is listed among the other authorities. It means B alone after `See Terry and B.` and `Compare Terry, which held so, with B.`
- **Should `Jan. 2` and `January 2` be one date?** They make two entries, and so do `Nos. 20-123, 20-124` and `Nos. 20-124, 20-123`.
- **Should citations that are left out get a warning?** `Doe, slip op. at 5 (D. Mass. 2020)`, `Restatement, supra, § 652C` and the `amend. V` of `U.S. Const. amend. IV; amend. V` add no page.
- **Are these names good enough for the index?** `In re Search of a Residence in Oakland` is listed as `Oakland`, and Terry as `Acme Inc. Terry v. Ohio` after the sentence `He sued Acme Inc.`

## 2027-01-08, a second look, away from docket numbers
I called the release from Rust with about 400 short, hand-written briefs, of reported cases, lists, parentheticals, the record, statutes, rules, constitutions, books and articles. I also put seven kinds of whitespace at each space of five briefs, which changed only the name in the last question below. Ten repetitive briefs, of 8,000 repeats each, took under 3 s apiece. Nothing panicked. I had no real briefs, and I didn't check what README.md calls proved.

KATZ is `Katz v. United States, 389 U.S. 347 (1967)`, and the rest is as above. The table has U.S., S. Ct., F.3d, F.4th and other usual reporters, but not Cranch or Idaho. Again, there was no warning unless one is named.

### Bugs, worst first
1. **A filing whose page has no "at" goes unnoticed, and its Id. goes to the case before it.**
   - Input: `TERRY. ⏎ Brief for Petitioner 12. ⏎ Id. at 13.`
   - Right: TERRY [1], as with "at 12" and with `Reply Br. 12`. This is the Supreme Court's own style, it has one of the record's words, and an Id. means the source just cited.
   - Got: TERRY [1, 3]. So it is with `Tr. of Oral Arg. 12`, `Pet. for Cert. 12`, `App. to Pet. for Cert. 12a`, `Reply Brief 12`, `Def.'s Opp'n 12` and `Pl.'s Mot. Summ. J. 5`.
2. **A short citation with a small slip goes unnoticed, even if it's stranded.**
   - Input: `KATZ. TERRY. ⏎ Katz, 389 U.S. at page 350. ⏎ Id. at 351.`
   - Right: KATZ [1, 2, 3] and TERRY [1], or at least a warning. It has its case's name, its volume and one of its pages (rule 9 of NOTES.md).
   - Got: KATZ [1] and TERRY [1, 3]. So it is with `at. 350`, `at 350..`, `at 350.The Court said so`, `Katz, 389 at 350` and `Katz, Supra at 350`. A stranded one, as in `TERRY. ⏎ Katz, Supra at 350.`, isn't flagged. Nor is `Smith, 5 Idaho at 177` or `Marbury, 1 Cranch at 177`, although `Smith, 5 Wheat. at 177` is.
3. **A missing ")" gives the Id. to the quoted case.**
   - Input: `KATZ (quoting TERRY. ⏎ Id. at 351.`, which ends `(1968).` where it should end `(1968)).`
   - Right: KATZ [1, 2] and TERRY [1], or a warning. An Id. after `A (quoting B)` means A, and README.md doesn't list this slip.
   - Got: KATZ [1] and TERRY [1, 2]. A later stray ")" does the reverse: in `KATZ (holding so. It is so. ⏎ TERRY. There are two tests: a) time. ⏎ Id. at 400.`, the Id. passes over Terry to mean Katz.
4. **A rule that's spelled with "Proc." goes unnoticed, or loses its number.**
   - Input: `TERRY. ⏎ Fed. R. Civ. Proc. 56. ⏎ Id.`
   - Right: TERRY [1] and Rule 56 [2, 3], as with `Fed. R. Civ. P. 56`.
   - Got: TERRY [1, 3], and no rule. So it is with `Fed. R. Crim. Proc. 41(b)`, `Fed. Rule Civ. Proc. 56(a)` and `Sup. Ct. Rule 10`. `See Fed. R. Civ. Proc. 56. ⏎ See Fed. R. Civ. Proc. 12.` gives one entry for both rules, `Fed. R. Civ. Proc` [1, 2].
5. **A list of sections loses its later members, and the Id. after it isn't flagged.**
   - Input: `42 U.S.C. §§ 2000e-2(a), -3(a). ⏎ Id.`
   - Right: § 2000e-2 [1] and § 2000e-3 [1], and an ambiguous Id. This is the Bluebook's form, and a list cites each section (NOTES.md).
   - Got: § 2000e-2 [1, 2] alone. So it is with `Fla. Stat. §§ 776.012, .013`, `Va. Code Ann. §§ 18.2-32, -33` and `28 U.S.C. §§ 1331; 1343`.
6. **Some names break a list, so an Id. after several sources isn't flagged.**
   - Input: `See KATZ; Cmty. for Creative Non-Violence v. Reid, 490 U.S. 730 (1989). ⏎ Id. at 740.`
   - Right: both cases [1], and an ambiguous Id., as SPEC.md requires. README.md only allows for a name's losing words.
   - Got: `Creative Non-Violence v. Reid` [1, 2], and only a warning that no earlier citation matches "Cmty." So it is with `Ams. for Prosperity Found. v. Bonta` and `Defs. of Wildlife v. Lujan`. With `Yahoo! Inc. v. La Ligue`, or the article `Jo Doe, Is Privacy Dead? A Study, 12 Yale L.J. 100 (2020)`, there's no warning, and the words up to the "!" or "?" get an entry of their own.
7. **Different provisions share one entry.**
   - Input: `26 C.F.R. § 1.501(c)(3)-1. ⏎ 26 C.F.R. § 1.501(c)(4)-1.`
   - Right: an entry for each, as `§ 1.401(k)-1` gets. They're two sections, and there's no § 1.501.
   - Got: `26 C.F.R. § 1.501` [1, 2]. Likewise, `Title 18, U.S.C. § 1001. ⏎ Title 29, U.S.C. § 1001.` gives `U.S.C. § 1001` [1, 2], and `18 U.S.C. § 2703. ⏎ Id. Section 2705.` gives § 2703 [1, 2], although a lower-case "section" works.
8. **An amendment is indexed as the whole Constitution.**
   - Input: `U.S. Const. amend. IV. ⏎ U.S. Const. amend IV. ⏎ U.S. Const. amend XIV, § 1.`
   - Right: amend. IV [1, 2] and amend. XIV [3], since periods don't make another entry (NOTES.md).
   - Got: amend. IV [1] and `U.S. Const.` [2, 3]. `U.S. Const. amends. IV–VI` and `U.S. Const. arts. I–III` give only `U.S. Const.` too, and `U.S. Const., 14th Amend.` gives that name among the other authorities.
9. **A phrase of prose becomes a case's name.**
   - Input: `In Terry v. Ohio, the Court relied on the Fourth Amendment, 392 U.S. 1, 9 (1968). ⏎ Terry, 392 U.S. at 21.`
   - Right: TERRY [1, 2], as with "relied on the text". A citation with no name takes the one that its sentence gave (NOTES.md).
   - Got: `Fourth Amendment, 392 U.S. 1 (1968)` [1], and page 2 flagged as having no earlier citation.
10. **One case's denial of certiorari is indexed under another case.**
    - Input: `Smith v. Jones, 5 F.3d 100 (1st Cir.), cert. denied, 510 U.S. 900 (1993). ⏎ Ames v. Orr, 6 F.3d 1 (2d Cir.), cert. denied, 510 U.S. 900 (1993).` One page of orders has many denials.
    - Right: an entry under Ames's name, or the warning that NOTES.md gives for a report with two unrelated names.
    - Got: `Smith v. Jones, 510 U.S. 900 (1993)` [1, 2], although page 2 doesn't cite Smith. Both F.3d entries also lose their courts.
11. **One authority gets two entries.**
    - Input: `TERRY. ⏎ Terry, 392 U.S. at 21, 88 S. Ct. 1868. ⏎ Id. at 22.`, which is how West prints a parallel short citation.
    - Right: Terry alone, [1, 2, 3], as with `88 S. Ct. at 1880`. Parallel reports are one source.
    - Got: TERRY [1, 2], a nameless case `88 S. Ct. 1868` [2], and the Id. flagged as ambiguous.
    - Input: `Exec. Order No. 13,769. ⏎ Exec. Order No. 13769.`
    - Right: one entry, as `85 Fed. Reg. 12,345` and `85 Fed. Reg. 12345` get.
    - Got: two.
12. **An article with a case's name in its title is taken for a case.**
    - Input: `Jo Roe, Rethinking Terry v. Ohio, 12 J. Crim. L. & Criminology 100 (1990).`
    - Right: an entry among the other authorities, as it gets without "v. Ohio", or in `U. Pa. J. Const. L.`
    - Got: no entry, and a warning that the journal isn't in the table of reporters. So it is with `Law & Contemp. Probs.`

### For the owner to decide
README.md or NOTES.md allows each of these, or doesn't rule it out. I saw each, and each could hurt an instructor.
- **Should an author's first or middle name take a stranded case's shorthand?** After `Akhil Reed Amar, The Bill of Rights 12 (1998)`, a stranded `Reed, supra, at 75` and its Id. mean the book. So does `Oliver, supra` after a book by Oliver Wendell Holmes.
- **Should an Id. be flagged if it names another case?** In `KATZ. TERRY. ⏎ Katz, id. at 350.`, page 2 goes to Terry.
- **Should these be noticed?** An Id. after `4 William Blackstone, Commentaries *288.`, `Jo Doe, Privacy, 130 Yale L.J. (forthcoming 2027).`, `Katz, infra, at 350.` or `See supra note 4, at 350.` means the case before it.
- **Should a pointer into the brief be flagged?** `See Part II.A, supra.` is reported as a stranded citation, and so is the Id. after it. `See supra Part II.A.` isn't.
- **Should a nameless report always take the caption in the sentence before?** `Unlike Olmstead v. United States, Katz concerned a phone booth. 389 U.S. 347, 351 (1967).` is indexed as Olmstead, and a stranded `Olmstead, supra` then means it.
- **Should a work get the warnings that a case does?** Two articles with different authors and titles at `12 Yale L.J. 100` make one entry. `Kerr, 111 Mich. L. Rev. at 20` resolves to an article that begins on page 311.
- **Should these near repeats be joined or flagged?** Each pair makes two entries: TERRY and `Terry v. Ohio, 88 S. Ct. 1868 (1968)`; `Tex. Penal Code Ann. § 22.01` and `Tex. Penal Code § 22.01`; `42 U.S.C. § 1983` and `42 U.S. Code § 1983`; and one edition of a book by `Wayne R. LaFave` and by `LaFave`.
- **Does the tool push footnote marks as plain digits?** If so, `42 U.S.C. § 1983.5` makes an entry beside § 1983.
- **Are these names good enough?** `Doe 1 v. Apple Inc.` is listed as `Apple Inc.`, so `Doe, 96 F.4th at 410` is flagged. A blank line after `Bell Atlantic`, as double-spaced text may have, leaves `Corp. v. Twombly`, and `Bell Atlantic, 550 U.S. at 555` is flagged.
