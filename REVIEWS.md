# Reviews

## 2027-01-08, after cases with only a docket number were indexed
I called the release from Rust with about 250 short, hand-written briefs, mostly of docket numbers, their history and their shorthand, and also of Westlaw numbers, rules and the gaps that README.md names. 400,000 scrambled texts gave no panic, and the same results when cut in two. Eight of nine repetitive briefs, of 8,000 repeats each, took 2 s or less. The ninth, with 8,000 Westlaw cases of one year and a short citation of each, took 11 s (0.6 s for 2,000), which no student's brief would reach.

Below, DOE is `Doe v. Roe, No. 20-123 (D. Mass. Jan. 2, 2020)`, TERRY is `Terry v. Ohio, 392 U.S. 1 (1968)` and ⏎ is a page break. The table has U.S., F.3d and WL. Pages are in brackets, and there was no warning unless one is named.

### Bugs, worst first
1. **A slip opinion's short citation is lost if it's spelled a little differently, and the next Id. goes to another case.**
   - Input: `DOE. TERRY. ⏎ Doe, Slip op. at 6. ⏎ Id. at 7.`
   - Right: DOE [1, 2, 3] and TERRY [1]. A short citation adds its page, and an Id. means the source just cited. `Doe, slip op. at 6` and `Doe, No. 20-123, Slip Op. at 6` both work.
   - Got: DOE [1] and TERRY [1, 3]. So it is with `Doe slip op. at 6`, `Doe, slip op at 5`, `Doe, mem. op. at 6`, and `In Doe, the court held so. Slip op. at 5.` With `Doe, Slip Op. at 6`, neither case gets page 2 or 3. A stranded one, as in `TERRY. ⏎ Doe, Slip op. at 6.`, isn't flagged.
2. **A stranded short citation with no comma after its name means another case in the volume.**
   - Input: `TERRY. ⏎ Sibron 392 U.S. at 60. ⏎ Id. at 61.`, or the same with `Sibron v. New York 392 U.S. at 60`.
   - Right: pages 2 and 3 are flagged, and the index has TERRY [1], as happens with the comma. Sibron was never cited, and NOTES.md asks for a case whose name shares a word.
   - Got: TERRY [1, 2, 3]. So it is with `In Sibron v. New York, the Court held so. 392 U.S. at 60.`
3. **A stranded Westlaw short citation means another decision.**
   - Input: `Doe v. Roe, 2020 WL 5555 (D. Mass. Jan. 2, 2020). ⏎ Doe, 2020 WL 7777, at *3. ⏎ Id. at *4.`
   - Right: a warning on page 2, since 2020 WL 7777 is another document, which was never cited in full. Its page is *3, so it hasn't left out its "at".
   - Got: 2020 WL 5555 [1, 2, 3]. With a lower number, `Doe, 2020 WL 1111, at *3`, there's a warning.
4. **A docket number that wraps at a hyphen makes a second entry.**
   - Input: `Doe v. Roe, No. 20-cv-123 (D. Mass. Jan. 2, 2020). ⏎`, and then the same citation with a line break between `20-` and `cv-123`.
   - Right: one entry, [1, 2]. The index lists each authority once, whatever its spaces, and a break after `20-cv-` does no harm.
   - Got: `No. 20-cv-123` [1] and `No. 20cv-123` [2]. A later `Doe, slip op. at 4` is flagged as ambiguous, and a short citation that wraps there is flagged as having no earlier citation.
5. **An explanation with a four-digit number is taken for a court and date.**
   - Input: `DOE. ⏎ Doe v. Roe, No. 20-123, slip op. at 5 (Fourth Amendment claim under § 1983). ⏎ Doe, slip op. at 6.`
   - Right: DOE [1, 2, 3], and no other case. With no court and date, page 2 has a short citation.
   - Got: DOE [1], a second case `Doe v. Roe, No. 20-123 (Fourth Amendment claim under § 1983)` [2], and page 3 flagged as ambiguous. In `DOE. ⏎ Doe, slip op. at 5 (Congress acted in 1996). ⏎ Id. at 6.`, DOE silently loses pages 2 and 3.
6. **A case whose docket number has no "No." goes unnoticed, and its Id. goes to the case before it.**
   - Input: `TERRY. ⏎ Doe v. Roe, 20-cv-123 (D. Mass. Jan. 2, 2020). ⏎ Id. at 6.`
   - Right: TERRY [1]. README.md says that Doe needs a "No." to be indexed, but the Id. doesn't mean Terry. After "See", the same citation is noticed.
   - Got: TERRY [1, 3]. So it is with `Doe v. Roe (D. Mass. Jan. 2, 2020) (No. 20-123)` and `Donoghue v. Stevenson, [1932] A.C. 562 (H.L.)`. In `Doe v. Roe, 20-cv-123 (D. Mass. Jan. 2, 2020); TERRY. ⏎ Id.`, the Id. means Terry and isn't flagged as ambiguous.
7. **An Id. that gives another rule is indexed under the old one.**
   - Input: `Fed. R. Evid. 403. ⏎ Id. R. 404(b).`
   - Right: Rule 403 [1] and Rule 404 [2], as with `Id. r. 404(b)` and `Id., R. 404(b)`.
   - Got: Rule 403 [1, 2], and no Rule 404. So it is with `Id. at 404(b)`, and with `Id. Rule 404`, which is also flagged as having no earlier citation.
8. **A web address after a case takes its Id.**
   - Input: `DOE, available at https://x.gov/a.pdf. ⏎ Id. at 3.`
   - Right: DOE [1, 2]. The address only says where to find the decision, as it does after a work or a statute.
   - Got: DOE [1], and the address [1, 2] among the other authorities. With no "available at", the Id. is flagged as ambiguous.
9. **A report beside a docket number is misread in two orders.**
   - Input: `Doe v. Roe, No. 20-123, slip op. at 4, 2020 WL 55 (D. Mass. Jan. 2, 2020).`
   - Right: one full citation, and the entry `Doe v. Roe, 2020 WL 55 (D. Mass. Jan. 2, 2020)`.
   - Got: a warning that no earlier citation matches "Doe v. Roe", and an entry with no name. A later `Doe, supra` is flagged too.
   - Input: `DOE. ⏎ DOE, 2020 WL 55. ⏎ Doe, slip op. at 3.`
   - Right: one entry, [1, 2, 3], since the report is beside the same number, court and date (NOTES.md).
   - Got: DOE [1], `Doe v. Roe, 2020 WL 55` [2] with no date, and page 3 flagged as ambiguous.
10. **Later history has no name if it follows a short citation.**
    - Input: `Ames v. Orr, 1 F.3d 1 (1st Cir. 1990). ⏎ Ames, 1 F.3d at 3, aff'd, No. 90-12 (U.S. Oct. 1, 1991).`
    - Right: the later decision is listed under the case's name, as NOTES.md says.
    - Got: `No. 90-12 (U.S. Oct. 1, 1991)` [2], with no name. So it is with `aff'd, 2 U.S. 2 (1991)`.

### For the owner to decide
README.md or NOTES.md allows each of these. I saw each, and each could hurt an instructor.
- **Should a docket number be ignored if the case of that name has a report?** In `United States v. Smith, No. 20-123, 2020 WL 55 (D. Mass. Jan. 2, 2020). ⏎ United States v. Smith, No. 18-777, slip op. at 4.`, the stranded second Smith means the first, although their numbers differ.
- **Should a case that's left out of the index still make its name ambiguous?** In `Trump v. Anderson, 601 U.S. 100 (2024). ⏎ Trump v. United States, 603 U.S. ___ (2024). ⏎ Trump, slip op. at 5.`, Anderson gets page 3, and only page 2 is flagged.
- **Should a filing's date make a decision?** `Brief for Petitioner at 3, Doe v. Roe, No. 20-123 (U.S. Jan. 2, 2020)`, the other side's brief and the transcript, each with its own date, list Doe three times beside the real decision. `Doe, slip op. at 3` is then ambiguous.
- **Should `DOE, ECF No. 12.` be two sources?** It's a usual way to cite one order, and the Id. after it is flagged as ambiguous.
- **Should a case beat an author of the same name?** After Smith v. Maryland, 442 U.S. 735, and an article by Jo Smith that begins on page 811, `Smith, supra note 4, at 820` means the case.
- **Should a stranded citation that resembles something else be flagged?** `City of Chicago, 529 U.S. at 600` means City of Erie, and `Brown, supra` means `Brown Letter ¶ 4`. `Terry, 392 U.S. 21 (1968)` and a nameless `2020 WL 7777, at *3` each make a new entry.
- **Should an Id. be flagged where its source is in doubt?** It goes to the wrong source after `Adam Liptak, Justices Rule, N.Y. Times, June 22, 2018.`, `Stops rose to 12 (2019).`, the heading `Respondent Violated § 1983.`, `A. (discussing B).`, and `A, appeal pending, No. 90-12 (U.S. Oct. 1, 1991)`, whose number is listed among the other authorities. It means B alone after `See Terry and B.` and `Compare Terry, which held so, with B.`
- **Should `Jan. 2` and `January 2` be one date?** They make two entries, and so do `Nos. 20-123, 20-124` and `Nos. 20-124, 20-123`.
- **Should citations that are left out get a warning?** `Doe, slip op. at 5 (D. Mass. 2020)`, `Restatement, supra, § 652C` and the `amend. V` of `U.S. Const. amend. IV; amend. V` add no page.
- **Are these names good enough for the index?** `In re Search of a Residence in Oakland` is listed as `Oakland`, and Terry as `Acme Inc. Terry v. Ohio` after the sentence `He sued Acme Inc.`
