# Notes

## Rules that must always hold
1. Shorthand only ever resolves to a case, a book or an article that was cited in full earlier. A case may have been cited by a report or by a docket number.
2. An Id. means the source just cited, or the section that it gives of that source's code. After a citation of several sources, it's flagged as ambiguous.
3. Shorthand that can't be resolved always gets a warning, at the place where it stands.
4. The index lists each authority of every group once, with exactly the pages on which its resolved citations begin.
5. The results are the same however the text is cut into pieces.
6. An Id. never passes over a citation of a source that isn't a case to mean an earlier case, unless that citation is in another's parenthetical. README.md says which sources are noticed.
7. An Id. after a case and another source, cited together in either order, is flagged as ambiguous, whether the case has a report or only a docket number.
8. Ordinary prose between a case and its Id. doesn't change what the Id. means.
9. A short citation with its case's name, volume and one of its pages means that case, with no warning.
10. A section given without its code only ever takes the code of an earlier citation. If none could give it, or several codes could, it's flagged and adds no page.
11. An Id. never passes over a short citation with a small slip, a filing whose page has no "at", or a rule that's spelled with "Proc." or "Rule". README.md gives the limits of each.

## Other rules
- An Id. after `A (quoting B)` or `A, aff'd, B` means A. B is still indexed.
- Where a brief, a complaint, a petition or a transcript is cited with a page, or a complaint with a paragraph, and followed by only a comma and a case's full citation, the case describes the filing, as it would in a parenthetical. The case is still indexed if it can be, and may have only a docket number, with or without its date. Filings in different cases are different sources, which is judged by the first report given, or else by the docket number, court and date. An appendix to a petition isn't such a filing.
- A note in brackets counts as a parenthetical. A sentence in parentheses, as in `Id. (R. at 4.)`, doesn't.
- A parenthetical that opens with a lower-case "quoting" or "citing" describes the citation before it, even if a period lies between them, as in `A. (quoting B).` or `A. (emphasis added) (quoting B).`
- A lower-case `id.` with no pinpoint is prose after any word but a signal or "in", as in "a photo id."
- A name in running prose, as in "the Brown court", isn't a citation.
- A bare section is a citation as a whole sentence, alone in parentheses, after a signal or in a list of citations, and anywhere if its number is followed by a date, as in `§ 2703 (2018)`. Its number begins with a digit, since `See § II.A` points into the brief. A bare `Rule 403` is a citation in the same places.
- `She relies on A and § 1983.` is a list if A is a citation, so an Id. after it is flagged as ambiguous.
- A section after a capitalized name, as in `Restatement § 402A`, is a citation even in prose. "The", "Her" and the like, or a possessive, is no such name, and nor is a plain word before `§ 1983 claim`.
- A code that's noticed only outside running prose, as `MCL 750.316` is, is a citation where a bare section would be.
- A case's bare name after "Compare" is a citation only if ", with" follows it.
- A filing is the same source whether its page has "at" or not. Its party is a part of its title, as in `Def.'s Opp'n 12`.
- The record reads the same with no space after its abbreviation, as in `R.4` or `JA15`. `R4` is prose.
- After a signal or a semicolon, a title that could be a case's name, as in `See Parents Involved (2007)`, is read as one unless its date gives an edition.
- A title with only a comma between it and a web address or a statute isn't a second source. Nor is a web address after a work or a provision, or an act's own section before its place in the U.S.C., as in `Sherman Act § 2, 15 U.S.C. § 2`.
- Citations in one sentence are cited together if a semicolon lies between them, or if the first is followed directly by "and", "as well as", "or", "but", "with", a signal or the next citation. Outside a comparison, an Id. otherwise means the later one.
- Where "Compare" or "compare" comes directly before a citation, with or without ", e.g.,", every later citation in that sentence is cited together with it, whatever prose lies between, except those in parentheticals or later history. Parentheses in that prose are a parenthetical only if they open with "quoting" or "citing", so `Compare A with the facts here (R. at 4).` has two sources.
- Parallel reports of one case are one source, and so is a list that cites the same entry twice or two pages of one part of the record. Two exhibits are two sources. An unresolved citation counts as a source of its own.
- An Id. after an unresolved citation is flagged too, and neither adds a page to the index.
- An Id. inside a parenthetical means the citation that the parenthetical describes. It's ambiguous if that citation's parentheticals or history have already cited a different source.
- Shorthand that points to a section, or to a page before its case begins, still resolves and is indexed, and gets a warning. So does a short citation with a volume, if its page is past the first page of a later, named case already cited in that volume.
- A reported case is known by its volume, reporter and first page. Reports become one case once they're cited in parallel, so citations of one case may name different reports, all of which its entry has. If that first happens partway through a list, the list may still count as several sources.
- Parallel reports are parted by commas, or the later ones are in brackets. A semicolon or a date between two reports makes them two cases.
- A report that's cited under two unrelated names is one case, with the first name, and the second gets a warning.
- When a report is first cited, other than as later history, it gets a warning if an earlier case has the same name, volume and reporter and another first page. The index has both. The warning gives the first such report that was cited, and a parallel citation gets just one. Two names are the same if their parties have the same words, whatever their capitals and periods. In WL or a LEXIS series, an earlier case doesn't count if both dates give a day and the days differ.
- A later decision in a case's history is its own authority, with the same name. The name alone means the decision that it was written on.
- A short citation with a volume needs a case in that volume whose name shares a word with it, or that has no name. A case goes by the names of all its parallel reports. If its name appears word for word in the name of any of those cases, only those fit. If several fit, its page picks the last that begins at or before it.
- A case also goes by a name that's all of a note in its full citation, as in `(Brown II)`. After the date, that takes "hereinafter" or quotation marks, since `(Title VII)` there is an explanation.
- A name with no volume or docket number has to appear word for word in exactly one earlier case's name, with each party on its own side. If it's in none, it may mean an earlier book or an article, or else a code, that has its words before the first comma. A code's name adds no page.
- A name alone never means the record or a filing, which is a source with one of the record's words before its first comma. `Brown Decl., supra` has such a word itself, and may.
- A short name with a volume and a page but no date, as in `Terry, 392 U.S. 21`, is shorthand that left out its "at".
- A full citation with no name takes the name that its sentence or the one before gave in prose, if there's just one. A name that's given twice is one, and a heading gives the same name if it has it word for word.
- A case whose only reporter isn't in the table, or whose volume or first page is blank, is flagged and isn't indexed. Such a report in a parallel citation is ignored, and the entry shows no docket number. `2020-Ohio-1234` is read as volume 2020 of "Ohio".
- Reporters match without regard to spaces and periods, but capitals count. A table is refused if a spelling could never match or stands for two reporters.
- A citation begins at its name, and not at a signal such as "See". Pages count from 1, and lines from 1 on each page.
- A pinpoint may be blank or point to a footnote. One that follows "At", or follows Id. or supra with no "at", has to end its citation, since `Id. At 17, she left.` is prose.
- A short citation with one of the slips in README.md resolves, or is flagged, as it would without the slip. So does an Id. or the record. `Katz, 389 at 350` goes by its name alone, and `Slip Op. at 6` with no case's name is the record.
- Asterisks and underscores are ignored as italics, and so is a footnote's raised number. A word that's hyphenated across a line is joined.

### Cases with only a docket number
- Such a case is listed among the cases. Its entry is its name, docket number, court and date, as first cited and without the pinpoint.
- It's known by its docket number, court and date, whatever their spaces and periods. Another court or another date makes another decision.
- Within one name, such entries come last, in the order in which they were first cited.
- An Id. adds its page, and so does a short citation with no volume. If several cases have that name, with reports or without, it's flagged as ambiguous, unless its docket number picks one.
- With no court and date, `Doe v. Roe, No. 20-123` is a short citation.
- Later history with only a docket number is its own entry, under the case's name.
- A decision that's cited both by its docket alone and with a report beside the same number, court and date is one case, whose entry shows only the report. Two reports never become one case that way.
- The entry keeps a label such as "Civ. A." and a judge's initials, but they don't make another decision, and nor do capitals, commas or the kind of dash.
- A short citation's docket number may pick a reported case that was cited with it, one of several consolidated numbers, or a later decision in a case's history. Of a decision and its history under one number, it picks the decision.
- If the number picks none, and the only case of that name has just another docket number, the citation is flagged as having no earlier one. If that case has a report, the number is ignored.
- `Doe, No. 20-123` with no "slip op." is a short citation where it's all of its clause and its number isn't plain digits. `No. 20-123, slip op. at 4` needs no name.
- An Id. with a section, and a second unrelated name, get a warning as they do for a report. A short citation with a volume never means such a case.

### The index's groups
- The groups are cases, constitutions, statutes, rules and regulations, and other authorities, in that order. The last takes books, articles, Restatements and any other noticed source. The record and filings stay out.
- Outside the cases, entries go by name and then by number, with a range at its first. Numbers compare as numbers, and come before letters. A constitution's articles come before its amendments, each in the order of their numerals.

### Provisions
- A statute, a regulation, a rule or a Restatement has an entry for each section or rule number, and a constitution for each article or amendment.
- The entry is the code's name, with any title or chapter, and that number, spelled as first cited. It leaves out subsections, the date, an act's name before the code, and the sentence's period.
- Spaces, periods and a missing § don't make another entry. U.S.C.A. and U.S.C.S. are U.S.C. In the name of a set of rules, but not of a statute, "Proc." is "P.", and "Rule" and "Rules" are "R."
- A list, as in `§§ 2703(d), 2705`, cites each section, as if semicolons parted them. A range after `§§` is one entry of its own.
- After a provision, an Id. with a section means that section of the same code, which gets an entry if it's new. After a constitution, it takes an article or an amendment to change the entry. After a book or an article, the section is only a pinpoint. The Id.'s place in the text takes in its subsections.
- A bare section means the earlier entry with that section number. If there's none, an earlier range of whole numbers that takes it in gives its code. It's flagged as having no earlier citation if nothing fits, and as ambiguous if several codes do. A bare `Rule 403` does the same among rules.
- A bare section never means a rule, or the section in a constitution's article or in a book. A bare rule never means a regulation's section. A range only takes in whole numbers, so not § 2707a.
- An Id. with a section is ambiguous after a list, even of one code's sections. After a provision, an Id. is flagged as having no earlier citation if it gives a title or a chapter, or an amendment, an article or a rule where the entry just cited isn't of that kind.
- Each later section in `Id. §§ 2703, 2705` is a short citation of its own, in the same source.
- An entry that shorthand makes spells its code as that code's last cited entry does.
- Capitals and the kind of dash don't make another entry, and `amend. XIV` is `Amdt. 14`. `§§ 2701–12` and `§§ 2701 to 2712` are `§§ 2701–2712`. `§ 2701 et seq.` is § 2701.
- A list may follow one § or none, as in `Fed. R. Evid. 401, 403`, but a number that prose goes on from isn't in it, as in `§ 1983, 12 inmates sued`. With no sign, an en dash makes a range.
- A member of a list that opens with a hyphen or a point repeats the section before it, up to its last such mark, so `§§ 2000e-2(a), -3(a)` cites § 2000e-3. If that section has no such mark, the list has ended.
- After `§§`, semicolons may part the sections too. Another citation's title or volume is never one of them.
- A chapter, a part, a public law or an executive order that's cited with no section is an entry of its own.

### Books and articles
- An article is known by its volume, journal and first page, and a book by its author, title and edition. The entry is the first citation with its date, and without its pinpoint or a book's volume.
- `Kerr, supra` means that author's earlier work, if no case has the name. With several works it's flagged as ambiguous, unless words of a title pick one, as in `Kerr, Mosaic Theory, supra`.
- `Kerr, 111 Mich. L. Rev. at 325` means that author's earlier article in that volume, and is flagged if there's none.
- A short citation with a volume may leave out its author. If several articles fit, its page picks the last that begins at or before it. If none fits and the journal could be a reporter, it's flagged as one that isn't in the table.
- `Kerr, Katz, supra` means Kerr's work if its title has that word, and otherwise the case.
- A work that's cited again with no date, as in `LaFave § 4.2` or `Kerr, 111 Mich. L. Rev. 325`, is shorthand for an earlier one that has its words.
- If a work's first citation has no date, the first that has one names its entry. A book's year doesn't make another entry, but a date with a day does.
