# Notes

## Rules that must always hold
README.md lists the ways in which a misread citation can still break one.

1. Shorthand only ever resolves to an earlier citation. A case, a book or an article must have been cited in full, and a case may have been cited by a report or by a docket number. A section without its code only takes the code of an earlier citation, and is flagged and adds no page if none or several could give it.
2. An Id. means the source just cited, or the section that it gives of that source's code. Ordinary prose between them changes nothing. It never passes over a citation to mean an earlier one, unless that citation only describes another, as in a parenthetical. That holds for a source that isn't a case, a short citation with a small slip, a filing whose page has no "at", and a rule that's spelled with "Proc." or "Rule".
3. An Id. after several sources that are cited together is flagged as ambiguous, whatever their kinds and their order.
4. A short citation with its case's name, volume and one of its pages means that case, with no warning.
5. Shorthand that can't be resolved always gets a warning, at the place where it stands.
6. The index lists each authority of every group once, with exactly the pages on which its resolved citations begin.
7. The results are the same however the text is cut into pieces.

## Other rules
These are the rules that neither SPEC.md nor README.md gives. The lists of words that they go by are in reading/text/vocabulary.stet.

### Text and the table
- A citation begins at its name, and not at a signal such as "See". Pages count from 1, and lines from 1 on each page.
- Asterisks and underscores are ignored as italics, and so is a footnote's raised number. A word that's hyphenated across a line is joined.
- Reporters match without regard to spaces and periods, but capitals count. A table is refused if a spelling could never match or stands for two reporters.
- A pinpoint may be blank or point to a footnote. One that follows "At", or follows Id. or supra with no "at", has to end its citation, since `Id. At 17, she left.` is prose.
- A word that isn't listed as an abbreviation is one before "for", "of" or "&", or as the first word after a signal. Elsewhere its period ends a sentence.
- A "?" or a "!" is inside a name if "Inc." or the like follows it, or if capitals and small words run on both sides of it, from a semicolon, an author or a signal to the rest of a citation. A signal doesn't count after "But" or in mid-sentence. Otherwise the mark ends a sentence.

### Citations that are cited together
- Citations in one sentence are cited together if a semicolon lies between them, or if the first is followed directly by "and", "as well as", "or", "but", "with", a signal or the next citation. That includes `She relies on A and § 1983.` Otherwise, outside a comparison, an Id. means the later one.
- Where "Compare" or "compare" comes directly before a citation, with or without ", e.g.,", every later citation in that sentence is cited together with it, whatever prose lies between, except those in parentheticals or later history. Parentheses in that prose are a parenthetical only if they open with "quoting" or "citing", so `Compare A with the facts here (R. at 4).` has two sources.
- Parallel reports of one case are one source, and so is a list that cites the same entry twice or two pages of one part of the record. Two exhibits are two sources, and so are two sections of one code, even for an Id. that gives a section. An unresolved citation counts as a source of its own.
- A title with only a comma between it and a web address or a statute isn't a second source. Nor is a web address after a work or a provision, or an act's own section before its place in the U.S.C., as in `Sherman Act § 2, 15 U.S.C. § 2`.

### Citations that only describe another
- An Id. after `A (quoting B)` or `A, aff'd, B` means A, and B is indexed too. An Id. inside a parenthetical means the citation that the parenthetical describes.
- A note in brackets counts as a parenthetical, but a sentence in parentheses, as in `Id. (R. at 4.)`, doesn't. A parenthetical that opens with a lower-case "quoting" or "citing" describes the citation before it even across a period, as in `A. (quoting B).` or `A. (emphasis added) (quoting B).`
- Where a brief, a complaint, a petition or a transcript is cited with a page, or a complaint with a paragraph, and followed by only a comma and a case's full citation, the case describes the filing. The case is indexed if it can be, and may have only a docket number, with or without its date. Filings in different cases are different sources, which is judged by the first report given, or else by the docket number, court and date. An appendix to a petition isn't such a filing.
- A later decision in a case's history is its own authority under the same name, even with only a docket number. The name alone means the decision that it was written on.

### Cases and their names
- A reported case is known by its volume, reporter and first page. Reports become one case once they're cited in parallel, so citations of one case may name different reports, all of which its entry has. If that first happens partway through a list, the list may count as several sources.
- Parallel reports are parted by commas, or the later ones are in brackets. A semicolon or a date between two reports makes them two cases.
- A case whose only reporter isn't in the table, or whose volume or first page is blank, is flagged and isn't indexed. Such a report in a parallel citation is ignored, and the entry shows no docket number. `2020-Ohio-1234` is read as volume 2020 of "Ohio".
- A report or a docket that's cited under two unrelated names is one case, with the first name, and the second gets a warning.
- When a report is first cited, other than as later history, it gets a warning if an earlier case has the same name, volume and reporter and another first page. The index has both. The warning gives the first such report that was cited, and a parallel citation gets just one. Two names are the same if their parties have the same words, whatever their capitals and periods. In WL or a LEXIS series, an earlier case doesn't count if both dates give a day and the days differ.
- Where a name begins is judged from its capitals. It begins at "In re" or "Ex parte" if only capitals, numbers, commas and a title's small words follow, so `In re Gault or Winship, 397 U.S. 358` has one name.
- A full citation with no name takes the name that its sentence or the one before gave in prose, if there's just one. A name that's given twice is one, and a heading gives the same name if it has it word for word.
- A case also goes by a name that's all of a note in its full citation, as in `(Brown II)`. After the date, that takes "hereinafter" or quotation marks, since `(Title VII)` there is an explanation.

### Cases with only a docket number
- The number has to follow a comma and "No.", and the date has to follow the number or its pinpoint. Without a name such as `A v. B`, it's a case if its date names a court and its number isn't plain digits. In later history, either is enough.
- Such a case is known by its docket number, court and date, whatever their spaces, periods, commas, capitals and dashes. A label such as "Civ. A." and a judge's "(JSR)" don't count.
- Its entry is its name, docket number, court and date, as first cited and without the pinpoint. Among the cases of one name, such entries come last, in the order in which they were first cited.
- If a report is cited beside the same number, court and date, the two are one case, whose entry shows only the report. If several reports are, the first is taken for it.
- With no court and date, `Doe v. Roe, No. 20-123` is a short citation. So is `Doe, No. 20-123` where it's all of its clause and its number isn't plain digits. `No. 20-123, slip op. at 4` needs no name.
- A short citation's docket number may pick a reported case that was cited with it, one of several consolidated numbers, or a later decision in a case's history. Of a decision and its history under one number, it picks the decision. If it picks none, and the only case of that name has just another docket number, the citation is flagged as having no earlier one.

### Shorthand for cases
- A short citation with a volume fits a case in that volume whose name shares a word with it, or else one that has no name. A case goes by the names of all its parallel reports. If any of those cases has its name word for word, only those fit. If several fit, its page picks the last that begins at or before it.
- A name with no volume or docket number fits a case, with a report or without, whose name has it word for word, with each party on its own side. If none fits, it may mean an earlier book or an article, or else a code, that has its words before the first comma. A code's name adds no page.
- A name alone never means the record or a filing, which is a source with one of the record's words before its first comma. `Brown Decl., supra` has such a word itself, and may.
- Shorthand that points to a section of a case, or to a page before the case begins, resolves and is indexed, and gets a warning. So does a short citation with a volume, if its page is past the first page of a later, named case already cited in that volume.
- An Id. after an unresolved citation is flagged too.
- A name in running prose, as in "the Brown court", isn't a citation, and a bare name after "Compare" is one only if ", with" follows it. A lower-case `id.` with no pinpoint is prose after any word but a signal or "in", as in "a photo id."
- A short name with a volume and a page but no date, as in `Terry, 392 U.S. 21`, is shorthand that left out its "at".
- A short citation, an Id. or the record is read as it would be without a small slip. The slips are `at page 350`, `at. 350`, `at 350..`, `at 350.The`, `Supra`, a missing reporter, and `slip op.` with other capitals or without its comma or a period. `mem. op.` is read as `slip op.` is. `Katz, 389 at 350` goes by its name alone, and `Slip Op. at 6` with no case's name is the record.
- `Supra` and `slip op.` need a comma before them unless the name opens a clause or follows "in", a comma or another citation. A reporter that has no period and isn't in the table, as in `Marbury, 1 Cranch at 177`, needs a name in such a place.

### Where other sources are noticed
To be *outside running prose* is to be a whole sentence, alone in parentheses, after a signal or in a list of citations.

- A statute is noticed anywhere if its code's name is followed by `§`, or by an abbreviation such as `tit.`, `ch.` or `art.` and a number. Other forms, such as `MCL 750.316`, `Pen. Code, § 187` and `Penal Code section 187`, are noticed outside running prose, if the name has dotted initials or a code word.
- Any capitalized name before a section counts, as in `Restatement § 402A`. "The", "Her" and the like, or a possessive, is no such name, and nor is a plain word before `§ 1983 claim`.
- A rule is noticed anywhere if its name is abbreviated, as in `Fed. R. Civ. Proc. 56` or `Sup. Ct. Rule 10`. `Local Rule 56` and `Minn. Rule 7050` are noticed outside running prose, and `Federal Rule of Civil Procedure 56` only after a signal or in a list.
- A bare section or rule is noticed outside running prose, and anywhere if its number is followed by a date, as in `§ 2703 (2018)`. Its number begins with a digit, since `See § II.A` points into the brief.
- The record is noticed anywhere in its plain forms, such as `R. at 12`, and with no space, as in `R.4` or `JA15`, though `R4` is prose. Other forms, such as `Pet. App. at 4a`, `Ex. A`, `2-ER-104` and `Brief for Petitioner at 12`, are noticed outside running prose, if they have one of the record's words.
- A filing's page needs no "at" if the filing is a clause of its own or a member of a list, and it's the same source either way. Its party is a part of its title, as in `Def.'s Opp'n 12`. A number isn't a page if the title opens with "The", or ends with a month or a word such as "Rule" or "Exhibit".
- A book or an article with no signal and no plain page is noticed if it's outside running prose, is capitalized as a title, has a year or a "No.", and ends with a parenthesis or with "at" and a page. Examples are `Search, Black's Law Dictionary (11th ed. 2019).`, `Adam Liptak, Justices Rule, N.Y. Times, June 22, 2018, at A1.` and `The Federalist No. 78 (Alexander Hamilton).`
- After a signal or a semicolon, a title that could be a case's name, as in `See Parents Involved (2007)`, is read as one unless its date gives an edition.

### Groups and order
- A name before a section is a code's if it has a word such as "Code" or "Act", or ends in initials or an abbreviation. It's a book's if its date gives a numbered edition.
- A code is a constitution if it ends in "Const.", a regulation if it has a word such as "C.F.R.", "Regs.", "Admin." or "Order", a set of rules if it has "R." or "Rule", and otherwise a statute. `26 Stat. 209` is a statute, and `85 Fed. Reg. 12,345` a regulation.
- The other authorities are books, articles, Restatements, bills, reports, web pages and any other noticed source but the record and filings.
- Outside the cases, entries go by name and then by number, with a range at its first. Numbers compare as numbers, and come before letters. A constitution's articles come before its amendments, each in the order of their numerals.

### Provisions
- A statute, a regulation, a rule or a Restatement has an entry for each section or rule number, and a constitution for each article or amendment. A chapter, a part, a public law or an executive order that's cited with no section is an entry of its own, and so is a range.
- The entry is the code's name, with any title or chapter, and that number, spelled as first cited. It leaves out subsections, the date, an act's name before the code, and the sentence's period. An entry that shorthand makes spells its code as that code's last cited entry does.
- A code's name begins at its title's number, or else at a word such as "Cal.", "Fed." or "Restatement", or else where its run of capitals does.
- Spaces, periods, capitals, the kind of dash and a missing § don't make another entry. U.S.C.A. and U.S.C.S. are U.S.C., `amend. XIV` is `Amdt. 14`, and `§ 2701 et seq.` is § 2701. `§§ 2701–12` and `§§ 2701 to 2712` are `§§ 2701–2712`. In the name of a set of rules, but not of a statute, "Proc." is "P.", and "Rule" and "Rules" are "R."
- A list, as in `§§ 2703(d), 2705`, cites each section, as if semicolons parted them. It may follow one § or none, as in `Fed. R. Evid. 401, 403`, but a number that prose goes on from isn't in it, as in `§ 1983, 12 inmates sued`. After `§§`, semicolons may part the sections too, but a number that a word follows, such as another citation's title or volume, isn't one of them.
- A member of a list that opens with a hyphen or a point repeats the section before it, up to its last such mark, so `§§ 2000e-2(a), -3(a)` cites § 2000e-3. If that section has no such mark, the list has ended.
- After `§§`, a hyphen makes a range if the numbers go upward, unless two in the list begin alike, as in `§§ 2-207, 2-208`. With no sign, an en dash makes a range.
- A section that an Id. gives gets an entry if it's new, and the Id.'s place in the text takes in its subsections. Each later section in `Id. §§ 2703, 2705` is a short citation of its own, in the same source.
- After a provision, an Id. is flagged as having no earlier citation if it gives a title or a chapter, or an amendment, an article or a rule where the entry just cited isn't of that kind.
- A bare section never means the section in a constitution's article or in a book. A range only takes in whole numbers, so not § 2707a.

### Books and articles
- An article is known by its volume, journal and first page, and a book by its author, title and edition. A book's year doesn't make another entry, but a date with a day does.
- The entry is the first citation that has a date, or else the first, without its pinpoint or a book's volume. Its name begins where its sentence's run of capitals and small words does. Only the authors before the first comma count for shorthand.
- `Kerr, supra` means that author's earlier work, if no case has the name. With several works it's flagged as ambiguous, unless words of a title pick one, as in `Kerr, Mosaic Theory, supra`. So `Kerr, Katz, supra` means Kerr's work if its title has that word, and otherwise the case.
- `Kerr, 111 Mich. L. Rev. at 325` means that author's earlier article in that volume, and may leave out the author. If several articles fit, its page picks the last that begins at or before it. If none fits it's flagged, as a reporter that isn't in the table if the journal could be one.
- A work that's cited again with no date, as in `LaFave § 4.2` or `Kerr, 111 Mich. L. Rev. 325`, is shorthand for an earlier one that has its words.
