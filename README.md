# Running Citation Resolver

A library for Rust programs that checks the citations in a legal brief. You give it a table of reporter abbreviations and push the text in pieces, with a form feed at each page break. It ties each short citation, bare section and *Id.* to the authority it means, warns about those that editing has stranded, and ends with an index of authorities in five groups: cases, constitutions, statutes, rules and regulations, and other authorities.

## Try it
Build the crate, and run the small caller in hosts/rust on the demo brief:

```sh
stet release citations.stet --lib rust -o dist/rust
cargo run --quiet --manifest-path hosts/rust/Cargo.toml -- demo/reporters.txt demo/brief.txt
```
```text
page 2, line 3: Id. is ambiguous, since the citation before it has several sources
page 2, line 4: no earlier full citation matches "Hazelwood, 484 U.S."
page 3, line 1: this refers to 141 S. Ct. 2038, which doesn't have the page or section cited
page 3, line 3: "F3rd." isn't in the table of reporters

Index of authorities

Cases
Bethel Sch. Dist. No. 403 v. Fraser, 478 U.S. 675 (1986) ... 2
…
Tinker v. Des Moines Indep. Cmty. Sch. Dist., 393 U.S. 503 (1969) ... 1, 3

Statutes
42 U.S.C. § 1983 ... 1
```
It exits with 1 if there were warnings, and with 2 if it couldn't check the brief.

## Call it
Add `stet_citations = { path = "dist/rust" }` to your dependencies.

```rust
use stet_citations::{Reporter, Resolver};

fn main() -> Result<(), Box<dyn std::error::Error>> {
    let table = [Reporter { abbreviation: "U.S.".into(), variants: vec![] }];
    let mut resolver = Resolver::new(&table)?;
    let mut warnings = Vec::new();
    for piece in ["Roe, 410 U.S. at 153. Roe v. Wade, 410 U.", "S. 113 (1973).\x0cId. at 153."] {
        warnings.extend(resolver.push(piece)?.warnings);
    }
    let ending = resolver.finish()?;
    warnings.extend(ending.findings.warnings); // The last sentence's arrive here.

    for warning in &warnings {
        // page 1: no earlier full citation matches "Roe, 410 U.S."
        println!("page {}: {}", warning.span.start.page, warning.problem);
    }
    for authority in &ending.index {
        // Roe v. Wade, 410 U.S. 113 (1973) [1, 2]
        println!("{authority} {:?}", authority.pages);
    }
    Ok(())
}
```
Each call also returns the citations that it found, with what each means. A citation or a warning has its page, its line and its bytes in your text. Each entry gives its `group`. A citation's target is `Case(report)` for the entry that has that report, `Docketed(docket)` for the entry whose `dockets` has that one, `Indexed(source)` for the entry with that `source`, or `OtherSource` for something that the index leaves out, such as the record. findings.stet describes every field and warning.

Push only the body of the brief. Leave out running headers and page numbers, and the student's own table of authorities, which would count as citing every case in full.

## What it reads
| Form | Examples |
|-|-|
| Full | `Brown v. Board, 347 U.S. 483, 495, 74 S. Ct. 686 (1954)`, `In re Gault, 387 U.S. 1` |
| Full, with only a docket number | `Doe v. Roe, No. 20-123, slip op. at 4 (D. Mass. Jan. 2, 2020)`, `aff'd, No. 90-12 (U.S. Oct. 1, 1991)` |
| Short | `Brown, 347 U.S. at 495`, `347 U.S. at 495`, `Brown, supra`, `Brown at 495`, `Brown, slip op. at 5`, `Doe v. Roe, No. 20-123`, `Doe, No. 20-123, at 5`, `See Brown.`, `Compare Brown, with Gault.` |
| Id. | `Id.`, `id. at 495`, `Ibid.`, `Id. § 2703(c)(1)`, `Id. amend. IX` |
| Provisions | `42 U.S.C. § 1983`, `18 U.S.C. §§ 2703(d), 2705`, `42 U.S.C. §§ 2000e-2(a), -3(a)`, `18 U.S.C. §§ 2701–2712`, `Del. Code Ann. tit. 8, § 102`, `U.S. Const. amend. IV`, `Fed. R. Evid. 403`, `Restatement (Second) of Torts § 652B` |
| Bare sections, outside running prose | `§ 2703(d)`, `Rule 403` |
| Books and articles | `Orin S. Kerr, The Mosaic Theory, 111 Mich. L. Rev. 311, 320 (2012)`, `1 Wayne R. LaFave, Search and Seizure § 2.1(b) (6th ed. 2020)` |
| Their short forms | `Kerr, supra`, `Kerr, Mosaic Theory, supra`, `Kerr, 111 Mich. L. Rev. at 325` |
| Sources that an Id. can mean but the index leaves out | `R. at 12`, `J.A.15`, `Brief for Petitioner 12` |

A statute is noticed anywhere if its code's name is followed by `§`, or by an abbreviation such as `tit.`, `ch.` or `art.` and a number. Other forms, such as `MCL 750.316`, `Pen. Code, § 187` and `Penal Code section 187`, are noticed outside running prose, if the name has dotted initials or one of the code words in reading/text/vocabulary.stet. That misses any other initials with no periods, a bill with no section or date, and `tit. 8, § 102` with no code.

A rule is noticed anywhere if its name is abbreviated, as in `Fed. R. Civ. Proc. 56` or `Sup. Ct. Rule 10`, but a sentence is taken to end in `the Sup. Ct. Rule 10`. `Local Rule 56` and `Minn. Rule 7050` are noticed outside running prose, and `Federal Rule of Civil Procedure 56` only after a signal or in a list.

The record is noticed anywhere in its plain forms, such as `R. at 12`. Others, such as `Pet. App. at 4a`, `Ex. A`, `2-ER-104` and `Brief for Petitioner at 12`, are noticed outside running prose, if they have one of the record's words in reading/text/vocabulary.stet. A title with an unusual abbreviation, as in `Mot. Summ. J. at 3`, is flagged as a stranded case.

A filing's page needs no "at", as in `Brief for Petitioner 12`, if the filing is a clause of its own or a member of a list. A number isn't a page if the title opens with "The", or ends with a month or a word such as "Rule" or "Exhibit". Any other capitalized sentence with one of the record's words and a last number, such as `Record High 12.`, is taken for a filing.

A filing's own Westlaw number, as in `Brief for Petitioner at 12, A v. B, … (No. 35), 1967 WL 113605`, is read as another case, so an Id. after it is flagged.

A witness's or a party's name is taken for an author's if none of the record's words comes before the source's first comma, as in `Brown Letter ¶ 4` or `Jo Brown, Decl. ¶ 4 (2020)`. So is a word of a code's name, as in `Brown Act § 5`. A stranded `Brown, supra` then gets no warning, and the first two are indexed among the other authorities.

A book or an article with no signal before it and no plain page is noticed by one rule. It stands as a citation, is capitalized as a title, has a year or a "No.", and ends with a parenthesis or with "at" and a page:
- `Search, Black's Law Dictionary (11th ed. 2019).`
- `Adam Liptak, Justices Rule, N.Y. Times, June 22, 2018, at A1.`
- `The Federalist No. 78 (Alexander Hamilton).`

A heading of that form is taken for a source too. The rule misses a title that ends at its date, as `…, June 22, 2018.` does, has a lower-case word other than a small one such as "of", is only one word, has a footnote just before its date, or follows a sentence that ends in an abbreviation such as "U.S." **An Id. after a source that goes unnoticed means the citation before that source, with no warning.** If that's a case, the Id.'s page is indexed for it.

Later history is known by the words in reading/text/vocabulary.stet. After another wording, an Id. means the later decision.

A case's bare name goes unnoticed where it could be prose or part of another name, as in `Brown; B.` or `See Brown and B.` An Id. after those means B. So it does after `Compare Brown, which held so, with B.`, where `Brown at 5` would go unnoticed too, and after `Compare A, which held so, with Brown.` it means A.

A comparison is cut short where its prose seems to end a sentence, as inside a quotation of two sentences or after an unusual abbreviation. An Id. then means the last source, with no warning.

A report with no name is left nameless if the heading before it spells the case's name another way than the sentence does, as `Katz v. U.S.` for `Katz v. United States`.

One common word is enough to match a name in the same volume, so a stranded `City of Chicago, 529 U.S. at 600` means City of Erie, 529 U.S. 277, with no warning.

A second first page is flagged only under the same name. After Terry v. Ohio, 392 U.S. 1, `Terry, 392 U.S. 21 (1968)` is a second entry in the index, with no warning.

Some prose is taken for a source, and so takes the next Id. from its case, with no warning: a number before a year, as in `rose to 12 (2019)`, a web address, `The Complaint, at 12 pages`, `Act 2.` as a sentence, and `See T.L.O. 12 students agreed.` Those with words may get an entry too, as a heading such as `Respondent Violated § 1983.` does if it isn't in capitals.

A short citation may have a small slip: `at page 350`, `at. 350`, `at 350..`, `at 350.The`, `Supra`, a missing reporter, or `slip op.` with other capitals or without its comma or a period. Since prose has such words too, `Supra` and `slip op.` need a comma before them unless the name opens a clause or follows "in", a comma or another citation, and a reporter that has no period and isn't in the table, as in `Marbury, 1 Cranch at 177`, needs a name that does. A sentence such as `Turn at page 5.` is flagged as a stranded case unless its verb is in reading/text/vocabulary.stet.

Other typing slips go unnoticed: an `Id` with neither a period nor a page, a `Slip op. at 5` with no name, `so.Id.`, `U.S.at 350` or `at 350.the` with no space, and a period before a parenthetical that doesn't open with "quoting" or "citing", as in `A. (discussing B).`, after which an Id. means B.

Plain text doesn't mark where a name or a sentence begins, so that's judged from capitals and the words in reading/text/vocabulary.stet. An unusual name may gain a word, as after a heading that isn't in capitals, or lose some, as `In City of Ontario, Cal. v. Quon` does in prose. A short citation by the lost words is then flagged. A word that isn't listed is still an abbreviation before "for", "of" or "&", or as the first word after a signal. Elsewhere it ends a sentence, so `See A; Texas Zyx. Project v. B` is reported to have a stranded "Texas Zyx.", and an Id. after it means B.

A name begins at "In re" or "Ex parte" if only capitals, numbers, commas and a title's small words follow, so `In re Gault or Winship, 397 U.S. 358` has one name. One with anything else, such as `In re Order Under 18 U.S.C. § 2703(d)`, loses its first words or all of them.

A "?" or a "!" is inside a name if "Inc." or the like follows it, or if capitals and small words run on both sides of it, from a signal, a semicolon or an author to the rest of a citation. Otherwise it ends a sentence, so a sentence that opens with `Wham! Music v. Doe` cites `Music v. Doe`, and a title in lower case, as in `Is privacy dead? A study`, still breaks its list. NOTES.md has the finer rules.

### A case with only a docket number
It's known by its docket number, court and date, whatever their spaces, periods, commas and capitals. A label such as "Civ. A." and a judge's "(JSR)" don't count. The rule compares only what's written, so it has these limits:
- **One decision gets two entries, with no warning,** if the three are written in other words: `D. Mass.` and `Mass. Dist. Ct.`, `Jan. 2, 2020` and `January 2, 2020` or just `2020`, `No. 1:20-cv-123` and `No. 20-123`, or `No. 20-123` and `Nos. 20-123, 20-124`. Its name alone is then flagged as ambiguous.
- **Two decisions get one entry** if all three are the same, as with two orders of one day, or of one year where only the year is given. There's a warning only if their names are unrelated.
- A decision that's also cited with a report has one entry only if that citation gives the same three, as `No. 20-123, 2020 WL 55 (D. Mass. Jan. 2, 2020)` does. If several reports do, the first is taken for it.

Without a name such as `A v. B`, a citation is taken for a case's if its date names a court and its number isn't plain digits. In later history, either is enough.

The number has to follow a comma and "No.", and the date has to follow the number or its pinpoint. So `Doe v. Roe No. 20-123 (D. Mass. 2020)` is listed among the other authorities, and `Doe v. Roe, No. 20-123, ECF No. 12 (D. Mass. 2020)` is read as a short citation and a filing. `Doe v. Roe, No. ___ (U.S. 2020)` and `Doe, slip op. at 5 (D. Mass. 2020)` add no page and get no warning.

### Where the text can't settle an entry
**Its group** goes by the words of its name, which are in reading/text/vocabulary.stet.
- A name before a section is a code's if it has a word such as "Code" or "Act", or ends in initials or an abbreviation. It's a book's if its date gives a numbered edition. So `Agreement § 4` is a book, and an undated `Tribe, American Constitutional Law § 12-1` is a statute.
- A code is a constitution if it ends in "Const.", a regulation if it has a word such as "C.F.R.", "Regs.", "Admin." or "Order", a set of rules if it has "R." or "Rule", and otherwise a statute. So `N.Y.C. Admin. Code` is among the regulations, and the U.C.C. and the Model Penal Code are statutes.
- `26 Stat. 209` is a statute and `85 Fed. Reg. 12,345` a regulation. Bills, reports and web pages are other authorities, but a title with one of the record's words, such as `The 9/11 Commission Report`, stays out.

**A code's name** begins at its title's number, or else at a word such as "Cal.", "Fed." or "Restatement", or else where its run of capitals does. So `Americans with Disabilities Act § 102` is indexed as `Disabilities Act § 102`. Two names that differ in more than spaces, periods and capitals are two codes, as `Fed. R. Evid.` and `F.R.E.` are, and a bare section that both have is ambiguous. In the name of a set of rules, though, "Proc." is "P.", and "Rule" and "Rules" are "R."

**A work's name** begins where its sentence's run of capitals and small words does. It may gain a word, such as "Professor" or the "U.S." that ended the sentence before. It loses its author if its title has an unusual lower-case word or a statute's citation, and `Doe, supra` is then flagged. Only the authors before the first comma count.

**A hyphen after `§§`** makes a range if the numbers go upward, unless two in the list begin alike, as in `§§ 2-207, 2-208`. So `§§ 2-207, 3-104` is read as two ranges.

**A number after a semicolon** in such a list is a section unless a word follows it, as one follows a title or a volume. So the 1343 of `§§ 1331; 1343 give jurisdiction` is missed. A list also ends at a parenthetical or an "et seq.", so it's missed in `§§ 1331 (federal question), 1343` too, and an Id. after either means § 1331. In `§§ 1331, 1343; 12, however, lost`, the 12 is taken for a section.

Some shorthand adds no page and gets no warning: a code's name, as in `Restatement, supra, § 652C`, `124 Stat. at 120`, and the `amend. V` of `U.S. Const. amend. IV; amend. V`. `Id. tit. 10, § 5` is flagged, even where it's right.

## What's proved
These rules hold for any text, but only of the citations **as they were read**, and reading is only tested. Reading finds each citation and its page in the brief. It decides whether that's a full citation or shorthand, what name and numbers it gives, and which others it's cited together with. So a citation that's missed or misread can still give a wrong index, with no warning. REVIEWS.md has examples.

**Shorthand and warnings**
- Shorthand that resolves to an entry only ever means a case, a book or an article that an earlier citation gave in full, or a provision of a code that an earlier citation wrote out. A case may have been given by a report or by a docket number.
- Every citation that isn't resolved has a warning at the same place. One that's taken for a source that the index leaves out, such as the record, counts as resolved.

**Id.**
- An Id. after a citation of several sources is flagged as ambiguous, including where one is a case with only a docket number. An Id. that resolves means the source just cited or another provision of its code, so it never means a case if a statute or the like was just cited.
- An Id. after one source always resolves if that source did, with two exceptions:
  - In a parenthetical, it's flagged as ambiguous if the same citation's parentheticals or history have already cited another source.
  - After a provision, it may be flagged if it gives a rule, a title or another such part. A section is always accepted, and so is a constitution's article or amendment.
- After a provision, a plain Id. means the same entry, and one with a section means that section of the same code. After a constitution, a section changes nothing, and an article or an amendment does. After any other source, a section never changes what it means.
- NOTES.md says when citations are cited together, and when one only describes another. The step that applies those rules is proved, given where sentences and parentheticals end, which words are signals or history, and which case a filing is in. That its answers reach the Id. is only tested, since a later step splits lists of sections and joins an act to its code.

**Bare sections and rules**
- One resolves if just one code could give it, and then to that number in that code. It's flagged as ambiguous if several could, and as having no earlier citation if none could.
- A code could give it if it has an earlier entry with that number, or, where no code has, an earlier range that takes it in. A rule is only looked for among rules, and a section among the other codes.

**Short citations of cases**
- One with a volume only ever means a case that was cited in that volume. One with a name only means a case that shares a word of that name, or that has no name. `A v. B` with no volume never means B v. A.
- One that fits just one earlier case, by the rules in NOTES.md, resolves to it. One that fits several is flagged as ambiguous, unless its page picks one.
- One that fits no earlier case never means a case, and is flagged if it has a volume. With no volume, it's flagged unless its name is taken for an author's or a code's, but that's only tested.
- If one gives a docket number and no volume, and an earlier case has both its name and that number, it never means a case without that number. If no case has both, it may still mean a reported case of its name, but never one that has only another docket number.
- If its name appears word for word in that of a case in its volume, it never means a case without that name, whatever its page.
- One that gives a case's name, its volume and one of its pages always means that case. A case's pages run from its first up to the first of the next case cited in that volume, which counts too unless both have the name. That it also gets no warning is only tested.

**The index**
- Every authority that a citation resolves to, of any group, is in exactly one entry, and there are no other entries. An entry has exactly the pages on which its citations begin, in order, so a citation that isn't resolved adds no page.
- Two citations that write out a provision or a work are in one entry exactly when they were read as the same code and number, or the same work.
- Two reports or dockets are in one entry exactly when they were read as the same or as parallel, directly or through others. Which docket numbers, courts and dates are the same is only tested.

## What's only tested
- Finding the citations, including those of sources that aren't cases, with their forms, names, numbers and places, and which reports are written in parallel.
- Where sentences and parentheticals end, which words are later history, which citations are comparisons or filings in another case, and that prose isn't taken for a citation.
- Which words are too common to make two names alike, and when a name is an author's and not a witness's.
- Which report goes with a docket, and that a docket never makes two reports one case.
- Which spellings are one code, number or work, which codes are rules, and where a list or a range ends.
- Which earlier book or article an author, a title or a volume picks, and when that's ambiguous.
- The names, groups and order in the index, which warning a stranded short citation gets, and the warnings on citations that do resolve, such as the one for a second first page.
- That the results don't depend on where the text is cut, and that no text makes a call abort. Positions and lookups are checked at run time.

| Tests | What they try |
|-|-|
| citations.tests | Examples of each rule, and of the limits above |
| tests/model.tests | Generated briefs with lists, comparisons, parentheticals, history and prose, against a plain model of each citation's text, form, role, meaning and page |
| tests/lookup.tests | Generated parallel reports and short citations that share names and volumes, against a plain search for each one's meaning and warnings |
| tests/comparisons.tests | Generated comparisons with prose, parentheticals and history, and the ways in which their sentences end |
| tests/parentheticals.tests | Generated parentheticals after a stray period, against the same text without it |
| tests/pinpoints.tests | Generated pinpoints, with ranges, footnotes and blanks, in each form of citation |
| tests/slips.tests | Generated slips in each form of short citation, against the same text without them |
| tests/unreported.tests | Generated citations with docket numbers, blank reports and courts' own numbers, and Westlaw decisions of one day or of several |
| tests/dockets.tests | The entries, order, history and shorthand of cases with only a docket number, and the limits above |
| tests/decisions.tests | Generated cases that share names and docket numbers, with reports and without, against a plain model of each citation's meaning and of the index |
| tests/record.tests | Generated citations of the record and of filings, alone, in lists and in parentheticals, and names that they share with cases and authors |
| tests/filings.tests | Generated filings in other cases, with each kind of title, page and case |
| tests/history.tests | 36 wordings of later history, in and out of parentheticals |
| tests/naming.tests | Names with commas, numbers and declared short names, broken across a line at each word, and names with marks that could end a sentence, in lists |
| tests/statutes.tests | About 100 shapes of statute and rule, alone, in lists and in parentheticals |
| tests/provisions.tests | The entries, groups and order of provisions, with their spellings, lists and ranges |
| tests/lists.tests | Generated lists of sections that are shortened or parted by semicolons, against the same sections written out |
| tests/rules.tests | Generated rules that are spelled with "Proc." or "Rule", against the Bluebook's spelling |
| tests/sections.tests | An Id. with a section, and bare sections and rules |
| tests/works.tests | The entries of books and articles, and their shorthand |
| tests/authorities.tests | Generated briefs that mix every group and its shorthand, against a plain model of each citation's meaning and of the index |
| tests/scrambled.tests | Scrambled text, cut anywhere |
| test/hosts.sh | The Rust caller, with three briefs of 10,000 pages, each of which a release checks in about half a second or less |

All of their text was written for the tests. None is from a real brief.
