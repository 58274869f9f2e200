# Running Citation Resolver

This library checks the citations in a legal brief. It's for moot court instructors, whose tool calls it from Rust.

A brief cites a case in full once, and after that by a short name or by *Id.*, which means the source just cited. When a student moves or cuts a paragraph, that shorthand can be *stranded*, with no earlier citation for it to mean. The library ties each piece of shorthand to its authority, and warns about those that are stranded or ambiguous. It ends with an index of authorities and their pages, in five groups: cases, constitutions, statutes, rules and regulations, and other authorities.

It works from plain text, so it can misread a citation and give no warning. Read [the limits](#limits) before you rely on an index.

## Check a brief
You need `stet` and `cargo`. In this folder, build the library, and run the small command in hosts/rust on the demo brief:

```sh
stet release citations.stet --lib rust -o dist/rust
cargo run --quiet --manifest-path hosts/rust/Cargo.toml -- demo/reporters.txt demo/brief.txt
```
The second command prints this:
```text
page 2, line 3: Id. is ambiguous, since the citation before it has several sources
page 2, line 4: no earlier full citation matches "Hazelwood, 484 U.S."
page 3, line 1: this refers to 141 S. Ct. 2038, which doesn't have the page or section cited
page 3, line 3: "F3rd." isn't in the table of reporters

Index of authorities

Cases
Bethel Sch. Dist. No. 403 v. Fraser, 478 U.S. 675 (1986) ... 2
Burnside v. Byars, 363 F.2d 744 (5th Cir. 1966) ... 1
Hazelwood Sch. Dist. v. Kuhlmeier, 484 U.S. 260 (1988) ... 4
Mahanoy Area Sch. Dist. v. B.L., 141 S. Ct. 2038 (2021) ... 2, 3
Morse v. Frederick, 551 U.S. 393, 127 S. Ct. 2618 (2007) ... 2, 3
Tinker v. Des Moines Indep. Cmty. Sch. Dist., 393 U.S. 503 (1969) ... 1, 3

Statutes
42 U.S.C. § 1983 ... 1
```
It exits with 0 if there were no warnings, with 1 if there were some, and with 2 if it couldn't check the brief.

To check a brief of your own, give the command these two files in place of the demo's:
1. **The table of reporters** names the series of volumes in which cases appear. Each line has one abbreviation, and then any other spellings of it, as in `S. Ct. | Sup. Ct.` A case in a reporter that the table lacks is flagged, and isn't indexed.
2. **The brief** is plain text, with a form feed at each page break. Give only its body. Leave out running headers and page numbers, and the student's own table of authorities, which would count as citing every case in full.

## Call it from Rust
Add `stet_citations = { path = "dist/rust" }` to your dependencies, with the path of the folder that you built. Then push the text in pieces of any size, and call `finish`.

```rust
use stet_citations::{Reporter, Resolver};

fn main() -> Result<(), Box<dyn std::error::Error>> {
    let table = [Reporter { abbreviation: "U.S.".into(), variants: vec![] }];
    let mut resolver = Resolver::new(&table)?;
    let mut warnings = Vec::new();
    for piece in ["Roe, 410 U.S. at 153. Roe v. Wade, 410 U.", "S. 113 (1973).\x0cId. at 153."] {
        warnings.extend(resolver.push(piece)?.warnings);
    }
    let ending = resolver.finish()?;
    warnings.extend(ending.findings.warnings); // The last sentence's arrive here.

    for warning in &warnings {
        // page 1: no earlier full citation matches "Roe, 410 U.S."
        println!("page {}: {}", warning.span.start.page, warning.problem);
    }
    for authority in &ending.index {
        // Roe v. Wade, 410 U.S. 113 (1973) [1, 2]
        println!("{authority} {:?}", authority.pages);
    }
    Ok(())
}
```
Each call also returns the citations that it found. A citation or a warning has its page, its line and its bytes in your text, and a citation's `target` says what it means:

| Target | What the citation means |
|-|-|
| `Case(report)` | The entry whose `reports` has that one |
| `Docketed(docket)` | The entry whose `dockets` has that one |
| `Indexed(source)` | The entry with that `source` |
| `OtherSource(label)` | Something that the index leaves out, such as the record |
| `Unresolved(problem)` | Nothing certain, so there's a warning for it |

findings.stet describes every field and warning.

## What it reads
| Form | Examples |
|-|-|
| Full | `Brown v. Board, 347 U.S. 483, 495, 74 S. Ct. 686 (1954)`, `In re Gault, 387 U.S. 1` |
| Full, with only a docket number | `Doe v. Roe, No. 20-123, slip op. at 4 (D. Mass. Jan. 2, 2020)`, `aff'd, No. 90-12 (U.S. Oct. 1, 1991)` |
| Short | `Brown, 347 U.S. at 495`, `347 U.S. at 495`, `Brown, supra`, `Brown at 495`, `Brown, slip op. at 5`, `Doe v. Roe, No. 20-123`, `Doe, No. 20-123, at 5`, `See Brown.`, `Compare Brown, with Gault.` |
| Id. | `Id.`, `id. at 495`, `Ibid.`, `Id. § 2703(c)(1)`, `Id. amend. IX` |
| Provisions | `42 U.S.C. § 1983`, `18 U.S.C. §§ 2703(d), 2705`, `42 U.S.C. §§ 2000e-2(a), -3(a)`, `18 U.S.C. §§ 2701–2712`, `Del. Code Ann. tit. 8, § 102`, `U.S. Const. amend. IV`, `Fed. R. Evid. 403`, `Restatement (Second) of Torts § 652B` |
| Bare sections, outside running prose | `§ 2703(d)`, `Rule 403` |
| Books and articles | `Orin S. Kerr, The Mosaic Theory, 111 Mich. L. Rev. 311, 320 (2012)`, `1 Wayne R. LaFave, Search and Seizure § 2.1(b) (6th ed. 2020)` |
| Their short forms | `Kerr, supra`, `Kerr, Mosaic Theory, supra`, `Kerr, 111 Mich. L. Rev. at 325` |
| Sources that an Id. can mean but the index leaves out | `R. at 12`, `J.A.15`, `Brief for Petitioner 12` |

NOTES.md has the finer rules. Many of them go by lists of words, which are in reading/text/vocabulary.stet.

## What's proved
The library first *reads* the text. That finds each citation and its page in the brief, and decides whether it's a full citation or shorthand, what name and numbers it gives, and which others it's cited together with. It then *resolves* each citation against the earlier ones.

The rules below are proved for any text, but only of the citations **as they were read**. Reading is only tested, so a citation that's missed or misread can still give a wrong index.

### Shorthand and warnings
- Shorthand that resolves to an entry only ever means a case, a book or an article that an earlier citation gave in full, or a provision of a code that an earlier citation wrote out. A case may have been given by a report or by a docket number.
- Every citation that isn't resolved has a warning at the same place. One that's taken for a source that the index leaves out, such as the record, counts as resolved.

### Id.
- An Id. after a citation of several sources is flagged as ambiguous, including where one is a case with only a docket number. An Id. that resolves means the source just cited or another provision of its code, so it never means a case if a statute or the like was just cited.
- An Id. after one source always resolves if that source did, with two exceptions:
  - In a parenthetical, it's flagged as ambiguous if the same citation's parentheticals or history have already cited another source.
  - After a provision, it may be flagged if it gives a rule, a title or another such part. A section is always accepted, and so is a constitution's article or amendment.
- After a provision, a plain Id. means the same entry, and one with a section means that section of the same code. After a constitution, a section changes nothing, and an article or an amendment does. After any other source, a section never changes what it means.
- NOTES.md says when citations are cited together, and when one only describes another. The step that applies those rules is proved, given where sentences and parentheticals end, which words are signals or history, and which case a filing is in. That its answers reach the Id. is only tested, since a later step splits lists of sections and joins an act to its code.

### Bare sections and rules
- A section or a rule with no code resolves if just one code could give it, and then to that number in that code. It's flagged as ambiguous if several could, and as having no earlier citation if none could.
- A code could give it if it has an earlier entry with that number, or, where no code has, an earlier range that takes it in. A rule is only looked for among rules, and a section among the other codes.

### Short citations of cases
- A short citation with a volume only ever means a case that was cited in that volume. One with a name only means a case that shares a word of that name, or that has no name. `A v. B` with no volume never means B v. A.
- A short citation that fits just one earlier case, by the rules in NOTES.md, resolves to it. One that fits several is flagged as ambiguous, unless its page picks one.
- A short citation that fits no earlier case never means a case, and is flagged if it has a volume. With no volume, it's flagged unless its name is taken for an author's or a code's, but that's only tested.
- If a short citation gives a docket number and no volume, and an earlier case has both its name and that number, it never means a case without that number. If no case has both, it may still mean a reported case of its name, but never one that has only another docket number.
- If a short citation's name appears word for word in that of a case in its volume, it never means a case without that name, whatever its page.
- A short citation that gives a case's name, its volume and one of its pages always means that case. A case's pages run from its first up to the first of the next case cited in that volume, which counts too unless both have the name. That it also gets no warning is only tested.

### The index
- Every authority that a citation resolves to, of any group, is in exactly one entry, and there are no other entries. An entry has exactly the pages on which its citations begin, in order, so a citation that isn't resolved adds no page.
- Two citations that write out a provision or a work are in one entry exactly when they were read as the same code and number, or the same work.
- Two reports or dockets are in one entry exactly when they were read as the same or as parallel, directly or through others. Which docket numbers, courts and dates are the same is only tested.

## What's only tested
Tests, and no proofs, check these:
- How citations are found, with their forms, names, numbers and places, and which reports are written in parallel.
- Where sentences and parentheticals end, which words are later history, which citations are comparisons or filings in another case, and that prose isn't taken for a citation.
- Which words are too common to make two names alike, and when a name is an author's and not a witness's.
- Which report goes with a docket, and that a docket never makes two reports one case.
- Which spellings are one code, number or work, which codes are rules, and where a list or a range ends.
- Which earlier book or article an author, a title or a volume picks, and when that's ambiguous.
- The names, groups and order in the index, which warning a stranded short citation gets, and the warnings on citations that do resolve, such as the one for a second first page.
- That the results don't depend on where the text is cut, and that no text makes a call abort. Positions and lookups are checked at run time.

The tests have examples of each rule, and generated briefs whose answers are compared with those of a plain model or of a plainer spelling. They also run three briefs of 10,000 pages through the Rust command, each of which a release checks in about half a second or less. All of their text was written for the tests, and none is from a real brief.

## Limits
Below, A and B stand for full citations of two cases, and Terry has been cited as `Terry v. Ohio, 392 U.S. 1 (1968)`.

### The index is wrong, and there's no warning

#### Shorthand means another authority
The wrong entry gains the page, and so does any Id. that follows.
- **A stranded short citation with no comma after its name means another case in that volume.** `Sibron 392 U.S. at 60` means Terry, though Sibron was never cited in full. So does `In Sibron v. New York, the Court held so. 392 U.S. at 60.`
- **A stranded Westlaw short citation means another decision of that name and year,** if its number is higher. After `Doe v. Roe, 2020 WL 5555`, that's what `Doe, 2020 WL 7777, at *3` means.
- One common word is enough to match a name in the same volume. A stranded `City of Chicago, 529 U.S. at 600` means City of Erie, 529 U.S. 277.
- A docket number is ignored if it picks no case and the case of that name has a report. A stranded `United States v. Smith, No. 18-777, slip op. at 4` means the reported Smith, even if that was cited with another number.
- A case that's left out of the index doesn't make its name ambiguous. After `Trump v. Anderson, 601 U.S. 100` and the flagged `Trump v. United States, 603 U.S. ___`, `Trump, slip op. at 5` means Anderson.
- A case beats an author of the same name. After Smith v. Maryland and an article by Jo Smith, `Smith, supra note 4, at 820` means the case.
- Any word of an author's name will do. After a book by Akhil Reed Amar, a stranded `Reed, supra` means the book.
- A witness, a party or a code may be taken for an author. A stranded `Brown, supra` isn't flagged after `Brown Letter ¶ 4`, `Jo Brown, Decl. ¶ 4 (2020)` or `Brown Act § 5`, and the first two are indexed among the other authorities.
- A work's page isn't checked. `Kerr, 111 Mich. L. Rev. at 20` means an article that begins on page 311.

#### A citation goes unnoticed
It adds no page, and **an Id. after it means the citation before it.** These go unnoticed:
- A case with no report and no "No." before its date is missed, unless it follows a signal such as "See". Examples are `Doe v. Roe, 20-cv-123 (D. Mass. Jan. 2, 2020)`, `Doe v. Roe (D. Mass. Jan. 2, 2020) (No. 20-123)` and `Donoghue v. Stevenson, [1932] A.C. 562`. An Id. after one of these and `; B` means B.
- A case's bare name is missed where it could be prose or part of another name. An Id. means B after `Brown; B.`, `See Brown and B.` or `Compare Brown, which held so, with B.`, where `Brown at 5` is missed too. It means A after `Compare A, which held so, with Brown.`
- `Slip op. at 5` with no name, `Katz, infra, at 350` and `See supra note 4, at 350` are missed.
- Some typing slips hide a citation: an `Id` with neither a period nor a page, and the missing space of `so.Id.`, `U.S.at 350` or `at 350.the`.
- A work with no signal and no plain page is missed if it ends at its date, as `Adam Liptak, Justices Rule, N.Y. Times, June 22, 2018.` does. So is one that has a lower-case word other than a small one such as "of", is only one word, has a footnote just before its date, or follows a sentence that ends in an abbreviation such as "U.S."
- `4 William Blackstone, Commentaries *288` and `Jo Doe, Privacy, 130 Yale L.J. (forthcoming 2027)` are missed.
- A code is missed if it has unlisted initials with no periods and no §, and so are a bill with no section or date, and `tit. 8, § 102` with no code. In running prose, so are forms such as `MCL 750.316` and `Local Rule 56`, and `the Sup. Ct. Rule 10`.

#### Prose is taken for a source
It takes the next Id. from its case, and may get an entry too.
- A number before a year is taken for a page, as in `Stops rose to 12 (2019).`
- A heading that isn't in capitals may be taken for a work, as `Respondent Violated § 1983.` is. So may any heading that has the form of a dated title.
- `The Complaint, at 12 pages`, `Record High 12.`, `Act 2.`, `See T.L.O. 12 students agreed.` and any web address are taken for sources.

#### An Id. means the wrong one of the sources before it
- After `A (quoting B.` with its ")" missing, an Id. means B. If a stray ")" comes later, it can instead make an Id. pass over every case since the "(".
- After `A. (discussing B).`, an Id. means B. That stray period is only forgiven before "quoting" or "citing".
- After later history in words that aren't listed, as in `A, appeal pending, No. 90-12 (U.S. Oct. 1, 1991)`, an Id. means the later decision. That number is listed among the other authorities.
- After `A, available at https://x.gov/a.pdf`, an Id. means the address, which gets an entry of its own.
- A name before an Id. is ignored. After Katz and then Terry, `Katz, id. at 350` means Terry.
- An Id. that gives a new rule or section in some spellings means the old one. They are `Id. R. 404(b)`, `Id. at 404(b)` and `Id. Section 2705`.
- A comparison is cut short where its prose seems to end a sentence, as inside a quotation of two sentences or after an unusual abbreviation. An Id. then means its last source, and isn't flagged as ambiguous.
- A list is cut short in the same way by a "?" in a lower-case title, as in `Is privacy dead? A study`.

#### A page or an entry is missing
- A list of sections ends at a parenthetical or an "et seq.", or at a number after a semicolon that a word follows. The 1343 is missed in `§§ 1331 (federal question), 1343` and in `§§ 1331; 1343 give jurisdiction`, and an Id. after either means § 1331.
- `Restatement, supra, § 652C`, `124 Stat. at 120` and the `amend. V` of `U.S. Const. amend. IV; amend. V` add no page.
- A slip opinion's short citation adds no page if a date follows it, as in `Doe, slip op. at 5 (D. Mass. 2020)`. An explanation that ends in four digits, such as `(Congress acted in 1996)`, is taken for a date.
- A case with a blank docket number, such as `Doe v. Roe, No. ___ (U.S. 2020)`, isn't indexed.
- A work with one of the record's words in its title, such as `The 9/11 Commission Report`, isn't indexed.

#### Two authorities share one entry
- Two orders with the same docket number, court and date are one decision, as are two of one year if only the year is given. There's a warning only if their names are unrelated.
- Two denials of certiorari on one page of orders, such as `cert. denied, 510 U.S. 900`, are both listed under the first case's name.
- Two articles at the same volume and page are one, whatever their authors and titles.
- `26 C.F.R. § 1.501(c)(3)-1` and `26 C.F.R. § 1.501(c)(4)-1` are both `26 C.F.R. § 1.501`.
- `Title 18, U.S.C. § 1001` and `Title 29, U.S.C. § 1001` are both `U.S.C. § 1001`.
- `U.S. Const. amend IV` with no period, `amends. IV–VI` and `arts. I–III` are all listed as just `U.S. Const.` So is `U.S. Const., 14th Amend.`, among the other authorities.

#### One authority has two entries
A case's name alone is then flagged as ambiguous, if the brief uses it.
- A decision with only a docket number gets a second entry if its number, court or date is put in other words. Such pairs are `D. Mass.` and `Mass. Dist. Ct.`, `Jan. 2, 2020` and `January 2, 2020` or just `2020`, `No. 1:20-cv-123` and `No. 20-123`, `No. 20-123` and `Nos. 20-123, 20-124`, and two numbers in either order.
- A line break after the `20-` of `No. 20-cv-123` makes it `No. 20cv-123`.
- An explanation that ends in four digits is taken for a court and date, as in `Doe v. Roe, No. 20-123, slip op. at 5 (Fourth Amendment claim under § 1983)`. So is a filing's own date, as in `Brief for Petitioner at 3, Doe v. Roe, No. 20-123 (U.S. Jan. 2, 2020)`.
- A docket and a report are one entry only if they're cited together with the number, court and date, as in `No. 20-123, 2020 WL 55 (D. Mass. Jan. 2, 2020)`. A report after the date isn't joined.
- Two reports of a case are two entries until they're cited in parallel, as `392 U.S. 1` and `88 S. Ct. 1868` are.
- A parallel short citation with no second "at", as in `Terry, 392 U.S. at 21, 88 S. Ct. 1868`, adds a nameless case. An Id. after it is flagged as ambiguous.
- A second first page is flagged only under the very same name, so `Terry, 392 U.S. 21 (1968)` is a new entry. So is a nameless `2020 WL 7777, at *3`.
- Two names for a code make two codes. Such pairs are `Fed. R. Evid.` and `F.R.E.`, `Tex. Penal Code Ann.` and `Tex. Penal Code`, and `42 U.S.C.` and `42 U.S. Code`. A bare section that both have is flagged as ambiguous.
- `Exec. Order No. 13,769` and `Exec. Order No. 13769` are two entries, and so is one edition of a book by `Wayne R. LaFave` and by `LaFave`.
- A footnote's mark in plain digits becomes part of a section's number, as in `42 U.S.C. § 1983.5`.
- After "But see" or "But cf.", `Jo Doe, Is Privacy Dead? A Study, 12 Yale L.J. 100 (2020)` makes two entries, which part at the "?". After "See", it makes one.

#### An entry has the wrong name, number or group
If a name has lost words, a short citation by those words is flagged as stranded.
- A case's name can gain the last word of the sentence before, as after `See Katz.`, `He called the Feds.` or `He sued Acme Inc.` It can also gain words of a heading that isn't in capitals.
- A case's name can lose its first words. `In City of Ontario, Cal. v. Quon` gives `Cal. v. Quon`, `Doe 1 v. Apple Inc.` gives `Apple Inc.`, a sentence that opens with `Wham! Music v. Doe` gives `Music v. Doe`, and a blank line after `Bell Atlantic` leaves `Corp. v. Twombly`.
- A report can take a wrong name from prose. `In Terry v. Ohio, the Court relied on the Fourth Amendment, 392 U.S. 1 (1968)` is listed as `Fourth Amendment`, and `Unlike Olmstead v. United States, Katz concerned a phone booth. 389 U.S. 347` as Olmstead.
- A report has no name after `In re Order Under 18 U.S.C. § 2703(d)`, or if a heading spells the name another way than its sentence does, as `Katz v. U.S.` for `Katz v. United States`. Nor has later history after a short citation, as in `Ames, 1 F.3d at 3, aff'd, 2 U.S. 2`.
- A court with no year, as in `(1st Cir.), cert. denied`, is left out of its entry.
- A code's name can lose its first words. `Title VII § 703` is indexed as `VII § 703`, and `Americans with Disabilities Act § 102` as `Disabilities Act § 102`.
- A work's name can gain a word, such as "Professor" or the "U.S." that ended the sentence before. It loses its author if its title has an unusual lower-case word or a statute's citation.
- `§§ 2-207, 3-104` is read as two ranges, and the 12 of `§§ 1331, 1343; 12, however, lost` as a section.
- An entry's group goes by the words of its name. So `N.Y.C. Admin. Code` is among the regulations, `Agreement § 4` is a book, and the U.C.C., the Model Penal Code, `F.R.E. 403` and an undated `Tribe, American Constitutional Law § 12-1` are statutes.
- `Doe v. Roe No. 20-123 (D. Mass. 2020)`, with no comma, is among the other authorities.

### A sound citation or plain prose gets a warning
- `Turn at page 5.`, `See Part II.A, supra.` and `Mot. Summ. J. at 3` are flagged as stranded cases, and so an Id. after them is flagged too. A sentence with a listed verb, such as `Look at page 5.`, isn't.
- An abbreviation that isn't listed may end a sentence. In `See A; Texas Zyx. Project v. Orr, …`, "Texas Zyx." is flagged as stranded, and an Id. after it means the second case.
- `Doe v. Roe, No. 20-123, slip op. at 4, 2020 WL 55 (D. Mass. 2020)` is flagged as stranded, and its report has no name. `Doe v. Roe, No. 20-123, ECF No. 12 (D. Mass. 2020)` is read as a short citation and a filing.
- A short citation is flagged as stranded if a line breaks after the `20-` of its `No. 20-cv-123`.
- An Id. is flagged as ambiguous after `A, ECF No. 12` or `A, https://x.gov/a.pdf`. So it is after a filing's own Westlaw number, as in `Brief for Petitioner at 12, A (No. 35), 1967 WL 113605`, which is indexed as another case.
- `Id. tit. 10, § 5` is flagged, even where it's right. So is `Id. Rule 404`, whose page goes to the rule before it.
- An article with a case's name in its title may be taken for a case, as `Jo Roe, Rethinking Terry v. Ohio, 12 J. Crim. L. & Criminology 100 (1990)` is. Its journal is flagged as a reporter that isn't in the table, and it isn't indexed.

## Work on it
Run `stet test --fix` as you edit. A change has to pass `stet prove --thorough` and `stet test --thorough --scripts`.

| Where | What's there |
|-|-|
| citations.stet, findings.stet | The interface with its claims, and the types that it returns |
| reading/ | The code that turns text into citations. The top of reader.stet gives its layers, in the order to read them |
| resolving/ | The code that resolves them, from ledger.stet, and builds the index. fitting.stet, parallels.stet and the files named `*_rules.stet` state the proved rules, apart from that code |
| tests/ | A file for each subject. model.tests, lookup.tests, decisions.tests and authorities.tests have the plain models, and limits.tests has some of the limits above |
| samples.tests | The citations and helpers that the tests share |
| hosts/rust | The command and its tests, which test/hosts.sh runs |
