# Running Citation Resolver

A library for Rust programs that checks the citations in a legal brief. You give it a table of reporter abbreviations and push the text in pieces, with a form feed at each page break. It ties each short citation and each *Id.* to the case it means, warns about those that editing has stranded, and ends with an index of authorities.

## Try it
Build the crate, and run the small caller in hosts/rust on the demo brief:

```sh
stet release citations.stet --lib rust -o dist/rust
cargo run --quiet --manifest-path hosts/rust/Cargo.toml -- demo/reporters.txt demo/brief.txt
```
```text
page 2, line 3: Id. is ambiguous, since the citation before it has several sources
page 2, line 4: no earlier full citation matches "Hazelwood, 484 U.S."
page 3, line 1: this refers to 141 S. Ct. 2038, which doesn't have the page or section cited
page 3, line 3: "F3rd." isn't in the table of reporters

Index of authorities

Cases
Bethel Sch. Dist. No. 403 v. Fraser, 478 U.S. 675 (1986) ... 2
…
Tinker v. Des Moines Indep. Cmty. Sch. Dist., 393 U.S. 503 (1969) ... 1, 3
```
It exits with 1 if there were warnings, and with 2 if it couldn't check the brief.

## Call it
Add `stet_citations = { path = "dist/rust" }` to your dependencies.

```rust
use stet_citations::{Reporter, Resolver};

fn main() -> Result<(), Box<dyn std::error::Error>> {
    let table = [Reporter { abbreviation: "U.S.".into(), variants: vec![] }];
    let mut resolver = Resolver::new(&table)?;
    let mut warnings = Vec::new();
    for piece in ["Roe, 410 U.S. at 153. Roe v. Wade, 410 U.", "S. 113 (1973).\x0cId. at 153."] {
        warnings.extend(resolver.push(piece)?.warnings);
    }
    let ending = resolver.finish()?;
    warnings.extend(ending.findings.warnings); // The last sentence's arrive here.

    for warning in &warnings {
        // page 1: no earlier full citation matches "Roe, 410 U.S."
        println!("page {}: {}", warning.span.start.page, warning.problem);
    }
    for authority in &ending.index {
        // Roe v. Wade, 410 U.S. 113 (1973) [1, 2]
        println!("{authority} {:?}", authority.pages);
    }
    Ok(())
}
```
Each call also returns the citations that it found, with what each means. A citation or a warning has its page, its line and its bytes in your text. findings.stet describes every field and warning.

Push only the body of the brief. Leave out running headers and page numbers, and the student's own table of authorities, which would count as citing every case in full.

## What it reads
| Form | Examples |
|-|-|
| Full | `Brown v. Board, 347 U.S. 483, 495, 74 S. Ct. 686 (1954)`, `In re Gault, 387 U.S. 1` |
| Short | `Brown, 347 U.S. at 495`, `347 U.S. at 495`, `Brown, supra`, `Brown at 495`, `Brown, slip op. at 5`, `See Brown.`, `Compare Brown, with Gault.` |
| Id. | `Id.`, `id. at 495`, `Ibid.` |
| Other sources, which an Id. can mean but the index leaves out | `42 U.S.C. § 1983`, `Del. Code Ann. tit. 8, § 102`, `§ 2703(d)` outside running prose, `R. at 12`, `J.A.15`, a book or an article |

A statute is noticed anywhere if its code's name is followed by `§`, or by an abbreviation such as `tit.`, `ch.` or `art.` and a number. Other forms, such as `MCL 750.316`, `Pen. Code, § 187` and `Penal Code section 187`, are noticed outside running prose, if the name has dotted initials or one of the code words in reading/vocabulary.stet. That misses any other initials with no periods, a bill with no section or date, and `tit. 8, § 102` with no code.

The record is noticed anywhere in its plain forms, such as `R. at 12`. Others, such as `Pet. App. at 4a`, `Ex. A`, `2-ER-104` and `Brief for Petitioner at 12`, are noticed outside running prose, if they have one of the record's words in reading/vocabulary.stet. A title with an unusual abbreviation, as in `Mot. Summ. J. at 3`, is flagged as a stranded case.

A filing's own Westlaw number, as in `Brief for Petitioner at 12, A v. B, … (No. 35), 1967 WL 113605`, is read as another case, so an Id. after it is flagged.

A witness's or a party's name is taken for an author's if none of the record's words comes before the source's first comma, as in `Brown Letter ¶ 4` or `Jo Brown, Decl. ¶ 4 (2020)`. So is a word of a code's name, as in `Brown Act § 5`. A stranded `Brown, supra` then gets no warning.

A book or an article with no signal before it and no plain page is noticed by one rule. It stands as a citation, is capitalized as a title, has a year or a "No.", and ends with a parenthesis or with "at" and a page:
- `Search, Black's Law Dictionary (11th ed. 2019).`
- `Adam Liptak, Justices Rule, N.Y. Times, June 22, 2018, at A1.`
- `The Federalist No. 78 (Alexander Hamilton).`

A heading of that form is taken for a source too. The rule misses a title that ends at its date, as `…, June 22, 2018.` does, has a lower-case word other than a small one such as "of", is only one word, or follows a sentence that ends in an abbreviation such as "U.S." **An Id. after a source that goes unnoticed means the citation before that source, with no warning.** If that's a case, the Id.'s page is indexed for it.

Later history is known by the words in reading/vocabulary.stet. After another wording, an Id. means the later decision.

A case's bare name goes unnoticed where it could be prose or part of another name, as in `Brown; B.` or `See Brown and B.` An Id. after those means B. So it does after `Compare Brown, which held so, with B.`, where `Brown at 5` would go unnoticed too, and after `Compare A, which held so, with Brown.` it means A.

A comparison is cut short where its prose seems to end a sentence, as inside a quotation of two sentences or after an unusual abbreviation. An Id. then means the last source, with no warning.

One common word is enough to match a name in the same volume, so a stranded `City of Chicago, 529 U.S. at 600` means City of Erie, 529 U.S. 277, with no warning.

A case with only a docket number, as in `Doe v. Roe, No. 20-123 (D. Mass. 2020)`, counts as a source that isn't a case. An Id. can mean it, but it stays out of the index, with no warning.

A second first page is flagged only under the same name. After Terry v. Ohio, 392 U.S. 1, `Terry, 392 U.S. 21 (1968)` is a second entry in the index, with no warning.

Some prose is taken for a source, and so takes the next Id. from its case, with no warning: a number before a year, as in `rose to 12 (2019)`, a web address, `The Complaint, at 12 pages`, `Act 2.` as a sentence, and `See T.L.O. 12 students agreed.`

Some typing slips go unnoticed too: an `Id` with neither a period nor a page, `so.Id.` with no space, and a period before a parenthetical that doesn't open with "quoting" or "citing", as in `A. (discussing B).`, after which an Id. means B.

Plain text doesn't mark where a name or a sentence begins, so that's judged from capitals and the words in reading/vocabulary.stet. An unusual name may gain a word, as after a heading that isn't in capitals, or lose some, as `In City of Ontario, Cal. v. Quon` does in prose. A short citation by the lost words is then flagged. NOTES.md has the finer rules.

## What's proved
These hold for any text, of the citations that `push` and `finish` return. They begin from what was read: each citation's form, name, volume, pages and parallel reports. They say nothing about a citation that goes unnoticed.

**Shorthand and warnings**
- Shorthand only ever resolves to a case that an earlier citation gave in full.
- Every citation that isn't resolved has a warning at the same place.

**Id.**
- An Id. after a citation of several sources is flagged as ambiguous. An Id. that resolves means the source just cited, so it never means a case if a statute or the like was just cited.
- An Id. after one source always resolves if that source did. The exception is an Id. in a parenthetical, which is flagged as ambiguous if that citation's parentheticals or history have cited another source.
- Within a sentence, whether a citation stands alone, is cited together with the last or only describes it follows the rules in NOTES.md. That takes on trust where a sentence or a parenthetical ends, which words are signals or later history, and which case a filing was filed in.

**Short citations**
- One that resolves to a case means a case that was cited in its volume, if it gives one. If it gives a name, the case has a like name or none. `A v. B` with no volume never means B v. A.
- One that fits just one earlier case, by the rules in NOTES.md, resolves to it. One that fits several is flagged as ambiguous, unless its page picks one. One that fits none is flagged, unless it's a name alone that's taken for an author's.
- If its name appears word for word in that of a case in its volume, it never means a case without that name, whatever its page.
- One that gives a case's name, its volume and a page always means that case, if the page is at or after the case's first, and before that of the next case cited in the volume. It may be that next case's first page, if that case doesn't have the name too. The check of its page then finds nothing wrong. That it gets no warning at all is only tested.

**The index**
- Every case that a citation resolves to is in exactly one entry, and there are no other entries. An entry has exactly the pages on which its citations begin, in order.
- Two reports are in one entry exactly when they were cited in parallel, directly or through other reports.

## What's only tested
- Finding the citations, including those of sources that aren't cases, with their forms, names, numbers and places, and which reports are written in parallel.
- Where sentences and parentheticals end, which words are later history, which citations are comparisons or filings in another case, and that prose isn't taken for a citation.
- Which words are too common to make two names alike, and when a name is an author's and not a witness's.
- The names and order in the index, which warning a stranded short citation gets, and the warnings on citations that do resolve, such as the one for a second first page.
- That the results don't depend on where the text is cut, and that no text makes a call abort. Positions and lookups are checked at run time.

| Tests | What they try |
|-|-|
| citations.tests | Examples of each rule, and of the limits above |
| tests/model.tests | Generated briefs with lists, comparisons, parentheticals, history and prose, against a plain model of each citation's text, form, role, meaning and page |
| tests/lookup.tests | Generated parallel reports and short citations that share names and volumes, against a plain search for each one's meaning and warnings |
| tests/comparisons.tests | Generated comparisons with prose, parentheticals and history, and the ways in which their sentences end |
| tests/parentheticals.tests | Generated parentheticals after a stray period, against the same text without it |
| tests/pinpoints.tests | Generated pinpoints, with ranges, footnotes and blanks, in each form of citation |
| tests/unreported.tests | Generated citations with docket numbers, blank reports and courts' own numbers |
| tests/record.tests | Generated citations of the record and of filings, alone, in lists and in parentheticals, and names that they share with cases and authors |
| tests/filings.tests | Generated filings in other cases, with each kind of title, page and case |
| tests/history.tests | 36 wordings of later history, in and out of parentheticals |
| tests/naming.tests | Names with commas, numbers and declared short names, broken across a line at each word |
| tests/statutes.tests | About 100 shapes of statute and rule, alone, in lists and in parentheticals |
| tests/scrambled.tests | Scrambled text, cut anywhere |
| test/hosts.sh | The Rust caller, with a brief of 10,000 pages, which a release checks in about half a second |

All of their text was written for the tests. None is from a real brief.
