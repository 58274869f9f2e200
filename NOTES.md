# Notes

## Open questions
- **Should statutes be in the index?** SPEC.md speaks only of cases and their reporters, so the index lists cases. Statutes, the record and other sources are still noticed, so that an Id. after one isn't tied to an earlier case.
- **Is `A (quoting B)` or `A, aff'd, B` a citation of several sources?** Here it isn't, and an Id. after it means A, as in Bluebook rule 4.1. B is still indexed.
- **Is a name in running prose, as in "the Brown court", a citation?** Here it isn't, since plain text can't tell the case from the person. Its page isn't indexed.

## Rules that must always hold
1. Shorthand only ever resolves to a case that was cited in full earlier.
2. An Id. means the source just cited. After a citation of several sources, it's flagged as ambiguous.
3. Shorthand that can't be resolved always gets a warning, at the place where it stands.
4. The index lists each authority once, with exactly the pages on which its resolved citations begin.
5. The results are the same however the text is cut into pieces.
