// How books, articles and other works are indexed.

import ../citations { Group }
import ../samples { ames, check, kerr, report }

const mosaic = "Orin S. Kerr, The Mosaic Theory, 111 Mich. L. Rev. 311 (2012)"

// Each is a citation, with its volume and its pinpoint between bars.
const works = """
  Orin S. Kerr, The Mosaic Theory, 111 Mich. L. Rev. 311|, 320–22 & n.4| (2012)
  Samuel D. Warren & Louis D. Brandeis, The Right to Privacy, 4 Harv. L. Rev. 193|, 195| (1890)
  Jo Doe, Liberty under Law, 4 Harv. L. Rev. 193|, 195|
  Jo Doe, Living with Katz, 3 J.L. & Econ. 1|, 5| (1960)
  Jo Doe, Note, Rule 11, 25 Yale J. on Reg. 1 (2008)
  Jo Doe, Speech, 10 U. Pa. J. Const. L. 1|, 5| (2008)
  Jo Doe, Genes, 9 Nature 5|, 6| (1990)
  |1 |Wayne R. LaFave, Search and Seizure| § 2.1(b)| (6th ed. 2020)
  |5B |Charles Alan Wright et al., Fed. Prac. & Proc.| §§ 1357, 1358| (3d ed. 2004)
  W. Page Keeton et al., Prosser and Keeton on the Law of Torts| § 30, at 164| (5th ed. 1984)
  Joseph Story, |3 |Commentaries on the Constitution| § 1895| (1833)
  Oliver Wendell Holmes, Jr., The Common Law| 1| (1881)
  Jo Doe, Criminal Law| § 5| (1990)
  Jo Doe, The Crisis of 1929| 12, 15–16| (1990)
  Black's Law Dictionary| 12| (11th ed. 2019)
  The Federalist No. 78|, at 465| (Alexander Hamilton) (Clinton Rossiter ed., 1961)
  Adam Liptak, Justices Rule, N.Y. Times, June 22, 2018|, at A1|
  S. Rep. No. 99-541|, at 3| (1986)
  123 Cong. Rec. 17,147|, 17,150| (1977)
  https://example.org/a
  """

test "an entry is its citation with its date, and without its pinpoint or a book's volume" {
  before = each("", "See ", "It violates the Fourth Amendment. ", "U.S. Const. amend. V. ")
  for work in works.lines() {
    entry = work.split('|').list().chunks(2).map(pair => pair[0]).join("")
    brief = "{before}⏎ {work.replace("|", "")}. ⏎ Id. § 7. ⏎ Id. at 5."
    expect (brief, report(brief).filter(line => not line.starts_with("U.S. Const.")))
      == (brief, ["{entry} [2, 3, 4]"])
    expect check(brief).index.last()?.group == :other_authorities
  }
}

test "an article is known by its volume, journal and first page" {
  again =
    each(kerr, "O. Kerr, Mosaic Theory, 111 Mich.L.Rev. 311 (2012)", "See 111 Mich. L. Rev. 311")
  expect report("{kerr}. ⏎ {again}.") == ["{mosaic} [1, 2]"]
  expect report("See 111 Mich. L. Rev. 311. ⏎ {kerr}.") == ["{mosaic} [1, 2]"]
  other =
    each(kerr.replace("111", "112"), kerr.replace("Mich.", "Minn."), kerr.replace("311", "312"))
  expect check("{kerr}. {other}.").index.size == 2
}

test "a book is known by its author, title and edition" {
  book = "Wayne R. LaFave, Search and Seizure"
  expect report("1 {book} § 2.1 (6th ed. 2020); 2 {book} 55 (6th ed. 2021). ⏎ Id.")
    == ["{book} (6th ed. 2020) [1, 2]"]
  other = each(
    "{book} § 2.1 (5th ed. 2012)",
    "Jo Doe, Search and Seizure § 2.1 (6th ed. 2020)",
    "Wayne R. LaFave, Arrest § 2.1 (6th ed. 2020)",
  )
  expect check("{book} § 2.1 (6th ed. 2020). {other}.").index.size == 2
}

test "a law that's cited by its page is in its own kind's group" {
  brief = "85 Fed. Reg. 12,345, 12,350 (Jan. 2, 2020). 26 Stat. 209. ⏎ Id. § 2."
  expect report(brief) == ["26 Stat. 209 [1, 2]", "85 Fed. Reg. 12,345 (Jan. 2, 2020) [1]"]
  expect check(brief).index.map(entry => entry.group) == [Group.statutes, :rules_and_regulations]
}

test "the record, filings, docket numbers and stray numbers stay out" {
  expect report("R. at 4. Id. at 5. Brown Decl. ¶ 4. Doe v. Roe, No. 20-123 (D. Mass. 2020).")
    .is_empty()
  source = each(
    "J.A.4a",
    "2 Trial Tr. 55",
    "Declaration of Jo Brown (Jan. 2, 2020)",
    "It rose to 12 (2019)",
  )
  expect report("{ames}. {source}. ⏎ Id.") == ["{ames} [1]"]
}
