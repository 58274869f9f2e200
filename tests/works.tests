// How books, articles and other works are noticed and indexed, and how their shorthand is resolved.

import ../citations { Group, Problem }
import ../samples {
  ames, check, entry_of, katz, kerr, kerr_entry, last_entry, last_target, pages, problems, report,
  stranded, terry, us,
}

// Each is a citation, with its volume and its pinpoint between bars.
const works = """
  Orin S. Kerr, The Mosaic Theory, 111 Mich. L. Rev. 311|, 320–22 & n.4| (2012)
  Samuel D. Warren & Louis D. Brandeis, The Right to Privacy, 4 Harv. L. Rev. 193|, 195| (1890)
  Jo Doe, Liberty under Law, 4 Harv. L. Rev. 193|, 195|
  Jo Doe, Living with Katz, 3 J.L. & Econ. 1|, 5| (1960)
  Jo Doe, Note, Rule 11, 25 Yale J. on Reg. 1 (2008)
  Jo Doe, Speech, 10 U. Pa. J. Const. L. 1|, 5| (2008)
  Jo Doe, Genes, 9 Nature 5|, 6| (1990)
  |1 |Wayne R. LaFave, Search and Seizure| § 2.1(b)| (6th ed. 2020)
  |5B |Charles Alan Wright et al., Fed. Prac. & Proc.| §§ 1357, 1358| (3d ed. 2004)
  W. Page Keeton et al., Prosser and Keeton on the Law of Torts| § 30, at 164| (5th ed. 1984)
  Joseph Story, |3 |Commentaries on the Constitution| § 1895| (1833)
  Oliver Wendell Holmes, Jr., The Common Law| 1| (1881)
  Jo Doe, Criminal Law| § 5| (1990)
  Jo Doe, The Crisis of 1929| 12, 15–16| (1990)
  Black's Law Dictionary| 12| (11th ed. 2019)
  The Federalist No. 78|, at 465| (Alexander Hamilton) (Clinton Rossiter ed., 1961)
  Adam Liptak, Justices Rule, N.Y. Times, June 22, 2018|, at A1|
  S. Rep. No. 99-541|, at 3| (1986)
  123 Cong. Rec. 17,147|, 17,150| (1977)
  https://example.org/a
  """

test "an entry is its citation with its date, and without its pinpoint or a book's volume" {
  before = each("", "See ", "It violates the Fourth Amendment. ", "U.S. Const. amend. V. ")
  for work in works.lines() {
    entry = work.split('|').list().chunks(2).map(pair => pair[0]).join("")
    brief = "{before}⏎ {work.replace("|", "")}. ⏎ Id. § 7. ⏎ Id. at 5."
    expect (brief, report(brief).filter(line => not line.starts_with("U.S. Const.")))
      == (brief, ["{entry} [2, 3, 4]"])
    expect check(brief).index.last()?.group == :other_authorities
  }
}

test "an article is known by its volume, journal and first page" {
  again =
    each(kerr, "O. Kerr, Mosaic Theory, 111 Mich.L.Rev. 311 (2012)", "See 111 Mich. L. Rev. 311")
  expect report("{kerr}. ⏎ {again}.") == ["{kerr_entry} [1, 2]"]
  expect report("See 111 Mich. L. Rev. 311. ⏎ {kerr}.") == ["{kerr_entry} [1, 2]"]
  other =
    each(kerr.replace("111", "112"), kerr.replace("Mich.", "Minn."), kerr.replace("311", "312"))
  expect check("{kerr}. {other}.").index.size == 2
}

test "a book is known by its author, title and edition" {
  book = "Wayne R. LaFave, Search and Seizure"
  expect report("1 {book} § 2.1 (6th ed. 2020); 2 {book} 55 (6th ed. 2021). ⏎ Id.")
    == ["{book} (6th ed. 2020) [1, 2]"]
  other = each(
    "{book} § 2.1 (5th ed. 2012)",
    "Jo Doe, Search and Seizure § 2.1 (6th ed. 2020)",
    "Wayne R. LaFave, Arrest § 2.1 (6th ed. 2020)",
  )
  expect check("{book} § 2.1 (6th ed. 2020). {other}.").index.size == 2
}

test "a date with a day tells two works apart" {
  first = "Adam Liptak, Justices Rule, N.Y. Times (June 22, 2018)"
  second = "Adam Liptak, Justices Rule, N.Y. Times (June 23, 2018)"
  expect report("{first}. ⏎ {second}. ⏎ Liptak, supra.")
    == ["{first} [1]", "{second} [2]", "3: {Problem.ambiguous_source(first, second)}"]
}

test "a law that's cited by its page is in its own kind's group" {
  brief = "85 Fed. Reg. 12,345, 12,350 (Jan. 2, 2020). 26 Stat. 209. ⏎ Id. § 2."
  expect report(brief) == ["26 Stat. 209 [1, 2]", "85 Fed. Reg. 12,345 (Jan. 2, 2020) [1]"]
  expect check(brief).index.map(entry => entry.group) == [Group.statutes, :rules_and_regulations]
}

test "the record, filings and stray numbers stay out" {
  expect report("R. at 4. Id. at 5. Brown Decl. ¶ 4. Doe v. Roe, No. 20-123 (D. Mass. 2020).")
    == ["Doe v. Roe, No. 20-123 (D. Mass. 2020) [1]"]
  source = each(
    "J.A.4a",
    "2 Trial Tr. 55",
    "Declaration of Jo Brown (Jan. 2, 2020)",
    "It rose to 12 (2019)",
  )
  expect report("{ames}. {source}. ⏎ Id.") == ["{ames} [1]"]
}

const third_party =
  "Orin S. Kerr, The Case for the Third-Party Doctrine, 107 Mich. L. Rev. 561 (2009)"

test "an author's name means the earlier work, and is flagged before there's one" {
  (short, quoted) = each(
    ("Kerr, ⏎ supra, at 330", "Kerr"),
    ("See Orin Kerr, ⏎ supra note 3", "Orin Kerr"),
    ("Kerr, ⏎ 111 Mich. L. Rev. at 325", "Kerr, 111 Mich. L. Rev."),
    ("See 111 ⏎ Mich. L. Rev. at 325", "111 Mich. L. Rev."),
  )
  expect report("{kerr}. {ames}. ⏎ {short}. ⏎ Id.") == ["{ames} [1]", "{kerr_entry} [1, 2, 4]"]
  expect report("{short}. {kerr}.") == ["{kerr_entry} [2]", stranded(1, quoted)]
}

test "a case that has the name outweighs an author" {
  expect report("{kerr}. Kerr v. Orr, 1 U.S. 5. ⏎ Kerr, supra.")
    == ["Kerr v. Orr, 1 U.S. 5 [1, 2]", "{kerr_entry} [1]"]
  expect report("{kerr}. Kerr v. Orr, No. 20-123 (D. Mass. 2020). ⏎ Kerr, supra.")
    == ["Kerr v. Orr, No. 20-123 (D. Mass. 2020) [1, 2]", "{kerr_entry} [1]"]
}

test "with several works, it takes words of a title to pick one" {
  both = "{kerr}. {third_party}."
  expect report("{both} ⏎ Kerr, supra, at 322. ⏎ Kerr, ⏎ Mosaic Theory, supra, at 330.") == [
    "{third_party} [1]",
    "{kerr_entry} [1, 3]",
    "2: this could mean {kerr_entry} or {third_party}",
  ]

  short = each(
    "Kerr, The Case for the Third-Party Doctrine, supra",
    "Kerr, Doctrine, 107 Mich. L. Rev. at 565",
  )
  expect report("{both} ⏎ See {short}.") == ["{third_party} [1, 2]", "{kerr_entry} [1]"]
  expect report("{both} ⏎ Kerr, Arrest, supra.").last() == stranded(2, "Arrest")
}

test "an author before a case's name doesn't take its citation" {
  expect report("{kerr}. {terry}. ⏎ According to Kerr, Terry, supra, was wrong.")
    == ["Terry v. Ohio, 392 U.S. 1 (1968) [1, 2]", "{kerr_entry} [1]"]
}

test "an author before a case's name means the work, if its title has that name" {
  article = "Orin S. Kerr, Living with Katz, 3 Yale L.J. 1 (2008)"
  expect report("{katz}. {article}. ⏎ Kerr, Katz, supra, at 5. ⏎ Katz, supra, at 351.")
    == ["{katz} [1, 3]", "{article} [1, 2]"]
}

test "a volume needs that author's article in it" {
  short = each("Kerr, 107 Mich. L. Rev.", "Kerr, 111 Harv. L. Rev.", "Doe, 111 Mich. L. Rev.")
  expect report("{kerr}. ⏎ {short} at 325.") == ["{kerr_entry} [1]", stranded(2, short)]
}

test "a page picks among an author's articles in one volume" {
  reply = "Orin S. Kerr, A Reply, 111 Mich. L. Rev. 900 (2013)"
  expect report(
    "{kerr}. {reply}. ⏎ Kerr, 111 Mich. L. Rev. at 325. ⏎ Kerr, 111 Mich. L. Rev. at 900."
  ) == ["{reply} [1, 3]", "{kerr_entry} [1, 2]"]
}

test "a journal of any name has short citations" {
  journal = each("Harv. L. Rev.", "Mich.L.Rev.", "Yale L.J.", "J.L. & Econ.", "U. Pa. J. Const. L.")
  full = "Jo Doe & Al Roe, Costs, 3 {journal} 1 (1960)"
  short = each(
    "Doe & Roe, 3 {journal} at 6",
    "See Doe et al., 3 {journal} at 6",
    "Doe, supra, 3 {journal} at 6",
  )
  expect report("{full}. {ames}. ⏎ {short}.") == ["{ames} [1]", "{full} [1, 2]"]
  expect check("{short}.").findings.warnings.size == 1
}

test "a work that's cited again with no date is the same work" {
  book = "Wayne R. LaFave, Search and Seizure"
  short = each(
    "LaFave § 4.2",
    "See LaFave, Search and Seizure § 4.2",
    "LaFave, Search and Seizure, supra",
  )
  expect report("1 {book} § 2.1 (6th ed. 2020). ⏎ {short}.") == ["{book} (6th ed. 2020) [1, 2]"]
  expect report("{kerr}. ⏎ Kerr, 111 Mich. L. Rev. 325.") == ["{kerr_entry} [1, 2]"]
}

test "a web address after a work makes no second entry" {
  address = each(
    ", https://a.org/b",
    ", available at www.a.org",
    " (so), https://a.org [https://perma.cc/AB]",
  )
  expect report("Jo Doe, Torts 5 (2018){address}. ⏎ Id.") == ["Jo Doe, Torts (2018) [1, 2]"]
}

expect report("See https://a.org, https://b.org.") == ["https://a.org [1]", "https://b.org [1]"]

test "an Id. after a book or an article with no signal or plain page means that source" {
  source = each(
    "Search, Black's Law Dictionary (11th ed. 2019).",
    "Adam Liptak, Justices Rule, N.Y. Times, June 22, 2018, at A1.",
    "The Federalist No. 78 (Alexander Hamilton).",
  )
  ending = check("{terry}. \u{c} It is so. {source} It is plain. Id.")
  expect pages(ending) == [[1], [2]] and ending.findings.warnings.is_empty()
  [_, other, id] = ending.findings.citations else panic("expected three citations")
  expect entry_of(ending, other.target) == source.trim_suffix(".").trim_suffix(", at A1")
  expect id.target == other.target
}

test "a publication is noticed alone, and in a list with a case" {
  source = each(
    "Adam Liptak, Justices Rule, N.Y. Times, Sept. 22, 2018, at A1, A5",
    "Adam Liptak, Justices Rule, N.Y. Times (June 22, 2018)",
    "The Federalist No. 78, at 465 (Alexander Hamilton) (Clinton Rossiter ed., 1961)",
    "Jo Doe, Rethinking Roe v. Wade (1989)",
  )
  expect last_entry("{ames}. {source}. Id.")
    == source.replace(", at A1, A5", "").replace(", at 465", "")
  link = each("; ", ", ", ", with ")
  expect last_target("{ames}{link}{source}. Id.") == :unresolved(:ambiguous_id)
  expect last_target("{source}{link}{ames}. Id.") == :unresolved(:ambiguous_id)
}

expect last_target("{ames}; Jo Doe, A Title with No Page. Id.") == :unresolved(:ambiguous_id)
expect last_entry("Jo Doe, Torts (2018), www.example.org/a (so). Id.") == "Jo Doe, Torts (2018)"
expect last_entry("{ames}. Jo Doe, Torts (2018) [hereinafter Torts]. Id.") == "Jo Doe, Torts (2018)"

test "a date or a heading isn't a publication" {
  ending = check(
    "{terry}. \u{c} Officer McFadden testified on June 22, 1964, at noon. Congress Did Not Act. Id. at 22."
  )
  expect ending.findings.citations.map(citation => citation.target) == [us(392, 1), us(392, 1)]
  expect pages(ending) == [[1, 2]] and ending.findings.warnings.is_empty()
}

test "a title in prose, or a case's name with its year, isn't a publication" {
  prose = each(
    "In The Federalist No. 78 (Alexander Hamilton), he said so.",
    "Congress passed the Stored Communications Act (1986).",
    "On June 22, 1964, at 5 p.m., he ran.",
    "Congress Did Not Act (Again).",
    "Ames v. Orr (1990).",
    "Ames (1990).",
    "See Ames (1990).",
  )
  expect last_target("{ames}. {prose} Id.") == us(1, 100)
}

test "a name alone still means an article's author" {
  brief =
    "Orin S. Kerr, The Mosaic Theory, 111 Mich. L. Rev. 311, 320 (2012). \u{c} Kerr, supra, at 322."
  expect last_entry(brief) == "Orin S. Kerr, The Mosaic Theory, 111 Mich. L. Rev. 311 (2012)"
    and problems(brief).is_empty()
}

expect last_entry("Jo Doe, On Torts 5 (1984). {ames}. Doe, supra, at 6.")
  == "Jo Doe, On Torts (1984)"

expect last_entry("Jo Doe, Torts (2018). {ames}. Doe, supra.") == "Jo Doe, Torts (2018)"

expect last_target("Jo Doe, On Brown 5 (1984). Brown, supra.")
  == :unresolved(:no_earlier_citation("Brown"))
