// Writes briefs whose meaning is known, and compares the library with a plain reading of SPEC.md.

import ../citations { Citation, Resolver, Target }
import ../samples

table Case | party: Str | volume: Int {
  ames     | "Ames"     | 1
  bell     | "Bell"     | 2
  cole     | "Cole"     | 3
}

type Cite = full(Case) | short(Case) | supra(Case) | id | other(Source)

// A source that isn't a case.
type Source = statute | section(Section, Spacing) | record(Spacing, u8) | publication(Publication)

table Spacing | space: Str {
  spaced      | " "
  tight       | ""
}

table Section | sign: Str | number: Str {
  whole       | "§"       | "2703"
  subsection  | "§"       | "2703(c)(1)(A)"
  lettered    | "§"       | "1997b"
  dotted      | "§"       | "1604.11(a)"
  commented   | "§"       | "402A cmt. b"
  onward      | "§"       | "2701 et seq."
  range       | "§§"      | "2703-2705"
  subsections | "§"       | "2703(a)–(b), (d)"
  several     | "§§"      | "2703(d), 2704, and 2705"
}

table Publication | title: Str                        | note: Str {
  entry           | "Search, Black's Law Dictionary"  | " (11th ed. 2019)"
  dictionary      | "Black's Law Dictionary"          | " (11th ed. 2019)"
  book            | "H.L.A. Hart, The Concept of Law" | " (1961)"
  essay           | "The Federalist No. 78"           | " (Alexander Hamilton)"
  article         | "Adam Liptak, Justices Rule, N.Y. Times, June 22, 2018, at A1" | ""
  abbreviated     | "Jo Doe, “Is It a Search?,” Wash. Post, Jan. 2, 2018, at B7" | ""
}

// Sentences that cite nothing.
table Prose              | sentences: Str {
  plain                  | "The Court's rule is settled.\nIt is so."
  ends_in_capital        | "It violates the Act."
  ends_in_quotation      | "It protects “the People.”"
  ends_in_section        | "She sued under § 1983."
  ends_in_sections       | "It conflicts with § 2703(c) and § 2000e."
  begins_with_section    | "§ 1983 gives a remedy."
  begins_with_sections   | "§ 1981 and § 1983, however, apply; but § 1985 doesn't."
  begins_like_signal     | "Generally, § 1983 applies. Citing § 1983, she sued."
  capital_before_section | "Does § 1983 apply? Congress's § 1983 does. Her § 2703(d) point is weak."
  describes_claim        | "Successful § 1983 claims are rare, like this Fourth Amendment § 1983 action."
  dated                  | "He testified on June 22, 1964, at 5. He moved to St. Louis (1965)."
  headings               | "Congress Did Not Act in 1968. The City Is Liable Under Section 1983 (Count II)."
}

// What stands between two citations.
type Link = sentence | prose(Prose) | semicolon | conjunction

// `page_break` says which of the citation's spaces, if any, is a page break.
type Step {
  link: Link,
  has_signal: Bool,
  cite: Cite,
  quoting: Case?,
  citing: Source?,
  page_break: u8,
}

type Meaning = case(Case) | other(Text) | ambiguous | stranded

type Model {
  text: Text = "",
  page: Int = 1,
  just_cited: List<Meaning> = [],
  // The meaning and the page of every citation.
  citations: List<(Meaning, Int)> = [],
}

fn written(cite: Cite) -> Text {
  match cite {
    :full(case) => "{case.party} v. Orr, {case.volume} U.S. 100 (1990)"
    :short(case) => "{case.party}, {case.volume} U.S. at 105"
    :supra(case) => "{case.party}, supra, at 105"
    :id => "id. at 105"
    :other(source) => source.written()
  }
}

fn Source.written(self) -> Text {
  match self {
    :statute => "42 U.S.C. § 1983"
    :section(section, spacing) => "{section.sign}{spacing.space}{section.number}"
    :record(spacing, page) => "R.{spacing.space}{page}"
    :publication(publication) => "{publication.title}{publication.note}"
  }
}

// Two citations are of one source if they have the same label.
fn Source.label(self) -> Text {
  match self {
    :statute | :section(_, _) => @written()
    :record(_, _) => "R."
    :publication(publication) => publication.title
  }
}

fn Model.meaning(self, cite: Cite) -> Meaning {
  match cite {
    :full(case) => :case(case)
    :short(case) | :supra(case) => if @citations.any(earlier => earlier.0 == :case(case)) {
      :case(case)
    } else {
      :stranded
    }
    :other(source) => :other(source.label())
    :id => {
      first = @just_cited.first() else return :stranded
      is_known = first is :case(_) | :other(_)
      if @just_cited.size == 1 {
        return if is_known { first } else { :stranded }
      }

      if is_known and @just_cited.all(source => source == first) { first } else { :ambiguous }
    }
  }
}

fn Model.write(edit self, step: Step) {
  meaning = @meaning(step.cite)
  if step.link is :sentence | :prose(_) { @just_cited = [] }
  @just_cited.push(meaning)
  (link, signal) = match step.link {
    :semicolon | :conjunction if @text.is_empty() => (copy "", "See")
    :sentence => (copy ".", " See")
    :prose(prose) => (". {prose.sentences}", " But see")
    :semicolon => (copy ";", " see also")
    :conjunction => (copy ", and", " also")
  }

  @text.add(if @text.ends_with(".") { link.trim_prefix(".") } else { link })
  if step.has_signal { @text.add(signal) }
  var citation = written(step.cite)
  if not step.has_signal { citation = citation.replace("id.", "Id.") }
  for at, word in citation.words().list() {
    breaks_page = at == Int(step.page_break % 12)
    if breaks_page { @page += 1 }
    @text.add(if breaks_page { "\n\u{c}{word}" } else { " {word}" })
    if at == 0 { @citations.push((meaning, @page)) }
  }

  if step.quoting is some(case) {
    @text.add(" (quoting {written(:full(case))})")
    @citations.push((:case(case), @page))
  }

  if step.citing is some(source) {
    @text.add(" (citing {source.written()})")
    @citations.push((@meaning(:other(source)), @page))
  }
}

fn meaning_of(target: Target) -> Meaning {
  match target {
    :case(report) => :case(
      Case.all.first_where(case => case.volume == report.volume) else panic("an unknown case")
    )
    :other_source(label) => :other(label)
    :unresolved(:ambiguous_id) => :ambiguous
    :unresolved(_) => :stranded
  }
}

test "the library agrees with a plain model" (steps: List<Step>) {
  var model = Model {}
  for step in steps { model.write(step) }

  var resolver = Resolver(samples.reporters())
  first = resolver.push(model.text.trim_suffix(".") + ".")
  ending = resolver.finish()
  citations: List<Citation> = first.citations + ending.findings.citations
  expect citations.map(citation => (meaning_of(citation.target), citation.span.start.page))
    == model.citations

  unresolved = citations.filter(citation => citation.target is :unresolved(_))
  expect (first.warnings + ending.findings.warnings).map(warning => warning.span)
    == unresolved.map(citation => citation.span)

  var index = List<(Text?, List<Int>)>()
  for case in Case.all {
    var pages = model.citations.filter(cited => cited.0 == :case(case)).map(cited => cited.1)
    pages.dedup()
    if not pages.is_empty() { index.push(("{case.party} v. Orr", pages)) }
  }

  expect ending.index.map(authority => (authority.name, authority.pages)) == index
}
