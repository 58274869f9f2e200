// Writes briefs whose meaning is known, and compares the library with a plain reading of SPEC.md.

import ../citations { Citation, Resolver, Target }
import ../samples

table Case | party: Str | volume: Int {
  ames     | "Ames"     | 1
  bell     | "Bell"     | 2
  cole     | "Cole"     | 3
}

type Cite = full(Case) | short(Case) | supra(Case) | id | statute

// What stands between two citations.
type Link = sentence | prose | semicolon

// `page_break` says which of the citation's spaces, if any, is a page break.
type Step { link: Link, cite: Cite, quoting: Case?, page_break: u8 }

type Meaning = case(Case) | statute | ambiguous | stranded

type Model {
  text: Text = "",
  page: Int = 1,
  just_cited: List<Meaning> = [],
  // The meaning and the page of every citation.
  citations: List<(Meaning, Int)> = [],
}

fn written(cite: Cite) -> Text {
  match cite {
    :full(case) => "{case.party} v. Orr, {case.volume} U.S. 100 (1990)"
    :short(case) => "{case.party}, {case.volume} U.S. at 105"
    :supra(case) => "{case.party}, supra, at 105"
    :id => "id. at 105"
    :statute => "42 U.S.C. § 1983"
  }
}

fn Model.meaning(self, cite: Cite) -> Meaning {
  match cite {
    :full(case) => :case(case)
    :short(case) | :supra(case) => if @citations.any(earlier => earlier.0 == :case(case)) {
      :case(case)
    } else {
      :stranded
    }
    :statute => :statute
    :id => {
      first = @just_cited.first() else return :stranded
      is_known = first is :case(_) | :statute
      if @just_cited.size == 1 {
        return if is_known { first } else { :stranded }
      }

      if is_known and @just_cited.all(source => source == first) { first } else { :ambiguous }
    }
  }
}

fn Model.write(edit self, step: Step) {
  meaning = @meaning(step.cite)
  if step.link != :semicolon { @just_cited = [] }
  @just_cited.push(meaning)
  @text.add(match step.link {
    :sentence => ". See"
    :prose => ". The Court's rule is settled.\nIt is so. But see"
    :semicolon => "; see also"
  })

  for at, word in written(step.cite).words().list() {
    breaks_page = at == Int(step.page_break % 12)
    if breaks_page { @page += 1 }
    @text.add(if breaks_page { "\n\u{c}{word}" } else { " {word}" })
    if at == 0 { @citations.push((meaning, @page)) }
  }

  if step.quoting is some(case) {
    @text.add(" (quoting {written(:full(case))})")
    @citations.push((:case(case), @page))
  }
}

fn meaning_of(target: Target) -> Meaning {
  match target {
    :case(report) => :case(
      Case.all.first_where(case => case.volume == report.volume) else panic("an unknown case")
    )
    :other_source(_) => :statute
    :unresolved(:ambiguous_id) => :ambiguous
    :unresolved(_) => :stranded
  }
}

test "the library agrees with a plain model" (steps: List<Step>) {
  var model = Model {}
  for step in steps { model.write(step) }

  var resolver = Resolver(samples.reporters())
  first = resolver.push(model.text + ".")
  ending = resolver.finish()
  citations: List<Citation> = first.citations + ending.findings.citations
  expect citations.map(citation => (meaning_of(citation.target), citation.span.start.page))
    == model.citations

  unresolved = citations.filter(citation => citation.target is :unresolved(_))
  expect (first.warnings + ending.findings.warnings).map(warning => warning.span)
    == unresolved.map(citation => citation.span)

  var index = List<(Text?, List<Int>)>()
  for case in Case.all {
    var pages = model.citations.filter(cited => cited.0 == :case(case)).map(cited => cited.1)
    pages.dedup()
    if not pages.is_empty() { index.push(("{case.party} v. Orr", pages)) }
  }

  expect ending.index.map(authority => (authority.name, authority.pages)) == index
}
