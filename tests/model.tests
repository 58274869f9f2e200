// Writes briefs whose meaning is known, and compares the library with a plain reading of SPEC.md.

import ../citations { Ending, Form, Role, Target }
import ../samples { check, entry_of }

// One with no volume has only a docket number.
table Case | party: Str | volume: Int? {
  ames     | "Ames"     | 1
  bell     | "Bell"     | 2
  cole     | "Cole"     | 3
  dale     | "Dale"     | none
}

type Cite = full(Case) | short(Case) | supra(Case) | id(Pinpoint) | other(Source)

table Pinpoint | words: Str {
  pinned       | " at 105"
  unpinned     | ""
}

// A source that isn't a case.
type Source =
  | statute(Statute)
  | section(Section, Spacing)
  | record(Spacing, u8)
  | publication(Publication)

// statutes.tests has many more.
table Statute | words: Str                     | subsections: Str {
  federal     | "42 U.S.C. § 1983"             | ""
  titled      | "Del. Code Ann. tit. 8, § 102" | "(b)(7)"
  chaptered   | "G.L. c. 265, § 1"             | ""
  signless    | "720 ILCS 5/9-1"               | ""
  with_comma  | "Code Civ. Proc., § 425.16"    | ""
  range       | "18 U.S.C. §§ 2701–2712"       | ""
  regulation  | "40 C.F.R. pt. 60"             | ""
  rule        | "Fed. R. Crim. P. 11"          | ""
}

table Spacing | space: Str {
  spaced      | " "
  tight       | ""
}

// `entry` is what a section is indexed as, once the range that takes it in has been cited.
table Section | sign: Str | number: Str        | entry: Str? {
  whole       | "§"       | "2703"             | "18 U.S.C. §2703"
  subsection  | "§"       | "2703(c)(1)(A)"    | "18 U.S.C. §2703"
  lettered    | "§"       | "1997b"            | none
  dotted      | "§"       | "1604.11(a)"       | none
  commented   | "§"       | "402A cmt. b"      | none
  onward      | "§"       | "2701 et seq."     | "18 U.S.C. §2701"
  range       | "§§"      | "2703-2705"        | "18 U.S.C. §§2703-2705"
  subsections | "§"       | "2703(a)–(b), (d)" | "18 U.S.C. §2703"
  // Two more sections follow this one.
  several     | "§§"      | "2703(d)"          | "18 U.S.C. §2703"
}

table Publication | title: Str                        | note: Str {
  entry           | "Search, Black's Law Dictionary"  | " (11th ed. 2019)"
  dictionary      | "Black's Law Dictionary"          | " (11th ed. 2019)"
  book            | "H.L.A. Hart, The Concept of Law" | " (1961)"
  essay           | "The Federalist No. 78"           | " (Alexander Hamilton)"
  article         | "Adam Liptak, Justices Rule, N.Y. Times, June 22, 2018, at A1" | ""
  abbreviated     | "Jo Doe, “Is It a Search?,” Wash. Post, Jan. 2, 2018, at B7" | ""
}

// Sentences that cite nothing.
table Prose              | sentences: Str {
  plain                  | "The Court's rule is settled.\nIt is so."
  ends_in_capital        | "It violates the Act."
  ends_in_quotation      | "It protects “the People.”"
  ends_in_section        | "She sued under § 1983."
  ends_in_sections       | "It conflicts with § 2703(c) and § 2000e."
  begins_with_section    | "§ 1983 gives a remedy."
  begins_with_sections   | "§ 1981 and § 1983, however, apply; but § 1985 doesn't."
  begins_like_signal     | "Generally, § 1983 applies. Citing § 1983, she sued."
  capital_before_section | "Does § 1983 apply? Congress's § 1983 does. Her § 2703(d) point is weak."
  describes_claim        | "Successful § 1983 claims are rare, like this Fourth Amendment § 1983 action."
  dated                  | "He testified on June 22, 1964, at 5. He moved to St. Louis (1965)."
  headings               | "Congress Did Not Act in 1968. The City Is Liable Under Section 1983 (Count II)."
}

// What stands between two citations.
type Link =
  | sentence
  | prose(Prose)
  // The next sentence is in parentheses.
  | parenthesis
  // The next sentence is "Compare A, with B".
  | comparison(Cite)
  // The same, with prose between them.
  | long_comparison(Cite)
  // The next sentence has two citations that aren't cited together.
  | clauses(Cite)
  | semicolon
  | conjunction
  | as_well_as

table History | words: Str {
  affirmed    | ", aff'd,"
  denied      | ", cert. denied,"
  mixed       | ", aff'd in part and rev'd in part on other grounds,"
  divided     | ", aff'd by an equally divided Court,"
  summary     | ", summarily aff'd,"
  petitioned  | ", petition for cert. filed,"
  added       | ", and cert. denied,"
}

// Short lists keep the test quick.
type Cites = List<Cite> where it.size <= 3

type Step {
  link: Link,
  has_signal: Bool,
  cite: Cite,
  has_brackets: Bool,
  quoting: Case?,
  citing: Cites,
  history: History?,
  overruled_by: Case?,
  // Says which of the step's spaces, if any, is a page break.
  page_break: u8,
}

type Meaning = case(Case) | later_decision | other(Text) | ambiguous | stranded

type Written { text: Text, page: Int, form: Form, role: Role, meaning: Meaning }

type Model {
  text: Text = "",
  page: Int = 1,
  words_left_on_page: Int = 0,
  is_in_parentheses: Bool = false,
  just_cited: List<Meaning> = [],
  // What the last citation's parentheticals and history have cited.
  asides: List<Meaning> = [],
  citations: List<Written> = [],
}

table form(cite: Cite) -> Form {
  :full(_)               => :full
  :short(_) or :supra(_) => :short
  :id(_)                 => :id
  :other(_)              => :other
}

fn written(cite: Cite) -> Text {
  match cite {
    :full(case) => if case.volume is some(volume) {
      "{case.party} v. Orr, {volume} U.S. 100 (1990)"
    } else {
      "{case.party} v. Orr, No. 90-4, slip op. at 5 (D. Mass. Jan. 2, 1990)"
    }
    :short(case) => if case.volume is some(volume) {
      "{case.party}, {volume} U.S. at 105"
    } else {
      "{case.party}, No. 90-4, slip op. at 5"
    }
    :supra(case) => "{case.party}, supra, at 105"
    :id(pinpoint) => "id.{pinpoint.words}"
    :other(source) => source.written()
  }
}

fn Source.written(self) -> Text {
  match self {
    :statute(statute) => "{statute.words}{statute.subsections}"
    :section(section, spacing) => "{section.sign}{spacing.space}{section.number}"
    :record(spacing, page) => "R.{spacing.space}{page}"
    :publication(publication) => publication.title
  }
}

// Two citations are of one source if they have the same label.
fn Source.label(self) -> Text {
  match self {
    :record(_, _) => "R."
    :statute(statute) => statute.words
    :publication(publication) => "{publication.title.cut_text(", at ").0}{publication.note}"
    :section(_, _) => @written()
  }
}

fn Model.meaning(self, cite: Cite, role: Role) -> Meaning {
  match cite {
    :full(case) => :case(case)
    :short(case) | :supra(case) => if @citations.any(earlier => earlier.meaning == :case(case)) {
      :case(case)
    } else {
      :stranded
    }
    :other(:section(section, _)) => @meaning_of_section(section.entry)
    :other(source) => other(source.label())
    :id(_) => meaning_of_id(if role == :aside { @just_cited + @asides } else { @just_cited })
  }
}

fn Model.meaning_of_section(self, entry: Str?) -> Meaning {
  has_range = @citations.any(earlier => earlier.meaning == other(Statute.range.words))
  if has_range and entry is some(name) { other(name) } else { :stranded }
}

// An entry is spaced as it was first cited.
fn other(label: Str) -> Meaning { :other(label.replace("§ ", "§")) }

fn meaning_of_id(sources: [Meaning]) -> Meaning {
  first = sources.first() else return :stranded
  is_known = first is :case(_) | :other(_)
  if sources.size == 1 {
    return if is_known { first } else { :stranded }
  }

  if is_known and sources.all(source => source == first) { first } else { :ambiguous }
}

fn Model.write(edit self, step: Step) {
  @words_left_on_page = Int(step.page_break % 24)
  link = if @text.is_empty() and step.link is :semicolon | :conjunction | :as_well_as {
    Link.sentence
  } else {
    step.link
  }

  @write_link(link)
  if step.has_signal { @text.add(signal(link)) }
  @cite(
    step.cite,
    if link is :sentence | :prose(_) | :parenthesis | :clauses(_) { :opens } else { :joins },
  )
  if step.has_brackets { @text.add(" [hereinafter Main Source]") }
  if step.quoting is some(case) {
    @text.add(" (quoting")
    @cite(:full(case), :aside)
    @text.add(")")
  }

  for at, cite in step.citing {
    @text.add(if at == 0 { " (citing" } else { ";" })
    @cite(cite, :aside)
    if at == step.citing.size - 1 { @text.add(")") }
  }

  if step.history is some(history) {
    @text.add(history.words)
    @put("9 U.S. 100 (1999)", :full, :aside, :later_decision)
  }

  if step.overruled_by is some(case) {
    @text.add(", overruled by")
    @cite(:full(case), :aside)
  }
}

table signal(link: Link) -> Str {
  :sentence                   => " See"
  :parenthesis                => "See"
  :prose(_)                   => " But see"
  :semicolon                  => " see also"
  :conjunction or :as_well_as => " also"
  :comparison(_) or :long_comparison(_) or :clauses(_) => ", e.g.,"
}

fn Model.write_link(edit self, link: Link) {
  match link {
    :sentence => @end_sentence()
    :prose(prose) => {
      @end_sentence()
      @part_from_id(prose.sentences)
      @text.add(" {prose.sentences}")
    }
    :parenthesis => {
      @end_sentence()
      @text.add(" (")
      @is_in_parentheses = true
    }
    :comparison(first) | :long_comparison(first) => {
      @end_sentence()
      @text.add(" Compare")
      @cite(first, :opens)
      @text.add(if link is :comparison(_) { ", with" } else { ", which held so, with" })
    }
    :clauses(first) => {
      @end_sentence()
      @text.add(" The rule is old, see")
      @cite(first, :opens)
      @text.add(", yet it still holds, see")
    }
    :semicolon => @text.add(";")
    :conjunction => @text.add(", and")
    :as_well_as => @text.add(", as well as")
  }
}

fn Model.end_sentence(edit self) {
  if not @text.ends_with(".") { @text.add(".") }
  if @is_in_parentheses { @text.add(")") }
  @is_in_parentheses = false
}

fn Model.cite(edit self, cite: Cite, role: Role) {
  var words = written(cite)

  // "and id." is left out, since it's prose in "his keys, and id."
  follows_signal = @text.bytes.last() is some('a'..='z' | ',')
    and not @text.ends_with("and")
    and not @text.ends_with("well as")
  if role != :aside and not follows_signal { words = words.replace("id.", "Id.") }

  @part_from_id(words)
  @put(words, form(cite), role, @meaning(cite, role))
  if cite is :other(:publication(publication)) { @text.add(publication.note) }
  if cite is :other(:section(:several, _)) {
    for (link, number) in [(",", "2704"), (", and", "2705")] {
      @text.add(link)
      meaning = @meaning_of_section("18 U.S.C. §{number}")
      @put(number, :other, if role == :aside { :aside } else { :joins }, meaning)
    }
  }
}

// "Id. § 5" is one citation, so a writer can't begin the sentence after an Id. with a section.
fn Model.part_from_id(edit self, next: Str) {
  if next.starts_with("§") and @text.last_bytes(3) is "Id." | "id." { @text.add(" It is so.") }
}

fn Model.put(edit self, words: Str, form: Form, role: Role, meaning: Meaning) {
  if role == :opens { @just_cited = [] }
  if role == :aside {
    @asides.push(meaning)
  } else {
    @just_cited.push(meaning)
    @asides = []
  }

  for at, word in words.words().list() {
    if @words_left_on_page == 0 {
      @page += 1
      @text.add("\n\u{c}")
    } else if not @text.ends_with("(") {
      @text.add(" ")
    }

    @words_left_on_page -= 1
    @text.add(word)
    if at == 0 {
      @citations.push(Written { text: words.trim_suffix("."), page: @page, form, role, meaning })
    }
  }
}

fn meaning_of(ending: Ending, target: Target) -> Meaning {
  match target {
    :case(report) if report.volume == 9 => :later_decision
    :case(report) => :case(
      Case.all.first_where(case => case.volume == report.volume) else panic("an unknown case")
    )
    :docketed(_) => :case(:dale)
    :indexed(_) => other(entry_of(ending, target) else panic("a source has no entry"))
    :other_source(label) => :other(label)
    :unresolved(:ambiguous_id) => :ambiguous
    :unresolved(_) => :stranded
  }
}

fn Model.pages(self, meaning: Meaning) -> List<Int> {
  var pages = @citations.filter(cited => cited.meaning == meaning).map(cited => cited.page)
  pages.dedup()
  pages
}

test "the library agrees with a plain model" (steps: List<Step>) {
  var model = Model {}
  for step in steps { model.write(step) }
  model.end_sentence()
  Log.line("{model.text}")  // It's shown if the test fails.

  ending = check(model.text)
  citations = ending.findings.citations
  found = citations.map(citation => {
    text = model.text[citation.span.start.offset..citation.span.end_offset]
    Written {
      text: text.replace("\n\u{c}", " ").trim_suffix("."),
      page: citation.span.start.page,
      form: citation.form,
      role: citation.role,
      meaning: meaning_of(ending, citation.target),
    }
  })

  expect found == model.citations

  unresolved = citations.filter(citation => citation.target is :unresolved(_))
  expect ending.findings.warnings.map(warning => warning.span)
    == unresolved.map(citation => citation.span)

  var index = List<(Text?, List<Int>)>()
  for case in Case.all {
    pages = model.pages(:case(case))
    if not pages.is_empty() { index.push(("{case.party} v. Orr", pages)) }
  }

  cases = ending.index.filter(authority => authority.group == :cases)
  named = cases.filter(authority => authority.reports.first()?.volume != 9)
  later = cases.filter(authority => authority.reports.first()?.volume == 9)
  expect named.map(authority => (authority.name, authority.pages)) == index
  expect later.flat_map(authority => authority.pages) == model.pages(:later_decision)
  for entry in ending.index[cases.size..] { expect entry.pages == model.pages(other("{entry}")) }
}
