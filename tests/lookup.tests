// Compares the library with a plain model of which reports are one case, and which case a short
// citation picks. The model searches every earlier citation, and keeps no tables.

import ../citations { Problem, Report, Target }
import ../samples { check }

// The names share parties and words. `parties` is in lower case, with a slash between two parties.
table Caption | text: Str                      | parties: Str {
  ames        | "Ames v. Orr"                  | "ames/orr"
  ames_oil    | "Ames Oil Co. v. City of Erie" | "ames oil co/city of erie"
  reversed    | "Orr v. Ames"                  | "orr/ames"
  bell_oil    | "Bell Oil Co. v. Orr"          | "bell oil co/orr"
  cole        | "In re Estate of Cole"         | "estate of cole"
}

table ShortName | text: Str         | parties: Str {
  ames          | "Ames"            | "ames"
  orr           | "ORR"             | "orr"
  bell_oil      | "Bell Oil"        | "bell oil"
  bell_co       | "Bell Co."        | "bell co"
  both          | "Ames v. Orr"     | "ames/orr"
  reversed      | "Orr v. Ames"     | "orr/ames"
  one_side      | "Bell v. Oil"     | "bell/oil"
  estate        | "Estate of Cole"  | "estate of cole"
  stranger      | "Bank of Zed Co." | "bank of zed co"
}

// Each volume has three cases, which begin on pages 100, 200 and 300.
table Volume | number: Int {
  first      | 1
  second     | 2
}

table Start | page: Int {
  early     | 100
  late      | 200
  last      | 300
}

table Pinpoint | page: Int {
  before       | 99
  at_early     | 100
  between      | 199
  at_late      | 200
  past_late    | 201
  past_last    | 301
}

table Series | reporter: Str {
  official   | "U.S."
  second     | "S. Ct."
  third      | "L. Ed."
}

// A report is cited in each series that has a start. Any of them may be cited together, under any
// name.
type Full { caption: Caption?, volume: Volume, starts: [Start?; 3] }

type Short = by_name(ShortName, Pinpoint?) | by_volume(ShortName?, Volume, Series, Pinpoint?)

// Each step is on a page of its own.
type Step = full(Full) | short(Short) | list_and_id(Short, Short)

// A case is given by all the reports that it has so far.
type Meaning = case(Set<Report>) | several_cases | no_case | ambiguous_id

fn Full.reports(self) -> List<Report> {
  Series.all.filter_map(series => {
    start = try @starts[Int(series)]
    some(Report { volume: @volume.number, reporter: series.reporter, first_page: start.page })
  })
}

fn Full.written(self) -> Text {
  name = if @caption is some(caption) { "{caption.text}, " } else { "" }
  "{name}{@reports().map(report => "{report}").join(", ")} (1990)"
}

fn Short.written(self) -> Text {
  page = if @page() is some(number) { "{number}" } else { "*3" }
  match self {
    :by_name(name, _) => "{name.text}, supra, at {page}"
    :by_volume(name, volume, series, _) => {
      prefix = if name is some(given) { "{given.text}, " } else { "" }
      "{prefix}{volume.number} {series.reporter} at {page}"
    }
  }
}

fn Short.page(self) -> Int? {
  match self {
    :by_name(_, pinpoint) | :by_volume(_, _, _, pinpoint) => pinpoint?.page
  }
}

fn ShortName.appears_in(self, caption: Caption) -> Bool {
  (plaintiff, defendant) = @parties.cut('/')
  (first, second) = caption.parties.cut('/')
  if defendant is some(party) {
    first.contains(plaintiff) and (second else "").contains(party)
  } else {
    caption.parties.contains(plaintiff)
  }
}

fn ShortName.shares_words(self, caption: Caption) -> Bool {
  @parties.split('/').all(party => {
    party.words().any(word => word is not "of" | "co" and caption.parties.contains(word))
  })
}

fn are_in_one_volume(first: Report, second: Report) -> Bool {
  first.volume == second.volume and first.reporter == second.reporter
}

type Model { earlier: List<Full> = [] }

fn Model.case_of(self, report: Report) -> Set<Report> {
  var case = Set.of([report])
  loop {
    size = case.size
    for full in @earlier {
      if full.reports().any(cited => case.has(cited)) { case.extend(full.reports()) }
    }

    if case.size == size { return case }
  }
}

fn Model.captions(self, report: Report) -> List<Caption> {
  case = @case_of(report)
  @earlier.filter(full => case.has(full.reports()[0])).filter_map(full => full.caption)
}

// Returns the reports that a short citation could mean.
fn Model.candidates(self, short: Short) -> List<Report> {
  match short {
    :by_name(name, _) => @earlier
      .filter(full => full.caption is some(caption) and name.appears_in(caption))
      .flat_map(full => full.reports())
    :by_volume(name, volume, series, _) => {
      var reports = Set.of(@earlier.flat_map(full => full.reports())).keys()
      reports.retain(
        report => report.volume == volume.number and report.reporter == series.reporter
      )
      if name is some(given) {
        exact = reports.filter(report => @captions(report).any(full => given.appears_in(full)))
        named = reports.filter(report => @captions(report).any(full => given.shares_words(full)))
        nameless = reports.filter(report => @captions(report).is_empty())
        reports = if not exact.is_empty() {
          exact
        } else if not named.is_empty() {
          named
        } else {
          nameless
        }
      }

      begun = reports.filter(report => short.page() is some(page) and report.first_page <= page)
      if begun.max_by(report => report.first_page) is some(last) { [last] } else { reports }
    }
  }
}

fn Model.meaning(self, short: Short) -> Meaning {
  reports = @candidates(short)
  case = @case_of(reports.first() else return :no_case)
  if reports.all(report => case.has(report)) { :case(case) } else { :several_cases }
}

fn Model.points_outside(self, short: Short) -> Bool {
  :case(case) = @meaning(short) else return false
  page = short.page() else return false
  if short is :by_name(_, _) { return case.keys().all(report => page < report.first_page) }
  cited = @earlier.flat_map(full => full.reports())
  @candidates(short).all(report => {
    page < report.first_page or cited.any(later => {
      are_in_one_volume(later, report)
        and report.first_page < later.first_page < page
        and not @captions(later).is_empty()
    })
  })
}

// Returns the earlier report that a full citation seems to give a second first page.
fn Model.namesake(self, full: Full) -> Report? {
  caption = try full.caption
  cited = @earlier.flat_map(earlier => earlier.reports())
  for report in full.reports().filter(report => not cited.has(report)) {
    for other in cited {
      if are_in_one_volume(other, report) and @captions(other).has(caption) { return other }
    }
  }

  none
}

// Returns a step's text, and what each of its citations means.
fn Model.write(edit self, step: Step) -> (Text, List<Meaning>) {
  match step {
    :full(full) => {
      report = full.reports().first() else return ("It is so.", [])
      @earlier.push(full)
      ("{full.written()}.", [:case(@case_of(report))])
    }
    :short(short) => ("{short.written()}.", [@meaning(short)])
    :list_and_id(first, second) => {
      meaning = @meaning(first)
      is_one = meaning is :case(_) and meaning == @meaning(second)
      (
        "{first.written()}; {second.written()}. Id. It is so.",
        [meaning, @meaning(second), if is_one { meaning } else { :ambiguous_id }],
      )
    }
  }
}

fn Step.shorts(self) -> List<Short> {
  match self {
    :full(_) => []
    :short(short) => [short]
    :list_and_id(first, second) => [first, second]
  }
}

fn Model.meaning_of(self, target: Target) -> Meaning {
  match target {
    :case(report) => :case(@case_of(report))
    :unresolved(:ambiguous_short(_, _)) => :several_cases
    :unresolved(:no_earlier_citation(_) | :wrong_volume(_)) => :no_case
    :unresolved(:ambiguous_id) => :ambiguous_id
    else => panic("no step could have this target")
  }
}

test "short citations and parallel reports agree with a plain model" (
  opening: List<Full>,
  rest: List<Step>,
) {
  steps = opening.first_items(4).map(full => Step.full(full)) + rest
  var writer = Model {}, text = ""
  for step in steps { text.add("{writer.write(step).0}\u{c}") }
  Log.line("{text}")  // It's shown if the test fails.
  ending = check(text)

  var model = Model {}, cited = List<(Set<Report>, Int)>()
  for at, step in steps {
    page = at + 1
    namesake = if step is :full(full) { model.namesake(full) } else { none }
    (_, meanings) = model.write(step)
    citations = ending.findings.citations.filter(citation => citation.span.start.page == page)
    expect citations.map(citation => model.meaning_of(citation.target)) == meanings
    warnings = ending.findings.warnings.filter(warning => warning.span.start.page == page)
    expect warnings.count(warning => warning.problem is :pin_outside_case(_))
      == step.shorts().count(short => model.points_outside(short))
    expect warnings
        .map(warning => warning.problem)
        .filter(problem => problem is :second_first_page(_))
      == if namesake is some(report) { [Problem.second_first_page(report)] } else { [] }
    for meaning in meanings {
      if meaning is :case(case) { cited.push((writer.case_of(case.keys()[0]), page)) }
    }
  }

  var cases = List<Set<Report>>()
  for (case, _) in cited { cases.push_unique(case) }
  expect ending.index.size == cases.size
  for case in cases {
    entry = ending.index.first_where(authority => Set.of(authority.reports) == case)
      else panic("a case has no entry")
    var pages = cited.filter(citation => citation.0 == case).map(citation => citation.1)
    pages.dedup()
    expect entry.pages == pages and entry.reports.size == case.size
    expect entry.name == model.captions(entry.reports[0]).first().map(caption => copy caption.text)
  }
}
