// What the library tells its caller about a brief.

import ./places { Span }

// Where a case is printed, such as 347 U.S. 483. The reporter is spelled as in the table.
pub data Report { volume: Int, reporter: Text, first_page: Int }

Report is Shown {
  fn text(self) -> Text { "{@volume} {@reporter} {@first_page}" }
}

// A decision that's cited with no report, spelled as it first was. `number` has its "No.".
pub data Docket { number: Text, court_and_date: Text }

Docket is Shown {
  fn text(self) -> Text { "{@number} ({@court_and_date})" }
}

// What a code holds, which decides the group of its entries.
pub table CodeKind | group: Group {
  constitution     | :constitutions
  statutes         | :statutes
  regulations      | :rules_and_regulations
  rules            | :rules_and_regulations
  restatement      | :other_authorities
}

// A code with its title or chapter. `key` is the same however the brief spaces and dots its name.
pub data Code { kind: CodeKind, key: Text }

// One section, rule, article or amendment of a code, or one range of them.
pub data Provision { code: Code, number: Text }

// What an authority that isn't a case is known by. Its texts are for comparing, and its entry in
// the index has the name to show.
pub type Source =
  | provision(Provision)
  // A book, an article or any other source that isn't a part of a code.
  | work(Text)

// How a citation is written.
pub type Form =
  // "Brown v. Board of Education, 347 U.S. 483 (1954)"
  | full
  // "Brown, 347 U.S. at 495", "347 U.S. at 495", "Brown, supra", "Brown at 495" or "See Brown.",
  // the like for a book or an article, and the later sections of "Id. §§ 2703, 2705"
  | short
  // "Id." or "Ibid."
  | id
  // A statute, a bare section, the record, an article or any other source that isn't a case.
  | other

// How a citation stands to the ones before it, which decides what a later Id. means.
pub type Role =
  // It stands alone, or is the first of several that are cited together.
  | opens
  // It's cited together with the one before, as B is in "A; B".
  | joins
  // It only describes another, as B does in "A (quoting B)", "A, aff'd, B" and "Brief at 12, B".
  | aside

// What a citation means.
pub type Target =
  // The case whose entry in the index has this report.
  | case(Report)
  // The case whose entry in the index has this docket.
  | docketed(Docket)
  // Any other authority, whose entry in the index has this source.
  | indexed(Source)
  // A source that isn't indexed, such as the record. A filing's text ends with the case that it
  // was filed in, if that's cited with it.
  | other_source(Text)
  // Nothing certain. There's a warning for it.
  | unresolved(Problem)

pub data Citation { span: Span, form: Form, role: Role, target: Target }

pub type Problem =
  // An Id. comes before any citation.
  | id_follows_nothing
  // An Id. follows a citation of several sources.
  | ambiguous_id
  // An Id. follows a citation that wasn't resolved.
  | id_follows_unresolved
  // No earlier full citation matches this shorthand, which is quoted.
  | no_earlier_citation(Text)
  // A short citation fits more than one earlier case. These are two of them.
  | ambiguous_short(Report, Report)
  // Shorthand fits more than one code or work, or more than one case, of which one is known by its
  // docket. These are two of the things that it could mean.
  | ambiguous_source(Text, Text)
  // A short citation has this earlier case's name, but another volume or reporter.
  | wrong_volume(Report)
  // A case is cited in a reporter that isn't in the table.
  | unknown_reporter(Text)
  // A full citation has a blank in place of its volume or its first page.
  | missing_page
  // Shorthand resolves to this case, but points to a section, or to a page before the case begins.
  // That's the usual sign that another citation was put in front of an Id. A short citation with a
  // volume also gets it for a page past the first of a later, named case in that volume.
  | pin_outside_case(Report)
  // The same, for a case that's known by its docket.
  | pin_outside_docket(Docket)
  // A full citation resolves to this case, which was cited earlier under an unrelated name.
  | conflicting_name(Report)
  // The same, for a case that's known by its docket.
  | conflicting_docket(Docket)
  // A full citation gives a new report, with this earlier one's name, volume and reporter. It may
  // be another decision, or a slip, so the index has both. Two Westlaw or Lexis decisions that are
  // dated on different days don't get it.
  | second_first_page(Report)

Problem is Shown {
  fn text(self) -> Text {
    match self {
      :id_follows_nothing => "Id. has no citation before it"
      :ambiguous_id => "Id. is ambiguous, since the citation before it has several sources"
      :id_follows_unresolved => "Id. follows a citation that couldn't be resolved"
      :no_earlier_citation(shorthand) => "no earlier full citation matches \"{shorthand}\""
      :ambiguous_short(first, second) => "this could mean {first} or {second}"
      :ambiguous_source(first, second) => "this could mean {first} or {second}"
      :wrong_volume(report) =>
        "the case of this name was cited as {report}, which is another volume"
      :unknown_reporter(spelling) => "\"{spelling}\" isn't in the table of reporters"
      :pin_outside_case(report) =>
        "this refers to {report}, which doesn't have the page or section cited"
      :pin_outside_docket(docket) =>
        "this refers to {docket}, which doesn't have the page or section cited"
      :conflicting_name(report) => "{report} was cited earlier under a different name"
      :conflicting_docket(docket) => "{docket} was cited earlier under a different name"
      :second_first_page(report) =>
        "the case of this name was cited as {report}, which has another first page"
      :missing_page => "this citation doesn't give the case's first page"
    }
  }
}

// A problem with the citation at `span`.
pub data Warning { span: Span, problem: Problem }

// The citations in a stretch of the brief and the warnings about them, each in the brief's order.
pub data Findings { citations: List<Citation> = [], warnings: List<Warning> = [] }

// The parts of the index, in order.
pub table Group         | heading: Str {
  cases                 | "Cases"
  constitutions         | "Constitutions"
  statutes              | "Statutes"
  rules_and_regulations | "Rules and regulations"
  other_authorities     | "Other authorities"
}

Group is Shown {
  fn text(self) -> Text { @heading }
}

// One entry in the index.
pub data Authority {
  group: Group,
  // A case's name, or all of any other entry. It's none if the brief never names the case.
  name: Text?,
  // Every report of a case that the brief cites in full. Other entries have none.
  reports: List<Report>,
  // Every docket by which the brief cites a case in full, with no report.
  dockets: List<Docket>,
  // What an entry that isn't a case is known by.
  source: Source?,
  // A case's, such as "1954" or "9th Cir. 1990".
  court_and_year: Text?,
  // The pages of the brief on which its resolved citations begin, in order.
  pages: List<Int>,
}

// Shows the entry as a full citation would, without its pages.
Authority is Shown {
  fn text(self) -> Text {
    var text: Text = @name else ""
    places: List<Text> = if @reports.is_empty() {
      @dockets.map(docket => docket.number)
    } else {
      @reports.map(report => "{report}")
    }

    if @name is not none and not places.is_empty() { text.add(", ") }
    text.add(places.join(", "))
    if @court_and_year is some(date) { text.add(" ({date})") }
    text
  }
}

// What's known once a brief has ended.
pub data Ending {
  // The citations and warnings that hadn't been returned yet.
  findings: Findings,
  // The groups in order. The cases go by name, with the nameless ones last, and the other entries
  // by name and then by number.
  index: List<Authority>,
}
