// Writes briefs that mix every group and its shorthand, and compares the library with a plain model
// that searches all of the earlier citations each time.

import ../citations { Ending, Group, Problem, Target }
import ../samples { ames, check, entry_of, kerr, report, terry }

// These are in the index's order. A code is first cited by its name, and later by either spelling.
table Code | name: Str              | variant: Str             | sign: Str | group: Group {
  nine     | "9 U.S.C."             | "9 USC"                  | "§ "      | :statutes
  fifteen  | "15 U.S.C."            | "15 U.S.C.A. §"          | "§ "      | :statutes
  penal    | "Cal. Penal Code"      | "Cal Penal Code §"       | "§ "      | :statutes
  labor    | "29 C.F.R."            | "29 CFR"                 | "§ "      | :rules_and_regulations
  criminal | "Fed. R. Crim. P."     | "Fed.R.Crim.P."          | ""        | :rules_and_regulations
  evidence | "Fed. R. Evid."        | "Fed. R. Evid. §"        | ""        | :rules_and_regulations
  torts    | "Restatement of Torts" | "Restatement of Torts §" | "§ "      | :other_authorities
}

table Section | number: Int {
  two         | 2
  nine        | 9
  ten         | 10
  twelve      | 12
}

table Range | first: Int | last: Int {
  low       | 2          | 9
  high      | 9          | 11
}

table Amendment | numeral: Str {
  fourth        | "IV"
  fifth         | "V"
  ninth         | "IX"
}

table Work | author: Str | words: Str | volume: Str?        | citation: Str                                        | entry: Str {
  doctrine | "Kerr"      | "Doctrine" | "107 Mich. L. Rev." | "Orin Kerr, The Doctrine, 107 Mich. L. Rev. 5, 6 (2009)" | "Orin Kerr, The Doctrine, 107 Mich. L. Rev. 5 (2009)"
  mosaic   | "Kerr"      | "Mosaic"   | "4 Harv. L. Rev."   | "Orin Kerr, The Mosaic, 4 Harv. L. Rev. 3, 4 (2012)" | "Orin Kerr, The Mosaic, 4 Harv. L. Rev. 3 (2012)"
  treatise | "LaFave"    | "Searches" | none                | "2 Wayne LaFave, Searches § 9 (6th ed. 2020)"        | "Wayne LaFave, Searches (6th ed. 2020)"
}

type Cite =
  | section(Code, Section, Bool)
  | list(Code, Section, Section)
  | range(Code, Range)
  | bare_section(Section)
  | bare_rule(Section)
  | amendment(Amendment)
  | id
  | id_section(Section)
  | id_amendment(Amendment)
  | work(Work)
  | supra(Work)
  | titled(Work)
  | in_volume(Work)
  | case
  | record

type Link = sentence | page_break | semicolon

type Meaning =
  | section(Code, Section)
  | range(Code, Range)
  | amendment(Amendment)
  | work(Work)
  | case
  | record
  | stranded
  | ambiguous

type Model {
  text: Text = "",
  page: Int = 1,
  just_cited: List<Meaning> = [],
  cited: List<(Meaning, Int)> = [],
}

fn Model.has(self, meaning: Meaning) -> Bool { @cited.any(earlier => earlier.0 == meaning) }

fn only(candidates: [Meaning]) -> Meaning {
  match candidates {
    [] => :stranded
    [meaning] => meaning
    else => :ambiguous
  }
}

fn Model.bare(self, section: Section, is_rule: Bool) -> Meaning {
  codes = Code.all.filter(code => code.sign.is_empty() == is_rule)
  var fitting = codes.filter(code => @has(:section(code, section)))
  if fitting.is_empty() {
    ranges = Range.all.filter(range => range.first <= section.number <= range.last)
    fitting = codes.filter(code => ranges.any(range => @has(:range(code, range))))
  }

  only(fitting.map(code => Meaning.section(code, section)))
}

fn Model.antecedent(self) -> Meaning {
  first = @just_cited.first() else return :stranded
  is_known = first is not :stranded | :ambiguous
  if @just_cited.size > 1 and not (is_known and @just_cited.all(source => source == first)) {
    return :ambiguous
  }

  if is_known { first } else { :stranded }
}

fn Model.works(self, fits: fn(Work) -> Bool) -> Meaning {
  only(Work.all.filter(work => fits(work) and @has(:work(work))).map(work => Meaning.work(work)))
}

// Returns a citation's text, and what each of its parts means.
fn Model.read(self, cite: Cite) -> (Text, List<Meaning>) {
  before = @antecedent()
  signs = if cite is :list(code, _, _) | :range(code, _) {
    code.sign.replace("§", "§§")
  } else {
    ""
  }

  match cite {
    :section(code, section, is_respelled) => {
      is_variant = is_respelled and @has(:section(code, section))
      name = if is_variant { "{code.variant} " } else { "{code.name} {code.sign}" }
      ("{name}{section.number}(a)", [:section(code, section)])
    }
    :list(code, first, second) => (
      "{code.name} {signs}{first.number}(b), {second.number}",
      [:section(code, first), :section(code, second)],
    )
    :range(code, range) => ("{code.name} {signs}{range.first}–{range.last}", [:range(code, range)])
    :bare_section(section) => ("§ {section.number}(c)", [@bare(section, false)])
    :bare_rule(section) => ("Rule {section.number}", [@bare(section, true)])
    :amendment(amendment) => ("U.S. Const. amend. {amendment.numeral}", [:amendment(amendment)])
    :id => ("id.", [before])
    :id_section(section) => (
      "id. § {section.number}(d)",
      [
        match before {
          :section(code, _) | :range(code, _) => :section(code, section)
          else => before
        },
      ],
    )
    :id_amendment(amendment) => (
      "id. amend. {amendment.numeral}",
      [
        match before {
          :amendment(_) => :amendment(amendment)
          :section(_, _) | :range(_, _) => :stranded
          else => before
        },
      ],
    )
    :work(work) => (work.citation, [:work(work)])
    :supra(work) => ("{work.author}, supra, at 7", [@works(other => other.author == work.author)])
    :titled(work) => ("{work.author}, {work.words}, supra, at 7", [@works(other => other == work)])
    :in_volume(work) => (
      "{work.author}, {work.volume else "4 Harv. L. Rev."} at 7",
      [@works(other => other == work and work.volume is not none)],
    )
    :case => (ames, [:case])
    :record => ("R. at 4", [:record])
  }
}

fn Model.write(edit self, link: Link, cite: Cite) {
  (words, meanings) = @read(cite)
  if link == :semicolon and not @text.is_empty() {
    @text.add("; see also ")
  } else {
    if link == :page_break { @page += 1 }
    @text.add(if @text.ends_with(".") { " " } else { ". " })
    @text.add(if link == :page_break { "⏎ See " } else { "See " })
    @just_cited = []
  }

  @text.add(words)
  @just_cited.extend(meanings)
  for meaning in meanings { @cited.push((meaning, @page)) }
}

// A rule is spelled with a § if an Id. gave it first, so the signs are left out.
fn describe(meaning: Meaning) -> Text {
  match meaning {
    :section(code, section) => "{code.name} {section.number}"
    :range(code, range) => "{code.name} {range.first}–{range.last}"
    :amendment(amendment) => "U.S. Const. amend. {amendment.numeral}"
    :work(work) => without_signs(work.entry)
    :case => ames
    else => "{meaning}"
  }
}

fn without_signs(name: Str) -> Text { name.replace("§§ ", "").replace("§ ", "") }

fn describe_target(ending: Ending, target: Target) -> Text {
  match target {
    :case(_) => ames
    :docketed(docket) => "{docket}"
    :indexed(_) => without_signs(entry_of(ending, target) else panic("a source has no entry"))
    :other_source(_) => "record"
    :unresolved(:ambiguous_id | :ambiguous_source(_, _)) => "ambiguous"
    :unresolved(_) => "stranded"
  }
}

// Everything that can be in the index, in its order.
fn authorities() -> List<(Group, Meaning)> {
  var all: List<(Group, Meaning)> = [(:cases, :case)]
  for amendment in Amendment.all { all.push((:constitutions, :amendment(amendment))) }
  for code in Code.all {
    if code == :torts {
      all.append([(:other_authorities, :work(:doctrine)), (:other_authorities, :work(:mosaic))])
    }

    for section in Section.all {
      all.push((code.group, :section(code, section)))
      for range in Range.all {
        if range.first == section.number { all.push((code.group, :range(code, range))) }
      }
    }
  }

  all + [(Group.other_authorities, Meaning.work(:treatise))]
}

test "every group agrees with a plain model" (steps: List<(Link, Cite)>) {
  var model = Model {}
  for (link, cite) in steps { model.write(link, cite) }
  Log.line("{model.text}")  // It's shown if the test fails.

  ending = check("{model.text}{if model.text.ends_with(".") { "" } else { "." }}")
  citations = ending.findings.citations
  expect citations.map(
    citation => (describe_target(ending, citation.target), citation.span.start.page)
  ) == model.cited.map(cited => (describe(cited.0), cited.1))

  // A case has no sections, so an Id. that gives it one has a warning of its own.
  warnings = ending.findings.warnings.filter(warning => warning.problem is not :pin_outside_case(_))
  expect warnings.map(warning => warning.span)
    == citations
      .filter(citation => citation.target is :unresolved(_))
      .map(citation => citation.span)

  var index = List<(Group, Text, List<Int>)>()
  for (group, meaning) in authorities() {
    var pages = model.cited.filter(cited => cited.0 == meaning).map(cited => cited.1)
    pages.dedup()
    if not pages.is_empty() { index.push((group, describe(meaning), pages)) }
  }

  expect ending.index.map(entry => (entry.group, without_signs("{entry}"), entry.pages)) == index
}

test "a brief with every group is indexed in order" {
  brief = """
    U.S. Const. amend. IV. 42 U.S.C. § 1983. ⏎ {terry}. See U.S. Const. amend. XIV, § 1; U.S. Const.
    amend. IV; Fed. R. Evid. 403. R. at 4. ⏎ 29 C.F.R. § 1604.11(a) (2020). {kerr}. Cal. Penal Code
    § 187(a) (West 2020). Restatement (Second) of Torts § 652B (Am. L. Inst. 1977).
    """
  ending = check(brief)
  expect ending.findings.warnings.is_empty()
  expect ending.index.map(entry => "{entry.group}: {entry} {entry.pages}") == [
    "Cases: Terry v. Ohio, 392 U.S. 1 (1968) [2]",
    "Constitutions: U.S. Const. amend. IV [1, 2]",
    "Constitutions: U.S. Const. amend. XIV [2]",
    "Statutes: 42 U.S.C. § 1983 [1]",
    "Statutes: Cal. Penal Code § 187 [3]",
    "Rules and regulations: 29 C.F.R. § 1604.11 [3]",
    "Rules and regulations: Fed. R. Evid. 403 [2]",
    "Other authorities: Orin S. Kerr, The Mosaic Theory, 111 Mich. L. Rev. 311 (2012) [3]",
    "Other authorities: Restatement (Second) of Torts § 652B [3]",
  ]
}

expect report(
  "Stored Communications Act, 18 U.S.C. § 2703(d) (2018). ⏎ Under 18 U.S.C.A. § 2703(a), a warrant is needed. ⏎ Her § 2703 claim fails. ⏎ See 18 USC 2703; 18 U.S.C. § 2703(c). ⏎ Id."
) == ["18 U.S.C. § 2703 [1, 2, 4, 5]"]

expect report("18 U.S.C. §§ 2703(d), 2705. ⏎ Id.")
  == ["18 U.S.C. § 2703 [1]", "18 U.S.C. § 2705 [1]", "2: {Problem.ambiguous_id}"]

expect report("Fed. R. Evid. 403. ⏎ See Rule 403.") == ["Fed. R. Evid. 403 [1, 2]"]

expect report(
  "{kerr}. ⏎ Id. at 322. ⏎ {terry}. Kerr, supra, at 330. ⏎ Kerr, 111 Mich. L. Rev. at 325."
)
  == [
    "Terry v. Ohio, 392 U.S. 1 (1968) [3]",
    "Orin S. Kerr, The Mosaic Theory, 111 Mich. L. Rev. 311 (2012) [1, 2, 3, 4]",
  ]

expect report(
  "1 Wayne R. LaFave, Search and Seizure § 2.1(b) (6th ed. 2020). ⏎ Id. § 2.2. ⏎ 2 Wayne R. LaFave, Search and Seizure § 4.1 (6th ed. 2020). ⏎ LaFave, supra, § 4.2."
) == ["Wayne R. LaFave, Search and Seizure (6th ed. 2020) [1, 2, 3, 4]"]

expect report("{terry} (quoting 42 U.S.C. § 1983). ⏎ Id. at 22.")
  == ["Terry v. Ohio, 392 U.S. 1 (1968) [1, 2]", "42 U.S.C. § 1983 [1]"]
