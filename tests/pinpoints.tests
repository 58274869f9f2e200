// However a pinpoint is typed, it's part of its citation, and changes nothing that's cited.

import ../citations { Target }
import ../samples { ames, bell, check, last_target, pages, us }

test "a short citation is found before a footnote's mark, or with a non-breaking hyphen" {
  pinpoint = each("105.¹", "105‑06.")
  expect last_target("{ames}. {bell}. Ames, 1 U.S. at {pinpoint} Id.") == us(1, 100)
}

test "a citation keeps its parenthetical after a blank pinpoint, or one to a footnote" {
  citation = each("Id. at ___", "Ames v. Orr, 1 U.S. 100, 105 fn. 3 (1990)")
  expect last_target("{ames}. {citation} (quoting {bell}). Id.") == us(1, 100)
}

table Dash    | text: Str {
  hyphen      | "-"
  unbreakable | "‑"
  doubled     | "--"
  en          | "–"
  em          | "—"
  spaced      | " - "
  spaced_en   | " – "
}

table Tail | text: Str {
  note     | " n.3"
  tight    | "n.3"
  spelled  | " note 3"
  fn_note  | " fn. 3"
  fn_tight | ", fn.3"
  notes    | " & nn.3-4"
  onward   | " et seq."
  passim   | " passim"
}

table Separator | text: Str {
  comma         | ", "
  ampersand     | " & "
  word          | " and "
  both          | ", and "
}

type Pages { range: Dash?, tail: Tail? }
type Pinpoint = pages(Pages, (Separator, Pages)?) | blank | blank_range

table Label | text: Str {
  plain     | " at "
  comma     | ", at "
  paged     | " at p. "
  tight     | " at"
  // A word processor capitalizes whatever follows a period.
  corrected | " At "
}

// Each is written as `before`, a pinpoint and `after`.
table Cite | before: Str                | has_label: Bool | after: Str {
  full     | "Ames v. Orr, 1 U.S. 100," | false           | " (1990)"
  parallel | "Ames v. Orr, 1 U.S. 100," | false           | ", 10 S. Ct. 5 (1990)"
  short    | "Ames, 1 U.S."             | true            | ""
  supra    | "Ames, supra"              | true            | ""
  noted    | "Ames, supra n.2"          | true            | ""
  id       | "Id."                      | true            | ""
  id_bare  | "Id."                      | false           | ""
  id_comma | "Id.,"                     | false           | ""
  sup_bare | "Ames, supra,"             | false           | ""
}

table Ending | text: Str | quotes: Bool {
  period     | "."       | false
  footnote   | ".¹²"     | false
  quoting    | " (quoting Bell v. Orr, 2 U.S. 200 (1991))." | true
  with_comma | ", (quoting Bell v. Orr, 2 U.S. 200 (1991))." | true
}

fn Pages.written(self) -> Text {
  range = if @range is some(dash) { "{dash.text}06" } else { "" }
  "105{range}{@tail?.text else ""}"
}

fn Pinpoint.written(self) -> Text {
  match self {
    :pages(first, none) => first.written()
    :pages(first, some((separator, second))) =>
      "{first.written()}{separator.text}{second.written()}"
    :blank => "___"
    :blank_range => "___–___"
  }
}

test "a pinpoint never hides its citation, or parts it from its parenthetical" (
  pinpoint: Pinpoint,
  label: Label,
) {
  for cite in Cite.all {
    for ending in Ending.all {
      lead = if cite.has_label { label.text } else { " " }
      written = "{cite.before}{lead}{pinpoint.written()}{cite.after}"
      before = if cite.before.starts_with("Id.") { "{bell}. {ames}" } else { "{ames}. {bell}" }
      text = "{written}{ending.text}".replace("..", ".")
      brief = "{before}.\u{c}{text} It is so.\u{c}Id."
      result = check(brief)
      quoted = if ending.quotes { [us(2, 200)] } else { List<Target>() }
      expect (brief, result.findings.citations[2..].map(citation => citation.target))
        == (brief, [us(1, 100)] + quoted + [us(1, 100)])
      expect (brief, result.findings.warnings) == (brief, [])
      expect (brief, result.index.map(case => case.pages))
        == (brief, [[1, 2, 3], if ending.quotes { [1, 2] } else { [1] }])
    }
  }
}

// The 12 is a footnote's number, and the record is a sentence of its own.
expect check("{ames}. Id. 12 (R. at 4.) Id.").findings.citations.last()?.target
  == :other_source("R.")

test "prose after a citation isn't taken for its pinpoint" {
  prose = each(
    "Id. At 5 p.m., he ran.",
    "Id. At 17, she was a minor.",
    "Id. At 5:30 he ran.",
    "Id. 12 students agreed.",
    "Id.\n\n2. It is so.",
    "Id. at 105, and 12 students agreed.",
    "Id. at 105—12 students agreed.",
  )
  brief = "{ames}. {prose}"
  findings = check(brief).findings
  [_, id] = findings.citations else panic("expected two citations")
  expect brief[id.span.start.offset..id.span.end_offset] is "Id." | "Id. at 105"
  expect findings.warnings.is_empty()
}
