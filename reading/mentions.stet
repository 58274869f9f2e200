// What a citation says by itself, before it's compared with the earlier ones.

import ../case_keys { CaseKey }
import ../findings { Code, Form, Group, Problem, Report, Role }
import ../places { Span }
import ./parts/names { Name }
import ./parts/pins { Pin }
import ./parts/sections { Number }

pub data FullCitation {
  // There are several in a parallel citation.
  keys: List<CaseKey>,
  // The name for the index.
  title: Name? = none,
  // The names that shorthand may use for the case.
  names: List<Name> = [],
  court_and_year: Text? = none,
  // Its docket numbers in their plain form. Consolidated cases have several.
  docket_numbers: List<Text> = [],
  // Whether it's a step in the history of the citation before it.
  is_history: Bool = false,
} where not keys.is_empty()

pub data Volume { number: Int, reporter: Text }

pub fn volume_of(report: Report) -> Volume {
  Volume { number: report.volume, reporter: report.reporter }
}

// It has a name, a volume or a docket number, or a name and one of those. `text` is those parts as
// they're written.
pub data ShortCitation {
  text: Text,
  name: Name?,
  volume: Volume?,
  pin: Pin,
  // In its plain form. Of a list, it's the first.
  docket_number: Text? = none,
}

pub fn ShortCitation.new(take name: Name?, take volume: Volume, pin: Pin) -> ShortCitation {
  prefix = if name is some(written) { "{written.text}, " } else { "" }
  ShortCitation { text: "{prefix}{volume.number} {volume.reporter}", name, volume, pin }
}

// The record includes filings, and publications include statutes and rules. An unindexed case is
// one whose docket number can't be read.
pub type SourceKind = record | unindexed_case | publication

// `author` is the words before its first comma, which a later "supra" may use.
pub data OtherSource { label: Text, author: List<Text>, kind: SourceKind }

// `code_name` is all that's written before the number, and `author` is as in an OtherSource.
pub data ProvisionCitation { code: Code, code_name: Text, number: Number, author: List<Text> }

pub data WorkCitation {
  // The same for each citation of one work.
  key: Text,
  group: Group,
  // As the index spells it.
  name: Text,
  is_dated: Bool,
  // The words before its first comma, and those of its title after that.
  author: List<Text>,
  title: List<Text>,
  // Where an article is printed. The journal is spelled without spaces or periods.
  report: Report? = none,
}

// Shorthand for a work, which gives its author's words, its volume or both.
pub data ShortWork {
  author: List<Text>,
  title: List<Text> = [],
  volume: Volume? = none,
  page: Int? = none,
}

pub type Cited =
  | full(FullCitation)
  | short(ShortCitation)
  // It may give a section, a rule, an article or an amendment.
  | id(Pin, Number?)
  // The 2705 of "Id. §§ 2703, 2705", which is in the same source as the citation before it.
  | next_section(Number)
  | provision(ProvisionCitation)
  // A section or a rule with no code, as in "See § 1983".
  | bare_section(Number)
  | work(WorkCitation)
  // It has this problem if no work fits.
  | short_work(ShortWork, Problem)
  | other(OtherSource)
  // These two don't say where their case is.
  | defective_full(Problem)
  | defective_short(Problem)

pub fn Cited.form(self) -> Form {
  match self {
    :full(_) | :defective_full(_) => :full
    :short(_) | :next_section(_) | :short_work(_, _) | :defective_short(_) => :short
    :id(_, _) => :id
    :provision(_) | :bare_section(_) | :work(_) | :other(_) => :other
  }
}

// The provision that it gives, if any.
pub fn Cited.number(self) -> Number? {
  match self {
    :id(_, given) => given
    :next_section(given) | :bare_section(given) => given
    :provision(citation) => citation.number
    else => none
  }
}

// A citation that takes up the tokens `from..to` of its passage.
pub data Found {
  from: Int,
  to: Int,
  cited: Cited,
  // Whether it's the case in which the citation before it was filed.
  describes_filing: Bool = false,
}

// The same, once its role is known.
pub data Related { found: Found, role: Role }

// A citation as it leaves the reader, with its place in the brief and not in its passage.
pub data Mention { span: Span, role: Role, cited: Cited }
