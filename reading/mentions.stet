// What a citation says by itself, before it's compared with the earlier ones.

import ../findings { Form, Problem, Report, Role }
import ../places { Span }
import ./names { Name }
import ./pins { Pin }

pub data FullCitation {
  // There are several in a parallel citation.
  reports: List<Report>,
  // The name for the index.
  title: Name? = none,
  // The names that shorthand may use for the case.
  names: List<Name> = [],
  court_and_year: Text? = none,
} where not reports.is_empty()

pub type Cited =
  | full(FullCitation)
  // A full citation that doesn't say where its case is.
  | defective(Problem)
  | id(Pin)

pub fn Cited.form(self) -> Form {
  match self {
    :full(_) | :defective(_) => :full
    :id(_) => :id
  }
}

pub data Mention { span: Span, role: Role, cited: Cited }

// A citation that takes up the tokens `from..to` of its passage.
pub data Found { from: Int, to: Int, cited: Cited }
