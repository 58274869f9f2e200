// Resolves each citation against the ones before it, and keeps them all for the index.

import ../findings { Authority, Citation, Findings, Form, Problem, Report, Target, Warning }
import ../reading/mentions { Mention }
import ./cases { Cases }
import ./directory { Directory }
import ./index { authorities, is_index_of }

pub type Ledger { pub readonly citations: List<Citation>, cases: Cases, directory: Directory }
  claim every citation in @citations {
    if citation.target is :case(report) { @cases.mains.has(report) }
  }

pub fn Ledger.new() -> Ledger {
  claim result.citations.is_empty()

  Ledger { citations: [], cases: Cases(), directory: Directory() }
}

// Every citation that isn't resolved has a warning at the same place, which says why.
pub spec fn flags_unresolved(findings: Findings) -> Bool {
  every citation in findings.citations {
    if citation.target is :unresolved(problem) {
      findings.warnings.has(Warning { span: citation.span, problem })
    }
  }
}

pub fn Ledger.record_all(edit self, mentions: [Mention]) -> Findings {
  claim @citations == old @citations + result.citations
  claim flags_unresolved(result)

  // No mention is dropped or moved.
  claim result.citations.size == mentions.size
  claim every at in 0..mentions.size { result.citations[at].span == mentions[at].span }

  var findings = Findings {}
  for mention in mentions {
    citation = @record(mention)
    if citation.target is :unresolved(problem) {
      findings.warnings.push(Warning { span: mention.span, problem })
    }

    findings.citations.push(citation)
  }

  findings
}

pub fn Ledger.index(self) -> List<Authority> {
  claim is_index_of(result, @citations)

  authorities(@cases, @directory, @citations)
}

fn Ledger.record(edit self, mention: Mention) -> Citation {
  claim @citations == old @citations + [result]
  claim result.span == mention.span and result.role == mention.role

  target: Target = match mention.cited {
    :full(full) => {
      @directory.add(full)
      :case(@cases.add(full.reports))
    }
    :defective(problem) => :unresolved(problem)
  }

  citation = Citation { span: mention.span, form: :full, role: mention.role, target }
  @citations.push(citation)
  citation
}
