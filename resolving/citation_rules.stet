// Says, for the claims, what holds of every citation, whatever its form.

import ../case_keys { CaseKey, case_of }
import ../findings { Citation, Findings, Provision, Warning }
import ../reading/mentions { Mention }

// No mention is dropped or moved, and each keeps the form and the role that it was read with.
pub spec fn keeps_mentions(citations: [Citation], mentions: [Mention]) -> Bool {
  citations.size == mentions.size
    and every at in 0..mentions.size { is_made_from(citations[at], mentions[at]) }
}

spec fn is_made_from(citation: Citation, mention: Mention) -> Bool {
  citation.span == mention.span and citation.role == mention.role and match mention.cited {
    :full(_) => citation.form == :full and case_of(citation.target) is not none
    :short(_) => citation.form == :short
    :id(_, _) => citation.form == :id
    :next_section(_) => citation.form == :short
    :provision(cited) => citation.form == :other
      and citation.target
        == :indexed(:provision(Provision { code: cited.code, number: cited.number.key }))
    :bare_section(_) => citation.form == :other and case_of(citation.target) is none
    :work(work) => citation.form == :other and citation.target == :indexed(:work(work.key))
    :short_work(_, _) => citation.form == :short and case_of(citation.target) is none
    :other(source) => citation.form == :other and citation.target == :other_source(source.label)
    :defective_full(problem) => citation.form == :full and citation.target == :unresolved(problem)
    :defective_short(problem) => citation.form == :short and citation.target == :unresolved(problem)
  }
}

// Shorthand only ever resolves to a case that an earlier citation gave in full.
pub spec fn resolves_backward(citations: [Citation]) -> Bool {
  every at in 0..citations.size {
    if citations[at].form != :full and case_of(citations[at].target) is some(key) {
      is_cited_in_full(citations[..at], key)
    }
  }
}

pub spec fn is_cited_in_full(citations: [Citation], key: CaseKey) -> Bool {
  any citation in citations { citation.form == :full and citation.target == key.target() }
}

// Every citation that isn't resolved has a warning at the same place, which says why.
pub spec fn flags_unresolved(findings: Findings) -> Bool {
  every citation in findings.citations {
    if citation.target is :unresolved(problem) {
      findings.warnings.has(Warning { span: citation.span, problem })
    }
  }
}
