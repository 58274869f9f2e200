// Finds the citations in a legal brief, and ties each shorthand to the authority that it means.

pub module

import ./findings
import ./places
import ./reading/mentions { Mention }
import ./reading/parts/reporters { Table }
import ./reading/reader { Reader }
import ./resolving/citation_rules { flags_unresolved, keeps_mentions, resolves_backward }
import ./resolving/fitting { follows_short_rule }
import ./resolving/id_rules { follows_aside_rule, follows_id_rule }
import ./resolving/index { is_index_of }
import ./resolving/ledger { Ledger }
import ./resolving/parallels { full_citations, has_entry_per_case, indexes_full_citations }
import ./resolving/section_rules { follows_bare_rule, follows_part_rule, invents_no_source }

pub type Authority = findings.Authority
pub type Citation = findings.Citation
pub type Code = findings.Code
pub type CodeKind = findings.CodeKind
pub type Docket = findings.Docket
pub type Ending = findings.Ending
pub type Findings = findings.Findings
pub type Form = findings.Form
pub type Group = findings.Group
pub type Location = places.Location
pub type Problem = findings.Problem
pub type Provision = findings.Provision
pub type Report = findings.Report
pub type Reporter = reporters.Reporter
pub type Role = findings.Role
pub type Source = findings.Source
pub type Span = places.Span
pub type TableError = reporters.TableError
pub type Target = findings.Target
pub type Warning = findings.Warning

// Reads one brief. Push its text in order, and then call `finish`.
pub type Resolver { reader: Reader, ledger: Ledger }

// Begins a brief at page 1. A case is only resolved and indexed if it's in one of these reporters.
export fn Resolver.new(table: [Reporter]) -> Resolver fails TableError {
  claim if succeeds { result.returned().is_empty() }

  Resolver { reader: Reader(Table(table)), ledger: Ledger() }
}

// Reads the next piece of the brief, which may be cut anywhere. A form feed is a page break.
// A citation is returned once, after its sentence has ended, which may be in a later call.
export fn Resolver.push(edit self, text: Str) -> Findings {
  claim @returned() == (old self).returned() + result.citations
  claim resolves_backward(@returned()) and follows_id_rule(@returned())
  claim follows_aside_rule(@returned())
  claim keeps_mentions(@returned(), @mentions())
  claim follows_short_rule(@returned(), @mentions())
  claim follows_part_rule(@returned(), @mentions()) and follows_bare_rule(@returned(), @mentions())
  claim invents_no_source(@returned(), @mentions())
  claim flags_unresolved(result)

  @ledger.record_all(@reader.push(text))
}

// Ends the brief, and returns its last findings and its index of authorities.
export fn Resolver.finish(take self) -> Ending {
  spec citations = (old self).returned() + result.findings.citations

  claim is_index_of(result.index, citations)
  claim resolves_backward(citations) and follows_id_rule(citations)
  claim follows_aside_rule(citations)
  claim flags_unresolved(result.findings)

  @end()
}

// This is all of `finish`, whose own claims can't see the mentions in the last sentence.
fn Resolver.end(edit self) -> Ending {
  claim @returned() == (old self).returned() + result.findings.citations
  claim flags_unresolved(result.findings)
  claim is_index_of(result.index, @returned())
  claim has_entry_per_case(result.index, full_citations(@mentions()))
  claim indexes_full_citations(result.index, @mentions(), @returned())
  claim keeps_mentions(@returned(), @mentions())
  claim follows_short_rule(@returned(), @mentions())
  claim follows_part_rule(@returned(), @mentions()) and follows_bare_rule(@returned(), @mentions())
  claim invents_no_source(@returned(), @mentions())

  last = @ledger.record_all(@reader.finish())
  Ending { findings: last, index: @ledger.index() }
}

// Every citation that `push` has returned so far.
pub spec fn Resolver.returned(self) -> [Citation] { @ledger.citations }

// What the reader made of each of those.
spec fn Resolver.mentions(self) -> [Mention] { @ledger.mentions }
