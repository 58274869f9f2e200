// Keeps track of what an Id. would mean.

import ../findings { Citation, Target }

pub type Antecedent = nothing | one(Target) | several

// What the latest citation cites: the one that opened it, and each one that joined it.
pub spec fn just_cited(citations: [Citation]) -> [Target] {
  last = citations.last() else return []
  earlier = just_cited(citations[..citations.size - 1])
  match last.role {
    :opens => [last.target]
    :joins => earlier + [last.target]
    :aside => earlier
  }
}

// The same, followed by whatever the last of those has cited so far in its parentheticals and
// history.
pub spec fn just_cited_with_asides(citations: [Citation]) -> [Target] {
  last = citations.last() else return []
  if last.role != :aside { return just_cited(citations) }
  just_cited_with_asides(citations[..citations.size - 1]) + [last.target]
}

// A source stays among those just cited until another citation opens.
pub proof fn stays_just_cited(citations: [Citation], at: Int) {
  require 0 <= at < citations.size and citations[at].role != :aside
  require every later in at + 1..citations.size { citations[later].role != :opens }
  claim just_cited(citations).has(citations[at].target)

  if at < citations.size - 1 { stays_just_cited(citations[..citations.size - 1], at) }
}

// An unresolved citation could be of anything, so it counts as a source of its own.
pub spec fn are_several(sources: [Target]) -> Bool {
  any at in 1..sources.size { sources[at] != sources[0] or sources[at] is :unresolved(_) }
}

pub spec fn Antecedent.summarizes(self, sources: [Target]) -> Bool {
  match self {
    :nothing => sources.size == 0
    :one(target) => sources.size > 0 and sources[0] == target and not are_several(sources)
    :several => are_several(sources)
  }
}

pub fn Antecedent.after(self, citation: Citation) -> Antecedent {
  match citation.role {
    :opens => :one(citation.target)
    :aside => self
    :joins => @joined_by(citation.target)
  }
}

pub fn Antecedent.joined_by(self, source: Target) -> Antecedent {
  match self {
    :nothing => :one(source)
    :one(target) if target == source and target is not :unresolved(_) => self
    :one(_) | :several => :several
  }
}

pub fn Antecedent.meaning(self) -> Target {
  match self {
    :nothing => :unresolved(:id_follows_nothing)
    :one(:unresolved(_)) => :unresolved(:id_follows_unresolved)
    :one(target) => target
    :several => :unresolved(:ambiguous_id)
  }
}
