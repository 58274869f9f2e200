// Keeps track of what an Id. would mean.

import ../findings { Citation, Target }
import ./id_rules { are_several }

pub type Antecedent = nothing | one(Target) | several

pub spec fn Antecedent.summarizes(self, sources: [Target]) -> Bool {
  match self {
    :nothing => sources.size == 0
    :one(target) => sources.size > 0 and sources[0] == target and not are_several(sources)
    :several => are_several(sources)
  }
}

pub fn Antecedent.after(self, citation: Citation) -> Antecedent {
  match citation.role {
    :opens => :one(citation.target)
    :aside => self
    :joins => @joined_by(citation.target)
  }
}

pub fn Antecedent.joined_by(self, source: Target) -> Antecedent {
  match self {
    :nothing => :one(source)
    :one(target) if target == source and target is not :unresolved(_) => self
    :one(_) | :several => :several
  }
}

pub fn Antecedent.meaning(self) -> Target {
  match self {
    :nothing => :unresolved(:id_follows_nothing)
    :one(:unresolved(_)) => :unresolved(:id_follows_unresolved)
    :one(target) => target
    :several => :unresolved(:ambiguous_id)
  }
}
