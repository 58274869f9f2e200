// Says, for the claims, what an Id. means. It goes by the citations, and not by the antecedent that
// the code keeps.

import ../case_keys { case_of }
import ../findings { Citation, Target }
import ../reading/mentions { Mention }
import ./citation_rules { keeps_mentions }

// What the latest citation cites: the one that opened it, and each one that joined it.
pub spec fn just_cited(citations: [Citation]) -> [Target] {
  last = citations.last() else return []
  earlier = just_cited(citations[..citations.size - 1])
  match last.role {
    :opens => [last.target]
    :joins => earlier + [last.target]
    :aside => earlier
  }
}

// The same, followed by whatever the last of those has cited so far in its parentheticals and
// history.
pub spec fn just_cited_with_asides(citations: [Citation]) -> [Target] {
  last = citations.last() else return []
  if last.role != :aside { return just_cited(citations) }
  just_cited_with_asides(citations[..citations.size - 1]) + [last.target]
}

// A source stays among those just cited until another citation opens.
pub proof fn stays_just_cited(citations: [Citation], at: Int) {
  require 0 <= at < citations.size and citations[at].role != :aside
  require every later in at + 1..citations.size { citations[later].role != :opens }
  claim just_cited(citations).has(citations[at].target)

  if at < citations.size - 1 { stays_just_cited(citations[..citations.size - 1], at) }
}

// An unresolved citation could be of anything, so it counts as a source of its own.
pub spec fn are_several(sources: [Target]) -> Bool {
  any at in 1..sources.size { sources[at] != sources[0] or sources[at] is :unresolved(_) }
}

pub spec fn follows_id_rule(citations: [Citation]) -> Bool {
  every at in 0..citations.size {
    if citations[at].form == :id { is_right_id(citations[at], just_cited(citations[..at])) }
  }
}

spec fn is_right_id(id: Citation, sources: [Target]) -> Bool {
  // After several sources, an Id. is ambiguous.
  (if are_several(sources) { id.target == :unresolved(:ambiguous_id) })
    // After one, it means that one. An Id. in a parenthetical may be ambiguous even so.
    and (if sources.size > 0
        and not are_several(sources)
        and sources[0] is not :unresolved(_)
        and id.role != :aside {
          keeps_to(sources[0], id.target)
        })
    // Nobody is ever sent to one source when another was just cited.
    and if id.target is not :unresolved(_) {
      sources.size > 0 and every source in sources { keeps_to(source, id.target) }
    }
}

// An Id. means its source. Only in a code can it go to another provision, or give one that the code
// can't have, and `follows_part_rule` says when it does.
spec fn keeps_to(source: Target, target: Target) -> Bool {
  :indexed(:provision(cited)) = source else return target == source
  target is :indexed(:provision(provision)) and provision.code == cited.code
    or target is :unresolved(:no_earlier_citation(_))
}

// An Id. in a parenthetical means the citation that it describes, unless another source has come
// between them.
pub spec fn follows_aside_rule(citations: [Citation]) -> Bool {
  every at in 0..citations.size {
    if citations[at].form == :id and citations[at].role == :aside {
      is_right_aside(citations[at].target, citations[..at])
    }
  }
}

spec fn is_right_aside(target: Target, earlier: [Citation]) -> Bool {
  if are_several(just_cited_with_asides(earlier)) { return target == :unresolved(:ambiguous_id) }
  if just_cited(earlier).first() is some(source) and source is not :unresolved(_) {
    keeps_to(source, target)
  } else {
    target is :unresolved(_)
  }
}

// An Id. never means a case if a statute or the like was just cited, alone or anywhere in a list.
pub proof fn never_skips_other_source(
  citations: [Citation],
  mentions: [Mention],
  other: Int,
  id: Int,
) {
  require follows_id_rule(citations) and keeps_mentions(citations, mentions)
  require 0 <= other < id < citations.size
  require citations[other].form == :other and citations[other].role != :aside
  require citations[id].form == :id
  require every between in other + 1..id { citations[between].role != :opens }
  claim case_of(citations[id].target) is none

  // The other source is among those just cited, and an Id. that resolves means every one of them.
  stays_just_cited(citations[..id], other)
}
