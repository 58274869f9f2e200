// Says, for the claims, which keys are of one case. It goes by the brief's full citations alone.

import ../case_keys { CaseKey, case_of, has_key }
import ../findings { Authority, Citation }
import ../reading/mentions { FullCitation, Mention }

// The full citations so far. Only proofs can read it, so it costs nothing to pass.
pub type Earlier = ProofOnly<List<FullCitation>>

pub spec fn full_citations(mentions: [Mention]) -> [FullCitation] {
  last = mentions.last() else return []
  earlier = full_citations(mentions[..mentions.size - 1])
  if last.cited is :full(full) { earlier + [full] } else { earlier }
}

// Whether a chain of parallel citations joins two keys. A key is joined to itself once it has
// been cited.
pub spec fn are_one_case(fulls: [FullCitation], first: CaseKey, second: CaseKey) -> Bool {
  decreases (fulls.size, 0)

  last = fulls.last() else return false
  earlier = fulls[..fulls.size - 1]
  are_one_case(earlier, first, second)
    or is_joined_by(last, earlier, first) and is_joined_by(last, earlier, second)
}

// Whether a citation gives this key, or one that's already known to be of the same case.
pub spec fn is_joined_by(full: FullCitation, earlier: [FullCitation], key: CaseKey) -> Bool {
  decreases (earlier.size, 1)

  any cited in full.keys { cited == key or are_one_case(earlier, cited, key) }
}

// No case is split over two entries, and no entry has two cases.
pub spec fn has_entry_per_case(index: [Authority], fulls: [FullCitation]) -> Bool {
  every first: CaseKey, second: CaseKey {
    are_one_case(fulls, first, second)
      == any authority in index { has_key(authority, first) and has_key(authority, second) }
  }
}

// Each full citation resolves, to an entry that has all of its keys.
pub spec fn indexes_full_citations(
  index: [Authority],
  mentions: [Mention],
  citations: [Citation],
) -> Bool {
  mentions.size == citations.size and every at in 0..mentions.size {
    if mentions[at].cited is :full(full) {
      case_of(citations[at].target) is some(main) and any authority in index {
        has_key(authority, main) and every key in full.keys { has_key(authority, key) }
      }
    }
  }
}
