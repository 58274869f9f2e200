// Says, for the claims, what a section without its code means, and where an entry that isn't a case
// can come from. It goes by the citations, and not by the tables that the code keeps.

import ../findings { Citation, Code, Provision, Target }
import ../reading/mentions { Mention }
import ../reading/parts/sections { Number }
import ./id_rules { just_cited }

// A section, a rule or a range that a citation gave, with the code that it resolved to.
pub data Given { code: Code, number: Number }

pub spec fn numbers_given(citations: [Citation], mentions: [Mention]) -> [Given] {
  citation = citations.last() else return []
  mention = mentions.last() else return []
  earlier = numbers_given(citations[..citations.size - 1], mentions[..mentions.size - 1])
  if citation.target is :indexed(:provision(provision))
      and mention.cited.number() is some(number)
      and number.key == provision.number {
    earlier + [Given { code: provision.code, number }]
  } else {
    earlier
  }
}

pub spec fn has_entry(code: Code, key: Text, earlier: [Given]) -> Bool {
  any given in earlier { given.code == code and given.number.key == key }
}

pub spec fn has_range(code: Code, first: Int, last: Int, earlier: [Given]) -> Bool {
  first < last
    and any given in earlier { given.code == code and given.number.bounds == (first, last) }
}

// A bare rule is looked for among rules, and a bare section among the other codes.
pub spec fn is_searched(code: Code, number: Number) -> Bool {
  (code.kind == :rules) == (number.unit == :rule)
}

// An entry with the number beats a range that takes it in.
pub spec fn could_give(code: Code, number: Number, earlier: [Given]) -> Bool {
  is_searched(code, number)
    and (has_entry(code, number.key, earlier)
      or (every other: Code {
        not (is_searched(other, number) and has_entry(other, number.key, earlier))
      })
        and number.bounds is some((low, high))
        and any first: Int, last: Int {
          has_range(code, first, last, earlier) and first <= low and high <= last
        })
}

// It resolves if just one code could give it, and is flagged if none or several could.
pub spec fn is_right_bare(number: Number, target: Target, earlier: [Given]) -> Bool {
  opaque
  match target {
    :indexed(:provision(provision)) => provision.number == number.key and every code: Code {
      could_give(code, number, earlier) == (code == provision.code)
    }
    :unresolved(:ambiguous_source(_, _)) => any one: Code, other: Code {
      one != other and could_give(one, number, earlier) and could_give(other, number, earlier)
    }
    :unresolved(:no_earlier_citation(_)) => every code: Code {
      not could_give(code, number, earlier)
    }
    else => false
  }
}

pub spec fn follows_bare_rule(citations: [Citation], mentions: [Mention]) -> Bool {
  citations.size == mentions.size and every at in 0..mentions.size {
    if mentions[at].cited is :bare_section(number) {
      is_right_bare(number, citations[at].target, numbers_given(citations[..at], mentions[..at]))
    }
  }
}

// What an Id. that gives this number means, after one source.
pub spec fn is_right_part(source: Target, given: Number?, target: Target) -> Bool {
  :indexed(:provision(provision)) = source else return target == source
  number = given else return target == source
  is_same_code =
    target == :indexed(:provision(Provision { code: provision.code, number: number.key }))
  if provision.code.kind == :constitution {
    if number.unit == :section { return target == source }
    if number.unit is :article | :amendment { return is_same_code }
  }

  is_same_code or number.unit != :section and target is :unresolved(:no_earlier_citation(_))
}

// An Id. that isn't ambiguous follows that rule, and so does each later section of its list.
pub spec fn follows_part_rule(citations: [Citation], mentions: [Mention]) -> Bool {
  citations.size == mentions.size and every at in 0..mentions.size {
    has_right_part(mentions[at], citations[at].target, citations[..at])
  }
}

pub spec fn has_right_part(mention: Mention, target: Target, earlier: [Citation]) -> Bool {
  opaque
  match mention.cited {
    :id(_, given) => if just_cited(earlier).first() is some(source)
        and source is not :unresolved(_) {
      target == :unresolved(:ambiguous_id) or is_right_part(source, given, target)
    } else {
      true
    }
    :next_section(number) =>
      earlier.last() is some(previous) and is_right_part(previous.target, number, target)
    else => true
  }
}

// Whether one of these citations wrote out the target's code, or cited its work in full.
pub spec fn is_written_out(target: Target, mentions: [Mention]) -> Bool {
  match target {
    :indexed(:provision(provision)) => has_code(provision.code, mentions)
    :indexed(:work(key)) => has_work(key, mentions)
    else => true
  }
}

pub spec fn has_code(code: Code, mentions: [Mention]) -> Bool {
  any mention in mentions { mention.cited is :provision(cited) and cited.code == code }
}

pub spec fn has_work(key: Text, mentions: [Mention]) -> Bool {
  any mention in mentions { mention.cited is :work(work) and work.key == key }
}

// No shorthand sends a reader to a code or a work that the brief hasn't yet written out.
pub spec fn invents_no_source(citations: [Citation], mentions: [Mention]) -> Bool {
  citations.size == mentions.size and every at in 0..mentions.size {
    mentions[at].cited is :provision(_) | :work(_)
      or is_written_out(citations[at].target, mentions[..at])
  }
}
