// Decides which of a passage's citations are cited together, and which only describe another.

import ../../findings { Role }
import ../mentions { Found, Related }
import ../text/history { is_history }
import ../text/passages { Passage }
import ../text/vocabulary { is_conjunction, is_signal }
import ../text/words { is_capitalized }
import ./comparisons { are_in_one_sentence, follows_compare }

// Where the last citation that's outside any parenthetical ends, with its own parentheticals.
spec fn outer_end(passage: Passage, citations: [Found]) -> Int? {
  last = try citations.last()
  if outer_end(passage, citations[..citations.size - 1]) is some(end) and last.from < end {
    return end
  }

  passage.after_parentheticals(last.to)
}

// Whether one of these citations is outside any parenthetical and follows "Compare", and the last
// is in its sentence.
spec fn ends_in_comparison(passage: Passage, citations: [Found]) -> Bool {
  last = citations.last() else return false
  earlier = citations[..citations.size - 1]
  end = outer_end(passage, earlier) else return follows_compare(passage, last.from)
  if last.from < end { return ends_in_comparison(passage, earlier) }
  follows_compare(passage, last.from)
    or ends_in_comparison(passage, earlier) and are_in_one_sentence(passage, end, last.from)
}

// The role of a citation that begins at `start`.
spec fn is_right_role(
  role: Role,
  passage: Passage,
  previous_end: Int?,
  follows_comparison: Bool,
  start: Int,
) -> Bool {
  opaque
  end = previous_end else return role == :opens
  if start < end { return role == :aside }
  if not (0 <= end <= start <= passage.tokens.size) { return true }
  between = passage.tokens[end..start]
  if follows_comparison and are_in_one_sentence(passage, end, start) {
    return role
      == if is_history(between) or passage.is_in_attribution(start) { :aside } else { :joins }
  }

  if are_apart(passage, end, start) { return role == :opens }
  if is_history(between) { return role == :aside }
  role == if is_linked(passage, end, start) { :joins } else { :opens }
}

spec fn are_apart(passage: Passage, end: Int, start: Int) -> Bool {
  passage.text(end - 1).ends_with(".") and is_capitalized(passage.text(end))
    or any at in end..start + 1 { passage.starts_sentence(at) }
}

spec fn is_linked(passage: Passage, end: Int, start: Int) -> Bool {
  after_comma = if passage.text(end) == "," { end + 1 } else { end }
  (any token in passage.tokens[end..start] { token.text == ";" })
    or passage.text(after_comma) is "and" | "as well as" | "or" | "but" | "&" | "with"
    or is_signal(passage.text(after_comma))
    or end < after_comma and after_comma == start
}

pub fn assign_roles(passage: Passage, take citations: List<Found>) -> List<Related> {
  claim result.size == (old citations).size
  claim every at in 0..result.size {
    result[at].found == (old citations)[at]
      and if (old citations)[at].describes_filing {
        result[at].role == :aside
      } else {
        is_right_role(
          result[at].role,
          passage,
          outer_end(passage, (old citations)[..at]),
          ends_in_comparison(passage, (old citations)[..at]),
          (old citations)[at].from,
        )
      }
  }

  var related = List<Related>()

  // Where the last citation outside any parenthetical ends, with its parentheticals.
  var previous_end: Int? = none, is_comparing = false
  for done, found in take citations {
    invariant related.size == done
    invariant previous_end == outer_end(passage, (old citations)[..done])
    invariant is_comparing == ends_in_comparison(passage, (old citations)[..done])

    var role: Role = :opens
    if previous_end is some(end) and found.from < end {
      role = :aside
    } else {
      if previous_end is some(end) {
        is_comparing = is_comparing and are_in_one_sentence(passage, end, found.from)
        role = if is_comparing {
          role_in_comparison(passage, end, found.from)
        } else {
          role_after(passage, end, found.from)
        }
      }

      if follows_compare(passage, found.from) { is_comparing = true }
      previous_end = passage.after_parentheticals(found.to)
    }

    if found.describes_filing { role = :aside }
    related.push(Related { found, role })
  }

  related
}

// Judges by the tokens `from..to`, which lie between a citation and the one before it.
fn role_after(passage: Passage, from: Int, to: Int) -> Role {
  proved require from <= to
  claim is_right_role(result, passage, from, false, to)

  if passage.text(from - 1).ends_with(".") and is_capitalized(passage.text(from)) { return :opens }
  for at in from..to + 1 {
    invariant every done in from..at { not passage.starts_sentence(done) }

    if passage.starts_sentence(at) { return :opens }
  }

  between = passage.tokens[from..to]
  if is_history(between) { return :aside }
  next = passage.skip_comma(from)
  link = passage.text(next)
  is_linked = is_conjunction(link) or is_signal(link) or from < next and next == to
  if is_linked or between.any(token => token.text == ";") { :joins } else { :opens }
}

// A parenthetical may come after some prose, as in "Compare A, which held so (citing B), with C".
fn role_in_comparison(passage: Passage, from: Int, to: Int) -> Role {
  if is_history(passage.tokens[from..to]) or passage.is_in_attribution(to) {
    :aside
  } else {
    :joins
  }
}
