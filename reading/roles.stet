// Decides which of a passage's citations are cited together, and which only describe another.

import ../findings { Role }
import ./mentions { Found, Mention }
import ./names { Name }
import ./passages { Passage, is_capitalized }
import ./tokens { Token }
import ./vocabulary { history_verbs, is_history_word, is_conjunction, is_signal }

pub fn assign_roles(passage: Passage, take citations: List<Found>) -> List<Mention> {
  var mentions = List<Mention>()

  // Where the last citation outside any parenthetical ends, with its parentheticals, and its name.
  var previous_end: Int? = none, previous_title: Name? = none
  for found in take citations {
    var mention = Mention {
      span: passage.span(found.from, found.to),
      role: :opens,
      cited: found.cited,
    }

    if previous_end is some(end) and found.from < end {
      mention.role = :aside
    } else {
      if previous_end is some(end) { mention.role = role_after(passage, end, found.from) }

      // In "A v. B, 1 F.2d 1, aff'd, 2 U.S. 2", the second decision has the first one's name.
      if edit mention.cited is :full(full) {
        if mention.role == :aside and full.title is none { full.title = previous_title }
        previous_title = full.title
      } else {
        previous_title = none
      }

      previous_end = passage.after_parentheticals(found.to)
    }

    mentions.push(mention)
  }

  mentions
}

// Judges by the tokens `from..to`, which lie between a citation and the one before it.
fn role_after(passage: Passage, from: Int, to: Int) -> Role {
  if passage.text(from - 1).ends_with(".") and is_capitalized(passage.text(from)) { return :opens }
  for at in from..=to {
    if passage.starts_sentence(at) { return :opens }
  }

  between = passage.tokens[from..to]
  if is_history(between) { return :aside }
  has_comma = passage.text(from) == ","
  link = passage.text(if has_comma { from + 1 } else { from })
  is_linked = is_conjunction(link) or is_signal(link) or has_comma and between.size == 1
  if is_linked or between.any(token => token.text == ";") { :joins } else { :opens }
}

// Whether these words between two citations make the second a step in the first one's history.
pub fn is_history(between: [Token]) -> Bool {
  between.all(token => is_history_word(token.text))
    and between.any(token => history_verbs.has(token.text))
    // "A overruled B" and "It followed A, and overruled B" are prose.
    and between.any(token => token.text == ",")
    and (between.get(1)?.text != "and" or between.last()?.text is some("," | "by"))
}
