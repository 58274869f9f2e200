// Recognizes the words that lead from a case to a later decision in it, such as ", aff'd,".

import ./tokens { Token }
import ./vocabulary { history_verbs, is_history_word, weak_history_verbs }

// Whether these words between two citations make the second a step in the first one's history.
pub fn is_history(between: [Token]) -> Bool {
  if not between.all(token => is_history_word(token.text)) { return false }
  words = between.map(token => token.text.lower_ascii())
  is_closed = words.last() is some("," | "by")
  match words {
    // "It followed A, and overruled B" is prose.
    [",", "and", verb, ..] => history_verbs.has(verb) and is_closed
    [",", "as", "recognized", ..] | [",", "petition", "for", ..] => true
    [",", "as" | "summarily", verb, ..] | [",", verb, ..] =>
      history_verbs.has(verb) or weak_history_verbs.has(verb) and is_closed
    // So is "A overruled B", but not "A aff'd, B".
    [verb, ..] => history_verbs.has(verb) and (verb.has('\'') or verb.has('.'))
    [] => false
  }
}
