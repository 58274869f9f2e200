// Turns the text of a brief, in pieces of any size, into the citations that it mentions.
//
// reading/ is in layers. Each imports only from those listed before it, and no modules form a
// circle, so it can be read in this order:
// - text/ has words, tokens and passages, and says where sentences and clauses end.
// - parts/ reads the pieces of a citation, such as a name, a pinpoint or a section's number.
// - mentions.stet has the types that the rest produce.
// - cases/ finds the citations of cases, and Id.
// - noticing/ finds which of the remaining tokens cite some other source.
// - relating/ decides which citations are cited together, and which only describe another.
// - identifying/ says which provision or work each noticed source is.

import ./cases/decisions { Decisions }
import ./cases/dockets { read_docketed }
import ./cases/full { read_full }
import ./cases/shorthand { read_id, read_name_and_pin, read_short, read_slip_opinion, read_supra }
import ./identifying/shelf { Shelf }
import ./identifying/sources { identify_sources }
import ./mentions { Found, Mention }
import ./noticing/anchored { read_anchored }
import ./noticing/bare { BareReader }
import ./noticing/clauses { read_clause }
import ./parts/names { Caption, Name, captions, only_name }
import ./parts/reporters { Table }
import ./relating/filings { mark_filings }
import ./relating/roles { assign_roles }
import ./text/history { is_history }
import ./text/passages { Passage, Splitter }
import ./text/tokens { Token, Tokenizer }
import ./text/vocabulary { is_history_word }

// A large piece is read this many bytes at a time, so that its tokens aren't all in memory at once.
const batch_size = 16_384

pub type Reader {
  table: Table,
  tokenizer: Tokenizer,
  splitter: Splitter,
  // The cases that the last passage named, if it cited none.
  named: List<Caption> = [],
  // The works read so far, which tell shorthand for one from a new work. The ledger's shelf can't
  // serve, since the ledger sees none of a piece's citations until all of them have been read.
  shelf: Shelf = Shelf(),
  decisions: Decisions = Decisions(),
}

pub fn Reader.new(take table: Table) -> Reader {
  Reader { table, tokenizer: Tokenizer(), splitter: Splitter() }
}

// Returns the mentions in the passages that this text completes.
pub fn Reader.push(edit self, text: Str) -> List<Mention> {
  var mentions = List<Mention>(), rest = text
  while not rest.is_empty() {
    batch = rest.first_bytes(batch_size)
    for token in take @tokenizer.push(batch) { @read_token(token, edit mentions) }
    rest = rest[batch.size..]
  }

  mentions
}

// Returns the mentions that are left, once the text has ended.
pub fn Reader.finish(edit self) -> List<Mention> {
  var mentions = List<Mention>()
  if @tokenizer.finish() is some(token) { @read_token(token, edit mentions) }
  passage = @splitter.finish()
  @read_passage(passage, edit mentions)
  mentions
}

fn Reader.read_token(edit self, take token: Token, edit mentions: List<Mention>) {
  if @splitter.push(token) is some(passage) { @read_passage(passage, edit mentions) }
}

// Takes a passage through each step of reading.
fn Reader.read_passage(edit self, passage: Passage, edit mentions: List<Mention>) {
  var citations = find_citations(@table, passage)
  @name_from_prose(passage, edit citations)
  for edit found in citations {
    if edit found.cited is :full(full) { @decisions.identify(edit full) }
  }

  mark_later_decisions(passage, edit citations)
  mark_filings(passage, edit citations)
  mentions.append(identify_sources(passage, assign_roles(passage, citations), edit @shelf))
}

// "In Brown v. Board, the Court held so. 347 U.S. 483." names a case before it cites it.
fn Reader.name_from_prose(edit self, passage: Passage, edit citations: List<Found>) {
  named_before = replace(edit @named, [])
  if edit citations.first_where(found => found.cited is not :other(_)) is some(first) {
    if edit first.cited is :full(full)
        and full.title is none
        and only_name(named_before + captions(passage, first.from)) is some(name) {
      full.title = name
      full.names.insert(0, name)
    }
  } else {
    @named = captions(passage, passage.tokens.size)
  }
}

// In "A v. B, 1 F.2d 1, aff'd, 2 U.S. 2", the second decision is history, and has the first one's
// name.
fn mark_later_decisions(passage: Passage, edit citations: List<Found>) {
  // Each citation so far, by where its parentheticals end, with its name if it's a full one.
  var titles = Map<Int, Name?>()
  for edit found in citations {
    var title: Name? = none
    if edit found.cited is :full(full) {
      var start = found.from
      while not full.is_history and is_history_word(passage.text(start - 1)) {
        start -= 1
        if titles.has(start) and is_history(passage.tokens[start..found.from]) {
          full.is_history = true
          if full.title is none { full.title = titles[start] }
        }
      }

      title = full.title
    }

    titles[passage.after_parentheticals(found.to)] = title
  }
}

// Makes three passes, from the surest kind of citation to the vaguest, so that none can take the
// words of a surer one. The first finds cases and Id., the second the sources that have an anchor,
// and the third those that only their place in the sentence tells from prose.
fn find_citations(table: Table, passage: Passage) -> List<Found> {
  cases = fill_gaps(passage, [], (floor, at, _) => read_case_or_id(table, passage, floor, at))
  sources =
    fill_gaps(passage, cases, (floor, at, ceiling) => read_anchored(passage, floor, at, ceiling))
  var bare = BareReader(sources)
  fill_gaps(passage, sources, (floor, at, ceiling) => {
    // Most words are in lower case, and neither reader begins at one.
    if passage.text(at).get(0) is some('a'..='z') { return none }

    // "See Parents Involved (2007)" is a case's name, though it looks like a book's title too.
    clause = read_clause(passage, floor, at, ceiling)
    if clause?.cited is some(:short(_)) { return clause }
    bare.read(passage, floor, at, ceiling) else clause
  })
}

// Tries `try_at` at each token that isn't in a citation yet, giving it the free tokens around that
// one.
fn fill_gaps(
  passage: Passage,
  take known: List<Found>,
  try_at: fn(Int, Int, Int) -> Found?,
) -> List<Found> {
  var citations = List<Found>(), floor = 0
  for next in take known {
    fill_gap(floor, next.from, try_at, edit citations)
    floor = next.to
    citations.push(next)
  }

  fill_gap(floor, passage.tokens.size, try_at, edit citations)
  citations
}

fn fill_gap(
  from: Int,
  ceiling: Int,
  try_at: fn(Int, Int, Int) -> Found?,
  edit citations: List<Found>,
) {
  var floor = from, at = from
  while at < ceiling {
    if try_at(floor, at, ceiling) is some(found) {
      floor = found.to
      at = found.to
      citations.push(found)
    } else {
      at += 1
    }
  }
}

fn read_case_or_id(table: Table, passage: Passage, floor: Int, at: Int) -> Found? {
  if table.read_reference(passage, at) is some(reference) {
    return if reference.page is :within(_) {
      read_short(table, passage, floor, at, reference)
    } else {
      read_full(table, passage, floor, at, reference)
    }
  }

  read_id(table, passage, at)
    else read_docketed(table, passage, floor, at)
    else read_supra(table, passage, floor, at)
    else read_slip_opinion(passage, floor, at)
    else read_name_and_pin(passage, floor, at)
}
