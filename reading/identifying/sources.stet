// Says which authorities the sources that aren't cases are. It comes after the roles are assigned,
// so that it can't change what an Id. after a case means.

import ../mentions { Cited, Found, Mention, OtherSource }
import ../noticing/noticed { is_web_address }
import ../text/passages { Passage }
import ../text/words { is_acronym }
import ./provisions { read_id_sections, read_provisions }
import ./shelf { Shelf }
import ./short_works { read_short_work }
import ./works { read_work }

// `places` has the tokens that each mention takes up, and `shelf` the works that came before.
pub fn identify_sources(
  passage: Passage,
  take mentions: List<Mention>,
  places: [(Int, Int)],
  edit shelf: Shelf,
) -> List<Mention> {
  // The citations of the last source begin at `previous`, and its tokens end at `floor`.
  var identified = List<Mention>(), previous = 0, floor = 0
  for at, mention in take mentions {
    (from, to) = places[at]
    parts = read_parts(passage, shelf, floor, from, to, mention.cited)
    var found = split(passage, mention, parts)
    if edit identified.last() is some(last) and gives_address(passage, last.cited, floor, from) {
      last.span.end_offset = found[0].span.end_offset
    } else {
      if identified.get(previous) is some(act)
          and passage.text(floor) == ","
          and from == floor + 1 {
        if absorb_act(act, edit found[0]) { identified.truncate(previous) }
      }

      if found[0].cited is :work(work) { shelf.add(work) }
      previous = identified.size
      identified.append(found)
    }

    floor = to
  }

  identified
}

// Returns nothing if it stays as it was read.
fn read_parts(
  passage: Passage,
  shelf: Shelf,
  floor: Int,
  from: Int,
  to: Int,
  cited: Cited,
) -> List<Found> {
  if cited is :full(_) or is_plain_record(passage, from, to, cited) { return [] }
  parts: List<Found> = match cited {
    :other(source) if source.kind != :unindexed_case =>
      read_source(passage, floor, from, to, source)
    :id(pin, _) => read_id_sections(passage, from, to, pin)
    else => []
  }

  short = if parts is [part] {
    read_short_work(passage, shelf, floor, part.from, part.to, part.cited)
  } else {
    read_short_work(passage, shelf, floor, from, to, cited)
  }

  if short is some(found) { [found] } else { parts }
}

// Most citations of the record are as short as "R. at 4", and needn't be read again.
fn is_plain_record(passage: Passage, from: Int, to: Int, cited: Cited) -> Bool {
  cited is :other(OtherSource { kind: :record, .. })
    and (to - from <= 2 or to - from <= 4 and passage.text(to - 2) is "at" | "¶")
}

fn read_source(
  passage: Passage,
  floor: Int,
  from: Int,
  to: Int,
  source: OtherSource,
) -> List<Found> {
  provisions = read_provisions(passage, floor, from, to, source)
  if not provisions.is_empty() { return provisions }
  if read_work(passage, floor, from, to, source) is some(work) { [work] } else { [] }
}

// The later sections of a list are cited together with its first.
fn split(passage: Passage, take mention: Mention, take parts: List<Found>) -> List<Mention> {
  if parts.is_empty() { return [mention] }
  var mentions = List<Mention>(), role = mention.role
  for part in take parts {
    mentions.push(Mention { span: passage.span(part.from, part.to), role, cited: part.cited })
    if role == :opens { role = :joins }
  }

  mentions
}

// Whether a web address at `from` only says where to find the authority that ends at `floor`.
fn gives_address(passage: Passage, before: Cited, floor: Int, from: Int) -> Bool {
  if not is_web_address(passage, from) { return false }
  is_titled = before is :provision(_) or before is :work(work) and not work.author.is_empty()
  end = min(passage.after_parentheticals(floor), from - 1)
  is_titled and passage.quote(max(floor, end), from) is "," | ", available at" | "["
}

// Makes "Sherman Act § 2, 15 U.S.C. § 2" one citation, of the code. Returns whether it's like that.
fn absorb_act(act: Mention, edit next: Mention) -> Bool {
  :provision(named) = act.cited else return false
  :provision(codified) = edit next.cited else return false
  is_act = named.code_name.words().has("Act")
    or is_acronym(named.code_name) and not named.code_name.has('.')
  if not is_act or not codified.code.key.ends_with("usc") { return false }
  codified.author.extend(named.author)
  next.span.start = act.span.start
  next.role = act.role
  true
}
