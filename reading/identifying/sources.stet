// Says which authorities the sources that aren't cases are.
//
// Such a source is read in two steps. noticing/ only finds its tokens, and makes it an `:other`.
// That's enough to assign the roles, which decide whether an Id. means a case. Here it's read
// again, and may become some provisions, some bare sections, a work or shorthand for one. The
// record stays an `:other`. This step comes last so that it can't change what an Id. after a case
// means.

import ../../findings { Role }
import ../mentions { Cited, Found, Mention, OtherSource, Related }
import ../noticing/noticed { is_web_address }
import ../text/passages { Passage }
import ../text/words { is_acronym }
import ./provisions { read_id_sections, read_provisions }
import ./shelf { Shelf }
import ./short_works { read_short_work }
import ./works { read_work }

// `shelf` has the works that came before, and gets those that are cited here.
pub fn identify_sources(
  passage: Passage,
  take citations: List<Related>,
  edit shelf: Shelf,
) -> List<Mention> {
  // The mentions of the last source begin at `previous`, and its tokens end at `floor`.
  var mentions = List<Mention>(), previous = 0, floor = 0
  for citation in take citations {
    (from, to) = (citation.found.from, citation.found.to)
    identified = identify(passage, shelf, floor, citation.found)
    var parts = to_mentions(passage, citation, identified)
    if edit mentions.last() is some(last) and gives_address(passage, last.cited, floor, from) {
      last.span.end_offset = parts[0].span.end_offset
    } else {
      follows_comma = passage.text(floor) == "," and from == floor + 1
      if follows_comma and mentions.get(previous) is some(act) {
        if absorb_act(act, edit parts[0]) { mentions.truncate(previous) }
      }

      if parts[0].cited is :work(work) { shelf.add(work) }
      previous = mentions.size
      mentions.append(parts)
    }

    floor = to
  }

  mentions
}

// Returns what a citation turns out to be, which is one for each section if it has a list of them,
// or nothing if it stays as it was read. It may reach back as far as `floor`, for an author or for
// the start of a code's name.
fn identify(passage: Passage, shelf: Shelf, floor: Int, found: Found) -> List<Found> {
  if found.cited is :full(_) or is_plain_record(passage, found) { return [] }
  parts: List<Found> = match found.cited {
    :other(source) if source.kind != :unindexed_case =>
      read_source(passage, floor, found.from, found.to, source)
    :id(pin, _) => read_id_sections(passage, found.from, found.to, pin)
    else => []
  }

  short = if parts is [part] {
    read_short_work(passage, shelf, floor, part)
  } else {
    read_short_work(passage, shelf, floor, found)
  }

  if short is some(work) { [work] } else { parts }
}

// Most citations of the record are as short as "R. at 4", and needn't be read again.
fn is_plain_record(passage: Passage, found: Found) -> Bool {
  size = found.to - found.from
  found.cited is :other(OtherSource { kind: :record, .. })
    and (size <= 2 or size <= 4 and passage.text(found.to - 2) is "at" | "¶")
}

fn read_source(
  passage: Passage,
  floor: Int,
  from: Int,
  to: Int,
  source: OtherSource,
) -> List<Found> {
  provisions = read_provisions(passage, floor, from, to, source)
  if not provisions.is_empty() { return provisions }
  if read_work(passage, floor, from, to, source) is some(work) { [work] } else { [] }
}

// The later sections of a list are cited together with its first.
fn to_mentions(passage: Passage, take citation: Related, take parts: List<Found>) -> List<Mention> {
  if parts.is_empty() {
    return [to_mention(passage, take citation.found, citation.role)]
  }

  var mentions = List<Mention>(), role = citation.role
  for part in take parts {
    mentions.push(to_mention(passage, part, role))
    if role == :opens { role = :joins }
  }

  mentions
}

fn to_mention(passage: Passage, take found: Found, role: Role) -> Mention {
  Mention { span: passage.span(found.from, found.to), role, cited: found.cited }
}

// Whether a web address at `from` only says where to find the authority that ends at `floor`.
fn gives_address(passage: Passage, before: Cited, floor: Int, from: Int) -> Bool {
  if not is_web_address(passage, from) { return false }
  is_titled = before is :provision(_) or before is :work(work) and not work.author.is_empty()
  end = min(passage.after_parentheticals(floor), from - 1)
  is_titled and passage.quote(max(floor, end), from) is "," | ", available at" | "["
}

// Makes "Sherman Act § 2, 15 U.S.C. § 2" one citation, of the code. Returns whether it's like that.
fn absorb_act(act: Mention, edit next: Mention) -> Bool {
  :provision(named) = act.cited else return false
  :provision(codified) = edit next.cited else return false
  is_act = named.code_name.words().has("Act")
    or is_acronym(named.code_name) and not named.code_name.has('.')
  if not is_act or not codified.code.key.ends_with("usc") { return false }
  codified.author.extend(named.author)
  next.span.start = act.span.start
  next.role = act.role
  true
}
