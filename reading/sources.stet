// Says which authorities the sources that aren't cases are. It comes after the roles are assigned,
// so that it can't change what an Id. after a case means.

import ./mentions { Found, Mention, OtherSource }
import ./passages { Passage }
import ./provisions { read_id_sections, read_provisions }
import ./shelf { Shelf }
import ./short_works { read_short_work }
import ./works { read_work }

// `places` has the tokens that each mention takes up, and `shelf` the works that came before.
pub fn identify_sources(
  passage: Passage,
  take mentions: List<Mention>,
  places: [(Int, Int)],
  edit shelf: Shelf,
) -> List<Mention> {
  var identified = List<Mention>(), floor = 0
  for at, mention in take mentions {
    (from, to) = places[at]
    var parts: List<Found> = match mention.cited {
      :other(source) if source.kind != :unreported_case =>
        read_source(passage, floor, from, to, source)
      :id(pin, _) => read_id_sections(passage, from, to, pin)
      else => []
    }

    short = if parts is [part] {
      read_short_work(passage, shelf, floor, part.from, part.to, part.cited)
    } else {
      read_short_work(passage, shelf, floor, from, to, mention.cited)
    }

    if short is some(found) { parts = [found] }
    if parts is [Found { cited: :work(work), .. }] { shelf.add(work) }
    var role = mention.role
    if parts.is_empty() { identified.push(mention) }
    for part in take parts {
      identified.push(Mention { span: passage.span(part.from, part.to), role, cited: part.cited })
      if role == :opens { role = :joins }
    }

    floor = to
  }

  identified
}

fn read_source(
  passage: Passage,
  floor: Int,
  from: Int,
  to: Int,
  source: OtherSource,
) -> List<Found> {
  provisions = read_provisions(passage, floor, from, to, source)
  if not provisions.is_empty() { return provisions }
  if read_work(passage, floor, from, to, source) is some(work) { [work] } else { [] }
}
