// Says which authorities the sources that aren't cases are. It comes after the roles are assigned,
// so that it can't change what an Id. after a case means.

import ./mentions { Found, Mention, OtherSource }
import ./passages { Passage }
import ./provisions { read_id_sections, read_provisions }
import ./works { read_work }

// `places` has the tokens that each mention takes up.
pub fn identify_sources(
  passage: Passage,
  take mentions: List<Mention>,
  places: [(Int, Int)],
) -> List<Mention> {
  var identified = List<Mention>(), floor = 0
  for at, mention in take mentions {
    (from, to) = places[at]
    parts: List<Found> = match mention.cited {
      :other(source) if source.kind != :unreported_case =>
        read_source(passage, floor, from, to, source)
      :id(pin, _) => read_id_sections(passage, from, to, pin)
      else => []
    }

    var role = mention.role
    if parts.is_empty() { identified.push(mention) }
    for part in take parts {
      identified.push(Mention { span: passage.span(part.from, part.to), role, cited: part.cited })
      if role == :opens { role = :joins }
    }

    floor = to
  }

  identified
}

fn read_source(
  passage: Passage,
  floor: Int,
  from: Int,
  to: Int,
  source: OtherSource,
) -> List<Found> {
  provisions = read_provisions(passage, floor, from, to, source)
  if not provisions.is_empty() { return provisions }
  if read_work(passage, floor, from, to, source) is some(work) { [work] } else { [] }
}
