// Ties a filing to the case that it was filed in, as in "Brief for Petitioner at 12, A v. B, …".

import ../mentions { Found, OtherSource }
import ../parts/names { widest_start }
import ../text/passages { Passage }
import ../text/vocabulary {
  introduces_page, is_complaint, is_filing_word, is_record_word, is_volume_label,
}
import ../text/words { starts_with_digit }

// Marks each such case, and adds it to its filing's label, so that filings in two cases are two
// sources.
pub fn mark_filings(passage: Passage, edit citations: List<Found>) {
  for at in 1..citations.size {
    end = citations[at - 1].to
    if passage.text(end) != "," or not is_paged_filing(passage, citations[at - 1]) { continue }
    if widest_start(passage, end, citations[at].from) != end + 1 { continue }
    case = identify_case(passage, citations[at]) else continue
    citations[at].describes_filing = true
    if edit citations[at - 1].cited is :other(filing) { filing.label.add(", {case}") }
  }
}

// Whether it's a brief, a complaint, a petition or a transcript, and ends with its page. A
// complaint's paragraph will do too.
fn is_paged_filing(passage: Passage, found: Found) -> Bool {
  if found.cited is not :other(OtherSource { kind: :record, .. }) { return false }

  // The last of its first few record words says what it is, as in "Reply Br." or "Pet. App."
  var noun = found.from
  while noun < found.to and not is_record_word(passage.text(noun)) { noun += 1 }
  while is_record_word(passage.text(noun + 1)) { noun += 1 }
  if not is_filing_word(passage.text(noun)) or passage.text(found.to - 1) == ")" { return false }
  for at in noun + 1..found.to {
    word = passage.text(at)
    if word is "¶" | "§" { return word == "¶" and is_complaint(passage.text(noun)) }
    before = passage.text(at - 1)
    is_page = starts_with_digit(word) and not is_volume_label(before) and before != "No."
    if is_page or introduces_page(word) { return true }
  }

  false
}

// Returns none unless it's a case's full citation, or gives its docket number.
fn identify_case(passage: Passage, found: Found) -> Text? {
  match found.cited {
    :full(full) => "{full.keys[0]}"
    :short(short) if short.docket_number is not none => short.text
    :defective_full(_) => passage.quote(found.from, found.to)
    :other(source) if source.kind == :unindexed_case => source.label
    else => none
  }
}
