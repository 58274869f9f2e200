// Remembers the names of the sources that neither the directory nor the shelf has: codes, the
// record and cases that can't be indexed. A name alone may mean one of them, and then isn't
// stranded.

import ../reading/mentions { OtherSource, ProvisionCitation }
import ../reading/parts/names { Name }
import ../reading/text/vocabulary { names_record }

// Each set has the words before the first comma of some sources.
pub type OtherNames {
  // Those of every such source but the record and filings.
  words: Set<Text> = Set(),
  // Those of them that name cases.
  case_words: Set<Text> = Set(),
  // Those of the record and filings, which a name only means if it says so.
  record_words: Set<Text> = Set(),
}

pub fn OtherNames.new() -> OtherNames { OtherNames {} }

pub fn OtherNames.add(edit self, source: OtherSource) {
  edit words = if source.kind == :record { @record_words } else { @words }
  words.extend(source.author)
  if source.kind == :unindexed_case { @case_words.extend(source.author) }
}

pub fn OtherNames.add_provision(edit self, cited: ProvisionCitation) { @words.extend(cited.author) }

pub fn OtherNames.has_case(self, name: Name) -> Bool {
  name.parties.all(party => party.all(word => @case_words.has(word)))
}

// Whether it's like "Restatement, supra" after that code, or "Brown Decl., supra" after that
// filing.
pub fn OtherNames.has(self, name: Name) -> Bool {
  name.parties.all(
    party => party.all(
      word => @words.has(word) or @record_words.has(word) and names_record(name.text)
    )
  )
}
