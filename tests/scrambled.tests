// Feeds the library scrambled bits of citations, which no student would write on purpose.

import random
import ../citations { Authority, Findings, Resolver }
import ../reading/text/tokens { tokenize }
import ../samples

const fragments: List<Text> = """
  Ames|Orr|Inc.|Xyz.|The|Court|In|re|In re|v.|of|in|and|the|held.|See|see|e.g.|but|quoting|aff'd|with
  1|2|100|105.|105-06|*3|9223372036854775807|99999999999999999999|U.S.|S. Ct.|F.9th|WL|at|p.|n.3|n.|&
  Id.|id.|supra|note|No.|R.|Const.|U.S.C.|Rev.|art.|https|www.|§|¶|,|,|;|:|.|(|)|(|)|(1990)|“|”|'|-|é|___
  Ames v. Orr,|1 U.S. 100|2 S. Ct. 5|1 U.S. at 105|Ames,|, supra|(Ames II)|(quoting|, No. 1,
  R.4|§ 5|§§|(d)|, 2018, at A1|(2d ed. 1990)|Compare|, with|[|]|Code|tit.|c.|ILCS|N.J.S.A.|subd.|so.3|IV
  , cert. denied,|, overruled by|Stat.|Restatement (Third) of Torts:|Ibid.
  ---|—|At|fn.|¹|, slip op.|2020-Ohio-12|Case No.|Ex.|Brief for|ER|vol.|4a|hereinafter|AT&T|section|by
  compare|as well as|well|citing|Act.|Jan.
  amend.|amends.|V.|Rule|Rules|Fed. R. Evid.|18 U.S.C.|to|–|5–9|3 Harv. L. Rev.|Doe, Torts 5 (1990)|Doe,
  Nos.|No|20-123|Civ.|(JSR)|, Orig.|Ames v. Orr, No. 20-123|(D. Mass. 2020)|Slip Op.|available at
  page|at.|Supra|slip op|5..|5.The|Cranch|Reply Brief|Def.'s|Complaint|Proc.|Ct.|Local|!|?|Yahoo!|for|a
  -3|.013|§§ 1.5-2|seq.|app.|A.|May|Jo Doe, Is It Dead?|2020 WL 5 (Jan. 2, 2020)
  """.replace("\n", "|")
  .split('|')
  .map(fragment => copy fragment)

const gaps: List<Text> = [" ", " ", " ", " ", " ", "", "", "\n", "\n\n", "\u{c}"]

fn scramble(edit rng: random.Rng) -> Text {
  var text = ""
  for _ in 0..rng.below(60) {
    text.add(fragments[rng.below(fragments.size)])
    text.add(gaps[rng.below(gaps.size)])
  }

  text
}

fn read(pieces: [Text]) -> (Findings, List<Authority>) {
  var resolver = Resolver(samples.reporters()), all = Findings {}
  for piece in pieces { add(edit all, resolver.push(piece)) }
  ending = resolver.finish()
  add(edit all, ending.findings)
  (all, ending.index)
}

fn add(edit all: Findings, more: Findings) {
  all.citations += more.citations
  all.warnings += more.warnings
}

fn expect_sound(text: Text) {
  Log.line("{text}")  // It's shown if the test fails.
  tokens = tokenize(text)
  (findings, index) = read([text])
  expect read(text.chars.map(c => "{c}")) == (findings, index)

  // Citations are in order, don't overlap, and know the page and the line where they begin.
  var previous_end = 0
  for citation in findings.citations {
    start = citation.span.start
    expect previous_end <= start.offset < citation.span.end_offset
    expect text.slice(start.offset, citation.span.end_offset) is not none
    pages = text[..start.offset].split('\u{c}').list()
    expect start.page == pages.size and start.line == pages[pages.size - 1].count("\n") + 1
    previous_end = citation.span.end_offset
    if citation.form == :id {
      first = tokens.first_where(token => token.span.start == start)
        else panic("a citation begins at a token")
      expect first.text.lower_ascii().trim_prefix("ib").starts_with("id")
    }
  }

  // No Id. is passed over, unless it's in a citation's own parentheses, as Idaho is in "(Id.
  // 1990)".
  for token in tokens.filter(token => token.text is "Id." | "Ibid.") {
    offset = token.span.start.offset
    citation = findings.citations.first_where(
      found => found.span.start.offset <= offset < found.span.end_offset
    ) else panic("an Id. is in no citation")
    before = text[citation.span.start.offset..offset]
    expect if before.is_empty() { citation.form == :id } else { before.has('(') }
  }
}

test "scrambled citations are located rightly, however the text is cut" (seed: u64) {
  var rng = random.new(seed)
  for _ in 0..10 { expect_sound(scramble(edit rng)) }
}

test "so is any text" (text: Text) { expect_sound(text) }

test "a piece that's larger than a batch is read like small ones" {
  sentence = "“É.” Ames v. Orr, 1 U.S. 100; id. at 101.\u{c}"
  expect read([sentence.repeat(500)]) == read(List.filled(500, copy sentence))
}
