// Reads shorthand for a book or an article. It looks like a case's shorthand or like a new work, so
// some of it is only known by the works that came before.

import ../../findings { Problem }
import ../mentions { Found, ShortCitation, ShortWork, WorkCitation, volume_of }
import ../parts/names { party_words, short_name }
import ../parts/printings { Printing, find_printing }
import ../text/limits { longest_title }
import ../text/passages { Passage }
import ../text/vocabulary { is_preposition }
import ../text/words { is_capitalized }
import ./shelf { Shelf }

// Where to look for shorthand. An author's name can't begin before `floor`.
type Search { passage: read Passage, shelf: read Shelf, floor: Int }

// Reads again what was found after `floor`. Returns none unless it's such shorthand.
pub fn read_short_work(passage: Passage, shelf: Shelf, floor: Int, found: Found) -> Found? {
  search = Search { passage, shelf, floor }
  match found.cited {
    :short(short) => search.from_short_case(found.from, found.to, short)
    :defective_short(problem) => search.from_unknown_reporter(found.from, found.to, problem)
    :other(source) if source.kind != :unindexed_case => search.from_journal(found.from, found.to)
    :work(work) => search.from_undated_work(found.from, found.to, work)
    else => none
  }
}

// "Kerr, Mosaic Theory, supra" was read from its title on, as if that were a case's name.
fn Search.from_short_case(self, from: Int, to: Int, short: ShortCitation) -> Found? {
  if short.volume is not none or short.docket_number is not none { return none }
  name = try short.name
  (start, work) = try @with_author(from, ShortWork { author: name.words() })
  Found { from: start, to, cited: :short_work(work, :no_earlier_citation(short.text)) }
}

// "Doe, 3 J.L. & Econ. at 6" was read as a case in a reporter that the table lacks, and may be one.
fn Search.from_unknown_reporter(self, from: Int, to: Int, problem: Problem) -> Found? {
  printing = find_printing(@passage, from, to) else return @from_undotted(from, to, problem)
  @in_volume(from, @passage.first_comma(from, printing.from) else from, to, printing, problem)
}

// With no period after its volume, it may be an article's "Doe, 9 Nature at 6" or a book's "Story,
// 3 Commentaries at 12".
fn Search.from_undotted(self, from: Int, to: Int, problem: Problem) -> Found? {
  comma = try @passage.first_comma(from, to)
  printing = try find_printing(@passage, comma + 1, to)
  book = ShortWork {
    author: party_words(@passage, from, comma),
    title: party_words(@passage, printing.from + 1, printing.journal_end),
  }

  if @shelf.fitting(book).size == 1 { return Found { from, to, cited: :short_work(book, problem) } }
  @in_volume(from, comma, to, printing, problem)
}

// Reads "Kerr, 111 Mich. L. Rev. at 325". "124 Stat. at 120" is left as it is, since it may be in a
// law that was cited by its number.
fn Search.from_journal(self, from: Int, to: Int) -> Found? {
  printing = try find_printing(@passage, from, to)
  if not printing.is_short or printing.group == :statutes { return none }
  comma = printing.from - 1
  name = if @passage.text(comma) == "," { short_name(@passage, @floor, comma) } else { none }
  start = name?.start else printing.from
  problem: Problem = :no_earlier_citation(@passage.quote(start, printing.journal_end))
  @in_volume(start, max(start, comma), to, printing, problem)
}

// "LaFave § 2.1" and "Kerr, 111 Mich. L. Rev. 325" were read as new works, and are if none fits.
fn Search.from_undated_work(self, from: Int, to: Int, work: WorkCitation) -> Found? {
  if work.is_dated or work.author.is_empty() or @shelf.has(work.key) { return none }
  short = ShortWork {
    author: work.author,
    title: work.title,
    volume: work.report.map(report => volume_of(report)),
    page: work.report?.first_page,
  }

  if @shelf.fitting(short).is_empty() { return none }
  Found { from, to, cited: :short_work(short, :no_earlier_citation(work.name)) }
}

// Its name, which may be empty, is at `from..name_end`.
fn Search.in_volume(
  self,
  from: Int,
  name_end: Int,
  to: Int,
  printing: Printing,
  problem: Problem,
) -> Found {
  named = ShortWork {
    author: party_words(@passage, from, name_end),
    volume: volume_of(printing.report),
    page: printing.report.first_page,
  }

  titled = if from < name_end { @with_author(from, named) } else { none }
  (start, short) = titled else (from, named)
  Found { from: start, to, cited: :short_work(short, problem) }
}

// Takes the name that begins at `from` for the end of a title, if an author comes before it who has
// a work of that title. Returns where the author begins.
fn Search.with_author(self, from: Int, named: ShortWork) -> (Int, ShortWork)? {
  var start = from
  while @passage.text(start - 1) != "," {
    is_inside = @passage.fits_title(start - 1) or is_preposition(@passage.text(start - 1))
    if start <= max(@floor, from - longest_title)
        or @passage.starts_sentence(start)
        or not is_inside {
      return none
    }

    start -= 1
  }

  if start <= @floor or not is_capitalized(@passage.text(start)) { return none }
  author = try short_name(@passage, @floor, start - 1)
  short = ShortWork {
    ..named,
    author: author.name.words(),
    title: party_words(@passage, start, from) + named.author,
  }

  if @shelf.fitting(short).is_empty() { none } else { (author.start, short) }
}
