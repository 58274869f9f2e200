// Reads shorthand for a book or an article. It looks like a case's shorthand or like a new work, so
// some of it is only known by the works that came before.

import ../../findings { Problem }
import ../mentions { Found, ShortWork, Volume }
import ../parts/names { party_words, short_name }
import ../parts/printings { Printing, find_printing }
import ../text/limits { longest_title }
import ../text/passages { Passage }
import ../text/vocabulary { is_preposition }
import ../text/words { is_capitalized }
import ./shelf { Shelf }

// Reads again what was found after `floor`. Returns none unless it's such shorthand.
pub fn read_short_work(passage: Passage, shelf: Shelf, floor: Int, found: Found) -> Found? {
  (from, to) = (found.from, found.to)
  match found.cited {
    // "Kerr, Mosaic Theory, supra" was read from its title on.
    :short(short) if short.volume is none and short.docket_number is none => {
      name = try short.name
      (start, work) =
        try with_author(passage, shelf, floor, from, ShortWork { author: name.words() })
      Found { from: start, to, cited: :short_work(work, :no_earlier_citation(short.text)) }
    }
    // "Doe, 3 J.L. & Econ. at 6" may be a case in a reporter that the table lacks.
    :defective_short(problem) => {
      printing = find_printing(passage, from, to)
        else return read_undotted(passage, shelf, floor, from, to, problem)
      name_end = passage.first_comma(from, printing.from) else from
      in_volume(passage, shelf, floor, from, name_end, to, printing, problem)
    }
    // "124 Stat. at 120" may be in a law that was cited by its number.
    :other(source) if source.kind != :unindexed_case => {
      printing = try find_printing(passage, from, to)
      if not printing.is_short or printing.group == :statutes { return none }
      name = if passage.text(printing.from - 1) == "," {
        short_name(passage, floor, printing.from - 1)
      } else {
        none
      }

      start = name?.start else printing.from
      problem: Problem = :no_earlier_citation(passage.quote(start, printing.journal_end))
      in_volume(passage, shelf, floor, start, max(start, printing.from - 1), to, printing, problem)
    }
    // "LaFave § 2.1" and "Kerr, 111 Mich. L. Rev. 325" have no date.
    :work(work) if not work.is_dated and not work.author.is_empty() and not shelf.has(work.key) => {
      short = ShortWork {
        author: work.author,
        title: work.title,
        volume: work.report.map(report => Volume {
          number: report.volume,
          reporter: report.reporter,
        }),
        page: work.report?.first_page,
      }

      if shelf.fitting(short).is_empty() { return none }
      Found { from, to, cited: :short_work(short, :no_earlier_citation(work.name)) }
    }
    else => none
  }
}

// With no period after its volume, it may be an article's "Doe, 9 Nature at 6" or a book's "Story,
// 3 Commentaries at 12".
fn read_undotted(
  passage: Passage,
  shelf: Shelf,
  floor: Int,
  from: Int,
  to: Int,
  problem: Problem,
) -> Found? {
  comma = try passage.first_comma(from, to)
  printing = try find_printing(passage, comma + 1, to)
  book = ShortWork {
    author: party_words(passage, from, comma),
    title: party_words(passage, printing.from + 1, printing.journal_end),
  }

  if shelf.fitting(book).size == 1 { return Found { from, to, cited: :short_work(book, problem) } }
  in_volume(passage, shelf, floor, from, comma, to, printing, problem)
}

// Its name, which may be empty, is at `from..name_end`.
fn in_volume(
  passage: Passage,
  shelf: Shelf,
  floor: Int,
  from: Int,
  name_end: Int,
  to: Int,
  printing: Printing,
  problem: Problem,
) -> Found {
  report = printing.report
  named = ShortWork {
    author: party_words(passage, from, name_end),
    volume: Volume { number: report.volume, reporter: report.reporter },
    page: report.first_page,
  }

  titled = if from < name_end { with_author(passage, shelf, floor, from, named) } else { none }
  (start, short) = titled else (from, named)
  Found { from: start, to, cited: :short_work(short, problem) }
}

// Takes the name that begins at `from` for the end of a title, if an author comes before it who has
// a work of that title. Returns where the author begins.
fn with_author(
  passage: Passage,
  shelf: Shelf,
  floor: Int,
  from: Int,
  named: ShortWork,
) -> (Int, ShortWork)? {
  var start = from
  while passage.text(start - 1) != "," {
    is_inside = passage.fits_title(start - 1) or is_preposition(passage.text(start - 1))
    if start <= max(floor, from - longest_title)
        or passage.starts_sentence(start)
        or not is_inside {
      return none
    }

    start -= 1
  }

  if start <= floor or not is_capitalized(passage.text(start)) { return none }
  author = try short_name(passage, floor, start - 1)
  short = ShortWork {
    ..named,
    author: author.name.words(),
    title: party_words(passage, start, from) + named.author,
  }

  if shelf.fitting(short).is_empty() { none } else { (author.start, short) }
}
