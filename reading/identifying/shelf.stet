// Remembers the books and articles that have been cited, and finds those that shorthand fits.

import ../mentions { ShortWork, Volume, WorkCitation, volume_of }
import ../text/vocabulary { connectors }

// What all the citations of one work have said.
type Work {
  author: Set<Text> = Set(),
  title: Set<Text> = Set(),
  volume: Volume? = none,
  first_page: Int = 0,
}

// Each work is under its key.
pub type Shelf {
  works: Map<Text, Work> = Map(),
  by_word: Map<Text, Set<Text>> = Map(),
  by_volume: Map<Volume, Set<Text>> = Map(),
}

pub fn Shelf.new() -> Shelf {
  claim every key: Text { not result.has(key) }

  Shelf {}
}

pub fn Shelf.has(self, key: Str) -> Bool { @works.has(key) }

pub fn Shelf.add(edit self, citation: WorkCitation) {
  claim every key: Text { @has(key) == ((old self).has(key) or key == citation.key) }

  edit work = @works.get_or_insert(citation.key, Work {})
  work.author.extend(citation.author)
  work.title.extend(citation.title)
  for word in citation.author + citation.title {
    @by_word.get_or_insert(word, Set()).add(citation.key)
  }

  if citation.report is some(report) {
    volume = volume_of(report)
    work.volume = volume
    work.first_page = report.first_page
    @by_volume.get_or_insert(volume, Set()).add(citation.key)
  }
}

// Returns the keys of the works that shorthand could mean. Of several in one volume, a page picks
// the last that begins at or before it.
pub fn Shelf.fitting(self, short: ShortWork) -> List<Text> {
  claim every key in result { @has(key) }

  author = short.author.filter(word => tells_works_apart(word))
  title = short.title.filter(word => tells_works_apart(word))
  if author.is_empty() and short.volume is none { return [] }

  // A match has every word and the volume, so only the works with the rarest need to be tried.
  var candidates = if short.volume is some(volume) {
    @by_volume.get(volume) else return []
  } else {
    @by_word.get(author[0]) else return []
  }

  for word in author + title {
    works = @by_word.get(word) else return []
    if works.size < candidates.size { candidates = works }
  }

  var keys = List<Text>()
  for key in candidates {
    work = @works[key]
    if author.all(word => work.author.has(word))
        and title.all(word => work.title.has(word))
        and (short.volume is none or short.volume == work.volume) {
      keys.push(key)
      if keys.size == 2 and short.page is none { break }
    }
  }

  page = short.page else return keys
  nearest = keys.filter(key => @works[key].first_page <= page).max_by(key => @works[key].first_page)
    else return keys
  [nearest]
}

// "Keeton et al." may stand for authors who were all named.
fn tells_works_apart(word: Str) -> Bool { not connectors.has(word) and word is not "al" | "and" }
