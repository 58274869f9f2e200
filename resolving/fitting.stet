// Says, for the claims, which case a short citation means. It goes by the full citations that came
// `earlier`, and not by the tables that the code keeps.

import ../case_keys { CaseKey, case_of }
import ../findings { Citation, Target }
import ../reading/mentions { FullCitation, Mention, ShortCitation, Volume }
import ../reading/parts/names { Name }
import ./parallels { are_one_case, full_citations }

pub spec fn follows_short_rule(citations: [Citation], mentions: [Mention]) -> Bool {
  citations.size == mentions.size and every at in 0..mentions.size {
    if mentions[at].cited is :short(short) {
      is_right_short(short, citations[at].target, full_citations(mentions[..at]))
    }
  }
}

// It resolves if it could mean just one case, and is flagged as ambiguous if it could mean several.
pub spec fn is_right_short(short: ShortCitation, target: Target, earlier: [FullCitation]) -> Bool {
  opaque
  match target {
    :case(report) => means_only(short, :report(report), earlier)
    :docketed(docket) => means_only(short, :docket(docket), earlier)
    :unresolved(:ambiguous_short(first, second)) =>
      could_mean_both(short, :report(first), :report(second), earlier)
    :unresolved(:ambiguous_source(_, _)) => (every key: CaseKey { not fits(short, key, earlier) })
      or any first: CaseKey, second: CaseKey {
        (first is :docket(_) or second is :docket(_))
          and could_mean_both(short, first, second, earlier)
      }
    // A name alone may be an author's.
    :indexed(_) | :other_source(_) => short.volume is none
      and every key: CaseKey { not fits(short, key, earlier) }
    :unresolved(_) => every key: CaseKey { not fits(short, key, earlier) }
  }
}

spec fn means_only(short: ShortCitation, main: CaseKey, earlier: [FullCitation]) -> Bool {
  (any key: CaseKey { could_mean(short, key, earlier) }) and every key: CaseKey {
    if could_mean(short, key, earlier) { are_one_case(earlier, key, main) }
  }
}

pub spec fn could_mean_both(
  short: ShortCitation,
  first: CaseKey,
  second: CaseKey,
  earlier: [FullCitation],
) -> Bool {
  any one: CaseKey, other: CaseKey {
    could_mean(short, one, earlier)
      and are_one_case(earlier, one, first)
      and could_mean(short, other, earlier)
      and are_one_case(earlier, other, second)
      and not are_one_case(earlier, one, other)
  }
}

// A reader is never sent to a case that wasn't cited in the volume given, or that has only unlike
// names.
pub proof fn never_misdirects(short: ShortCitation, main: CaseKey, earlier: [FullCitation]) {
  require is_right_short(short, main.target(), earlier)
  claim any key: CaseKey {
    is_cited(key, earlier)
      and are_one_case(earlier, key, main)
      and (if short.volume is some(volume) { is_in(key, volume) })
      and if short.name is some(name) {
        is_cited_as(key, name, earlier)
          or has_name_like(key, name, earlier)
          or is_nameless(key, earlier)
      }
  }

  prove every key: CaseKey {
    if is_cited(key, earlier) { are_one_case(earlier, key, key) }
  }
}

// "A v. B" with no volume only ever means a case that A brought against B.
pub proof fn keeps_parties_apart(
  short: ShortCitation,
  name: Name,
  main: CaseKey,
  earlier: [FullCitation],
) {
  require is_right_short(short, main.target(), earlier)
  require short.volume is none and short.name == name and name.parties.size == 2
  claim any key: CaseKey, given: Name {
    (was_written(key, given, earlier)
        or short.docket_number is not none and was_given(key, given, earlier))
      and are_one_case(earlier, key, main)
      and given.parties.size == 2
      and (every word in name.parties[0] { given.parties[0].has(word) })
      and every word in name.parties[1] { given.parties[1].has(word) }
  }
}

// A docket number never sends a reader to a case that's known only by other numbers, or past a case
// that has both that number and the name.
pub proof fn keeps_dockets_apart(
  short: ShortCitation,
  number: Text,
  main: CaseKey,
  earlier: [FullCitation],
) {
  require is_right_short(short, main.target(), earlier)
  require short.volume is none and short.docket_number == number
  claim any key: CaseKey {
    are_one_case(earlier, key, main)
      and (has_number(key, number, earlier)
        or (every other: CaseKey { not is_picked(short, other, earlier) })
          and (key is :report(_)
            or any other: CaseKey { other != key and are_one_case(earlier, other, main) }))
  }
}

// No page sends a reader to a case of another name, when a case in the volume has the name given.
pub proof fn prefers_name_to_page(
  short: ShortCitation,
  name: Name,
  namesake: CaseKey,
  main: CaseKey,
  earlier: [FullCitation],
) {
  require is_right_short(short, main.target(), earlier) and short.name == name
  require short.volume is some(volume) and is_cited_in(namesake, volume, earlier)
  require goes_by(namesake, name, earlier)
  claim any key: CaseKey {
    are_one_case(earlier, key, main) and goes_by(key, name, earlier)
  }
}

// A student who gives a case's name, its volume and one of its pages always gets that case, and
// the page isn't outside it, whatever else the brief has cited. A case may end on the page where
// one of another name begins.
pub proof fn accepts_correct_citation(
  short: ShortCitation,
  name: Name,
  page: Int,
  key: CaseKey,
  given: Name,
  target: Target,
  earlier: [FullCitation],
) {
  require is_right_short(short, target, earlier) and short.name == name and short.pin == :page(page)
  require was_given(key, given, earlier) and name.appears_in(given)
  require short.volume is some(volume)
    and is_in(key, volume)
    and key.first_page() <= page
    and every other: CaseKey {
      if is_cited_in(other, volume, earlier) and key.first_page() < other.first_page() {
        page < other.first_page()
          or page == other.first_page() and not goes_by(other, name, earlier)
      }
    }

  claim case_of(target) is some(main) and are_one_case(earlier, key, main)
  claim could_mean(short, key, earlier) and not is_outside(page, key, earlier)

  is_own_case(earlier, key)
}

proof fn is_own_case(earlier: [FullCitation], key: CaseKey) {
  claim if is_cited(key, earlier) { are_one_case(earlier, key, key) }
}

// If several reports in a volume fit, the page picks the last that begins at or before it.
pub spec fn could_mean(short: ShortCitation, key: CaseKey, earlier: [FullCitation]) -> Bool {
  fits(short, key, earlier)
    and if short.volume is not none and short.pin is :page(page) {
      every other: CaseKey {
        if fits(short, other, earlier) and other.first_page() <= page {
          other.first_page() <= key.first_page() <= page
        }
      }
    }
}

// Whether a page is before a report, or past the first page of a later case that has a name.
pub spec fn is_outside(page: Int, key: CaseKey, earlier: [FullCitation]) -> Bool {
  page < key.first_page() or any later: CaseKey {
    key is :report(report)
      and is_cited_in(later, Volume { number: report.volume, reporter: report.reporter }, earlier)
      and key.first_page() < later.first_page() < page
      and not is_nameless(later, earlier)
  }
}

// Whether a key has the short citation's name and volume, as far as it gives them. In a volume,
// the very name beats a like one, which beats no name.
pub spec fn fits(short: ShortCitation, key: CaseKey, earlier: [FullCitation]) -> Bool {
  volume = short.volume else return fits_without_volume(short, key, earlier)
  is_cited_in(key, volume, earlier)
    and if short.name is some(name) {
      has_name_like(key, name, earlier)
          and (goes_by(key, name, earlier) or every other: CaseKey {
            if is_cited_in(other, volume, earlier) { not goes_by(other, name, earlier) }
          })
        or is_nameless(key, earlier) and every other: CaseKey {
          if is_cited_in(other, volume, earlier) { not has_name_like(other, name, earlier) }
        }
    }
}

// A docket number picks among the cases of a name, or else among their later decisions. If it picks
// none, it's ignored, but then the only case of that name mustn't be known by another number.
pub spec fn fits_without_volume(
  short: ShortCitation,
  key: CaseKey,
  earlier: [FullCitation],
) -> Bool {
  if short.docket_number is none { return is_called(short, key, earlier) }
  if any other: CaseKey { is_picked(short, other, earlier) } {
    return is_picked(short, key, earlier)
      and (is_called(short, key, earlier) or every other: CaseKey {
        not (is_picked(short, other, earlier) and is_called(short, other, earlier))
      })
  }

  is_called(short, key, earlier)
    and (key is :report(_)
      or any other: CaseKey { other != key and is_called(short, other, earlier) })
}

pub spec fn is_called(short: ShortCitation, key: CaseKey, earlier: [FullCitation]) -> Bool {
  short.name is some(name) and is_cited_as(key, name, earlier)
}

// Whether a key has the short citation's docket number, and its name if it gives one.
pub spec fn is_picked(short: ShortCitation, key: CaseKey, earlier: [FullCitation]) -> Bool {
  short.docket_number is some(number)
    and has_number(key, number, earlier)
    and if short.name is some(name) { is_titled_as(key, name, earlier) }
}

pub spec fn has_number(key: CaseKey, number: Text, earlier: [FullCitation]) -> Bool {
  any full in earlier { full.keys.has(key) and full.docket_numbers.has(number) }
}

pub spec fn is_in(key: CaseKey, volume: Volume) -> Bool {
  key is :report(report) and report.volume == volume.number and report.reporter == volume.reporter
}

pub spec fn is_cited(key: CaseKey, earlier: [FullCitation]) -> Bool {
  any full in earlier { full.keys.has(key) }
}

pub spec fn is_cited_in(key: CaseKey, volume: Volume, earlier: [FullCitation]) -> Bool {
  is_cited(key, earlier) and is_in(key, volume)
}

// Whether a key was cited under a name that has this one, word for word.
pub spec fn is_cited_as(key: CaseKey, name: Name, earlier: [FullCitation]) -> Bool {
  name.has_words()
    and any given: Name { was_written(key, given, earlier) and name.appears_in(given) }
}

// The same, counting a name that a later decision takes from the case that it follows.
pub spec fn is_titled_as(key: CaseKey, name: Name, earlier: [FullCitation]) -> Bool {
  any given: Name { was_given(key, given, earlier) and name.appears_in(given) }
}

// Whether a key's case has been given a name that has this one, word for word.
pub spec fn goes_by(key: CaseKey, name: Name, earlier: [FullCitation]) -> Bool {
  opaque
  any other: CaseKey, given: Name {
    are_one_case(earlier, key, other)
      and was_given(other, given, earlier)
      and name.appears_in(given)
  }
}

pub spec fn has_name_like(key: CaseKey, name: Name, earlier: [FullCitation]) -> Bool {
  opaque
  any other: CaseKey, given: Name {
    are_one_case(earlier, key, other) and was_given(other, given, earlier) and name.is_like(given)
  }
}

pub spec fn is_nameless(key: CaseKey, earlier: [FullCitation]) -> Bool {
  opaque
  every other: CaseKey, given: Name {
    if are_one_case(earlier, key, other) { not was_given(other, given, earlier) }
  }
}

pub spec fn was_written(key: CaseKey, name: Name, earlier: [FullCitation]) -> Bool {
  any full in earlier { full.keys.has(key) and full.names.has(name) }
}

// This also counts a name that a later decision takes from the case that it follows.
pub spec fn was_given(key: CaseKey, name: Name, earlier: [FullCitation]) -> Bool {
  any full in earlier {
    full.keys.has(key) and (full.title == name or full.names.has(name))
  }
}
