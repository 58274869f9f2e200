// Says, for the claims, which case a short citation means. It goes by the full citations that came
// `earlier`, and not by the tables that the code keeps.

import ../case_keys { CaseKey, case_of }
import ../findings { Citation, Target }
import ../reading/mentions { FullCitation, Mention, ShortCitation, Volume }
import ../reading/parts/names { Name }
import ./parallels { are_one_case, full_citations }

pub spec fn follows_short_rule(citations: [Citation], mentions: [Mention]) -> Bool {
  citations.size == mentions.size and every at in 0..mentions.size {
    if mentions[at].cited is :short(short) {
      is_right_short(short, citations[at].target, full_citations(mentions[..at]))
    }
  }
}

// It resolves if it could mean just one case, and is flagged as ambiguous if it could mean several.
pub spec fn is_right_short(short: ShortCitation, target: Target, earlier: [FullCitation]) -> Bool {
  opaque
  match target {
    :case(report) => means_only(short, :report(report), earlier)
    :docketed(docket) => means_only(short, :docket(docket), earlier)
    :unresolved(:ambiguous_short(first, second)) =>
      could_mean_both(short, :report(first), :report(second), earlier)
    :unresolved(:ambiguous_source(_, _)) => (every key: CaseKey { not fits(short, key, earlier) })
      or any first: CaseKey, second: CaseKey {
        (first is :docket(_) or second is :docket(_))
          and could_mean_both(short, first, second, earlier)
      }
    // A name alone may be an author's.
    :indexed(_) | :other_source(_) => short.volume is none
      and every key: CaseKey { not fits(short, key, earlier) }
    :unresolved(_) => every key: CaseKey { not fits(short, key, earlier) }
  }
}

spec fn means_only(short: ShortCitation, main: CaseKey, earlier: [FullCitation]) -> Bool {
  (any key: CaseKey { could_mean(short, key, earlier) }) and every key: CaseKey {
    if could_mean(short, key, earlier) { are_one_case(earlier, key, main) }
  }
}

pub spec fn could_mean_both(
  short: ShortCitation,
  first: CaseKey,
  second: CaseKey,
  earlier: [FullCitation],
) -> Bool {
  any one: CaseKey, other: CaseKey {
    could_mean(short, one, earlier)
      and are_one_case(earlier, one, first)
      and could_mean(short, other, earlier)
      and are_one_case(earlier, other, second)
      and not are_one_case(earlier, one, other)
  }
}

// A reader is never sent to a case that wasn't cited in the volume given, or that has only unlike
// names.
pub proof fn never_misdirects(short: ShortCitation, main: CaseKey, earlier: [FullCitation]) {
  require is_right_short(short, main.target(), earlier)
  claim any key: CaseKey {
    is_cited(key, earlier)
      and are_one_case(earlier, key, main)
      and (if short.volume is some(volume) { is_in(key, volume) })
      and if short.name is some(name) {
        own_name_contains(key, name, earlier)
          or case_name_resembles(key, name, earlier)
          or is_nameless(key, earlier)
      }
  }

  prove every key: CaseKey {
    if is_cited(key, earlier) { are_one_case(earlier, key, key) }
  }
}

// "A v. B" with no volume only ever means a case that A brought against B.
pub proof fn keeps_parties_apart(
  short: ShortCitation,
  name: Name,
  main: CaseKey,
  earlier: [FullCitation],
) {
  require is_right_short(short, main.target(), earlier)
  require short.volume is none and short.name == name and name.parties.size == 2
  claim any key: CaseKey, given: Name {
    (has_own_name(key, given, earlier)
        or short.docket_number is not none and has_any_name(key, given, earlier))
      and are_one_case(earlier, key, main)
      and given.parties.size == 2
      and (every word in name.parties[0] { given.parties[0].has(word) })
      and every word in name.parties[1] { given.parties[1].has(word) }
  }
}

// A docket number never sends a reader to a case that's known only by other numbers, or past a case
// that has both that number and the name.
pub proof fn keeps_dockets_apart(
  short: ShortCitation,
  number: Text,
  main: CaseKey,
  earlier: [FullCitation],
) {
  require is_right_short(short, main.target(), earlier)
  require short.volume is none and short.docket_number == number
  claim any key: CaseKey {
    are_one_case(earlier, key, main)
      and (has_number(key, number, earlier)
        or (every other: CaseKey { not is_picked_by_number(short, other, earlier) })
          and (key is :report(_)
            or any other: CaseKey { other != key and are_one_case(earlier, other, main) }))
  }
}

// No page sends a reader to a case of another name, when a case in the volume has the name given.
pub proof fn prefers_name_to_page(
  short: ShortCitation,
  name: Name,
  namesake: CaseKey,
  main: CaseKey,
  earlier: [FullCitation],
) {
  require is_right_short(short, main.target(), earlier) and short.name == name
  require short.volume is some(volume) and is_cited_in(namesake, volume, earlier)
  require case_name_contains(namesake, name, earlier)
  claim any key: CaseKey {
    are_one_case(earlier, key, main) and case_name_contains(key, name, earlier)
  }
}

// A student who gives a case's name, its volume and one of its pages always gets that case, and
// the page isn't outside it, whatever else the brief has cited. A case may end on the page where
// one of another name begins.
pub proof fn accepts_correct_citation(
  short: ShortCitation,
  name: Name,
  page: Int,
  key: CaseKey,
  given: Name,
  target: Target,
  earlier: [FullCitation],
) {
  require is_right_short(short, target, earlier) and short.name == name and short.pin == :page(page)
  require has_any_name(key, given, earlier) and name.appears_in(given)
  require short.volume is some(volume)
    and is_in(key, volume)
    and key.first_page() <= page
    and every other: CaseKey {
      if is_cited_in(other, volume, earlier) and key.first_page() < other.first_page() {
        page < other.first_page()
          or page == other.first_page() and not case_name_contains(other, name, earlier)
      }
    }

  claim case_of(target) is some(main) and are_one_case(earlier, key, main)
  claim could_mean(short, key, earlier) and not is_outside(page, key, earlier)

  is_own_case(earlier, key)
}

proof fn is_own_case(earlier: [FullCitation], key: CaseKey) {
  claim if is_cited(key, earlier) { are_one_case(earlier, key, key) }
}

// If several reports in a volume fit, the page picks the last that begins at or before it.
pub spec fn could_mean(short: ShortCitation, key: CaseKey, earlier: [FullCitation]) -> Bool {
  fits(short, key, earlier)
    and if short.volume is not none and short.pin is :page(page) {
      every other: CaseKey {
        if fits(short, other, earlier) and other.first_page() <= page {
          other.first_page() <= key.first_page() <= page
        }
      }
    }
}

// Whether a page is before a report, or past the first page of a later case that has a name.
pub spec fn is_outside(page: Int, key: CaseKey, earlier: [FullCitation]) -> Bool {
  page < key.first_page() or any later: CaseKey {
    key is :report(report)
      and is_cited_in(later, Volume { number: report.volume, reporter: report.reporter }, earlier)
      and key.first_page() < later.first_page() < page
      and not is_nameless(later, earlier)
  }
}

// Whether a key has the short citation's name and volume, as far as it gives them. In a volume,
// the very name beats a like one, which beats no name.
pub spec fn fits(short: ShortCitation, key: CaseKey, earlier: [FullCitation]) -> Bool {
  volume = short.volume else return fits_without_volume(short, key, earlier)
  is_cited_in(key, volume, earlier)
    and if short.name is some(name) {
      case_name_resembles(key, name, earlier)
          and (case_name_contains(key, name, earlier) or every other: CaseKey {
            if is_cited_in(other, volume, earlier) { not case_name_contains(other, name, earlier) }
          })
        or is_nameless(key, earlier) and every other: CaseKey {
          if is_cited_in(other, volume, earlier) { not case_name_resembles(other, name, earlier) }
        }
    }
}

// A docket number picks among the cases of a name, or else among their later decisions. If it picks
// none, it's ignored, but then the only case of that name mustn't be known by another number.
pub spec fn fits_without_volume(
  short: ShortCitation,
  key: CaseKey,
  earlier: [FullCitation],
) -> Bool {
  if short.docket_number is none { return is_picked_by_name(short, key, earlier) }
  if any other: CaseKey { is_picked_by_number(short, other, earlier) } {
    return is_picked_by_number(short, key, earlier)
      and (is_picked_by_name(short, key, earlier) or every other: CaseKey {
        not (is_picked_by_number(short, other, earlier)
          and is_picked_by_name(short, other, earlier))
      })
  }

  is_picked_by_name(short, key, earlier)
    and (key is :report(_)
      or any other: CaseKey { other != key and is_picked_by_name(short, other, earlier) })
}

// Whether one of a key's own names contains the short citation's.
pub spec fn is_picked_by_name(short: ShortCitation, key: CaseKey, earlier: [FullCitation]) -> Bool {
  short.name is some(name) and own_name_contains(key, name, earlier)
}

// Whether a key has the short citation's docket number, and its name if it gives one.
pub spec fn is_picked_by_number(
  short: ShortCitation,
  key: CaseKey,
  earlier: [FullCitation],
) -> Bool {
  short.docket_number is some(number)
    and has_number(key, number, earlier)
    and if short.name is some(name) { any_name_contains(key, name, earlier) }
}

pub spec fn has_number(key: CaseKey, number: Text, earlier: [FullCitation]) -> Bool {
  any full in earlier { full.keys.has(key) and full.docket_numbers.has(number) }
}

pub spec fn is_in(key: CaseKey, volume: Volume) -> Bool {
  key is :report(report) and report.volume == volume.number and report.reporter == volume.reporter
}

pub spec fn is_cited(key: CaseKey, earlier: [FullCitation]) -> Bool {
  any full in earlier { full.keys.has(key) }
}

pub spec fn is_cited_in(key: CaseKey, volume: Volume, earlier: [FullCitation]) -> Bool {
  is_cited(key, earlier) and is_in(key, volume)
}

// The rest are about names, and each says which names it looks at:
// - A key's *own* names are those that were written in its citations.
// - *Any* name of a key also counts one that a later decision takes from the case that it follows.
// - A *case's* names are any names of all its parallel keys.
//
// A name *contains* another if it has it word for word. It *resembles* another if it contains it,
// or shares a telling word with each of its parties.

pub spec fn has_own_name(key: CaseKey, name: Name, earlier: [FullCitation]) -> Bool {
  any full in earlier { full.keys.has(key) and full.names.has(name) }
}

pub spec fn has_any_name(key: CaseKey, name: Name, earlier: [FullCitation]) -> Bool {
  any full in earlier {
    full.keys.has(key) and (full.title == name or full.names.has(name))
  }
}

pub spec fn own_name_contains(key: CaseKey, name: Name, earlier: [FullCitation]) -> Bool {
  name.has_words()
    and any given: Name { has_own_name(key, given, earlier) and name.appears_in(given) }
}

pub spec fn any_name_contains(key: CaseKey, name: Name, earlier: [FullCitation]) -> Bool {
  any given: Name { has_any_name(key, given, earlier) and name.appears_in(given) }
}

pub spec fn case_name_contains(key: CaseKey, name: Name, earlier: [FullCitation]) -> Bool {
  opaque
  any other: CaseKey, given: Name {
    are_one_case(earlier, key, other)
      and has_any_name(other, given, earlier)
      and name.appears_in(given)
  }
}

pub spec fn case_name_resembles(key: CaseKey, name: Name, earlier: [FullCitation]) -> Bool {
  opaque
  any other: CaseKey, given: Name {
    are_one_case(earlier, key, other)
      and has_any_name(other, given, earlier)
      and name.is_like(given)
  }
}

// Whether no key of its case has any name.
pub spec fn is_nameless(key: CaseKey, earlier: [FullCitation]) -> Bool {
  opaque
  every other: CaseKey, given: Name {
    if are_one_case(earlier, key, other) { not has_any_name(other, given, earlier) }
  }
}
