// Says, for the claims, which case a short citation means. It goes by the full citations that came
// `earlier`, and not by the tables that the code keeps.

import ../findings { Citation, Report, Target }
import ../reading/mentions { FullCitation, Mention, ShortCitation, Volume }
import ../reading/names { Name }
import ./parallels { are_one_case, full_citations }

pub spec fn follows_short_rule(citations: [Citation], mentions: [Mention]) -> Bool {
  citations.size == mentions.size and every at in 0..mentions.size {
    if mentions[at].cited is :short(short) {
      is_right_short(short, citations[at].target, full_citations(mentions[..at]))
    }
  }
}

// It resolves if it could mean just one case, and is flagged as ambiguous if it could mean several.
pub spec fn is_right_short(short: ShortCitation, target: Target, earlier: [FullCitation]) -> Bool {
  opaque
  match target {
    :case(main) => (any report: Report { could_mean(short, report, earlier) })
      and every report: Report {
        if could_mean(short, report, earlier) { are_one_case(earlier, report, main) }
      }
    :unresolved(:ambiguous_short(first, second)) => any one: Report, other: Report {
      could_mean(short, one, earlier)
        and are_one_case(earlier, one, first)
        and could_mean(short, other, earlier)
        and are_one_case(earlier, other, second)
        and not are_one_case(earlier, one, other)
    }
    // A name alone may be an author's.
    :indexed(_) | :other_source(_) => short.volume is none
      and every report: Report { not fits(short, report, earlier) }
    :unresolved(_) => every report: Report { not fits(short, report, earlier) }
  }
}

// A reader is never sent to a case that wasn't cited in the volume given, or that has only unlike
// names.
pub proof fn never_misdirects(short: ShortCitation, main: Report, earlier: [FullCitation]) {
  require is_right_short(short, :case(main), earlier)
  claim any report: Report {
    is_cited(report, earlier)
      and are_one_case(earlier, report, main)
      and (if short.volume is some(volume) { is_in(report, volume) })
      and if short.name is some(name) {
        is_cited_as(report, name, earlier)
          or has_name_like(report, name, earlier)
          or is_nameless(report, earlier)
      }
  }
}

// "A v. B" with no volume only ever means a case that A brought against B.
pub proof fn keeps_parties_apart(
  short: ShortCitation,
  name: Name,
  main: Report,
  earlier: [FullCitation],
) {
  require is_right_short(short, :case(main), earlier)
  require short.volume is none and short.name == name and name.parties.size == 2
  claim any report: Report, given: Name {
    was_written(report, given, earlier)
      and are_one_case(earlier, report, main)
      and given.parties.size == 2
      and (every word in name.parties[0] { given.parties[0].has(word) })
      and every word in name.parties[1] { given.parties[1].has(word) }
  }
}

// No page sends a reader to a case of another name, when a case in the volume has the name given.
pub proof fn prefers_name_to_page(
  short: ShortCitation,
  name: Name,
  namesake: Report,
  main: Report,
  earlier: [FullCitation],
) {
  require is_right_short(short, :case(main), earlier) and short.name == name
  require short.volume is some(volume) and is_cited_in(namesake, volume, earlier)
  require goes_by(namesake, name, earlier)
  claim any report: Report {
    are_one_case(earlier, report, main) and goes_by(report, name, earlier)
  }
}

// A student who gives a case's name, its volume and one of its pages always gets that case, and
// the page isn't outside it, whatever else the brief has cited. A case may end on the page where
// one of another name begins.
pub proof fn accepts_correct_citation(
  short: ShortCitation,
  name: Name,
  page: Int,
  report: Report,
  given: Name,
  target: Target,
  earlier: [FullCitation],
) {
  require is_right_short(short, target, earlier) and short.name == name and short.pin == :page(page)
  require was_given(report, given, earlier) and name.appears_in(given)
  require short.volume is some(volume)
    and is_in(report, volume)
    and report.first_page <= page
    and every other: Report {
      if is_cited_in(other, volume, earlier) and report.first_page < other.first_page {
        page < other.first_page or page == other.first_page and not goes_by(other, name, earlier)
      }
    }

  claim target is :case(main) and are_one_case(earlier, report, main)
  claim could_mean(short, report, earlier) and not is_outside(page, report, earlier)

  is_own_case(earlier, report)
}

proof fn is_own_case(earlier: [FullCitation], report: Report) {
  claim if is_cited(report, earlier) { are_one_case(earlier, report, report) }
}

// If several reports in a volume fit, the page picks the last that begins at or before it.
pub spec fn could_mean(short: ShortCitation, report: Report, earlier: [FullCitation]) -> Bool {
  fits(short, report, earlier)
    and if short.volume is not none and short.pin is :page(page) {
      every other: Report {
        if fits(short, other, earlier) and other.first_page <= page {
          other.first_page <= report.first_page <= page
        }
      }
    }
}

// Whether a page is before a report, or past the first page of a later case that has a name.
pub spec fn is_outside(page: Int, report: Report, earlier: [FullCitation]) -> Bool {
  page < report.first_page or any later: Report {
    is_cited(later, earlier)
      and later.volume == report.volume
      and later.reporter == report.reporter
      and report.first_page < later.first_page < page
      and not is_nameless(later, earlier)
  }
}

// Whether a report has the short citation's name and volume, as far as it gives them. In a volume,
// the very name beats a like one, which beats no name.
pub spec fn fits(short: ShortCitation, report: Report, earlier: [FullCitation]) -> Bool {
  volume = short.volume else return short.name is some(name) and is_cited_as(report, name, earlier)
  is_cited_in(report, volume, earlier)
    and if short.name is some(name) {
      has_name_like(report, name, earlier)
          and (goes_by(report, name, earlier) or every other: Report {
            if is_cited_in(other, volume, earlier) { not goes_by(other, name, earlier) }
          })
        or is_nameless(report, earlier) and every other: Report {
          if is_cited_in(other, volume, earlier) { not has_name_like(other, name, earlier) }
        }
    }
}

pub spec fn is_in(report: Report, volume: Volume) -> Bool {
  report.volume == volume.number and report.reporter == volume.reporter
}

pub spec fn is_cited(report: Report, earlier: [FullCitation]) -> Bool {
  any full in earlier { full.reports.has(report) }
}

pub spec fn is_cited_in(report: Report, volume: Volume, earlier: [FullCitation]) -> Bool {
  is_cited(report, earlier) and is_in(report, volume)
}

// Whether a report was cited under a name that has this one, word for word.
pub spec fn is_cited_as(report: Report, name: Name, earlier: [FullCitation]) -> Bool {
  name.has_words() and any given: Name {
    was_written(report, given, earlier) and name.appears_in(given)
  }
}

// Whether a report's case has been given a name that has this one, word for word.
pub spec fn goes_by(report: Report, name: Name, earlier: [FullCitation]) -> Bool {
  opaque
  any other: Report, given: Name {
    are_one_case(earlier, report, other)
      and was_given(other, given, earlier)
      and name.appears_in(given)
  }
}

pub spec fn has_name_like(report: Report, name: Name, earlier: [FullCitation]) -> Bool {
  opaque
  any other: Report, given: Name {
    are_one_case(earlier, report, other)
      and was_given(other, given, earlier)
      and name.is_like(given)
  }
}

pub spec fn is_nameless(report: Report, earlier: [FullCitation]) -> Bool {
  opaque
  every other: Report, given: Name {
    if are_one_case(earlier, report, other) { not was_given(other, given, earlier) }
  }
}

pub spec fn was_written(report: Report, name: Name, earlier: [FullCitation]) -> Bool {
  any full in earlier { full.reports.has(report) and full.names.has(name) }
}

// This also counts a name that a later decision takes from the case that it follows.
pub spec fn was_given(report: Report, name: Name, earlier: [FullCitation]) -> Bool {
  any full in earlier {
    full.reports.has(report) and (full.title == name or full.names.has(name))
  }
}
