// Finds the cases that a short citation fits. fitting.stet has the rules, and each method here that
// has the name of one of its spec functions is proved to agree with it.

part of directory

// Returns the keys that a short citation could mean.
pub fn Directory.matching(
  self,
  short: ShortCitation,
  cases: Cases,
  earlier: Earlier,
) -> List<CaseKey> {
  proved require @is_current(cases, earlier)
  claim every key: CaseKey { result.has(key) == could_mean(short, key, earlier) }
  claim every key in result { @listings.has(key) }

  // The name never overrules the volume.
  claim if short.volume is some(volume) {
    every key in result { is_in(key, volume) }
  }

  // Its page only chooses among the keys that fit, and never rules them all out.
  claim if result.is_empty() {
    every key: CaseKey { not fits(short, key, earlier) }
  }

  keys = @fitting(short, cases, earlier)
  if short.volume is not none and short.pin is :page(page) { nearest(keys, page) } else { keys }
}

fn Directory.fitting(self, short: ShortCitation, cases: Cases, earlier: Earlier) -> List<CaseKey> {
  proved require @is_current(cases, earlier)
  claim every key: CaseKey { result.has(key) == fits(short, key, earlier) }

  volume = short.volume else return @fitting_without_volume(short, earlier)
  in_volume = @in_volume(volume, earlier)
  name = short.name else return in_volume
  var exact = List<CaseKey>(), named = List<CaseKey>(), nameless = List<CaseKey>()
  for at, key in in_volume {
    invariant every other: CaseKey {
      exact.has(other) == (named.has(other) and case_name_contains(other, name, earlier))
    }

    invariant every other: CaseKey {
      named.has(other) == (in_volume[..at].has(other) and case_name_resembles(other, name, earlier))
    }

    invariant every other: CaseKey {
      nameless.has(other) == (in_volume[..at].has(other) and is_nameless(other, earlier))
    }

    if @case_name_resembles(key, name, cases, earlier) {
      named.push(key)
      if @case_name_contains(key, name, cases, earlier) { exact.push(key) }
    }

    if @is_nameless(key, cases, earlier) { nameless.push(key) }
  }

  if named.is_empty() { return nameless }
  prove is_cited_in(named[0], volume, earlier) and case_name_resembles(named[0], name, earlier)
  if exact.is_empty() { return named }
  prove is_cited_in(exact[0], volume, earlier) and case_name_contains(exact[0], name, earlier)
  exact
}

fn Directory.fitting_without_volume(self, short: ShortCitation, earlier: Earlier) -> List<CaseKey> {
  proved require @summarizes(earlier)
  claim every key: CaseKey { result.has(key) == fits_without_volume(short, key, earlier) }

  if short.docket_number is none { return @named(short.name, earlier) }
  picked = @picked_by_number(short, earlier)
  if picked.is_empty() {
    named = @named(short.name, earlier)
    return if named.all(key => key is :docket(_) and key == named[0]) { [] } else { named }
  }

  prove is_picked_by_number(short, picked[0], earlier)
  called = @picked_by_name(picked, short, earlier)
  if called.is_empty() { return picked }
  prove is_picked_by_number(short, called[0], earlier)
    and is_picked_by_name(short, called[0], earlier)
  called
}

fn Directory.picked_by_number(self, short: ShortCitation, earlier: Earlier) -> List<CaseKey> {
  proved require @summarizes(earlier)
  claim every key: CaseKey { result.has(key) == is_picked_by_number(short, key, earlier) }
  claim every key in result { @listings.has(key) }

  number = short.docket_number else return []
  keys = (@by_number.get(number) else return []).keys()
  name = short.name else return keys
  var picked = List<CaseKey>()
  for at, key in keys {
    invariant every other: CaseKey {
      picked.has(other) == (keys[..at].has(other) and any_name_contains(other, name, earlier))
    }

    if @any_name_contains(key, name, earlier) { picked.push(key) }
  }

  picked
}

// Leaves out the later decisions that only took the name from their case.
fn Directory.picked_by_name(
  self,
  keys: [CaseKey],
  short: ShortCitation,
  earlier: Earlier,
) -> List<CaseKey> {
  proved require @summarizes(earlier) and every key in keys { @listings.has(key) }
  claim every key: CaseKey {
    result.has(key) == (keys.has(key) and is_picked_by_name(short, key, earlier))
  }

  name = short.name else return []
  if name.words().is_empty() { return [] }
  keys.filter(key => @own_name_contains(key, name, earlier))
}

pub fn Directory.named(self, short_name: Name?, earlier: Earlier) -> List<CaseKey> {
  proved require @summarizes(earlier)
  claim every key in result { @listings.has(key) }
  claim every key: CaseKey {
    result.has(key) == (short_name is some(name) and own_name_contains(key, name, earlier))
  }

  name = short_name else return []

  // A match has every word, so only the keys with the rarest need to be tried.
  words = name.words()
  word = words.min_by(candidate => @by_word.get(candidate)?.size else 0) else return []
  prove every full: Name {
    if name.appears_in(full) { full.has_word(word) }
  } by {
    has_words_of_part(name, full, word)
  }

  prove every key: CaseKey {
    if own_name_contains(key, name, earlier) { is_filed(@by_word, word, key) }
  }

  keys = (@by_word.get(word) else return []).keys()
  keys.filter(key => @own_name_contains(key, name, earlier))
}

fn Directory.in_volume(self, volume: Volume, earlier: Earlier) -> List<CaseKey> {
  proved require @summarizes(earlier)
  claim every key: CaseKey { result.has(key) == is_cited_in(key, volume, earlier) }

  (@by_volume.get(volume) else return []).keys()
}

// Of the cases in one volume, a page belongs to the last that begins at or before it.
fn nearest(take keys: List<CaseKey>, page: Int) -> List<CaseKey> {
  claim every key in result { keys.has(key) }

  best =
    keys.filter(key => key.first_page() <= page).max_by(key => key.first_page()) else return keys
  [best]
}

// A report with no name may be a slip for a page of the case before it, so it doesn't end that
// case.
pub fn Directory.is_outside(self, key: CaseKey, page: Int, cases: Cases, earlier: Earlier) -> Bool {
  proved require @is_current(cases, earlier)
  claim result == is_outside(page, key, earlier)

  page < key.first_page()
    or key is :report(report)
      and @in_volume(volume_of(report), earlier).any(
        later => key.first_page() < later.first_page() < page
          and not @is_nameless(later, cases, earlier)
      )
}

fn Directory.own_name_contains(self, key: CaseKey, name: Name, earlier: Earlier) -> Bool {
  proved require @summarizes(earlier) and @listings.has(key) and name.has_words()
  claim result == own_name_contains(key, name, earlier)

  @listings[key].own_names.any(full => name.is_part_of(full))
}

fn Directory.any_name_contains(self, key: CaseKey, name: Name, earlier: Earlier) -> Bool {
  proved require @summarizes(earlier) and @listings.has(key)
  claim result == any_name_contains(key, name, earlier)

  @listings[key].names.any(full => name.is_part_of(full))
}

fn Directory.case_name_contains(
  self,
  key: CaseKey,
  name: Name,
  cases: Cases,
  earlier: Earlier,
) -> Bool {
  proved require @is_current(cases, earlier) and @listings.has(key)
  claim result == case_name_contains(key, name, earlier)

  keys = cases.keys_of(key)
  prove every other: CaseKey { keys.has(other) == are_one_case(earlier, key, other) }
  for at, other in keys {
    invariant every done in keys[..at] { not any_name_contains(done, name, earlier) }

    if @any_name_contains(other, name, earlier) { return true }
  }

  false
}

// A case goes by the names of all its keys.
fn Directory.case_name_resembles(
  self,
  key: CaseKey,
  name: Name,
  cases: Cases,
  earlier: Earlier,
) -> Bool {
  proved require @is_current(cases, earlier) and @listings.has(key)
  claim result == case_name_resembles(key, name, earlier)

  keys = cases.keys_of(key)
  prove every other: CaseKey { keys.has(other) == are_one_case(earlier, key, other) }
  for at, other in keys {
    invariant every done in keys[..at] {
      every given: Name {
        if has_any_name(done, given, earlier) { not name.is_like(given) }
      }
    }

    if @any_name_resembles(other, name) { return true }
  }

  false
}

fn Directory.any_name_resembles(self, key: CaseKey, name: Name) -> Bool {
  proved require @listings.has(key)
  claim result == any given: Name { @lists_name(key, given) and name.is_like(given) }

  @listings[key].names.any(full => name.resembles(full))
}

fn Directory.is_nameless(self, key: CaseKey, cases: Cases, earlier: Earlier) -> Bool {
  proved require @is_current(cases, earlier) and @listings.has(key)
  claim result == is_nameless(key, earlier)

  prove every other, listing in @listings {
    if not listing.names.is_empty() {
      @lists_name(other, listing.names[0]) and has_any_name(other, listing.names[0], earlier)
    }
  }

  cases.keys_of(key).all(other => @listings[other].names.is_empty())
}
