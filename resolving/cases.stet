// Knows which keys are of the same case. A case that's printed in several reporters has one main
// key, which stands for all of them.

import ../case_keys { CaseKey, case_of }
import ../findings { Citation }
import ../reading/mentions { FullCitation, Mention }
import ./parallels { Earlier, are_one_case, is_joined_by }

// Each key that has been cited in full has its case's main key.
pub type Cases {
  pub readonly mains: Map<CaseKey, CaseKey>,
  // Each main key has all the keys of its case.
  members: Map<CaseKey, List<CaseKey>>,
}
  claim every _, main in @mains { @mains.get(main) == main }
  claim every key, main in @mains { @members.has(main) and @members[main].has(key) }
  claim every main, keys in @members {
    every key in keys { @mains.get(key) == main }
  }

pub spec fn Cases.joins(self, first: CaseKey, second: CaseKey) -> Bool {
  @mains.has(first) and @mains.get(first) == @mains.get(second)
}

// Whether it joins just the keys that these citations do.
pub spec fn Cases.summarizes(self, fulls: [FullCitation]) -> Bool {
  every first: CaseKey, second: CaseKey {
    are_one_case(fulls, first, second) == @joins(first, second)
  }
}

// Whether each full citation resolved to a key that's joined to all of its own.
pub spec fn joins_parallels(cases: Cases, citations: [Citation], mentions: [Mention]) -> Bool {
  citations.size == mentions.size and every at in 0..mentions.size {
    if mentions[at].cited is :full(full) {
      case_of(citations[at].target) is some(main)
        and every key in full.keys { cases.joins(main, key) }
    }
  }
}

pub fn Cases.new() -> Cases {
  claim result.mains.is_empty()

  Cases { mains: Map(), members: Map() }
}

// Adds the full citation that comes after `earlier`, and returns its main key.
pub fn Cases.add_citation(edit self, full: FullCitation, earlier: Earlier) -> CaseKey {
  proved require @summarizes(earlier)
  claim @summarizes(earlier + [full])
  claim every key in full.keys { @mains.get(key) == result }
  claim every first: CaseKey, second: CaseKey {
    if (old self).joins(first, second) { @joins(first, second) }
  }

  claim every key, _ in old @mains { @mains.has(key) }
  claim every key, main in @mains { main == result or (old @mains).get(key) == main }

  spec before = self
  main = @add(full.keys)
  prove every other: CaseKey {
    (@mains.get(other) == main) == is_joined_by(full, earlier, other)
  } by {
    prove is_joined_by(full, earlier, other)
      == any key in full.keys { key == other or before.joins(key, other) }
  }

  prove every other: CaseKey {
    @mains.get(other) == main or @mains.get(other) == before.mains.get(other)
  }

  prove every first: CaseKey, second: CaseKey {
    @joins(first, second)
      == (before.joins(first, second) or @mains.get(first) == main and @mains.get(second) == main)
  }

  main
}

// Records that these parallel keys are of one case, and returns its main key.
fn Cases.add(edit self, keys: [CaseKey]) -> CaseKey {
  require not keys.is_empty()
  spec before = old @mains

  // The keys become one case, with every key that was of the same case as any of them.
  claim every key in keys { @mains.get(key) == result }
  claim every key, main in before {
    @mains.get(key) == if keys.any(cited => before.get(cited) == main) { result } else { main }
  }

  claim every key, _ in @mains { before.has(key) or keys.has(key) }
  claim any key in keys { result == (before.get(key) else key) }

  first = keys.first_where(key => @mains.has(key)) else keys[0]
  main = @main_or_add(first)
  for at, key in keys {
    invariant @mains.get(main) == main
    invariant every done in keys[..at] { @mains.get(done) == main }
    invariant every known, _ in @mains {
      before.has(known) or keys.has(known) and @mains[known] == main
    }

    invariant every known, its_main in before {
      @mains.get(known)
        == if keys[..at].any(done => before.get(done) == its_main) { main } else { its_main }
    }

    other = @main_or_add(key)
    if other != main { @merge(other, main) }
  }

  main
}

// Returns a key's main key. A new key begins as a case of its own.
fn Cases.main_or_add(edit self, key: CaseKey) -> CaseKey {
  claim result == ((old @mains).get(key) else key)
  claim every other: CaseKey {
    @mains.get(other) == if other == key { some(result) } else { (old @mains).get(other) }
  }

  if @mains.get(key) is some(main) { return main }
  @mains[key] = key
  @members[key] = [key]
  key
}

// Moves every key of one case into another. Each is given by its main key.
fn Cases.merge(edit self, from: CaseKey, into: CaseKey) {
  proved require from != into and @mains.get(from) == from and @mains.get(into) == into
  claim every key: CaseKey {
    @mains.get(key)
      == if (old @mains).get(key) == from { some(into) } else { (old @mains).get(key) }
  }

  moved = @members.swap_remove(from) else panic("every main key has its members")
  assign(edit @mains, moved, into)
  @members[into].append(moved)
}

fn assign(edit mains: Map<CaseKey, CaseKey>, keys: [CaseKey], main: CaseKey) {
  claim every key: CaseKey {
    mains.get(key) == if keys.has(key) { some(main) } else { (old mains).get(key) }
  }

  for key in keys { mains[key] = main }
}

// Returns every key of the case that has this one.
pub fn Cases.keys_of(self, key: CaseKey) -> [CaseKey] {
  proved require @mains.has(key)
  claim every other: CaseKey { result.has(other) == (@mains.get(other) == @mains[key]) }

  @members[@mains[key]]
}
