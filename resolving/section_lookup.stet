// Finds the code for a section that's given without one.

import ../findings { Code, Provision, Target }
import ../reading/parts/sections { Number }
import ./section_rules { Given, could_give, has_entry, has_range, is_right_part }

// What an Id. with this number means, given the source just cited. In anything but a code, a
// section is only a pinpoint.
pub fn part_of(source: Target, given: Number?) -> Target {
  claim is_right_part(source, given, result)

  :indexed(:provision(provision)) = source else return source
  number = given else return source
  kind = provision.code.kind
  if kind == :constitution and number.unit == :section { return source }
  is_in_code = match number.unit {
    :section => true
    :rule => kind == :rules
    :article => kind == :constitution or provision.number.starts_with("article")
    :amendment => kind == :constitution
    :title | :part => false
  }

  if not is_in_code { return :unresolved(:no_earlier_citation(number.text)) }
  :indexed(:provision(Provision { code: provision.code, number: number.key }))
}

data Range { code: Code, first: Int, last: Int }

// The provisions that have been cited, by their numbers.
pub type Sections {
  // The codes that have an entry for each number. The key also says whether it's a rule's.
  codes: Map<(Bool, Text), Set<Code>> = Map(),
  ranges: Set<Range> = Set(),
}
  claim every key, codes in @codes {
    not codes.is_empty() and every code in codes { (code.kind == :rules) == key.0 }
  }

// The numbers given so far. Only proofs can read it.
pub type Numbers = ProofOnly<List<Given>>

spec fn Sections.has(self, code: Code, key: Text) -> Bool {
  @codes.has((code.kind == :rules, key)) and @codes[(code.kind == :rules, key)].has(code)
}

pub spec fn Sections.summarizes(self, earlier: [Given]) -> Bool {
  (every code: Code, key: Text { @has(code, key) == has_entry(code, key, earlier) })
    and every range: Range {
      @ranges.has(range) == has_range(range.code, range.first, range.last, earlier)
    }
}

pub fn Sections.new() -> Sections {
  claim result.summarizes([])

  Sections {}
}

pub fn Sections.add(edit self, code: Code, number: Number, earlier: Numbers) {
  proved require @summarizes(earlier)
  claim @summarizes(earlier + [Given { code, number }])

  @codes.get_or_insert((code.kind == :rules, number.key), Set()).add(code)
  if number.bounds is some((first, last)) and first < last {
    @ranges.add(Range { code, first, last })
  }
}

// Returns the code that a bare section could be in, or two of them if there are several.
pub fn Sections.codes_for(self, number: Number, earlier: Numbers) -> List<Code> {
  proved require @summarizes(earlier)
  claim every code in result { could_give(code, number, earlier) }
  claim if result.size < 2 {
    every code: Code {
      if could_give(code, number, earlier) { result.has(code) }
    }
  }

  claim if result.size >= 2 { result[0] != result[1] }

  is_rule = number.unit == :rule
  var found = List<Code>()
  if @codes.get((is_rule, number.key)) is some(codes) {
    for code in codes {
      found.push(code)
      if found.size == 2 { break }
    }

    return found
  }

  prove every code: Code, first: Int, last: Int {
    has_range(code, first, last, earlier) == @ranges.has(Range { code, first, last })
  }

  for range in @ranges {
    invariant found.size < 2 and every code in found { could_give(code, number, earlier) }
    invariant every done in @ranges {
      if not _rest.has(done) and takes_in(done, number) { found.has(done.code) }
    }

    if takes_in(range, number) {
      found.push_unique(range.code)
      if found.size == 2 { break }
    }
  }

  found
}

fn takes_in(range: Range, number: Number) -> Bool {
  (first, last) = number.bounds else return false
  range.first <= first
    and last <= range.last
    and (range.code.kind == :rules) == (number.unit == :rule)
}
