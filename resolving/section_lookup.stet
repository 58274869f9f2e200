// Finds the code for a section that's given without one.

import ../findings { Code, Provision, Target }
import ../reading/sections { Number }

// What an Id. with this number means, given the source just cited. In anything but a code, a
// section is only a pinpoint.
pub fn part_of(source: Target, given: Number?) -> Target {
  :indexed(:provision(provision)) = source else return source
  number = given else return source
  kind = provision.code.kind
  if kind == :constitution and number.unit == :section { return source }
  is_in_code = match number.unit {
    :section => true
    :rule => kind == :rules
    :article => kind == :constitution or provision.number.starts_with("article")
    :amendment => kind == :constitution
    :title | :part => false
  }

  if not is_in_code { return :unresolved(:no_earlier_citation(number.text)) }
  :indexed(:provision(Provision { code: provision.code, number: number.key }))
}

data Range { code: Code, first: Int, last: Int }

// The provisions that have been cited, by their numbers.
pub type Sections {
  // The codes that have an entry for each number. The key also says whether it's a rule's.
  codes: Map<(Bool, Text), Set<Code>> = Map(),
  ranges: Set<Range> = Set(),
}

pub fn Sections.new() -> Sections { Sections {} }

pub fn Sections.add(edit self, code: Code, number: Number) {
  @codes.get_or_insert((code.kind == :rules, number.key), Set()).add(code)
  if number.bounds is some((first, last)) and first < last {
    @ranges.add(Range { code, first, last })
  }
}

// Returns the code that a bare section could be in, or two of them if there are several.
pub fn Sections.codes_for(self, number: Number) -> List<Code> {
  is_rule = number.unit == :rule
  var found = List<Code>()
  if @codes.get((is_rule, number.key)) is some(codes) {
    for code in codes {
      found.push(code)
      if found.size == 2 { break }
    }

    return found
  }

  (first, last) = number.bounds else return found
  for range in @ranges {
    if range.first <= first and last <= range.last and (range.code.kind == :rules) == is_rule {
      found.push_unique(range.code)
      if found.size == 2 { break }
    }
  }

  found
}
