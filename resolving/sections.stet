// Finds the code for a section that's given without one.

import ../findings { Provision, Target }
import ../reading/sections { Number }

// What an Id. with this number means, given the source just cited. In anything but a code, a
// section is only a pinpoint.
pub fn part_of(source: Target, given: Number?) -> Target {
  :indexed(:provision(provision)) = source else return source
  number = given else return source
  kind = provision.code.kind
  if kind == :constitution and number.unit == :section { return source }
  is_in_code = match number.unit {
    :section => true
    :rule => kind == :rules
    :article => kind == :constitution or provision.number.starts_with("article")
    :amendment => kind == :constitution
    :title | :part => false
  }

  if not is_in_code { return :unresolved(:no_earlier_citation(number.text)) }
  :indexed(:provision(Provision { code: provision.code, number: number.key }))
}
