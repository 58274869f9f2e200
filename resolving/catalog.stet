// Remembers how the index names and sorts each authority that isn't a case.

import unicode
import ../findings { Code, Group, Provision, Source, Target }
import ../reading/sections { Number }

pub data Description {
  group: Group,
  name: Text,
  // What comes before a provision's number.
  code_name: Text,
  // What its name and then its number are sorted by. A range follows its first section.
  order: (Text, Text),
}

pub type Catalog {
  descriptions: Map<Source, Description> = Map(),
  // What each code's entries are sorted by, so that they stay together however it's spelled.
  orders: Map<Code, Text> = Map(),
  // Each code's entry that was last cited, whose spelling is lent to a section given without it.
  latest: Map<Code, Source> = Map(),
}

pub fn Catalog.new() -> Catalog { Catalog {} }

// An entry keeps its first spelling.
pub fn Catalog.add_provision(edit self, provision: Provision, code_name: Str, number: Number) {
  source: Source = :provision(provision)
  @latest[provision.code] = source
  if @descriptions.has(source) { return }
  order =
    copy @orders.get_or_insert_by(provision.code, () => natural_order(code_name.replace(".", "")))
  @descriptions[source] = Description {
    group: provision.code.kind.group,
    name: provision_name(code_name, number),
    code_name,
    order: (order, "{natural_order(number.order)}\n{natural_order(number.key)}"),
  }
}

// Adds what shorthand has been found to mean, if that's a provision.
pub fn Catalog.add_section(edit self, target: Target, given: Number?) {
  :indexed(:provision(provision)) = target else return
  number = given else return
  latest = @latest.get(provision.code) else panic("shorthand only takes the code of a citation")
  @add_provision(provision, copy @describe(latest).code_name, number)
}

// A whole chapter or law has no number of its own.
fn provision_name(code_name: Str, number: Number) -> Text {
  if number.text.is_empty() { code_name.trim_suffix(",") } else { "{code_name} {number.text}" }
}

pub fn Catalog.describe(self, source: Source) -> read Description {
  @descriptions.get(source) else panic("every source that's cited is described")
}

// A line feed sorts before anything that a name's order can go on with.
pub fn Catalog.sort_key(self, source: Source) -> Text {
  description = @describe(source)
  "{Int(description.group)}{description.order.0}\n{description.order.1}"
}

// Returns a text that sorts word by word, with numbers in order and before letters. Each number is
// put after its length.
fn natural_order(text: Str) -> Text {
  var order = "", digits = ""
  for c in "{unicode.nfd(unicode.name_key(text))} ".chars {
    if c.is_digit() {
      digits.push_char(c)
      continue
    }

    if not digits.is_empty() {
      value = digits.trim_start_chars("0")
      order.add("{value.size.zero_pad(20)}{value} ")
      digits.clear()
    }

    if unicode.is_letter(c) {
      order.push_char(c)
    } else if c == ' ' and not order.is_empty() and not order.ends_with(" ") {
      order.add(" ")
    }
  }

  order
}
