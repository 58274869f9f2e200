// Remembers how the index names and sorts each authority that isn't a case.

import unicode
import ../findings { Code, Group, Provision, Source }
import ../reading/mentions { WorkCitation }
import ../reading/parts/codes { plain_words, kind_of }
import ../reading/parts/sections { Number }

pub data Description {
  group: Group,
  name: Text,
  // What comes before a provision's number.
  code_name: Text = "",
  is_dated: Bool = false,
  // What its name and then its number are sorted by. A range follows its first section.
  order: (Text, Text),
}

pub type Catalog {
  descriptions: Map<Source, Description> = Map(),
  // What each code's entries are sorted by, so that they stay together however it's spelled.
  orders: Map<Code, Text> = Map(),
  // Each code's entry that was last cited, whose spelling is lent to a section given without it.
  latest: Map<Code, Source> = Map(),
}

pub fn Catalog.new() -> Catalog { Catalog {} }

// An entry keeps its first spelling. `written` is its code's name, if the citation gives that.
pub fn Catalog.add_provision(edit self, provision: Provision, written: Str?, number: Number) {
  code = provision.code
  source: Source = :provision(provision)
  if not @descriptions.has(source) {
    code_name: Text = written else @code_name(code)
    order = copy @orders.get_or_insert_by(
      code,
      () => natural_order(plain_words(code_name.replace(",", "")).join(" ")),
    )
    @descriptions[source] = Description {
      group: code.kind.group,
      name: if written is none {
        @name_in(code, number)
      } else {
        provision_name(code_name, number.text)
      },
      code_name,
      order: (order, "{natural_order(number.order)}\n{natural_order(number.key)}"),
    }
  }

  @latest[code] = source
}

// An entry is named by its first citation that has a date, or else by its first.
pub fn Catalog.add_work(edit self, work: WorkCitation) {
  source: Source = :work(work.key)
  if @descriptions.get(source) is some(earlier) and (earlier.is_dated or not work.is_dated) {
    return
  }

  @descriptions[source] = Description {
    group: work.group,
    name: work.name,
    is_dated: work.is_dated,
    order: (natural_order(work.name), ""),
  }
}

// Returns the name for a number that was given without its code. "Fed. R. Evid." needs no "Rule".
pub fn Catalog.name_in(self, code: Code, number: Number) -> Text {
  code_name = @code_name(code)
  has_sign = kind_of(plain_words(code_name)) == :rules
  provision_name(code_name, if has_sign { number.text.trim_prefix("Rule ") } else { number.text })
}

fn Catalog.code_name(self, code: Code) -> Text {
  @describe(@latest.get(code) else panic("shorthand only takes the code of a citation")).code_name
}

// A whole chapter or law has no number of its own.
fn provision_name(code_name: Str, number: Str) -> Text {
  if number.is_empty() { code_name.trim_suffix(",") } else { "{code_name} {number}" }
}

pub fn Catalog.describe(self, source: Source) -> read Description {
  @descriptions.get(source) else panic("every source that's cited is described")
}

// A line feed sorts before anything that a name's order can go on with.
pub fn Catalog.sort_key(self, source: Source) -> Text {
  description = @describe(source)
  "{Int(description.group)}{description.order.0}\n{description.order.1}"
}

// Returns a text that sorts word by word, with numbers in order and before letters. Each number is
// put after its length.
fn natural_order(text: Str) -> Text {
  var order = "", digits = ""
  for c in "{unicode.nfd(unicode.name_key(text))} ".chars {
    if c.is_digit() {
      digits.push_char(c)
      continue
    }

    if not digits.is_empty() {
      value = digits.trim_start_chars("0")
      order.add("{value.size.zero_pad(20)}{value} ")
      digits.clear()
    }

    if unicode.is_letter(c) {
      order.push_char(c)
    } else if c == ' ' and not order.is_empty() and not order.ends_with(" ") {
      order.add(" ")
    }
  }

  order
}
