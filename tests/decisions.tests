// Compares the library with a plain model of which docket citations are one decision, which one a
// short citation means, and how they're sorted. The model searches every earlier citation.

import ../citations { Authority, Ending, Target }
import ../samples { check }

// These are in the index's order.
table Caption | plaintiff: Str | defendant: Str {
  ace         | "Ace"          | "Roe"
  doe_poe     | "Doe"          | "Poe"
  doe_roe     | "Doe"          | "Roe"
}

table Number | text: Str       | respelled: Str {
  plain      | "No. 20-123"    | "No.20-123"
  new_york   | "No. 20 Civ. 7" | "No. 20 Civ 7"
}

table Date | text: Str               | respelled: Str {
  january  | "D. Mass. Jan. 2, 2020" | "D.Mass. Jan 2, 2020"
  may      | "D. Mass. May 4, 2020"  | "D Mass May 4,2020"
  maine    | "D. Me. Jan. 2, 2020"   | "D.Me. Jan. 2, 2020"
}

// A reported case has a volume of its own, and may give a docket number too.
type Case = docketed(Number, Date) | reported(Caption, Number?)

type Short = named(Caption, Number?) | plaintiff(Caption, Number?) | defendant(Caption)

type Cite = docketed(Caption, Number, Date, Bool) | reported(Caption, Number?) | short(Short)

// Each step is on a page of its own, and its Id. is on the next.
type Step { cite: Cite, listed_with: Cite?, has_id: Bool }

type Meaning = case(Case) | ambiguous | stranded

// `place` is what follows the name in the case's entry.
type Full { case: Case, caption: Caption, place: Text }

type Model {
  earlier: List<Full> = [],
  cited: List<(Meaning, Int)> = [],
  text: Text = "",
  page: Int = 1,
}

fn Caption.text(self) -> Text { "{@plaintiff} v. {@defendant}" }

fn Case.number(self) -> Number? {
  match self {
    :docketed(number, _) => number
    :reported(_, number) => number
  }
}

fn with_comma(number: Number?) -> Text {
  if number is some(given) { ", {given.text}" } else { "" }
}

fn Model.means(self, number: Number?, has_name: fn(Caption) -> Bool) -> Meaning {
  named = Set.of(@earlier.filter(full => has_name(full.caption)).map(full => full.case)).keys()
  if number is not none and named.filter(case => case.number() == number) is [picked] {
    return :case(picked)
  }

  match named {
    [] => :stranded
    [:docketed(_, _)] if number is not none => :stranded
    [case] => :case(case)
    else => :ambiguous
  }
}

fn Model.read(self, short: Short) -> (Text, Meaning) {
  match short {
    :named(caption, number) => (
      "{caption.text()}{if number is none { ", supra" } else { with_comma(number) }}",
      @means(number, other => other == caption),
    )
    :plaintiff(caption, number) => (
      "{caption.plaintiff}{with_comma(number)}, slip op. at 5",
      @means(number, other => other.plaintiff == caption.plaintiff),
    )
    :defendant(caption) =>
      ("{caption.defendant} at 500", @means(none, other => other.defendant == caption.defendant))
  }
}

fn Model.cite(edit self, cite: Cite) -> Meaning {
  (words, meaning) = match cite {
    :docketed(caption, number, date, is_respelled) => {
      (sign, day) = if is_respelled {
        (number.respelled, date.respelled)
      } else {
        (number.text, date.text)
      }

      case: Case = :docketed(number, date)
      @earlier.push(Full { case, caption, place: "{sign} ({day})" })
      ("{caption.text()}, {sign}, slip op. at 4 ({day})", Meaning.case(case))
    }
    :reported(caption, number) => {
      place = "{1 + Int(caption) * 3 + (number.map(given => Int(given)) else 2)} F.3d 1 (1990)"
      case: Case = :reported(caption, number)
      @earlier.push(Full { case, caption, place })
      ("{caption.text()}{with_comma(number)}, {place}", Meaning.case(case))
    }
    :short(short) => @read(short)
  }

  @text.add(words)
  @cited.push((meaning, @page))
  meaning
}

fn Model.write(edit self, step: Step) {
  @text.add("See ")
  var meaning = @cite(step.cite)
  if step.listed_with is some(second) {
    @text.add("; ")
    if @cite(second) != meaning or meaning is not :case(_) { meaning = :ambiguous }
  } else if meaning == :ambiguous {
    meaning = :stranded
  }

  @text.add(". ⏎ ")
  @page += 1
  if not step.has_id { return }
  @text.add("Id. at 6. ")
  @cited.push((meaning, @page))
}

fn Model.first(self, case: Case) -> Full {
  @earlier.first_where(full => full.case == case) else panic("only a cited case is meant")
}

fn Model.describe(self, meaning: Meaning) -> Text {
  :case(case) = meaning else return "{meaning}"
  "{@first(case).caption.text()}, {@first(case).place}"
}

fn describe(ending: Ending, target: Target) -> Text {
  entry: Authority? = match target {
    :case(report) => ending.index.first_where(listed => listed.reports.has(report))
    :docketed(docket) => ending.index.first_where(listed => listed.dockets.has(docket))
    :unresolved(:ambiguous_id | :ambiguous_short(_, _) | :ambiguous_source(_, _)) =>
      return "ambiguous"
    :unresolved(_) => return "stranded"
    :indexed(_) | :other_source(_) => none
  }

  "{entry else panic("a citation means no case in the index")}"
}

test "docket numbers agree with a plain model" (steps: List<Step>) {
  var model = Model {}
  for step in steps { model.write(step) }
  Log.line("{model.text}")  // It's shown if the test fails.

  ending = check(model.text)
  expect ending.findings.citations.map(
    citation => (describe(ending, citation.target), citation.span.start.page)
  ) == model.cited.map(cited => (model.describe(cited.0), cited.1))

  cases = Set.of(model.earlier.map(full => full.case))
    .keys()
    .sorted_by(case => (Int(model.first(case).caption), case is :docketed(_, _)))
  expect ending.index.map(entry => ("{entry}", entry.pages)) == cases.map(case => {
    var pages = model.cited.filter(cited => cited.0 == :case(case)).map(cited => cited.1)
    pages.dedup()
    (model.describe(:case(case)), pages)
  })
}
