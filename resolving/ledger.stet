// Resolves each citation against the ones before it, and keeps them all for the index.

import ../case_keys { CaseKey, case_of }
import ../findings { Authority, Citation, Findings, Problem, Provision, Role, Target, Warning }
import ../reading/identifying/shelf { Shelf }
import ../reading/mentions { Cited, Mention, ShortCitation, ShortWork }
import ../reading/parts/sections { Number }
import ./antecedent { Antecedent }
import ./cases { Cases, joins_parallels }
import ./catalog { Catalog }
import ./citation_rules { flags_unresolved, is_cited_in_full, keeps_mentions, resolves_backward }
import ./directory { Directory }
import ./fitting { could_mean, follows_short_rule, is_outside, is_right_short }
import ./id_rules { follows_aside_rule, follows_id_rule, just_cited, just_cited_with_asides }
import ./index { case_authorities, is_index_of, other_authorities }
import ./other_names { OtherNames }
import ./parallels { Earlier, full_citations, has_entry_per_case, indexes_full_citations }
import ./section_lookup { Numbers, Sections, part_of }
import ./section_rules {
  follows_bare_rule, follows_part_rule, has_code, has_work, invents_no_source, is_right_bare,
  is_written_out, numbers_given,
}

pub type Ledger {
  pub readonly citations: List<Citation>,
  // What the reader made of each citation.
  pub readonly mentions: ProofOnly<List<Mention>> = proof_only([]),
  cases: Cases,
  directory: Directory,
  other_names: OtherNames = OtherNames(),
  catalog: Catalog = Catalog(),
  sections: Sections = Sections(),
  // The works recorded so far. The reader's shelf can't serve, since it may already have works that
  // come later in the piece, and shorthand must only ever mean an earlier one.
  shelf: Shelf = Shelf(),
  antecedent: Antecedent,
  // The same for an Id. in a parenthetical, which could also mean what an earlier one has cited.
  aside_antecedent: Antecedent = :nothing,
}
  claim keeps_mentions(@citations, @mentions)
  claim @directory.is_current(@cases, full_citations(@mentions))
  claim follows_short_rule(@citations, @mentions)
  claim joins_parallels(@cases, @citations, @mentions)
  claim resolves_backward(@citations)
  claim follows_id_rule(@citations)
  claim follows_aside_rule(@citations)
  claim follows_part_rule(@citations, @mentions)
  claim follows_bare_rule(@citations, @mentions)
  claim invents_no_source(@citations, @mentions)
  claim @sections.summarizes(numbers_given(@citations, @mentions))
  claim every given in numbers_given(@citations, @mentions) { has_code(given.code, @mentions) }
  claim every key: Text {
    if @shelf.has(key) { has_work(key, @mentions) }
  }
  claim every citation in @citations { is_written_out(citation.target, @mentions) }
  claim if @antecedent is :one(target) { is_written_out(target, @mentions) }
  claim every citation in @citations {
    if case_of(citation.target) is some(key) { @cases.mains.has(key) }
  }
  claim every _, main in @cases.mains { is_cited_in_full(@citations, main) }
  claim every key, _ in @directory.listings { @cases.mains.has(key) }
  claim @antecedent.summarizes(just_cited(@citations))
  claim @aside_antecedent.summarizes(just_cited_with_asides(@citations))
  claim if @antecedent == :several { @aside_antecedent == :several }
  claim if @antecedent is :one(target) and case_of(target) is some(key) {
    @cases.mains.has(key) and is_cited_in_full(@citations, key)
  }

pub fn Ledger.new() -> Ledger {
  claim result.citations.is_empty()

  Ledger { citations: [], cases: Cases(), directory: Directory(), antecedent: :nothing }
}

pub fn Ledger.record_all(edit self, mentions: [Mention]) -> Findings {
  claim @citations == old @citations + result.citations
  claim @mentions == old @mentions + mentions
  claim flags_unresolved(result)

  // No mention is dropped or moved.
  claim result.citations.size == mentions.size
  claim every at in 0..mentions.size { result.citations[at].span == mentions[at].span }

  var findings = Findings {}
  for mention in mentions {
    var problems = if mention.cited is :full(full) {
      @directory.conflicts(full, @cases)
    } else {
      List<Problem>()
    }

    citation = @record(mention)
    if citation.target is :unresolved(problem) { problems.push(problem) }
    if case_of(citation.target) is some(key) and @pin_problem(mention.cited, key) is some(problem) {
      problems.push(problem)
    }

    findings.warnings.append(problems.map(problem => Warning { span: mention.span, problem }))
    findings.citations.push(citation)
  }

  findings
}

pub fn Ledger.index(self) -> List<Authority> {
  claim is_index_of(result, @citations)
  claim has_entry_per_case(result, full_citations(@mentions))
  claim indexes_full_citations(result, @mentions, @citations)

  case_authorities(@cases, @directory, @citations) + other_authorities(@catalog, @citations)
}

fn Ledger.record(edit self, mention: Mention) -> Citation {
  claim @citations == old @citations + [result]
  claim @mentions == old @mentions + [mention]
  claim result.span == mention.span and result.role == mention.role

  target: Target = match mention.cited {
    :full(full) => {
      earlier: Earlier = proof_only(full_citations(@mentions))
      @directory.add(full, earlier)
      @cases.add_citation(full, earlier).target()
    }
    :short(short) => @meaning_of_short(short)
    :id(_, number) => part_of(@meaning_of_id(mention.role), number)
    :next_section(number) => {
      previous = @citations.last() else panic("a list of sections begins with its Id.")
      part_of(previous.target, number)
    }
    :provision(cited) => {
      @other_names.add_provision(cited)
      :indexed(:provision(Provision { code: cited.code, number: cited.number.key }))
    }
    :bare_section(number) => @meaning_of_section(number)
    :work(work) => {
      @catalog.add_work(work)
      @shelf.add(work)
      :indexed(:work(work.key))
    }
    :short_work(short, problem) => @meaning_of_work(short) else :unresolved(problem)
    :other(source) => {
      @other_names.add(source)
      :other_source(source.label)
    }
    :defective_full(problem) | :defective_short(problem) => :unresolved(problem)
  }

  // A constitution's section is only a pinpoint, and isn't its entry's number.
  if target is :indexed(:provision(provision))
      and mention.cited.number() is some(number)
      and number.key == provision.number {
    code_name = if mention.cited is :provision(cited) { some(cited.code_name[..]) } else { none }
    @catalog.add_provision(provision, code_name, number)
    @sections.add(provision.code, number, proof_only(numbers_given(@citations, @mentions)))
  }

  citation = Citation { span: mention.span, form: mention.cited.form(), role: mention.role, target }
  @antecedent = @antecedent.after(citation)
  @aside_antecedent = if mention.role == :aside {
    @aside_antecedent.joined_by(target)
  } else {
    @antecedent
  }

  @citations.push(citation)
  @mentions = proof_only(@mentions + [mention])
  citation
}

// A case comes first, then any other source of that name, and otherwise it's stranded.
fn Ledger.meaning_of_short(self, short: ShortCitation) -> Target {
  claim if case_of(result) is some(key) { @cases.mains.get(key) == key }
  claim is_right_short(short, result, full_citations(@mentions))
  claim is_written_out(result, @mentions)

  earlier: Earlier = proof_only(full_citations(@mentions))
  mains = @directory.matching(short, @cases, earlier).map(key => @cases.mains[key])
  first = mains.first() else return @meaning_of_name(short) else :unresolved(@why_stranded(short))
  second = mains.first_where(main => main != first) else return first.target()
  if first is :report(one) and second is :report(other) {
    :unresolved(:ambiguous_short(one, other))
  } else {
    :unresolved(:ambiguous_source("{first}", "{second}"))
  }
}

// What a name alone means if no case fits it: an author's work, or else a source that the index
// leaves out. A case that can't be indexed outweighs an author, as any other case does.
fn Ledger.meaning_of_name(self, short: ShortCitation) -> Target? {
  claim if result is some(target) {
    short.volume is none
      and target is :indexed(:work(_)) | :other_source(_) | :unresolved(:ambiguous_source(_, _))
      and is_written_out(target, @mentions)
  }

  name = try short.name
  if short.volume is not none or short.docket_number is not none or name.is_caption() {
    return none
  }

  if not @other_names.has_case(name)
      and @meaning_of_work(ShortWork { author: name.words() }) is some(work) {
    return work
  }

  if @other_names.has(name) { :other_source(short.text) } else { none }
}

// If a reported case has its name, only its volume is wrong.
fn Ledger.why_stranded(self, short: ShortCitation) -> Problem {
  claim result is :no_earlier_citation(_) | :wrong_volume(_)

  if short.docket_number is not none { return :no_earlier_citation(short.text) }
  earlier: Earlier = proof_only(full_citations(@mentions))
  namesake = @directory.named(short.name, earlier)
      .first_where(key => key is :report(_))
      ?.as_report()
    else return :no_earlier_citation(short.text)
  :wrong_volume(namesake)
}

// Returns none if no work fits.
fn Ledger.meaning_of_work(self, short: ShortWork) -> Target? {
  claim if result is some(target) {
    target is :indexed(:work(_)) | :unresolved(:ambiguous_source(_, _))
      and is_written_out(target, @mentions)
  }

  match @shelf.fitting(short) {
    [] => none
    [key] => :indexed(:work(key))
    [first, second, ..] => :unresolved(
      :ambiguous_source(@catalog.describe(:work(first)).name, @catalog.describe(:work(second)).name)
    )
  }
}

fn Ledger.meaning_of_section(self, number: Number) -> Target {
  claim is_right_bare(number, result, numbers_given(@citations, @mentions))
  claim case_of(result) is none and is_written_out(result, @mentions)

  earlier: Numbers = proof_only(numbers_given(@citations, @mentions))
  match @sections.codes_for(number, earlier) {
    [] => :unresolved(:no_earlier_citation(number.text))
    [code] => :indexed(:provision(Provision { code, number: number.key }))
    [first, second, ..] => :unresolved(
      :ambiguous_source(@catalog.name_in(first, number), @catalog.name_in(second, number))
    )
  }
}

fn Ledger.meaning_of_id(self, role: Role) -> Target {
  // In "A (citing B; id.)", it could be A or B.
  if role == :aside and @aside_antecedent == :several {
    :unresolved(:ambiguous_id)
  } else {
    @antecedent.meaning()
  }
}

// An Id. doesn't say which of its case's reporters its page is in.
fn Ledger.pin_problem(self, cited: Cited, main: CaseKey) -> Problem? {
  proved require @cases.mains.has(main)
  claim if cited is :short(short) and short.volume is not none and short.pin is :page(page) {
    (result is none) == any key: CaseKey {
      could_mean(short, key, full_citations(@mentions))
        and not is_outside(page, key, full_citations(@mentions))
    }
  }

  earlier: Earlier = proof_only(full_citations(@mentions))
  is_flagged = match cited {
    :id(:section, _) | :short(ShortCitation { pin: :section, .. }) => true
    :id(:page(page), _) | :short(ShortCitation { pin: :page(page), volume: none, .. }) =>
      @cases.keys_of(main).all(key => page < key.first_page())
    :short(short) => short.pin is :page(page)
      and @directory.matching(short, @cases, earlier)
        .all(key => @directory.is_outside(key, page, @cases, earlier))
    else => false
  }

  if not is_flagged { return none }
  match main {
    :report(report) => :pin_outside_case(report)
    :docket(docket) => :pin_outside_docket(docket)
  }
}
