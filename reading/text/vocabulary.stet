// The English and legal words that tell a citation from the prose around it.
//
// Each list of a kind of word is here. A reader spells out only the few words that are part of one
// form of citation, or an exception to it, such as the "hereinafter" of a short name.

import ./words { has_digit, is_capitalized, is_lower_case }

fn words(list: Str) -> Set<Text> { Set.of(list.words().map(word => copy word)) }

// ---- Signals, links and prose ----

// Words that introduce a citation. Prose has most of them too, so where a signal is all that shows
// a citation, `has_signal` and `follows_signal` accept only some, by their capitals and their
// place.
const signals = words("see also generally cf. accord compare with contra e.g. citing quoting")

pub fn is_signal(word: Str) -> Bool { signals.has(word.lower_ascii()) }

// Whether a parenthetical that opens with this word gives the sources of what came before it.
pub fn is_attribution(word: Str) -> Bool { word is "citing" | "quoting" }

// Whether parentheses that open with this word are no sentence of their own, as "(see B)" may be.
pub fn opens_parenthetical(word: Str) -> Bool {
  is_attribution(word) or is_lower_case(word) and not is_signal(word) and word != "id."
}

pub fn is_and(word: Str) -> Bool { word is "and" | "as well as" }

pub fn is_conjunction(word: Str) -> Bool { is_and(word) or word is "or" | "but" | "&" }

// Whether a token can stand between two citations of a list, as those of ", but see, e.g.," do.
pub fn is_link(word: Str) -> Bool { word == "," or is_conjunction(word) or is_signal(word) }

// Words that are capitalized in front of a case's name without being part of it.
const openers = words("""
  a according accordingly additionally after again against although an and applying as at because
  before between both but by consider consequently considering construing court court's despite
  discussing distinguishing during even finally following for from further furthermore given hence
  here however if in indeed instead interpreting later like likewise moreover neither nevertheless
  nonetheless nor notably of on once only or overruling per recently relying reading similarly since
  so take that then there therefore this though through thus to under unlike until when where
  whereas whether while within without yet id. ibid.
  """)

pub fn is_opener(word: Str) -> Bool { openers.has(word.lower_ascii()) or is_signal(word) }

// Other words that are only capitalized because they begin a sentence, and so can't name a code.
const function_words = words("""
  all another any are can could did do does each every few has her his is its many may most must no
  other our should some such the their these those was were what why will would
  """)

pub fn is_function_word(word: Str) -> Bool { function_words.has(word.lower_ascii()) }

pub fn is_determiner(word: Str) -> Bool {
  is_function_word(word) or word.ends_with("'s") or word.ends_with("s'")
}

// Verbs that begin a sentence such as "Look at page 5."
const commands = words("begin continue glance look open read resume start stop")

pub fn is_command(word: Str) -> Bool { commands.has(word.lower_ascii()) }

// Whether it begins the name of a part of the brief itself.
pub fn is_cross_reference(word: Str) -> Bool {
  word is "Part" | "Parts" | "Point" | "Section" | "Argument"
}

// Whether a section just before this noun only describes it, as in "§ 1983 claims".
pub fn is_claim_noun(word: Str) -> Bool {
  word.trim_suffix(".").trim_suffix("s").lower_ascii() is "action" | "case" | "claim" | "liability"
    | "plaintiff" | "suit"
}

pub fn is_judge_title(word: Str) -> Bool { word is "Chief" | "Justice" | "Judge" }

// ---- Names and titles ----

pub fn is_versus(word: Str) -> Bool { word is "v." | "v" | "vs." | "vs" }

// Whether these are the two words of "In re" or "Ex parte".
pub fn is_procedural(first: Str, second: Str) -> Bool {
  first == "In" and second is "re" | "Re" or first == "Ex" and second is "parte" | "Parte"
}

// The lower-case words that can stand inside a party's name.
pub const connectors = words("& of the for ex rel. et al. de del der du la van von d/b/a")

// These can too, but they more often join a name to the prose before it.
pub const weak_connectors = words("against and in on to")

// The words that stay in lower case in a title.
pub fn is_title_word(word: Str) -> Bool {
  connectors.has(word)
    or weak_connectors.has(word)
    or word is "a" | "an" | "as" | "at" | "by" | "from" | "or" | "v." | "with"
}

// Longer words that some writers leave in lower case in a title.
const prepositions = words("""
  about across after among before behind between beyond but during into nor off over than through
  toward towards under up upon via within without
  """)

pub fn is_preposition(word: Str) -> Bool { prepositions.has(word) }

// The words for a kind of company. `is_company_ending` and `is_suffix` say why their lists differ.
const company_words: List<Text> = ["Co", "Corp", "Inc", "LLC", "Ltd"]
const plain_company_words = Set.of(company_words.map(word => word.lower_ascii()))

pub fn is_company_word(word: Str) -> Bool { company_words.has(word.trim_suffix(".")) }

// The same, for one of a party's words, which have no capitals or periods.
pub fn is_plain_company_word(word: Str) -> Bool { plain_company_words.has(word) }

// Whether it's a company word whose period ends a sentence before a "§". "LLC" has no period, and
// "Corp." may end a code's name, as in "Cal. Corp. § 309".
pub fn is_company_ending(word: Str) -> Bool { word is "Inc." | "Co." | "Ltd." }

// Whether a name goes on through a comma to this word, as in "Acme, Inc." or "Doe, Jr." It isn't
// only for companies, and it lacks "Co." and "Corp.", which take no comma.
pub fn is_suffix(word: Str) -> Bool {
  word.replace(".", "") is "Inc" | "Ltd" | "LLC" | "LLP" | "LP" | "NA" | "PC" | "SA" | "Jr" | "Sr"
    | "FSB" | "PA" | "PLC" | "PLLC" | "USA" | "Local" | "et"
}

// ---- Abbreviations ----

// Abbreviations in case names, apart from those that `is_abbreviation` knows by their shape.
const abbreviations = states.union(words("""
  acad. acct. admin. adver. advert. advoc. aff. agric. all. alt. am. app. assoc. assocs. assur. atl.
  auth. auto. ave. ben. bhd. broad. bros. bur. bus. cas. cent. chem. cir. civ. cmty. co. coal. coll.
  com. comm. comp. cond. cong. consol. constr. coop. corp. corr. cos. cnty. cty. def. dep. dept.
  det. dev. dir. disc. dist. distrib. div. econ. educ. elec. emp. emps. ent. enter. enters. env.
  envtl. equal. equip. est. exam. exch. exec. exp. fam. fed. fid. fin. found. gen. gov. guar. hosp.
  hous. hum. immigr. imp. inc. indem. indep. indus. info. ins. inst. int. intl. inv. invs. jud.
  just. lab. labs. liab. litig. loc. mach. maint. mar. mech. med. mem. merch. metro. mortg. mun.
  mut. nat. natl. no. op. org. pac. par. pers. pharm. pharms. pres. prob. prod. prods. prof. prop.
  props. prot. pub. rec. ref. reg. regul. rehab. reprod. res. rest. ret. ry. sav. sch. sci. se. sec.
  serv. servs. soc. sol. sols. subcomm. sur. sys. tech. techs. tel. telecomm. telecomms. temp.
  transcon. transp. twp. univ. util. utils. vill.
  """))

// Initials and words with no vowel, such as "L.A." and "Mfg.", need no list, and nor do plurals.
pub fn is_abbreviation(word: Str) -> Bool {
  lower = word.lower_ascii()
  stem = lower.strip_suffix(".") else return false
  stem.size == 1
    or stem.has('.')
    or not stem.bytes.any(c => "aeiouy".has(c))
    or abbreviations.has(lower)
    or is_plural_abbreviation(stem)
}

// "Press" and "Gas" aren't the plurals of "Pres." and "Ga."
fn is_plural_abbreviation(stem: Str) -> Bool {
  one = stem.strip_suffix("s") else return false
  not one.ends_with("s") and abbreviations.has("{one}.") and not states.has("{one}.")
}

// No sentence begins with one of these, so a period before it is an abbreviation's.
pub fn follows_abbreviation(next: Str) -> Bool {
  next is "," | "&" | "et" | "ex" | "for" | "of" | "v."
}

// The lower-case words whose period doesn't end a sentence.
pub fn is_citation_abbreviation(word: Str) -> Bool {
  word is "v." | "vs." | "rel." | "al." | "nom." | "cert." | "cf." | "e.g." | "i.e." | "etc."
    or word is "p." | "pp." | "pg." | "pgs." | "n." | "nn." | "fn." | "no." | "ed." | "op." | "seq."
      | "app." | "cmt."
    or word is "art." | "amend." | "cl." | "ch." | "pt." | "tit." | "sec." | "subd." | "para."
      | "vol."
}

// Abbreviations that only prose has.
const prose_abbreviations = words("""
  apr. aug. capt. dec. feb. hon. jan. maj. nov. oct. sen. sept. supt.
  """)

pub fn is_prose_abbreviation(word: Str) -> Bool { prose_abbreviations.has(word.lower_ascii()) }

// ---- Places, courts and dates ----

// The abbreviations of states, and of a few cities.
const states = words("""
  ala. ariz. ark. cal. colo. conn. del. fla. ga. haw. ill. ind. kan. ky. la. me. mass. mich. minn.
  miss. mo. mont. neb. nev. okla. or. pa. tenn. tex. va. wash. wis. wyo. balt. bos. chi. phila.
  """)

// The words that say whose code it is.
const jurisdictions = states.union(words("""
  alaska d.c. fed. idaho iowa md. n.c. n.d. n.h. n.j. n.m. n.y. ohio p.r. r.i. s.c. s.d. utah vt.
  """))

pub fn is_jurisdiction(word: Str) -> Bool {
  is_capitalized(word) and jurisdictions.has(word.lower_ascii())
}

// The states that put a title's number before their statutes, as in "8 Del. C. § 102".
pub fn numbers_its_titles(state: Str) -> Bool {
  state is "Del." | "Ill." | "Me." | "Okla." | "Pa." | "Vt."
}

// Whether a word beside a date names a court, as "Cir.", "Mass." and "S.D.N.Y." do.
pub fn is_court_word(word: Str) -> Bool {
  is_jurisdiction(word) or word.split('.').any(part => part is "Cir" | "Ct" | "D") or word == "U.S."
}

// The names of the months, in order.
const months = words("""
  january february march april may june july august september october november december
  """)
  .keys()

pub fn is_month(word: Str) -> Bool { months.has(word.lower_ascii()) }

// Counts from 0. The name may be cut to three letters or more, as in "Sept".
pub fn month_of(word: Str) -> Int? {
  lower = word.lower_ascii()
  months.find_where(month => lower.size >= 3 and month.starts_with(lower))
}

// ---- Id. and supra ----

// These two are never anything else, so a name, a number or a sentence stops before them.
pub fn is_capital_id(word: Str) -> Bool { word is "Id." | "Ibid." }

// Whether it's spelled rightly, in either case. A lower-case "id." may also be a photo id.
pub fn is_id(word: Str) -> Bool { is_capital_id(word) or word is "id." | "ibid." }

// These are an Id. only if a pinpoint follows.
pub fn is_mistyped_id(word: Str) -> Bool { word is "Id" | "id" | "Ibid" | "ID." }

pub fn is_id_joined_to_at(word: Str) -> Bool { word is "Id.at" | "id.at" }

pub fn is_supra(word: Str) -> Bool { word.trim_suffix(".") is "supra" | "Supra" | "SUPRA" }

// The tokenizer and the splitter run before any citation is read. Each of their lists below has
// just the spellings that its one decision has needed, so a missing one, such as the "id.at" of
// `opens_pinpoint`, isn't meant as a rule. Adding it would still change some answers.

// Whether a citation may end with this word and a period, so that a second period is a slip.
pub fn can_end_citation(stem: Str) -> Bool { stem.lower_ascii() is "id" | "ibid" | "supra" }

pub fn opens_pinpoint(word: Str) -> Bool {
  word is "at" | "at." | "At" | "Id.at" | "supra" | "Supra"
}

// Whether a number that touches this word is a token of its own, as in "at5" or "No.5".
pub fn is_parted_from_number(word: Str) -> Bool {
  is_record_abbreviation(word)
    or is_id_joined_to_at(word)
    or is_number_sign(word)
    or word is "at" | "at." | "p." | "pp."
}

// The lower-case words after which an "at." is a slip. After any other, it ends a sentence.
pub fn takes_pinpoint(word: Str) -> Bool { word is "id." | "op" | "op." | "supra" }

// The words after which "amends." and "arts." are abbreviations, and end no sentence.
pub fn takes_articles(word: Str) -> Bool { word is "Const." | "Id." | "id." }

// ---- Pinpoints and numbers ----

pub fn is_page_word(word: Str) -> Bool { word is "page" | "pages" | "Page" | "Pages" }

// The same, or its abbreviation, which prose doesn't use.
pub fn is_page_label(word: Str) -> Bool {
  word.trim_suffix(".") is "p" | "pp" | "pg" | "pgs" or is_page_word(word)
}

// Whether it marks the page after a title. The other page labels need an "at" before them there.
pub fn introduces_page(word: Str) -> Bool { word is "at" | "p." | "pp." }

pub fn is_volume_label(word: Str) -> Bool { word is "vol." | "Vol." }

pub fn is_number_sign(word: Str) -> Bool { word is "No." | "Nos." }

// Whether it can come before a docket number's "No.", as in "Civil Action No. 5".
pub fn is_docket_label(word: Str) -> Bool {
  word is "Case" | "Docket" | "Civ." | "Civil" | "Crim." | "Criminal" | "A." | "Action" | "C.A."
    or word is "Adv." | "Bankr." | "Cause" | "Index" | "MDL" | "Misc."
}

// Whether it's a word inside a docket number, as in "20 Civ. 123". It has no capital or period.
pub fn is_docket_kind(plain: Str) -> Bool { plain is "civ" | "cr" | "crim" | "cv" | "misc" }

// Words whose number is their own, and so isn't a filing's page.
const numbered_words = words("""
  amendment article chapter claim count day exhibit factor issue paragraph part point question rule
  section step title volume
  """)

// Whether a number after this word is its own, as in "Rule 8" or "May 5".
pub fn takes_number(word: Str) -> Bool {
  numbered_words.has(word.lower_ascii().trim_suffix("s"))
    or is_month(word)
    or is_prose_abbreviation(word)
}

// ---- Later history ----

// Words that begin a step in a case's history, as in "cert. denied" or "rev'd on other grounds".
pub const history_verbs = words("""
  abrogated abrogating aff'd aff'g affirmed amended appeal cert cert. certiorari cited disapproved
  enforced enforcing modified modifying overruled overruling perm. prob. quoted reh'g rehearing
  reprinted rev. rev'd rev'g reversed review superseded vacated vacating
  """)

// These begin prose too, so their step has to end with a comma or "by".
pub const weak_history_verbs = words("""
  abrogation adopted argued clarified corrected enforcement invalidated judgment leave mandamus
  opinion reconsideration report stay withdrawn writ
  """)

// The other words that such a step can have.
const history_words = words("""
  & , an and another app. as banc by court curiam den. denial denied dismissed divided docketed en
  equally filed for granted ground grounds improvidently in juris. mem. moot nom. noted of on other
  part per petition point recognized recommendation relevant remanded stated statute sub summarily
  to without
  """)

pub fn is_history_word(word: Str) -> Bool {
  lower = word.lower_ascii()
  history_verbs.has(lower) or weak_history_verbs.has(lower) or history_words.has(lower)
}

// ---- The record and filings ----

// The abbreviations for a part of the record or a filing, whose page may follow with no space. "R"
// isn't here, since "R4" may be a zone or a model.
const record_abbreviations = words("""
  aff. app. br. compl. decl. dep. dkt. doc. ecf ex. exh. j.a. ja mem. mot. op. pet. r. rec. tr.
  """)

pub fn is_record_abbreviation(word: Str) -> Bool { record_abbreviations.has(word.lower_ascii()) }

// Words that name a part of the record or a filing.
const record_words = record_abbreviations.union(words("""
  addendum affidavit appendix brief complaint declaration deposition exhibit motion opinion opp'n
  order petition r record reply transcript
  """))

pub fn is_record_word(word: Str) -> Bool {
  record_words.has(word.lower_ascii()) or is_record_initials(word)
}

// What some courts call the record. Prose has these too, as in "went to the ER 4 times".
pub fn is_record_initials(word: Str) -> Bool { word is "CT" | "ER" | "ROA" | "RT" | "SER" }

// Such as "2-ER-104" or "ROA.104".
pub fn is_joined_to_page(word: Str) -> Bool {
  has_digit(word) and is_record_initials(word.trim_chars(page_characters))
}

const page_characters = ascii_set("0123456789-.")

// These do too, but are too common in prose to find a citation by.
const weak_record_words = words("""
  answer counterclaim indictment interrog. interrogatories memorandum opposition report resp. response
  statement stip. stipulation test. testimony
  """)

pub fn is_weak_record_word(word: Str) -> Bool { weak_record_words.has(word.lower_ascii()) }

// The record's abbreviations that may also be a person's initials.
pub fn may_be_initials(word: Str) -> Bool { word is "R" | "R." | "J.A." }

// Whether a title has one of the record's words. In "Wayne R. LaFave", the "R." is an initial.
pub fn names_record(title: Str) -> Bool {
  words = title.words().list()
  for at, word in words {
    is_initial = may_be_initials(word) and is_capitalized(words.get(at + 1) else "")
    forms = [word, word.trim_suffix(".")]  // It may end its sentence.
    if not is_initial and forms.any(form => is_record_word(form) or is_weak_record_word(form)) {
      return true
    }
  }

  false
}

pub fn is_filing_word(word: Str) -> Bool {
  word.lower_ascii() is "br." | "brief" | "pet." | "petition" | "tr." | "transcript"
    or is_complaint(word)
}

pub fn is_complaint(word: Str) -> Bool { word.lower_ascii() is "compl." | "complaint" }

// The number after one of these says which document it is, and isn't a page.
pub fn is_document_label(word: Str) -> Bool { word is "Ex." | "Exh." | "Dkt." | "Doc." | "ECF" }

// Other abbreviations in the title of a filing.
const filing_abbreviations = words("arg. cert. inj. opp. prelim. resp. summ. supp.")

pub fn is_filing_abbreviation(word: Str) -> Bool { filing_abbreviations.has(word.lower_ascii()) }

// ---- Codes, rules and journals ----

// The record's words, and those that name a code or another source that isn't a case.
const source_words = record_words.union(words("""
  c.f.r c.f.r. cfr const. ct. evid. l. l.j. p. reg. rep. rev. stat. u.s.c u.s.c. u.s.c.a. usc usca
  uscs
  """))

pub fn is_source_word(word: Str) -> Bool { source_words.has(word.lower_ascii()) }

// Words that show a name to be that of a code, or of another series of laws.
const code_words = words("""
  act c.f.r. cfr charter code codes const. convention cplr hrs ilcs krs law laws mcl nrs order ordinance
  ors proclamation rcw reg. regs. res. restatement rsa rul. rules stat. stats. u.s.c. u.s.c.a. usc
  """)

pub fn is_code_word(word: Str) -> Bool { code_words.has(word.lower_ascii()) }

// Abbreviations in the names of codes, apart from those that cases' names have too.
const code_abbreviations = words("""
  ann. bankr. cons. crim. jur. pen. prac. pro. proc. regs. rem. rul. stats. sup. treas. veh. welf.
  """)

pub fn is_code_abbreviation(word: Str) -> Bool {
  is_abbreviation(word) or is_source_word(word) or code_abbreviations.has(word.lower_ascii())
}

// Words, without their periods, that show a code to be one of regulations.
const regulation_words = words("""
  admin ccr cfr cmr comar dcmr guidelines nycrr order proclamation reg regs regulation regulations
  rul ussg wac
  """)

pub fn is_regulation_word(word: Str) -> Bool { regulation_words.has(word) }

// The abbreviations that can come just before "Rule" in the name of a set of rules.
const rules_abbreviations = words("bankr. cir. civ. crim. ct. evid.")

pub fn is_rules_abbreviation(word: Str) -> Bool {
  is_capitalized(word) and rules_abbreviations.has(word.lower_ascii())
}

// Whether it can stand in a name such as "D. Mass. Local Rule" or "Cal. Rules of Court".
pub fn is_rules_word(word: Str) -> Bool {
  is_jurisdiction(word)
    or is_capitalized(word) and is_code_abbreviation(word)
    or word is "Court" | "Federal" | "Local" | "Rules" | "Supreme" | "of"
}

// Whether this word of a name, with no capital or period, shows that the "R." after it means a rule
// and not the record. It's for a source that has already been noticed, so unlike
// `rules_abbreviations` it can have words that prose has.
pub fn shows_rules(plain: Str) -> Bool {
  plain is "cir" | "civ" | "code" | "crim" | "ct" | "evid" | "local" | "rules"
}

// The parts that a code is divided into.
const divisions = words("""
  amdt. amend. app. art. article c. ch. chapter div. part pt. r. sec. section sections subch. subpt.
  subtit. tit. title
  """)

pub fn is_division(word: Str) -> Bool { divisions.has(word.lower_ascii()) }
