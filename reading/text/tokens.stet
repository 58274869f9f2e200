// Splits text into words and punctuation marks. It reads one character at a time, so where the
// caller cuts the text can't matter.

import unicode
import ../../places { Location, Span }
import ./vocabulary { can_end_citation, is_page_label, is_parted_from_number, opens_pinpoint }
import ./words { ends_in_digit, is_capitalized }

// The whitespace before a token.
pub type Gap = touching | space | line_break | blank_line | page_break

pub type Kind = word | mark

// A word keeps its periods and hyphens, so "F.3d", "495-96." and "Inc." are each one token.
pub data Token {
  text: Text,
  kind: Kind,
  gap: Gap,
  span: Span,
  // Tells a database's page, as in "at *3", from a reporter's.
  follows_star: Bool = false,
  // Whether a number was left blank just before it, as in "at ___."
  follows_blank: Bool = false,
}

pub type Tokenizer {
  next: Location = Location { offset: 0, page: 1, line: 1 },
  gap: Gap = :touching,
  follows_star: Bool = false,
  // How many have come since the last token's last character.
  underscores: Size = 0,
  // Whether an "at" or a "supra" has come since the last capitalized word or "§".
  is_in_pinpoint: Bool = false,
  // The last word, which the next character may continue.
  word: Token? = none,
}

pub fn Tokenizer.new() -> Tokenizer { Tokenizer {} }

// Returns the tokens that this piece of text completes.
pub fn Tokenizer.push(edit self, text: Str) -> List<Token> {
  var tokens = List<Token>()
  for c in text.chars {
    span = Span { start: @next, end_offset: @next.offset + c.utf8_size() }
    @next.offset = span.end_offset
    if c.is_space() {
      @skip_space(c)
    } else if c == '_' {
      // They're italics, as in _Id._, or a blank, as in "at ___" or "at___".
      @underscores += 1
      if @gap == :touching and @word?.text == "at" { @gap = :space }
    } else if not is_decoration(c) and not (c == '.' and @is_after_final_period()) {
      if @lacks_space() and unicode.is_upper(c) { @gap = :space }
      @read(plain_form(c), span, edit tokens)
      @gap = :touching
      @underscores = 0
    }

    @follows_star = c == '*'
  }

  tokens
}

// Returns the last word, once the text has ended.
pub fn Tokenizer.finish(edit self) -> Token? { @word.take() }

// Returns all the tokens of a complete text.
pub fn tokenize(text: Str) -> List<Token> {
  var tokenizer = Tokenizer()
  var tokens = tokenizer.push(text)
  if tokenizer.finish() is some(last) { tokens.push(last) }
  tokens
}

pub fn Gap.starts_line(self) -> Bool { self is :line_break | :blank_line | :page_break }

pub fn is_opening_mark(mark: Str) -> Bool { mark is "(" | "[" | "\"" | "“" | "'" | "‘" | "§" }

pub fn is_closing(token: Token) -> Bool {
  token.gap == :touching and token.text is ")" | "]" | "\"" | "”" | "'"
}

// Whether the last character is a period that can end a citation. A second one is only a slip.
fn Tokenizer.is_after_final_period(self) -> Bool {
  if @gap != :touching { return false }
  stem = (@word else return false).text.strip_suffix(".") else return false
  ends_in_digit(stem) or can_end_citation(stem)
}

// Whether a capital here begins a sentence, as it does in "at 350.The" but not in "§ 13-1105.A".
fn Tokenizer.lacks_space(self) -> Bool {
  (@is_in_pinpoint or @word?.text is some("supra." | "Supra.")) and @is_after_final_period()
}

fn Tokenizer.skip_space(edit self, c: Char) {
  if c == '\u{c}' {
    @next.page += 1
    @next.line = 1
    @gap = :page_break
  } else if c == '\n' {
    @next.line += 1
    @gap = match @gap {
      :touching | :space => :line_break
      :line_break | :blank_line => :blank_line
      :page_break => :page_break
    }
  } else if @gap == :touching {
    @gap = :space
  }
}

fn Tokenizer.read(edit self, c: Char, span: Span, edit tokens: List<Token>) {
  if edit @word is some(word) and continues(word.text, @gap, c) {
    // "Educa-" and "tion" make one word, but "Slaughter-" and "House" keep their hyphen.
    if @gap != :touching and unicode.is_lower(c) { _ = word.text.pop() }
    word.text.push_char(c)
    word.span.end_offset = span.end_offset
    return
  }

  if @word.take() is some(word) {
    @is_in_pinpoint = opens_pinpoint(word.text)
      or @is_in_pinpoint and (not is_capitalized(word.text) or is_page_label(word.text))
    tokens.push(word)
  }

  if c == '§' { @is_in_pinpoint = false }
  token = Token {
    text: "{c}",
    kind: if is_mark(c) or c == '.' { :mark } else { :word },
    gap: @gap,
    span,
    follows_star: @follows_star,
    follows_blank: @gap != :touching and @underscores > 1,
  }

  if token.kind == :mark { tokens.push(token) } else { @word = token }
}

fn continues(word: Str, gap: Gap, c: Char) -> Bool {
  if gap == :touching {
    // "R.4" has the same tokens as "R. 4", "No.5" as "No. 5", and "at5" as "at 5".
    is_first_digit = c.is_digit() and not word.bytes.any(byte => byte.is_digit())
    if is_first_digit and is_parted_from_number(word) { return false }
    return if c == '\'' { not word.ends_with(".") } else { not is_mark(c) }
  }

  is_broken = word is not "-" | "–" and (word.ends_with("-") or word.ends_with("–"))
  is_broken and gap.starts_line() and not is_mark(c)
}

fn is_mark(c: Char) -> Bool {
  c is ',' | ';' | ':' | '(' | ')' | '[' | ']' | '?' | '!' | '§' | '¶' | '—'
    or c is '"' | '“' | '”' | '\'' | '‘'
}

// Italics in plain text, a footnote's raised number, and invisible characters such as a soft
// hyphen.
fn is_decoration(c: Char) -> Bool {
  c is '*' | '¹' | '²' | '³' | '⁰' | '⁴'..='⁹' or unicode.is_default_ignorable(c)
}

// A word processor has its own apostrophe, and several hyphens.
fn plain_form(c: Char) -> Char {
  match c {
    '’' => '\''
    '\u{2010}'..='\u{2012}' | '\u{2212}' => '-'
    else => c
  }
}
