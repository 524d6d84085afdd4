// Splits a message into words, details and punctuation.
//
// Later passes keep or drop whole tokens, and never look inside one. That's what keeps a path, a
// number or a quoted value unchanged, so where text can be read two ways, the longer token wins.

import unicode
import ./quotes
import ./whole { marks_lead_to, stands_at }

// A detail has to reach the full wording.
pub table Kind | is_detail: Bool | is_punctuation: Bool {
  word         | false           | false
  name         | false           | false  // An identifier, such as user_id or IOException.
  code         | true            | false  // An identifier with a digit or a quote in it, such as E1001.
  number       | true            | false
  path         | true            | false  // Also a file's name, a URL or an address.
  quoted       | true            | false
  separator    | false           | true  // A colon or a line break.
  pause        | false           | true  // A comma, a stop, a dash or the like.
  open         | false           | true
  close        | false           | true
}

// `gap` is the space before the token, and `start` is the token's position in its message. A token
// `is_in_dashed_path` if its clause has an unquoted path with a slash, then a dash, and then it, as
// with the Error of /u/Notes - Error - 2024.txt.
pub data Token { text: Text, kind: Kind, gap: Gap, start: Size, is_in_dashed_path: Bool = false }
  where kind != :open or text.size == 1 and openers.has(text[0])

// Only its ends are stated, since they're all that touches a token.
pub type Gap = Text where it.is_empty() or whitespace.has(it[0]) and whitespace.has(it[it.size - 1])

pub const whitespace = ascii_set(" \t\r\n")
const blanks = ascii_set(" \t")
const line_breaks = ascii_set("\r\n")
pub const openers = ascii_set("([\{")
pub const closers = ascii_set(")]}")
pub const trailing_marks = ascii_set(")]}.,;:!")
const slashes = ascii_set("/\\")
const name_marks = ascii_set("_.:@=")
const numeral_marks = ascii_set("0123456789+-#$.,")
const dashes: List<Text> = ["-", "--", "–", "—", "->", "-->", "--->", "=>", "*", "|"]

// A joint only stands between other tokens, so it goes when one side does.
pub fn Token.is_joint(self) -> Bool { @kind is :separator | :pause }

// Without quotes, nothing shows where a path with spaces in it ends.
pub fn Token.may_hold_spaces(self) -> Bool {
  @kind == :path and @text.bytes.find_in(slashes) is not none
}

pub fn Token.is_stop(self) -> Bool { @kind == :pause and @text == "." }

pub fn Token.is_comma(self) -> Bool { @kind == :pause and @text == "," }

pub fn Token.is_final_mark(self) -> Bool { @kind == :pause and @text is "." | "!" }

pub fn Token.is_line_break(self) -> Bool { @kind == :separator and @text.is_empty() }

pub fn Token.is_dash(self) -> Bool { @kind == :pause and dashes.has(@text) }

// Such tokens are never removed as a prefix, since what's left could name another file.
pub fn touches_dashed_path(tokens: [Token]) -> Bool { tokens.any(token => token.is_in_dashed_path) }

pub fn tokenize(message: Str) -> List<Token> {
  claim never panics
  claim terminates

  // Nothing but space is left out.
  claim tiles(result, message, message.size)
  claim every token in result { token.is_sound() }
  claim result.is_empty() or not result[0].text.is_empty()

  var tokens = List<Token>(), at = 0
  text = message.trim_end_chars(whitespace)
  while at < text.size {
    decreases text.size - at
    invariant at <= text.size and text.is_boundary(at)
    invariant at == 0 or at == text.size or whitespace.has(text[at])
    invariant tiles(tokens, message, at)
    invariant every token in tokens { token.is_sound() }
    invariant tokens.is_empty() or not tokens[0].text.is_empty()

    start = text.bytes.skip(at, whitespace)
    var gap: Gap = text[at..start]
    if gap.has('\n') or gap.has('\r') {
      if tokens.last() is some(last) and last.kind != :separator {
        tokens.push(Token { text: "", kind: :separator, gap: "", start: at })
      }

      gap = " "
    }

    at = chunk_end(text, start)
    first = tokens.size
    push_chunk(edit tokens, message, start, at)
    tokens[first].gap = gap
  }

  mark_dashed_paths(edit tokens)
  tokens
}

// This is done before anything is cut, since a cut may take the path, the dash or a colon.
fn mark_dashed_paths(edit tokens: List<Token>) {
  var has_path = false, has_dash = false
  for edit token in tokens {
    if token.kind == :separator {
      has_path = false
      has_dash = false
    }

    token.is_in_dashed_path = has_dash
    if token.may_hold_spaces() { has_path = true }
    if has_path and token.is_dash() { has_dash = true }
  }
}

// Each token is where it says, and up to `end` there's only space before, between and after them.
pub spec fn tiles(tokens: [Token], message: [u8], end: Int) -> Bool {
  is_space(message, end_before(tokens, tokens.size), end) and every at, token in tokens {
    token.is_in(message) and is_space(message, end_before(tokens, at), token.start)
  }
}

pub spec fn end_before(tokens: [Token], at: Int) -> Int {
  if 0 < at <= tokens.size { tokens[at - 1].start + tokens[at - 1].text.size } else { 0 }
}

pub spec fn is_space(message: [u8], start: Int, end: Int) -> Bool {
  0 <= start <= end <= message.size and every at in start..end { whitespace.has(message[at]) }
}

pub spec fn Token.is_in(self, message: [u8]) -> Bool {
  appears_at(message, @text, @start)
    and (@kind.is_punctuation or stands_at(message, @text, @start))
    and message.is_boundary(@start)
    and message.is_boundary(@start + @text.size)
}

// No digit or slash is outside a detail, and only a line break has no text.
pub spec fn Token.is_sound(self) -> Bool {
  (@kind.is_detail or not has_digit_or_slash(@text)) and (@text.size > 0 or @kind == :separator)
}

spec fn has_digit_or_slash(text: [u8]) -> Bool {
  any byte in text { byte is '0'..='9' | '/' | '\\' }
}

// A chunk runs to the next space that isn't in quotes.
fn chunk_end(text: Str, start: Size) -> Size {
  require start < text.size
  claim start < result <= text.size
  claim result == text.size or whitespace.has(text[result])

  var at = start
  loop {
    decreases text.size - at

    at = quotes.quote_at(text, at)?.end else { at + 1 }
    if at >= text.size or whitespace.has(text[at]) { return at }
  }
}

// Adds the chunk's opening brackets, its core and the punctuation after that.
fn push_chunk(edit tokens: List<Token>, message: Str, start: Size, end: Size) {
  require start < end <= message.size, message.is_boundary(start), message.is_boundary(end)
  proved require start == 0 or whitespace.has(message[start - 1])
  proved require end == message.size or whitespace.has(message[end])
  proved require tiles(tokens, message, start)
  proved require every token in tokens { token.is_sound() }
  claim tokens.size > old tokens.size
  claim tiles(tokens, message, end)
  claim every token in tokens { token.is_sound() }

  chunk = message[start..end]
  if dashes.has(chunk) and is_between_clauses(tokens, message[..start], chunk, message[end..]) {
    tokens.push(Token { text: chunk, kind: :pause, gap: "", start })
    return
  }

  // A bracket that closes partway through is part of the core, as in [::1]:80.
  closes_inside = chunk.trim_end_chars(trailing_marks).bytes.find_in(closers) is not none
  core_start = if closes_inside { 0 } else { chunk.bytes.skip(0, openers) }
  for at in 0..core_start {
    invariant tokens.size == old tokens.size + at
    invariant tiles(tokens, message, start + at)

    tokens.push(Token { text: chunk[at..at + 1], kind: :open, gap: "", start: start + at })
  }

  core = without_trailing_marks(chunk[core_start..])
  if not core.is_empty() {
    prove marks_lead_to(message, start + core_start + core.size, end)
    tokens.push(Token { text: core, kind: kind_of(core), gap: "", start: start + core_start })
  }

  for at in core_start + core.size..chunk.size {
    invariant tiles(tokens, message, start + at)

    mark = chunk[at]
    kind: Kind = if mark == ':' { :separator } else if closers.has(mark) { :close } else { :pause }
    tokens.push(Token { text: chunk[at..at + 1], kind, gap: "", start: start + at })
  }
}

// A dash that ends the message joins nothing. A star is only a bullet where a list can start, or
// once one has.
fn is_between_clauses(earlier: [Token], before: Str, dash: Str, after: Str) -> Bool {
  if after.trim_start_chars(line_breaks).is_empty() { return false }
  dash != "*"
    or before.trim_end_chars(blanks).bytes.last() is none | some('\r' | '\n' | ':')
    or earlier.last_where(token => token.text == "*")?.kind == :pause
}

// Leaves the marks that belong to the text, as in f(x), fe80:: and ../..
fn without_trailing_marks(chunk: Str) -> Str {
  claim result.size <= chunk.size and result == chunk.bytes[..result.size]
  claim every at in result.size..chunk.size { trailing_marks.has(chunk[at]) }

  var spare_closers =
    chunk.bytes.count(b => closers.has(b)) - chunk.bytes.count(b => openers.has(b))
  has_slash = chunk.bytes.find_in(slashes) is not none
  var core = chunk
  while core.bytes.last() is some(mark) and trailing_marks.has(mark) {
    decreases core.size
    invariant core.size <= chunk.size and core == chunk.bytes[..core.size]

    shorter = core[..core.size - 1]
    before = if mark == '.' { shorter.trim_end_chars(".") } else { shorter }
    belongs = match mark {
      '.' => before.is_empty() or slashes.has(before[before.size - 1])
      ':' => before.ends_with(":")
      '!' => has_slash
      ',' | ';' => false
      else => spare_closers <= 0
    }

    if belongs { break }
    if closers.has(mark) { spare_closers -= 1 }
    core = before
  }

  core
}

pub fn kind_of(text: Str) -> Kind {
  claim not result.is_punctuation
  claim if has_digit_or_slash(text) { result.is_detail } by { ascii_bytes_are_chars(text) }

  if quotes.unquoted(text) is not none { return :quoted }
  if is_number(text) { return :number }
  if is_path(text) { return :path }
  if text.char_list().any(c => unicode.is_digit(c)) or quotes.has_quote(text) { return :code }
  if text.bytes.find_in(name_marks) is not none or is_camel_case(text) { return :name }
  :word
}

// A number may have a sign and a unit, as in -1.5s. But 1.png is a file.
fn is_number(text: Str) -> Bool {
  unit_start = text.bytes.skip(0, numeral_marks)
  numeral = text[..unit_start]
  numeral.bytes.any(b => b.is_digit())
    and numeral.count(".") <= 1
    and not numeral.ends_with(".")
    and text.bytes[unit_start..].all(b => b.is_letter() or b == '%')
}

// A dotted name is taken for a file or a host, unless it ends like a type, as java.io.File does.
fn is_path(text: Str) -> Bool {
  if text.bytes.find_in(slashes) is not none or text.starts_with(".") { return true }
  if text is "~" | "*" | "-" { return true }
  (_, ending) = text.cut_last('.')
  ending is some(last) and (last == last.lower_ascii() or last == last.upper_ascii())
}

fn is_camel_case(text: Str) -> Bool {
  text.bytes.any(b => b is 'a'..='z') and text.bytes[1..].any(b => b is 'A'..='Z')
}

proof fn ascii_bytes_are_chars(text: [u8]) {
  require is_utf8(text)
  decreases text.size
  claim every byte in text { byte >= 128 or utf8_chars(text).has(Int(byte)) }

  if text.size > 0 { ascii_bytes_are_chars(text[utf8_width(text[0])..]) }
}

pub proof fn space_is_blank(text: [u8]) {
  require is_space(text, 0, text.size)
  decreases text.size
  claim every char in utf8_chars(text) { is_blank_char(char) }

  if text.size > 0 { space_is_blank(text[1..]) }
}

pub proof fn are_in_order(tokens: [Token], message: [u8], first: Int, last: Int) {
  require tiles(tokens, message, message.size), 0 <= first <= last < tokens.size
  decreases last - first
  claim tokens[first].start <= tokens[last].start
  claim end_before(tokens, first + 1) <= end_before(tokens, last + 1)

  if first < last { are_in_order(tokens, message, first, last - 1) }
}
