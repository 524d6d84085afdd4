// Finds quoted values in a message.

import unicode

// `end` is just past the closing mark. A quote that's never closed runs to the end of the text, as
// one does in a message that was cut short, and has no `value`.
pub data Quote { end: Size, value: Str? }

// A mark that `mostly_closes` only opens a quote at the start of a word.
data Marks { open: Text, close: List<Text>, mostly_closes: Bool = false }

const quote_marks: List<Marks> = [
  Marks { open: "\"", close: ["\""] },
  Marks { open: "'", close: ["'"] },
  Marks { open: "`", close: ["`", "'"] },  // Older GNU tools write `name'.
  Marks { open: "“", close: ["”"] },
  Marks { open: "‘", close: ["’"] },
  Marks { open: "„", close: ["“", "”"] },
  Marks { open: "‚", close: ["‘", "’"] },
  Marks { open: "«", close: ["»"] },
  Marks { open: "‹", close: ["›"] },
  Marks { open: "「", close: ["」"] },
  Marks { open: "『", close: ["』"] },
  Marks { open: "”", close: ["”"], mostly_closes: true },
  Marks { open: "»", close: ["«"], mostly_closes: true },
  Marks { open: "›", close: ["‹"], mostly_closes: true },
]

const before_words = ascii_set(" \t\r\n([\{=")
const after_words = ascii_set(" \t\r\n)]},;:!")

// Returns the quote that opens at this byte, if one does.
pub fn quote_at(text: Str, at: Size) -> Quote? {
  require at < text.size
  claim if result is some(quote) { at < quote.end <= text.size }
  claim if result is some(quote) and quote.value is some(value) {
    is_in_quotes(text.bytes[at..quote.end], value)
  }

  marks = try marks_at(text, at)
  value_start = at + marks.open.size
  if is_apostrophe(text, at) { return none }
  if marks.mostly_closes and not (has_gap_before(text, at) and has_word_at(text, value_start)) {
    return none
  }

  (position, size) = closing_mark(text, value_start, marks)
    else return Quote { end: text.size, value: none }

  Quote { end: position + size, value: text[value_start..position] }
}

// Returns the position and size of the mark that closes a quote. One that's escaped, or that goes
// with a quote inside this one, only does so if no other does, as in "C:\temp\".
fn closing_mark(text: Str, value_start: Size, marks: Marks) -> (Size, Size)? {
  require value_start <= text.size
  claim if result is some((position, size)) {
    value_start <= position
      and any mark in marks.close { size == mark.size and appears_at(text, mark, position) }
  }

  is_code = marks.open == "`" and ends_in_backtick(text, value_start)
  var found: (Size, Size)? = none
  var inner = List<read Marks>(), inner_start = value_start
  var is_escaped = false, found_escaped = false
  for at in value_start..text.size {
    if not is_escaped
        and (at == inner_start or has_gap_before(text, at))
        and marks_at(text, at) is some(next)
        and has_word_at(text, at + next.open.size) {
      if found_escaped and next.open == marks.open { break }
      inner.push(next)
      inner_start = at + next.open.size
      continue
    }

    closes_inner =
      not is_escaped and inner.last() is some(last) and closing_size(text, at, last) is not none
    if closes_inner { _ = inner.pop() }
    if closing_size(text, at, marks) is some(size) and (text[at] == '`' or not is_code) {
      found = (at, size)
      found_escaped = is_escaped
      if not is_escaped and not closes_inner { break }
    }

    is_escaped = text[at] == '\\' and not is_escaped
  }

  found
}

// In `echo users' files` the next backtick ends the quote, but in `a' to `b' it starts another.
fn ends_in_backtick(text: Str, value_start: Size) -> Bool {
  require value_start <= text.size

  size = text.bytes[value_start..].find('`') else return false
  not has_gap_before(text, value_start + size) and not has_word_at(text, value_start + size + 1)
}

fn marks_at(text: Str, at: Size) -> read Marks? {
  require at < text.size

  if text[at] is not ('"' | '\'' | '`' | 0xc2..=0xe3) { return none }
  quote_marks.first_where(marks => text.bytes[at..].starts_with(marks.open))
}

fn has_gap_before(text: Str, at: Size) -> Bool {
  require at <= text.size

  at == 0 or before_words.has(text[at - 1])
}

// Dots may start a word, as in ../up.
fn has_word_at(text: Str, at: Size) -> Bool {
  require at <= text.size

  text.bytes.get(text.bytes.skip(at, ".")) is some(byte) and not after_words.has(byte)
}

// Returns what's between the marks, if the text is one quote and nothing else.
pub fn unquoted(text: Str) -> Str? {
  claim if result is some(value) { is_in_quotes(text, value) }

  if text.is_empty() { return none }
  quote = try quote_at(text, 0)
  if quote.end == text.size { quote.value } else { none }
}

spec fn is_in_quotes(text: [u8], value: [u8]) -> Bool {
  any marks in quote_marks {
    any close in marks.close { text == marks.open + value + close }
  }
}

pub fn has_quote(text: Str) -> Bool {
  for at in 0..text.size {
    if quote_at(text, at) is not none { return true }
  }

  false
}

// Returns the bytes that are left once every quote is taken out, marks and all.
pub fn outside_quotes(text: Str) -> List<u8> {
  var outside = List<u8>(), at = 0
  while at < text.size {
    decreases text.size - at

    if quote_at(text, at) is some(quote) {
      at = quote.end
    } else {
      outside.push(text[at])
      at += 1
    }
  }

  outside
}

// The marks in can't and 5" open nothing, but the one in Python's b'bytes' does.
fn is_apostrophe(text: Str, at: Size) -> Bool {
  require at < text.size

  if at == 0 { return false }
  before = text[at - 1]
  if text[at] != '\'' { return text[at] == '"' and before.is_digit() }
  is_string_prefix = before is 'b' | 'r' | 'u' and not is_in_word(text, at - 2)
  is_in_word(text, at - 1) and not is_string_prefix
}

// A mark that a word follows closes nothing, as in 'can't open'.
fn closing_size(text: Str, at: Size, marks: Marks) -> Size? {
  require at <= text.size

  rest = text.bytes[at..]
  mark = try marks.close.first_where(mark => rest.starts_with(mark))
  if is_in_word(text, at + mark.size) { none } else { mark.size }
}

// Whether this byte is a part of a digit, a letter or an accent. Letters that have no case don't
// count, since Chinese, Japanese and Korean put them right next to a quote.
fn is_in_word(text: Str, at: Int) -> Bool {
  if not (0 <= at < text.size) { return false }
  for back in 0..4 {
    (char, _) = text.bytes.decode_char(at - back) else continue
    return char.is_digit()
      or unicode.is_lower(char)
      or unicode.is_upper(char)
      or unicode.category(char) == :nonspacing_mark
  }

  false
}
