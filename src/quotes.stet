// Finds quoted values in a message.

// `end` is just past the closing mark. A quote that's never closed runs to the end of the text, as
// one does in a message that was cut short, and has no `value`.
pub data Quote { end: Size, value: Str? }

data Marks { open: Text, close: List<Text> }

const quote_marks: List<Marks> = [
  Marks { open: "\"", close: ["\""] },
  Marks { open: "'", close: ["'"] },
  Marks { open: "`", close: ["`", "'"] },  // Older GNU tools write `name'.
  Marks { open: "“", close: ["”"] },
  Marks { open: "‘", close: ["’"] },
  Marks { open: "„", close: ["“", "”"] },
  Marks { open: "«", close: ["»"] },
  Marks { open: "「", close: ["」"] },
]

// Returns the quote that opens at this byte, if one does.
pub fn quote_at(text: Str, at: Size) -> Quote? {
  require at < text.size
  claim if result is some(quote) { at < quote.end <= text.size }
  claim if result is some(quote) and quote.value is some(value) {
    is_in_quotes(text.bytes[at..quote.end], value)
  }

  if text[at] is not ('"' | '\'' | '`' | 0xc2..=0xe3) or is_apostrophe(text, at) { return none }
  marks = try quote_marks.first_where(marks => text.bytes[at..].starts_with(marks.open))
  value_start = at + marks.open.size

  // An escaped mark closes the quote if no other does, as in "C:\temp\".
  var quote = Quote { end: text.size, value: none }, is_escaped = false
  for position in value_start..text.size {
    if closing_size(text, position, marks) is some(size) {
      quote = Quote { end: position + size, value: text[value_start..position] }
      if not is_escaped { break }
    }

    is_escaped = text[position] == '\\' and not is_escaped
  }

  quote
}

// Returns what's between the marks, if the text is one quote and nothing else.
pub fn unquoted(text: Str) -> Str? {
  claim if result is some(value) { is_in_quotes(text, value) }

  if text.is_empty() { return none }
  quote = try quote_at(text, 0)
  if quote.end == text.size { quote.value } else { none }
}

spec fn is_in_quotes(text: [u8], value: [u8]) -> Bool {
  any marks in quote_marks {
    any close in marks.close { text == marks.open + value + close }
  }
}

pub fn has_quote(text: Str) -> Bool {
  for at in 0..text.size {
    if quote_at(text, at) is not none { return true }
  }

  false
}

// The marks in can't and 5" open nothing, but the one in Python's b'bytes' does.
fn is_apostrophe(text: Str, at: Size) -> Bool {
  require at < text.size

  if at == 0 { return false }
  before = text[at - 1]
  if text[at] != '\'' { return text[at] == '"' and before.is_digit() }
  is_string_prefix = before is 'b' | 'r' | 'u' and (at == 1 or not is_alphanumeric(text[at - 2]))
  is_alphanumeric(before) and not is_string_prefix
}

// A mark that a word follows closes nothing, as in 'can't open'.
fn closing_size(text: Str, at: Size, marks: Marks) -> Size? {
  require at <= text.size

  rest = text.bytes[at..]
  mark = try marks.close.first_where(mark => rest.starts_with(mark))
  if rest.get(mark.size) is some(next) and is_alphanumeric(next) { none } else { mark.size }
}

fn is_alphanumeric(byte: u8) -> Bool { byte.is_letter() or byte.is_digit() }
