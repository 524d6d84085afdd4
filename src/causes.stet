// Picks the cause out of a failure's innermost message.
//
// Nothing inside a cause is ever reworded. Only the prefixes before it and its final stop go.

import ./keys { Key, is_key_of, key_has_value, key_of, say_the_same }
import ./phrases { Tables }
import ./spacing { is_spelled }
import ./tokens { Token, are_in_order, end_before, space_is_blank, tiles, tokenize }
import ./values { has_detail, has_value, messages_have, shows }
import ./whole { stands_in }

// `text` is a stretch of the message, exactly as it was written. Two causes match if they have the
// same `key`.
pub data Cause { text: Text, tokens: List<Token>, key: Key }

// The text has each token whole, and the key has each value.
pub spec fn Cause.is_consistent(self) -> Bool {
  is_spelled(@tokens, @text)
    and every value: Text { key_has_value(@key, value) == has_value(@tokens, value) }
}

// The messages go from the outermost to the innermost, and blank ones don't count.
pub fn cause_of(messages: [Text], tables: Tables) -> Cause {
  claim never panics
  claim terminates
  claim result.is_consistent() and is_key_of(result.key, compared(result.tokens), tables)
  claim every at, message in messages {
    if not message.is_blank() and messages[at + 1..].all(later => later.is_blank()) {
      result.is_read_from(message, tables) and not result.text.is_empty()
    }
  }

  claim if messages.all(message => message.is_blank()) {
    result.is_read_from(tables.no_message, tables)
  }

  // A value in the innermost message is never taken for a prefix.
  claim every value: Text {
    if messages_have(messages, value) {
      messages_have(layers_above(messages), value) or has_detail(result.tokens, value)
    }
  }

  Cause(if innermost(messages) is some(at) { messages[at] } else { tables.no_message }, tables)
}

pub fn layers_above(messages: [Text]) -> [Text] { messages[..innermost(messages) else 0] }

pub fn innermost(messages: [Text]) -> Size? {
  messages.find_last_where(message => not message.is_blank())
}

pub fn Cause.new(message: Str, tables: Tables) -> Cause {
  claim result.is_read_from(message, tables)
  claim result.is_consistent() and is_key_of(result.key, compared(result.tokens), tables)
  claim message.is_blank() or not result.text.is_empty()
  claim every value: Text {
    if has_detail(tokenize(message), value) { has_detail(result.tokens, value) }
  }

  all = tokenize(message)
  if all.is_empty() {
    proof space_is_blank(message)
    return Cause { text: "", tokens: [], key: [] }
  }

  less_stop(message, all, cause_start(all, tables), all.size, tables)
}

// Returns the cause that `all[start..end]` spell, without a stop that only ends its sentence.
pub fn less_stop(message: Str, all: [Token], start: Size, end: Size, tables: Tables) -> Cause {
  require start < end <= all.size
  proved require tiles(all, message, message.size), every token in all { token.is_sound() }
  claim result.spans(message, all, start, end)
    or all[end - 1].is_stop() and result.spans(message, all, start, end - 1)
  claim result.is_consistent() and is_key_of(result.key, compared(result.tokens), tables)
  claim all[start].text.size <= result.text.size
  claim every value: Text {
    has_detail(result.tokens, value) == has_detail(all[start..end], value)
  }

  has_stop = all[start..end] is [.., before, last] and last.is_stop() and takes_stop(before)
  stretch(message, all, start, if has_stop { end - 1 } else { end }, tables)
}

// Returns the part of the message that `all[start..end]` were read from.
fn stretch(message: Str, all: [Token], start: Size, end: Size, tables: Tables) -> Cause {
  require start < end <= all.size
  proved require tiles(all, message, message.size), every token in all { token.is_sound() }
  claim result.spans(message, all, start, end)
  claim every at in start..end { all[at].text.size <= result.text.size }

  claim result.is_consistent() and is_key_of(result.key, compared(result.tokens), tables)

  tokens = copy all[start..end]
  text = copy message[all[start].start..all[end - 1].start + all[end - 1].text.size]
  prove every at, token in tokens { token.kind.is_punctuation or stands_in(text, token.text) } by {
    are_in_order(all, message, start, start + at)
    whole.stands_in_stretch(message, text, all[start].start, token.text, token.start)
  }

  Cause { text, tokens, key: match_key(tokens, tables) }
}

// A message that's nothing but prefixes keeps its last.
pub fn cause_start(tokens: [Token], tables: Tables) -> Size {
  require tokens.size > 0
  claim result < tokens.size and are_prefixes(tokens[..result], tables)
  claim result == 0 or not tokens[result].is_line_break()

  last_visible = tokens.find_last_where(token => not token.text.is_blank()) else return 0
  var start = 0
  loop {
    decreases tokens.size - start
    invariant 0 <= start <= last_visible and are_prefixes(tokens[..start], tables)

    size = if tokens[start].is_line_break() { 1 } else { tables.prefix_size(tokens[start..]) }
    if size == 0 or start + size > last_visible { return start }
    start += size
  }
}

// The cause is the whole message, but for prefixes at its start and one stop at its end.
pub spec fn Cause.is_read_from(self, message: Str, tables: Tables) -> Bool {
  all = tokenize(message)
  if all.size == 0 { return @text == "" and @tokens.size == 0 }
  any start in 0..all.size {
    are_prefixes(all[..start], tables)
      and (@spans(message, all, start, all.size)
        or all[all.size - 1].text == "." and @spans(message, all, start, all.size - 1))
  }
}

pub spec fn Cause.spans(self, message: [u8], all: [Token], start: Int, end: Int) -> Bool {
  0 <= start < end <= all.size
    and @tokens == all[start..end]
    and appears_at(message, @text, all[start].start)
    and all[start].start + @text.size == end_before(all, end)
}

// There's nothing here but joints and the words of prefixes, and it ends in punctuation.
spec fn are_prefixes(tokens: [Token], tables: Tables) -> Bool {
  (tokens.size == 0 or tokens[tokens.size - 1].kind.is_punctuation)
    and every token in tokens { token.is_joint() or tables.prefixes.has_word(token) }
}

// What it takes for siblings to be merged. It's stated on the causes' own tokens, and not on keys.
pub spec fn Cause.matches(self, other: Cause, tables: Tables) -> Bool {
  opaque
  say_the_same(compared(@tokens), compared(other.tokens), tables)
}

// A line break is only spacing here, and a final stop says nothing.
pub spec fn compared(tokens: [Token]) -> [Token] {
  words = tokens.filter(token => not token.text.is_empty())
  last = words.last() else return []
  if last.kind == :pause and (last.text == "." or last.text == "!") {
    words[..words.size - 1]
  } else {
    words
  }
}

pub proof fn keys_decide_matches(a: Cause, b: Cause, tables: Tables) {
  require is_key_of(a.key, compared(a.tokens), tables), is_key_of(b.key, compared(b.tokens), tables)

  about a.matches(b, tables)
  claim (a.key == b.key) == a.matches(b, tables)
}

fn match_key(tokens: [Token], tables: Tables) -> Key {
  proved require every token in tokens { token.is_sound() }
  claim is_key_of(result, compared(tokens), tables)
  claim every value: Text { key_has_value(result, value) == has_value(tokens, value) }

  var words = tokens.filter(token => not token.text.is_empty())
  if words is [.., last] and last.is_final_mark() { _ = words.pop() }
  key_of(words, tables)
}

// A wording that shows this cause shows this value too.
pub spec fn Cause.covers(self, value: [u8]) -> Bool { @text == value or has_value(@tokens, value) }

pub proof fn shows_its_values(cause: Cause) {
  require cause.is_consistent()
  claim every value: Text {
    if cause.covers(value) { shows(cause.text, value) }
  }
}

pub fn Cause.takes_stop(self) -> Bool { @tokens.last() is some(last) and takes_stop(last) }

// A stop after a bare path, name or number would look like a part of it.
fn takes_stop(token: Token) -> Bool { token.kind is :word | :quoted | :close }
