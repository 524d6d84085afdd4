// Picks the cause out of a failure's innermost message.
//
// Nothing inside a cause is ever reworded. Only the prefixes before it and its final stop go.

import ./keys { Key, key_of }
import ./phrases { Tables }
import ./tokens { Token, tokenize }

// `text` is a stretch of the message, exactly as it was written. Two causes match if they have the
// same `key`.
pub data Cause { text: Text, tokens: List<Token>, key: Key }

// The messages go from the outermost to the innermost, and blank ones don't count.
pub fn cause_of(messages: [Text], tables: Tables) -> Cause {
  claim every at, message in messages {
    if not message.is_blank() and messages[at + 1..].all(later => later.is_blank()) {
      message.contains(result.text)
    }
  }

  Cause(if innermost(messages) is some(at) { messages[at] } else { tables.no_message }, tables)
}

pub fn layers_above(messages: [Text]) -> [Text] { messages[..innermost(messages) else 0] }

fn innermost(messages: [Text]) -> Size? {
  messages.find_last_where(message => not message.is_blank())
}

pub fn Cause.new(message: Str, tables: Tables) -> Cause {
  claim message.contains(result.text)

  all = tokenize(message)
  var start = 0
  loop {
    decreases all.size - start

    // A message that's nothing but prefixes keeps its last.
    size = tables.prefix_size(all[start..])
    if size == 0 or start + size == all.size { break }
    start += size
  }

  var tokens = copy all[start..]
  if tokens is [.., before, last]
      and last.kind == :pause
      and last.text == "."
      and takes_stop(before) {
    _ = tokens.pop()
  }

  first = tokens.first() else return Cause { text: "", tokens, key: [] }
  last = tokens[tokens.size - 1]
  text = message[first.start..last.start + last.text.size]
  prove appears_at(message, text, first.start)
  Cause { text, tokens, key: match_key(tokens, tables) }
}

// A line break is only spacing here, and a final stop says nothing.
fn match_key(tokens: [Token], tables: Tables) -> Key {
  var words = tokens.filter(token => not token.text.is_empty())
  if words is [.., last] and last.kind == :pause and last.text is "." | "!" { _ = words.pop() }
  key_of(words, tables)
}

pub fn Cause.takes_stop(self) -> Bool { @tokens.last() is some(last) and takes_stop(last) }

// A stop after a bare path, name or number would look like a part of it.
fn takes_stop(token: Token) -> Bool { token.kind is :word | :quoted | :close }
