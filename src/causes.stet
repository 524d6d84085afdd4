// Picks the cause out of a failure's innermost message.
//
// Nothing inside a cause is ever reworded. Only the prefixes before it and its final stop go.

import ./phrases { Tables }
import ./tokens { Token, tokenize }

// `text` is a stretch of the message, exactly as it was written.
pub data Cause { text: Text, tokens: List<Token> }

pub fn Cause.new(message: Str, tables: Tables) -> Cause {
  all = tokenize(message)
  var start = 0
  loop {
    decreases all.size - start

    // A message that's nothing but prefixes keeps its last.
    size = tables.prefix_size(all[start..])
    if size == 0 or start + size == all.size { break }
    start += size
  }

  var tokens = copy all[start..]
  if tokens is [.., before, last] and last.text == "." and takes_stop(before) { _ = tokens.pop() }
  first = tokens.first() else return Cause { text: "", tokens }
  last = tokens[tokens.size - 1]
  Cause { text: message[first.start..last.start + last.text.size], tokens }
}

pub fn Cause.takes_stop(self) -> Bool { @tokens.last() is some(last) and takes_stop(last) }

// A stop after a bare path, name or number would look like a part of it.
fn takes_stop(token: Token) -> Bool { token.kind is :word | :quoted | :close }
