// Writes tokens out, so that nothing sticks to a value once the text beside it has been cut.

import ./tokens { Token }

// Returns the tokens as they were written, but on one line.
pub fn spell(tokens: [Token]) -> Text {
  var text = ""
  for at, token in tokens {
    if at == 0 or text.is_empty() {
      text.add(token.text)
    } else if token.gap.is_empty() {
      text.add(mark_after(tokens[at - 1], token.text))
    } else {
      text.add(token.gap)
      text.add(token.text)
    }
  }

  text
}

// Returns what goes between this clause and the next.
pub fn colon_after(clause: Str) -> Str {
  from constants

  if clause.ends_with(":") { " : " } else { ": " }
}

// A mark mustn't read as more of the value before it, as it would in fe80::: or /etc/.
fn mark_after(previous: Token, mark: Str) -> Str {
  last = previous.text.bytes.last()
  match mark {
    ":" if last == ':' => " :"
    "." if previous.kind == :path and last is some('/' | '\\' | '.') => ";"
    "!" if previous.may_hold_spaces() => ";"
    else => mark
  }
}
