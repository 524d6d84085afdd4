// Writes tokens out, so that nothing sticks to a value once the text beside it has been cut.

import ./tokens { Token, trailing_marks }
import ./values { has_value, shows }
import ./whole { stands_in, starts_word, stays_in }

// `token_ends` has the position in the `text` that's just past each token.
pub type Line { pub readonly text: Text, pub readonly token_ends: List<Size> }
  claim are_ends_in(@text, @token_ends)

spec fn are_ends_in(text: [u8], ends: [Size]) -> Bool {
  every at, end in ends {
    end <= text.size and text.is_boundary(end) and every earlier in 0..at { ends[earlier] <= end }
  }
}

// Each word or value is just before its own end, and no other token's end is inside it.
spec fn are_ends_of(tokens: [Token], text: [u8], ends: [Size]) -> Bool {
  ends.size == tokens.size and every at, token in tokens {
    token.kind.is_punctuation
      or appears_at(text, token.text, ends[at] - token.text.size)
        and every earlier in 0..at { ends[earlier] <= ends[at] - token.text.size }
  }
}

// Returns the tokens as they were written, but on one line.
pub fn spell(tokens: [Token]) -> Text {
  claim is_spelled(tokens, result)
  claim every value: Text {
    if has_value(tokens, value) { shows(result, value) }
  }

  line_of(tokens).text
}

pub fn line_of(tokens: [Token]) -> Line {
  claim is_spelled(tokens, result.text)
  claim are_ends_of(tokens, result.text, result.token_ends)

  var text = "", token_ends = List<Size>()
  for at, token in tokens {
    invariant is_spelled(tokens[..at], text)
    invariant are_ends_in(text, token_ends) and are_ends_of(tokens[..at], text, token_ends)
    invariant if at > 0 and tokens[at - 1].kind == :open {
      starts_word(text, text.size)
        and every done in tokens[..at] { done.kind.is_punctuation or stays_in(text, done.text) }
    }

    invariant at > 0 or text.size == 0

    spec before = text
    if at == 0 {
      text.add(token.text)
    } else if token.gap.is_empty() and tokens[at - 1].kind != :open {
      if is_mark(token) {
        // One semicolon stands for a whole row of stops.
        is_spare = text.ends_with(";") and token.text is "." | "!"
        if not is_spare { text.add(mark_after(tokens[at - 1], token.text)) }
      } else {
        text.add(" {token.text}")
      }
    } else {
      text.add(token.gap)
      text.add(token.text)
    }

    token_ends.push(text.size)
    proof whole.can_grow(before, text)
  }

  Line { text, token_ends }
}

pub spec fn is_spelled(tokens: [Token], text: [u8]) -> Bool {
  every token in tokens { token.kind.is_punctuation or stands_in(text, token.text) }
}

pub fn with_colons(clauses: [Text]) -> Text {
  claim every clause in clauses { stands_in(result, clause) }
  claim values.shows_all(result, clauses) by { values.shows_its_parts(result, clauses) }
  claim if clauses is [only] { result == only }

  var text = ""
  for at, clause in clauses {
    // A clause that's been written stays whole as the text grows.
    invariant every done in clauses[..at] { stands_in(text, done) }
    invariant at > 0 or text.size == 0

    spec before = text
    if at > 0 {
      text.add(if text.ends_with(":") { " : " } else { ": " })
    }

    text.add(clause)
    proof whole.can_grow(before, text)
    prove whole.stands_at(text, clause, text.size - clause.size)
  }

  text
}

pub fn with_semicolons(parts: [Text]) -> Text {
  claim every part in parts { stands_in(result, part) } by {
    whole.parts_stand_in_join(parts, "; ")
  }

  claim values.shows_all(result, parts) by { values.shows_its_parts(result, parts) }

  parts.join("; ")
}

fn is_mark(token: Token) -> Bool {
  token.kind.is_punctuation and token.text.bytes.all(byte => trailing_marks.has(byte))
}

// A mark mustn't read as more of the value before it, as it would in fe80::: or /etc/.
fn mark_after(previous: Token, mark: Str) -> Str {
  claim result == mark or result == ";" or result == " :"

  last = previous.text.bytes.last()
  match mark {
    ":" if last == ':' => " :"
    "." if previous.kind == :path and last is some('/' | '\\' | '.') => ";"
    "!" if previous.may_hold_spaces() => ";"
    else => mark
  }
}
