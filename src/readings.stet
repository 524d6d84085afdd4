// Reads a failure's innermost message, either as one cause or by looking inside it.

import ./causes { Cause }
import ./parts
import ./phrases { Tables }
import ./tokens { Token, tokenize }

// `lead` is what the message says before its cause. It's empty unless the message is looked inside.
pub data Reading { cause: Cause, lead: List<Token> = [] }

pub fn reading_of(messages: [Text], tables: Tables, look_inside: Bool) -> Reading {
  if look_inside and causes.innermost(messages) is some(at) { return inside(messages[at], tables) }
  Reading { cause: causes.cause_of(messages, tables) }
}

fn inside(message: Str, tables: Tables) -> Reading {
  all = tokenize(message)
  start = parts.cause_start(all, tables) else return Reading { cause: Cause(message, tables) }
  Reading { cause: causes.less_stop(message, all, start, all.size, tables), lead: all[..start] }
}
