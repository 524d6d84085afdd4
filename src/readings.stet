// Reads a failure's innermost message, either as one cause or by looking inside it.

import ./causes { Cause }
import ./parts
import ./phrases { Tables }
import ./subjects { Split }
import ./tokens { Token, tokenize }

// `lead` is what the message says before its cause, and there's a `split` if the cause has a
// subject. A message that isn't looked inside has neither.
pub data Reading { cause: Cause, lead: List<Token> = [], split: Split? = none }

// A cause with no subject is its own reason.
pub fn Reading.reason(self) -> read Cause {
  if @split is some(split) { split.reason } else { @cause }
}

pub fn Reading.subject(self) -> [Token] {
  if @split is some(split) { split.subject } else { [] }
}

pub fn reading_of(messages: [Text], tables: Tables, look_inside: Bool) -> Reading {
  if look_inside and causes.innermost(messages) is some(at) { return inside(messages[at], tables) }
  Reading { cause: causes.cause_of(messages, tables) }
}

fn inside(message: Str, tables: Tables) -> Reading {
  all = tokenize(message)
  if all.is_empty() { return Reading { cause: Cause(message, tables) } }
  start = parts.cause_start(all, tables) else causes.cause_start(all, tables)
  Reading {
    cause: causes.less_stop(message, all, start, all.size, tables),
    lead: all[..start],
    split: subjects.split(message, all, start, tables),
  }
}
