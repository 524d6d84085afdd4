// Reads a failure's innermost message, either as one cause or by looking inside it.

import ./causes { Cause }
import ./keys { is_key_of }
import ./parts
import ./phrases { Tables }
import ./subjects { Split, is_worded_stretch }
import ./tokens { Token, tokenize }
import ./values { has_detail, messages_have }

// `lead` is what the message says before its cause, and there's a `split` if the cause has a
// subject. A message that isn't looked inside has neither.
pub data Reading { cause: Cause, lead: List<Token> = [], split: Split? = none }

// A cause with no subject is its own reason.
pub fn Reading.reason(self) -> read Cause {
  if @split is some(split) { split.reason } else { @cause }
}

pub fn Reading.subject(self) -> [Token] {
  if @split is some(split) { split.subject } else { [] }
}

pub spec fn Reading.has_detail(self, value: [u8]) -> Bool {
  has_detail(@lead, value) or has_detail(@cause.tokens, value)
}

pub spec fn Reading.cause_has(self, value: [u8]) -> Bool {
  has_detail(@cause.tokens, value) or has_detail(@reason().tokens, value)
}

// The cause's details are just those of its reason and its subject.
pub spec fn Reading.is_consistent(self, tables: Tables) -> Bool {
  reason = @reason()
  @cause.is_consistent()
    and is_key_of(@cause.key, causes.compared(@cause.tokens), tables)
    and reason.is_consistent()
    and is_key_of(reason.key, causes.compared(reason.tokens), tables)
    and every value: Text {
      has_detail(@cause.tokens, value)
        == (has_detail(reason.tokens, value) or has_detail(@subject(), value))
    }
}

// Only looking inside can shorten a cause. What's left is one unchanged stretch of the innermost
// message, and has a word in it.
pub spec fn is_cause_of(text: Text, messages: [Text], tables: Tables, look_inside: Bool) -> Bool {
  opaque

  text == causes.cause_of(messages, tables).text
    or look_inside and any at, message in messages {
      not message.is_blank()
        and messages[at + 1..].all(later => later.is_blank())
        and is_worded_stretch(text, message, tokenize(message))
    }
}

pub fn reading_of(messages: [Text], tables: Tables, look_inside: Bool) -> Reading {
  claim never panics
  claim terminates
  claim result.is_consistent(tables)
  claim look_inside or result == Reading { cause: causes.cause_of(messages, tables) }
  claim is_cause_of(result.cause.text, messages, tables, look_inside)
  claim is_cause_of(result.reason().text, messages, tables, look_inside)
  claim every value: Text {
    if messages_have(messages, value) {
      messages_have(causes.layers_above(messages), value) or result.has_detail(value)
    }
  }

  if look_inside and causes.innermost(messages) is some(at) { return inside(messages[at], tables) }
  Reading { cause: causes.cause_of(messages, tables) }
}

fn inside(message: Str, tables: Tables) -> Reading {
  claim result.is_consistent(tables)
  claim result.cause == Cause(message, tables)
    or is_worded_stretch(result.cause.text, message, tokenize(message))
  claim if result.split is some(split) {
    is_worded_stretch(split.reason.text, message, tokenize(message))
  }

  claim every value: Text {
    if has_detail(tokenize(message), value) { result.has_detail(value) }
  }

  all = tokenize(message)
  if all.is_empty() { return Reading { cause: Cause(message, tables) } }
  start = parts.cause_start(all, tables) else causes.cause_start(all, tables)
  Reading {
    cause: causes.less_stop(message, all, start, all.size, tables),
    lead: all[..start],
    split: subjects.split(message, all, start, tables),
  }
}
