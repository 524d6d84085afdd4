// Turns the layers above a cause into steps, keeping only the words that are each layer's own.

import ./causes { Cause }
import ./clauses
import ./copies
import ./keys { Key, keys_have_detail }
import ./originals { Originals }
import ./parts
import ./phrases { Tables }
import ./readings { Reading }
import ./steps { Step, steps_have_detail }
import ./tokens { Token, tokenize }
import ./values { has_detail, message_has, messages_have }

// All that's been said beneath the layer that's being read.
pub type Beneath { originals: Originals = Originals.new(), cause_steps: Set<Key> = Set() }

pub fn Beneath.new() -> Beneath { Beneath {} }

pub spec fn Beneath.knows(self, value: Text) -> Bool {
  @originals.knows(value) or keys_have_detail(@cause_steps, value)
}

pub fn Beneath.add_cause(edit self, cause: Cause, tables: Tables) {
  claim every value: Text {
    if @knows(value) { (old self).knows(value) or has_detail(cause.tokens, value) }
  }

  message = clauses.without_prefixes(cause.tokens, tables)
  @originals.add(message, :cause, tables)
  for step in steps.steps_of(message, tables) { @cause_steps.add(step.key(tables)) }
}

// Requires that the wording shows this very text as a cause, and not just one that matches it.
pub fn Beneath.add_quotable(edit self, cause: Str) {
  claim every value: Text {
    if @knows(value) { (old self).knows(value) or value == cause }
  }

  @originals.add_quotable(cause)
}

pub fn Beneath.add_layer(edit self, message: Str, tables: Tables) {
  claim every value: Text {
    if @knows(value) { (old self).knows(value) or message_has(message, value) }
  }

  if message.is_blank() { return }
  @originals.add(clauses.without_prefixes(tokenize(message), tables), :step, tables)
}

pub fn Beneath.add_lead(edit self, reading: Reading, tables: Tables) {
  claim every value: Text {
    if @knows(value) { (old self).knows(value) or reading.has_detail(value) }
  }

  if reading.lead.is_empty() { return }
  for part in parts.split(reading.lead, tables) { @originals.add(part, :step, tables) }
  @add_whole(reading, tables)
}

// An outer layer copies the message as it was, and not a part at a time.
fn Beneath.add_whole(edit self, reading: Reading, tables: Tables) {
  claim every value: Text {
    if @knows(value) { (old self).knows(value) or reading.has_detail(value) }
  }

  message = clauses.without_prefixes(reading.lead + reading.cause.tokens, tables)
  @originals.add(message, :whole, tables)
}

// Reads the parts before a cause as layers, and returns their steps from the outside in.
pub fn Beneath.read_lead(edit self, reading: Reading, tables: Tables) -> List<Step> {
  claim every value: Text {
    if has_detail(reading.lead, value) {
      steps_have_detail(result, value) or (old self).knows(value)
    }
  }

  claim every value: Text {
    if @knows(value) { (old self).knows(value) or reading.has_detail(value) }
  }

  if reading.lead.is_empty() { return [] }
  all = parts.split(reading.lead, tables)
  var found = List<Step>(), following = clauses.trimmed(reading.cause.tokens)
  for at, part in reverse all {
    invariant every value: Text {
      if @knows(value) or clauses.clauses_have_detail(all[at..], value) {
        steps_have_detail(found, value) or (old self).knows(value)
      }
    }

    if part.all(token => token.is_joint() or token.kind == :word and token.text.is_blank()) {
      continue
    }

    found.append(@read(part, following, tables).reversed())
    following = clauses.trimmed(part)
  }

  @add_whole(reading, tables)
  found.reversed()
}

// Reads the layers from the inside out, and returns their steps from the outside in. `inner` has
// the steps that come after them.
pub fn Beneath.read_layers(
  edit self,
  messages: [Text],
  inner: [Step],
  tables: Tables,
) -> List<Step> {
  claim every value: Text {
    if messages_have(messages, value) or steps_have_detail(inner, value) {
      steps_have_detail(result, value) or (old self).knows(value)
    }
  }

  var found = inner.reversed()
  for at, text in reverse messages {
    invariant every value: Text {
      if @knows(value) or messages_have(messages[at..], value) or steps_have_detail(inner, value) {
        steps_have_detail(found, value) or (old self).knows(value)
      }
    }

    if text.is_blank() { continue }
    found.append(@read(clauses.without_prefixes(tokenize(text), tables), [], tables).reversed())
  }

  found.reverse()
  steps.without_repeats(found, @cause_steps, tables)
}

// Returns a layer's own steps, and remembers it for the layers above.
fn Beneath.read(edit self, message: [Token], following: [Token], tables: Tables) -> List<Step> {
  claim every value: Text {
    if @knows(value) { (old self).knows(value) or has_detail(message, value) }
  }

  claim every value: Text {
    if has_detail(message, value) { steps_have_detail(result, value) or (old self).knows(value) }
  }

  own = steps.steps_of(copies.cut_from(message, @originals, tables), tables, following)
  @originals.add(message, :step, tables)
  own
}
