// Turns the layers above a cause into steps, keeping only the words that are each layer's own.

import ./causes { Cause }
import ./clauses
import ./copies { Originals }
import ./keys { Key, keys_have_detail }
import ./phrases { Tables }
import ./steps { Step, steps_have_detail }
import ./tokens { tokenize }
import ./values { message_has, messages_have }

// All that's been said beneath the layer that's being read.
pub type Beneath { originals: Originals = Originals.new(), cause_steps: Set<Key> = Set() }

pub fn Beneath.new() -> Beneath { Beneath {} }

pub spec fn Beneath.knows(self, value: Text) -> Bool {
  @originals.knows(value) or keys_have_detail(@cause_steps, value)
}

// Requires that the wording shows this very cause, and not just one that matches it.
pub fn Beneath.add_cause(edit self, cause: Cause, tables: Tables) {
  claim every value: Text {
    if @knows(value) { (old self).knows(value) or cause.covers(value) }
  }

  message = clauses.without_prefixes(cause.tokens, tables)
  @originals.add(message, :cause, tables)
  @originals.add_quotable(cause.text)
  for step in steps.steps_of(message, tables) { @cause_steps.add(step.key(tables)) }
}

pub fn Beneath.add_layer(edit self, message: Str, tables: Tables) {
  claim every value: Text {
    if @knows(value) { (old self).knows(value) or message_has(message, value) }
  }

  if message.is_blank() { return }
  @originals.add(clauses.without_prefixes(tokenize(message), tables), :step, tables)
}

// Reads the layers from the inside out, and returns their steps from the outside in.
pub fn Beneath.read_layers(edit self, messages: [Text], tables: Tables) -> List<Step> {
  claim every value: Text {
    if messages_have(messages, value) {
      steps_have_detail(result, value) or (old self).knows(value)
    }
  }

  var found = List<Step>()
  for at, text in reverse messages {
    invariant every value: Text {
      if @knows(value) or messages_have(messages[at..], value) {
        steps_have_detail(found, value) or (old self).knows(value)
      }
    }

    if text.is_blank() { continue }
    message = clauses.without_prefixes(tokenize(text), tables)
    found.append(steps.steps_of(@originals.cut_from(message, tables), tables).reversed())
    @originals.add(message, :step, tables)
  }

  found.reverse()
  steps.without_repeats(found, @cause_steps, tables)
}
