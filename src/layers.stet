// Turns the layers above a cause into steps, keeping only the words that are each layer's own.

import ./causes { Cause }
import ./clauses
import ./copies { Originals }
import ./keys { Key }
import ./phrases { Tables }
import ./steps { Step }
import ./tokens { tokenize }

// All that's been said beneath the layer that's being read.
pub type Beneath { originals: Originals = Originals.new(), cause_steps: Set<Key> = Set() }

pub fn Beneath.new() -> Beneath { Beneath {} }

// Requires that the wording shows this very cause, and not just one that matches it.
pub fn Beneath.add_cause(edit self, cause: Cause, tables: Tables) {
  message = clauses.without_prefixes(cause.tokens, tables)
  @originals.add(message, :cause, tables)
  @originals.add_quotable(cause.text)
  for step in steps.steps_of(message, tables) { @cause_steps.add(step.key(tables)) }
}

pub fn Beneath.add_layer(edit self, message: Str, tables: Tables) {
  @originals.add(clauses.without_prefixes(tokenize(message), tables), :step, tables)
}

// Reads the layers from the inside out, and returns their steps from the outside in.
pub fn Beneath.read_layers(edit self, messages: [Text], tables: Tables) -> List<Step> {
  var found = List<Step>()
  for _, text in reverse messages {
    if text.is_blank() { continue }
    message = clauses.without_prefixes(tokenize(text), tables)
    found.append(steps.steps_of(@originals.cut_from(message, tables), tables).reversed())
    @originals.add(message, :step, tables)
  }

  found.reverse()
  steps.without_repeats(found, @cause_steps, tables)
}
