// Condenses a chain of wrapped error messages into one readable sentence.

pub module

import ./src/causes { Cause }
import ./src/layers { Beneath }
import ./src/mentions
import ./src/phrases { Tables }
import ./src/sentence
import ./src/steps { Step }

pub type Phrases = phrases.Phrases

// The default tables, to build on, as in `Phrases { prefixes: english_prefixes + ["myapp"] }`.
pub const english_fillers: List<Text> = phrases.english_fillers
pub const english_prefixes: List<Text> = phrases.english_prefixes
pub const english_connectors: List<Text> = phrases.english_connectors
pub const english_prepositions: List<Text> = phrases.english_prepositions

// `short` says what failed and why, and `full` has every step between. Both contain `cause`.
pub data Wording { short: Text, full: Text, cause: Text }

// Condenses one failure's messages, which go from the outermost to the innermost.
pub fn condense(messages: [Text], phrases: Phrases = Phrases {}) -> Wording {
  tables = Tables(phrases)
  innermost = messages.find_last_where(message => not message.is_blank())
  cause = Cause(if innermost is some(at) { messages[at] } else { tables.no_message }, tables)
  var beneath = Beneath()
  beneath.add_cause(cause, tables)
  all = beneath.read_layers(messages[..innermost else 0], tables)
  Wording {
    short: sentence.write(tidied(headline(all), cause, tables), cause),
    full: sentence.write(tidied(all, cause, tables), cause),
    cause: cause.text,
  }
}

fn tidied(all: [Step], cause: Cause, tables: Tables) -> List<Step> {
  steps.merge_neighbors(mentions.keep_best(all, cause.tokens, tables))
}

// The outermost step says what failed, unless it's one word, such as a program's name.
fn headline(steps: [Step]) -> [Step] {
  at = steps.find_where(step => step.filler.size + step.body.size > 1) else 0
  steps[at..].first_items(1)
}
