// Messages and tables that make no sense, and still have to give a wording.

import onemessage { Phrases, condense, condense_siblings }
import random
import unicode
import ./helpers/generators { pick }

test "any text and any tables give a wording" (
  context: List<Text>,
  siblings: List<List<Text>>,
  phrases: Phrases,
) {
  for look_inside in [false, true] {
    report = condense_siblings(context, siblings, phrases, look_inside)
    expect report.groups.sum(group => group.siblings.size) == siblings.size
  }
}

const jumble_pieces: List<Text> = [
  " ", " ", " ", ": ", ":", "\n", ".", ",", "!", "-", "(", ")", "[", "]", "\"", "'", "`", "“", "”",
  "\\", "/", "é", "a", "b", "error", "failed to", "with", "to", "7",
]

test "a jumble of punctuation gives a wording, and keeps its number" (seed: u32) {
  var rng = random.new(seed)
  for _ in 0..10 {
    var messages = List<Text>()
    for _ in 0..4 {
      messages.push(List.filled_by(rng.below(9), _ => pick(edit rng, jumble_pieces)).join(""))
    }

    messages[0] += messages[3]
    messages[1] += messages[2]
    has_number = messages.any(message => message.contains("7"))
    siblings: List<List<Text>> = [messages[1..3], messages[2..]]
    for look_inside in [false, true] {
      expect condense(messages, look_inside: look_inside).full.contains("7") == has_number
      expect condense_siblings(messages[..1], siblings, look_inside: look_inside).full.contains("7")
        == has_number
    }

    cause = condense(messages, look_inside: true).cause
    if cause != condense(messages).cause {
      expect messages.last_where(message => not message.is_blank())?.contains(cause) == true
      expect cause.chars.any(char => unicode.is_letter(char))
    }
  }
}
