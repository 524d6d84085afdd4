// Writes the steps and the cause as one sentence.

import unicode
import ./causes { Cause }
import ./steps { Step }
import ./tokens { spell }

pub fn write(steps: [Step], cause: Cause) -> Text {
  var writer = Writer {}
  for step in steps { writer.add_step(step) }
  writer.text.add(cause.text)
  if cause.takes_stop() { writer.text.add(".") }
  writer.text
}

type Writer { text: Text = "", has_filler: Bool = false }

// One "failed to" is enough for a whole sentence.
fn Writer.add_step(edit self, step: Step) {
  var words = copy step.body
  words[0].gap = " "
  if not @has_filler { words = step.filler + words }
  if not step.filler.is_empty() { @has_filler = true }

  // A word that stands alone is likely a program's name, so it keeps its case.
  if @text.is_empty() and words.size > 1 and words[0].kind == :word {
    words[0].text = capitalized(words[0].text)
  }

  @text.add("{spell(words)}: ")
}

fn capitalized(word: Str) -> Text {
  var rest = word
  first = rest.next_char() else return ""
  "{unicode.title_char(first)}{rest}"
}
