// Writes an outline as one sentence, such as
// "Failed to sync: connect: timeout (2 failures: upload a; delete b); upload c: disk full."

import ./groups { Group }
import ./listing
import ./outline { Outline }
import ./phrases { Tables, capitalized }
import ./spacing { colon_after, spell }
import ./steps { Step }

pub fn write(outline: Outline, groups: [Group], tables: Tables) -> Text {
  require outline.branches.size == groups.size
  claim every group in groups {
    tells(result, group.cause.text, group.members.size, tables.failures)
  }

  var style = Style {}
  var text = style.lead(outline.trunk)
  for at, group in groups {
    invariant every done in groups[..at] {
      tells(text, done.cause.text, done.members.size, tables.failures)
    }

    branch = outline.branches[at]
    if at > 0 { text.add("; ") }
    text.add(style.lead(branch.shared))
    text.add(group.cause.text)
    if group.members.size > 1 {
      members = if branch.own.is_empty() { "" } else { ": {listing.write(branch.own, tables)}" }
      text.add(" ({group.members.size} {tables.failures}{members})")
    }

    style.is_at_start = false
  }

  if groups.last() is some(last) and (last.members.size > 1 or last.cause.takes_stop()) {
    text.add(".")
  }

  text
}

// The wording has the cause, and right after it the count if there's more than one failure.
pub spec fn tells(wording: [u8], cause: [u8], count: Int, noun: [u8]) -> Bool {
  wording.contains(cause)
    and (count <= 1 or wording.contains(cause + " (" + decimal(count) + " " + noun))
}

type Style { is_at_start: Bool = true, has_filler: Bool = false }

// Returns the steps, each with a colon after it. One "failed to" is enough for a whole sentence.
fn Style.lead(edit self, steps: [Step]) -> Text {
  var text = ""
  for step in steps {
    var words = copy step.body
    if edit words.first() is some(first) { first.gap = " " }
    if not @has_filler { words = step.filler + words }
    if not step.filler.is_empty() { @has_filler = true }

    // A word that stands alone is likely a program's name, so it keeps its case.
    if @is_at_start and words.size > 1 and words[0].kind == :word {
      words[0].text = capitalized(words[0].text)
    }

    @is_at_start = false
    clause = spell(words)
    text.add(clause + colon_after(clause))
  }

  text
}
