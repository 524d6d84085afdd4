// Writes an outline as one sentence, such as
// "Failed to sync: connect: timeout (2 failures: upload a; delete b); upload c: disk full."

import ./branches { Branch }
import ./causes
import ./fitting { Short }
import ./groups { Group, causes_cover }
import ./list_writer
import ./outline { Outline }
import ./phrases { Tables, capitalized }
import ./spacing { line_of, spell, with_colons, with_semicolons }
import ./steps { Step, routes_have_value, steps_have_value }
import ./tokens { Token }
import ./values { has_value, one_shows, shows }
import ./whole { stands_in }

pub fn write(outline: Outline, groups: [Group], tables: Tables) -> Text {
  require outline.branches.size == groups.size
  proved require every at, group in groups {
    group.cause.is_consistent() and outline.branches[at].suits(group)
  }

  claim every value: Text {
    if outline.has_value(value) or causes_cover(groups, value) { shows(result, value) }
  }

  claim every group in groups {
    tells(result, group.cause.text, group.members.size, tables.failures)
  }

  claim if outline.trunk.is_empty() and every branch in outline.branches { branch.has_no_steps() } {
    is_only_causes(result, groups, tables.failures)
  }

  var style = Style {}
  var clauses = style.clauses(outline.trunk, tables), parts = List<Text>()
  for at, group in groups {
    invariant parts.size == at
    invariant every done in 0..at {
      if outline.branches[done].has_no_steps() {
        parts[done] == counted(groups[done].cause.text, groups[done].members.size, tables.failures)
      }
    }

    parts.push(style.write_group(group, outline.branches[at], tables))
  }

  clauses.push(with_semicolons(parts))
  var text = with_colons(clauses)
  spec unfinished = text
  if groups.last() is some(last) and (last.members.size > 1 or last.cause.takes_stop()) {
    text.add(".")
  }

  proof {
    prove whole.marks_lead_to(text, unfinished.size, text.size)
    whole.can_grow(unfinished, text)

    prove every at, group in groups {
      tells(text, group.cause.text, group.members.size, tables.failures)
    } by {
      still_tells(text, parts[at], group.cause.text, group.members.size, tables.failures)
    }
  }

  text
}

// The short wording is the headline, if there is one, and then each cause with its count.
pub fn write_short(headline: Step?, groups: [Group], tables: Tables) -> Short {
  proved require every group in groups { group.cause.is_consistent() }
  claim every group in groups {
    tells(result.ending, group.cause.text, group.members.size, tables.failures)
  }

  claim is_only_causes(result.ending, groups, tables.failures)

  ending = write(Outline { branches: List.filled(groups.size, Branch {}) }, groups, tables)
  step = headline else return Short { opening: none, ending }
  var style = Style {}
  Short { opening: line_of(style.words(step, tables)), ending }
}

// The wording has the cause, and right after it the count if there's more than one failure.
pub spec fn tells(wording: [u8], cause: [u8], count: Int, noun: [u8]) -> Bool {
  wording.contains(cause)
    and (count <= 1 or wording.contains(cause + " (" + decimal(count) + " " + noun))
}

pub spec fn counted(cause: [u8], count: Int, noun: [u8]) -> [u8] {
  if count <= 1 { cause } else { cause + " (" + decimal(count) + " " + noun + ")" }
}

pub spec fn is_sentence_of(wording: [u8], text: [u8]) -> Bool {
  wording == text or wording == text + "."
}

spec fn is_only_causes(wording: [u8], groups: [Group], noun: [u8]) -> Bool {
  is_sentence_of(
    wording,
    groups.map(group => counted(group.cause.text, group.members.size, noun)).join("; "),
  )
}

type Style { is_at_start: Bool = true, has_filler: Bool = false }

spec fn shows_group(text: [u8], group: Group, branch: Branch) -> Bool {
  every value: Text {
    if branch.has_value(value) or group.cause.covers(value) { shows(text, value) }
  }
}

fn Style.write_group(edit self, group: Group, branch: Branch, tables: Tables) -> Text {
  proved require group.cause.is_consistent(), branch.suits(group)
  claim shows_group(result, group, branch)
  claim tells(result, group.cause.text, group.members.size, tables.failures)
  claim if branch.has_no_steps() {
    result == counted(group.cause.text, group.members.size, tables.failures)
  }

  var clauses = @clauses(branch.shared, tables)
  @is_at_start = false
  clauses.push(counted_cause(group, branch.own, tables))
  with_colons(clauses)
}

fn counted_cause(group: Group, routes: [List<Step>], tables: Tables) -> Text {
  proved require group.cause.is_consistent()
  proved require group.members.size > 1 or routes.is_empty()
  claim every value: Text {
    if group.cause.covers(value) or routes_have_value(routes, value) { shows(result, value) }
  }

  claim tells(result, group.cause.text, group.members.size, tables.failures)
  claim if routes.is_empty() {
    result == counted(group.cause.text, group.members.size, tables.failures)
  }

  proof causes.shows_its_values(group.cause)
  if group.members.size <= 1 { return group.cause.text }
  members = list_writer.write(routes, tables)
  colon = if routes.is_empty() { "" } else { ": " }
  text = "{group.cause.text} ({group.members.size} {tables.failures}{colon}{members})"
  proof {
    values.shows_its_part(text, group.cause.text)
    if not routes.is_empty() {
      prove whole.marks_lead_to(text, text.size - 1, text.size)
      values.shows_its_part(text, members)
    }
  }

  text
}

fn Style.clauses(edit self, steps: [Step], tables: Tables) -> List<Text> {
  claim result.size == steps.size
  claim every value: Text {
    if steps_have_value(steps, value) { one_shows(result, value) }
  }

  var clauses = List<Text>()
  for step in steps { clauses.push(spell(@words(step, tables))) }
  clauses
}

// One "failed to" is enough for a whole sentence.
fn Style.words(edit self, step: Step, tables: Tables) -> List<Token> {
  claim every value: Text {
    if has_value(step.body, value) { has_value(result, value) }
  }

  var words = copy step.body
  if edit words.first() is some(first) { first.gap = " " }
  if not @has_filler { words = step.filler + words }
  if not step.filler.is_empty() { @has_filler = true }

  // A word that stands alone, or that the tables don't know, may be the name of a program or a
  // file.
  if @is_at_start
      and words.size > 1
      and words[0].kind == :word
      and (not step.filler.is_empty() or tables.capitals.has(words[0].text)) {
    words[0].text = capitalized(words[0].text)
  }

  @is_at_start = false
  words
}

proof fn still_tells(text: [u8], part: [u8], cause: [u8], count: Int, noun: [u8]) {
  require stands_in(text, part), tells(part, cause, count, noun)
  claim tells(text, cause, count, noun)
}
