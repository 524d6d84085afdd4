// A step is a clause from a layer above the cause. It says what was being done.

import ./clauses
import ./english
import ./forks { Trail }
import ./keys { Key, key_has_detail, key_has_value, key_of, keys_have_detail }
import ./phrases { Tables }
import ./spans
import ./things
import ./tokens { Token, touches_dashed_path }
import ./values { has_detail, has_value }

// In "failed to load config", the filler is "failed to" and the body is "load config". forks.stet
// explains `is_fork`.
pub data Step { filler: List<Token>, body: List<Token>, is_fork: Bool = false }

pub fn Step.names_something(self) -> Bool { @body.any(token => things.is_thing(token)) }

pub fn Step.key(self, tables: Tables) -> Key {
  claim every value: Text { key_has_detail(result, value) == has_detail(@body, value) }
  claim every value: Text { key_has_value(result, value) == has_value(@body, value) }

  key_of(@body, tables)
}

pub spec fn steps_have_detail(steps: [Step], value: [u8]) -> Bool {
  any step in steps { has_detail(step.body, value) }
}

pub spec fn steps_have_value(steps: [Step], value: [u8]) -> Bool {
  any step in steps { has_value(step.body, value) }
}

pub spec fn routes_have_detail(routes: [List<Step>], value: [u8]) -> Bool {
  any route in routes { steps_have_detail(route, value) }
}

pub spec fn routes_have_value(routes: [List<Step>], value: [u8]) -> Bool {
  any route in routes { steps_have_value(route, value) }
}

// Leaves out the clauses that are nothing but filler, and a message that's only a prefix. If this
// is only a part of a message, `following` is the next part.
pub fn steps_of(message: [Token], tables: Tables, following: [Token] = []) -> List<Step> {
  claim every value: Text {
    steps_have_detail(result, value) == has_detail(message, value)
  }

  if tables.is_only_prefix(message) and not touches_dashed_path(message) { return [] }
  all = clauses.split(message)
  found = List.filled_by(all.size, at => step_of(all[at], all.get(at + 1) else following, tables))
  found.filter(step => step.body.size > 0)
}

fn step_of(clause: [Token], next_clause: [Token], tables: Tables) -> Step {
  claim every value: Text { has_detail(result.body, value) == has_detail(clause, value) }

  name_start = spans.first_capital_in_path(clause) else clause.size
  var filler_start = 0, body_start = 0
  loop {
    decreases clause.size - body_start

    rest = clause[body_start..]
    size = tables.fillers.size_at_start(clause[body_start..name_start])
    if not is_filler(rest[..size], rest[size..], next_clause) { break }
    filler_start = body_start
    body_start += size
  }

  Step {
    filler: clause[filler_start..body_start],
    body: clause[body_start..],
    is_fork: forks.is_fork(clause[body_start..], tables),
  }
}

// A filler's words mean something in "level: error", "error 404", "could not be reached" and
// "error rate above 5%".
fn is_filler(phrase: [Token], after: [Token], next_clause: [Token]) -> Bool {
  next = after.first() else return phrase.size > 1 and not starts_with_be(next_clause)
  if phrase.is_empty() or next.is_joint() or next.kind == :number { return false }
  if phrase is [word] and english.is_error(word) { return english.is_ing_word(next) }
  not starts_with_be(after)
}

fn starts_with_be(tokens: [Token]) -> Bool {
  tokens.first() is some(first) and english.is_be(first)
}

// Keeps the first of each step, unless it's among those that are `said` elsewhere. A repeat stays
// too if it's a pick, which says which of two things failed.
pub fn without_repeats(steps: [Step], said: Set<Key>, tables: Tables) -> List<Step> {
  claim every value: Text {
    if steps_have_detail(steps, value) {
      steps_have_detail(result, value) or keys_have_detail(said, value)
    }
  }

  var kept = List<Step>(), seen = Set<Key>(), trail = Trail()
  for step in steps {
    invariant every value: Text {
      if keys_have_detail(seen, value) { steps_have_detail(kept, value) }
    }

    key = step.key(tables)
    if not said.has(key) and (seen.add(key) or trail.is_pick(step)) {
      kept.push(step)
      trail.follow(step)
    }
  }

  kept
}

// Where a step only adds words to the end of its neighbor, keeps the longer of the two, unless the
// shorter is a pick.
pub fn merge_neighbors(steps: [Step], tables: Tables) -> List<Step> {
  claim every value: Text {
    if steps_have_value(steps, value) { steps_have_value(result, value) }
  }

  var kept = List<Step>()
  for step in steps {
    if edit kept.last() is some(last)
        and starts_alike(last.body, step.body, tables)
        and not forks.is_pick_after(last, step, tables) {
      if step.body.size > last.body.size { last.body = step.body }
      if last.filler.is_empty() { last.filler = step.filler }
      if step.is_fork { last.is_fork = true }
    } else {
      kept.push(step)
    }
  }

  kept
}

// /u/New folder isn't the start of /u/New folder (2), but another path.
fn starts_alike(a: [Token], b: [Token], tables: Tables) -> Bool {
  claim every value: Text {
    if result and a.size <= b.size and has_value(a, value) { has_value(b, value) }
  }

  claim every value: Text {
    if result and b.size <= a.size and has_value(b, value) { has_value(a, value) }
  }

  size = min(a.size, b.size)
  key_of(a[..size], tables) == key_of(b[..size], tables)
    and not spans.may_join(a, size, tables)
    and not spans.may_join(b, size, tables)
}
