// Keeps each path or identifier at its most useful mention.
//
// "load /a: open /a: denied" can lose its second /a, since there's nothing else that "open" could
// be about. "copy /a to /b: open /a: denied" can't. So a mention is only cut from a *run*: a row of
// clauses that are all about the same thing. Even there, it's never left to a fork before it,
// as forks.stet explains.

import ./clauses
import ./list_reader
import ./phrases { Tables }
import ./spans
import ./steps { Step, steps_have_value }
import ./things
import ./tokens { Token, kind_of }
import ./values { has_value, is_value, value_of }

// A clause may be in a run about a path and in one about an id, and leave each to another clause.
// Numbers have no family, since the 3 of "attempt 3" isn't the one of "shard 3".
type Family = path | identifier

// `at` is the position of the token in its clause.
data Mention { value: Text, family: Family, at: Size }

// Where a mention is among some steps.
data Place { step: Size, at: Size }

// What a run is about, by its name. Every sibling starts with the context's, so it's shared and not
// copied.
type Thing = Frozen<Text>

spec fn is_called(thing: Thing?, value: Text) -> Bool { thing is some(own) and own.value == value }

// For each family, the thing that some steps can be taken to be about, since it was named before
// them.
pub type Antecedents { of_family: [Thing?; 2] }

pub const no_antecedents = Antecedents { of_family: [none, none] }

pub spec fn Antecedents.has(self, value: Text) -> Bool {
  is_called(@of_family[0], value) or is_called(@of_family[1], value)
}

// Returns the antecedents of whatever comes after these steps.
pub fn antecedents_in(steps: [Step], tables: Tables) -> Antecedents {
  claim every value: Text {
    if result.has(value) { steps_have_value(steps, value) }
  }

  last = steps.last_where(step => step.names_something()) else return no_antecedents
  if last.is_fork { return no_antecedents }
  Antecedents {
    of_family: [sole_thing(last.body, :path, tables), sole_thing(last.body, :identifier, tables)],
  }
}

// Cuts the mentions that a route doesn't need, and merges its neighbors that start alike. The merge
// comes second, since a cut can leave two that do, as in "open /a: open".
pub fn cut_and_merge(
  route: [Step],
  before: Antecedents,
  cause: [Token],
  tables: Tables,
) -> List<Step> {
  claim keeps_values(route, result, before, cause)

  steps.merge_neighbors(keep_best(route, before, cause, tables), tables)
}

// The mentions `before` the steps and in the `cause` after them always stay.
fn keep_best(
  take steps: List<Step>,
  before: Antecedents,
  cause: [Token],
  tables: Tables,
) -> List<Step> {
  claim keeps_values(old steps, result, before, cause)

  for family in Family.all {
    var run = List<Place>(), thing = before.of_family[Int(family)], is_said_before = true
    for at in 0..steps.size {
      invariant keeps_values(old steps, steps, before, cause)
      invariant not is_said_before or thing == before.of_family[Int(family)]
      invariant is_run(run, steps) and every place in run { place.step < at }

      if not steps[at].names_something() { continue }

      // A step with no sole mention in this family ends the run, and starts no other.
      mention = sole_mention(steps[at].body, family, tables)
      next: Thing? = if mention is some(only) { Frozen.of(only.value) } else { none }
      if next != thing {
        cut_run(edit steps, run, proof_only(thing), is_said_before, false, tables)
        run.clear()
        thing = next
        is_said_before = false
      }

      if mention is some(only) { run.push(Place { step: at, at: only.at }) }
    }

    is_in_cause = sole_thing(cause, family, tables) == thing
    cut_run(edit steps, run, proof_only(thing), is_said_before, is_in_cause, tables)
  }

  steps.filter(step => not step.body.is_empty())
}

spec fn keeps_values(given: [Step], kept: [Step], before: Antecedents, cause: [Token]) -> Bool {
  every value: Text {
    if steps_have_value(given, value) {
      steps_have_value(kept, value) or before.has(value) or has_value(cause, value)
    }
  }
}

// Cuts every mention in the run that can be cut, apart from the best if no other would be left.
fn cut_run(
  edit steps: List<Step>,
  run: [Place],
  thing: ProofOnly<Thing?>,
  is_said_before: Bool,
  is_said_after: Bool,
  tables: Tables,
) {
  proved require is_run(run, steps), is_about(run, steps, thing)
  claim steps.size == old steps.size
  claim every at, step in steps {
    step == (old steps)[at] or any place in run { place.step == at }
  }

  claim every value: Text {
    if steps_have_value(old steps, value) {
      steps_have_value(steps, value)
        or (is_said_before or is_said_after) and is_called(thing, value)
    }
  }

  cuts = run.map(place => without_mention(steps[place.step].body, place.at, tables))
  var stays = cuts.map(cut => cut is none)
  if not is_said_after { mark_needed(edit stays, steps, run, is_said_before) }
  for position, place in run {
    invariant every at, step in steps {
      step == (old steps)[at] or any done in 0..position {
        run[done].step == at and not stays[done] and cuts[done] == step.body
      }
    }

    if not stays[position] and cuts[position] is some(body) { steps[place.step].body = body }
  }
}

// A run needs one mention in all, and a pick after each fork. Wherever none would stay anyway, this
// marks the best.
fn mark_needed(edit stays: List<Bool>, steps: [Step], run: [Place], is_said_before: Bool) {
  proved require is_run(run, steps), stays.size == run.size
  claim stays.size == run.size
  claim is_said_before or run.is_empty() or stays.has(true)

  // Going backward, `best` is the best of the mentions after this one, with its position.
  var best: ((Bool, Int), Size)? = none
  for position, place in reverse run {
    step = steps[place.step]
    if step.is_fork and best is some((_, later)) { stays[later] = true }
    if stays[position] { return }
    ranked = (rank(step.body, place.at), position)
    if not (best is some(other) and other < ranked) { best = ranked }
  }

  if not is_said_before and best is some((_, position)) { stays[position] = true }
}

spec fn is_run(run: [Place], steps: [Step]) -> Bool {
  every position, place in run {
    place.step < steps.size
      and place.at < steps[place.step].body.size
      and every earlier in 0..position { run[earlier].step < place.step }
  }
}

spec fn is_about(run: [Place], steps: [Step], thing: Thing?) -> Bool {
  every place in run {
    thing is some(value)
      and steps.get(place.step) is some(step)
      and step.body.get(place.at) is some(token)
      and is_value(token.text, token.kind, value.value)
  }
}

// The best mention is in quotes, which show where it ends, and is in the clause that says least
// without it: "load settings: open /a" reads better than "load settings from /a: open". On a tie
// it's the outermost.
fn rank(clause: [Token], at: Size) -> (Bool, Int) {
  require at < clause.size

  (clause[at].kind != :quoted, clause.size)
}

// Returns none if the clause wouldn't read well without its mention.
fn without_mention(clause: [Token], at: Size, tables: Tables) -> List<Token>? {
  require at < clause.size
  claim every value: Text {
    if result is some(rest) and has_value(clause, value) {
      has_value(rest, value) or value_of(clause[at].text) == value
    }
  }

  if list_reader.is_listed(clause, at, tables) { return none }
  is_bracketed = clause[..at].last()?.kind == :open and clause.get(at + 1)?.kind == :close
  (before, after) = if is_bracketed {
    (clause[..at - 1], clause[at + 2..])
  } else {
    (clause[..at], clause[at + 1..])
  }

  preposition_size = tables.prepositions.size_at_end(before)
  lead_start = before.size - preposition_size

  // A name stays even if a table calls it a preposition, since this may be its only mention.
  if before[lead_start..].any(token => token.kind == :name) { return none }
  if not is_bracketed and after.first() is some(next) {
    // The next word might be more of the same path, as in /home/ann/new folder.
    may_go_on = clause[at].may_hold_spaces() and not next.kind.is_punctuation
    if preposition_size == 0 or may_go_on { return none }
  }

  // "stopped due to", "stopped (for", "save as" and "turn on" need what follows them.
  kept = clauses.trimmed(before[..lead_start])
  if tables.connectors.size_at_end(before) > preposition_size
      or kept.last()?.kind == :open
      or tables.dangling_words.size_at_end(kept) > 0
      or is_verb_and_particle(before, tables) {
    return none
  }

  copy clauses.trimmed(kept + after)
}

fn is_verb_and_particle(tokens: [Token], tables: Tables) -> Bool {
  size = tables.particles.size_at_end(tokens)
  size > 0 and tokens[..tokens.size - size].count(token => not token.kind.is_punctuation) == 1
}

fn sole_thing(clause: [Token], family: Family, tables: Tables) -> Thing? {
  claim if result is some(value) { has_value(clause, value.value) }
  claim if sole_mention(clause, family, tables) is some(mention) {
    is_called(result, mention.value)
  }

  only = try sole_mention(clause, family, tables)
  Frozen.of(only.value)
}

fn sole_mention(clause: [Token], family: Family, tables: Tables) -> Mention? {
  claim never panics
  claim if result is some(mention) { mention.is_in(clause) }

  [only] = mentions_in(clause).filter(mention => mention.family == family) else return none

  // Neither Old Report.pdf nor /u/My Files is a mention of one of its words.
  goes_on = clause.get(only.at + 1) is some(next)
    and not spans.is_prose(next)
    and spans.may_join(clause, only.at + 1, tables)
  if goes_on or spans.may_join(clause, only.at, tables) { none } else { only }
}

fn mentions_in(clause: [Token]) -> List<Mention> {
  claim every mention in result { mention.is_in(clause) }

  var found = List<Mention>()
  for at, token in clause {
    if not things.is_thing(token) { continue }
    value = things.name_of(token)
    is_path = not value.is_empty() and kind_of(value) == :path
    found.push(Mention { value, family: if is_path { :path } else { :identifier }, at })
  }

  found
}

spec fn Mention.is_in(self, clause: [Token]) -> Bool {
  @at < clause.size and is_value(clause[@at].text, clause[@at].kind, @value)
}
