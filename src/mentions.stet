// Keeps each path or identifier at its most useful mention.
//
// "load /a: open /a: denied" can lose its second /a, since there's nothing else that "open" could
// be about. "copy /a to /b: open /a: denied" can't. So a mention is only cut from a *run*: a row of
// clauses that are all about the same thing.

import ./clauses
import ./phrases { Tables }
import ./quotes
import ./steps { Step }
import ./tokens { Token, kind_of }

// A reader won't take a path for an id, so one of each can be the subject of the same clause.
// Numbers have no family, since the 3 of "attempt 3" isn't the one of "shard 3".
type Family = path | identifier

// What a clause mentions, seen from one family.
type Subject = nothing | one(Text) | unclear

// `at` is the position of the token in its clause.
data Mention { value: Text, family: Family, at: Size }

// Where a mention is among some steps.
data Place { step: Size, at: Size }

// What the text before some steps was last about, for each family.
pub type Subjects { of_family: [Subject; 2] }

pub const no_subjects = Subjects { of_family: [:unclear, :unclear] }

pub fn last_subjects(steps: [Step]) -> Subjects {
  last = steps.last_where(step => not mentions_in(step.body).is_empty()) else return no_subjects
  Subjects { of_family: [subject_of(last.body, :path), subject_of(last.body, :identifier)] }
}

// The mentions `before` the steps and in the `cause` after them always stay.
pub fn keep_best(
  take steps: List<Step>,
  before: Subjects,
  cause: [Token],
  tables: Tables,
) -> List<Step> {
  for family in Family.all {
    var run = List<Place>(), subject = before.of_family[Int(family)], is_kept = true
    for at in 0..steps.size {
      invariant is_run(run, steps) and every place in run { place.step < at }

      next = subject_of(steps[at].body, family)
      if next == :nothing { continue }
      if next != subject {
        cut_run(edit steps, run, is_kept, tables)
        run.clear()
        subject = next
        is_kept = false
      }

      if sole_mention(steps[at].body, family) is some(mention) {
        run.push(Place { step: at, at: mention.at })
      }
    }

    cut_run(edit steps, run, is_kept or subject_of(cause, family) == subject, tables)
  }

  steps.filter(step => not step.body.is_empty())
}

// Cuts every mention in the run that can be cut, apart from the best if no other would be left.
fn cut_run(edit steps: List<Step>, run: [Place], is_kept: Bool, tables: Tables) {
  proved require is_run(run, steps)
  claim steps.size == old steps.size

  cuts = run.map(place => without_mention(steps[place.step].body, place.at, tables))
  best = if is_kept or cuts.any(cut => cut is none) {
    none
  } else {
    run.find_min_by(place => rank(steps[place.step].body, place.at))
  }

  for position, place in run {
    if position != best and cuts[position] is some(body) { steps[place.step].body = body }
  }
}

spec fn is_run(run: [Place], steps: [Step]) -> Bool {
  every place in run {
    place.step < steps.size and place.at < steps[place.step].body.size
  }
}

// The best mention is in quotes, which show where it ends, and is in the clause that says least
// without it: "load settings: open /a" reads better than "load settings from /a: open". On a tie
// it's the outermost.
fn rank(clause: [Token], at: Size) -> (Bool, Int) {
  require at < clause.size

  (clause[at].kind != :quoted, clause.size)
}

// Returns none if the clause wouldn't read well without its mention.
fn without_mention(clause: [Token], at: Size, tables: Tables) -> List<Token>? {
  require at < clause.size

  (before, after) = (clause[..at], clause[at + 1..])
  if before.last()?.kind == :open and after.first()?.kind == :close {
    return copy clauses.trimmed(before[..at - 1] + after[1..])
  }

  // The mention might be the end of a path, as in /home/ann/backup 2024-01.
  if before.last() is some(last) and last.may_hold_spaces() { return none }
  preposition_size = tables.prepositions.size_at_end(before)
  if after.first() is some(next) {
    // The next word might be more of the same path, as in /home/ann/My Documents.
    may_go_on = clause[at].may_hold_spaces() and not next.kind.is_punctuation
    if preposition_size == 0 or may_go_on { return none }
  }

  copy clauses.trimmed(clauses.trimmed(before[..at - preposition_size]) + after)
}

fn subject_of(clause: [Token], family: Family) -> Subject {
  all = mentions_in(clause)
  if all.is_empty() { return :nothing }
  [only] = all.filter(mention => mention.family == family) else return :unclear
  :one(only.value)
}

fn sole_mention(clause: [Token], family: Family) -> Mention? {
  claim if result is some(mention) { mention.at < clause.size }

  [only] = mentions_in(clause).filter(mention => mention.family == family) else return none
  only
}

fn mentions_in(clause: [Token]) -> List<Mention> {
  claim every mention in result { mention.at < clause.size }

  var found = List<Mention>()
  for at, token in clause {
    if token.kind is not (:path | :name | :code | :quoted) { continue }
    value = quotes.unquoted(token.text) else token.text
    is_path = not value.is_empty() and kind_of(value) == :path
    found.push(Mention { value, family: if is_path { :path } else { :identifier }, at })
  }

  found
}
