// Keeps the wording clear about which thing failed.
//
// A *thing* is a path, an identifier or a quoted value. A *fork* is a step after which more than
// one thing may have failed. A step becomes one in three ways:
// - It names several things, as "copy /a to /b" does. See `is_fork`.
// - It has a thing in a list, as "deploy web, db_1" does. See `is_fork` too.
// - It's the last step to name something before routes that fork, which is when the siblings name
//   several things among them. See `do_routes_fork` and `mark_last_as_fork`.
//
// A *pick* is a later step that says which of them it was, such as "open /a". It only repeats what
// the fork said, so three passes would take it for spare, and each has to leave it:
// - Dropping repeated steps. `steps.without_repeats` asks `Trail.is_pick`, and a sibling only drops
//   the trunk's steps that `without_picks` returns.
// - Merging a step into a neighbor that starts with its words. `steps.merge_neighbors` asks
//   `is_pick_after`.
// - Cutting repeated mentions. `mentions` never leaves one to a fork before it, so it keeps one
//   after each `Step.is_fork`.

import ./list_reader
import ./phrases { Tables }
import ./readings { Reading }
import ./steps { Step, steps_have_detail }
import ./things { Named, is_thing, name_of, named_in }
import ./tokens { Token }

// Whether a step with this body is a fork by its own words. The db_1 of "deploy web, db_1" is one
// of two, though web is only a word.
pub fn is_fork(body: [Token], tables: Tables) -> Bool {
  first = body.find_where(token => is_thing(token)) else return false
  named_in(body) == :several or list_reader.is_listed(body, first, tables)
}

// Whether there are siblings that name several things among them, in these routes or their causes.
// A reader could mix them up, were their mentions left to the steps before the routes.
pub fn do_routes_fork(routes: [List<Step>], readings: [Reading]) -> Bool {
  if routes.size < 2 { return false }
  var named = Named.nothing
  for route in routes {
    for step in route { named.add(step.body) }
    if named == :several { return true }
  }

  for reading in readings { named.add(reading.cause.tokens) }
  named == :several
}

// Marks the last step that names something, since routes that fork come after it.
pub fn mark_last_as_fork(edit context: List<Step>) {
  claim every value: Text {
    steps_have_detail(context, value) == steps_have_detail(old context, value)
  }

  if context.find_last_where(step => step.names_something()) is some(at) {
    context[at].is_fork = true
  }
}

// What a reader has seen so far: the things that a step named beside another, and what the `latest`
// step to name anything named.
pub type Trail { choices: Set<Text> = Set(), latest: Named = :nothing }

pub fn Trail.new() -> Trail { Trail {} }

pub fn Trail.follow(edit self, step: Step) {
  named = named_in(step.body)
  if named == :several {
    for token in step.body {
      if is_thing(token) { @choices.add(name_of(token)) }
    }
  }

  if named != :nothing { @latest = named }
}

// Whether this step would be a pick if it came next. It isn't if its thing was just picked.
pub fn Trail.is_pick(self, step: Step) -> Bool {
  named = named_in(step.body)
  named is :one(thing) and @choices.has(thing) and named != @latest
}

// Returns the trunk's steps that wouldn't be picks if a route said them again. Where the routes
// fork, any step that names something would be one.
pub fn without_picks(trunk: [Step], is_before_fork: Bool) -> List<read Step> {
  claim every step in result { trunk.has(step) }

  var trail = Trail(), others = List<read Step>()
  for step in trunk { trail.follow(step) }
  for step in trunk {
    is_pick = is_before_fork and step.names_something() or trail.is_pick(step)
    if not is_pick { others.push(step) }
  }

  others
}

// Whether a step is a pick, given that it and the `earlier` one start alike. "copy /a" is one after
// "copy /a to /b". So is "web" after "web, db, cache", though it's only a word.
pub fn is_pick_after(earlier: Step, step: Step, tables: Tables) -> Bool {
  if step.body.size >= earlier.body.size { return false }
  rest = earlier.body[step.body.size..]
  if earlier.is_fork and step.names_something() and named_in(rest) != :nothing { return true }
  step.filler.is_empty()
    and earlier.filler.is_empty()
    and list_reader.are_names(step.body, tables)
    and rest[0].is_comma()
}
