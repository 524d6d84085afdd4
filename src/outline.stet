// Decides which steps the wordings have, and where each of them goes.

import ./causes
import ./forks
import ./groups { Group, account_for, are_groups_of, causes_cover, stand_for }
import ./keys { Key, key_has_value, keys_have_detail }
import ./layers { Beneath }
import ./mentions
import ./phrases { Tables }
import ./readings { Reading }
import ./routes { context_route, layers_have, sibling_routes }
import ./steps { Step, routes_have_detail, routes_have_value, steps_have_detail, steps_have_value }
import ./tokens { Token }
import ./trunks
import ./values { has_detail, has_value, messages_have }

// The `trunk` leads to every failure, and each group has a branch from there to its cause.
pub data Outline { trunk: List<Step> = [], branches: List<Branch> = [] }

// Every member went through the `shared` steps. `own` has each member's other steps, if it has any.
pub data Branch { shared: List<Step> = [], own: List<List<Step>> = [] }

// The short wording has nothing before its causes but the `headline`.
pub data Plan { headline: Step?, full: Outline }

pub spec fn Outline.has_value(self, value: [u8]) -> Bool {
  steps_have_value(@trunk, value) or any branch in @branches { branch.has_value(value) }
}

pub spec fn Branch.has_value(self, value: [u8]) -> Bool {
  steps_have_value(@shared, value) or routes_have_value(@own, value)
}

pub spec fn Branch.has_no_steps(self) -> Bool { @shared.is_empty() and @own.is_empty() }

// Only merged failures get a list of what each was doing.
pub spec fn Branch.suits(self, group: Group) -> Bool { group.members.size > 1 or @own.is_empty() }

// `readings` has each sibling's innermost message as its own layers would have copied it.
pub fn plan(
  context: [Text],
  siblings: [List<Text>],
  readings: [Reading],
  groups: [Group],
  tables: Tables,
) -> Plan {
  proved require are_groups_of(groups, siblings.size)
  proved require readings.size == siblings.size, stand_for(groups, readings)
  claim result.full.branches.size == groups.size
  claim every at, group in groups { result.full.branches[at].suits(group) }
  claim every value: Text {
    if messages_have(context, value)
        or layers_have(siblings, readings, value)
        or account_for(groups, readings, value) {
      result.full.has_value(value) or causes_cover(groups, value)
    }
  }

  tree = trunks.choose(
    context_route(context, siblings, readings, groups, tables),
    sibling_routes(siblings, readings, groups, tables),
    readings,
    tables,
  )

  (trunk, routes) = (tree.trunk, tree.routes)
  prove every value: Text {
    if messages_have(context, value) or layers_have(siblings, readings, value) {
      steps_have_detail(trunk, value)
        or routes_have_detail(routes, value)
        or account_for(groups, readings, value)
    }
  }

  // A cause can only stand in for a mention in the trunk if it's all that follows the trunk.
  sole_cause: [Token] = if groups is [group] { group.cause.tokens } else { [] }
  is_direct = routes.all(route => route.is_empty())
  full_trunk =
    tidied(trunk, mentions.no_antecedents, if is_direct { sole_cause } else { [] }, tables)

  // The routes are asked again, since they may have left all but one thing to the trunk.
  antecedents = if forks.do_routes_fork(routes, readings) {
    mentions.no_antecedents
  } else {
    mentions.antecedents_in(full_trunk, tables)
  }

  branches = groups.map(group => {
    ends = subject_steps(group, readings, tables)
    branch_of(tidied_routes(group, routes, ends, antecedents, tables), ends, tables)
  })

  prove every value: Text {
    if steps_have_detail(trunk, value) {
      steps_have_value(full_trunk, value) or causes_cover(groups, value)
    }
  }

  Plan {
    headline: tidied(headline(trunk), mentions.no_antecedents, sole_cause, tables).first(),
    full: Outline { trunk: full_trunk, branches },
  }
}

// Returns what each member's subject adds to its route, which is nothing if the cause shows it.
fn subject_steps(group: Group, readings: [Reading], tables: Tables) -> List<List<Step>> {
  proved require every member in group.members { member < readings.size }
  claim result.size == group.members.size
  claim every value: Text {
    if group.lists(readings, value) { routes_have_detail(result, value) }
  }

  group.members.map(member => {
    if group.lists_subjects { steps.steps_of(readings[member].subject(), tables) } else { [] }
  })
}

fn tidied_routes(
  group: Group,
  routes: [List<Step>],
  ends: [List<Step>],
  before: mentions.Antecedents,
  tables: Tables,
) -> List<List<Step>> {
  proved require every member in group.members { member < routes.size }
  proved require ends.size == group.members.size
  claim every value: Text {
    if routes_have_detail(ends, value) { routes_have_value(result, value) }
  }

  claim result.size == group.members.size
  claim every member in group.members {
    every value: Text {
      if steps_have_detail(routes[member], value) {
        routes_have_value(result, value) or before.has(value) or group.cause.covers(value)
      }
    }
  }

  List.filled_by(ends.size, at => {
    tidied_with_end(routes[group.members[at]], ends[at], before, group.cause.tokens, tables)
  })
}

// The subject at the `end` tells a member from the others, so it isn't left to the trunk or the
// cause to mention.
fn tidied_with_end(
  route: [Step],
  end: [Step],
  before: mentions.Antecedents,
  cause: [Token],
  tables: Tables,
) -> List<Step> {
  claim every value: Text {
    if steps_have_detail(end, value) { steps_have_value(result, value) }
  }

  claim every value: Text {
    if steps_have_detail(route, value) {
      steps_have_value(result, value) or before.has(value) or has_value(cause, value)
    }
  }

  if end.is_empty() { return tidied(route, before, cause, tables) }
  others = steps.without_repeats(route, Set.of(end.map(step => step.key(tables))), tables)
  tidied(tidied(others, before, cause, tables) + end, mentions.no_antecedents, [], tables)
}

fn tidied(
  route: [Step],
  before: mentions.Antecedents,
  cause: [Token],
  tables: Tables,
) -> List<Step> {
  claim mentions.keeps_values(route, result, before, cause)

  steps.merge_neighbors(mentions.keep_best(route, before, cause, tables), tables)
}

// The outermost step says what failed, unless it's one word, such as a program's name.
fn headline(trunk: [Step]) -> [Step] {
  at = trunk.find_where(step => step.filler.size + step.body.size > 1) else 0
  trunk[at..].first_items(1)
}

// The `ends` are subjects, which are listed after the count even if every member has them.
fn branch_of(routes: [List<Step>], ends: [List<Step>], tables: Tables) -> Branch {
  require routes.size > 0
  claim routes.size > 1 or result.own.is_empty()
  claim every value: Text {
    if routes_have_value(routes, value) { result.has_value(value) }
  }

  if routes is [route] { return Branch { shared: route } }
  var uses = Map<Key, Int>()
  for route in routes {
    // A step that a route has twice isn't shared, since its second place says what failed.
    var counts = Map<Key, Int>()
    for step in route { counts.increment(step.key(tables)) }
    for key, count in counts {
      if count == 1 { uses.increment(key) }
    }
  }

  for end in ends {
    for step in end { _ = uses.swap_remove(step.key(tables)) }
  }

  shared = routes[0].filter(step => uses.get(step.key(tables)) == routes.size)
  shared_keys = Set.of(shared.map(step => step.key(tables)))
  var branch = Branch { shared }, seen = Set<List<Key>>()
  for at, route in routes {
    invariant every value: Text {
      if routes_have_value(routes[..at], value) { branch.has_value(value) }
    }

    invariant every key in shared_keys { branch.says(key) }
    invariant every keys in seen {
      every key in keys { branch.says(key) }
    }

    own = route.filter(step => not shared_keys.has(step.key(tables)))
    if not own.is_empty() and seen.add(own.map(step => step.key(tables))) { branch.own.push(own) }
  }

  branch
}

spec fn Branch.says(self, key: Key) -> Bool {
  every value: Text {
    if key_has_value(key, value) { @has_value(value) }
  }
}
