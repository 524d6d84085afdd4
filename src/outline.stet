// Decides which steps the wordings have, and where each of them goes.

import ./causes
import ./groups { Group, are_groups_of }
import ./keys { Key }
import ./layers { Beneath }
import ./mentions
import ./phrases { Tables }
import ./steps { Step }
import ./tokens { Token }

// The `trunk` leads to every failure, and each group has a branch from there to its cause.
pub data Outline { trunk: List<Step> = [], branches: List<Branch> = [] }

// Every member went through the `shared` steps. `own` has each member's other steps, if it has any.
pub data Branch { shared: List<Step> = [], own: List<List<Step>> = [] }

pub data Outlines { short: Outline, full: Outline }

pub fn plan(context: [Text], siblings: [List<Text>], groups: [Group], tables: Tables) -> Outlines {
  proved require are_groups_of(groups, siblings.size)
  claim result.short.branches.size == groups.size and result.full.branches.size == groups.size

  var routes = sibling_steps(siblings, groups, tables)
  outer = context_steps(context, siblings, groups, tables) + take_common_start(edit routes, tables)
  trunk = steps.without_repeats(outer, Set(), tables)
  in_trunk = Set.of(trunk.map(step => step.key(tables)))
  for edit route in routes { route = steps.without_repeats(route, in_trunk, tables) }

  // A cause can only stand in for a mention in the trunk if it's all that follows the trunk.
  sole_cause: [Token] = if groups is [group] { group.cause.tokens } else { [] }
  is_direct = routes.all(route => route.is_empty())
  full_trunk = tidied(trunk, mentions.no_subjects, if is_direct { sole_cause } else { [] }, tables)
  subjects = mentions.last_subjects(full_trunk)
  branches = groups.map(group => {
    own = group.members.map(at => tidied(routes[at], subjects, group.cause.tokens, tables))
    branch_of(own, tables)
  })

  Outlines {
    short: Outline {
      trunk: tidied(headline(trunk), mentions.no_subjects, sole_cause, tables),
      branches: List.filled(groups.size, Branch {}),
    },
    full: Outline { trunk: full_trunk, branches },
  }
}

// Returns the steps from each sibling's outermost message to its cause.
fn sibling_steps(siblings: [List<Text>], groups: [Group], tables: Tables) -> List<List<Step>> {
  proved require are_groups_of(groups, siblings.size)
  claim result.size == siblings.size

  var routes = List.filled(siblings.size, List<Step>())
  for group in groups {
    for member in group.members {
      var beneath = Beneath()
      beneath.add_cause(group.cause, tables)
      routes[member] = beneath.read_layers(causes.layers_above(siblings[member]), tables)
    }
  }

  routes
}

// The context may have copied from any of the siblings.
fn context_steps(
  context: [Text],
  siblings: [List<Text>],
  groups: [Group],
  tables: Tables,
) -> List<Step> {
  if context.is_empty() { return [] }
  var beneath = Beneath()
  for group in groups { beneath.add_cause(group.cause, tables) }
  for messages in siblings {
    for message in causes.layers_above(messages) { beneath.add_layer(message, tables) }
  }

  beneath.read_layers(context, tables)
}

// Removes the steps that every route starts with, and returns them.
fn take_common_start(edit routes: List<List<Step>>, tables: Tables) -> List<Step> {
  var common = List<Step>()
  for at, step in routes.first() else [] {
    key = step.key(tables)
    if not routes.all(route => route.get(at)?.key(tables) == key) { break }
    common.push(step)
  }

  for edit route in routes { route.remove_range(0, common.size) }
  common
}

fn tidied(route: [Step], before: mentions.Subjects, cause: [Token], tables: Tables) -> List<Step> {
  steps.merge_neighbors(mentions.keep_best(route, before, cause, tables), tables)
}

// The outermost step says what failed, unless it's one word, such as a program's name.
fn headline(trunk: [Step]) -> [Step] {
  at = trunk.find_where(step => step.filler.size + step.body.size > 1) else 0
  trunk[at..].first_items(1)
}

fn branch_of(routes: [List<Step>], tables: Tables) -> Branch {
  require routes.size > 0

  if routes is [route] { return Branch { shared: route } }
  var uses = Map<Key, Int>()
  for route in routes {
    for key in Set.of(route.map(step => step.key(tables))) { uses.increment(key) }
  }

  shared_keys = Set.of(uses.keys().filter(key => uses.get(key) == routes.size))
  var branch = Branch {}, seen = Set<List<Key>>()
  branch.shared = routes[0].filter(step => shared_keys.has(step.key(tables)))
  for route in routes {
    own = route.filter(step => not shared_keys.has(step.key(tables)))
    if not own.is_empty() and seen.add(own.map(step => step.key(tables))) { branch.own.push(own) }
  }

  branch
}
