// Builds a group's *branch*, which leads from the trunk to its cause, out of its members' routes.

import ./groups { Group }
import ./keys { Key, key_has_value }
import ./phrases { Tables }
import ./steps { Step, routes_have_value, steps_have_value }

// Every member went through the `shared` steps. `own` has each member's other steps, if it has any.
pub data Branch { shared: List<Step> = [], own: List<List<Step>> = [] }

pub spec fn Branch.has_value(self, value: [u8]) -> Bool {
  steps_have_value(@shared, value) or routes_have_value(@own, value)
}

pub spec fn Branch.has_no_steps(self) -> Bool { @shared.is_empty() and @own.is_empty() }

// Only merged failures get a list of what each was doing.
pub spec fn Branch.suits(self, group: Group) -> Bool { group.members.size > 1 or @own.is_empty() }

// `routes` and `subjects` have an item for each member. A subject isn't shared even if every member
// has it, since it belongs in the list after the count.
pub fn branch_of(routes: [List<Step>], subjects: [List<Step>], tables: Tables) -> Branch {
  require routes.size > 0
  claim routes.size > 1 or result.own.is_empty()
  claim every value: Text {
    if routes_have_value(routes, value) { result.has_value(value) }
  }

  if routes is [route] { return Branch { shared: route } }
  var uses = Map<Key, Int>()
  for route in routes {
    // A step that a route has twice isn't shared, since its second place says what failed.
    var counts = Map<Key, Int>()
    for step in route { counts.increment(step.key(tables)) }
    for key, count in counts {
      if count == 1 { uses.increment(key) }
    }
  }

  for subject in subjects {
    for step in subject { _ = uses.swap_remove(step.key(tables)) }
  }

  shared = routes[0].filter(step => uses.get(step.key(tables)) == routes.size)
  shared_keys = Set.of(shared.map(step => step.key(tables)))
  var branch = Branch { shared }, seen = Set<List<Key>>()
  for at, route in routes {
    invariant every value: Text {
      if routes_have_value(routes[..at], value) { branch.has_value(value) }
    }

    invariant every key in shared_keys { branch.says(key) }
    invariant every keys in seen {
      every key in keys { branch.says(key) }
    }

    own = route.filter(step => not shared_keys.has(step.key(tables)))
    if not own.is_empty() and seen.add(own.map(step => step.key(tables))) { branch.own.push(own) }
  }

  branch
}

spec fn Branch.says(self, key: Key) -> Bool {
  every value: Text {
    if key_has_value(key, value) { @has_value(value) }
  }
}
