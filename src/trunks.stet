// Chooses the *trunk*, which is the steps that lead to every failure and are said once for all.

import ./forks
import ./phrases { Tables }
import ./readings { Reading }
import ./steps { Step, routes_have_detail, steps_have_detail }

// `routes` has each sibling's steps after the `trunk`.
pub data Tree { trunk: List<Step>, routes: List<List<Step>> }

// The trunk is the context, and then the steps that every route starts with.
pub fn choose(
  take context: List<Step>,
  take routes: List<List<Step>>,
  readings: [Reading],
  tables: Tables,
) -> Tree {
  claim result.routes.size == old routes.size
  claim every value: Text {
    if steps_have_detail(old context, value) or routes_have_detail(old routes, value) {
      steps_have_detail(result.trunk, value) or routes_have_detail(result.routes, value)
    }
  }

  // This asks about the whole routes, so that their common start keeps its mentions too.
  is_before_fork = forks.do_routes_fork(routes, readings)
  if is_before_fork { forks.mark_last_as_fork(edit context) }
  trunk = steps.without_repeats(context + take_common_start(edit routes, tables), Set(), tables)
  said = Set.of(forks.without_picks(trunk, is_before_fork).map(step => step.key(tables)))
  for edit route in routes { route = steps.without_repeats(route, said, tables) }
  Tree { trunk, routes }
}

// Removes the steps that every route starts with, and returns them.
fn take_common_start(edit routes: List<List<Step>>, tables: Tables) -> List<Step> {
  claim routes.size == old routes.size
  claim every value: Text {
    if routes_have_detail(old routes, value) {
      routes_have_detail(routes, value) or steps_have_detail(result, value)
    }
  }

  var common = List<Step>()
  for at, step in routes.first() else [] {
    invariant every route in routes {
      at <= route.size and every value: Text {
        if steps_have_detail(route[..at], value) { steps_have_detail(common, value) }
      }
    }

    key = step.key(tables)
    if not routes.all(route => route.get(at)?.key(tables) == key) { break }
    common.push(step)
  }

  for edit route in routes { route.remove_range(0, common.size) }
  common
}
