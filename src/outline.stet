// Decides which steps the wordings have, and where each of them goes. There are four stages:
// 1. `routes` reads the context and each sibling as a route of steps.
// 2. `trunks` chooses the trunk, which is the steps that are said once for all the siblings.
// 3. `members` finishes each sibling's route, by placing its mentions and its subject.
// 4. `branches` joins the routes of each group's members into one branch.

import ./branches { Branch, branch_of }
import ./forks
import ./groups { Group, account_for, are_groups_of, causes_cover, stand_for }
import ./members { finished_routes, subject_steps }
import ./mentions { Antecedents, no_antecedents }
import ./phrases { Tables }
import ./readings { Reading }
import ./routes { context_route, layers_have, sibling_routes }
import ./steps { Step, routes_have_detail, steps_have_detail, steps_have_value }
import ./tokens { Token }
import ./trunks { Tree }
import ./values { messages_have }

// The `trunk` leads to every failure, and each group has a branch from there to its cause.
pub data Outline { trunk: List<Step> = [], branches: List<Branch> = [] }

// The short wording has nothing before its causes but the `headline`.
pub data Plan { headline: Step?, full: Outline }

pub spec fn Outline.has_value(self, value: [u8]) -> Bool {
  steps_have_value(@trunk, value) or any branch in @branches { branch.has_value(value) }
}

// `readings` has each sibling's innermost message as its own layers would have copied it.
pub fn plan(
  context: [Text],
  siblings: [List<Text>],
  readings: [Reading],
  groups: [Group],
  tables: Tables,
) -> Plan {
  proved require are_groups_of(groups, siblings.size)
  proved require readings.size == siblings.size, stand_for(groups, readings)
  claim result.full.branches.size == groups.size
  claim every at, group in groups { result.full.branches[at].suits(group) }
  claim every value: Text {
    if messages_have(context, value)
        or layers_have(siblings, readings, value)
        or account_for(groups, readings, value) {
      result.full.has_value(value) or causes_cover(groups, value)
    }
  }

  tree = trunks.choose(
    context_route(context, siblings, readings, groups, tables),
    sibling_routes(siblings, readings, groups, tables),
    readings,
    tables,
  )

  trunk = finished_trunk(tree, groups, tables)
  before = antecedents(trunk, tree.routes, readings, tables)
  Plan {
    headline: headline(tree.trunk, groups, tables),
    full: Outline { trunk, branches: branches_for(groups, tree.routes, readings, before, tables) },
  }
}

// Returns the trunk without the mentions that it doesn't need.
fn finished_trunk(tree: Tree, groups: [Group], tables: Tables) -> List<Step> {
  claim every value: Text {
    if steps_have_detail(tree.trunk, value) {
      steps_have_value(result, value) or causes_cover(groups, value)
    }
  }

  // A cause can only stand in for a mention in the trunk if it's all that follows the trunk.
  is_direct = tree.routes.all(route => route.is_empty())
  cause: [Token] = if is_direct { sole_cause(groups) } else { [] }
  mentions.cut_and_merge(tree.trunk, no_antecedents, cause, tables)
}

// Returns what the routes may leave to the trunk to mention.
fn antecedents(
  trunk: [Step],
  routes: [List<Step>],
  readings: [Reading],
  tables: Tables,
) -> Antecedents {
  claim every value: Text {
    if result.has(value) { steps_have_value(trunk, value) }
  }

  // `trunks` asked this of the whole routes. What's left of them may no longer fork, if only their
  // common start named something else.
  if forks.do_routes_fork(routes, readings) { return no_antecedents }
  mentions.antecedents_in(trunk, tables)
}

// Finishes the routes of each group's members, and joins them into its branch.
fn branches_for(
  groups: [Group],
  routes: [List<Step>],
  readings: [Reading],
  before: Antecedents,
  tables: Tables,
) -> List<Branch> {
  proved require are_groups_of(groups, routes.size), readings.size == routes.size
  claim result.size == groups.size
  claim every at, group in groups { result[at].suits(group) }
  claim every value: Text {
    if routes_have_detail(routes, value) or account_for(groups, readings, value) {
      (any branch in result { branch.has_value(value) })
        or before.has(value)
        or causes_cover(groups, value)
    }
  }

  groups.map(group => {
    subjects = subject_steps(group, readings, tables)
    branch_of(finished_routes(group, routes, subjects, before, tables), subjects, tables)
  })
}

// The outermost step says what failed, unless it's one word, such as a program's name.
fn headline(trunk: [Step], groups: [Group], tables: Tables) -> Step? {
  at = trunk.find_where(step => step.filler.size + step.body.size > 1) else 0
  step = trunk[at..].first_items(1)
  mentions.cut_and_merge(step, no_antecedents, sole_cause(groups), tables).first()
}

// Returns no tokens if there are several causes, since none of them can stand in for a mention.
fn sole_cause(groups: [Group]) -> [Token] {
  if groups is [group] { group.cause.tokens } else { [] }
}
