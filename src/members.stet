// Finishes the route of each member of a group. It loses the mentions that it doesn't need, and
// ends in the member's subject if the group's cause doesn't show that.

import ./groups { Group }
import ./mentions { Antecedents, no_antecedents }
import ./phrases { Tables }
import ./readings { Reading }
import ./steps { Step, routes_have_detail, routes_have_value, steps_have_detail, steps_have_value }
import ./tokens { Token }
import ./values { has_value }

// Returns what each member's subject adds to its route, which is nothing if the cause shows it.
pub fn subject_steps(group: Group, readings: [Reading], tables: Tables) -> List<List<Step>> {
  proved require every member in group.members { member < readings.size }
  claim result.size == group.members.size
  claim every value: Text {
    if group.lists(readings, value) { routes_have_detail(result, value) }
  }

  group.members.map(member => {
    if group.lists_subjects { steps.steps_of(readings[member].subject(), tables) } else { [] }
  })
}

// `routes` has an item for every sibling, while `subjects` and the result have one for each member.
pub fn finished_routes(
  group: Group,
  routes: [List<Step>],
  subjects: [List<Step>],
  before: Antecedents,
  tables: Tables,
) -> List<List<Step>> {
  proved require every member in group.members { member < routes.size }
  proved require subjects.size == group.members.size
  claim every value: Text {
    if routes_have_detail(subjects, value) { routes_have_value(result, value) }
  }

  claim result.size == group.members.size
  claim every member in group.members {
    every value: Text {
      if steps_have_detail(routes[member], value) {
        routes_have_value(result, value) or before.has(value) or group.cause.covers(value)
      }
    }
  }

  List.filled_by(subjects.size, at => {
    finished_route(routes[group.members[at]], subjects[at], before, group.cause.tokens, tables)
  })
}

fn finished_route(
  route: [Step],
  subject: [Step],
  before: Antecedents,
  cause: [Token],
  tables: Tables,
) -> List<Step> {
  claim every value: Text {
    if steps_have_detail(subject, value) { steps_have_value(result, value) }
  }

  claim every value: Text {
    if steps_have_detail(route, value) {
      steps_have_value(result, value) or before.has(value) or has_value(cause, value)
    }
  }

  if subject.is_empty() { return mentions.cut_and_merge(route, before, cause, tables) }
  others = steps.without_repeats(route, Set.of(subject.map(step => step.key(tables))), tables)
  leading = mentions.cut_and_merge(others, before, cause, tables)

  // The subject tells this member from the others, so it's only left to one of its own steps, and
  // never to the trunk or the cause.
  mentions.cut_and_merge(leading + subject, no_antecedents, [], tables)
}
