// Reads the messages as routes. A *route* is the steps from a chain's outermost message to its
// cause, without what each layer copied from those beneath it.

import ./causes
import ./groups { Group, account_for, are_groups_of, stand_for }
import ./layers { Beneath }
import ./phrases { Tables }
import ./readings { Reading }
import ./steps { Step, routes_have_detail, steps_have_detail }
import ./values { has_detail, messages_have }

// The value is somewhere before a sibling's cause.
pub spec fn layers_have(siblings: [List<Text>], readings: [Reading], value: [u8]) -> Bool {
  (any messages in siblings { messages_have(causes.layers_above(messages), value) })
    or any reading in readings { has_detail(reading.lead, value) }
}

// Returns each sibling's route, in the siblings' order.
pub fn sibling_routes(
  siblings: [List<Text>],
  readings: [Reading],
  groups: [Group],
  tables: Tables,
) -> List<List<Step>> {
  proved require are_groups_of(groups, siblings.size)
  proved require readings.size == siblings.size, stand_for(groups, readings)
  claim result.size == siblings.size
  claim every value: Text {
    if layers_have(siblings, readings, value) {
      routes_have_detail(result, value) or account_for(groups, readings, value)
    }
  }

  var routes = List.filled(siblings.size, List<Step>())
  for at, group in groups {
    invariant every done in groups[..at] {
      are_read(done.members, routes, siblings, readings, groups)
    }

    for member in group.members {
      routes[member] = route_of(siblings[member], readings[member], group, tables)
    }
  }

  routes
}

fn route_of(messages: [Text], reading: Reading, group: Group, tables: Tables) -> List<Step> {
  claim every value: Text {
    if messages_have(causes.layers_above(messages), value) or has_detail(reading.lead, value) {
      steps_have_detail(result, value) or reading.cause_has(value) or group.cause.covers(value)
    }
  }

  var beneath = Beneath()
  beneath.add_cause(reading.cause, tables)
  if group.lists_subjects { beneath.add_cause(reading.reason(), tables) }
  own_text = if group.lists_subjects { reading.reason().text } else { reading.cause.text }
  if own_text == group.cause.text { beneath.add_quotable(group.cause.text) }
  prove every value: Text {
    if beneath.knows(value) { reading.cause_has(value) or group.cause.text == value }
  }

  lead = beneath.read_lead(reading, tables)

  beneath.read_layers(causes.layers_above(messages), lead, tables)
}

spec fn are_read(
  members: [Size],
  routes: [List<Step>],
  siblings: [List<Text>],
  readings: [Reading],
  groups: [Group],
) -> Bool {
  every member in members {
    member < min(routes.size, siblings.size) and member < readings.size and every value: Text {
      if messages_have(causes.layers_above(siblings[member]), value)
          or has_detail(readings[member].lead, value) {
        steps_have_detail(routes[member], value) or account_for(groups, readings, value)
      }
    }
  }
}

// The context may have copied from any of the siblings.
pub fn context_route(
  context: [Text],
  siblings: [List<Text>],
  readings: [Reading],
  groups: [Group],
  tables: Tables,
) -> List<Step> {
  proved require stand_for(groups, readings)
  claim every value: Text {
    if messages_have(context, value) {
      steps_have_detail(result, value)
        or layers_have(siblings, readings, value)
        or account_for(groups, readings, value)
    }
  }

  if context.is_empty() { return [] }
  var beneath = Beneath()
  for reading in readings {
    beneath.add_cause(reading.cause, tables)
    beneath.add_lead(reading, tables)
  }

  for group in groups {
    if group.lists_subjects { beneath.add_cause(group.cause, tables) }
    beneath.add_quotable(group.cause.text)
  }

  for messages in siblings {
    invariant knows_only(beneath, siblings, readings, groups)

    for message in causes.layers_above(messages) { beneath.add_layer(message, tables) }
  }

  beneath.read_layers(context, [], tables)
}

spec fn knows_only(
  beneath: Beneath,
  siblings: [List<Text>],
  readings: [Reading],
  groups: [Group],
) -> Bool {
  every value: Text {
    if beneath.knows(value) {
      layers_have(siblings, readings, value) or account_for(groups, readings, value)
    }
  }
}
