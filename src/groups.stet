// Groups sibling failures by their causes.

import ./causes { Cause }
import ./keys { Key }
import ./readings { Reading }
import ./values { has_value }

// `members` are positions among the siblings, in order. `cause` is the first member's.
pub data Group { cause: Cause, members: List<Size> }

// The groups are in the order of their first members.
pub fn by_cause(readings: [Reading]) -> List<Group> {
  // A group has only siblings whose causes match its own, and none of them twice.
  claim every group in result { is_sound(group, readings) }

  // No sibling is lost, and no two groups could have been one.
  claim every sibling in 0..readings.size {
    any group in result { group.members.has(sibling) }
  }

  claim every a in 0..result.size {
    every b in 0..a { result[a].cause.key != result[b].cause.key }
  }

  claim result.sum(group => group.members.size) == readings.size

  var groups = List<Group>(), positions = Map<Key, Size>()
  for sibling, reading in readings {
    invariant every group in groups { is_sound(group, readings[..sibling]) }
    invariant every key, at in positions { at < groups.size and groups[at].cause.key == key }
    invariant every at, group in groups { positions.get(group.cause.key) == at }
    invariant every done in 0..sibling {
      positions.get(readings[done].cause.key) is some(at) and groups[at].members.has(done)
    }

    invariant groups.sum(group => group.members.size) == sibling

    cause = reading.cause
    if positions.get(cause.key) is some(position) {
      groups[position].members.push(sibling)
    } else {
      positions[cause.key] = groups.size
      groups.push(Group { cause, members: [sibling] })
    }
  }

  groups
}

pub spec fn is_sound(group: Group, readings: [Reading]) -> Bool {
  members = group.members
  members.size > 0
    and (every member in members {
      member < readings.size and readings[member].cause.key == group.cause.key
    })
    and readings[members[0]].cause == group.cause
    and every at in 1..members.size { members[at - 1] < members[at] }
}

pub spec fn are_groups_of(groups: [Group], total: Int) -> Bool {
  (every sibling in 0..total {
    any group in groups { group.members.has(sibling) }
  })
    and every group in groups {
      group.members.size > 0 and every member in group.members { member < total }
    }
}

pub spec fn causes_cover(groups: [Group], value: [u8]) -> Bool {
  any group in groups { group.cause.covers(value) }
}

// A member's own cause has no value that the groups don't show.
pub spec fn stand_for(groups: [Group], readings: [Reading]) -> Bool {
  every reading in readings {
    every value: Text {
      if has_value(reading.cause.tokens, value) { causes_cover(groups, value) }
    }
  }
}
