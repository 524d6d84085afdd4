// Groups sibling failures by the reasons in their causes.

import ./causes { Cause }
import ./keys { Key }
import ./phrases { Tables }
import ./readings { Reading }
import ./values { has_detail }

// `members` are positions among the siblings, in order. `cause` is the first member's, but only its
// reason if the group `lists_subjects`.
pub data Group { cause: Cause, members: List<Size>, lists_subjects: Bool }

// The groups are in the order of their first members.
pub fn by_reason(readings: [Reading]) -> List<Group> {
  claim every group in result {
    is_sound(group.members, readings) and group.shows_cause(readings)
  }

  claim every sibling in 0..readings.size {
    any group in result { group.members.has(sibling) }
  }

  claim every a in 0..result.size {
    every b in 0..a {
      readings[result[a].members[0]].reason().key != readings[result[b].members[0]].reason().key
    }
  }

  claim result.sum(group => group.members.size) == readings.size

  members_by_reason(readings).map(members => Group(members, readings))
}

fn Group.new(members: [Size], readings: [Reading]) -> Group {
  proved require is_sound(members, readings)
  claim result.members == members and result.shows_cause(readings)

  first = readings[members[0]]
  lists_subjects = members.any(member => readings[member].cause.key != first.cause.key)
  Group {
    cause: if lists_subjects { first.reason() } else { first.cause },
    members,
    lists_subjects,
  }
}

fn members_by_reason(readings: [Reading]) -> List<List<Size>> {
  // A group has only siblings whose reasons match, and none of them twice.
  claim every members in result { is_sound(members, readings) }

  // No sibling is lost, and no two groups could have been one.
  claim every sibling in 0..readings.size {
    any members in result { members.has(sibling) }
  }

  claim every a in 0..result.size {
    every b in 0..a {
      readings[result[a][0]].reason().key != readings[result[b][0]].reason().key
    }
  }

  claim result.sum(members => members.size) == readings.size

  var groups = List<List<Size>>(), positions = Map<Key, Size>()
  for sibling, reading in readings {
    invariant every members in groups { is_sound(members, readings[..sibling]) }
    invariant every key, at in positions {
      at < groups.size and readings[groups[at][0]].reason().key == key
    }

    invariant every at, members in groups { positions.get(readings[members[0]].reason().key) == at }
    invariant every done in 0..sibling {
      positions.get(readings[done].reason().key) is some(at) and groups[at].has(done)
    }

    invariant groups.sum(members => members.size) == sibling

    if positions.get(reading.reason().key) is some(position) {
      groups[position].push(sibling)
    } else {
      positions[reading.reason().key] = groups.size
      groups.push([sibling])
    }
  }

  groups
}

pub spec fn is_sound(members: [Size], readings: [Reading]) -> Bool {
  members.size > 0
    and (every member in members { member < readings.size })
    and (every member in members {
      readings[member].reason().key == readings[members[0]].reason().key
    })
    and every at in 1..members.size { members[at - 1] < members[at] }
}

pub spec fn Group.shows_cause(self, readings: [Reading]) -> Bool {
  if not is_sound(@members, readings) { return false }
  first = readings[@members[0]]
  @cause == (if @lists_subjects { first.reason() } else { first.cause })
    and @lists_subjects == any member in @members { readings[member].cause.key != first.cause.key }
}

pub spec fn are_groups_of(groups: [Group], total: Int) -> Bool {
  (every sibling in 0..total {
    any group in groups { group.members.has(sibling) }
  })
    and every group in groups {
      group.members.size > 0 and every member in group.members { member < total }
    }
}

pub spec fn causes_cover(groups: [Group], value: [u8]) -> Bool {
  any group in groups { group.cause.covers(value) }
}

pub spec fn Group.lists(self, readings: [Reading], value: [u8]) -> Bool {
  @lists_subjects and any member in @members {
    member < readings.size and has_detail(readings[member].subject(), value)
  }
}

// The value is in a group's cause, or in a subject that's listed after a count.
pub spec fn account_for(groups: [Group], readings: [Reading], value: [u8]) -> Bool {
  causes_cover(groups, value) or any group in groups { group.lists(readings, value) }
}

// A member's own cause has no value that the groups don't show.
pub spec fn stand_for(groups: [Group], readings: [Reading]) -> Bool {
  every reading in readings {
    every value: Text {
      if reading.cause_has(value) { account_for(groups, readings, value) }
    }
  }
}

pub proof fn keep_every_value(groups: [Group], readings: [Reading], tables: Tables) {
  require every reading in readings { reading.is_consistent(tables) }
  require are_groups_of(groups, readings.size),
    every group in groups { group.shows_cause(readings) }
  claim stand_for(groups, readings)

  prove every group in groups {
    every member in group.members {
      every value: Text {
        if has_detail(readings[member].cause.tokens, value) {
          group.cause.covers(value) or group.lists(readings, value)
        }
      }
    }
  }
}
