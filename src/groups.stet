// Groups sibling failures by their causes.

import ./causes { Cause }
import ./clauses { Key }

// `members` are positions among the siblings, in order. `cause` is the first member's.
pub data Group { cause: Cause, members: List<Size> }

// The groups are in the order of their first members.
pub fn by_cause(causes: [Cause]) -> List<Group> {
  var groups = List<Group>(), positions = Map<Key, Size>()
  for sibling, cause in causes {
    if positions.get(cause.key) is some(position) {
      groups[position].members.push(sibling)
    } else {
      positions[cause.key] = groups.size
      groups.push(Group { cause, members: [sibling] })
    }
  }

  groups
}
