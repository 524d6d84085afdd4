// Remembers the inner messages, and finds where an outer one copied them.

import ./clauses
import ./english
import ./keys { Spelling, spelling }
import ./phrases { Tables }
import ./quotes
import ./tokens { Token, touches_dashed_path }
import ./values { has_detail, is_detail }

// After following a clause for this many tokens to no end, the search doesn't go back over them.
// That keeps it linear on text that repeats itself, and at worst leaves a copy in.
const longest_false_start = 32

const root = 0

// The clauses of the inner messages, in a trie of their tokens. A clause is known by its last node.
pub type Originals {
  children: Map<(Int, Spelling), Int> = Map(),
  roles: Map<Int, Role> = Map(),
  sequels: Set<(Int, Spelling)> = Set(),  // A clause, and the token that started the next one.
  quotable: Set<Text> = Set(),            // The texts that are copies even in quotes.
}

// What a clause was, in any of the messages that had it.
data Role {
  ends_message: Bool = false,
  ends_cause: Bool = false,
  is_whole_cause: Bool = false,  // A cause's first line counts as all of it.
}

// The last clause of a cause, such as the users of "no such table: users", could be any name. It's
// only taken for the cause if it `is_sequel`, which is the next clause after another copy.
fn Role.is_cause(self, is_sequel: Bool) -> Bool { @is_whole_cause or is_sequel and @ends_cause }

// `whole` is an innermost message that has steps before its cause.
pub type Source = step | cause | whole

// A stretch of a message that copies an inner clause.
pub data Copied { size: Size, is_cause: Bool }

pub fn Originals.new() -> Originals { Originals {} }

// Only a value that's known here can go with a copy.
pub spec fn Originals.knows(self, value: Text) -> Bool {
  @quotable.has(value) or any edge, _ in @children { is_detail(edge.1.text, edge.1.kind, value) }
}

pub fn Originals.add(edit self, message: [Token], source: Source, tables: Tables) {
  claim @knows_only(old self, message)

  all = clauses.split(message)
  is_one_cause = source == :cause
    and (all.size == 1
      or message.first_where(token => token.kind == :separator)?.is_line_break() == true)
  for position, clause in all {
    var node = root
    for at, token in clause {
      invariant @knows_only(old self, message)

      unused = @children.size + 1
      node = @children.get_or_insert((node, spelling(token, tables, is_first: at == 0)), unused)
    }

    if position == 0 and is_one_cause { @roles.get_or_insert(node, Role {}).is_whole_cause = true }
    if all.get(position + 1)?.first() is some(next) {
      @sequels.add((node, spelling(next, tables, is_first: true)))
    } else {
      edit role = @roles.get_or_insert(node, Role {})
      role.ends_message = true
      if source != :step { role.ends_cause = true }
    }
  }
}

pub spec fn Originals.knows_only(self, before: Originals, message: [Token]) -> Bool {
  every value: Text {
    if @knows(value) { before.knows(value) or has_detail(message, value) }
  }
}

// Lets a quoted copy of this text be cut. It has to be a cause exactly as the wording will show it,
// since that's then the only place where the quoted value appears.
pub fn Originals.add_quotable(edit self, cause: Str) { @quotable.add(cause) }

// Returns the copies in a message, by where each starts. They're in order, and none overlaps.
pub fn Originals.copies_in(self, message: [Token], tables: Tables) -> Map<Size, Copied> {
  claim every start, copied in result { @knows_stretch(message, start, copied.size) }

  var found = Map<Size, Copied>(), searched_to = 0, last_end: Size? = none
  for at in 0..message.size {
    if at < searched_to { continue }
    is_sequel = last_end == at - 1 and message[..at].last()?.kind == :separator
    (longest, followed) = @longest_copy(message, at, is_sequel, tables)
    size = longest?.size else 0
    searched_to = at + if followed - size > longest_false_start { followed } else { size }
    if longest is some(copied) {
      found[at] = copied
      last_end = at + size
    }
  }

  found
}

// Whether this one token is a copy of a whole cause.
pub fn Originals.is_lone_cause(self, message: [Token], at: Size, tables: Tables) -> Bool {
  require at < message.size
  claim if result { @knows_stretch(message, at, 1) }

  node = @children.get((root, spelling(message[at], tables, is_first: true))) else return false
  role = @role_of(node)
  role.is_whole_cause
    and may_start_copy(message[..at], 1, tables)
    and role.ends_copy(at, message[at + 1..], tables)
}

pub spec fn Originals.knows_stretch(self, message: [Token], start: Size, size: Size) -> Bool {
  start + size <= message.size and every value: Text {
    if has_detail(message[start..start + size], value) { @knows(value) }
  }
}

// Returns the longest copy that starts here, and how many tokens were followed to find it. The same
// words may well be a part of the layer's own text, as "timeout" is in "failed to set timeout", so
// a copy has to stand apart from it.
fn Originals.longest_copy(
  self,
  message: [Token],
  start: Size,
  is_sequel: Bool,
  tables: Tables,
) -> (Copied?, Size) {
  require start < message.size
  claim result.1 <= message.size - start
  claim if result.0 is some(copied) {
    copied.size <= result.1 and @knows_stretch(message, start, copied.size)
  }

  (before, rest) = (message[..start], message[start..])
  is_quoted_cause = quotes.unquoted(rest[0].text) is some(value) and @quotable.has(value)
  if is_quoted_cause and may_start_copy(before, 1, tables) and may_end_copy(rest[1..], tables) {
    return (Copied { size: 1, is_cause: true }, 1)
  }

  var node = root, longest: Copied? = none, followed: Size = 0
  for at, token in rest {
    invariant every value: Text {
      if has_detail(message[start..start + at], value) { @knows(value) }
    }

    node = @children.get((node, spelling(token, tables, is_first: at == 0))) else break
    followed = at + 1
    role = @role_of(node)
    after = rest[followed..]
    is_copy =
      role.ends_copy(start, after, tables) or not token.is_joint() and @goes_on(node, after, tables)
    if is_copy
        and may_start_copy(before, followed, tables)
        and not is_prefix_in_path(rest[..followed], tables) {
      longest = Copied { size: followed, is_cause: role.is_cause(is_sequel) }
    }
  }

  (longest, followed)
}

// A node in the middle of a clause has no role, and nor do some that end one.
fn Originals.role_of(self, node: Int) -> Role { @roles.get(node) else Role {} }

// Whether a copy that began at `start` can end with this clause, as the inner message did.
fn Role.ends_copy(self, start: Size, after: [Token], tables: Tables) -> Bool {
  if not @ends_message { return false }

  // In "failed to load, giving up", the layer's own words need the step that they follow.
  is_own_opening =
    start == 0 and not @ends_cause and not after.is_empty() and after[0].kind != :separator
  not is_own_opening and may_end_copy(after, tables)
}

// The b.txt in "tried a.txt, b.txt, c.txt" isn't a copy of "b.txt: denied".
fn Originals.goes_on(self, node: Int, after: [Token], tables: Tables) -> Bool {
  next = after.find_where(token => not token.is_joint()) else return false
  next > 0 and @sequels.has((node, spelling(after[next], tables, is_first: true)))
}

// A copy of several words needs nothing before it, as in "upload hit connection reset". But the
// words after "failed to" or "cannot" are the layer's own.
fn may_start_copy(before: [Token], size: Size, tables: Tables) -> Bool {
  last = before.last() else return true
  if last.kind.is_punctuation or tables.connectors.size_at_end(before) > 0 { return true }
  size > 1 and tables.fillers.size_at_end(before) == 0 and not english.is_cannot(last)
}

// An inner message that only says "Error" mustn't take that word from /u/Notes - Error - 2024.txt.
fn is_prefix_in_path(tokens: [Token], tables: Tables) -> Bool {
  tables.is_only_prefix(tokens) and touches_dashed_path(tokens)
}

fn may_end_copy(after: [Token], tables: Tables) -> Bool {
  next = after.first() else return true
  next.kind.is_punctuation or tables.connectors.size_at_start(after) > 0
}
