// Finds the text that a layer copied from the layers beneath it, and cuts it out.

import ./clauses
import ./gaps { Fate }
import ./items { Repeat }
import ./keys { Spelling, spelling }
import ./phrases { Tables }
import ./quotes
import ./tokens { Token, touches_dashed_path }
import ./values { has_detail, is_detail }

// After following a clause for this many tokens to no end, the search doesn't go back over them.
// That keeps it linear on text that repeats itself, and at worst leaves a copy in.
const longest_false_start = 32

const root = 0

// The clauses of the inner layers, in a trie of their tokens. A clause that ends its message has
// its last node in `message_ends`. Any other has it in `sequels`, with the token that came next.
// One that's a whole cause, or its first line, has it in `cause_lines` too.
pub type Originals {
  children: Map<(Int, Spelling), Int> = Map(),
  message_ends: Map<Int, Source> = Map(),
  sequels: Set<(Int, Spelling)> = Set(),
  cause_lines: Set<Int> = Set(),
  causes: Set<Text> = Set(),
}

// `whole` is an innermost message that has steps before its cause.
pub type Source = step | cause | whole

// `copy_size` is 0 if no copy was found. `followed` counts the tokens that were looked at.
data Search { copy_size: Size, followed: Size, is_cause: Bool = false }

pub fn Originals.new() -> Originals { Originals {} }

// Only a value that's known here can go with a copy.
pub spec fn Originals.knows(self, value: Text) -> Bool {
  @causes.has(value) or any edge, _ in @children { is_detail(edge.1.text, edge.1.kind, value) }
}

pub fn Originals.add(edit self, message: [Token], source: Source, tables: Tables) {
  claim @knows_only(old self, message)

  all = clauses.split(message)
  is_one_cause = source == :cause
    and (all.size == 1
      or message.first_where(token => token.kind == :separator)?.is_line_break() == true)
  for position, clause in all {
    var node = root
    for at, token in clause {
      invariant @knows_only(old self, message)

      unused = @children.size + 1
      node = @children.get_or_insert((node, spelling(token, tables, is_first: at == 0)), unused)
    }

    if position == 0 and is_one_cause { @cause_lines.add(node) }
    if all.get(position + 1)?.first() is some(next) {
      @sequels.add((node, spelling(next, tables, is_first: true)))
    } else if source != :step or not @message_ends.has(node) {
      @message_ends[node] = source
    }
  }
}

pub spec fn Originals.knows_only(self, before: Originals, message: [Token]) -> Bool {
  every value: Text {
    if @knows(value) { before.knows(value) or has_detail(message, value) }
  }
}

// Lets a quoted copy of this text be cut. It has to be a cause exactly as the wording will show it,
// since that's then the only place where the quoted value appears.
pub fn Originals.add_quotable(edit self, cause: Str) { @causes.add(cause) }

// Returns the message without its copies, or the words and punctuation that led up to them.
pub fn Originals.cut_from(self, message: [Token], tables: Tables) -> List<Token> {
  claim every value: Text {
    if has_detail(message, value) { has_detail(result, value) or @knows(value) }
  }

  found = @copies_in(message, tables)
  gaps.close_all(message, @fates_of(message, found, tables), tables)
}

// Every copy that was `found` goes, except for the names that a list needs.
fn Originals.fates_of(
  self,
  message: [Token],
  found: Map<Size, Repeat>,
  tables: Tables,
) -> List<Fate> {
  proved require every start, repeat in found { @knows_stretch(message, start, repeat.size) }
  claim gaps.are_fates_of(result, message)
  claim every at, fate in result {
    if fate is :starts_cut(size) { @knows_stretch(message, at, size) }
  }

  listed = items.to_keep(message, found, tables)
  var fates = if listed.is_empty() {
    List.filled(message.size, Fate.stays)
  } else {
    on_one_line(message)
  }

  for start, repeat in found {
    kept = min(listed.get(start) else 0, repeat.size)
    if kept < repeat.size { fates[start + kept] = :starts_cut(repeat.size - kept) }

    // A copy such as "db, timeout" has several items, and one of them may be a cause.
    for at in start..start + kept {
      if @is_lone_cause(message, at, tables) { fates[at] = :starts_cut(1) }
    }
  }

  fates
}

// Unwraps the line breaks after each comma, since every line of a list would be a step of its own.
fn on_one_line(message: [Token]) -> List<Fate> {
  claim gaps.are_fates_of(result, message)
  claim every fate in result { fate is not :starts_cut(_) }

  var fates = List<Fate>(), is_after_comma = false
  for token in message {
    fates.push(if is_after_comma and token.is_line_break() { :unwrapped } else { :stays })
    if not token.is_line_break() { is_after_comma = token.is_comma() }
  }

  fates
}

fn Originals.is_lone_cause(self, message: [Token], at: Size, tables: Tables) -> Bool {
  require at < message.size
  claim if result { @knows_stretch(message, at, 1) }

  node = @children.get((root, spelling(message[at], tables, is_first: true))) else return false
  @cause_lines.has(node)
    and may_start_copy(message[..at], 1, tables)
    and @ends_message(node, at, message[at + 1..], tables)
}

fn Originals.copies_in(self, message: [Token], tables: Tables) -> Map<Size, Repeat> {
  claim every start, repeat in result { @knows_stretch(message, start, repeat.size) }

  var found = Map<Size, Repeat>(), searched_to = 0, last_end: Size? = none
  for at in 0..message.size {
    if at < searched_to { continue }
    is_sequel = last_end == at - 1 and message[..at].last()?.kind == :separator
    search = @search(message, at, is_sequel, tables)
    is_false_start = search.followed - search.copy_size > longest_false_start
    searched_to = at + if is_false_start { search.followed } else { search.copy_size }
    if search.copy_size > 0 {
      found[at] = Repeat { size: search.copy_size, is_cause: search.is_cause }
      last_end = at + search.copy_size
    }
  }

  found
}

spec fn Originals.knows_stretch(self, message: [Token], start: Size, size: Size) -> Bool {
  start + size <= message.size and every value: Text {
    if has_detail(message[start..start + size], value) { @knows(value) }
  }
}

// Looks for the longest copy that starts here. The same words may well be a part of the layer's own
// text, as "timeout" is in "failed to set timeout", so a copy has to stand apart from it. It
// `is_sequel` if it's the next clause after another copy.
fn Originals.search(
  self,
  message: [Token],
  start: Size,
  is_sequel: Bool,
  tables: Tables,
) -> Search {
  require start < message.size
  claim result.copy_size <= result.followed <= message.size - start
  claim every value: Text {
    if has_detail(message[start..start + result.copy_size], value) { @knows(value) }
  }

  (before, rest) = (message[..start], message[start..])
  is_quoted_cause = quotes.unquoted(rest[0].text) is some(value) and @causes.has(value)
  if is_quoted_cause and may_start_copy(before, 1, tables) and may_end_copy(rest[1..], tables) {
    return Search { copy_size: 1, followed: 1, is_cause: true }
  }

  var node = root, search = Search { copy_size: 0, followed: 0 }
  for at, token in rest {
    invariant every value: Text {
      if has_detail(message[start..start + at], value) { @knows(value) }
    }

    node = @children.get((node, spelling(token, tables, is_first: at == 0))) else break
    search.followed = at + 1
    after = rest[at + 1..]
    is_copy = @ends_message(node, start, after, tables)
      or not token.is_joint() and @goes_on(node, after, tables)
    if is_copy
        and may_start_copy(before, at + 1, tables)
        and not is_prefix_in_path(rest[..=at], tables) {
      search.copy_size = at + 1
      search.is_cause =
        @cause_lines.has(node) or is_sequel and @message_ends.get(node) is some(:cause | :whole)
    }
  }

  search
}

fn Originals.ends_message(self, node: Int, start: Size, after: [Token], tables: Tables) -> Bool {
  source = @message_ends.get(node) else return false

  // In "failed to load, giving up", the layer's own words need the step that they follow.
  is_own_opening =
    start == 0 and source == :step and not after.is_empty() and after[0].kind != :separator
  not is_own_opening and may_end_copy(after, tables)
}

// The b.txt in "tried a.txt, b.txt, c.txt" isn't a copy of "b.txt: denied".
fn Originals.goes_on(self, node: Int, after: [Token], tables: Tables) -> Bool {
  next = after.find_where(token => not token.is_joint()) else return false
  next > 0 and @sequels.has((node, spelling(after[next], tables, is_first: true)))
}

// A copy of several words needs nothing before it, as in "upload hit connection reset". But the
// words after "failed to" or "cannot" are the layer's own.
fn may_start_copy(before: [Token], size: Size, tables: Tables) -> Bool {
  last = before.last() else return true
  if last.kind.is_punctuation or tables.connectors.size_at_end(before) > 0 { return true }
  size > 1
    and tables.fillers.size_at_end(before) == 0
    and last.text.lower_ascii() is not ("cannot" | "can't")
}

// An inner message that only says "Error" mustn't take that word from /u/Notes - Error - 2024.txt.
fn is_prefix_in_path(tokens: [Token], tables: Tables) -> Bool {
  tables.is_only_prefix(tokens) and touches_dashed_path(tokens)
}

fn may_end_copy(after: [Token], tables: Tables) -> Bool {
  next = after.first() else return true
  next.kind.is_punctuation or tables.connectors.size_at_start(after) > 0
}
