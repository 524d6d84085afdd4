// Reads the lists in a message, as in "failed to deploy web, db, cache", to find their names.
//
// Only those that failed are repeated further in, so a list that lost them would blame the others.

import ./english
import ./originals { Copied }
import ./phrases { Tables }
import ./spans
import ./tokens { Token }

// The tokens at the start of a copy that name an item, such as the db of "db: 503".
pub data Name { start: Size, size: Size }

// What a list is made of. A copy is either a `name`, which may have to stay, or an `other_copy`.
type Piece = nothing | comma | own_text | other_copy | name(Name)

// What's been read of one list. `names` has those that are beside a comma.
type Row { last: Piece = :nothing, names: List<Name> = [], has_own_item: Bool = false }

fn Row.add(edit self, piece: Piece) {
  item: Piece = if piece == :comma { @last } else if @last == :comma { piece } else { :nothing }
  if item == :own_text { @has_own_item = true }
  if item is :name(name) { @names.push(name) }
  @last = piece
}

// Returns what a copy would be as the next piece of this list. `rest` is the message from its
// start.
fn Row.piece_for(self, rest: [Token], start: Size, copied: Copied, tables: Tables) -> Piece {
  if copied.is_cause { return :other_copy }
  all = rest.first_items(copied.size)
  item = if @last == :comma { before_colon(all) } else { all }

  // The first name may come with the words that lead up to its list, as in "deploy web".
  opens_list = @last != :comma and lists_another(rest[all.size..], tables)
  if opens_list or are_names(item, tables) {
    :name(Name { start, size: item.size })
  } else {
    :other_copy
  }
}

// A list goes on past a line break after a comma, and past the colon of "web, db: busy, cache".
fn Row.is_ended_by(self, joint: Token, is_before_copy: Bool) -> Bool {
  if @last == :comma { return not joint.is_line_break() }
  not (joint.text == ":" and @has_own_item and @last != :own_text and is_before_copy)
}

// Returns the copied names that have to stay, since their list has an item of the layer's own. Like
// the copies, they go by where they start.
pub fn names_to_keep(
  message: [Token],
  copies: Map<Size, Copied>,
  tables: Tables,
) -> Map<Size, Name> {
  needed = rows_in(message, copies, tables).filter(row => row.has_own_item)
  Map.of(needed.flat_map(row => copy row.names), name => (name.start, name))
}

// Reads all of the message as lists, though most have just one item. A list in brackets is apart
// from the one around it.
fn rows_in(message: [Token], copies: Map<Size, Copied>, tables: Tables) -> List<Row> {
  var row = Row {}, outer = List<Row>(), ended = List<Row>(), copy_end = 0
  for at, token in message {
    if at < copy_end { continue }
    is_before_copy = copies.has(at + 1)
    if copies.get(at) is some(copied) {
      copy_end = at + copied.size
      row.add(row.piece_for(message[at..], at, copied, tables))
    } else if token.is_comma() {
      row.add(:comma)
    } else if token.kind == :open {
      if row.last is :nothing | :comma and not is_before_copy { row.add(:own_text) }
      outer.push(replace(edit row, Row {}))
    } else if token.kind == :close and outer.pop() is some(around) {
      ended.push(replace(edit row, around))
    } else if not token.is_joint() {
      row.add(:own_text)
    } else if row.is_ended_by(token, is_before_copy) {
      ended.push(replace(edit row, Row {}))
    }
  }

  ended + outer + [row]
}

// Whether the token at `at` comes right after a comma or an "and", or a name is listed after it.
pub fn is_listed(clause: [Token], at: Size, tables: Tables) -> Bool {
  require at < clause.size

  at > 0 and parts_items(clause[at - 1], tables) or lists_another(clause[at + 1..], tables)
}

fn lists_another(after: [Token], tables: Tables) -> Bool {
  // At most a comma and an "and" come before the name.
  start = after.first_items(3).find_where(token => not parts_items(token, tables)) else return false
  start > 0
    and not after[start].kind.is_punctuation
    and ends_item(after_name(after[start..]), tables)
}

fn ends_item(rest: [Token], tables: Tables) -> Bool {
  next = rest.first() else return true
  next.kind.is_punctuation or parts_items(next, tables) or tables.connectors.size_at_start(rest) > 0
}

// One inner message may name several of the items, as "db, cache" does.
pub fn are_names(tokens: [Token], tables: Tables) -> Bool {
  tokens
    .split_where(token => parts_items(token, tables))
    .all(item => after_name(item).all(token => token.kind == :close))
}

// A name is one token, or a path with spaces.
fn after_name(tokens: [Token]) -> [Token] {
  if tokens.is_empty() { tokens } else { tokens[max(spans.first_path_size(tokens), 1)..] }
}

fn parts_items(token: Token, tables: Tables) -> Bool {
  token.is_comma() or token.text == tables.last_joiner or english.is_or(token)
}

fn before_colon(tokens: [Token]) -> [Token] {
  tokens[..tokens.find_where(token => token.kind == :separator) else tokens.size]
}
