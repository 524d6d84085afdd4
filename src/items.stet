// Finds the names that are items of a list, as in "failed to deploy web, db, cache".
//
// Only those that failed are repeated further in, so a list that lost them would blame the others.

import ./phrases { Tables }
import ./spans
import ./tokens { Token }

// A stretch of a message that repeats an inner one.
pub data Repeat { size: Size, is_cause: Bool }

// What a list is made of. A name is a repeat that may have to stay, and is known by its start.
type Piece = nothing | comma | own_text | repeat | name(Size, Size)

// What's been read of one list. `names` has the start and size of each that's beside a comma.
type Row { last: Piece = :nothing, names: List<(Size, Size)> = [], has_own_item: Bool = false }

fn Row.add(edit self, piece: Piece) {
  item: Piece = if piece == :comma { @last } else if @last == :comma { piece } else { :nothing }
  if item == :own_text { @has_own_item = true }
  if item is :name(start, size) { @names.push((start, size)) }
  @last = piece
}

// A list goes on past a line break after a comma, and past the colon of "web, db: busy, cache".
fn Row.is_ended_by(self, joint: Token, is_before_repeat: Bool) -> Bool {
  if @last == :comma { return not joint.is_line_break() }
  not (joint.text == ":" and @has_own_item and @last != :own_text and is_before_repeat)
}

// Returns how many tokens have to stay at the start of a repeat, for each that's a name in a list
// with an item of the layer's own. Both maps go by where a repeat starts.
pub fn to_keep(message: [Token], repeats: Map<Size, Repeat>, tables: Tables) -> Map<Size, Size> {
  var row = Row {}, outer = List<Row>(), ended = List<Row>(), repeat_end = 0
  for at, token in message {
    if at < repeat_end { continue }
    is_before_repeat = repeats.has(at + 1)
    if repeats.get(at) is some(repeat) {
      repeat_end = at + repeat.size
      all = message[at..].first_items(repeat.size)
      item = if row.last == :comma { before_colon(all) } else { all }

      // The first name may come with the words that lead up to its list, as in "deploy web".
      opens_list = row.last != :comma and lists_another(message[at..][all.size..], tables)
      is_name = not repeat.is_cause and (opens_list or are_names(item, tables))
      row.add(if is_name { :name(at, item.size) } else { :repeat })
    } else if token.is_comma() {
      row.add(:comma)
    } else if token.kind == :open {
      if row.last is :nothing | :comma and not is_before_repeat { row.add(:own_text) }
      outer.push(replace(edit row, Row {}))
    } else if token.kind == :close and outer.pop() is some(around) {
      ended.push(replace(edit row, around))
    } else if not token.is_joint() {
      row.add(:own_text)
    } else if row.is_ended_by(token, is_before_repeat) {
      ended.push(replace(edit row, Row {}))
    }
  }

  rows = (ended + outer + [row]).filter(list => list.has_own_item)
  Map.of_pairs(rows.flat_map(list => copy list.names))
}

// Whether the token at `at` comes right after a comma or an "and", or a name is listed after it.
pub fn is_listed(clause: [Token], at: Size, tables: Tables) -> Bool {
  require at < clause.size

  at > 0 and parts_items(clause[at - 1], tables) or lists_another(clause[at + 1..], tables)
}

fn lists_another(after: [Token], tables: Tables) -> Bool {
  // At most a comma and an "and" come before the name.
  start = after.first_items(3).find_where(token => not parts_items(token, tables)) else return false
  start > 0
    and not after[start].kind.is_punctuation
    and ends_item(after_name(after[start..]), tables)
}

fn ends_item(rest: [Token], tables: Tables) -> Bool {
  next = rest.first() else return true
  next.kind.is_punctuation or parts_items(next, tables) or tables.connectors.size_at_start(rest) > 0
}

// One inner message may name several of the items, as "db, cache" does.
pub fn are_names(tokens: [Token], tables: Tables) -> Bool {
  tokens
    .split_where(token => parts_items(token, tables))
    .all(item => after_name(item).all(token => token.kind == :close))
}

// A name is one token, or a path with spaces.
fn after_name(tokens: [Token]) -> [Token] {
  if tokens.is_empty() { tokens } else { tokens[max(spans.first_path_size(tokens), 1)..] }
}

fn parts_items(token: Token, tables: Tables) -> Bool {
  token.is_comma() or token.text == tables.last_joiner or token.text == "or"
}

fn before_colon(tokens: [Token]) -> [Token] {
  tokens[..tokens.find_where(token => token.kind == :separator) else tokens.size]
}
