// Says what each member of a group was doing.

import ./keys { key_of }
import ./phrases { Tables }
import ./spacing { spell, with_colons }
import ./steps { Step }
import ./tokens { Token }

// Fillers are left out, since the count before the list has said that they failed.
pub fn write(routes: [List<Step>], tables: Tables) -> Text {
  if routes.size > 1 and routes.all(route => route.size == 1) {
    if folded(routes.map(route => route[0].body), tables) is some(text) { return text }
  }

  routes.map(route => with_colons(route.map(step => spell(step.body)))).join("; ")
}

// Writes clauses that differ in just one token as one, such as "upload a, b and c to the bucket".
fn folded(clauses: [List<Token>], tables: Tables) -> Text? {
  require clauses.size > 1

  first = clauses[0]
  if clauses.any(clause => clause.size != first.size) { return none }
  keys = clauses.map(clause => key_of(clause, tables))
  var varying = List<Size>()
  for position in 0..first.size {
    if keys.any(key => key[position] != keys[0][position]) { varying.push(position) }
  }

  [at] = varying else return none
  if not clauses.all(clause => can_stand_in_list(clause, at, tables)) { return none }
  items = clauses.map(clause => clause[at].text)
  last = items.size - 1
  var tokens = copy first
  tokens[at].text = "{items[..last].join(", ")} {tables.last_joiner} {items[last]}"
  spell(tokens)
}

// A list mustn't split a path that has spaces in it, such as /home/ann/My Documents.
fn can_stand_in_list(clause: [Token], at: Size, tables: Tables) -> Bool {
  require at < clause.size

  if clause[at].kind.is_punctuation or clause[..at].any(token => token.may_hold_spaces()) {
    return false
  }

  next = clause.get(at + 1) else return true
  not clause[at].may_hold_spaces()
    or next.kind.is_punctuation
    or tables.prepositions.size_at_start(clause[at + 1..]) > 0
}
