// Writes the list after a count, which says what each member of the group was doing.

import ./keys { key_of }
import ./phrases { Tables }
import ./spacing { spell, with_colons, with_semicolons }
import ./spans
import ./steps { Step, routes_have_value, steps_have_value }
import ./tokens { Token }
import ./values { has_value, shows }
import ./whole { stands_in }

// Fillers are left out, since the count before the list has said that they failed.
pub fn write(routes: [List<Step>], tables: Tables) -> Text {
  claim every value: Text {
    if routes_have_value(routes, value) { shows(result, value) }
  }

  if routes.size > 1 and routes.all(route => route.size == 1) {
    if folded(routes.map(route => route[0].body), tables) is some(text) { return text }
  }

  with_semicolons(routes.map(route => spell_route(route)))
}

fn spell_route(route: [Step]) -> Text {
  claim every value: Text {
    if steps_have_value(route, value) { shows(result, value) }
  }

  with_colons(route.map(step => spell(step.body)))
}

// Writes clauses that differ in just one token as one, such as "upload a, b and c to the bucket".
fn folded(clauses: [List<Token>], tables: Tables) -> Text? {
  require clauses.size > 1
  claim if result is some(text) {
    every clause in clauses {
      every value: Text {
        if has_value(clause, value) { shows(text, value) }
      }
    }
  }

  first = clauses[0]
  if clauses.any(clause => clause.size != first.size) { return none }
  keys = clauses.map(clause => key_of(clause, tables))
  var varying = List<Size>()
  for position in 0..first.size {
    invariant every done in 0..position {
      varying.has(done) or every key in keys { key[done] == keys[0][done] }
    }

    if keys.any(key => key[position] != keys[0][position]) { varying.push(position) }
  }

  [at] = varying else return none
  if not clauses.all(clause => can_stand_in_list(clause, at, tables)) { return none }
  items = clauses.map(clause => clause[at].text)
  var tokens = copy first
  tokens[at].text = list_of(items, tables.last_joiner)
  text = spell(tokens)
  prove every item in items { stands_in(text, item) } by {
    whole.is_transitive(text, tokens[at].text, item)
  }

  prove every row, clause in clauses {
    every column, token in clause {
      token.kind.is_punctuation or token.kind == :word or stands_in(text, token.text)
    }
  } by {
    prove if column == at {
      items[row] == token.text
    } else {
      keys[row][column] == keys[0][column] and tokens[column] == first[column]
    }
  }

  text
}

fn list_of(items: [Text], last_joiner: Str) -> Text {
  require items.size > 1
  claim every item in items { stands_in(result, item) }

  (others, last) = (items[..items.size - 1], items[items.size - 1])
  (start, joint) = (others.join(", "), " {last_joiner} ")
  text = "{start}{joint}{last}"
  proof {
    whole.parts_stand_in_join(others, ", ")
    whole.can_grow(start, text)
  }

  text
}

// A list mustn't split a path that has spaces in it, such as /home/ann/My Documents.
fn can_stand_in_list(clause: [Token], at: Size, tables: Tables) -> Bool {
  require at < clause.size

  not clause[at].kind.is_punctuation
    and not clause[..at].any(token => token.may_hold_spaces())
    and not spans.may_join(clause, at, tables)
    and not spans.may_join(clause, at + 1, tables)
}
