// The things that a clause names, which are its paths, identifiers and quoted values.

import ./quotes
import ./tokens { Token }

pub fn is_thing(token: Token) -> Bool { token.kind is :path | :name | :code | :quoted }

// A thing is the same with or without quotes.
pub fn name_of(token: Token) -> Str { quotes.unquoted(token.text) else token.text }

// What some clauses name among them.
pub type Named = nothing | one(Text) | several

pub fn Named.add(edit self, clause: [Token]) {
  for token in clause {
    if not is_thing(token) { continue }
    match self {
      :nothing => self = :one(name_of(token))
      :one(first) => if first != name_of(token) { self = :several }
      :several => return
    }
  }
}

pub fn named_in(clause: [Token]) -> Named {
  var named = Named.nothing
  named.add(clause)
  named
}
