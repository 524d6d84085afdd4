// The things that a clause names, which are its paths, identifiers and quoted values.

import ./quotes
import ./tokens { Token }

pub fn is_thing(token: Token) -> Bool { token.kind is :path | :name | :code | :quoted }

// A thing is the same with or without quotes.
pub fn name_of(token: Token) -> Str { quotes.unquoted(token.text) else token.text }

// What some clauses name among them.
pub type Named = nothing | one(Text) | several

pub fn Named.add(edit self, clause: [Token]) {
  for token in clause {
    if not is_thing(token) { continue }
    match self {
      :nothing => self = :one(name_of(token))
      :one(first) => if first != name_of(token) { self = :several }
      :several => return
    }
  }
}

pub fn named_in(clause: [Token]) -> Named {
  var named = Named.nothing
  named.add(clause)
  named
}

// What a reader has seen: the things that were named beside another, and the `latest` to be named.
pub type Focus { paired: Set<Text> = Set(), latest: Named = :nothing }

pub fn Focus.new() -> Focus { Focus {} }

pub fn Focus.follow(edit self, clause: [Token]) {
  named = named_in(clause)
  if named == :several {
    for token in clause {
      if is_thing(token) { @paired.add(name_of(token)) }
    }
  }

  if named != :nothing { @latest = named }
}

// Whether this clause would tell the reader which of two things failed, even if it's been said.
pub fn Focus.needs(self, clause: [Token]) -> Bool {
  named = named_in(clause)
  named is :one(thing) and @paired.has(thing) and named != @latest
}
