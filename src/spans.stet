// Guesses where a path or a number with spaces in it runs over several tokens.
//
// A pass asks here before it cuts a clause or makes a list. A wrong yes only costs a repeat.

import unicode
import ./phrases { Tables }
import ./tokens { Token }

// Whether the token at `at` and the one before it may be parts of one path or number.
pub fn may_join(clause: [Token], at: Size, tables: Tables) -> Bool {
  if at == 0 or at >= clause.size { return false }
  (before, after) = (clause[..at], clause[at..])
  if before[at - 1].kind == :number and after[0].kind == :number { return true }
  if after[0].kind == :close or is_rooted(after[0]) or ends_path(after, tables) { return false }
  is_after_slash(before, tables) or is_in_file_name(before, after)
}

// Returns the size of the path that the tokens start with, if it has no lowercase word, or else 0.
// Brackets at its end aren't counted.
pub fn first_path_size(tokens: [Token]) -> Size {
  claim result <= tokens.size

  run = tokens[..tokens.find_where(token => not fits_name(token)) else tokens.size]
  last = run.find_last_where(token => not is_bracket_or_dash(token)) else return 0
  name = run[..=last]
  is_path = name.any(token => token.kind == :path) and not name[1..].any(token => is_rooted(token))
  if is_path { name.size } else { 0 }
}

// Returns the position of the first word with a capital that may be a part of the clause's first
// path, as Error is in Error Handling Guide.pdf. Only such words can run up to a path like /a.
pub fn first_capital_in_path(clause: [Token]) -> Size? {
  path = try clause.find_where(token => token.kind == :path)
  is_whole = is_rooted(clause[path])
  var first: Size? = none
  for at, token in reverse clause[..path] {
    if has_capital(token) { first = at } else if is_whole or not fits_name(token) { break }
  }

  first
}

// A lowercase word is more likely the message's own than a part of a name.
pub fn is_prose(token: Token) -> Bool { token.kind == :word and not has_capital(token) }

fn has_capital(token: Token) -> Bool {
  token.text.bytes.decode_char(0) is some((first, _)) and unicode.is_upper(first)
}

// Any word may be more of a path that has a slash, as in /home/ann/new folder.
fn is_after_slash(before: [Token], tables: Tables) -> Bool {
  for at, token in reverse before {
    if token.may_hold_spaces() { return true }
    if ends_path(before[at..], tables) { return false }
  }

  false
}

// Nothing shows where Old Report.pdf starts, so it's taken to run back to the nearest prose.
fn is_in_file_name(before: [Token], after: [Token]) -> Bool {
  previous = before.last_where(token => not is_bracket_or_dash(token)) else return false
  last = after.first_where(token => token.kind == :path or not fits_name(token)) else return false
  fits_name(previous) and last.kind == :path and not is_rooted(last)
}

fn ends_path(rest: [Token], tables: Tables) -> Bool {
  next = rest.first() else return true
  if is_prose(next) { tables.prepositions.size_at_start(rest) > 0 } else { not fits_name(next) }
}

fn fits_name(token: Token) -> Bool {
  is_bracket_or_dash(token) or not (token.is_joint() or token.kind == :quoted or is_prose(token))
}

fn is_bracket_or_dash(token: Token) -> Bool { token.kind is :open | :close or token.is_dash() }

// The path plainly starts here, as /a, ./a, ~/a, C:\a and https://a do.
fn is_rooted(token: Token) -> Bool {
  token.kind == :path
    and (token.text.get(0) is some('/' | '\\' | '.' | '~')
      or token.text.contains(":/")
      or token.text.contains(":\\"))
}
