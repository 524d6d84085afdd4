// Splits a message into clauses, at its colons and line breaks.

import ./phrases { Tables }
import ./tokens { Token }

pub fn without_prefixes(tokens: [Token], tables: Tables) -> List<Token> {
  var kept = List<Token>(), at = 0, written = 0
  while at < tokens.size {
    decreases tokens.size - at

    size = if may_precede_prefix(kept, tables) { tables.prefix_size(tokens[at..]) } else { 0 }
    if size > 0 {
      at += size
      continue
    }

    // What follows a prefix takes its place, and so its gap.
    kept.push(Token { ..tokens[at], gap: tokens[written].gap })
    at += 1
    written = at
  }

  kept
}

// After a comma, "error:" is more likely one field among others.
fn may_precede_prefix(before: [Token], tables: Tables) -> Bool {
  last = before.last() else return true
  if tables.connectors.size_at_end(before) > 0 { return true }
  last.kind.is_punctuation and last.kind != :close and last.text != ","
}

// Returns the clauses, without the punctuation around them. None is empty.
pub fn split(tokens: [Token]) -> List<List<Token>> {
  var clauses = List<List<Token>>(), start = 0, depth = 0
  for at in 0..=tokens.size {
    if at == tokens.size or (depth == 0 and ends_clause(tokens[at..])) {
      clause = trimmed(tokens[start..at])
      if not clause.is_empty() { clauses.push(clause) }
      start = at
    } else if tokens[at].kind == :open {
      depth += 1
    } else if tokens[at].kind == :close and depth > 0 {
      depth -= 1
    }
  }

  clauses
}

// A lone value stays with what names it, so that "retries: 3" and "exit code: 3" share no clause.
fn ends_clause(rest: [Token]) -> Bool {
  match rest {
    [colon, value] if colon.text == ":" => not value.kind.is_detail
    [colon, value, next, ..] if colon.text == ":" => {
      not (value.kind.is_detail and next.kind.is_punctuation)
    }
    [first, ..] => first.kind == :separator
    [] => true
  }
}

pub fn trimmed(tokens: [Token]) -> [Token] {
  first = tokens.find_where(token => not token.is_joint()) else return []
  last = tokens.find_last_where(token => not token.is_joint()) else return []
  tokens[first..=last]
}
