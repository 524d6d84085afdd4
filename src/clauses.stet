// Splits a message into clauses, at its colons and line breaks.

import ./phrases { Tables }
import ./tokens { Token }
import ./values { has_detail, has_value }

pub fn without_prefixes(tokens: [Token], tables: Tables) -> List<Token> {
  claim every value: Text { has_detail(result, value) == has_detail(tokens, value) }
  claim are_among(result, tokens) and has_details_of(result, tokens)

  var kept = List<Token>(), at = 0, written = 0
  while at < tokens.size {
    decreases tokens.size - at

    size = if may_precede_prefix(kept, tables) { tables.prefix_size(tokens[at..]) } else { 0 }
    if size > 0 {
      at += size
      continue
    }

    // What follows a prefix takes its place, and so its gap.
    kept.push(Token { ..tokens[at], gap: tokens[written].gap })
    at += 1
    written = at
  }

  kept
}

// Each token is one of `all`, though its gap may have changed.
pub spec fn are_among(tokens: [Token], all: [Token]) -> Bool {
  every token in tokens {
    any given in all {
      given.start == token.start and given.kind == token.kind and given.text == token.text
    }
  }
}

pub spec fn has_details_of(tokens: [Token], all: [Token]) -> Bool {
  every given in all {
    not given.kind.is_detail or any token in tokens { token.start == given.start }
  }
}

// After a comma, "error:" is more likely one field among others.
fn may_precede_prefix(before: [Token], tables: Tables) -> Bool {
  last = before.last() else return true
  if tables.connectors.size_at_end(before) > 0 { return true }
  last.kind.is_punctuation and last.kind != :close and last.text != ","
}

// Returns the clauses, without the punctuation around them. None is empty.
pub fn split(tokens: [Token]) -> List<List<Token>> {
  claim every value: Text {
    clauses_have_detail(result, value) == has_detail(tokens, value)
  }

  var clauses = List<List<Token>>(), start = 0, depth = 0
  for at in 0..tokens.size + 1 {
    invariant every value: Text {
      clauses_have_detail(clauses, value) == has_detail(tokens[..start], value)
    }

    if at == tokens.size or (depth == 0 and ends_clause(tokens[at..])) {
      clause = trimmed(tokens[start..at])
      if not clause.is_empty() { clauses.push(clause) }
      start = at
    } else if tokens[at].kind == :open {
      depth += 1
    } else if tokens[at].kind == :close and depth > 0 {
      depth -= 1
    }
  }

  clauses
}

pub spec fn clauses_have_detail(clauses: [List<Token>], value: [u8]) -> Bool {
  any clause in clauses { has_detail(clause, value) }
}

// A lone value stays with what names it, so that "retries: 3" and "exit code: 3" share no clause.
fn ends_clause(rest: [Token]) -> Bool {
  match rest {
    [colon, value] if colon.text == ":" => not value.kind.is_detail
    [colon, value, next, ..] if colon.text == ":" => {
      not (value.kind.is_detail and next.kind.is_punctuation)
    }
    [first, ..] => first.kind == :separator
    [] => true
  }
}

pub fn trimmed(tokens: [Token]) -> [Token] {
  claim every value: Text { has_value(result, value) == has_value(tokens, value) }
  claim every value: Text { has_detail(result, value) == has_detail(tokens, value) }

  first = tokens.find_where(token => not token.is_joint()) else return []
  last = tokens.find_last_where(token => not token.is_joint()) else return []
  tokens[first..=last]
}
