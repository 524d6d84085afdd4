// Reads one message as parts, and finds the part where its cause starts.

import unicode
import ./clauses
import ./phrases { Tables }
import ./quotes
import ./tokens { Token, closers, openers }

// Returns the parts without their prefixes. Each keeps the colon or line break that ends it.
pub fn split(tokens: [Token], tables: Tables) -> List<List<Token>> {
  // The ends are found first, since a prefix takes its colon with it.
  offsets = ends(tokens).map(at => tokens[at].start)
  clauses.without_prefixes(tokens, tables)
    .chunks_by(token => offsets.partition_point(offset => offset < token.start))
    .map(part => copy part)
}

// Returns the positions of the tokens that end a part.
pub fn ends(tokens: [Token]) -> List<Size> {
  var found = List<Size>()
  for at, depth in depths(tokens) {
    is_spaced = tokens.get(at + 1) is some(next) and not next.gap.is_empty()
    if depth == 0 and tokens[at].kind == :separator and is_spaced { found.push(at) }
  }

  found
}

// Returns how many brackets are open after each token. One may open inside a token, as in f(x: 1).
pub fn depths(tokens: [Token]) -> List<Int> {
  claim result.size == tokens.size

  var found = List<Int>(), depth = 0
  for token in tokens {
    for byte in quotes.outside_quotes(token.text) {
      if openers.has(byte) { depth += 1 } else if closers.has(byte) and depth > 0 { depth -= 1 }
    }

    found.push(depth)
  }

  found
}

// Returns the position of the cause's first token, or none if no part can start a cause.
pub fn cause_start(tokens: [Token], tables: Tables) -> Size? {
  all = split(tokens, tables)
  start_of(try all.last_where(part => can_start_cause(part, tables)), tokens)
}

fn can_start_cause(part: [Token], tables: Tables) -> Bool {
  words = part.count(token => is_word(token))
  words > 1 or words == 1 and clauses.trimmed(part) is [only] and tables.is_ordinary(only.text)
}

// Returns where some tokens that have lost their prefixes start, among all that they came from.
pub fn start_of(kept: [Token], all: [Token]) -> Size? {
  offsets = Set.of(kept.map(token => token.start))
  all.find_where(token => offsets.has(token.start) and not token.is_line_break())
}

// This only goes by the token itself, so take the prefixes out first.
pub fn is_word(token: Token) -> Bool {
  token.kind is :word | :name and token.text.chars.any(char => unicode.is_letter(char))
}
