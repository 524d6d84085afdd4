// Reads one message as parts, and finds the part where its cause starts.

import unicode
import ./clauses { are_among, clauses_have_detail }
import ./phrases { Tables }
import ./quotes
import ./tokens { Token, closers, openers }
import ./values { has_detail }

// Returns the parts without their prefixes. Each keeps the colon or line break that ends it.
pub fn split(tokens: [Token], tables: Tables) -> List<List<Token>> {
  claim every value: Text {
    clauses_have_detail(result, value) == has_detail(tokens, value)
  }

  claim every part in result { are_among(part, tokens) }

  // The ends are found first, since a prefix takes its colon with it.
  offsets = ends(tokens).map(at => tokens[at].start)
  clauses.without_prefixes(tokens, tables)
    .chunks_by(token => offsets.partition_point(offset => offset < token.start))
    .map(part => copy part)
}

// Returns the positions of the tokens that end a part.
pub fn ends(tokens: [Token]) -> List<Size> {
  claim every at in result { at < tokens.size }

  var found = List<Size>()
  for at, depth in depths(tokens) {
    is_spaced = tokens.get(at + 1) is some(next) and not next.gap.is_empty()
    if depth == 0 and tokens[at].kind == :separator and is_spaced { found.push(at) }
  }

  found
}

// Returns how many brackets are open after each token. One may open inside a token, as in f(x: 1).
pub fn depths(tokens: [Token]) -> List<Size> {
  claim result.size == tokens.size

  var found = List<Size>(), open = List<u8>()
  for token in tokens {
    for byte in quotes.outside_quotes(token.text) {
      if openers.has(byte) { open.push(byte) } else if closers.has(byte) { _ = open.pop() }
    }

    found.push(open.size)
  }

  found
}

// Returns the position of the cause's first token, or none if no part can start a cause.
pub fn cause_start(tokens: [Token], tables: Tables) -> Size? {
  claim if result is some(start) { start < tokens.size and has_word(tokens[start..]) }

  all = split(tokens, tables)
  start_of(try all.last_where(part => can_start_cause(part, tables)), tokens)
}

fn can_start_cause(part: [Token], tables: Tables) -> Bool {
  claim if result { has_word(part) }

  words = part.count(token => is_word(token))
  words > 1 or words == 1 and clauses.trimmed(part) is [only] and tables.is_ordinary(only.text)
}

// Returns where some tokens that have lost their prefixes start, among all that they came from.
pub fn start_of(kept: [Token], all: [Token]) -> Size? {
  proved require are_among(kept, all)
  claim if result is some(start) { start < all.size }
  claim if result is some(start) and has_word(kept) { has_word(all[start..]) }
  claim if result is some(start) and clauses.has_details_of(kept, all) {
    every token in all[..start] { not token.kind.is_detail }
  }

  offsets = Set.of(kept.map(token => token.start))
  all.find_where(token => offsets.has(token.start) and not token.is_line_break())
}

pub spec fn has_word(tokens: [Token]) -> Bool {
  any token in tokens { is_word(token) }
}

// This only goes by the token itself, so take the prefixes out first.
pub fn is_word(token: Token) -> Bool { token.kind is :word | :name and has_letter(token.text) }

fn has_letter(text: Str) -> Bool { text.chars.any(char => unicode.is_letter(char)) }
