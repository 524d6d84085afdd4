// Decides when two stretches of text say the same thing.

import ./phrases { Tables }
import ./tokens { Kind, Token }
import ./values { has_detail, has_value, is_detail, is_value }

// The kind tells a stop from the path that's a dot.
pub data Spelling { text: Text, kind: Kind }

// Two stretches of text say the same thing if they have the same key.
pub type Key = List<Spelling>

pub fn key_of(tokens: [Token], tables: Tables) -> Key {
  claim is_key_of(result, tokens, tables)
  claim every value: Text { key_has_detail(result, value) == has_detail(tokens, value) }
  claim every value: Text { key_has_value(result, value) == has_value(tokens, value) }

  List.filled_by(tokens.size, at => spelling(tokens[at], tables, is_first: at == 0))
}

// A capital is only ignored where it starts a sentence with an ordinary word. Elsewhere it can
// matter, as in "Makefile is missing", "5 MB" or "user Bob".
pub fn spelling(token: Token, tables: Tables, is_first: Bool) -> Spelling {
  capital = if is_first and token.kind == :word { tables.capitals.get(token.text) } else { none }
  Spelling { text: capital else token.text, kind: token.kind }
}

pub spec fn is_key_of(key: [Spelling], tokens: [Token], tables: Tables) -> Bool {
  key.size == tokens.size
    and every at, token in tokens { key[at] == spelling(token, tables, is_first: at == 0) }
}

pub spec fn key_has_detail(key: [Spelling], value: [u8]) -> Bool {
  any part in key { is_detail(part.text, part.kind, value) }
}

pub spec fn key_has_value(key: [Spelling], value: [u8]) -> Bool {
  any part in key { is_value(part.text, part.kind, value) }
}

pub spec fn keys_have_detail(keys: Set<Key>, value: [u8]) -> Bool {
  any key in keys { key_has_detail(key, value) }
}

// The tokens are the same byte for byte, except that one side may start with an ordinary word and
// the other with its capitalized form.
pub spec fn say_the_same(a: [Token], b: [Token], tables: Tables) -> Bool {
  a.size == b.size and every at in 0..a.size {
    a[at].kind == b[at].kind
      and (a[at].text == b[at].text
        or at == 0 and a[0].kind == :word and differ_by_a_capital(a[0].text, b[0].text, tables))
  }
}

spec fn differ_by_a_capital(a: Text, b: Text, tables: Tables) -> Bool {
  (tables.capitals.get(a) else a) == (tables.capitals.get(b) else b)
}
