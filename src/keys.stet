// Decides when two stretches of text say the same thing.

import unicode
import ./phrases { Tables }
import ./tokens { Kind, Token }

// The kind tells a stop from the path that's a dot.
pub data Spelling { text: Text, kind: Kind }

// Two stretches of text say the same thing if they have the same key.
pub type Key = List<Spelling>

pub fn key_of(tokens: [Token], tables: Tables) -> Key {
  List.filled_by(tokens.size, at => spelling(tokens[at], tables, is_first: at == 0))
}

// A capital is only ignored where it starts a sentence with an ordinary word. Elsewhere it can
// matter, as in "Makefile is missing", "5 MB" or "user Bob".
pub fn spelling(token: Token, tables: Tables, is_first: Bool) -> Spelling {
  is_ordinary = is_first and token.kind == :word and tables.ordinary_words.has(token.text)
  Spelling {
    text: if is_ordinary { capitalized(token.text) } else { token.text },
    kind: token.kind,
  }
}

pub fn capitalized(word: Str) -> Text {
  var rest = word
  first = rest.next_char() else return ""
  "{unicode.title_char(first)}{rest}"
}
