// The words in which each pass claims that it loses no path, number or quoted value.

import ./quotes
import ./tokens { Kind, Token, tokenize }
import ./whole { stands_in }

// The value stands whole in the wording, either bare or as all that's between some quotes.
pub spec fn shows(wording: [u8], value: [u8]) -> Bool {
  opaque

  any written: Text {
    stands_in(wording, written) and (written == value or value_of(written) == value)
  }
}

// A quoted value is what's between the marks.
pub spec fn value_of(written: Str) -> [u8] {
  opaque

  quotes.unquoted(written) else written
}

pub spec fn is_detail(text: Str, kind: Kind, value: [u8]) -> Bool {
  kind.is_detail and value_of(text) == value
}

pub spec fn has_detail(tokens: [Token], value: [u8]) -> Bool {
  any token in tokens { is_detail(token.text, token.kind, value) }
}

// Once the tables have been applied, the name user_id can stand in for the detail "user_id".
pub spec fn is_value(text: Str, kind: Kind, value: [u8]) -> Bool {
  (kind.is_detail or kind == :name) and value_of(text) == value
}

pub spec fn has_value(tokens: [Token], value: [u8]) -> Bool {
  any token in tokens { is_value(token.text, token.kind, value) }
}

pub spec fn message_has(message: Str, value: [u8]) -> Bool {
  not message.is_blank() and has_detail(tokenize(message), value)
}

pub spec fn messages_have(messages: [Text], value: [u8]) -> Bool {
  any message in messages { message_has(message, value) }
}

pub proof fn shows_its_part(wording: [u8], part: [u8]) {
  require stands_in(wording, part)
  claim every value: Text {
    if shows(part, value) { shows(wording, value) }
  }

  prove every written: Text {
    if stands_in(part, written) { stands_in(wording, written) }
  }
}

pub spec fn one_shows(parts: [Text], value: [u8]) -> Bool {
  any part in parts { shows(part, value) }
}

pub spec fn shows_all(wording: [u8], parts: [Text]) -> Bool {
  every value: Text {
    if one_shows(parts, value) { shows(wording, value) }
  }
}

pub proof fn shows_its_parts(wording: [u8], parts: [Text]) {
  require every part in parts { stands_in(wording, part) }
  claim shows_all(wording, parts)

  prove every part in parts {
    every value: Text {
      if shows(part, value) { shows(wording, value) }
    }
  } by {
    shows_its_part(wording, part)
  }
}
