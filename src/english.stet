// The English words that no table replaces.
//
// Each is a point of English grammar, where a table only lists phrases. And each is here to keep
// words that would otherwise go. So they apply whatever the caller's tables are, and in another
// language a chance match only costs a repeat.

import ./tokens { Token }

// No filler goes before it, since "be reached" isn't what "could not be reached" meant.
pub fn is_be(token: Token) -> Bool { token.text.equals_no_case_ascii("be") }

// By itself it's a filler in "error loading config", but a noun in "error rate above 5%".
pub fn is_error(token: Token) -> Bool { token.text.equals_no_case_ascii("error") }

// Such a word after "error" is what shows it to be a filler.
pub fn is_ing_word(token: Token) -> Bool {
  token.kind == :word and token.text.lower_ascii().ends_with("ing")
}

// The words after it aren't a copy, since "cannot exceed the limit" means nothing without them.
pub fn is_cannot(token: Token) -> Bool { token.text.lower_ascii() is "cannot" | "can't" }

// It parts the items of a list, as the caller's `last_joiner` does. The package never writes it.
pub fn is_or(token: Token) -> Bool { token.text == "or" }
