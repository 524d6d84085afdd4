// The caller's tables of phrases, and how they're matched.

import unicode
import ./tokens { Token, tokenize, touches_dashed_path }

// The words that the package may remove or add. A field that's left out keeps its English default.
// Phrases match whole words in any case, and never match a path, a number or a quoted value.
pub data Phrases {
  // Openings that only say that something went wrong. A wording keeps the first of them. None is a
  // filler before "be", and the lone word "error" is only one before a word that ends in "ing".
  fillers: List<Text> = english_fillers,

  // Labels such as "Error", which are removed where a colon or a dash follows. One that ends in
  // a bracket or a stop, such as "[error]", needs neither. None is removed after a dash that
  // follows an unquoted path with a slash in its clause.
  prefixes: List<Text> = english_prefixes,

  // Words that tie a copy of an inner message to the text around it, and go when the copy does.
  connectors: List<Text> = english_connectors,

  // Words that lead up to a path or an identifier, and go when that mention of it does.
  prepositions: List<Text> = english_prepositions,

  // Words that are a part of the verb when they're a step's second, as in "turn on wlan0". The
  // mention after one stays.
  particles: List<Text> = english_particles,

  // Words that can't do without what follows them. A mention stays if its cut would come after one.
  dangling_words: List<Text> = english_dangling_words,

  // Lowercase words that mean the same with a capital, where they start a clause. Any other word
  // may be a name, as Makefile and PATH are, so it only matches itself.
  ordinary_words: List<Text> = english_ordinary_words,

  // Follows the count of merged siblings, which is always 2 or more.
  failures: Text = "failures",

  // Goes before the last item of the list after a count. Lists in the messages are read by it too,
  // so the db_1 of "stop db_1 and web" is known for an item, and stays. It's matched as one word,
  // in exactly this case.
  last_joiner: Text = "and",

  // Stands in for the cause of a failure whose messages are all blank.
  no_message: Text = "unknown error",
}

pub const english_fillers: List<Text> = [
  "failed to",
  "failure to",
  "unable to",
  "could not",
  "couldn't",
  "error",
  "error while",
  "failed while",
  "an error occurred",
  "an error occurred while",
  "something went wrong",
  "something went wrong while",
]

pub const english_prefixes: List<Text> = [
  "error",
  "err",
  "[error]",
  "fatal",
  "fatal error",
  "[fatal]",
  "exception",
  "rpc error",
  "uncaught error",
  "unhandled exception",
  "caused by",
  "cause",
  "reason",
  "operation failed",
]

pub const english_connectors: List<Text> = [
  "because",
  "because of",
  "due to",
  "caused by",
  "nested exception is",
  "with",
  "with error",
  "while",
  "when",
  "after",
  "=",
]

pub const english_prepositions: List<Text> = ["at", "for", "from", "in", "into", "of", "on", "to"]

pub const english_particles: List<Text> = ["in", "on"]

pub const english_dangling_words: List<Text> = [
  "about", "against", "and", "as", "between", "but", "by", "called", "except", "named", "onto",
  "or", "over", "than", "through", "under", "using", "via", "without",
]

pub const english_ordinary_words: List<Text> = [
  "access", "address", "already", "an", "authentication", "bad", "broken", "busy", "call", "can't",
  "canceled", "cancelled", "cannot", "certificate", "close", "connect", "connection", "copy",
  "could", "couldn't", "create", "database", "deadline", "delete", "denied", "device", "dial",
  "directory", "disk", "download", "empty", "error", "expected", "failed", "fetch", "file",
  "forbidden", "host", "illegal", "input", "insufficient", "internal", "invalid", "is", "key",
  "load", "lock", "malformed", "missing", "network", "no", "not", "open", "operation", "out",
  "parse", "password", "permission", "quota", "rate", "read", "remove", "rename", "request",
  "resource", "save", "send", "server", "service", "session", "start", "status", "stop", "sync",
  "the", "timed", "timeout", "token", "too", "unable", "unauthorized", "unavailable", "unexpected",
  "unknown", "unsupported", "update", "upload", "user", "write",
]

// Phrases that have been split into tokens.
pub data Tables {
  fillers: Table,
  prefixes: Table,
  connectors: Table,
  prepositions: Table,
  particles: Table,
  dangling_words: Table,
  capitals: Map<Text, Text>,  // Each ordinary word, and how it starts a sentence.
  failures: Text,
  last_joiner: Text,
  no_message: Text,
}

pub fn Tables.new(phrases: Phrases) -> Tables {
  claim never panics
  claim terminates
  claim result.prefixes.is_from(phrases.prefixes)
  claim every word, capital in result.capitals {
    phrases.ordinary_words.has(word) and capital == capitalized(word)
  }

  claim every word in phrases.ordinary_words { result.capitals.has(word) }
  claim result.failures == phrases.failures and result.no_message == phrases.no_message

  Tables {
    fillers: Table(phrases.fillers),
    prefixes: Table(phrases.prefixes),
    connectors: Table(phrases.connectors),
    prepositions: Table(phrases.prepositions),
    particles: Table(phrases.particles),
    dangling_words: Table(phrases.dangling_words),
    capitals: Map.of(phrases.ordinary_words, word => (word, capitalized(word))),
    failures: phrases.failures,
    last_joiner: phrases.last_joiner,
    no_message: phrases.no_message,
  }
}

pub type Table { phrases: List<List<Token>> }
  claim every phrase in @phrases { phrase.size > 0 }

pub fn Table.new(phrases: [Text]) -> Table {
  claim result.is_from(phrases)

  var usable = List<List<Token>>()
  for phrase in phrases {
    var words = tokenize(phrase)
    while words.last()?.kind == :separator { _ = words.pop() }
    if not words.is_empty() { usable.push(words) }
  }

  // The longest comes first, so that it's the one that matches.
  usable.sort_by_int(words => -words.size)
  Table { phrases: usable }
}

// The table has no words but the caller's.
pub spec fn Table.is_from(self, texts: [Text]) -> Bool {
  every phrase in @phrases {
    any text in texts { phrase.is_prefix_of(tokenize(text)) }
  }
}

pub spec fn Table.has_word(self, token: Token) -> Bool {
  claim not (result and token.kind.is_detail)

  any phrase in @phrases {
    any word in phrase { matches_word(token, word) }
  }
}

// Returns the size of the longest phrase that the tokens start with, or 0.
pub fn Table.size_at_start(self, tokens: [Token]) -> Size {
  claim result <= tokens.size
  claim every at in 0..result { not tokens[at].kind.is_detail }

  for phrase in @phrases {
    if phrase.size <= tokens.size and is_phrase(tokens[..phrase.size], phrase) {
      return phrase.size
    }
  }

  0
}

// Returns the size of the longest phrase that the tokens end with, or 0.
pub fn Table.size_at_end(self, tokens: [Token]) -> Size {
  claim result <= tokens.size
  claim every at in tokens.size - result..tokens.size { not tokens[at].kind.is_detail }

  for phrase in @phrases {
    if phrase.size <= tokens.size and is_phrase(tokens[tokens.size - phrase.size..], phrase) {
      return phrase.size
    }
  }

  0
}

// Returns the size of the prefix that the tokens start with, along with its colon or dash, or 0.
pub fn Tables.prefix_size(self, tokens: [Token]) -> Size {
  claim result <= tokens.size
  claim every token in tokens[..result] { token.is_joint() or @prefixes.has_word(token) }
  claim result == 0 or tokens[result - 1].kind.is_punctuation

  for phrase in @prefixes.phrases {
    size = phrase.size
    if size > tokens.size or not is_phrase(tokens[..size], phrase) { continue }
    has_joint = tokens.get(size) is some(next) and (next.kind == :separator or next.is_dash())
    end = if has_joint { size + 1 } else { size }
    if tokens[end - 1].kind.is_punctuation and not touches_dashed_path(tokens[..end]) { return end }
  }

  0
}

// Whether the tokens are one prefix and nothing else.
pub fn Tables.is_only_prefix(self, tokens: [Token]) -> Bool {
  @prefixes.size_at_start(tokens) == tokens.size
}

// Whether this is one of the ordinary words, with or without its capital.
pub fn Tables.is_ordinary(self, word: Str) -> Bool {
  @capitals.any((lowercase, capital) => word == lowercase or word == capital)
}

fn is_phrase(tokens: [Token], phrase: [Token]) -> Bool {
  require tokens.size == phrase.size

  claim if result {
    every at, token in tokens { matches_word(token, phrase[at]) }
  }

  for at, token in tokens {
    if not matches_word(token, phrase[at]) { return false }
  }

  true
}

// No table can make a detail disappear.
fn matches_word(token: Token, word: Token) -> Bool {
  not token.kind.is_detail and unicode.equals_no_case(token.text, word.text)
}

pub fn capitalized(word: Str) -> Text {
  var rest = word
  first = rest.next_char() else return ""
  "{unicode.title_char(first)}{rest}"
}
