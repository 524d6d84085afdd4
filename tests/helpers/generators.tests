// Makes up failures from known parts, so that what should come out is known without reading the
// messages as the package does.

import onemessage { Phrases }
import random { Rng }

// Many of these are a part of another, or would be another with a mark after them.
pub const known_values: List<Text> = paths + addresses + numbers + ["E40", "job_4", "job_40"]

const paths: List<Text> = [
  "/etc/a.yml",
  "/etc/A.yml",
  "/etc/a",
  "/etc/",
  "etc/a",
  "a.yml",
  `C:\tmp\x`,
  `C:\tmp\`,
  "../up",
  "..",
  ".",
]

const addresses: List<Text> = [
  "10.0.0.1:80", "10.0.0.1", "fe80::", "fe80::1", "https://h/p?q=z", "https://h/p",
]

const numbers: List<Text> = ["404", "40", "4", "-4", "4,040", "40.4", "40.4s"]

const quoted_values: List<Text> = [
  "Error: odd", "odd", "failed to fly", "one  two", "One  two", "one two", "p (q", "",
]

const plain_words: List<Text> = [
  "load", "Load", "open", "config", "from", "to", "with", "while", "busy",
]

pub const clause_openings: List<Text> = [
  "", "", "failed to ", "Could not ", "Error: ", "[FATAL] error: ",
]

const joints: List<Text> = [": ", ": ", ": ", "\n", ", ", "; ", " - ", " because ", " ", ". ", "! "]

// Each has a part that can start a cause, and none that could start a later one.
pub const inner_causes: List<Text> = [
  "timeout",
  "no room",
  "exit status 40",
  "no such table: users",
  "bad reply (status: not ready)",
  "bad key 'Error: not there'\n404",
]

pub fn pick(edit rng: Rng, choices: [Text]) -> Text { choices[rng.below(choices.size)] }

pub fn drawn_clause(edit rng: Rng) -> Text {
  var parts = List<Text>()
  for _ in 0..=rng.below(3) {
    // Half of the values are the same one, so that mentions repeat.
    value = if rng.below(2) == 0 { known_values[0] } else { pick(edit rng, known_values) }
    parts.push(match rng.below(10) {
      0 | 1 => value
      2 => "'{value}'"
      3 => "({value})"
      4 => "\"{pick(edit rng, quoted_values)}\""
      else => pick(edit rng, plain_words)
    })
  }

  pick(edit rng, clause_openings) + parts.join(" ")
}

// Returns a layer's message, which may have a copy of the `inner` one.
pub fn drawn_wrapper(edit rng: Rng, inner: Str) -> Text {
  own = drawn_clause(edit rng)
  joint = pick(edit rng, joints)
  match rng.below(7) {
    0 | 1 => own
    2 => "{own} ({inner}){joint}{drawn_clause(edit rng)}"
    3 => "{inner}{joint}{own}"
    else => "{own}{joint}{inner}"
  }
}

pub fn drawn_chain(edit rng: Rng, cause: Str) -> List<Text> {
  var messages: List<Text> = [cause]
  for _ in 0..rng.below(5) { messages.insert(0, drawn_wrapper(edit rng, messages[0])) }
  messages
}

// Half of the time, the tables ask for values and ordinary words to be removed.
pub fn drawn_tables(edit rng: Rng) -> Phrases {
  if rng.below(2) == 0 { return Phrases {} }
  hostile = known_values
    + quoted_values.map(value => "\"{value}\"")
    + [drawn_clause(edit rng), "", ":", "("]
  Phrases {
    fillers: hostile + [pick(edit rng, plain_words)],
    prefixes: hostile + onemessage.english_prefixes,
    connectors: hostile + [pick(edit rng, plain_words)],
    ordinary_words: hostile + onemessage.english_ordinary_words,
    prepositions: hostile + [pick(edit rng, plain_words)],
    particles: hostile,
    dangling_words: hostile,
  }
}
