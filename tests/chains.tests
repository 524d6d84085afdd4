// One chain as a sentence: its steps, its headline, its capital and its cause.

import onemessage { Phrases, condense, condense_siblings }
import random
import unicode
import ./helpers/generators { clause_openings, drawn_chain, drawn_clause, pick }
import ./helpers/value_reader { bare_word }
import ./helpers/wordings { full }

test "stacked prefixes and fillers are said once" {
  wording = condense([
    "Error: Error: failed to start server: unable to load config: Fatal: permission denied",
    "Error: unable to load config: Fatal: permission denied",
    "Fatal: permission denied",
  ])

  expect wording.short == "Failed to start server: permission denied."
  expect wording.full == "Failed to start server: load config: permission denied."
  expect wording.cause == "permission denied"
}

test "a step that's repeated in other words is said once" {
  expect full(["Failed to fetch", "retry 2", "could not fetch", "timeout"])
    == "Failed to fetch: retry 2: timeout."
  expect full(["failed to load config", "load config for staging", "load", "timeout"])
    == "Failed to load config for staging: timeout."
}

test "layers that say nothing are left out" {
  expect full(["Something went wrong.", "", "Error", "failed to", "timeout", " \n"]) == "timeout."
  expect full(["\u{a0}", "timeout", "\u{85}"]) == "timeout."
  expect full([]) == "unknown error."
  expect full(["", " "]) == "unknown error."
}

test "a program's name isn't the headline, and keeps its case" {
  wording = condense(["rsync: failed to send", "write block", "broken pipe"])
  expect wording.short == "Failed to send: broken pipe."
  expect wording.full == "rsync: failed to send: write block: broken pipe."
}

test "the outermost step is the headline, even if a retry repeats it" {
  inner = "attempt 3: failed to connect: timeout"
  wording = condense(["failed to connect: {inner}", inner, "failed to connect: timeout", "timeout"])
  expect wording.short == "Failed to connect: timeout."
  expect wording.full == "Failed to connect: attempt 3: timeout."
}

test "a name that starts the sentence keeps its case" {
  expect full(["makefile is out of date", "denied"]) == "makefile is out of date: denied."
  expect full(["deadbeef is not a commit", "bad ref"]) == "deadbeef is not a commit: bad ref."
}

// Any word may be the name of a file, so the package may drop one but mustn't make one up.
test "a word that isn't in the tables is never respelled" (seed: u32) {
  var rng = random.new(seed)
  names: List<Text> = ["makefile", "deadbeef", "Gemfile", "écran", "rsync"]
  for _ in 0..10 {
    siblings = List.filled_by(1 + rng.below(3), _ => {
      own = "{pick(edit rng, clause_openings)}{pick(edit rng, names)} {drawn_clause(edit rng)}"
      [own] + drawn_chain(edit rng, "{pick(edit rng, names)} broke")
    })

    report = condense_siblings([], siblings)
    for word in "{report.short} {report.full}".words().map(word => bare_word(word)) {
      expect names.has(word) == names.any(name => unicode.equals_no_case(name, word))
    }
  }
}

test "with no prefixes to remove, any innermost message is shown whole" (
  outer: List<Text>,
  innermost: Text,
) {
  phrases = Phrases { prefixes: [] }
  wording = condense(outer + [innermost], phrases)
  if innermost.is_blank() {
    expect wording == condense(outer, phrases)
  } else {
    expect wording.short.contains(innermost.trim()) and wording.full.contains(innermost.trim())
  }
}
