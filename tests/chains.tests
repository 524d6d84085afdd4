// One chain as a sentence: its steps, its headline, its capital and its cause.

import onemessage { condense }
import ./helpers/wordings { full }

test "stacked prefixes and fillers are said once" {
  wording = condense([
    "Error: Error: failed to start server: unable to load config: Fatal: permission denied",
    "Error: unable to load config: Fatal: permission denied",
    "Fatal: permission denied",
  ])

  expect wording.short == "Failed to start server: permission denied."
  expect wording.full == "Failed to start server: load config: permission denied."
  expect wording.cause == "permission denied"
}

test "a step that's repeated in other words is said once" {
  expect full(["Failed to fetch", "retry 2", "could not fetch", "timeout"])
    == "Failed to fetch: retry 2: timeout."
  expect full(["failed to load config", "load config for staging", "load", "timeout"])
    == "Failed to load config for staging: timeout."
}

test "layers that say nothing are left out" {
  expect full(["Something went wrong.", "", "Error", "failed to", "timeout", " \n"]) == "timeout."
  expect full(["\u{a0}", "timeout", "\u{85}"]) == "timeout."
  expect full([]) == "unknown error."
  expect full(["", " "]) == "unknown error."
}

test "a program's name isn't the headline, and keeps its case" {
  wording = condense(["rsync: failed to send", "write block", "broken pipe"])
  expect wording.short == "Failed to send: broken pipe."
  expect wording.full == "rsync: failed to send: write block: broken pipe."
}

test "the outermost step is the headline, even if a retry repeats it" {
  inner = "attempt 3: failed to connect: timeout"
  wording = condense(["failed to connect: {inner}", inner, "failed to connect: timeout", "timeout"])
  expect wording.short == "Failed to connect: timeout."
  expect wording.full == "Failed to connect: attempt 3: timeout."
}

test "a name that starts the sentence keeps its case" {
  expect full(["makefile is out of date", "denied"]) == "makefile is out of date: denied."
  expect full(["deadbeef is not a commit", "bad ref"]) == "deadbeef is not a commit: bad ref."
}
