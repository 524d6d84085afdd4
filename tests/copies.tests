// Text that one layer copied from another.

import onemessage { Phrases, condense, english_prefixes }
import random
import ./helpers/generators { pick }
import ./helpers/wordings { full }

test "a copy goes wherever it is, and from however deep" {
  expect full([
    "deploy failed (connection refused), rolling back",
    "health check failed because could not reach api due to connection refused",
    "Could not reach api",
    "Connection refused",
  ]) == "deploy failed, rolling back: health check failed: Could not reach api: Connection refused."
}

test "a copy is found with or without its prefixes" {
  phrases = Phrases { prefixes: english_prefixes + ["java.sql.SQLException"] }
  messages: List<Text> = [
    "Could not open connection; nested exception is java.sql.SQLException: Pool is empty",
    "Pool is empty",
  ]

  expect condense(messages, phrases).full == "Could not open connection: Pool is empty."
}

test "a copy is found though a common noun starts it with a capital" {
  expect full(["failed to log in: token expired", "Token expired."])
    == "Failed to log in: Token expired."
  for (noun, capital) in [
    ("host", "Host"),
    ("key", "Key"),
    ("password", "Password"),
    ("session", "Session"),
    ("user", "User"),
  ] {
    expect full(["failed to log in: {noun} unknown", "{capital} unknown."])
      == "Failed to log in: {capital} unknown."
  }
}

test "a name isn't taken for a copy of a message that starts with it" {
  expect full(["tried a.txt, b.txt, c.txt", "b.txt: denied"])
    == "tried a.txt, b.txt, c.txt: b.txt: denied."
  expect full(["play /m/Ann - Title.mp3", "Title.mp3: corrupt"])
    == "play /m/Ann - Title.mp3: Title.mp3: corrupt."
}

// No mention can go here, since the outer message is about two paths and two ids.
test "a message loses a whole copy, and keeps words that only start like one" (seed: u32) {
  var rng = random.new(seed)
  for _ in 0..10 {
    opening = pick(edit rng, ["b.txt", "/b", "job_2", "open b.txt", "shard 2", "web"])
    inner = "{opening}: {pick(edit rng, ["denied", "read: denied", "no room left"])}"
    before = "tried /a job_1 /c job_3{pick(edit rng, [", ", " - ", "; ", " with ", " after "])}"
    after = pick(edit rng, ["", ", giving up", ": giving up", " while paused", " (twice)"])

    own = "{before}{opening}{after}"
    expect condense([own, inner]).full == "{own}: {inner}."
    expect condense(["{own}: {inner}", inner]).full == "{own}: {inner}."
  }
}

test "layers that each wrap the last come out as their own words" (depth: u8) {
  var messages: List<Text> = ["denied"], expected: Text = "denied."
  for layer in 0..depth % 20 {
    messages.insert(0, "Error: failed to run stage {layer}: {messages[0]}")
    expected = "run stage {layer}: {expected}"
  }

  expect condense(messages).full
    == if messages.size > 1 { "Failed to {expected}" } else { expected }
}
