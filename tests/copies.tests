// Text that one layer copied from another.

import onemessage { Phrases, condense, english_prefixes }
import ./helpers/wordings { full }

test "a copy goes wherever it is, and from however deep" {
  expect full([
    "deploy failed (connection refused), rolling back",
    "health check failed because could not reach api due to connection refused",
    "Could not reach api",
    "Connection refused",
  ]) == "deploy failed, rolling back: health check failed: Could not reach api: Connection refused."
}

test "a copy is found with or without its prefixes" {
  phrases = Phrases { prefixes: english_prefixes + ["java.sql.SQLException"] }
  messages: List<Text> = [
    "Could not open connection; nested exception is java.sql.SQLException: Pool is empty",
    "Pool is empty",
  ]

  expect condense(messages, phrases).full == "Could not open connection: Pool is empty."
}

test "a copy is found though a common noun starts it with a capital" {
  expect full(["failed to log in: token expired", "Token expired."])
    == "Failed to log in: Token expired."
  for (noun, capital) in [
    ("host", "Host"),
    ("key", "Key"),
    ("password", "Password"),
    ("session", "Session"),
    ("user", "User"),
  ] {
    expect full(["failed to log in: {noun} unknown", "{capital} unknown."])
      == "Failed to log in: {capital} unknown."
  }
}

test "a name isn't taken for a copy of a message that starts with it" {
  expect full(["tried a.txt, b.txt, c.txt", "b.txt: denied"])
    == "tried a.txt, b.txt, c.txt: b.txt: denied."
  expect full(["play /m/Ann - Title.mp3", "Title.mp3: corrupt"])
    == "play /m/Ann - Title.mp3: Title.mp3: corrupt."
}
