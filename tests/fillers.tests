// Words that look like a filler, but carry the meaning.

import onemessage { condense, condense_siblings }

fn full(messages: List<Text>) -> Text { condense(messages).full }

test "a step keeps its cannot or can't" {
  expect full(["failed to save user", "name: can't be blank", "validation failed"])
    == "Failed to save user: name: can't be blank: validation failed."

  siblings: List<List<Text>> = [
    ["cannot exceed 40 characters", "bad row"],
    ["could not parse date", "timeout"],
  ]

  expect condense_siblings(["failed to import"], siblings).full
    == "Failed to import: cannot exceed 40 characters: bad row; parse date: timeout."
}

test "a lone error is only a filler before a word that ends in ing" {
  wording = condense(["failed to deploy", "error rate above 5%", "rolled back"])
  expect wording.full == "Failed to deploy: error rate above 5%: rolled back."
  expect wording.short == "Failed to deploy: rolled back."
  expect full(["failed to deploy", "error loading config", "could not read app.yml", "denied"])
    == "Failed to deploy: loading config: read app.yml: denied."
}

test "no filler goes before be" {
  expect full(["failed to send mail", "could not be reached", "timeout"])
    == "Failed to send mail: could not be reached: timeout."
}

test "words that stay aren't the sentence's first filler" {
  expect full(["error rate above 5%", "failed to reach db", "timeout"])
    == "Error rate above 5%: failed to reach db: timeout."
}
