// The examples in README.md. Change the two together.

test "a chain" {
  wording = condense([
    "Error: failed to start: failed to load settings from /etc/app.yml: open /etc/app.yml: denied",
    "failed to load settings from /etc/app.yml: open /etc/app.yml: denied",
    "open /etc/app.yml: denied",
    "denied",
  ])

  expect wording.short == "Failed to start: denied."
  expect wording.full == "Failed to start: load settings: open /etc/app.yml: denied."
  expect wording.cause == "denied"
}

test "siblings" {
  uploads: List<List<Text>> = [
    ["could not upload a.jpg: Error: quota exceeded", "Error: quota exceeded"],
    ["could not upload b.jpg: timeout", "timeout"],
    ["could not upload c.jpg", "Quota exceeded."],
  ]

  report = condense_siblings(["failed to sync photos"], uploads)
  expect report.short == "Failed to sync photos: quota exceeded (2 failures); timeout."
  expect report.full
    == "Failed to sync photos: quota exceeded (2 failures: upload a.jpg and c.jpg); "
      + "upload b.jpg: timeout."
  expect report.groups[0].siblings == [0, 2]
}

test "looking inside" {
  printed = "Error: failed to start: failed to open /etc/app.yml: permission denied"
  wording = condense([printed], look_inside: true)
  expect wording.short == "Failed to start: permission denied."
  expect wording.full == "Failed to start: open /etc/app.yml: permission denied."

  copies: List<List<Text>> = [
    ["EACCES: permission denied, open '/d/1.txt'"],
    ["EACCES: permission denied, open '/d/3.txt'"],
  ]

  report = condense_siblings(["failed to copy"], copies, look_inside: true)
  expect report.short == "Failed to copy: permission denied (2 failures)."
  expect report.full
    == "Failed to copy: EACCES: permission denied (2 failures: open '/d/1.txt' and '/d/3.txt')."
}

test "a width" {
  messages: List<Text> = ["failed to open 'My Holiday Photos' for writing", "disk full"]
  expect condense(messages, width: 47).short == "Failed to open 'My Holiday Photos'…: disk full."
  expect condense(messages, width: 46).short == "Failed to open…: disk full."
  expect condense(messages, width: 18).short == "disk full."
  expect condense(messages, width: 5).short == "disk full."
}

test "your own tables" {
  phrases = Phrases { prefixes: english_prefixes + ["StorageError"] }
  messages: List<Text> = ["could not upload a.jpg", "StorageError: quota exceeded"]
  expect condense(messages, phrases).full == "Could not upload a.jpg: quota exceeded."
}
