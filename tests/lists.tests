// Lists of names, some of which failed.

import onemessage { condense, condense_siblings }

fn full(messages: List<Text>) -> Text { condense(messages).full }

test "a context's list keeps the siblings that failed" {
  report = condense_siblings(
    ["failed to deploy web, db, cache"],
    [["db", "timeout"], ["cache", "timeout"]],
  )
  expect report.short == "Failed to deploy web, db, cache: timeout (2 failures)."
  expect report.full == "Failed to deploy web, db, cache: timeout (2 failures: db and cache)."
}

test "a layer's list keeps the item that failed" {
  outer = "failed to upload a.txt, b.txt, c.txt"
  short = "Failed to upload a.txt, b.txt, c.txt: no room."
  for wording in [
    condense([outer, "b.txt", "no room"]),
    condense([outer, "b.txt: no room"], look_inside: true),
  ] {
    expect wording.short == short
    expect wording.full == "Failed to upload a.txt, b.txt, c.txt: b.txt: no room."
  }

  expect condense(["{outer}: no room", "c.txt: no room", "no room"]).short == short
}

test "an item goes if it's a cause, or its whole list is copied" {
  expect full(["failed to upload, timeout", "timeout"]) == "Failed to upload: timeout."

  siblings: List<List<Text>> = [["db", "timeout"], ["cache", "disk full"]]
  for list in ["db: timeout, cache: disk full", "db (timeout), cache (disk full)", "[db, cache]"] {
    expect condense_siblings(["failed to sync: {list}"], siblings).full
      == "Failed to sync: db: timeout; cache: disk full."
  }
}
