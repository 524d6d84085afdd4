// Lists of names, some of which failed.

import onemessage { condense, condense_siblings }
import random { Rng }
import ./helpers/generators { pick }
import ./helpers/wordings { full }

test "a context's list keeps the siblings that failed" {
  report = condense_siblings(
    ["failed to deploy web, db, cache"],
    [["db", "timeout"], ["cache", "timeout"]],
  )
  expect report.short == "Failed to deploy web, db, cache: timeout (2 failures)."
  expect report.full == "Failed to deploy web, db, cache: timeout (2 failures: db and cache)."
}

test "a layer's list keeps the item that failed" {
  outer = "failed to upload a.txt, b.txt, c.txt"
  short = "Failed to upload a.txt, b.txt, c.txt: no room."
  for wording in [
    condense([outer, "b.txt", "no room"]),
    condense([outer, "b.txt: no room"], look_inside: true),
  ] {
    expect wording.short == short
    expect wording.full == "Failed to upload a.txt, b.txt, c.txt: b.txt: no room."
  }

  expect condense(["{outer}: no room", "c.txt: no room", "no room"]).short == short
}

test "an item goes if it's a cause, or its whole list is copied" {
  expect full(["failed to upload, timeout", "timeout"]) == "Failed to upload: timeout."
  expect full(["failed to deploy web, db, timeout", "db, timeout", "timeout"])
    == "Failed to deploy web, db: db: timeout."
  expect full(["failed to query: no such table: users, giving up", "no such table: users"])
    == "Failed to query, giving up: no such table: users."

  siblings: List<List<Text>> = [["db", "timeout"], ["cache", "disk full"]]
  for list in ["db: timeout, cache: disk full", "db (timeout), cache (disk full)", "[db, cache]"] {
    expect condense_siblings(["failed to sync: {list}"], siblings).full
      == "Failed to sync: db: timeout; cache: disk full."
  }
}

test "a name that's only a part of a cause stays" {
  expect full(["failed to fill orders, users", "no such table: users"])
    == "Failed to fill orders, users: no such table: users."
  expect full(["failed to deploy web, db: timeout", "db: timeout"])
    == "Failed to deploy web, db: db: timeout."
}

test "a name stays without what's said of it" {
  siblings: List<List<Text>> = [["db", "timeout"], ["cache", "timeout"]]
  for list in ["web, db: timeout, cache: timeout", "web, db (timeout), cache (timeout)"] {
    expect condense_siblings(["failed to deploy {list}"], siblings).short
      == "Failed to deploy web, db, cache: timeout (2 failures)."
  }

  expect full(["failed to deploy web, db: 503", "db: 503", "busy"])
    == "Failed to deploy web, db: db: 503: busy."
}

test "a mention stays if a name is listed after it, and not if a phrase follows" {
  for rest in [", web", " and web", ", or web"] {
    expect full(["failed to write to db_1{rest}", "db_1 is down"])
      == "Failed to write to db_1{rest}: db_1 is down."
  }

  expect full(["failed to write to db_1, giving up", "db_1 is down"])
    == "Failed to write, giving up: db_1 is down."
}

test "a list keeps a first name that's copied with the words before it" {
  expect full(["job: failed to deploy web, db, cache", "failed to deploy web", "timeout"])
    == "job: failed to deploy web, db, cache: timeout."
}

test "a name of several words isn't known for one" {
  expect condense(["failed to deploy web, user db, cache", "user db", "timeout"]).short
    == "Failed to deploy web, cache: timeout."
}

test "a step that picks out an item isn't left to the list" {
  for (list, item) in [
    ("web, db_1", "db_1"),
    ("web and db_1", "db_1"),
    ("Old a.pdf, b", "Old a.pdf"),
  ] {
    expect full(["failed to send: {list}", item, "busy"]) == "Failed to send: {list}: {item}: busy."
  }
}

test "a list may have a line for each item" {
  wording = condense(["failed to deploy web,\n  db,\n  cache", "db", "timeout"])
  expect wording.short == "Failed to deploy web, db, cache: timeout."
  expect wording.full == "Failed to deploy web, db, cache: db: timeout."
}

// Most are plain words, so that a path or an identifier is often the only one in its list.
fn drawn_names(edit rng: Rng) -> List<Text> {
  words: List<Text> = ["web", "db", "cache", "mail", "queue"]
  words.first_items(2 + rng.below(4)).map(word => {
    if rng.below(3) > 0 { return copy word }
    pick(edit rng, ["{word}_1", "{word}.txt", "/srv/{word}", "'my {word}'", "Old {word}.pdf"])
  })
}

test "a list of names is whole in both wordings, whichever of them failed" (seed: u32) {
  var rng = random.new(seed)
  for _ in 0..5 {
    names = drawn_names(edit rng)
    worked = pick(edit rng, names)
    failed = names.filter(name => name != worked and rng.below(3) > 0)
    if failed.is_empty() { continue }
    list = names.join(", ")
    step = pick(edit rng, [
      "deploy {list}",
      "deploy to {list}",
      "deploy with {list}",
      "deploy [{list}]",
      "deploy to {list} (again)",
      "deploy to {list} after lunch",
    ])

    cause = pick(edit rng, ["timeout", "no room"])
    outer = "failed to {step}" + pick(edit rng, ["", ": {cause}", ", {cause}", " ({cause})"])
    siblings = failed.map(name => {
      chains: List<List<Text>> = [
        [name, cause],
        ["{name}: {cause}"],
        ["{name}: {cause}", cause],
        ["reach {name}", cause],
        [failed.join(", "), cause],
        ["{name} is down"],
      ]

      copy chains[rng.below(chains.size)]
    })

    look_inside = rng.below(2) == 0
    alone = condense([outer] + siblings[0], look_inside: look_inside)
    report = condense_siblings([outer], siblings, look_inside: look_inside)
    for wording in [alone.short, alone.full, report.short, report.full] {
      expect wording.starts_with("Failed to {step}")
    }
  }
}

test "the full wording says which item of a list failed" (seed: u32) {
  var rng = random.new(seed)
  names = drawn_names(edit rng)
  list = pick(edit rng, [" ", ": "]) + names.join(", ")
  for name in names {
    expect full(["failed to deploy{list}", name, "timeout"])
      == "Failed to deploy{list}: {name}: timeout."
  }
}

test "a cause's first word stays after a comma, since it looks like an item" {
  expect full(["failed to sync, EIO: denied", "EIO: denied"]) == "Failed to sync, EIO: EIO: denied."
}
