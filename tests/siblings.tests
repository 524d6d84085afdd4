// Several failures from one job, and how they're merged, counted and listed.

import onemessage { Group, Phrases, condense_siblings }
import random
import ./helpers/generators { drawn_chain, drawn_tables, drawn_wrapper, pick }
import ./helpers/value_reader { expect_every_value }
import ./helpers/wordings { merged_full, siblings_full }

test "siblings with a common cause are merged and counted" {
  report = condense_siblings(
    ["failed to sync"],
    [
      ["failed to upload a.jpg: Timeout.", "Timeout."],
      ["failed to upload b.jpg: disk full", "disk full"],
      ["could not delete c.jpg", "Error: timeout"],
    ],
  )

  expect report.short == "Failed to sync: Timeout (2 failures); disk full."
  expect report.full
    == "Failed to sync: Timeout (2 failures: upload a.jpg; delete c.jpg); upload b.jpg: disk full."
  expect report.groups
    == [Group { cause: "Timeout", siblings: [0, 2] }, Group { cause: "disk full", siblings: [1] }]
}

fn are_merged(a: Text, b: Text) -> Bool { condense_siblings([], [[a], [b]]).groups.size == 1 }

test are_merged {
  "disk full", " FATAL: Disk\n full!"        => true
  "no file a.txt", "no file a.txt."          => true
  "disk full", "disk not full"               => false
  "status 500", "status 503"                 => false
  "status: error", "status: fatal"           => false
  "/a: denied", "/A: denied"                 => false
  "no user Bob", "no user bob"               => false
  `no key "a b"`, `no key "a  b"`            => false
  "failed to open", "open"                   => false
  "Makefile: denied", "makefile: denied"     => false
  "Makefile not found", "makefile not found" => false
  "PATH is not set", "Path is not set"       => false
  "TIMEOUT is not set", "timeout is not set" => false
  "B'x' is bad", "b'x' is bad"               => false
  "copy. failed", "copy . failed"            => false
  "a bc", "ab c"                             => false
}

test "a name that differs in its case is shown, whichever layer it's in" {
  expect siblings_full([], [["Makefile: denied"], ["makefile: denied"]])
    == "Makefile: denied; makefile: denied."
  expect siblings_full([], [["Makefile: denied", "denied"], ["makefile: denied", "denied"]])
    == "denied (2 failures: Makefile and makefile)."
  expect siblings_full(["link: makefile: exists"], [["Makefile: exists"]])
    == "link: makefile: Makefile: exists."
}

test "a context that lists the siblings' messages loses them" {
  siblings: List<List<Text>> = [["start web: no port", "no port"], ["stop db: busy", "busy"]]
  expected = "deploy failed: start web: no port; stop db: busy."
  expect siblings_full(["deploy failed: start web: no port\nstop db: busy"], siblings) == expected
  expect siblings_full(["deploy failed: [start web: no port, stop db: busy]"], siblings) == expected
  expect siblings_full(["deploy failed:\n\t* start web: no port\n\t* stop db: busy\n"], siblings)
    == expected
  expect siblings_full(["deploy failed: * start web: no port * stop db: busy"], siblings)
    == expected
}

test "what all the siblings start with is said once, and is the headline" {
  report =
    condense_siblings([], [["failed to deploy", "pull", "timeout"], ["Failed to deploy", "busy"]])
  expect report.full == "Failed to deploy: pull: timeout; busy."
  expect report.short == "Failed to deploy: timeout; busy."
}

test "a step that a whole group went through is said once" {
  expect siblings_full(
    [],
    [
      ["failed to upload a.jpg", "open a.jpg", "denied"],
      ["failed to resize b.jpg", "open b.jpg", "denied"],
    ],
  ) == "open: denied (2 failures: upload a.jpg; resize b.jpg)."
}

test "siblings don't repeat what the context mentions" {
  expect siblings_full(
    ["failed to check db_1"],
    [["read from db_1", "timeout"], ["lock db_1", "busy"]],
  ) == "Failed to check db_1: read: timeout; lock: busy."
}

test "a quoted copy stays if its group shows the cause in another spelling" {
  expect siblings_full([], [["busy"], [`lock: "Busy"`, "Busy"]])
    == `busy (2 failures: lock: "Busy").`
}

test "a copy goes even if its group's cause breaks its lines elsewhere" {
  siblings: List<List<Text>> = [
    ["upload a: disk full", "disk full"],
    ["upload b: disk\nfull", "disk\nfull"],
  ]
  expect siblings_full([], siblings) == "disk full (2 failures: upload a and b)."
}

test "identical and blank siblings all count" {
  expect siblings_full(["failed to fetch"], List.filled(3, ["dial", "timeout"]))
    == "Failed to fetch: dial: timeout (3 failures)."
  expect siblings_full([], [[], ["busy"], [" "]]) == "unknown error (2 failures); busy."
}

test "with no siblings, the context is the whole chain" {
  report = condense_siblings(["failed to sync: offline", "offline"], [])
  expect report.full == "Failed to sync: offline." and report.groups.is_empty()
  expect report.short == "Failed to sync: offline."
  expect condense_siblings([], []).short == "unknown error."
}

fn list_after_count(steps: List<Text>) -> Text {
  merged_full(steps).trim_prefix("busy ({steps.size} failures: ").trim_suffix(").")
}

test list_after_count {
  ["failed to start web", "could not start db"]       => "start web and db"
  ["copy /a to s3", "copy /b to s3", "copy /c to s3"] => "copy /a, /b and /c to s3"
  ["read 1", "read 2", "read 1"]                      => "read 1 and 2"
  ["copy a to b", "copy c to d"]                      => "copy a to b; copy c to d"
  ["read a", "read b again"]                          => "read a; read b again"
  ["open /u/My Files", "open /u/My Disk"]             => "open /u/My Files; open /u/My Disk"
  ["open /u/My Files", "open /v/My Files"]            => "open /u/My Files; open /v/My Files"
}

// Causes that are different, each with the spellings that are the same after cleanup.
const cause_spellings: List<List<Text>> = [
  ["busy", "Busy.", "Error: busy"],
  ["load config", "Load  config!"],
  ["status 404", "fatal: Status 404"],
  ["status -7"],
  ["status 40"],
  ["Makefile: denied"],
  ["makefile: denied"],
  ["STATUS 404"],
  ["open /etc/a: denied"],
  ["open /etc/a.yml: denied", "Open /etc/a.yml:\n denied."],
  ["open /etc/A.yml: denied"],
  [`no key "one  two"`, `error: No key "one  two".`],
  [`no key "One  two"`],
]

test "siblings are merged by their causes, counted, and keep every value" (seed: u32) {
  var rng = random.new(seed)
  for _ in 0..5 {
    var siblings = List<List<Text>>(), expected = Map<Int, List<Size>>()
    choices = 1 + rng.below(cause_spellings.size)
    for at in 0..=rng.below(6) {
      cause = rng.below(choices)
      expected.get_or_insert(cause, []).push(at)
      siblings.push(drawn_chain(edit rng, pick(edit rng, cause_spellings[cause])))
    }

    context = drawn_chain(
      edit rng,
      drawn_wrapper(edit rng, siblings.map(messages => messages[0]).join("\n")),
    )
    report = condense_siblings(context, siblings, Phrases {
      ..drawn_tables(edit rng),
      prefixes: onemessage.english_prefixes,
    })

    expect report.groups.map(group => group.siblings) == expected.values()
    for wording in [report.short, report.full] {
      expect wording.count(" failures") == report.groups.count(group => group.siblings.size > 1)
      for group in report.groups {
        count = group.siblings.size
        expect wording.contains(group.cause + if count > 1 { " ({count} failures" } else { "" })
      }
    }

    all = context + siblings.flat_map(messages => copy messages)
    expect_every_value(all, report.full)
  }
}

test "a merged cause is said once, however each sibling spells it" (seed: u32) {
  var rng = random.new(seed)
  siblings = List.filled_by(2 + rng.below(3), at => {
    var cause = pick(edit rng, ["", "Error: "]) + pick(edit rng, ["disk", "Disk"])
    for word in ["is", "full", "again"] {
      cause += pick(edit rng, [" ", "  ", "\n", "\r\n "]) + word
    }

    cause += pick(edit rng, ["", ".", "!"])
    joint = pick(edit rng, [": ", ", ", " because ", "\n"])
    messages: List<Text> = ["upload {at}{joint}{cause}", cause]
    messages
  })

  context = "failed to sync: " + siblings.map(messages => messages[0]).join("\n")
  report = condense_siblings([context], siblings)
  expect report.full.starts_with("Failed to sync: {report.groups[0].cause} ({siblings.size} fail")
  expect ["isk", " is", "full", "again"].all(word => {
    report.full.count(word) == report.groups[0].cause.count(word)
  })
}
