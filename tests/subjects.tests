// Siblings whose causes differ in their subjects.

import onemessage { Group, Phrases, Report, condense, condense_siblings }
import random { Rng }
import ./helpers/generators { drawn_chain, drawn_clause, drawn_tables, drawn_wrapper, pick }
import ./helpers/value_reader { expect_every_value }
import ./helpers/wordings { siblings_full_inside }

fn copying(messages: List<Text>) -> Report {
  condense_siblings(["failed to copy"], messages.map(message => [message]), look_inside: true)
}

test "siblings are merged by their reasons, and a lone one keeps its subject" {
  report = copying([
    "EACCES: permission denied, open '/d/1.txt'",
    "ENOENT: no such file or directory, open '/d/2.txt'",
    "EACCES: permission denied, open '/d/3.txt'",
  ])

  expect report.groups == [
    Group { cause: "permission denied", siblings: [0, 2] },
    Group { cause: "no such file or directory, open '/d/2.txt'", siblings: [1] },
  ]

  expect report.short
    == "Failed to copy: permission denied (2 failures); no such file or directory, open '/d/2.txt'."
  expect report.full
    == "Failed to copy: EACCES: permission denied (2 failures: open '/d/1.txt' and '/d/3.txt'); "
      + "ENOENT: no such file or directory, open '/d/2.txt'."
}

test "one reason is found in the styles of several runtimes" {
  report = copying([
    "/a.txt (Permission denied)",
    "open /b.txt: permission denied",
    "Permission denied: /c.txt",
  ])
  expect report.groups == [Group { cause: "Permission denied", siblings: [0, 1, 2] }]
  expect report.short == "Failed to copy: Permission denied (3 failures)."
  expect report.full
    == "Failed to copy: Permission denied (3 failures: /a.txt; open /b.txt; /c.txt)."
}

test "causes that all match are shown whole" {
  message = "EACCES: permission denied, open '/a'"
  expect copying([message, message]).full
    == "Failed to copy: EACCES: permission denied, open '/a' (2 failures)."
  expect copying(["no room: /a", "No room: /a."]).full
    == "Failed to copy: no room: /a (2 failures)."
  expect condense([message], look_inside: true).cause == "permission denied, open '/a'"
  expect condense_siblings([message], [], look_inside: true).full == "{message}."
}

test "a layer or a context loses its copy of a cause that has lost its subject" {
  siblings: List<List<Text>> = [
    ["row 4: invalid date '31/2'", "invalid date '31/2'"],
    ["row 9: invalid date '0/13'", "invalid date '0/13'"],
  ]

  report = condense_siblings(["failed to import"], siblings, look_inside: true)
  expect report.short == "Failed to import: invalid date (2 failures)."
  expect report.full == "Failed to import: invalid date (2 failures: row 4: '31/2'; row 9: '0/13')."
  expect siblings_full_inside(["failed to import: {siblings[0][0]}\n{siblings[1][0]}"], siblings)
    == report.full
}

test "a layer or a context loses its copy of the reason" {
  expect siblings_full_inside(
    ["failed to copy: no room"],
    [["send: no room", "no room: /a"], ["no room: /b"]],
  ) == "Failed to copy: no room (2 failures: send: /a; /b)."
}

test "a quoted copy stays unless the wording shows it as the cause" {
  expect siblings_full_inside(
    [],
    [[`send: "no room: /a"`, "no room: /a"], [`put: "no room"`, "no room: /b"]],
  ) == `no room (2 failures: send: "no room: /a": /a; put: /b).`
}

test "a cause isn't merged with a reason that only looks like it" {
  expect copying(["no key 'a' 'b'", "no key 'a'", "no key 'a' 'c'"]).full
    == "Failed to copy: no key 'a' (2 failures: 'b' and 'c'); no key 'a'."
}

test "a number or a value in mid-cause keeps siblings apart" {
  expect copying([
    "exit status: 1", "exit status: 2", "key 'a' not found", "key 'b' not found",
  ]).groups.size == 4
}

test "with the setting off, a subject keeps siblings apart" {
  expect condense_siblings([], [["no key 'a'"], ["no key 'b'"]]).full == "no key 'a'; no key 'b'."
}

test "a subject is listed after the count, though the context or every member has it" {
  expect siblings_full_inside(["failed to copy /a"], [["no room: /a"], ["no room: /b"]])
    == "Failed to copy /a: no room (2 failures: /a and /b)."
  expect copying(["no room: /a", "/a (no room)"]).full
    == "Failed to copy: no room (2 failures: /a)."
}

test "a member names its subject once" {
  expect copying(["send /a: no room: /a", "send /b: no room: /b"]).full
    == "Failed to copy: send: no room (2 failures: /a and /b)."
  expect copying(["send '/a': no room: /a", "send '/b': no room: /b"]).full
    == "Failed to copy: no room (2 failures: send '/a' and '/b')."
  expect copying(["open '/a': EIO: no room, open '/a'", "EIO: no room, open '/b'"]).full
    == "Failed to copy: EIO: no room (2 failures: open '/a' and '/b')."
  expect siblings_full_inside(
    ["failed to load a.csv"],
    [["row 4 of a.csv: bad date 'x'"], ["row 9: bad date 'y'"]],
  ) == "Failed to load a.csv: bad date (2 failures: row 4 of a.csv: 'x'; row 9: 'y')."
}

test "the caller's fillers apply to a subject" {
  siblings: List<List<Text>> = [["no room, oops 'a'"], ["no room, open 'b'"]]
  expect condense_siblings([], siblings, Phrases { fillers: ["oops"] }, look_inside: true).full
    == "no room (2 failures: 'a'; open 'b')."
}

// Reasons that are different, each with the spellings that match.
const reason_spellings: List<List<Text>> = [
  ["permission denied", "Permission  denied"],
  ["exit status 40"],
  ["exit status 404"],
  ["no such table: users", "No such table:\n users"],
  ["Makefile is busy"],
  ["makefile is busy"],
]

// Two causes with one reason match if they have the same `rest`.
data Failure { reason: Text, cause: Text, rest: Text, messages: List<Text> }

fn drawn_failure(edit rng: Rng, reason: Str) -> Failure {
  path = pick(edit rng, ["/etc/a", "/etc/a.yml", "a.yml"])

  // A capital only goes unseen on the cause's first word, so it counts after a path.
  (cause, rest) = match rng.below(5) {
    0 => ("{reason}", "")
    1 => ("{reason} '{path}'", "quoted {path}")
    2 => ("{reason}, '{path}' -> '../up'", "moved {path}")
    3 => ("{reason}: {path}", "last {path}")
    else => ("{path} ({reason})", "{path} before {reason.first_bytes(1)}")
  }

  var message = copy cause
  for _ in 0..rng.below(3) {
    message = "{drawn_clause(edit rng)}{pick(edit rng, [" : ", "\n"])}{message}"
  }

  Failure { reason, cause, rest, messages: drawn_chain(edit rng, message) }
}

test "siblings are merged by their reasons, counted, and keep every value" (seed: u32) {
  var rng = random.new(seed)
  for _ in 0..5 {
    var failures = List<Failure>(), expected = Map<Int, List<Size>>()
    choices = 1 + rng.below(reason_spellings.size)
    for at in 0..=rng.below(6) {
      reason = rng.below(choices)
      expected.get_or_insert(reason, []).push(at)
      failures.push(drawn_failure(edit rng, pick(edit rng, reason_spellings[reason])))
    }

    siblings = failures.map(drawn => drawn.messages)
    context = drawn_chain(
      edit rng,
      drawn_wrapper(edit rng, siblings.map(messages => messages[0]).join("\n")),
    )
    phrases = Phrases { ..drawn_tables(edit rng), prefixes: onemessage.english_prefixes }
    report = condense_siblings(context, siblings, phrases, look_inside: true)
    expect report.groups.map(group => group.siblings) == expected.values()
    for group in report.groups {
      first = failures[group.siblings[0]]
      are_alike = group.siblings.all(at => failures[at].rest == first.rest)
      expect group.cause == if are_alike { first.cause } else { first.reason }
      count = group.siblings.size
      told = group.cause + if count > 1 { " ({count} failures" } else { "" }
      expect report.short.contains(told) and report.full.contains(told)
    }

    expect report.full.count(" failures") == report.groups.count(group => group.siblings.size > 1)
    expect_every_value(context + siblings.flat_map(messages => copy messages), report.full)
  }
}
