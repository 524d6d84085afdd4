// Checks the rules in NOTES.md on failures that are made up from known parts, so that what should
// come out is known without reading the messages as the package does.

import onemessage { Phrases, Report, condense, condense_siblings }
import random { Rng }
import unicode
import ./helpers/generators {
  clause_openings, drawn_chain, drawn_clause, drawn_tables, drawn_wrapper, inner_causes,
  known_values, pick,
}
import ./helpers/value_reader { bare_word, expect_every_value }

// Causes that are different, each with the spellings that are the same after cleanup.
const cause_spellings: List<List<Text>> = [
  ["busy", "Busy.", "Error: busy"],
  ["load config", "Load  config!"],
  ["status 404", "fatal: Status 404"],
  ["status -7"],
  ["status 40"],
  ["Makefile: denied"],
  ["makefile: denied"],
  ["STATUS 404"],
  ["open /etc/a: denied"],
  ["open /etc/a.yml: denied", "Open /etc/a.yml:\n denied."],
  ["open /etc/A.yml: denied"],
  [`no key "one  two"`, `error: No key "one  two".`],
  [`no key "One  two"`],
]

test "a chain keeps its cause and every value" (seed: u32) {
  var rng = random.new(seed)
  for _ in 0..10 {
    cause = "got {drawn_clause(edit rng)}"
    messages = drawn_chain(edit rng, cause)
    phrases = drawn_tables(edit rng)
    wording = condense(messages, phrases)
    expect wording.cause == cause
    expect wording.short.contains(cause) and wording.full.contains(cause)
    expect_every_value(messages, wording.full)

    alone = condense_siblings(messages, [], phrases)
    expect (alone.short, alone.full, alone.groups) == (wording.short, wording.full, [])
  }
}

test "siblings are merged by their causes, counted, and keep every value" (seed: u32) {
  var rng = random.new(seed)
  for _ in 0..5 {
    var siblings = List<List<Text>>(), expected = Map<Int, List<Size>>()
    choices = 1 + rng.below(cause_spellings.size)
    for at in 0..=rng.below(6) {
      cause = rng.below(choices)
      expected.get_or_insert(cause, []).push(at)
      siblings.push(drawn_chain(edit rng, pick(edit rng, cause_spellings[cause])))
    }

    context = drawn_chain(
      edit rng,
      drawn_wrapper(edit rng, siblings.map(messages => messages[0]).join("\n")),
    )
    report = condense_siblings(context, siblings, Phrases {
      ..drawn_tables(edit rng),
      prefixes: onemessage.english_prefixes,
    })

    expect report.groups.map(group => group.siblings) == expected.values()
    for wording in [report.short, report.full] {
      expect wording.count(" failures") == report.groups.count(group => group.siblings.size > 1)
      for group in report.groups {
        count = group.siblings.size
        expect wording.contains(group.cause + if count > 1 { " ({count} failures" } else { "" })
      }
    }

    all = context + siblings.flat_map(messages => copy messages)
    expect_every_value(all, report.full)
  }
}

test "a merged cause is said once, however each sibling spells it" (seed: u32) {
  var rng = random.new(seed)
  siblings = List.filled_by(2 + rng.below(3), at => {
    var cause = pick(edit rng, ["", "Error: "]) + pick(edit rng, ["disk", "Disk"])
    for word in ["is", "full", "again"] {
      cause += pick(edit rng, [" ", "  ", "\n", "\r\n "]) + word
    }

    cause += pick(edit rng, ["", ".", "!"])
    joint = pick(edit rng, [": ", ", ", " because ", "\n"])
    messages: List<Text> = ["upload {at}{joint}{cause}", cause]
    messages
  })

  context = "failed to sync: " + siblings.map(messages => messages[0]).join("\n")
  report = condense_siblings([context], siblings)
  expect report.full.starts_with("Failed to sync: {report.groups[0].cause} ({siblings.size} fail")
  expect ["isk", " is", "full", "again"].all(word => {
    report.full.count(word) == report.groups[0].cause.count(word)
  })
}

test "no value passes for another, in a cause, a copy or a step" {
  for a in known_values {
    for b in known_values {
      siblings: List<List<Text>> = [["got {a} here"], ["got {b} here"]]
      expect condense_siblings([], siblings).groups.size == if a == b { 1 } else { 2 }

      messages: List<Text> = ["read {a}", "read {b}"]
      expect_every_value(messages, condense(messages).full)
      expect_every_value(messages, condense_siblings([], messages.map(step => [step, "busy"])).full)
    }
  }
}

// Any word may be the name of a file, so the package may drop one but mustn't make one up.
test "a word that isn't in the tables is never respelled" (seed: u32) {
  var rng = random.new(seed)
  names: List<Text> = ["makefile", "deadbeef", "Gemfile", "écran", "rsync"]
  for _ in 0..10 {
    siblings = List.filled_by(1 + rng.below(3), _ => {
      own = "{pick(edit rng, clause_openings)}{pick(edit rng, names)} {drawn_clause(edit rng)}"
      [own] + drawn_chain(edit rng, "{pick(edit rng, names)} broke")
    })

    report = condense_siblings([], siblings)
    for word in "{report.short} {report.full}".words().map(word => bare_word(word)) {
      expect names.has(word) == names.any(name => unicode.equals_no_case(name, word))
    }
  }
}

// No mention can go here, since the outer message is about two paths and two ids.
test "a message loses a whole copy, and keeps words that only start like one" (seed: u32) {
  var rng = random.new(seed)
  for _ in 0..10 {
    opening = pick(edit rng, ["b.txt", "/b", "job_2", "open b.txt", "shard 2", "web"])
    inner = "{opening}: {pick(edit rng, ["denied", "read: denied", "no room left"])}"
    before = "tried /a job_1 /c job_3{pick(edit rng, [", ", " - ", "; ", " with ", " after "])}"
    after = pick(edit rng, ["", ", giving up", ": giving up", " while paused", " (twice)"])

    own = "{before}{opening}{after}"
    expect condense([own, inner]).full == "{own}: {inner}."
    expect condense(["{own}: {inner}", inner]).full == "{own}: {inner}."
  }
}

test "a mention goes with all that leads up to it, or stays" {
  mention = "job_7"
  for lead in onemessage.english_connectors + onemessage.english_prepositions {
    for phrase in [
      "{lead} {mention}",
      "{lead} ({mention})",
      "({lead} {mention})",
      "(({mention}))",
    ] {
      for (before, after) in [("halted ", ""), ("halted ", ", twice"), ("halted (once, ", ")")] {
        outer = "{before}{phrase}{after}"
        without = before.trim_end_chars(ascii_set(", ")) + after
        step = condense([outer, "{mention} died"]).full.trim_suffix(": {mention} died.")
        expect step == if step.contains(mention) { outer } else { without }
      }
    }
  }
}

test "layers that each wrap the last come out as their own words" (depth: u8) {
  var messages: List<Text> = ["denied"], expected: Text = "denied."
  for layer in 0..depth % 20 {
    messages.insert(0, "Error: failed to run stage {layer}: {messages[0]}")
    expected = "run stage {layer}: {expected}"
  }

  expect condense(messages).full
    == if messages.size > 1 { "Failed to {expected}" } else { expected }
}

test "with no prefixes to remove, any innermost message is shown whole" (
  outer: List<Text>,
  innermost: Text,
) {
  phrases = Phrases { prefixes: [] }
  wording = condense(outer + [innermost], phrases)
  if innermost.is_blank() {
    expect wording == condense(outer, phrases)
  } else {
    expect wording.short.contains(innermost.trim()) and wording.full.contains(innermost.trim())
  }
}

test "any text and any tables give a wording" (
  context: List<Text>,
  siblings: List<List<Text>>,
  phrases: Phrases,
) {
  for look_inside in [false, true] {
    report = condense_siblings(context, siblings, phrases, look_inside)
    expect report.groups.sum(group => group.siblings.size) == siblings.size
  }
}

const jumble_pieces: List<Text> = [
  " ", " ", " ", ": ", ":", "\n", ".", ",", "!", "-", "(", ")", "[", "]", "\"", "'", "`", "“", "”",
  "\\", "/", "é", "a", "b", "error", "failed to", "with", "to", "7",
]

test "a jumble of punctuation gives a wording, and keeps its number" (seed: u32) {
  var rng = random.new(seed)
  for _ in 0..10 {
    var messages = List<Text>()
    for _ in 0..4 {
      messages.push(List.filled_by(rng.below(9), _ => pick(edit rng, jumble_pieces)).join(""))
    }

    messages[0] += messages[3]
    messages[1] += messages[2]
    has_number = messages.any(message => message.contains("7"))
    siblings: List<List<Text>> = [messages[1..3], messages[2..]]
    for look_inside in [false, true] {
      expect condense(messages, look_inside: look_inside).full.contains("7") == has_number
      expect condense_siblings(messages[..1], siblings, look_inside: look_inside).full.contains("7")
        == has_number
    }

    cause = condense(messages, look_inside: true).cause
    if cause != condense(messages).cause {
      expect messages.last_where(message => not message.is_blank())?.contains(cause) == true
      expect cause.chars.any(char => unicode.is_letter(char))
    }
  }
}

test "looking inside a message is like passing its parts as layers" (seed: u32) {
  var rng = random.new(seed)
  for _ in 0..5 {
    var joined = List<List<Text>>(), layered = List<List<Text>>()
    for _ in 0..=rng.below(3) {
      var layers: List<Text> = [pick(edit rng, inner_causes)]
      var message = copy layers[0]
      for _ in 0..rng.below(5) {
        // A colon after fe80:: would be a part of the address.
        part = drawn_clause(edit rng).replace("fe80::", "fe80::2")
        message = part + pick(edit rng, [": ", "\n", ":\n  ", "\nCaused by:\n"]) + message
        layers.insert(0, part)
      }

      outer = List.filled_by(rng.below(2), _ => drawn_clause(edit rng))
      joined.push(outer + [message])
      layered.push(outer + layers)
    }

    context = List.filled_by(rng.below(2), _ => drawn_clause(edit rng))
    expect condense_siblings(context, joined, look_inside: true)
      == condense_siblings(context, layered)
  }
}

// Reasons that are different, each with the spellings that match.
const reason_spellings: List<List<Text>> = [
  ["permission denied", "Permission  denied"],
  ["exit status 40"],
  ["exit status 404"],
  ["no such table: users", "No such table:\n users"],
  ["Makefile is busy"],
  ["makefile is busy"],
]

// Two causes with one reason match if they have the same `rest`.
data Failure { reason: Text, cause: Text, rest: Text, messages: List<Text> }

fn drawn_failure(edit rng: Rng, reason: Str) -> Failure {
  path = pick(edit rng, ["/etc/a", "/etc/a.yml", "a.yml"])

  // A capital only goes unseen on the cause's first word, so it counts after a path.
  (cause, rest) = match rng.below(5) {
    0 => ("{reason}", "")
    1 => ("{reason} '{path}'", "quoted {path}")
    2 => ("{reason}, '{path}' -> '../up'", "moved {path}")
    3 => ("{reason}: {path}", "last {path}")
    else => ("{path} ({reason})", "{path} before {reason.first_bytes(1)}")
  }

  var message = copy cause
  for _ in 0..rng.below(3) {
    message = "{drawn_clause(edit rng)}{pick(edit rng, [" : ", "\n"])}{message}"
  }

  Failure { reason, cause, rest, messages: drawn_chain(edit rng, message) }
}

test "siblings are merged by their reasons, counted, and keep every value" (seed: u32) {
  var rng = random.new(seed)
  for _ in 0..5 {
    var failures = List<Failure>(), expected = Map<Int, List<Size>>()
    choices = 1 + rng.below(reason_spellings.size)
    for at in 0..=rng.below(6) {
      reason = rng.below(choices)
      expected.get_or_insert(reason, []).push(at)
      failures.push(drawn_failure(edit rng, pick(edit rng, reason_spellings[reason])))
    }

    siblings = failures.map(drawn => drawn.messages)
    context = drawn_chain(
      edit rng,
      drawn_wrapper(edit rng, siblings.map(messages => messages[0]).join("\n")),
    )
    phrases = Phrases { ..drawn_tables(edit rng), prefixes: onemessage.english_prefixes }
    report = condense_siblings(context, siblings, phrases, look_inside: true)
    expect report.groups.map(group => group.siblings) == expected.values()
    for group in report.groups {
      first = failures[group.siblings[0]]
      are_alike = group.siblings.all(at => failures[at].rest == first.rest)
      expect group.cause == if are_alike { first.cause } else { first.reason }
      count = group.siblings.size
      told = group.cause + if count > 1 { " ({count} failures" } else { "" }
      expect report.short.contains(told) and report.full.contains(told)
    }

    expect report.full.count(" failures") == report.groups.count(group => group.siblings.size > 1)
    expect_every_value(context + siblings.flat_map(messages => copy messages), report.full)
  }
}

// Returns every way that a short wording may be written, from the longest to the shortest.
fn shortenings(report: Report) -> List<Text> {
  told = report.groups.map(group => {
    group.cause + if group.siblings.size > 1 { " ({group.siblings.size} failures)" } else { "" }
  })

  var ending = told.join("; ")
  if not report.short.ends_with(ending) { ending += "." }
  if report.short == ending { return [ending] }
  step = report.short.trim_suffix(": {ending}").trim_end()

  var found: List<Text> = [report.short]
  for at in reverse 1..step.size {
    // Only double quotes have spaces in them here.
    if step[at] == ' ' and step[at - 1] != ' ' and step[..at].count("\"") % 2 == 0 {
      found.push("{step[..at]}…: {ending}")
    }
  }

  found + [ending]
}

test "a width gives the longest wording that fits, and changes nothing else" (seed: u32) {
  var rng = random.new(seed)
  siblings = List.filled_by(1 + rng.below(3), _ => {
    drawn_chain(edit rng, pick(edit rng, inner_causes + ["délai dépassé"]))
  })

  context =
    List.filled_by(rng.below(2), _ => drawn_wrapper(edit rng, "écran {drawn_clause(edit rng)}"))
  phrases = drawn_tables(edit rng)
  look_inside = rng.below(2) == 0
  uncut = condense_siblings(context, siblings, phrases, look_inside)
  choices = shortenings(uncut)
  for choice in choices {
    for width in [choice.char_count(), choice.char_count() - 1] {
      short = choices.first_where(text => text.char_count() <= width) else choices[choices.size - 1]
      expect condense_siblings(context, siblings, phrases, look_inside, width)
        == Report { ..uncut, short }
    }
  }
}
