// Mentions that say which of several things failed.

import onemessage { condense, condense_siblings }
import random
import ./helpers/generators { pick }

fn cleaning(siblings: List<List<Text>>) -> Text {
  condense_siblings(["failed to clean /tmp/cache"], siblings).full
}

test "a sibling keeps the context's path if another names something else" {
  file: List<Text> = ["/tmp/cache/a.txt", "permission denied"]
  expect cleaning([file, ["/tmp/cache", "directory not empty"]])
    == "Failed to clean /tmp/cache: /tmp/cache/a.txt: permission denied; "
      + "/tmp/cache: directory not empty."
  expect cleaning([file, ["/tmp/cache", "permission denied"]])
    == "Failed to clean /tmp/cache: permission denied "
      + "(2 failures: /tmp/cache/a.txt and /tmp/cache)."
}

test "siblings that name just one thing leave it to the context" {
  expect cleaning([
    ["read /tmp/cache", "permission denied"],
    ["remove /tmp/cache", "directory not empty"],
  ]) == "Failed to clean /tmp/cache: read: permission denied; remove: directory not empty."
}

// None of these is a part of another.
const things: List<Text> = ["/srv/a", "b.txt", "'/mnt/c'", "job_4", "user_id", "'my photos'"]

const causes: List<Text> = ["no room", "timed out", "not found", "too slow"]

test "siblings that name different things each show theirs" (seed: u32) {
  var rng = random.new(seed)
  for _ in 0..5 {
    named = List.filled_by(2 + rng.below(3), _ => pick(edit rng, things))
    if Set.of(named).size == 1 { continue }
    outer = "failed to open {pick(edit rng, named)}"

    // The outer step is either the context, or the first layer of every sibling.
    is_context = rng.below(3) > 0
    siblings = List.filled_by(named.size, at => {
      (thing, cause) = (named[at], causes[at])
      chains: List<List<Text>> = [
        [thing, cause],
        ["read {thing}: {cause}"],
        ["write to {thing}", "lock {thing}", cause],
        ["{thing} says {cause}"],
        ["{if is_context { "open" } else { "stat" }} {thing}", cause],
      ]

      List.filled(if is_context { 0 } else { 1 }, outer) + chains[rng.below(chains.size)]
    })

    context = List.filled(if is_context { 1 } else { 0 }, outer)
    report = condense_siblings(context, siblings, look_inside: rng.below(2) == 0)
    told = (report.full.cut_text(": ").1 else "").split(';').list()
    expect told.size == named.size
    for at, part in told {
      expect part.contains(named[at]) and part.contains(causes[at])
    }
  }
}

test "merged siblings that name different things are all listed" {
  for first in things {
    for second in things.filter(thing => thing != first) {
      for verb in ["", "open ", "read "] {
        siblings: List<List<Text>> = [["{verb}{first}", "busy"], ["{verb}{second}", "busy"]]
        for outer in [first, second] {
          expect condense_siblings(["failed to open {outer}"], siblings).full
            == "Failed to open {outer}: busy (2 failures: {verb}{first} and {second})."
        }
      }
    }
  }
}

test "a step that all the siblings start with keeps its mention too, unless there's only one" {
  first: List<Text> = ["scan /tmp/cache", "a.txt", "busy"]
  expect cleaning([first, ["scan /tmp/cache", "b.txt", "busy"]])
    == "Failed to clean /tmp/cache: scan /tmp/cache: busy (2 failures: a.txt and b.txt)."
  expect cleaning([first]) == "Failed to clean /tmp/cache: scan: a.txt: busy."
}

test "the full wording says which of two files failed" {
  for file in ["README", "README.md"] {
    step = "replace 'README' with 'README.md'"
    expect condense(["failed to {step}", "open '{file}'", "permission denied"]).full
      == "Failed to {step}: open '{file}': permission denied."
  }

  rest = "copy 'photos' to '/mnt/usb': 'photos': no such file or directory"
  expect condense(["failed to {rest}"], look_inside: true).full == "Failed to {rest}."
}

test "after a step that names two things, the last one named is the one that failed" (seed: u32) {
  var rng = random.new(seed)
  for _ in 0..5 {
    first = pick(edit rng, things)
    second = pick(edit rng, things.filter(thing => thing != first))
    (failed, other) = if rng.below(2) == 0 { (first, second) } else { (second, first) }
    both = "copy {first} {pick(edit rng, ["to", "with", "over"])} {second}"
    inner = List.filled_by(1 + rng.below(2), _ => {
      pick(edit rng, ["", "open ", "copy ", "write a whole new header to "]) + failed
    })

    // An earlier step may name either, and even have the words of a later one.
    outer = List.filled_by(rng.below(2), _ => "failed to open {pick(edit rng, [first, second])}")
      + ["failed to {both}"]
      + List.filled(rng.below(2), "retry")
    chain = outer + inner + ["no room"]
    for wording in [
      condense(chain).full,
      condense([chain.join(": ")], look_inside: true).full,
      condense_siblings(outer, [inner + ["no room"]]).full,
      condense_siblings(outer, [inner + ["no room"], ["late"]]).full,
      condense_siblings([], [chain, outer + ["late"]]).full,
      condense_siblings([], [chain, ["wait"] + outer + ["no room"]]).full,
    ] {
      expect wording.split_text(other).last()?.contains(failed) == true
    }
  }
}

test "a step that names two things may still leave one to a later step, as that may to the next" {
  expect condense(["failed to load job_7 from /a", "open /a", "read from /a", "busy"]).full
    == "Failed to load job_7: open /a: read: busy."
}
