// Paths, numbers and quoted values, which have to reach the full wording unchanged.

import onemessage { condense, condense_siblings }
import random
import ./helpers/generators { drawn_chain, drawn_clause, drawn_tables, known_values }
import ./helpers/value_reader { expect_every_value }
import ./helpers/wordings { full }

test "a value stays with its label" {
  expect full(["retries: 3", "exit code: 3"]) == "retries: 3: exit code: 3"
  expect full(["log level: error", "bad setting"]) == "log level: error: bad setting."
  expect full(["call (code: 5, error: busy)", "timeout"]) == "Call (code: 5, error: busy): timeout."
}

test "a value that's a part of another stays" {
  expect full(["wait 40: status 404", "status 404"]) == "wait 40: status 404"
  expect full(["open /etc/a", "open /etc/a.yml", "denied"])
    == "Open /etc/a: open /etc/a.yml: denied."
}

test "no mark sticks to a value and changes it" {
  expect full(["read /etc/ (busy). Giving up", "busy"]) == "Read /etc/; Giving up: busy."
  expect full(["read . (busy). Giving up", "busy"]) == "Read .; Giving up: busy."
  expect full(["read /etc/a (busy)! Giving up", "busy"]) == "Read /etc/a; Giving up: busy."
  expect full(["read /etc/a (busy)!! Giving up", "busy"]) == "Read /etc/a; Giving up: busy."
  expect full(["bind fe80::", "busy"]) == "bind fe80:: : busy."
  expect full(["call (bind fe80:: (busy): retry)", "busy"]) == "Call (bind fe80:: : retry): busy."
  expect condense_siblings([], [["bind fe80::", "listen", "busy"], ["busy"]]).full
    == "busy (2 failures: bind fe80:: : listen)."
}

test "no value passes for another, in a cause, a copy or a step" {
  for a in known_values {
    for b in known_values {
      siblings: List<List<Text>> = [["got {a} here"], ["got {b} here"]]
      expect condense_siblings([], siblings).groups.size == if a == b { 1 } else { 2 }

      messages: List<Text> = ["read {a}", "read {b}"]
      expect_every_value(messages, condense(messages).full)
      expect_every_value(messages, condense_siblings([], messages.map(step => [step, "busy"])).full)
    }
  }
}

test "a chain keeps its cause and every value" (seed: u32) {
  var rng = random.new(seed)
  for _ in 0..10 {
    cause = "got {drawn_clause(edit rng)}"
    messages = drawn_chain(edit rng, cause)
    phrases = drawn_tables(edit rng)
    wording = condense(messages, phrases)
    expect wording.cause == cause
    expect wording.short.contains(cause) and wording.full.contains(cause)
    expect_every_value(messages, wording.full)

    alone = condense_siblings(messages, [], phrases)
    expect (alone.short, alone.full, alone.groups) == (wording.short, wording.full, [])
  }
}
