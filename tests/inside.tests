// Finding the cause inside a message.

import onemessage { Phrases, condense, condense_siblings, english_fillers }
import random
import ./helpers/generators { drawn_clause, inner_causes, pick }
import ./helpers/wordings { full_inside }

fn cause_inside(message: Text) -> Text { condense([message], look_inside: true).cause }

test "one printed string is condensed, but only with the setting on" {
  message = "Error: failed to start: failed to load config /etc/app.yml: "
    + "Error: failed to open /etc/app.yml: permission denied: permission denied"
  wording = condense([message], look_inside: true)
  expect wording.cause == "permission denied"
  expect wording.short == "Failed to start: permission denied."
  expect wording.full == "Failed to start: load config: open /etc/app.yml: permission denied."
  expect condense_siblings([message], [], look_inside: true).full == wording.full
  expect condense([message]).cause == message.trim_prefix("Error: ")
}

test "a message with a line for each cause is condensed" {
  message = "error: failed to get 'serde'\n\nCaused by:\n  failed to read /src/Cargo.toml\n\n"
    + "Caused by:\n  No such file or directory (os error 2)"
  wording = condense([message], look_inside: true)
  expect wording.short == "Failed to get 'serde': No such file or directory (os error 2)."
  expect wording.full
    == "Failed to get 'serde': read /src/Cargo.toml: No such file or directory (os error 2)."
}

test "a part ends at a line break or a spaced colon, outside quotes and brackets" {
  for inner in [
    "bad reply (status: not ready)",
    "bad reply [a (b): not ready]",
    "bad reply \{ status:\nnot ready }",
    "bad reply Status(code: not ready)",
    "bad reply (never closed: not ready",
    "bad reply 'status: not ready'",
    "bad reply \"status\nnot ready\"",
    "bad reply status:not ready",
    "bad reply from fe80:: not ready",
  ] {
    expect cause_inside("failed to call: {inner}") == inner
  }

  for outer in ["call f(x)", "call f(x y)", "read '('", "read a='('", "1) call", "dial [::1]:80"] {
    for joint in [": ", " : ", ":\t", ":\n", "\n", "\r\n\r\n  "] {
      expect cause_inside("{outer}{joint}not ready") == "not ready"
    }
  }
}

test cause_inside {
  "failed to query: no such table: users"  => "no such table: users"
  "KeyError: 'email'"                      => "KeyError: 'email'"
  "Error: KeyError: 'email'."              => "KeyError: 'email'"
  "run it: bad reply: 404"                 => "bad reply: 404"
  "run it: bad reply: E42 /a 'b c' status" => "bad reply: E42 /a 'b c' status"
  "run it: bad reply: + & status"          => "bad reply: + & status"
  "run it: bad user_id"                    => "bad user_id"
  "run it: échec 失敗"                     => "échec 失敗"
  "run it: timeout"                        => "timeout"
  "run it: [error] Timeout."               => "Timeout"
  "run it: TIMEOUT"                        => "run it: TIMEOUT"
  "run it: timeout 30"                     => "run it: timeout 30"
  "run it: i/o timeout"                    => "run it: i/o timeout"
  "run it: error"                          => "error"
  "run it: Error: 404"                     => "run it: Error: 404"
  "run it\nCaused by:\n  404"              => "run it\nCaused by:\n  404"
  "run it: parse error: 404"               => "parse error: 404"
  "run it: Fatal - no  room."              => "no  room"
  "run it: no room: "                      => "no room:"
  "fatal: error:"                          => "error:"
  " "                                      => "unknown error"
}

test "the caller's tables apply to the parts" {
  phrases = Phrases {
    fillers: ["impossible de"],
    prefixes: ["erreur", "panic: runtime error"],
    ordinary_words: ["refusé", "404"],
    no_message: "no message: sorry about that",
  }

  for (message, expected) in [
    (
      "Erreur : impossible de lancer : impossible de lire : refusé",
      "Impossible de lancer: lire: refusé.",
    ),
    ("panic: runtime error: index 3: not there", "index 3: not there."),
    ("lire la page: 404", "lire la page: 404"),
  ] {
    expect condense([message], phrases, look_inside: true).full == expected
  }

  expect condense(["lire la page: 404"], phrases, look_inside: true).cause == "lire la page: 404"
  expect condense([], phrases, look_inside: true).cause == phrases.no_message
}

test "a part loses a prefix that ends it, and a blank part is left out" {
  expect full_inside(["Could not load. Error: no room"]) == "Could not load: no room."
  expect full_inside(["open /u/Notes - Error - 2024.txt: no room"])
    == "Open /u/Notes - Error - 2024.txt: no room."
  expect full_inside(["run it\n\u{a0}\nno room"]) == "run it: no room."
}

test "the limits that README.md gives" {
  expect full_inside(["failed to run\n\nCaused by:\n  0: failed to read config\n  1: no room"])
    == "Failed to run: 0: read config: 1: no room."
  expect full_inside(["retries: 3: exit code: 3: no room"]) == "retries: exit code: 3: no room."
  expect cause_inside("fatal: bad revision\nTry again later") == "Try again later"
}

test "a layer or a context loses its copy of the whole message" {
  for inner in ["open /a: no room", "tries: 3: open /a\nno room", "open /a. Error: no room."] {
    alone = full_inside(["failed to sync", inner])
    for outer in ["failed to sync: {inner}", "failed to sync ({inner})", "failed to sync {inner}"] {
      expect full_inside([outer, inner]) == alone
      expect condense_siblings([outer], [[inner]], look_inside: true).full == alone
    }
  }
}

test "a quoted copy only goes if it's exactly the cause" {
  expect full_inside([`run: "no room"`, "open /a: no room"]) == "run: open /a: no room."
  expect full_inside([`run: "open /a: no room"`, "open /a: no room"])
    == `run: "open /a: no room": open /a: no room.`
}

test "siblings are merged by the causes inside their messages" {
  siblings: List<List<Text>> = [
    ["run a.sh: exit status 1"],
    ["run b.sh: exit status 2"],
    ["run c.sh: exit status 1"],
  ]
  expect condense_siblings(["failed to build"], siblings, look_inside: true).full
    == "Failed to build: exit status 1 (2 failures: run a.sh and c.sh); run b.sh: exit status 2"
}

test "the words that carry a part's meaning stay" {
  expect full_inside(["failed to save: name: can't be blank: error rate above 5%: rolled back"])
    == "Failed to save: name: can't be blank: error rate above 5%: rolled back."
  expect full_inside(["failed to save: cannot exceed the limit: exceed the limit"])
    == "Failed to save: cannot exceed the limit: exceed the limit."
}

test "no filler goes before a be that starts the next part" {
  for filler in english_fillers.filter(filler => filler != "error") {
    for joint in ["\n", ": ", "\nError:\n"] {
      for rest in ["be reached", "be reached: timeout"] {
        expect full_inside(["failed to send: {filler}{joint}{rest}"])
          == "Failed to send: {filler}: {rest}."
      }
    }
  }

  expect full_inside(["failed to send: could not\nreach db"]) == "Failed to send: reach db."
}

test "looking inside a message is like passing its parts as layers" (seed: u32) {
  var rng = random.new(seed)
  for _ in 0..5 {
    var joined = List<List<Text>>(), layered = List<List<Text>>()
    for _ in 0..=rng.below(3) {
      var layers: List<Text> = [pick(edit rng, inner_causes)]
      var message = copy layers[0]
      for _ in 0..rng.below(5) {
        // A colon after fe80:: would be a part of the address.
        part = drawn_clause(edit rng).replace("fe80::", "fe80::2")
        message = part + pick(edit rng, [": ", "\n", ":\n  ", "\nCaused by:\n"]) + message
        layers.insert(0, part)
      }

      outer = List.filled_by(rng.below(2), _ => drawn_clause(edit rng))
      joined.push(outer + [message])
      layered.push(outer + layers)
    }

    context = List.filled_by(rng.below(2), _ => drawn_clause(edit rng))
    expect condense_siblings(context, joined, look_inside: true)
      == condense_siblings(context, layered)
  }
}
