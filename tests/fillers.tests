// Words that look like a filler, but carry the meaning.

import onemessage { Phrases, condense, condense_siblings, english_fillers }
import random { Rng }
import ./helpers/generators { pick }
import ./helpers/wordings { full }

test "a step keeps its cannot or can't" {
  expect full(["failed to save user", "name: can't be blank", "validation failed"])
    == "Failed to save user: name: can't be blank: validation failed."

  siblings: List<List<Text>> = [
    ["cannot exceed 40 characters", "bad row"],
    ["could not parse date", "timeout"],
  ]

  expect condense_siblings(["failed to import"], siblings).full
    == "Failed to import: cannot exceed 40 characters: bad row; parse date: timeout."
}

test "a lone error is only a filler before a word that ends in ing" {
  wording = condense(["failed to deploy", "error rate above 5%", "rolled back"])
  expect wording.full == "Failed to deploy: error rate above 5%: rolled back."
  expect wording.short == "Failed to deploy: rolled back."
  expect full(["failed to deploy", "error loading config", "could not read app.yml", "denied"])
    == "Failed to deploy: loading config: read app.yml: denied."
}

test "no filler goes before be" {
  expect full(["failed to send mail", "could not be reached", "timeout"])
    == "Failed to send mail: could not be reached: timeout."
}

test "words that stay aren't the sentence's first filler" {
  expect full(["error rate above 5%", "failed to reach db", "timeout"])
    == "Error rate above 5%: failed to reach db: timeout."
}

// `bare` is the text without its filler, so it's all of the text if there's none.
data Drawn { text: Text, bare: Text }

const openings: List<Text> = english_fillers + ["cannot", "can't", "error", "error"]

fn drawn_step(edit rng: Rng, id: Int) -> Drawn {
  opening = pick(edit rng, openings)
  (next, is_ing_word) = [
    ("be", false),
    ("BE", false),
    ("begin", false),
    ("exceed", false),
    ("rate", false),
    ("ingest", false),
    ("user_{id}_setting", false),
    ("max{"X".repeat(id)}Setting", false),
    ("/{id}/thing", false),
    ("being", true),
    ("loading", true),
    ("LOADING", true),
  ][rng.below(12)]

  rest = "{next} row {id}"
  written = pick(edit rng, [opening, opening.upper_ascii()])
  text = "{written} {rest}"
  is_in_path = written != opening and next.has('/')
  has_meaning =
    opening is "cannot" | "can't" or next is "be" | "BE" or opening == "error" and not is_ing_word
  Drawn { text, bare: if has_meaning or is_in_path { text } else { rest } }
}

test "a step loses a filler that isn't the first, and no other word" (seed: u32) {
  var rng = random.new(seed)
  for _ in 0..10 {
    drawn = List.filled_by(1 + rng.below(4), id => drawn_step(edit rng, id))
    first = drawn.find_where(step => step.bare != step.text)
    said =
      List.filled_by(drawn.size, at => if at == first { drawn[at].text } else { drawn[at].bare })
    steps = drawn.map(step => step.text)
    expect full(["job"] + steps + ["busy"]) == "job: {said.join(": ")}: busy."

    // The same steps are shared out between a context and one of its siblings.
    cut = rng.below(steps.size + 1)
    context: List<Text> = ["job"] + steps[..cut]
    expect condense_siblings(context, [steps[cut..] + ["busy"], ["late"]]).full
      == "job: {said.join(": ")}: busy; late."

    // A count says that they failed, so its list has no filler at all.
    expect condense_siblings([], [steps + ["busy"], ["busy"]]).full
      == "busy (2 failures: {drawn.map(step => step.bare).join(": ")})."
  }
}

test "a step keeps its meaning, though an inner message has the rest of its words" {
  for (opening, rest) in [
    ("cannot", "exceed the limit"),
    ("Can't", "exceed the limit"),
    ("error", "rate too high"),
    ("could not", "be reached"),
  ] {
    step = "{opening} {rest}"
    expect full(["failed to run", step, rest]) == "Failed to run: {step}: {rest}."
    expect full(["failed to run: {step}: busy", "{rest}: busy", "busy"])
      == "Failed to run: {step}: {rest}: busy."
    expect condense_siblings(["failed to run", "it {step}"], [[rest], ["busy"]]).full
      == "Failed to run: it {step}: {rest}; busy."
  }
}

test "a caller may list cannot, and it still stays before be" {
  phrases = Phrases { fillers: english_fillers + ["cannot"] }
  messages: List<Text> = ["failed to save", "cannot open db", "cannot be locked", "busy"]
  expect condense(messages, phrases).full == "Failed to save: open db: cannot be locked: busy."
}

test "the rules only go by the spelling of the next word" {
  expect full(["failed to save", "error string too long", "could not have been sent", "busy"])
    == "Failed to save: string too long: have been sent: busy."
}

test "no filler goes before a be that starts the next clause" {
  for filler in english_fillers {
    // At the end of a line, a lone error is a prefix.
    kept = if filler == "error" { "" } else { "{filler}: " }
    for joint in ["\n", "\r\n  "] {
      expect full(["failed to send", "{filler}{joint}be reached", "timeout"])
        == "Failed to send: {kept}be reached: timeout."
    }
  }

  expect full(["failed to send", "could not\nreach db", "timeout"])
    == "Failed to send: reach db: timeout."
}

test "a file's name keeps a first word that looks like a filler" {
  expected = "Failed to print: Error Handling Guide.pdf: permission denied."
  chain: List<Text> = ["failed to print", "Error Handling Guide.pdf", "permission denied"]
  expect full(chain) == expected
  expect condense([chain.join(": ")], look_inside: true).full == expected
  expect full(["failed to start", "Error loading config.yml", "denied"])
    == "Failed to start: loading config.yml: denied."

  siblings: List<List<Text>> = [
    ["Error Handling Guide.pdf", "timeout"],
    ["Handling Guide.pdf", "timeout"],
  ]
  expect condense_siblings(["failed to upload"], siblings).full
    == "Failed to upload: timeout (2 failures: Error Handling Guide.pdf; Handling Guide.pdf)."
}

test "a name of capitalized words is whole, whichever of them the tables call fillers" (seed: u32) {
  var rng = random.new(seed)
  words: List<Text> = ["Error", "Handling", "Failed To", "COULD NOT", "Draft", "Échec"]
  for _ in 0..5 {
    start = List.filled_by(1 + rng.below(3), _ => pick(edit rng, words)).join(" ")
    end = pick(edit rng, ["Guide.pdf", "a.txt", "Tools/a", "/a", "2024 - Copy (2).txt"])
    name = "{start} {end}"
    phrases = Phrases { fillers: english_fillers + [pick(edit rng, words), start] }

    // A filler before the name still goes.
    step = pick(edit rng, ["", "could not ", "Unable to "]) + name
    expected = "Failed to print: {name}: no room."
    expect condense(["failed to print", step, "no room"], phrases).full == expected
    expect condense(["failed to print: {step}: no room"], phrases, look_inside: true).full
      == expected
    expect condense_siblings([], [[step, "busy"], ["busy"]], phrases).full
      == "busy (2 failures: {name})."
  }
}

test "a capitalized filler goes if it doesn't run up to an unquoted path" {
  for rest in ["Open 'Guide.pdf'", "Open the Guide.pdf", "Open Guide", "Open job_7 /a"] {
    expect full(["failed to print", "Failed To {rest}", "busy"]) == "Failed to print: {rest}: busy."
  }
}

test "only capitals tell a file's name from a filler" {
  expect full(["failed to print", "Failed To Open a.pdf", "busy"])
    == "Failed to print: Failed To Open a.pdf: busy."
  expect full(["failed to print", "Error handling guide.pdf", "busy"])
    == "Failed to print: handling guide.pdf: busy."
}

test "the first filler stays, wherever it is" {
  expect full(["checkout rejected", "could not charge card", "failed to call bank", "timeout"])
    == "checkout rejected: could not charge card: call bank: timeout."
}
