// Runs the package on large and awkward inputs, where work that isn't linear would take hours.

import onemessage { condense, condense_siblings }
import ./checks { WrongAnswer, check, scraps }

type TooSlow { input: Text }

TooSlow is Shown {
  fn text(self) -> Text { "too slow for {@input}" }
}

fn time_of(context: [Text], siblings: [List<Text>]) -> Duration {
  start = Clock.monotonic()
  report = condense_siblings(context, siblings)
  if report.groups.size != 1 { fail WrongAnswer { input: "siblings with one cause" } }
  Clock.monotonic() - start
}

// One large sibling or context, and many small siblings, take about as long together as apart.
fn check_sum(input: Str, context: [Text], first: List<Text>) {
  many: List<List<Text>> = List.filled(40_000, ["write", "disk full"])
  apart = time_of(context, [first]) + time_of([], many)
  together = time_of(context, [first] + many)
  Console.print("{input}: {apart.ms()} ms apart, and {together.ms()} ms together")
  if together > apart * 3 + 2s { fail TooSlow { input } }
}

// Puts something large in each place that the siblings share.
fn check_sums() {
  large = "x".repeat(2_000_000)
  for (kind, value) in [("quote", "'{large}'"), ("path", "/{large}"), ("word", large)] {
    check_sum("a large {kind} in the context", ["failed to send {value}"], ["disk full"])
    check_sum("a large {kind} in the first sibling", [], ["write {value}", "disk full"])
  }

  check_sum("a large gap in the first cause", [], ["disk{" ".repeat(large.size)}full"])
}

fn main() {
  check_sums()
  check("1,000 layers that each copy the last", () => {
    var messages: List<Text> = ["denied"]
    for layer in 0..1_000 { messages.insert(0, "failed to run {layer}: {messages[0]}") }
    full = condense(messages).full
    full.count("ailed to") == 1 and full.count("run ") == 1_000 and full.count("denied") == 1
  })

  check("50,000 layers about one path", () => {
    messages = List.filled_by(50_000, layer => "failed to run {layer} in /srv/app") + ["denied"]
    condense(messages).full.count("/srv/app") == 1
  })

  check("50,000 siblings, all copied into their context", () => {
    siblings = List.filled_by(50_000, at => {
      messages: List<Text> = ["failed to upload /p/{at}.jpg: status {at % 2}", "status {at % 2}"]
      messages
    })

    context = "failed to sync: " + siblings.map(messages => messages[0]).join("\n")
    report = condense_siblings([context], siblings)
    report.short == "Failed to sync: status 0 (25000 failures); status 1 (25000 failures)."
      and report.full.count(".jpg") == 50_000
  })

  check("50,000 siblings with different causes", () => {
    siblings = List.filled_by(50_000, at => List.filled(2, "status {at}"))
    condense_siblings(["failed to sync"], siblings).groups.size == 50_000
  })

  for scrap in scraps {
    check("100,000 of {scrap.trim()}", () => {
      text = scrap.repeat(100_000)
      condense(["{text} 7", "{text} 8", "{text} 9"]).full.contains("7")
    })
  }
}
