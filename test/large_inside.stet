// Runs large and awkward inputs with `look_inside`.

import onemessage { condense, condense_siblings }
import ./checks { check, scraps }

fn main() {
  check("one message of 50,000 parts, and two copies of it", () => {
    message = List.filled_by(50_000, part => "failed to run {part}: ").join("") + "no room"
    report =
      condense_siblings(["sync: {message}"], [["try: {message}", message]], look_inside: true)
    report.short == "Failed to run 0: no room." and report.full.count("run ") == 50_000
  })

  check("one message of 50,000 parts that can't start a cause", () => {
    message = List.filled_by(50_000, part => "row {part}").join("\n") + ": Stopped: 'a'"
    condense([message], look_inside: true).cause == message
  })

  check("50,000 siblings with different subjects, all copied into their context", () => {
    messages = List.filled_by(50_000, at => "EACCES: permission denied, open '/d/{at}.txt'")
    context = "failed to copy: " + messages.join("\n")
    report = condense_siblings([context], messages.map(message => [message]), look_inside: true)
    report.short == "Failed to copy: permission denied (50000 failures)."
      and report.full.count(".txt") == 50_000
      and report.full.count("EACCES") == 1
  })

  check("50,000 siblings with different reasons", () => {
    siblings = List.filled_by(50_000, at => List.filled(2, "run it: exit status {at}: /a"))
    condense_siblings(["failed to sync"], siblings, look_inside: true).groups.size == 50_000
  })

  for scrap in scraps {
    check("100,000 of {scrap.trim()}, looked inside", () => {
      text = scrap.repeat(100_000)
      condense(["{text} 7: no room: /a"], look_inside: true).full.contains("7")
    })
  }
}
