// Runs large and awkward inputs with a `width`.

import onemessage { condense, condense_siblings }
import ./checks { check, scraps }

fn main() {
  step = "failed to load" + " é".repeat(500_000)
  for width in [40, 500_000, 1_000_020] {
    check("a step of 500,000 words, at a width of {width}", () => {
      condense([step, "busy"], width: width).short
        == "Failed to load{" é".repeat((width - 22) / 2)}…: busy."
    })
  }

  check("a quote of 500,000 words", () => {
    condense(["failed to send '{step}' twice", "busy"], width: 500_000).short
      == "Failed to send…: busy."
  })

  check("50,000 siblings whose causes don't fit", () => {
    siblings = List.filled_by(50_000, at => List.filled(1, "status {at}"))
    condense_siblings(["failed to sync"], siblings, look_inside: true, width: 80).short
      == siblings.map(messages => messages[0]).join("; ")
  })

  for scrap in scraps {
    check("100,000 of {scrap.trim()}, at a width of 50,000", () => {
      short = condense(["read it {scrap.repeat(100_000)} 7", "busy"], width: 50_000).short
      short.char_count() <= 50_000 and short.starts_with("Read it") and short.ends_with(": busy.")
    })
  }
}
