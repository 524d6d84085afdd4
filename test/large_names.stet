// Runs large inputs through the rules that keep a name or a mention.

import onemessage { condense, condense_siblings }
import ./checks { check }

fn main() {
  check("a list of 50,000 names, all but one of which failed", () => {
    names = List.filled_by(50_000, at => "host_{at}")
    step = "deploy {names.join(", ")}"
    condense_siblings(["failed to {step}"], names[1..].map(name => [name, "timeout"])).short
      == "Failed to {step}: timeout (49999 failures)."
  })

  check("50,000 layers, every other of which names two things", () => {
    layers = List.filled_by(50_000, at => {
      if at % 2 == 0 { "copy job_{at} over /srv" } else { "open row {at} of /srv" }
    })

    condense(layers + ["denied"]).full.ends_with("open row 49999 of /srv: denied.")
  })

  check("100,000 fillers with capitals, before a file's name or a word", () => {
    fillers = "Failed To ".repeat(100_000)
    condense(["{fillers}a.txt", "busy"]).full == "{fillers}a.txt: busy."
      and condense(["{fillers}Print", "busy"]).full == "Failed To Print: busy."
  })

  check("100,000 lists, each inside the last", () => {
    step = "deploy {"(web, db, ".repeat(100_000)}mail"
    condense(["failed to {step}", "db", "busy"]).short == "Failed to {step}: busy."
  })
}
