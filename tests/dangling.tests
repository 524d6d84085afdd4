// Mentions that their step can't do without.

import onemessage { condense, condense_siblings }
import ./helpers/wordings { full }

test "a step isn't left dangling, or naming another action" {
  for (step, cause) in [
    ("log in as 'bob'", "user 'bob' is locked"),
    ("turn on wlan0", "wlan0 is blocked"),
    ("log in user_7", "user_7 is locked"),
  ] {
    wording = condense(["failed to {step}", cause])
    expect wording.full == "Failed to {step}: {cause}." and wording.short == wording.full
  }

  expect full([
    "failed to delete everything except /srv/keep",
    "stat /srv/keep",
    "permission denied",
  ]) == "Failed to delete everything except /srv/keep: stat: permission denied."
}

test "a mention still goes with a later in, or another preposition" {
  expect full(["failed to log in to db_1", "db_1 is down"]) == "Failed to log in: db_1 is down."
  expect full(["failed to load settings in /etc/app.yml", "/etc/app.yml is locked"])
    == "Failed to load settings: /etc/app.yml is locked."
}

const unfinished: List<Text> = [
  "ask about",
  "check against",
  "stop web and",
  "save as",
  "move between",
  "drop all but",
  "sort by",
  "find a file called",
  "drop all except",
  "find a user named",
  "copy onto",
  "reach web or",
  "write over",
  "be newer than",
  "go through",
  "mount under",
  "sign using",
  "connect via",
  "run without",
  "drop all except for",
  "switch over to",
  "SAVE AS",
  "sign in",
  "turn on",
  "check IN",
]

test "a phrase that needs a mention keeps it, wherever else it's mentioned" {
  thing = each("/srv/keep", "job_7", "'bob'")
  for phrase in unfinished {
    for step in ["{phrase} {thing}", "{phrase} ({thing})", "{phrase} {thing}, giving up"] {
      outer = "could not {step}"
      alone = condense([outer, "{thing} is locked"])
      for wording in [
        alone.short,
        alone.full,
        condense(["{outer}: stat {thing}: no room"], look_inside: true).full,
        condense(["failed to use {thing}", outer, "busy"]).full,
        condense_siblings(["failed to use {thing}"], [[step, "busy"], ["late"]]).full,
      ] {
        expect wording.contains("{step}: ")
      }
    }
  }
}

test "the rule only knows a step's second word, and the words in its tables" {
  expect full(["cannot turn on wlan0", "wlan0 is blocked"]) == "Cannot turn: wlan0 is blocked."
  expect full(["failed to run before job_7", "job_7 died"]) == "Failed to run before: job_7 died."
}
