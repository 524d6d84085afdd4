// Mentions that their step can't do without.

import onemessage { condense }

fn full(messages: List<Text>) -> Text { condense(messages).full }

test "a step isn't left dangling, or naming another action" {
  for (step, cause) in [
    ("log in as 'bob'", "user 'bob' is locked"),
    ("turn on wlan0", "wlan0 is blocked"),
    ("log in user_7", "user_7 is locked"),
  ] {
    wording = condense(["failed to {step}", cause])
    expect wording.full == "Failed to {step}: {cause}." and wording.short == wording.full
  }

  expect full([
    "failed to delete everything except /srv/keep",
    "stat /srv/keep",
    "permission denied",
  ]) == "Failed to delete everything except /srv/keep: stat: permission denied."
}

test "a mention still goes with a later in, or another preposition" {
  expect full(["failed to log in to db_1", "db_1 is down"]) == "Failed to log in: db_1 is down."
  expect full(["failed to load settings in /etc/app.yml", "/etc/app.yml is locked"])
    == "Failed to load settings: /etc/app.yml is locked."
}
