// Paths and identifiers that several steps mention.

import onemessage { condense }
import ./helpers/wordings { full }

test "a path stays at the mention that needs it most" {
  expect full(["failed to load config file /etc/a.yml", "open /etc/a.yml", "denied"])
    == "Failed to load config file: open /etc/a.yml: denied."
  expect full(["failed to load /a", "parse the settings in /a", "bad indent"])
    == "Failed to load /a: parse the settings: bad indent."
  expect full([`failed to load settings from "/a"`, "open /a", "denied"])
    == `Failed to load settings from "/a": open: denied.`
  expect full(["read /a", "lock", "stat /a", "denied"]) == "Read /a: lock: stat: denied."
}

test "a mention in the cause is the one that stays" {
  expect full([`could not read config from "/a"`, "ENOENT: no such file, open '/a'"])
    == "Could not read config: ENOENT: no such file, open '/a'."
  expect full(["import (/a) for job_7", "connection to job_7 broke", "job_7 was killed"])
    == "import (/a): connection broke: job_7 was killed."
}

test "a mention that its clause can't do without is the one that stays" {
  expect full(["failed to load the main config /a", "/a is locked", "timeout"])
    == "Failed to load the main config: /a is locked: timeout."
  expect full(["import job_7 (/a)", "job_7 was killed"]) == "import job_7 (/a): job_7 was killed."
}

test "the short wording keeps a path that the full one has further in" {
  expect condense(["failed to load settings from /a", "open /a", "denied"]).short
    == "Failed to load settings from /a: denied."
}

test "a mention stays if the reader would have to guess without it" {
  expect full(["copy /a to /b", "open /a", "missing"]) == "Copy /a to /b: open /a: missing."
  expect full(["load /a", "include /b", "open /a", "loop"]) == "Load /a: include /b: open /a: loop."
  expect full(["attempt 3", "read shard 3", "timeout"]) == "attempt 3: read shard 3: timeout."
}

test "paths that only look alike both stay" {
  expect full(["load /a/b", "open /a/b/c", "denied"]) == "Load /a/b: open /a/b/c: denied."
  expect full(["copy from /u/My Files", "no room in /u/My Disk"])
    == "Copy from /u/My Files: no room in /u/My Disk."
  expect full(["copy /u/backup 2024-01", "open /v/backup 2024-01", "denied"])
    == "Copy /u/backup 2024-01: open /v/backup 2024-01: denied."
}

test "a hexadecimal number is an identifier, and a decimal one isn't" {
  expect full(["failed to map 0x1F", "read 0x1F", "busy"]) == "Failed to map 0x1F: read: busy."
  expect full(["failed to map 31", "read 31", "busy"]) == "Failed to map 31: read 31: busy."
}

test "a mention doesn't leave half a phrase behind" {
  for (outer, kept) in [
    ("stopped due to job_7", "stopped due to job_7"),
    ("no link with job_7", "No link with job_7"),
    ("stopped (for job_7, twice)", "stopped (for job_7, twice)"),
    ("stopped (for job_7)", "stopped (for job_7)"),
    ("stopped for (job_7)", "stopped"),
  ] {
    expect full([outer, "job_7 was killed"]) == "{kept}: job_7 was killed."
  }
}

test "a mention goes with all that leads up to it, or stays" {
  mention = "job_7"
  for lead in onemessage.english_connectors + onemessage.english_prepositions {
    for phrase in [
      "{lead} {mention}",
      "{lead} ({mention})",
      "({lead} {mention})",
      "(({mention}))",
    ] {
      for (before, after) in [("halted ", ""), ("halted ", ", twice"), ("halted (once, ", ")")] {
        outer = "{before}{phrase}{after}"
        without = before.trim_end_chars(ascii_set(", ")) + after
        step = condense([outer, "{mention} died"]).full.trim_suffix(": {mention} died.")
        expect step == if step.contains(mention) { outer } else { without }
      }
    }
  }
}
