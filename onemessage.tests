import ./tests/helpers/wordings { full }

test "stacked prefixes and fillers are said once" {
  wording = condense([
    "Error: Error: failed to start server: unable to load config: Fatal: permission denied",
    "Error: unable to load config: Fatal: permission denied",
    "Fatal: permission denied",
  ])

  expect wording.short == "Failed to start server: permission denied."
  expect wording.full == "Failed to start server: load config: permission denied."
  expect wording.cause == "permission denied"
}

test "the first filler stays, wherever it is" {
  expect full(["checkout rejected", "could not charge card", "failed to call bank", "timeout"])
    == "checkout rejected: could not charge card: call bank: timeout."
}

test "a step that's repeated in other words is said once" {
  expect full(["Failed to fetch", "retry 2", "could not fetch", "timeout"])
    == "Failed to fetch: retry 2: timeout."
  expect full(["failed to load config", "load config for staging", "load", "timeout"])
    == "Failed to load config for staging: timeout."
}

test "layers that say nothing are left out" {
  expect full(["Something went wrong.", "", "Error", "failed to", "timeout", " \n"]) == "timeout."
  expect full(["\u{a0}", "timeout", "\u{85}"]) == "timeout."
  expect full([]) == "unknown error."
  expect full(["", " "]) == "unknown error."
}

test "a value stays with its label" {
  expect full(["retries: 3", "exit code: 3"]) == "retries: 3: exit code: 3"
  expect full(["log level: error", "bad setting"]) == "log level: error: bad setting."
  expect full(["call (code: 5, error: busy)", "timeout"]) == "Call (code: 5, error: busy): timeout."
}

test "a program's name isn't the headline, and keeps its case" {
  wording = condense(["rsync: failed to send", "write block", "broken pipe"])
  expect wording.short == "Failed to send: broken pipe."
  expect wording.full == "rsync: failed to send: write block: broken pipe."
}

test "the caller's tables replace the English ones" {
  french = Phrases { fillers: ["impossible de"], prefixes: ["erreur"] }
  messages: List<Text> = ["Erreur : impossible de démarrer", "Impossible de lire", "Error: refusé"]
  expect condense(messages, french).full == "Impossible de démarrer: lire: Error: refusé."
}

test "a table can't remove a detail" {
  phrases = Phrases { fillers: ["step 2"], prefixes: ["E1001", "/bin/sh", `"db"`] }
  expect condense(["/bin/sh: step 2 broke", `"db": E1001: locked`], phrases).full
    == `/bin/sh: step 2 broke: "db": E1001: locked.`
}

test "a name doesn't go with a mention, whatever the tables say" {
  phrases = Phrases { prepositions: ["src_dir"] }
  expect condense(["scan src_dir /a", "no /a"], phrases).full == "scan src_dir /a: no /a"
}

test "a copy goes wherever it is, and from however deep" {
  expect full([
    "deploy failed (connection refused), rolling back",
    "health check failed because could not reach api due to connection refused",
    "Could not reach api",
    "Connection refused",
  ]) == "deploy failed, rolling back: health check failed: Could not reach api: Connection refused."
}

test "a copy is found with or without its prefixes" {
  phrases = Phrases { prefixes: english_prefixes + ["java.sql.SQLException"] }
  messages: List<Text> = [
    "Could not open connection; nested exception is java.sql.SQLException: Pool is empty",
    "Pool is empty",
  ]

  expect condense(messages, phrases).full == "Could not open connection: Pool is empty."
}

test "a path stays at the mention that needs it most" {
  expect full(["failed to load config file /etc/a.yml", "open /etc/a.yml", "denied"])
    == "Failed to load config file: open /etc/a.yml: denied."
  expect full(["failed to load /a", "parse the settings in /a", "bad indent"])
    == "Failed to load /a: parse the settings: bad indent."
  expect full([`failed to load settings from "/a"`, "open /a", "denied"])
    == `Failed to load settings from "/a": open: denied.`
  expect full(["read /a", "lock", "stat /a", "denied"]) == "Read /a: lock: stat: denied."
}

test "a mention in the cause is the one that stays" {
  expect full([`could not read config from "/a"`, "ENOENT: no such file, open '/a'"])
    == "Could not read config: ENOENT: no such file, open '/a'."
  expect full(["import (/a) for job_7", "connection to job_7 broke", "job_7 was killed"])
    == "import (/a): connection broke: job_7 was killed."
}

test "a mention that its clause can't do without is the one that stays" {
  expect full(["failed to load the main config /a", "/a is locked", "timeout"])
    == "Failed to load the main config: /a is locked: timeout."
  expect full(["import job_7 (/a)", "job_7 was killed"]) == "import job_7 (/a): job_7 was killed."
}

test "the short wording keeps a path that the full one has further in" {
  expect condense(["failed to load settings from /a", "open /a", "denied"]).short
    == "Failed to load settings from /a: denied."
}

test "a mention stays if the reader would have to guess without it" {
  expect full(["copy /a to /b", "open /a", "missing"]) == "Copy /a to /b: open /a: missing."
  expect full(["load /a", "include /b", "open /a", "loop"]) == "Load /a: include /b: open /a: loop."
  expect full(["attempt 3", "read shard 3", "timeout"]) == "attempt 3: read shard 3: timeout."
}

test "paths that only look alike both stay" {
  expect full(["load /a/b", "open /a/b/c", "denied"]) == "Load /a/b: open /a/b/c: denied."
  expect full(["copy from /u/My Files", "no room in /u/My Disk"])
    == "Copy from /u/My Files: no room in /u/My Disk."
  expect full(["copy /u/backup 2024-01", "open /v/backup 2024-01", "denied"])
    == "Copy /u/backup 2024-01: open /v/backup 2024-01: denied."
}

test "a value that's a part of another stays" {
  expect full(["wait 40: status 404", "status 404"]) == "wait 40: status 404"
  expect full(["open /etc/a", "open /etc/a.yml", "denied"])
    == "Open /etc/a: open /etc/a.yml: denied."
}

test "no mark sticks to a value and changes it" {
  expect full(["read /etc/ (busy). Giving up", "busy"]) == "Read /etc/; Giving up: busy."
  expect full(["read . (busy). Giving up", "busy"]) == "Read .; Giving up: busy."
  expect full(["read /etc/a (busy)! Giving up", "busy"]) == "Read /etc/a; Giving up: busy."
  expect full(["read /etc/a (busy)!! Giving up", "busy"]) == "Read /etc/a; Giving up: busy."
  expect full(["bind fe80::", "busy"]) == "bind fe80:: : busy."
  expect full(["call (bind fe80:: (busy): retry)", "busy"]) == "Call (bind fe80:: : retry): busy."
  expect condense_siblings([], [["bind fe80::", "listen", "busy"], ["busy"]]).full
    == "busy (2 failures: bind fe80:: : listen)."
}

test "a name that starts the sentence keeps its case" {
  expect full(["makefile is out of date", "denied"]) == "makefile is out of date: denied."
  expect full(["deadbeef is not a commit", "bad ref"]) == "deadbeef is not a commit: bad ref."
}

test "a name isn't taken for a copy of a message that starts with it" {
  expect full(["tried a.txt, b.txt, c.txt", "b.txt: denied"])
    == "tried a.txt, b.txt, c.txt: b.txt: denied."
  expect full(["play /m/Ann - Title.mp3", "Title.mp3: corrupt"])
    == "play /m/Ann - Title.mp3: Title.mp3: corrupt."
}

test "the outermost step is the headline, even if a retry repeats it" {
  inner = "attempt 3: failed to connect: timeout"
  wording = condense(["failed to connect: {inner}", inner, "failed to connect: timeout", "timeout"])
  expect wording.short == "Failed to connect: timeout."
  expect wording.full == "Failed to connect: attempt 3: timeout."
}

test "a mention doesn't leave half a phrase behind" {
  for (outer, kept) in [
    ("stopped due to job_7", "stopped due to job_7"),
    ("no link with job_7", "No link with job_7"),
    ("stopped (for job_7, twice)", "stopped (for job_7, twice)"),
    ("stopped (for job_7)", "stopped (for job_7)"),
    ("stopped for (job_7)", "stopped"),
  ] {
    expect full([outer, "job_7 was killed"]) == "{kept}: job_7 was killed."
  }
}

test "a copy is found though a common noun starts it with a capital" {
  expect full(["failed to log in: token expired", "Token expired."])
    == "Failed to log in: Token expired."
  for (noun, capital) in [
    ("host", "Host"),
    ("key", "Key"),
    ("password", "Password"),
    ("session", "Session"),
    ("user", "User"),
  ] {
    expect full(["failed to log in: {noun} unknown", "{capital} unknown."])
      == "Failed to log in: {capital} unknown."
  }
}

test "the caller's connectors go with a copy" {
  messages: List<Text> = ["envoi annulé parce que refusé", "refusé"]
  expect condense(messages, Phrases { connectors: ["parce que"] }).full == "envoi annulé: refusé."
  expect full(messages) == "envoi annulé parce que refusé: refusé."
}

test "the caller's prepositions go with a mention" {
  messages: List<Text> = ["lire les réglages depuis /etc/app.yml", "ouvrir /etc/app.yml", "refusé"]
  expect condense(messages, Phrases { prepositions: ["depuis"] }).full
    == "lire les réglages: ouvrir /etc/app.yml: refusé."
}

test "a hexadecimal number is an identifier, and a decimal one isn't" {
  expect full(["failed to map 0x1F", "read 0x1F", "busy"]) == "Failed to map 0x1F: read: busy."
  expect full(["failed to map 31", "read 31", "busy"]) == "Failed to map 31: read 31: busy."
}
