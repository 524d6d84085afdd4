fn full(messages: List<Text>) -> Text { condense(messages).full }

test "stacked prefixes and fillers are said once" {
  wording = condense([
    "Error: Error: failed to start server: unable to load config: Fatal: permission denied",
    "Error: unable to load config: Fatal: permission denied",
    "Fatal: permission denied",
  ])

  expect wording.short == "Failed to start server: permission denied."
  expect wording.full == "Failed to start server: load config: permission denied."
  expect wording.cause == "permission denied"
}

test "the first filler stays, wherever it is" {
  expect full(["checkout rejected", "could not charge card", "failed to call bank", "timeout"])
    == "Checkout rejected: could not charge card: call bank: timeout."
}

test "a step that's repeated in other words is said once" {
  expect full(["Failed to fetch", "retry 2", "could not fetch", "timeout"])
    == "Failed to fetch: retry 2: timeout."
  expect full(["failed to load config", "load config for staging", "load", "timeout"])
    == "Failed to load config for staging: timeout."
}

test "layers that say nothing are left out" {
  expect full(["Something went wrong.", "", "Error", "failed to", "timeout", " \n"]) == "timeout."
  expect full([]) == "unknown error."
  expect full(["", " "]) == "unknown error."
}

test "a value stays with its label" {
  expect full(["retries: 3", "exit code: 3"]) == "Retries: 3: exit code: 3"
  expect full(["log level: error", "bad setting"]) == "Log level: error: bad setting."
  expect full(["call (code: 5, error: busy)", "timeout"]) == "Call (code: 5, error: busy): timeout."
}

test "a program's name isn't the headline, and keeps its case" {
  wording = condense(["rsync: failed to send", "write block", "broken pipe"])
  expect wording.short == "Failed to send: broken pipe."
  expect wording.full == "rsync: failed to send: write block: broken pipe."
}

test "the caller's tables replace the English ones" {
  french = Phrases { fillers: ["impossible de"], prefixes: ["erreur"] }
  messages: List<Text> = ["Erreur : impossible de démarrer", "Impossible de lire", "Error: refusé"]
  expect condense(messages, french).full == "Impossible de démarrer: lire: Error: refusé."
}

test "a table can't remove a detail" {
  phrases = Phrases { fillers: ["step 2"], prefixes: ["E1001", "/bin/sh", `"db"`] }
  expect condense(["/bin/sh: step 2 broke", `"db": E1001: locked`], phrases).full
    == `/bin/sh: step 2 broke: "db": E1001: locked.`
}

test "a copy goes wherever it is, and from however deep" {
  expect full([
    "deploy failed (connection refused), rolling back",
    "health check failed because could not reach api due to connection refused",
    "Could not reach api",
    "Connection refused",
  ]) == "Deploy failed, rolling back: health check failed: Could not reach api: Connection refused."
}

test "a copy is found with or without its prefixes" {
  phrases = Phrases { prefixes: english_prefixes + ["java.sql.SQLException"] }
  messages: List<Text> = [
    "Could not open connection; nested exception is java.sql.SQLException: Pool is empty",
    "Pool is empty",
  ]

  expect condense(messages, phrases).full == "Could not open connection: Pool is empty."
}
