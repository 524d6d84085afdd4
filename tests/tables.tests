// The caller's own tables, in place of the English ones.

import onemessage { Phrases, condense, condense_siblings }
import ./helpers/wordings { full }

test "the caller's tables replace the English ones" {
  french = Phrases { fillers: ["impossible de"], prefixes: ["erreur"] }
  messages: List<Text> = ["Erreur : impossible de démarrer", "Impossible de lire", "Error: refusé"]
  expect condense(messages, french).full == "Impossible de démarrer: lire: Error: refusé."
}

test "the caller's connectors go with a copy" {
  messages: List<Text> = ["envoi annulé parce que refusé", "refusé"]
  expect condense(messages, Phrases { connectors: ["parce que"] }).full == "envoi annulé: refusé."
  expect full(messages) == "envoi annulé parce que refusé: refusé."
}

test "the caller's prepositions go with a mention" {
  messages: List<Text> = ["lire les réglages depuis /etc/app.yml", "ouvrir /etc/app.yml", "refusé"]
  expect condense(messages, Phrases { prepositions: ["depuis"] }).full
    == "lire les réglages: ouvrir /etc/app.yml: refusé."
}

test "the caller can replace the words that need a mention" {
  phrases = Phrases { particles: ["off"], dangling_words: ["en tant que"] }
  for (step, shown) in [
    ("turn off job_7", "turn off job_7"),
    ("lancer en tant que job_7", "lancer en tant que job_7"),
    ("turn on job_7", "turn"),
    ("run as job_7", "run as"),
  ] {
    expect condense([step, "job_7 died"], phrases).full == "{shown}: job_7 died."
  }
}

test "the caller says which words are ordinary" {
  siblings: List<List<Text>> = [["échec total"], ["Échec total"], ["disk full"], ["Disk full"]]
  expect condense_siblings([], siblings, Phrases { ordinary_words: ["échec"] }).short
    == "échec total (2 failures); disk full; Disk full."
}

test "the count can be in another language" {
  phrases = Phrases { failures: "échecs", no_message: "erreur inconnue" }
  expect condense_siblings([], [[], []], phrases).short == "erreur inconnue (2 échecs)."
}

test "the list after a count can be in another language" {
  phrases = Phrases { failures: "échecs", last_joiner: "et" }
  siblings: List<List<Text>> = [
    ["lire a.txt", "refusé"],
    ["lire b.txt", "refusé"],
    ["lire c.txt", "refusé"],
  ]

  expect condense_siblings([], siblings, phrases).full
    == "refusé (3 échecs: lire a.txt, b.txt et c.txt)."
}

test "a table can't remove a detail" {
  phrases = Phrases { fillers: ["step 2"], prefixes: ["E1001", "/bin/sh", `"db"`] }
  expect condense(["/bin/sh: step 2 broke", `"db": E1001: locked`], phrases).full
    == `/bin/sh: step 2 broke: "db": E1001: locked.`
}

test "a name doesn't go with a mention, whatever the tables say" {
  phrases = Phrases { prepositions: ["src_dir"] }
  expect condense(["scan src_dir /a", "no /a"], phrases).full == "scan src_dir /a: no /a"
}
