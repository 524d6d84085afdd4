// Condenses one wrapped failure, and then a batch in which several uploads failed.

import onemessage { Phrases, condense, condense_siblings, english_prefixes }

fn main() {
  wording = condense([
    "Error: failed to start: failed to load settings from /etc/app.yml: open /etc/app.yml: denied",
    "failed to load settings from /etc/app.yml: open /etc/app.yml: denied",
    "open /etc/app.yml: denied",
    "denied",
  ])

  Console.print(wording.short)
  Console.print(wording.full)

  phrases = Phrases { prefixes: english_prefixes + ["StorageError"] }
  uploads: List<List<Text>> = [
    ["could not upload a.jpg: StorageError: quota exceeded", "StorageError: quota exceeded"],
    ["could not upload b.jpg: timeout", "timeout"],
    ["could not upload c.jpg", "Quota exceeded."],
  ]

  report = condense_siblings(["failed to sync photos"], uploads, phrases)
  Console.print(report.short)
  Console.print(report.full)
}
