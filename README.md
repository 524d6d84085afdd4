# onemessage
A Stet package that condenses a chain of wrapped error messages into one readable sentence. It cuts the text that one layer copied from another, drops stacked prefixes and repeats of "failed to", names each path or identifier where it helps most, and merges sibling failures that have a common cause. It uses no ports.

Add it to your project with `stet add PATH/TO/THIS/FOLDER errors/onemessage`. demo/main.stet is a whole program to start from.

## One failure
Pass the messages from the outermost to the innermost.

```stet
import errors/onemessage { Phrases, condense, condense_siblings, english_prefixes }

test "one failure" {
  wording = condense([
    "Error: failed to start: failed to load settings from /etc/app.yml: open /etc/app.yml: denied",
    "failed to load settings from /etc/app.yml: open /etc/app.yml: denied",
    "open /etc/app.yml: denied",
    "denied",
  ])

  expect wording.short == "Failed to start: denied."
  expect wording.full == "Failed to start: load settings: open /etc/app.yml: denied."
  expect wording.cause == "denied"
}
```

The last message that isn't blank is the cause. It loses the prefixes at its start, and is never reworded. So if all you have is one long string, split it into layers first, as with `text.split_text(": ").map(part => copy part)`.

## Sibling failures
Pass the messages that wrap them all, if there are any, and then a chain for each sibling.

```stet
test "siblings" {
  phrases = Phrases { prefixes: english_prefixes + ["StorageError"] }
  uploads: List<List<Text>> = [
    ["could not upload a.jpg: StorageError: quota exceeded", "StorageError: quota exceeded"],
    ["could not upload b.jpg: timeout", "timeout"],
    ["could not upload c.jpg", "Quota exceeded."],
  ]

  report = condense_siblings(["failed to sync photos"], uploads, phrases)
  expect report.short == "Failed to sync photos: quota exceeded (2 failures); timeout."
  expect report.full == "Failed to sync photos: quota exceeded (2 failures: upload a.jpg and c.jpg); "
    + "upload b.jpg: timeout."
  expect report.groups[0].siblings == [0, 2]
}
```

Two causes match if they differ only in their leading prefixes, their spacing, their final stop, or the capital on a first word that's in `ordinary_words`. Any other word may be a name, so `Makefile: denied` and `makefile: denied` stay apart.

## Your own tables
Both calls take an optional `Phrases`. Each field has an English default, and the default tables are public, as `english_fillers` and so on. Phrases match whole words in any case, and never match a path, a quoted value or a word with a digit in it.

| Field | For example | What happens |
|-|-|-|
| `fillers` | failed to, could not | At the start of a clause, only the sentence's first is kept. |
| `prefixes` | Error, Caused by, [fatal] | Removed where a colon or a dash follows. One that ends in punctuation needs neither. |
| `connectors` | because, due to, while | Mark where a copy starts or ends, and go with the copy that they lead up to. |
| `prepositions` | from, in, to | Go with the mention that they lead up to. |
| `ordinary_words` | no, timeout, permission | Written in lowercase. At the start of a clause, one matches itself with a capital. |
| `failures`, `last_joiner`, `no_message` | failures, and, unknown error | The only words that the package adds. |

## What's proved
These hold for every call that returns, whatever the messages and the tables.
- The cause is in both wordings, and so is each group's. A cause is an unchanged stretch of the innermost message that isn't blank. That it's the right stretch is only tested.
- Every sibling is in exactly one group, and a group's causes are equal after cleanup. What cleanup does to a cause is only tested.
- Where siblings were merged, both wordings have the cause followed by the number in its group.

## What's only tested
- Every distinct path, number and quoted value is in the full wording, unchanged. This is tested on generated chains and siblings, including with tables that ask for those values to be removed.
- Which copies, prefixes, fillers and mentions go, and how the sentence reads.
- No input causes a panic. Indexes that aren't proved are checked at run time.
- Large inputs take about a second each: 50,000 siblings, or 1,000 layers that each copy the last (10 MB).
