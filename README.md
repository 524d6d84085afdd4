# onemessage
When each layer of a program wraps the error below it, the user ends up reading the same words several times. This Stet package condenses such a chain of messages into one readable sentence. It cuts the text that one layer copied from another, drops stacked prefixes and repeats of "failed to", and names each path or identifier where it helps most. When several parts of one job fail, it merges those that have a common cause.

Add it to your project with `stet add PATH/TO/THIS/FOLDER errors/onemessage`. It uses no ports. demo/main.stet is a whole program to start from.

## Condensing a chain
Pass `condense` the messages, from the outermost to the innermost.

```stet
import errors/onemessage { condense }

test "a chain" {
  wording = condense([
    "Error: failed to start: failed to load settings from /etc/app.yml: open /etc/app.yml: denied",
    "failed to load settings from /etc/app.yml: open /etc/app.yml: denied",
    "open /etc/app.yml: denied",
    "denied",
  ])

  expect wording.short == "Failed to start: denied."
  expect wording.full == "Failed to start: load settings: open /etc/app.yml: denied."
  expect wording.cause == "denied"
}
```

The *cause* is the last message that isn't blank. It loses the *prefixes* at its start, such as `Error:`, and is never reworded. The messages above it give the *steps*, such as `load settings`. The short wording says what failed and why, and the full one has every step between. Only the sentence's first *filler*, such as `failed to`, is kept.

## Condensing siblings
*Siblings* are failures from the same job. Pass `condense_siblings` the *context*, which is the messages that wrap them all and may be empty, and then a chain for each sibling.

```stet
import errors/onemessage { condense_siblings }

test "siblings" {
  uploads: List<List<Text>> = [
    ["could not upload a.jpg: Error: quota exceeded", "Error: quota exceeded"],
    ["could not upload b.jpg: timeout", "timeout"],
    ["could not upload c.jpg", "Quota exceeded."],
  ]

  report = condense_siblings(["failed to sync photos"], uploads)
  expect report.short == "Failed to sync photos: quota exceeded (2 failures); timeout."
  expect report.full
    == "Failed to sync photos: quota exceeded (2 failures: upload a.jpg and c.jpg); "
      + "upload b.jpg: timeout."
  expect report.groups[0].siblings == [0, 2]
}
```

Siblings whose causes match are merged into a *group*, which is said once, with a count.

Both calls have three options, which "Options" describes. `look_inside` is for an error that's already one long string, `width` fits the short wording to a status line, and `phrases` gives your own prefixes or another language.

Two things are up to you:
- **Quote a path that has spaces in it.** Without quotes, the package has to guess where it starts and ends.
- **Escape a wording before it goes to a terminal or a log.** Causes and quoted values keep their line breaks and control characters.

## What's proved
These hold for both calls, whatever the messages and the options. None rests on a check at run time. "Causes and values" says exactly what is meant by a cause, a match and a whole value.
- **Every call returns.** Nothing panics or loops forever. Running out of memory isn't covered.
- **The cause is in both wordings,** and so is each group's. With `look_inside` off, it's the innermost message that isn't blank, and can only be trimmed at its ends.
- **A cause that `look_inside` shortens is one unchanged stretch of the innermost message, and has a word in it.** That covers a group that shows only a reason. Any other cause is the same as with the option off.
- **Every path, number and quoted value that's found in a message is whole in the full wording.** Every word with a digit from 0 to 9 or a slash in it is found.
- **Siblings are merged exactly when their causes match.** With `look_inside`, it's their reasons that have to match, and a group shows its whole cause exactly when its members' whole causes match too.
- **The counts are right.** Every sibling is in exactly one group. Where some were merged, both wordings have the cause followed by the number in its group.
- **The short wording fits its width, or else is only the causes,** their counts and any closing stop. A width never makes it longer, leaves it unchanged if it already fit, and changes nothing else in the answer.

One rule is proved in part: **a width never cuts a word or a quoted value in two, and takes as few words as it can.** The function that shortens a step is proved to cut only before a space, and outside the words and quoted values that were found. It takes the latest cut that fits, among those that it's offered. That it's offered every cut, such as one after a comma, and that both calls return its answer, are only tested.

## What's only tested
- **How the sentence reads** is only tested. That covers which copies, prefixes, fillers and mentions go, how a word is capitalized, and the rules under "Words that stay" and "Naming what failed". It also covers that a cause does lose its prefixes, and only whole ones.
- **Splitting a message** into words, values and punctuation is only tested. So is where a quote starts and ends, and finding the values that have no digit or slash, such as `app.yml` or a quoted phrase. The proofs take the split as it comes.
- **A bare word keeps its case, and an unquoted path with spaces stays whole.** The proofs see neither `makefile` nor such a path as one value.
- **The cause is a clause of its own, and no count is written but the groups'.** The proofs only find the cause and its count somewhere in the wording.
- **The punctuation after a value doesn't read as more of it,** as a stop would after `/etc/`. The proof allows any punctuation, and would also accept a count of 4 failures as showing the number 4. The tests on generated failures accept neither.
- **Where `look_inside` finds the parts, the words, the cause and the subject** is only tested. The proofs would allow any stretch with a word as a cause or a reason. Tests also check that the parts read as layers would, and that subjects come after the count.
- **Large inputs give the right answer.** The tests run 50,000 siblings, 1,000 layers that each copy the last (10 MB), and a step of 500,000 words with a width. Each was measured at about a second. With `look_inside`, 50,000 siblings or one message of 50,000 parts took under two.

## Options
### Looking inside a message
`look_inside` is off by default. It finds the cause inside the innermost message, and merges siblings whose causes differ only in their *subject*, such as a file.

```stet
import errors/onemessage { condense, condense_siblings }

test "looking inside" {
  printed = "Error: failed to start: failed to open /etc/app.yml: permission denied"
  wording = condense([printed], look_inside: true)
  expect wording.short == "Failed to start: permission denied."
  expect wording.full == "Failed to start: open /etc/app.yml: permission denied."

  copies: List<List<Text>> = [
    ["EACCES: permission denied, open '/d/1.txt'"],
    ["EACCES: permission denied, open '/d/3.txt'"],
  ]

  report = condense_siblings(["failed to copy"], copies, look_inside: true)
  expect report.short == "Failed to copy: permission denied (2 failures)."
  expect report.full
    == "Failed to copy: EACCES: permission denied (2 failures: open '/d/1.txt' and '/d/3.txt')."
}
```

The message is read as *parts*, which end at a line break or at a colon and a space, but not inside quotes or brackets. The cause starts at the last part that has two words or more, or is just one of the `ordinary_words`, and runs to the end. A word has a letter and no digit, and isn't a path, a quoted value or in a prefix. So the cause of `failed to query: no such table: users` is `no such table: users`. The parts before it are steps, as if you'd passed each as a layer. If no part qualifies, the cause is the same as with the option off.

A cause's subject is the first of these that fits, so long as a word is left. What's left is its *reason*.

| Subject | Cause | Reason |
|-|-|-|
| A quoted value at the end, or two with `->` between them, along with one word that follows a comma | `permission denied, open '/a'` | `permission denied` |
| A last part that's only a path with no space | `Permission denied: /a` | `Permission denied` |
| A path with no space, before one pair of round brackets | `/a (Permission denied)` | `Permission denied` |

Siblings are merged when their reasons match. If their whole causes match too, or there's only one, the group shows the whole cause. Otherwise it shows the first one's reason, and the full wording lists the subjects after the count.

### Fitting a status line
A `width` is the most that the short wording should take. It's counted in Unicode code points, and the closing stop counts too.

```stet
import errors/onemessage { condense }

test "a width" {
  messages: List<Text> = ["failed to open 'My Holiday Photos' for writing", "disk full"]
  expect condense(messages, width: 47).short == "Failed to open 'My Holiday Photos'…: disk full."
  expect condense(messages, width: 46).short == "Failed to open…: disk full."
  expect condense(messages, width: 18).short == "disk full."
  expect condense(messages, width: 5).short == "disk full."
}
```

If the short wording is too wide, its opening step loses as few words from its end as it can, and `…` follows the last that's left. If there's no room for even the first word and the `…`, the step goes with its colon. A word is whatever stands between spaces, and is never cut in two. Nor is a quoted value, even if it has spaces in it. The full wording, the cause and the groups are the same at any width.

### Your own tables
A `Phrases` holds the words that the package may remove or add. Each field has an English default, and the default tables are public, as `english_fillers` and so on.

```stet
import errors/onemessage { Phrases, condense, english_prefixes }

test "your own tables" {
  phrases = Phrases { prefixes: english_prefixes + ["StorageError"] }
  messages: List<Text> = ["could not upload a.jpg", "StorageError: quota exceeded"]
  expect condense(messages, phrases).full == "Could not upload a.jpg: quota exceeded."
}
```

Except in `ordinary_words`, phrases match whole words in any case. They never match a path, a quoted value or a word with a digit in it.

| Field | For example | What happens |
|-|-|-|
| `fillers` | failed to, could not | At the start of a clause, only the sentence's first is kept. |
| `prefixes` | Error, Caused by, [fatal] | One is removed where a colon or a dash follows, but not after a comma. One that ends in a closing `)`, `]` or `}`, or in `.`, `!`, `,` or `;`, needs neither. |
| `connectors` | because, due to, while | They mark where a copy starts or ends, and go with the copy that they lead up to. |
| `prepositions` | from, in, to | They go with the mention that they lead up to. |
| `particles` | in, on | As a step's second word, one keeps the mention after it. |
| `dangling_words` | as, except, via | A mention stays if one would be the last word left before the cut. |
| `ordinary_words` | no, timeout, permission | They're written in lowercase. At the start of a clause, one matches itself with a capital, and at the start of the sentence it gets one. |
| `failures`, `last_joiner`, `no_message` | failures, and, unknown error | These are the only words that the package adds. Lists in your messages are read by `last_joiner` too. |

## Finer rules
### Causes and values
With `look_inside` off, a cause is unchanged and never empty. All that it can lose is the space around it, one final stop, and at its start, punctuation and words from `prefixes`. If every message is blank, it's read from `no_message`, and is empty if that is. With no siblings, the cause is the context's.

Two causes *match* if their words, values and punctuation are the same byte for byte. The spaces and line breaks between those are ignored. So is a final `.` or `!`, and the capital on a first word that's in `ordinary_words`. Any other word may be a name, so `Makefile: denied` and `makefile: denied` stay apart. The path in `open .` isn't a final stop. The cause is the whole innermost message, so `open a.txt: denied` and `open b.txt: denied` are only merged if each is split into layers, or with `look_inside`.

A value is *whole* in a wording if it stands there, bare or in quotes, with a space, an opening bracket or nothing before it, and only punctuation between it and the next space or the end. So `404` doesn't count as showing `40`, nor `/etc/a.yml` as `/etc/a`.

### Words that stay
A reader can't tell that words are gone, so a repeat is better than a wrong cut. These rules are for the steps of a chain, of siblings and of their context.
- `cannot` and `can't` aren't default fillers, so `cannot exceed 40 characters` stays whole. You may list them.
- The lone word `error` is a filler only before a word that ends in "ing". It goes from `error loading config`, and stays in `error rate above 5%`. `Error:` is still a prefix, and `error while` a filler.
- No filler is removed before the word `be`, as in `could not be reached`.
- Words that stay by these rules aren't the sentence's first filler, so a later `failed to` may be the one that's kept.
- Once a clause has an unquoted path with a slash or a backslash in it, nothing after a later dash in that clause is removed as a prefix, whatever the tables say. So `/u/Notes - Error - 2024.txt` stays whole, and `open /a - Error: denied` keeps its `Error`. A colon or a line break ends the clause.

### Naming what failed
Five rules keep a wording from blaming the wrong thing, in both calls. A *thing* here is a path, an identifier such as `db_1`, or a quoted value, and a *mention* is one place where a message names it.
- **A list keeps its names.** An item beside a comma that's one word, path or quoted value isn't cut as a copy, unless it's a cause, or every item of its list is a copy. Nor is it cut as a repeated mention. So `failed to deploy web, db, cache` stays whole when db and cache fail. A width may still shorten it to `Failed to deploy web, db,…`, since the `…` shows that names are gone.
- **Siblings keep what tells them apart.** If they name more than one thing among them, none loses a mention just because the context has it too.
- **A step keeps a mention that it needs.** A mention stays after one of the `particles` that's the step's second word, fillers aside, as in `turn on wlan0`. It also stays if the last word left before the cut would be one of the `dangling_words`, as in `log in as 'bob'`.
- **A step says which of two things failed.** After a step that names two different things, no later step loses its mention of either to that step. So `replace 'README' with 'README.md': open 'README'` stays whole.
- **A file's name keeps its first words.** Words with a capital that run up to an unquoted path or file's name count as part of it, so none goes as a filler, whatever the tables say. `Error Handling Guide.pdf` stays whole.

## Limits
The package goes by spelling, and the text can't always settle what was meant.

### Values that change
A misread quote or an unquoted path can fall short of three rules in NOTES.md: that every value is unchanged in the full wording (2), that only matching causes are merged (3), and that a width cuts no value in two (10).
- A quote can be misread. An apostrophe at the end of a word ends one, as in `'James' Photos'`, and a `'` right after a letter may not open one, as in `N'John Smith'`. Such a value can lose a prefix or other words, be cut by a width, or keep matching causes apart.
- An unquoted path with spaces can lose a prefix or a copy, and two that differ only in a double space are merged. The rule about a path's dashes doesn't cover a name with no slash, such as `Notes - Error - 2024.txt`, or a prefix before the first dash, as in `/u/Notes (Error - 2024).txt`. Quotes prevent all of this, so long as they're read as quotes.
- A width can cut such a path short, as in `Load /u/My…`, and it can cut `1 000 000` too.
- A lowercase word ends a file's name, so `Error handling guide.pdf` can lose its `Error`.
- The list after a count can split a name or an amount, as in `notify John Smith and Doe` or `write 5 MB and GB`. `my photo.jpg` looks like a word and then a file, so siblings are listed as `upload my photo.jpg and scan.jpg` though the second said `my scan.jpg`.

### Words that go, though they matter
- A step goes if its neighbor starts with its words, as `delete user` does beside `delete user sessions`. It loses its last words if they're all of an inner message, as `create data directory` does above `data directory`.
- The whole context goes if one sibling has its words, as `failed to connect` does above `connect: connection refused`.
- A place that occurs at two depths, such as `index 0`, is said once. `€50` and `1/3` can go as repeated mentions.
- A field whose name is a prefix loses that name, as in `reason: This field is required`.
- The rules about fillers only look at the next word in the message. So after the sentence's first filler, `error string too long` becomes `string too long`, and `could not have been sent` loses its negation and becomes `have been sent`. If your messages read like that, take those fillers out of the table.
- A list can still lose a name of several words, such as `user db`, or one that's a whole cause. It can also lose a name that isn't right beside a comma, as in `web; db` or `[web], [db]`.
- A plain word such as `web`, or `README` without its quotes, isn't a thing. So it doesn't count as telling siblings apart, or as one of a step's two things. A mention can also still be left to a later step or to the cause, even one that names both things.
- A sibling with no step of its own is shown as just its cause, which may read as more of the sibling before it.
- Only the words in the tables keep a mention that a step needs. `run before job_7` can become `run before`, and `cannot turn on wlan0` can become `cannot turn`, since `cannot` isn't a filler. That rule doesn't cover copies, so `log in as user 'bob'` loses its end above the layer `user 'bob'`.

### Text that stays, though it needn't
- A copy that was cut short or reworded isn't recognized. Nor is one that starts inside a near miss of more than 32 words and marks.
- A copy stays if no space comes before it, as after a bare `:` or a `：`. So does one in brackets whose first or last word has a bracket, and one that has a prefix after a path's dash.
- Some possessives open a quote, as in `node-b's` or `getUser()'s`. The copies after one stay, and with `look_inside` its sibling isn't merged.
- A word that only looks like an item of a list is repeated, as in `Failed to sync, EIO: EIO: denied.` So is a real filler in capitals, as in `Failed To Open a.pdf`.
- A prefix stays after a comma, so a context that lists its siblings with commas can keep a stray `Error`.
- A prefix of yours such as `<error>`, `***` or `Oops?` stays unless a colon or a dash follows, and keeps siblings apart.
- A cause that ends in `?`, `。` or `…` gets a stop after it, which counts toward a width.

### With `look_inside`
- Leave out stack traces and closing hints. A last line such as `Try again later` would be taken for the cause.
- A name of two words can be taken for the cause, as in `unknown user: John Smith`. A reason can be half a phrase, such as `no space left on`.
- `failed to read: i/o timeout` is all cause, since `i/o` looks like a path. A sentence that was wrapped over two lines is two parts.
- A value in mid-cause keeps siblings apart, as in `key 'a' not found`. So does an unquoted number, as in `exit status 1`.
- List numbers stay, so `0: read config` gives the step `0`. A value that's a part by itself is a step like any other, and is said once if it's repeated.

### With a `width`
- The answer may still be too wide. Every cause and count stays, with the closing stop. If those don't fit by themselves, they're all that you get, so leave your display a way to wrap or scroll.
- Code points aren't columns. `写` counts as one though a terminal gives it two, and a combining accent counts as one though it takes none.
- Only quotes hold words together, so a step may end inside brackets.

### Memory
Memory grows with the longest messages. Two of 10 MB took 1.5 GB.
