# onemessage
A Stet package that condenses a chain of wrapped error messages into one readable sentence. It cuts the text that one layer copied from another, drops stacked prefixes and repeats of "failed to", names each path or identifier where it helps most, and merges sibling failures that have a common cause. It uses no ports.

Add it to your project with `stet add PATH/TO/THIS/FOLDER errors/onemessage`. demo/main.stet is a whole program to start from.

## One failure
Pass the messages from the outermost to the innermost.

```stet
import errors/onemessage { Phrases, condense, condense_siblings, english_prefixes }

test "one failure" {
  wording = condense([
    "Error: failed to start: failed to load settings from /etc/app.yml: open /etc/app.yml: denied",
    "failed to load settings from /etc/app.yml: open /etc/app.yml: denied",
    "open /etc/app.yml: denied",
    "denied",
  ])

  expect wording.short == "Failed to start: denied."
  expect wording.full == "Failed to start: load settings: open /etc/app.yml: denied."
  expect wording.cause == "denied"
}
```

The last message that isn't blank is the cause. It loses the prefixes at its start, and is never reworded. If all you have is one long string, pass `look_inside: true`, as shown below.

**Quote a path that has spaces in it.** Without quotes, where it starts and ends is a guess. `my photo.jpg` looks like a word and then a file, so siblings that say `upload my photo.jpg` and `upload my scan.jpg` are listed as `upload my photo.jpg and scan.jpg`.

**Escape a wording before it goes to a terminal or a log.** Causes and quoted values keep their line breaks and control characters.

## Sibling failures
Pass the messages that wrap them all, if there are any, and then a chain for each sibling.

```stet
test "siblings" {
  phrases = Phrases { prefixes: english_prefixes + ["StorageError"] }
  uploads: List<List<Text>> = [
    ["could not upload a.jpg: StorageError: quota exceeded", "StorageError: quota exceeded"],
    ["could not upload b.jpg: timeout", "timeout"],
    ["could not upload c.jpg", "Quota exceeded."],
  ]

  report = condense_siblings(["failed to sync photos"], uploads, phrases)
  expect report.short == "Failed to sync photos: quota exceeded (2 failures); timeout."
  expect report.full == "Failed to sync photos: quota exceeded (2 failures: upload a.jpg and c.jpg); "
    + "upload b.jpg: timeout."
  expect report.groups[0].siblings == [0, 2]
}
```

Two causes match if they differ only in their leading prefixes, their spacing, their final stop, or the capital on a first word that's in `ordinary_words`. Any other word may be a name, so `Makefile: denied` and `makefile: denied` stay apart. The cause is the whole innermost message, so `open a.txt: denied` and `open b.txt: denied` are only merged if each is split into layers, or with `look_inside`.

## Looking inside a message
Both calls take `look_inside`, which is off by default. It finds the cause inside the innermost message, and merges siblings whose causes differ only in their subject.

```stet
test "looking inside" {
  printed = "Error: failed to start: failed to open /etc/app.yml: permission denied"
  wording = condense([printed], look_inside: true)
  expect wording.short == "Failed to start: permission denied."
  expect wording.full == "Failed to start: open /etc/app.yml: permission denied."

  copies: List<List<Text>> = [
    ["EACCES: permission denied, open '/d/1.txt'"],
    ["EACCES: permission denied, open '/d/3.txt'"],
  ]

  report = condense_siblings(["failed to copy"], copies, look_inside: true)
  expect report.short == "Failed to copy: permission denied (2 failures)."
  expect report.full
    == "Failed to copy: EACCES: permission denied (2 failures: open '/d/1.txt' and '/d/3.txt')."
}
```

The message is read as parts, which end at a line break or at a colon and a space, but not inside quotes or brackets. The cause starts at the last part that has two words or more, or is just one of the `ordinary_words`, and runs to the end. A word has a letter and no digit, and isn't a path, a quoted value or in a prefix. So the cause of `failed to query: no such table: users` is `no such table: users`. The parts before it are steps, as if you'd passed each as a layer. If no part qualifies, the cause is the same as with the setting off.

A cause's subject is the first of these that fits, so long as a word is left. What's left is its reason.

| Subject | Cause | Reason |
|-|-|-|
| A quoted value at the end, or two with `->` between them, along with one word that follows a comma | `permission denied, open '/a'` | `permission denied` |
| A last part that's only a path with no space | `Permission denied: /a` | `Permission denied` |
| A path with no space, before one pair of round brackets | `/a (Permission denied)` | `Permission denied` |

Siblings are merged when their reasons match. If their whole causes match too, or there's only one, the group shows the whole cause. Otherwise it shows the first one's reason, and the full wording lists the subjects after the count.

Its limits:
- **It goes by spelling.** `failed to read: i/o timeout` is all cause, since `i/o` looks like a path. A sentence that was wrapped over two lines is two parts.
- **A value in mid-cause keeps siblings apart,** as in `key 'a' not found`. So does an unquoted number, as in `exit status 1`.
- **List numbers stay,** so `0: read config` gives the step `0`. A value that's a part by itself is a step like any other, and is said once if it's repeated.
- **Leave out stack traces and closing hints.** A last line such as `Try again later` would be taken for the cause.

## Fitting a status line
Both calls take a `width` for the short wording to fit. It's counted in Unicode code points, and the closing stop counts too.

```stet
test "a width" {
  messages: List<Text> = ["failed to open 'My Holiday Photos' for writing", "disk full"]
  expect condense(messages, width: 47).short == "Failed to open 'My Holiday Photos'…: disk full."
  expect condense(messages, width: 46).short == "Failed to open…: disk full."
  expect condense(messages, width: 18).short == "disk full."
  expect condense(messages, width: 5).short == "disk full."
}
```

What you can count on, with siblings, your own tables and `look_inside` too:
- A short wording that already fits is unchanged, and none gets longer.
- Otherwise its opening step loses as few words from its end as it can, and `…` follows the last that's left. If there's no room for even the first word and the `…`, the step goes with its colon.
- A word is whatever stands between spaces, and is never cut in two. Nor is a quoted value, even if it has spaces in it. "Known limits" has the quotes that aren't recognized.
- The full wording, the cause and the groups are the same at any width.

Its limits:
- **The answer may still be too wide.** Every cause and count stays, with the closing stop. If those don't fit by themselves, they're all that you get, so leave your display a way to wrap or scroll.
- **Code points aren't columns.** `写` counts as one though a terminal gives it two, and a combining accent counts as one though it takes none.
- **Only quotes hold words together.** A step may end inside brackets, or inside an unquoted path with spaces, as in `Load /u/My…`.

## Your own tables
Both calls take an optional `Phrases`. Each field has an English default, and the default tables are public, as `english_fillers` and so on. Except in `ordinary_words`, phrases match whole words in any case. They never match a path, a quoted value or a word with a digit in it.

| Field | For example | What happens |
|-|-|-|
| `fillers` | failed to, could not | At the start of a clause, only the sentence's first is kept. |
| `prefixes` | Error, Caused by, [fatal] | Removed where a colon or a dash follows, but not after a comma. One that ends in a closing `)`, `]` or `}`, or in `.`, `!`, `,` or `;`, needs neither. |
| `connectors` | because, due to, while | Mark where a copy starts or ends, and go with the copy that they lead up to. |
| `prepositions` | from, in, to | Go with the mention that they lead up to. |
| `particles` | in, on | As a step's second word, one keeps the mention after it. |
| `dangling_words` | as, except, via | A mention stays if one would be the last word left before the cut. |
| `ordinary_words` | no, timeout, permission | Written in lowercase. At the start of a clause, one matches itself with a capital, and at the start of the sentence it gets one. |
| `failures`, `last_joiner`, `no_message` | failures, and, unknown error | The only words that the package adds. |

## Words that stay
A reader can't tell that words are gone, so a repeat is better than a wrong cut. These rules are for the steps of a chain, of siblings and of their context.
- `cannot` and `can't` aren't default fillers, so `cannot exceed 40 characters` stays whole. You may list them.
- The lone word `error` is a filler only before a word that ends in "ing". It goes from `error loading config`, and stays in `error rate above 5%`. `Error:` is still a prefix, and `error while` a filler.
- No filler is removed before the word `be`, as in `could not be reached`.
- Words that stay by these rules aren't the sentence's first filler, so a later `failed to` may be the one that's kept.

The rules go by spelling, and only look at the next word in the message. So after the sentence's first filler, `error string too long` still becomes `string too long`, and `could not have been sent` becomes `have been sent`. If your messages read like that, take those fillers out of the table.

Once a clause has an unquoted path with a slash or a backslash in it, nothing after a later dash in that clause is removed as a prefix, whatever the tables say. So `/u/Notes - Error - 2024.txt` stays whole, and `open /a - Error: denied` keeps its `Error`. A colon or a line break ends the clause. The rule doesn't cover a name with no slash, such as `Notes - Error - 2024.txt`, or a prefix before the first dash, as in `/u/Notes (Error - 2024).txt`, and a part of a path that repeats an inner message can still be cut as a copy. Quotes prevent all three, so long as they're read as quotes.

## Naming what failed
Five rules keep a wording from blaming the wrong thing, in both calls. The text can't always settle that, so each has a limit. A *thing* here is a path, an identifier such as `db_1`, or a quoted value.

**A list keeps its names.** An item beside a comma that's one word, path or quoted value isn't cut as a copy, unless it's a cause, or every item of its list is a copy. Nor is it cut as a repeated mention. So `failed to deploy web, db, cache` stays whole when db and cache fail. A width may still shorten it, since the `…` shows that names are gone.
- Limit: a name of several words, such as `user db`, still goes, and so does one that's a whole cause. So does a name that isn't right beside a comma, as in `web; db` or `[web], [db]`. A word that only looks like an item is repeated, as in `Failed to sync, EIO: EIO: denied.`

**Siblings keep what tells them apart.** If they name more than one thing among them, none loses a mention just because the context has it too.
- Limit: a plain word such as `web` isn't a thing. A sibling with no step of its own is shown as just its cause, which may read as more of the sibling before it.

**A step keeps a mention that it needs.** A mention stays after one of the `particles` that's the step's second word, fillers aside, as in `turn on wlan0`. It also stays if the last word left before the cut would be one of the `dangling_words`, as in `log in as 'bob'`.
- Limit: it only knows those words. `run before job_7` can become `run before`, and `cannot turn on wlan0` can become `cannot turn`, since `cannot` isn't a filler. It doesn't cover copies, so `log in as user 'bob'` loses its end above the layer `user 'bob'`.

**A step says which of two things failed.** After a step that names two different things, no later step loses its mention of either to that step. So `replace 'README' with 'README.md': open 'README'` stays whole.
- Limit: without its quotes, `README` is a plain word. And a mention can still be left to a later step or to the cause, even one that names both things.

**A file's name keeps its first words.** Words with a capital that run up to an unquoted path or file's name count as part of it, so none goes as a filler, whatever the tables say. `Error Handling Guide.pdf` stays whole.
- Limit: a lowercase word ends the name, so `Error handling guide.pdf` can lose its `Error`. A real filler in capitals is repeated, as in `Failed To Open a.pdf`.

## Known limits
Words that go, though they matter:
- A step goes if its neighbor starts with its words, as `delete user` does beside `delete user sessions`. It loses its last words if they're all of an inner message, as `create data directory` does above `data directory`.
- The whole context goes if one sibling has its words, as `failed to connect` does above `connect: connection refused`.
- A place that occurs at two depths, such as `index 0`, is said once. `€50` and `1/3` can go as repeated mentions.
- A field whose name is a prefix loses that name, as in `reason: This field is required`.
- A later filler can take a negation with it, as "Words that stay" shows.
- With `look_inside`, a name of two words can be taken for the cause, as in `unknown user: John Smith`. A reason can be half a phrase, such as `no space left on`.

Values that change:
- An apostrophe at the end of a word ends a quote, as in `'James' Photos'`. A `'` right after a letter may not open one, as in `N'John Smith'`. Such a value can lose a prefix, or be cut by a width.
- An unquoted path with spaces can lose a prefix or a copy, and two that differ only in a double space are merged. A width can cut one short, as it can `1 000 000`.
- The list after a count can split a name or an amount, as in `notify John Smith and Doe` or `write 5 MB and GB`.

Text that stays, though it needn't:
- Some possessives open a quote, as in `node-b's` or `getUser()'s`. The copies after one stay, and with `look_inside` its sibling isn't merged.
- A copy stays if no space comes before it, as after a bare `:` or a `：`. So does one in brackets whose first or last word has a bracket, and one that has a prefix after a path's dash.
- A prefix stays after a comma, so a context that lists its siblings with commas can keep a stray `Error`.
- A prefix of yours such as `<error>`, `***` or `Oops?` stays unless a colon or a dash follows, and keeps siblings apart.
- A cause that ends in `?`, `。` or `…` gets a stop after it, which counts toward a width.

## What's proved
These hold for both calls, whatever the messages, the tables and the width, and with `look_inside` on or off. None rests on a check at run time.
- **Every call returns.** Nothing panics or loops forever. Running out of memory isn't covered.
- **The cause is in both wordings,** and so is each group's. With no siblings, it's the context's. With `look_inside` off, a cause is the innermost message that isn't blank, unchanged and never empty. All that it can lose is the space around it, one final stop, and at its start, punctuation and words from `prefixes`. If every message is blank, it's read from `no_message`, and is empty if that is.
- **A cause that `look_inside` shortens is one unchanged stretch of the innermost message, and has a word in it.** That covers a group that shows only a reason. Any other cause is the same as with the setting off.
- **Every path, number and quoted value that's found in a message is whole in the full wording,** bare or in quotes. It has a space, an opening bracket or nothing before it, and only punctuation between it and the next space or the end. So `404` doesn't count as showing `40`, nor `/etc/a.yml` as `/etc/a`. Every word with a digit from 0 to 9 or a slash in it is found.
- **Siblings are merged exactly when their causes match.** Each cause is split into words, values and punctuation, and those have to be the same byte for byte. A final `.` or `!` is ignored, as is the capital on a first word from `ordinary_words`, and the spaces and line breaks where it was split. The path in `open .` isn't a final stop. With `look_inside`, it's the reasons that have to match, and a group shows its whole cause exactly when its members' whole causes match too.
- **The counts are right.** Every sibling is in exactly one group. Where some were merged, both wordings have the cause followed by the number in its group.
- **The short wording fits its width, or else is only the causes,** their counts and any closing stop. A width never makes it longer, leaves it unchanged if it already fit, and changes nothing else in the answer.

One rule is proved in part: **a width never cuts a word or a quoted value in two, and takes as few words as it can.** The function that shortens a step is proved to cut only before a space, and outside the words and quoted values that were found. It takes the latest cut that fits, among those that it's offered. That it's offered every cut, such as one after a comma, and that both calls return its answer, are only tested.

## What's only tested
- Where a message is split into words, values and punctuation. That includes where a quote starts and ends, and finding the values that have no digit or slash, such as `app.yml` or a quoted phrase. The proofs take the split as it comes, so a misread quote can still lose words, be cut by a width, or keep matching causes apart.
- That a bare word such as `makefile` keeps its case, and that an unquoted path with spaces stays whole. The proofs see neither as one value.
- That the cause is a clause of its own, and that no count is written but the groups'. The proofs only find the cause and its count somewhere in the wording.
- That the punctuation after a value doesn't read as more of it, as a stop would after `/etc/`. The proof allows any, and would also accept a count of 4 failures as showing the number 4. Tests on generated failures accept neither.
- That a cause does lose its prefixes, and only whole ones, and how a word is capitalized.
- Which copies, prefixes, fillers and mentions go, the rules under "Words that stay" and "Naming what failed", and how the sentence reads.
- With `look_inside`: where the parts end, what counts as a word, which part starts the cause, and which stretch of it is the subject. The proofs would allow any stretch with a word as a cause or a reason. Also that the parts read as layers would, and that subjects come after the count.
- Large inputs give the right answer: 50,000 siblings, or 1,000 layers that each copy the last (10 MB). Each was measured at about a second. With `look_inside`, 50,000 siblings or one message of 50,000 parts took under two. Fitting a step of 500,000 words to a width took about one. Memory grows with the longest messages: two of 10 MB took 1.5 GB.
