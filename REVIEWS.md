# Reviews

## 2027-01-08, at 3bd319d
I called the package from a built program, with the default tables unless a case says otherwise.

- About 170 cases by hand: real tools' messages, odd quotes and apostrophes, paths that look like prefixes or fillers, and siblings that share a path with their context.
- 6,000 chains built from known steps. Each read the same as plain layers, as layers that copy each other, and as one message with `look_inside`, and kept its values.
- 44,000 widths on those chains, against a model written from the ticket. All agreed.
- About 40 shapes of large input, at 10,000 and 40,000 repeats, with `look_inside` on and off. None panicked, and none took two seconds.

### Bugs, worst first
**1. A sibling's failure is put on another sibling's path.** The context is `["failed to clean /tmp/cache"]`, and the siblings are `["/tmp/cache/a.txt", "permission denied"]` and `["/tmp/cache", "directory not empty"]`.
- Right: the full wording ends `; /tmp/cache: directory not empty.` NOTES.md says that a path is named twice where dropping a mention would leave the reader guessing.
- Got: `Failed to clean /tmp/cache: /tmp/cache/a.txt: permission denied; directory not empty.` Both causes read as a.txt's.
- If both causes are `permission denied`, it's `Failed to clean /tmp/cache: permission denied (2 failures: /tmp/cache/a.txt).` That says that a.txt failed twice, since the list after a count is meant to have each distinct step once.

**2. A file's name loses its first word, and then names another file.** The chain is `["failed to print", "Error Handling Guide.pdf", "permission denied"]`, or the same as one message with `look_inside`.
- Right: the full wording has `Error Handling Guide.pdf`. NOTES.md takes an unquoted path to run from a file's name back to the nearest lowercase word, and rule 2 keeps every path unchanged, whatever the tables say.
- Got: `Failed to print: Handling Guide.pdf: permission denied.` `Error Reporting Tools/a.txt` loses its `Error` too.
- The siblings `["Error Handling Guide.pdf", "timeout"]` and `["Handling Guide.pdf", "timeout"]`, under `["failed to upload"]`, become one file: `Failed to upload: Handling Guide.pdf: timeout (2 failures).`

**3. After some possessives, copies stay and siblings aren't merged.** The chain is `["failed to read node-b's config: failed to dial: timeout", "failed to dial: timeout", "timeout"]`.
- Right: `Failed to read node-b's config: dial: timeout.`, which is how it reads with `node-a's`. The message has no quoted value, and SPEC.md says that copies go.
- Got: `Failed to read node-b's config: failed to dial: timeout: dial: timeout.`
- `田中's profile`, `dependabot[bot]'s profile` and `getUser()'s result` keep their copies too.
- With `look_inside`, take the siblings `["failed to read node-a's config: timeout"]` and the same for `node-b's` and `node-c's`. By rule 3 they're one group of three. The groups are `[0, 2]` and `[1]`, and the short wording ends `timeout (2 failures); failed to read node-b's config: timeout`.

**4. A quoted value is cut in two if a letter touches its opening `'`.** The chain is `["failed to insert N'John Smith' into users", "busy"]`, which has a string as SQL Server writes one, at width 32.
- Right: `Failed to insert…: busy.` The ticket and rule 10 say that a quoted value goes or stays whole.
- Got: `Failed to insert N'John…: busy.` `git commit -m'fix the build'` is cut inside its quotes too.
- With no width, `N'x: Error: y'` becomes `N'x: y'` in the full wording, against rule 2.

**5. A cause that ends in `?` gets a stop after it.** The chain is `["failed to build", "Is the docker daemon running?"]`.
- Right: `Failed to build: Is the docker daemon running?` NOTES.md says that there's no stop after the cause's own punctuation.
- Got: `Failed to build: Is the docker daemon running?.` in both wordings. Causes that end in `。` or `…` get one too.
- The stop counts toward a width, so at 46, where the right answer just fits, it's `Failed to…: Is the docker daemon running?.`

### For the owner to decide
These look deliberate, but could hurt a user. The first two aren't in README.md or NOTES.md.

- **Should a step go because its neighbor starts with the same words?** `["failed to delete user", "failed to delete user sessions", "timeout"]` has the full wording `Failed to delete user sessions: timeout.`, which no longer says that the user wasn't deleted. The short one is `Failed to delete user: timeout.`
- **Should a step lose its last words because they're all of an inner message?** `["failed to create data directory", "data directory", "permission denied"]` has the short wording `Failed to create: permission denied.`
- **With `look_inside`, a name of two words is taken for the cause.** `failed to load: unknown user: John Smith` has the short wording `Failed to load: John Smith.` A closing hint does the same: `Failed to load: Try again later.`
- **An apostrophe at the end of a word ends a quote, so quoting doesn't always protect a name.** `["failed to open 'James' Photos' for writing", "busy"]` at width 32 is `Failed to open 'James'…: busy.` And `'James' Photos - Error - 2024'` is `'James' Photos - 2024'` in the full wording.
- **A width can leave a different path or number.** `delete /home/ann/old photos/2019` can end as `delete /home/ann/old…`, and `send 1 000 000 rows` as `send 1…`.
- **An unquoted path with spaces can change in the full wording,** in the ways that README.md warns of. `Notes - Error - 2024.txt` becomes `Notes - 2024.txt`, and `/u/Notes (Error - 2024).txt` becomes `/u/Notes (2024).txt`. Above the layer `Tax Return.pdf`, `/u/Old Tax Return.pdf` becomes `/u/Old: Tax Return.pdf`, and is `/u/Old` in the short wording. `my photo.jpg` and `my scan.jpg` are listed as `my photo.jpg and scan.jpg`.
- **Two paths that differ in a double space are merged.** `/u/a  b.txt is locked` and `/u/a b.txt is locked` are two failures of the first.
- **A later filler can take a negation with it.** `["failed to send mail", "could not have been sent", "busy"]` is `Failed to send mail: have been sent: busy.`

## 2027-01-08, at c5e7a6d
A second review of the same code, so it repeats nothing from the one above. That one's generated inputs were single chains, so this one looked at siblings and their context, at the caller's own tables, and at which mentions go. I called the package from a built program, with the default tables unless a case says otherwise.

- About 150 cases by hand.
- 8,000 sets of siblings built from known steps, some with French tables. The groups were right in all, and each set read the same as plain layers and as single messages with `look_inside`. When the layers or the context copied what's beneath, the wording only differed where a prefix came after a comma (bug 6), or after a path and a dash (the last question below).
- 24 shapes of large input, mostly siblings, at 10,000 and 40,000 repeats. None panicked, and none took three seconds, even with 500 prefixes and 10,000 ordinary words.

### Bugs, worst first
**1. The full wording no longer says which of two files failed.** The chain is `["failed to replace 'README' with 'README.md'", "open 'README'", "permission denied"]`.
- Right: `Failed to replace 'README' with 'README.md': open 'README': permission denied.` NOTES.md says that a path is named twice where dropping a mention would leave the reader guessing.
- Got: `Failed to replace 'README' with 'README.md': open: permission denied.` With `open 'README.md'` as the second layer, the answer is exactly the same.
- With `look_inside`, `failed to copy 'photos' to '/mnt/usb': 'photos': no such file or directory` has the full wording `Failed to copy 'photos' to '/mnt/usb': no such file or directory.`, which reads as if the drive were missing.

**2. The whole context goes if one sibling happens to have its words.** The context is `["failed to connect"]`, and the siblings are `["db1", "i/o timeout"]` and `["db2", "connect: connection refused"]`. Those two causes are as Go writes them.
- Right: `Failed to connect: i/o timeout; connect: connection refused.` NOTES.md says that the short wording has the outermost step that isn't a copy. This one copied nothing, and it's all that says what db1 was doing.
- Got: the short wording is `i/o timeout; connect: connection refused.`, and the full one is `db1: i/o timeout; db2: connect: connection refused.`
- Under `["failed to back up"]`, the siblings `["failed to dump db", "disk full"]` and `["failed to sync photos", "failed to back up", "offline"]` have the short wording `disk full; offline.`

**3. A step loses a mention that it can't do without.** The chain is `["failed to log in as 'bob'", "user 'bob' is locked"]`.
- Right: `Failed to log in as 'bob': user 'bob' is locked.` NOTES.md says that a mention stays if its clause can't do without it.
- Got: `Failed to log in as: user 'bob' is locked.` in both wordings. `save as report.pdf`, `connect via proxy.corp.com` and `stop web and db_1` are left as `save as`, `connect via` and `stop web and`.
- `["failed to delete everything except /srv/keep", "stat /srv/keep", "permission denied"]` has the full wording `Failed to delete everything except: stat /srv/keep: permission denied.`
- Where a verb's last word goes too, the step names another action. `sign in 'bob'`, `check in a.txt` and `turn on wlan0` become `Failed to sign`, `Failed to check` and `Failed to turn`.

**4. A copy in brackets stays if its first or last word has a bracket.** The chain is `["Upload failed. ('photo (1).jpg' is too large)", "'photo (1).jpg' is too large"]`, wrapped as .NET does it.
- Right: `Upload failed: 'photo (1).jpg' is too large.`, which is how it reads with `'photo 1.jpg'`. SPEC.md says that copies go, and this one is exact.
- Got: `Upload failed. ('photo (1).jpg' is too large): 'photo (1).jpg' is too large.` in both wordings.
- The causes `items[0].name is required` and `expected '{'` are said twice in the same way.

**5. A caller's prefix that ends in punctuation is ignored, for most marks.** `prefixes` is `["<error>"]`, the context is `["failed to build"]`, and the siblings are `["<error> disk full"]` and `["disk full"]`.
- Right: `Failed to build: disk full (2 failures).`, as with `[error]`. README.md says that a prefix that ends in punctuation needs no colon or dash, and that causes match if they differ only in their leading prefixes.
- Got: `Failed to build: <error> disk full; disk full.`, with two groups.
- The prefixes `***`, `==>`, `Oops?` and `错误：` stay too, when a space and the message follow them.

**6. A context that lists its siblings with commas keeps a piece of the copy.** The context is `["failed to sync: Error: timeout, Error: disk full"]`, and the siblings are `["Error: timeout"]` and `["Error: disk full"]`.
- Right: `Failed to sync: timeout; disk full.`, which is how it reads with a semicolon for the comma. Both items are exact copies, and README.md says that a prefix is removed where a colon follows.
- Got: `Failed to sync, Error: timeout; disk full.` With the list in square brackets, the full wording is `Failed to sync: [Error]: timeout; disk full.`

### For the owner to decide
These look deliberate, or follow from a rule in README.md or NOTES.md, but could hurt a user. The first two give a wrong answer.

- **A list in the context loses the items that failed, so the one that worked gets the blame.** Under `["failed to deploy web, db, cache"]`, the siblings `["db", "timeout"]` and `["cache", "timeout"]` have the short wording `Failed to deploy web: timeout (2 failures).` NOTES.md allows a list to lose an item that's all of an inner message, but a sibling's first layer is often just its name.
- **A place that occurs at two depths is said once.** `["failed to parse config", "servers", "index 0", "ports", "index 0", "not a number"]` has the full wording `Failed to parse config: servers: ports: index 0: not a number.`, which doesn't say which server. If each layer copies the one beneath, it's `servers: index 0: ports`, which doesn't say which port. `line 3` of a file and `line 3` of one that it includes go the same way.
- **A field whose name is a prefix disappears.** With `look_inside`, the siblings `["reason: This field is required."]` and `["name: This field is required."]` end as `This field is required (2 failures: name).` And the step `3 tests failed (error: 2, fatal: 1)` becomes `3 tests failed (2, fatal: 1)`.
- **Some amounts and fractions are dropped as repeated mentions.** `["failed to charge €50", "balance is below €50"]` is `Failed to charge: balance is below €50`, though `$50` stays. `["attempt 1/3", "shard 1/3 is down"]` is `attempt: shard 1/3 is down.`
- **A list can split a name or an amount.** Merged siblings are listed as `notify John Smith and Doe`, and as `write 5 MB and GB`.
- **With `look_inside`, a reason can be half a phrase.** `no space left on '/dev/a'` and the same for `'/dev/b'` are `no space left on (2 failures)` in the short wording. `expected ';'` and `expected '}'` are `expected (2 failures)`.
- **A copy is only found if a space comes before it.** `["failed to start:failed to open:denied", "failed to open:denied", "denied"]` keeps every copy. So do Chinese messages that are joined by `：`, and README.md doesn't warn of it.
- **A prefix that rule 7 keeps also keeps the copy around it.** `["failed to open /a - could not parse row 3 - Error: busy", "could not parse row 3 - Error: busy", "Error: busy"]` has the full wording `Failed to open /a - could not parse row 3 - Error: parse row 3: busy.`
