# Reviews

## 2027-01-08, at 3bd319d
I called the package from a built program, with the default tables unless a case says otherwise.

- About 170 cases by hand: real tools' messages, odd quotes and apostrophes, paths that look like prefixes or fillers, and siblings that share a path with their context.
- 6,000 chains built from known steps. Each read the same as plain layers, as layers that copy each other, and as one message with `look_inside`, and kept its values.
- 44,000 widths on those chains, against a model written from the ticket. All agreed.
- About 40 shapes of large input, at 10,000 and 40,000 repeats, with `look_inside` on and off. None panicked, and none took two seconds.

### Bugs, worst first
**1. A sibling's failure is put on another sibling's path.** The context is `["failed to clean /tmp/cache"]`, and the siblings are `["/tmp/cache/a.txt", "permission denied"]` and `["/tmp/cache", "directory not empty"]`.
- Right: the full wording ends `; /tmp/cache: directory not empty.` NOTES.md says that a path is named twice where dropping a mention would leave the reader guessing.
- Got: `Failed to clean /tmp/cache: /tmp/cache/a.txt: permission denied; directory not empty.` Both causes read as a.txt's.
- If both causes are `permission denied`, it's `Failed to clean /tmp/cache: permission denied (2 failures: /tmp/cache/a.txt).` That says that a.txt failed twice, since the list after a count is meant to have each distinct step once.

**2. A file's name loses its first word, and then names another file.** The chain is `["failed to print", "Error Handling Guide.pdf", "permission denied"]`, or the same as one message with `look_inside`.
- Right: the full wording has `Error Handling Guide.pdf`. NOTES.md takes an unquoted path to run from a file's name back to the nearest lowercase word, and rule 2 keeps every path unchanged, whatever the tables say.
- Got: `Failed to print: Handling Guide.pdf: permission denied.` `Error Reporting Tools/a.txt` loses its `Error` too.
- The siblings `["Error Handling Guide.pdf", "timeout"]` and `["Handling Guide.pdf", "timeout"]`, under `["failed to upload"]`, become one file: `Failed to upload: Handling Guide.pdf: timeout (2 failures).`

**3. After some possessives, copies stay and siblings aren't merged.** The chain is `["failed to read node-b's config: failed to dial: timeout", "failed to dial: timeout", "timeout"]`.
- Right: `Failed to read node-b's config: dial: timeout.`, which is how it reads with `node-a's`. The message has no quoted value, and SPEC.md says that copies go.
- Got: `Failed to read node-b's config: failed to dial: timeout: dial: timeout.`
- `田中's profile`, `dependabot[bot]'s profile` and `getUser()'s result` keep their copies too.
- With `look_inside`, take the siblings `["failed to read node-a's config: timeout"]` and the same for `node-b's` and `node-c's`. By rule 3 they're one group of three. The groups are `[0, 2]` and `[1]`, and the short wording ends `timeout (2 failures); failed to read node-b's config: timeout`.

**4. A quoted value is cut in two if a letter touches its opening `'`.** The chain is `["failed to insert N'John Smith' into users", "busy"]`, which has a string as SQL Server writes one, at width 32.
- Right: `Failed to insert…: busy.` The ticket and rule 10 say that a quoted value goes or stays whole.
- Got: `Failed to insert N'John…: busy.` `git commit -m'fix the build'` is cut inside its quotes too.
- With no width, `N'x: Error: y'` becomes `N'x: y'` in the full wording, against rule 2.

**5. A cause that ends in `?` gets a stop after it.** The chain is `["failed to build", "Is the docker daemon running?"]`.
- Right: `Failed to build: Is the docker daemon running?` NOTES.md says that there's no stop after the cause's own punctuation.
- Got: `Failed to build: Is the docker daemon running?.` in both wordings. Causes that end in `。` or `…` get one too.
- The stop counts toward a width, so at 46, where the right answer just fits, it's `Failed to…: Is the docker daemon running?.`

### For the owner to decide
These look deliberate, but could hurt a user. The first two aren't in README.md or NOTES.md.

- **Should a step go because its neighbor starts with the same words?** `["failed to delete user", "failed to delete user sessions", "timeout"]` has the full wording `Failed to delete user sessions: timeout.`, which no longer says that the user wasn't deleted. The short one is `Failed to delete user: timeout.`
- **Should a step lose its last words because they're all of an inner message?** `["failed to create data directory", "data directory", "permission denied"]` has the short wording `Failed to create: permission denied.`
- **With `look_inside`, a name of two words is taken for the cause.** `failed to load: unknown user: John Smith` has the short wording `Failed to load: John Smith.` A closing hint does the same: `Failed to load: Try again later.`
- **An apostrophe at the end of a word ends a quote, so quoting doesn't always protect a name.** `["failed to open 'James' Photos' for writing", "busy"]` at width 32 is `Failed to open 'James'…: busy.` And `'James' Photos - Error - 2024'` is `'James' Photos - 2024'` in the full wording.
- **A width can leave a different path or number.** `delete /home/ann/old photos/2019` can end as `delete /home/ann/old…`, and `send 1 000 000 rows` as `send 1…`.
- **An unquoted path with spaces can change in the full wording,** in the ways that README.md warns of. `Notes - Error - 2024.txt` becomes `Notes - 2024.txt`, and `/u/Notes (Error - 2024).txt` becomes `/u/Notes (2024).txt`. Above the layer `Tax Return.pdf`, `/u/Old Tax Return.pdf` becomes `/u/Old: Tax Return.pdf`, and is `/u/Old` in the short wording. `my photo.jpg` and `my scan.jpg` are listed as `my photo.jpg and scan.jpg`.
- **Two paths that differ in a double space are merged.** `/u/a  b.txt is locked` and `/u/a b.txt is locked` are two failures of the first.
- **A later filler can take a negation with it.** `["failed to send mail", "could not have been sent", "busy"]` is `Failed to send mail: have been sent: busy.`
