# Notes

## Open questions
- **Do the rules about `error` and `be` hold for a caller's own fillers too?** The ticket gave them for the default tables. Here they hold for any table, so that adding one phrase to `english_fillers` can't bring back `be blank`. The cost is that a caller who lists `error` can't have it removed from `error al abrir`.
- **Should a copy stay among a path's dashes, as a prefix does?** Here it's cut, since the other guesses about such paths were to stay as they are. So above the cause `denied`, `/u/Notes - denied - 2024.txt` becomes `/u/Notes - 2024.txt`, which names another file. Keeping it would also keep the repeat in `open /a - denied - retrying`.

## Rules that must always hold
1. I see the innermost cause in both wordings. With siblings, I see every group's cause.
2. Every distinct path, number and quoted value is in the full wording, unchanged, whatever the tables say.
3. My failures are merged only when their causes match after cleanup.
4. The count that I read is the number of failures that were merged, and no failure is lost or counted twice.
5. Reporting an error never causes another: any messages and any tables give a wording.
6. With the default tables, a step never loses a `cannot` or a `can't` as a filler, nor a filler before `be`, nor a lone `error` that isn't before an "ing" word.
7. No prefix is ever cut from among the dashes that follow an unquoted path in its clause, whatever the tables say.

## Other rules
- The short wording has the outermost step that isn't a copy, and the causes. It passes over a step of one word, such as a program's name, if there's a longer one.
- A path is named twice where dropping a mention would leave the reader guessing, as in `copy /a to /b: open /a: no such file`.
- A mention in the cause always stays, as does one that its clause can't do without. Otherwise the most useful is a quoted one, then the one in the shortest clause, then the outermost.
- A bare decimal number is never dropped as a repeated mention. It only goes with a whole clause that's repeated. `"3"` and `0x1F` count as identifiers.
- A quoted value is what's between the marks, so `"/a"` may be left to appear as `'/a'` or `/a`.
- Quotes may be nested. A closing mark that's inside a value, unescaped and with no partner, ends the quote, as in `'the users' files'`. Between two backticks, an apostrophe doesn't.
- An inner message that an outer one has in quotes is a quoted value, so it stays, unless it's exactly the cause.
- An unquoted path with spaces is taken to run from a slash to the next preposition or punctuation, and from a file's name back to the nearest lowercase word. Dashes and brackets may be in it. It isn't cut as a mention or split by a list, and nor is a number such as `1 000`.
- Causes that differ only in a double space are merged, even if it's in an unquoted path.
- A prefix that stays after a path's dash isn't cut as the copy of an inner message that says only that, such as `Error`. One that's also a connector, such as `caused by`, still goes with a copy that it leads up to.
- A `-` that ends a message is a path. So is a `*`, unless it's a bullet: at the start of a line, after a colon or after another bullet.
- Copies and repeated steps are matched by the same rule about capitals as causes are.
- A clause is only cut as a copy if it ended the inner message, or is followed as it was there. So a list does lose an item that's all of an inner message.
- The words right after a `cannot` or a `can't` aren't cut as a copy, so `cannot exceed the limit` stays whole above `exceed the limit`.
- A copy that was cut short or reworded isn't recognized, and stays. So does one that starts inside a near miss of more than 32 words and marks.
- A mark that would read as more of a value is changed or set apart. A cut leaves `/etc/; retrying` and not `/etc/. retrying`, and a step ends as `fe80:: : busy`.
- Line breaks in outer messages become colons, or spaces inside brackets. A no-break space or another Unicode space is a part of its word.
- The sentence is given a capital only if it starts with a filler, or with a step of several words whose first is in `ordinary_words`. Any other word may be a name, such as `makefile`. It ends with a stop, unless it ends in a bare path, name or number, or in the cause's own punctuation.
- Groups are in the order of their first members, and show that member's spelling of the cause. A failure that wasn't merged has no count. The list after a count has each distinct step once, so it may have fewer items than the count.
- A failure whose messages are all blank has the cause `no_message`, and is counted like any other.
- With no siblings, the context is condensed as one chain, and there are no groups.
