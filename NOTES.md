# Notes

## Rules that must always hold
1. I see the innermost cause in both wordings. With siblings, I see every group's cause.
2. Every distinct path, number and quoted value is in the full wording, unchanged, whatever the tables say.
3. My failures are merged only when their causes match after cleanup. With `look_inside`, they're merged exactly when their reasons do.
4. The count that I read is the number of failures that were merged, and no failure is lost or counted twice.
5. Reporting an error never causes another: any messages and any tables give a wording.
6. With the default tables, a step never loses a `cannot` or a `can't` as a filler, nor a filler before `be`, nor a lone `error` that isn't before an "ing" word.
7. No prefix is ever cut from among the dashes that follow an unquoted path in its clause, whatever the tables say.
8. A cause that `look_inside` shortens is one unchanged stretch of an innermost message, and has a word in it.
9. Without `look_inside`, no message is split into a cause and steps, and no cause loses its subject.
10. A width never cuts a word or a quoted value in two, and never makes the short wording longer.
11. The full wording and the groups are the same at any width.
12. A list of one-word names never loses the ones that failed while it keeps the others.
13. The full wording never drops the mention that says which of two named things failed.

Rules 6, 7 and 12 are about words that go unmarked. A width may shorten any opening step, even one that's a list, since the `…` shows that names or words are gone. README.md explains rules 12 and 13 under "Naming what failed", and says under "Limits" where the program falls short of a rule.

## Other rules
### The sentence
- The short wording has the outermost step that isn't a copy, and the causes. It passes over a step of one word, such as a program's name, if there's a longer one.
- The sentence is given a capital only if it starts with a filler, or with a step of several words whose first is in `ordinary_words`. Any other word may be a name, such as `makefile`. It ends with a stop, unless it ends in a bare path, name or number, or in the cause's own `.`, `!`, comma, colon or semicolon.
- A line break in an outer message becomes a colon. It becomes a space inside brackets, and after a comma in a message that keeps a copy because it's in a list. A no-break space or another Unicode space is a part of its word.
- A mark that would read as more of a value is changed or set apart. A cut leaves `/etc/; retrying` and not `/etc/. retrying`, and a step ends as `fe80:: : busy`.

### Siblings
- With no siblings, the context is condensed as one chain, and there are no groups. A lone sibling is read as one chain with its context.
- A step that every sibling starts with is said once, and counts as context for the rest of their steps.
- Groups are in the order of their first members, and show that member's spelling of the cause. A failure that wasn't merged has no count. The list after a count has each distinct step once, so it may have fewer items than the count.

### Copies and repeated steps
- Copies and repeated steps are matched by the same rule about capitals as causes are.
- A clause is only cut as a copy if it ended the inner message, or is followed as it was there. The words right after a `cannot` or a `can't` aren't cut, so `cannot exceed the limit` stays whole above `exceed the limit`.
- An inner message that an outer one has in quotes is a quoted value, so it stays, unless it's exactly the cause that the wording shows.
- A prefix that stays after a path's dash isn't cut as the copy of an inner message that says only that, such as `Error`. One that's also a connector, such as `caused by`, still goes with a copy that it leads up to.
- A step that says which of two things failed stays, even if an earlier step has or starts with its words.

### Mentions
- A mention stays if it's in the cause, if it has no preposition before it and more of its clause after it, or if one of README.md's rules keeps it. Otherwise the most useful is a quoted one, then the one in the shortest clause, then the outermost.
- A mention isn't left to another step if a step between them names something else, as in `load /a: include /b: open /a`.
- What siblings name among them includes what's in their causes.
- A bare decimal number is never dropped as a repeated mention. It only goes with a whole clause that's repeated. `"3"` and `0x1F` count as identifiers.

### Paths and quotes
- A file's name, a URL, an address and anything else with a slash or a dotted ending, such as `1.2.3`, count as paths. So does a `-` that ends a message. So does a `*`, unless it's a bullet: at the start of a line, after a colon or after another bullet.
- An unquoted path with spaces is taken to run from a slash to the next preposition or punctuation, and from a file's name back to the nearest lowercase word. Dashes and brackets may be in it. It isn't cut as a mention or split by a list, and nor is a number such as `1 000`.
- A quoted value is what's between the marks, so `"/a"` may be left to appear as `'/a'` or `/a`. A quote that's never closed runs to the end of its message.
- Quotes may be nested. A closing mark that's inside a value, unescaped and with no partner, ends the quote, as in `'the users' files'`. Between two backticks, an apostrophe doesn't. A `'` in the middle of a word may be misread either way.

### With `look_inside`
- Brackets are round, square or curly, and count in the middle of a word too, as in `Status(code: not ready)`. One that's never closed runs to the end of the message. A colon that's a part of a value, as in `fe80:: busy`, doesn't end a part.
- A name such as `KeyError` is a word. One with a quote in it, such as `key="a"`, is a value, and is neither a word nor a subject.
- A part is just an ordinary word even with a capital, a prefix, a bullet or a final stop. A last `error` with no colon after it isn't a prefix, so it can be the cause.
- Prefixes are found in the whole message, so one may end a part, as in `Could not load. Error: no room`, or have a colon in it. A filler stays if the next part starts with `be`.
- `no_message` is never looked inside.
- A final `.` or `!` doesn't stop a subject from ending its cause. A reason loses its leading prefixes and its final stop, as a cause does.
- A subject is listed after the count even if the context names it, or every member has it. It only gives way to a better mention in its own member's steps.

### With a `width`
- A width of zero or less is one that nothing fits, and isn't an error.
- A tab parts words as a space does. The words that are left keep their capital, their spacing and any mark that touches them, as in `Call (code:…`.
