# Notes

## Open questions
- **Is the cause the whole innermost message, or only its last clause?** Here it's the whole message, less the prefixes at its start. The last clause of `invalid type: string` says nothing alone. So two siblings whose only messages are `open a.txt: denied` and `open b.txt: denied` aren't merged.
- **May a path be named twice?** Here it may, if dropping a mention would leave the reader guessing. `copy /a to /b: open /a: no such file` keeps both, since `open` alone doesn't say which file is missing.
- **How much may matching causes differ?** Here only in their leading prefixes, their spacing, the case of their first word and their final stop. `no user Bob` and `no user bob` stay apart.

## Rules that must always hold
1. I see the innermost cause in both wordings. With siblings, I see every group's cause.
2. Every distinct path, number and quoted value is in the full wording, unchanged, whatever the tables say.
3. My failures are merged only when their causes match after cleanup.
4. The count that I read is the number of failures that were merged, and no failure is lost or counted twice.
5. Reporting an error never causes another: any messages and any tables give a wording.
