# Notes

A value is one item in a field's history, which the code calls a `Layer`.

## Rules that must always hold

1. An undo removes all of its import's values, but for the address of a contact that stays. It never
   erases a value that a person or another import wrote.
2. A contact that an import created is removed only if nothing has touched it since.
3. Created, updated, unchanged and rejected rows add up to the rows submitted.
4. Only an administrator commits or undoes an import, and each happens once, in full or not at all.
5. A commit does just what the dry run that the administrator approved had listed.
6. An undo never goes ahead while ignoring a token or a field to adopt. With a token, it does just
   what that preview listed, or nothing.
7. Every value names the person or the import that wrote it, and the time of that edit or commit,
   which never changes. An adopted value is the administrator's edit, at the time of the undo, and no
   longer the import's.
8. Adopting keeps just the value that the field showed. It never covers what a person or another
   import wrote, and never changes which contacts that undo removes.
9. Taking back removes just the sender's own top value of that one field, or nothing. Every other
   value keeps its text, its source, its time and its place, and no contact is removed.
10. A field shows the latest of the values that it still has.
11. Every value and note belongs to a contact that exists.
12. A contact is found by the address that it shows, and only a person changes that. Who created the
    contact, and when, never changes.
13. A committed import's rows and its undo's report are never changed or erased.
14. Only an owner can disable an owner or an administrator, and once the first owner has been added,
    there's always one who isn't disabled. A disabled account can change nothing.
15. Imports and their plain undos alone never leave a committed import without room to be undone.

## Other rules that a user would notice

Files
- A file is UTF-8. Where its separator has to be guessed, one that splits the header wins over one
  that doesn't. A draft keeps the columns that it had at its upload, even across an upgrade.
- A file that can't be split into rows, has no rows or passes a limit is refused whole, with
  `bad_file`. So is one whose line endings are so mixed that a lone CR might or might not begin a row.
- The first row is always the header, even if it's Excel's `sep=;`.
- An empty line isn't a row. A row of blank cells is one, and is rejected for having no address.
- Rows have the numbers that a spreadsheet shows, so the first below the header is 2.
- `multiline_rows` has those numbers too, and lists the header if it takes several lines. Inside
  quotes, a CRLF, an LF and a lone CR are each one line break.
- A row is rejected whole if any mapped cell is bad, or if it doesn't have one cell for each heading.
- Of the rows that share an address, the first valid one is used, and the later ones are rejected.
- A mapping needs `email`, and can't use a heading that's in the file twice. A heading has at most 1,000 bytes.
- An import's name has at most 255 bytes. A member's 21st draft gets 409 `too_many_drafts`.

Values
- A value is trimmed, and has at most 255 bytes and no ASCII control character, such as a line break.
  A note has at most 4,000 bytes.
- An address is kept in lower case and belongs to one contact. A person can change it, but not clear it.
- Two addresses are the same if they differ only in case, or in how an accent is encoded. An import
  leaves a contact's spelling as it is. `müller.de` and its `xn--` form count as different domains.
- `İ` isn't the capital of `i` in an address, so `ALİ@X.COM` and `ali@x.com` are two contacts.
- A blank cell leaves its field alone, so only a person can clear a field.
- An import covers whatever a field shows, even a person's edit. Its dry run lists that as an update.
- Imports are stacked in the order that they're committed, and listed by upload, the newest first.
- Repeating a value counts as writing it. So an `unchanged` row, or an edit that changes nothing,
  becomes the value's source, and keeps the value and the contact when an earlier import is undone.
- An edit that names `email` counts as a touch for good, even if the address is the same, since it
  can't be taken back. So a form should send only what changed.

Committing and undoing
- A page of rows doesn't name its dry run, so read the run's `number` first, and commit with that.
- A commit skips the rejected rows.
- A commit gets `stale_dry_run` if any row would now do something other than what was listed, and
  `wrong_dry_run` if the import was mapped again. Sending the mapping again makes a new dry run.
- Imports stop 192 MB short of three quarters of the memory limit, or at half of it if that's more.
  They stop sooner if undoing them all could take more than that leaves, as when a list has been
  loaded many times. A dry run that's waiting counts as if its values were the longest.
- Edits and notes can still use up what's left, and a large undo then gets a 5xx until the limit is
  raised. So can a dozen or so of the largest undos that adopt everything, since each frees nothing
  and saves a report.
- Uploads, mappings, commits and undos take turns, so as many fit whether they're sent together or
  one at a time. A commit that gets 507 stays `ready`.
- An import's file is dropped once it's committed. To get its values back after an undo, upload it
  again.
- An import's rows and its undo's report show things as they were at the time. They stay for good, and
  take memory, so a server whose imports are all undone can still be too full for another.
- An import that was itself undone no longer counts as having touched a contact. So if a bad file was
  loaded twice, undoing both imports removes its contacts, in either order. A note always counts. So
  does a person's edit or an adopted value, until it's taken back.
- A contact that has to stay loses all of the import's values but its address. That may still name
  the undone import as its source, with the time of its commit.
- Only an undo removes a contact. A note can't be edited or removed.

Previewing and adopting
- A token stands for the import and its lines, and not for the `adopt` list. So it's good with any
  list that gives the same lines, and is good again if the lines change and then change back.
- Each page of a preview is worked out afresh. If two pages have different tokens, the lines changed
  in between.
- A missing import's 404, and `not_committed` or `already_undone`, come before the 400 for a field
  that can't be adopted. That comes before `stale_preview`.
- An undo gets 400 if its body isn't JSON, or has an unknown name or a null. That and the 400 for a
  query come after a 401 or a 403, and before a 404 or a 409. A bare `?` isn't a query, and an empty
  `token` is stale.

Taking back
- An adopted value is an edit, so the administrator who adopted it can take it back. The undo's
  report still lists it as `adopted`.
- The 400 for `email` or an unknown field comes before a missing contact's 404. So does an edit's 400
  for an unknown field.
- A contact whose own import is undone, and whose edits are all taken back, stays with just its
  address. Unless it has a note, nothing relies on it, so undoing a later import that lists it
  removes it.

Accounts
- A server is for one team, and every member sees all of its contacts and imports.
- Nobody signs up by themselves. An administrator adds accounts up to their own role.
- Nobody may disable themselves, and the first owner can be disabled like any other. An administrator
  or an owner who oversteps gets 403 `outranked`.
- A write that's under way when its sender is disabled gets 401. It may get 503 if its body took some
  seconds to arrive.
- A disabled account's tokens stop working at once, and logging in gets 403 `shut_out`. It can't be
  enabled again. It's still listed, and its values, notes and imports stay, and still name it.
- Logging out ends just that session.
- A forgotten password can't be reset. Its member needs a new account.
