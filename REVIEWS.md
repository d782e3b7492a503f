# Reviews

## 2027-01-07, a second review, of 7b0f4cc

One new bug, which loses no data. The code hasn't changed since the review below, so its two bugs
are still open.

### Bug

**Plain undos use up the room that's kept for undoing, and the next is refused until a restart.**
With `STET_MEMORY=3G`, load one list over and over, one request at a time, until a step gets 507.
That's 27 imports. The list has the same 10,000 addresses of 251 bytes each time, and a column of
255 bytes that's mapped to the other five fields, and holds another letter each time. Discard any
draft, and wait a minute. Then undo the imports from the newest down, five seconds apart, with no body.

- Right: each undo gets 200. SPEC.md says that any one import can be withdrawn, and NOTES.md that
  imports stop short of the limit. It names two things that can use up the rest: edits and notes,
  and a dozen or so undos that adopt everything. This server had no edit, no note and no adopting.
  README.md says that an undo "frees little", and not that it leaves less room for the next.
- Seen: the third undo got 507 `memory`, "the service's memory is full", in both runs. At 4 GB it
  was the second in one run, and the seventh in two. Retries over three minutes got 507 too. A
  restart let it through each time, but undoing all 36 imports at 4 GB took six restarts.
- It differs from bug 2 below, since nothing is sent at once and waiting doesn't help. It takes a
  full server and long values, and the first undo always went through. At 2 GB it was the 15th undo,
  in one run of two. I didn't see it at 1 GB, in 20 undos at 8 GB, with values of 20 bytes, with new
  addresses in each file, or from the oldest up (tried at 2 GB).

### For the owner to decide

I saw each of these. None breaks a written rule.

- **A server with no contacts can be too full to import.** At 2 GB, after 18 of the imports above
  were all undone, a file of one row got 507, and a restart didn't help. The message says to discard
  some imports, but an undone one can't be discarded. Should old rows and reports be removable?
- **A Turkish capital makes a second contact.** With ali@x.com there, `ALİ@X.COM` is `created`. It's
  stored with an `i` and a combining dot (U+0307), which looks much the same but is another address.
  That's Unicode's usual lower case, though in Turkish the two differ only in case.
- **A page of a dry run's rows doesn't say which run it's from.** If the uploader maps the file again
  between two pages, the cursor carries on into the new run without a sign. Committing the old number
  is refused, as it should be. But a client that fetches the number last would approve rows that
  nobody read. Should each page have the number, as a preview's has its token?
- **A first line that isn't the header is taken for one.** A file that begins with Excel's `sep=;`
  gets 201 with the columns `sep=` and a blank one, and an upload as a multipart form gets its boundary
  as a column. In a file with no header, the first contact becomes the headings, and isn't counted.

### What I tried

All of it was on the built server, and all but the above held.

- Upgrading data that was saved by 8157cd1, 53fb871 and 331e321. Contacts, histories, rows and reports
  read the same, and an old draft, import, edit and adopted value could still be committed, undone or
  taken back. Data from 8157cd1 with one address in two encodings stops the server from starting. It
  names the two contacts, and changes nothing.
- 10,000 random files from Python's CSV writer, with each separator, line ending and kind of quoting,
  compared cell by cell. One was misread, with a rival separator in a heading, as in bug 1 below.
- 37 kills and shutdowns during or just after a mapping, a commit or an undo of 10,000 rows, each then
  retried with its key. A commit and an undo on a disk that refused to grow. Data behind a link.
- Uploads and undos whose bodies were cut short, chunked or of the wrong type. One upload sent eight
  times at once with one key. Odd cursors, queries, searches, addresses and account names.
- The largest files with addresses in Greek, Korean and other scripts, or full of combining marks.
  An undo beside 100 previews took 4 seconds, and one beneath 20,000 edits of a contact took under one.
- Disabling an uploader just after they'd asked for 20 dry runs. README.md's example, and its way back
  in after a thief.

## 2027-01-07, of 24cac86

Two bugs, neither of which loses data. I found no fault in taking back, or in what an undo keeps
and removes.

### Bugs

**1. A regular file is split at a mark that's inside one heading, and then can't be imported.**
Upload this, and map `{"columns": {"email": "Email"}}`:

    Email;Company;Address (street, city, state, zip)
    ann@x.com;Acme;1 High St, York
    bo@x.com;Bolt;2 Low Rd, Leeds

- Right: three columns, and 2 created. The separator is a guess, but only one fits here. A semicolon
  gives every row one cell for each heading, and a comma gives no row that. A file that's separated
  by semicolons has no need to quote its commas.
- Seen: 201, with the columns `Email;Company;Address (street`, `city`, `state` and `zip)`. The
  mapping gets 400. Mapping the first of those columns rejects both rows, for `wrong_cell_count`.
  There's no way to name the separator, so the member has to change the file.
- Likewise with tabs, where all 520 rows were rejected though just the first 20 had a comma. And
  likewise for `Email,Company,Tags (hot|warm|cold|lost)` above `ann@x.com,Acme,hot|warm`, which is
  split at its bars.

**2. Commits that are sent together pass the imports' share of memory, and an undo is then refused.**
With `STET_MEMORY=2G`, have two members upload and map 34 files between them, and wait for each dry
run. Each file has 10,000 new addresses of 251 bytes, and a column of 255 bytes that's mapped to the
other five fields. Send all 34 commits at once. Five seconds after the last reply, undo one.

- Right: commits stop at the share, and the undo gets 200. README.md says that a commit gets 507
  once imports have used their share, "which leaves room to undo or discard one". Sent one at a
  time, 20 of these are committed, and each undo that I tried gets 200.
- Seen: 22 or 23 were committed, in each of four runs. In three of those, the undo got 507 `memory`,
  "the service's memory is full". The server had no notes, and one edit.
- It's mild, and takes a large batch. In the two runs where I waited a minute, the undo then went
  through, as it did after a restart in the third. At 1 GB, 12 of 14 were committed at once against
  9 in turn, but no undo was refused, nor was one at 3 or 4 GB.

### For the owner to decide

I saw each of these. None breaks a written rule.

- **A token in the undo's query is ignored.** The preview takes `?adopt=`, so a client may well send
  `POST /imports/:id/undo?token=bad&adopt=phone`. That gets 200, checks no token and adopts nothing,
  and an undo is final. The same kind of slip in the body gets 400. Should this?
- **An edit that repeats the address can never be fully taken back.** A form that sends every field,
  as in `{"email": "ann@x.com", "company": "Oops"}`, makes the member the source of the unchanged
  address. They take back the company, but the bad import's undo still keeps Ann, as `edited`.
- **A contact can be stranded.** If a slip is taken back only after the undo, as with Bo in the
  ticket's case 3, the contact stays with just its address. The only way to remove it is to import
  that address again and undo that. That import lists Bo as `updated`, and its undo as `removed`.
- **Two stray quotes in an unmapped column hide rows.** `a@x.com,Acme,"` above `b@x.com,Bolt,"`, as
  with ditto marks, is one row by CSV's rules. So b@x.com is neither imported nor rejected, and only
  `row_count` shows it. Should a dry run point out cells that span lines?
- **Notes can block an undo,** as NOTES.md warns. At 512 MB, after one member's 80,000 notes of 4,000
  bytes, undoing 10,000 rows got 507. No route removes a note. Taking back still worked.

### What I tried

All of it was on the built server.

- A separate model, over 12,000 random steps by three people, with kills and restarts between. It
  agreed on every contact, history, dry run, preview, token and report. That included about 1,100
  edits taken back and retried with their keys, 82 of them adopted values.
- Taking back with no token, with malformed bodies and ids, with a key reused for another contact,
  field or member, 16 times at once with and without a key, and between two pages of a history.
- About 50 odd files: byte order marks, UTF-16, mixed line endings, stray quotes, repeated headers,
  invisible characters and rival separators.
- The largest files, full of quotes, accents or blank lines, through commit, preview and undo. No
  step took 2 seconds. On a full 3 GB server, 34 of the largest undos that adopt everything all fit.
- Overstepping each role, old tokens after a new password, a second server on the same data, and a
  journal that was cut short. Each was refused.
