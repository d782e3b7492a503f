# Contact imports with undo

A sales team often finds out that a spreadsheet was bad weeks after loading it. This HTTP service
imports contact spreadsheets and remembers which import wrote each field, so that any one import can
be withdrawn months later, without losing anyone else's work.

A member uploads a file, maps its columns to fields, and reads a dry run that lists what each row
would do. Until an administrator commits it, the import is a draft.

Each field of a contact has a history, which is a stack of values, and shows the top one. A value
has the person or the import that wrote it, and the time. An edit or a commit adds to the stack, and
clearing a field adds a null. An undo takes one import's values out, wherever they are, which
uncovers those beneath and leaves those above. A member can also take back their own edit, while
it's on top.

The code calls one value in a history a `Layer`. Its `Value` is just the text, and its `Entry` is a
valid row of a file. NOTES.md has the finer rules, and AGENTS.md says where things are in the code.

## Running it

Build the server and start it:

    stet build
    OWNER_NAME=ada OWNER_PASSWORD='a long password' tmp/main

That makes the first account, and listens on 127.0.0.1:8080. `HOST` and `PORT` change the address,
`HOSTS` lists the names that it answers to, and `DATA` is the folder for its data (`data` by default).

In another terminal, with bash, curl and Python, take a file through an import and back out:

    pick() { python3 -c "import json, sys; print(json.load(sys.stdin)['$1'])"; }
    TOKEN=$(curl -s 127.0.0.1:8080/login --json '{"name":"ada","password":"a long password"}' | pick token)
    api() { curl -s -w '\n' -H "Authorization: Bearer $TOKEN" "127.0.0.1:8080$@"; }

    ID=$(printf 'E-mail,Firm\nann@example.com,Acme\nbo,Bolt\n' |
      api '/imports?name=leads.csv' -H 'Content-Type: text/csv' --data-binary @- | pick id)
    api /imports/$ID/mapping -X PUT --json '{"columns":{"email":"E-mail","company":"Firm"}}'
    while [ "$(api /imports/$ID | pick status)" = checking ]; do sleep 1; done
    api /imports/$ID/rows                            # one new contact, and one bad address
    api /imports/$ID/commit --json '{"dry_run":1}'
    api /contacts                                    # each value has its source
    api /imports/$ID/undo-preview                    # Ann would be removed
    SEEN=$(api /imports/$ID/undo-preview | pick token)
    api /imports/$ID/undo --json "{\"token\":\"$SEEN\"}"
    api /imports/$ID/undo                            # Ann was removed

To check a change, run `stet prove --thorough`, and then `stet test --thorough --scripts`.

## Routes

The fields are `email`, `first_name`, `last_name`, `company`, `job_title` and `phone`. Rows are
matched to contacts by `email`.

| Route | Who | What it does |
|-|-|-|
| `POST /imports?name=` | member | Uploads the body, a CSV file with a header row |
| `PUT /imports/:id/mapping` | uploader or administrator | Takes `{"columns": {field: heading}}`, and starts a dry run |
| `GET /imports`, `GET /imports/:id` | member | Shows `status` (`unmapped`, `checking`, `ready`, `committed` or `undone`), and the dry run's `number` and `counts` |
| `GET /imports/:id/rows?outcome=` | member | Lists rows as `created`, `updated`, `unchanged` or `rejected`, with their changes or problems |
| `POST /imports/:id/commit` | administrator | Takes `{"dry_run": number}`, and does what that dry run listed |
| `GET /imports/:id/undo-preview?adopt=&outcome=` | member | Lists what the undo would report now. Every page has the `counts`, `held_by` and `token` of the whole |
| `POST /imports/:id/undo` | administrator | Withdraws the import, and returns it with its `undo_counts`. Its body may have `{"adopt", "token"}`, or either. A query gets 400 |
| `GET /imports/:id/undo?outcome=` | member | Lists contacts as `removed`, `kept`, `reverted` or `unchanged`. One that's kept says why: `edited`, `has_notes` or `in_other_import` |
| `DELETE /imports/:id` | uploader or administrator | Discards an import that isn't committed |
| `GET /contacts?email=`, `GET /contacts/:id` | member | Shows contacts, with each value's source. `email` is the start of an address |
| `POST /contacts`, `PATCH /contacts/:id` | member | Takes `{"fields": {field: value}}`. A null clears a field |
| `POST /contacts/:id/take-back` | member | Takes `{"field"}`, other than `email`, and removes its top value if that's the sender's own edit. Returns the contact, or 409 `not_your_edit` |
| `GET /contacts/:id/history/:field` | member | Lists a field's values, from the top down |
| `GET`, `POST /contacts/:id/notes` | member | Lists notes, or adds `{"text"}` |
| `POST /login` | anyone | Takes `{"name", "password"}`, and returns a bearer `token` |
| `POST /logout`, `POST /password` | member | Ends the session, or takes `{"old_password", "new_password"}` |
| `GET /members` | member | Lists the accounts |
| `POST /members`, `DELETE /members/:id` | administrator | Adds `{"name", "password", "role"}`, or disables an account. The roles are `member`, `administrator` and `owner`. An administrator may disable a member, and an owner anyone else |
| `GET /healthz` | anyone | Says that the server is up |

A list of imports, rows, contacts, values or notes is `{"items", "next"}`. Pass `next` as `?from=` for
the following page, and up to 500 as `?limit=`. A refusal is `{"error", "message"}`. A write to an
import or a contact can be retried safely with an `idempotency-key` header.

## Undoing

An undo is final, so preview it first. Given a preview's `token`, the undo goes through only if its
report would have exactly those lines, and otherwise gets 409 `stale_preview`. Each line of a preview
or a report has three lists:

- `changes` has the fields that then show something else.
- `still_shown` has the import's values that outlast the undo, because a person or another import
  wrote them too. Each names that `source`, and `held_by` totals them by source. It's null in a report
  that was made before this was recorded.
- `adopted` has the values that are kept as edits by the administrator who undoes. Name their fields
  as `?adopt=first_name,phone` in the preview, and `"adopt": ["first_name", "phone"]` in the undo. A
  value is adopted if its contact is `kept`, and it's the only value in its field's history. `email`
  can't be named.

## Files

A file is CSV with a header row. It may have 10 MiB, 10,000 rows and 200 columns.

Its separator is a comma, a semicolon, a tab or a bar. If just one of those splits the header and
gives every row one cell for each heading, that one is used. Otherwise it's guessed, and the guess
can be wrong, so check an upload's `columns`.

A quoted cell may span lines, so two stray quotes, such as ditto marks, make one row of all the lines
between them. To show that, an import has `multiline_rows` from its upload on, with a
`{"row", "lines"}` for each row that takes more than one line. It lists at most 20, those with the
most lines first and then by row. It's null for an import that was uploaded before this was recorded.

A file is refused whole, naming the line, if it has a space before a cell's opening quote, as in
`a, "b"`, or anything after its closing quote.

## Time and memory

The largest file takes about a second to commit or undo, or two with a token and every field adopted,
and other writes wait for it. A page of its preview takes under a second. All data is kept in memory
as well as on disk, at about 16 MB for each committed import of 10,000 full rows, or 70 MB if every
value is as long as it may be.

`STET_MEMORY` is the memory limit, which is the machine's by default. Give it at least 1 GB for the
largest files. An upload, a mapping or a commit gets 507 once imports have used their share of it,
which leaves room to discard any draft, and to undo every committed import without adopting, one
after another and in any order. About this many imports of 10,000 rows fit, if every value is as
long as it may be:

| `STET_MEMORY` | 1G | 2G | 3G | 4G |
|-|-|-|-|-|
| One list, with new values each time | 6 | 15 | 23 | 30 |
| Lists with no address in common | 10 | 25 | 41 | 56 |

With values of a dozen bytes, one list fits about 30 times in 1 GB. To make more room, discard drafts
or raise the limit, since an undo frees little. A server that was filled before it kept room for
every undo may need a higher limit to undo them all.

Members are trusted colleagues, so there's no quota beyond the 20 drafts that each may have. What's
kept for retries with an `idempotency-key` can take up to half of the memory for a day.

## If a thief shuts everyone out

An owner may disable any other account, so a thief with an owner's password can disable all the
rest. To get back in, restart the server with an `OWNER_NAME` that no account has ever had, and a new
`OWNER_PASSWORD`. That adds an owner, who may disable the others. Check `GET /members` for accounts
that the thief added, and disable those too. Restarting with a disabled owner's name doesn't bring
them back, so those who were shut out need new accounts.

## What's proved

The proofs are about the stored data, and take the store's own code on trust.

These are proved of every change, whichever route or job makes it (src/rules.stet):

- No value is removed or overwritten, except by the undo of its own import, or when the member who
  wrote it takes it back. Taking back removes one top value, never an address, and touches no other
  value, contact record or import. No note is erased.
- A new value goes above all the earlier ones, and names the member who is making the change, or
  the import that's being committed. A new contact names its creator in the same way.
- A new value or contact has the time of that change, which for an import is the time on its commit.
  That date never changes.
- Every value and note belongs to a contact, which isn't removed while it has either.
- A contact's record changes only when a person edits its address, and then only the address does.
  That's always the address that the contact shows.
- Only an administrator commits or undoes an import, and each happens at most once.
- A finished dry run's rows stay as they are until the import is mapped again, under a higher
  number, or discarded.
- A committed import's rows and record are never changed or erased, but for marking it as undone.
- An undo's report is never changed or erased. Of its `adopted` lists, that covers just which fields
  they name. That their values are right, and stay so when one is taken back, is only tested.

These are proved of each step:

- **Reading.** A field shows its top value. If an undo has emptied an address's history, the contact
  still shows that address, with the source and the time of its own creation.
- **An edit** stores each value that it's given, and no other.
- **Taking back** goes through just when the contact is there, the field isn't `email`, and its top
  value is the sender's own edit, whatever their role. That value goes, and every other keeps its
  text, source, time and place. No contact is removed, and a refusal changes nothing.
- **A dry run** accepts no two rows with the same address. An accepted row is `created` just when
  its address is free, and otherwise lists just the fields that differ. Each outcome is counted
  rightly, and the four counts add up to the rows that were read.
- **A commit** goes through only for the latest dry run, and only if what that listed of each
  accepted row is still true. It writes every listed value to the listed contact, or to a new one if
  that's what was listed, and adds no other value or contact. A listed contact keeps its own
  spelling of the address.
- **An undo** goes through just when an administrator asks for it, the import is committed, and any
  token is the one that a preview would have now.
- **An undo removes** all of its import's values and no others, so each field then shows the highest
  value that's left. Of the contacts that the import wrote to, it removes just those that had no
  other value and no note, whatever is adopted. That can include one which an earlier import created,
  if that import has been undone.
- **Adopting** writes to a named field just when its contact is kept, it isn't the address, and only
  this import had a value in it. Each new value is the one that the field showed, and names the
  administrator and the time of the change. An undo adds no other value.
- **An undo's report** has a line for just the contacts that the import wrote to.
- **A line** of a report or a preview gives its contact's address, outcome, changes and adopted
  fields, for an undo at that moment. For a kept contact, it says rightly whether it was `edited` or
  `has_notes`. Each item of `still_shown` has the value and the source that its field then shows.
- **Disabling an account** goes through only if it isn't the sender's own, and for an owner or an
  administrator, only if the sender is an owner. The service's own check never refuses an owner any
  other account. Every route that disables an account has to make that check.

### Where the proofs stop

- A step that's proved to go through, even an undo, can still fail if the request is malformed, or
  the server runs short of memory, disk or time. A change that panics or passes a limit saves nothing.
- That a new value is above all the earlier ones, and that the shown address is the record's, are
  proved of a new server and kept by each change. Nothing checks them of data that's already saved.
- A step's proof doesn't cover the route that calls it, or the reply.

### Checked as the server runs

These aren't proved, but a change that would break one isn't saved.

- A dry run has as many rows as were counted at the upload. The same code reads the file both times,
  so this wouldn't notice a file that was misread.
- No two contacts have the same address.
- No change is saved whose sender is disabled, or would be by that change. Since only an owner
  disables an owner, that always leaves one who isn't disabled.
- A row that's being committed has no second address.

### Only tested

Tests check these, and no proof does.

- A file is read rightly, with the right separator and `multiline_rows`, and the right rows are
  rejected, for the right reasons.
- The right spellings count as the same address. The claims use the code's own `address_key`.
- A dry run stores the rows and the counts that it worked out.
- A valid upload, mapping, edit or commit is accepted.
- Imports stop at their share of memory however they're sent, and leave enough to discard a draft and
  to undo them all. The room that's kept is an estimate, from sizes measured on the built server.
- The totals of an undo and a preview are right, and so are `held_by` and the reason
  `in_other_import`.
- Two previews have the same token just when they have the same import and lines, so an undo with a
  token does what that preview listed. The token is a SHA-256 hash of those.
- An undo is refused if its token or its fields are in the query, or misnamed in the body.
- A preview's pages have each of the lines, and `still_shown` lists the right fields.
- A retry with an `idempotency-key` takes back no second edit.
- Requests are read and replies are written as this page says, and lists are paged rightly.
- Signing in and out works, and only those who may do so add an account, or map or discard a draft.
- An administrator can disable a member, and a disabled account can't read or log in. A restart adds
  an owner only if `OWNER_NAME` is new.

The tests compare the server with a plain model over random histories, in which two members make
edits and take them back. Those, changes of address and undos come between a dry run and its commit.
That checks each row's outcome and changes, the history of two fields, the date on each value shown,
every line of each preview and each undo's report, with and without adopting, and whether an earlier
preview's token is still good. A second model follows accounts that are added and disabled, with
restarts between. Other tests break each rule about stored data on purpose, race the server's writes,
disable the sender of each kind of write while it's under way, crash the server and fail its disk
during each step of an import and while an edit is taken back, and run the largest files through the
built program, including more than fit in its memory.

The scripts in slow/ fill servers of 2 to 4 GB with several kinds of list, and undo them in several
orders. They take about half an hour, so `stet test --scripts` leaves them out. Run `slow/run.sh` after
changing what an import or an undo stores, or moving to another version of Stet.
