# Contact imports with undo

An HTTP service that imports a sales team's contact spreadsheets, and remembers which import wrote
each field, so that any one import can be withdrawn months later.

Each field of a contact is a stack of values, and shows the top one. An edit or an import adds to
the stack. An undo takes one import's values out, wherever they are, which uncovers those beneath
and leaves those above.

## Running it

    stet build
    OWNER_NAME=ada OWNER_PASSWORD='a long password' tmp/main

That makes the first account, and listens on 127.0.0.1:8080. `HOST` and `PORT` change the address,
`HOSTS` lists the names that it answers to, and `DATA` is the folder for its data (`data` by default).

In another terminal, take a file through an import and back out:

    pick() { python3 -c "import json, sys; print(json.load(sys.stdin)['$1'])"; }
    TOKEN=$(curl -s 127.0.0.1:8080/login --json '{"name":"ada","password":"a long password"}' | pick token)
    api() { curl -s -w '\n' -H "Authorization: Bearer $TOKEN" "127.0.0.1:8080$@"; }

    ID=$(printf 'E-mail,Firm\nann@example.com,Acme\nbo,Bolt\n' |
      api '/imports?name=leads.csv' -H 'Content-Type: text/csv' --data-binary @- | pick id)
    api /imports/$ID/mapping -X PUT --json '{"columns":{"email":"E-mail","company":"Firm"}}'
    while [ "$(api /imports/$ID | pick status)" = checking ]; do sleep 1; done
    api /imports/$ID/rows                            # one new contact, and one bad address
    api /imports/$ID/commit --json '{"dry_run":1}'
    api /contacts                                    # each value has its source
    api /imports/$ID/undo -X POST
    api /imports/$ID/undo                            # Ann was removed

## Routes

The fields are `email`, `first_name`, `last_name`, `company`, `job_title` and `phone`. Rows are
matched to contacts by `email`. NOTES.md has the finer rules.

| Route | Who | What it does |
|-|-|-|
| `POST /imports?name=` | member | Uploads the body, a CSV file with a header row |
| `PUT /imports/:id/mapping` | uploader or administrator | Takes `{"columns": {field: heading}}`, and starts a dry run |
| `GET /imports`, `GET /imports/:id` | member | Shows `status` (`unmapped`, `checking`, `ready`, `committed` or `undone`), and the dry run's `number` and `counts` |
| `GET /imports/:id/rows?outcome=` | member | Lists rows as `created`, `updated`, `unchanged` or `rejected`, with their changes or problems |
| `POST /imports/:id/commit` | administrator | Takes `{"dry_run": number}`, and does what that dry run listed |
| `POST /imports/:id/undo` | administrator | Withdraws the import, and returns it with its `undo_counts` |
| `GET /imports/:id/undo?outcome=` | member | Lists contacts as `removed`, `kept`, `reverted` or `unchanged`. One that's kept says why: `edited`, `has_notes` or `in_other_import` |
| `DELETE /imports/:id` | uploader or administrator | Discards an import that isn't committed |
| `GET /contacts?email=`, `GET /contacts/:id` | member | Shows contacts, with each value's source. `email` is the start of an address |
| `POST /contacts`, `PATCH /contacts/:id` | member | Takes `{"fields": {field: value}}`. A null clears a field |
| `GET /contacts/:id/history/:field` | member | Lists a field's values, from the top down |
| `GET`, `POST /contacts/:id/notes` | member | Lists notes, or adds `{"text"}` |
| `POST /login` | anyone | Takes `{"name", "password"}`, and returns a bearer `token` |
| `POST /logout`, `POST /password` | member | Ends the session, or takes `{"old_password", "new_password"}` |
| `GET /members` | member | Lists the accounts |
| `POST /members`, `DELETE /members/:id` | administrator | Adds `{"name", "password", "role"}`, or disables an account. The roles are `member`, `administrator` and `owner` |
| `GET /healthz` | anyone | Says that the server is up |

A list of imports, rows, contacts, values or notes is `{"items", "next"}`. Pass `next` as `?from=` for
the following page, and up to 500 as `?limit=`. A refusal is `{"error", "message"}`. A write to an
import or a contact can be retried safely with an `idempotency-key` header.

A file may have 10 MiB, 10,000 rows and 200 columns. The largest takes about a second to commit or
undo, and other writes wait for it. All data is kept in memory as well as on disk, at about 16 MB
for each committed import of 10,000 full rows.

## What's proved

These are proved of the stored data, taking the store's own code on trust.

- An undo removes all of its import's values, and leaves every other value as it was. No other
  change removes or overwrites a value, and none erases a note.
- An undo removes a contact only if it has no note, and that import wrote all the values that it
  still has. No change removes a contact that has a value or a note left.
- A new value names the member who is making the change, or the import that's being committed.
- Only an administrator commits or undoes an import, and each happens at most once.
- A dry run's created, updated, unchanged and rejected rows add up to the rows that it read.

That the rows which a dry run read are as many as were uploaded is checked on every change.

The rest is only tested: reading the file, each row's outcome, that a commit writes just what its
dry run listed, that edits and commits store every value that they're given, which value a field
shows, that an untouched contact does get removed, the undo's report, and signing in. The tests
compare the server with a plain model over random histories, race its writes, crash it and fail its
disk during each step of an import, and run the largest files through the built program.
