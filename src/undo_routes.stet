// The routes that undo an import, preview that and report on it.
import error
import json { Json }
import server/http { Request, Response, SignedIn, Staff }
import server/verbs { Verbs }
import ./adopting
import ./fields { Field, Value }
import ./import_contacts
import ./import_routes { import_reply }
import ./paging { Page, PageSize }
import ./plan { Change }
import ./room
import ./state { database, State }
import ./undo
import ./undo_preview { Holder, Summary }
import ./undo_report { Fate, Line, Reason, StillShown, Totals }

pub fn add_routes(edit router: http.Router<Text>) {
  router.read("GET /imports/:id/undo", list_report)

  // The largest undo takes about a second, which is all that a change usually gets. It mustn't
  // become impossible on a slower machine. Each page of a preview goes through the whole import
  // too.
  router.with(http.Options { cpu: 30s, time_limit: 120s }, group => {
    group.write("POST /imports/:id/undo", undo_import)
    group.read("GET /imports/:id/undo-preview", preview_undo)
  })
}

data UndoApproval { adopt: List<Text> = [], token: Text? = none }

// A client that sends a null has probably lost its token, and doesn't mean to undo without one.
UndoApproval is Json { null_is_none = false }

fn undo_import(
  caller: Staff<Text>,
  request: Request,
  id: Str,
  body: http.Body,
  sent: http.Later<UndoApproval>,
) -> Response {
  // The preview takes a query, so a client may well send one here. An undo mustn't ignore it.
  if has_query(request) {
    fail error.bad_request("an undo takes no query, so token and adopt go in the body")
  }

  approval = if body.bytes.is_empty() { UndoApproval {} } else { sent.read() }

  // An undo needs no permit. It takes a turn, so that nobody measures the room halfway through it.
  room.in_turn(_ => database.write(request, caller, (state, tx) => {
    tx.allow_when_full()          // The import that filled the server may be the one to withdraw.
    _ = undo.undoable(state, id)  // Its refusals come before that of a field.
    undo.undo(edit state, tx, id, adopting.read_fields(approval.adopt), approval.token)
    http.json_of(200, import_reply(state, id))
  }))
}

fn has_query(request: Request) -> Bool {
  query = request.target().cut('?').1 else return false
  query.split('&').any(parameter => not parameter.is_empty())
}

data Adopted is Json { field: Field, value: Value }

// One line of a preview or of a report.
data LineReply {
  contact: Text,
  email: Text,
  outcome: Fate,
  changes: List<Change>,
  kept_because: List<Reason>,
  still_shown: List<StillShown>?,
  adopted: List<Adopted>,
}

LineReply is Json { writes_null = true }

// Returns none if the line doesn't have the outcome that's wanted.
fn line_reply(state: State, id: Str, contact: Str, line: Line, wanted: Fate?) -> LineReply? {
  Line { email, fate, changes, kept_because, still_shown, adopted: adopted_fields } = line
  if wanted is some(outcome) and fate != outcome { return none }
  adopted = adopted_fields.map(field => {
    value = adopting.reported_value(state, id, contact, field.name)
    Adopted { field, value: value else panic("an adopted value is copied before it's erased") }
  })

  LineReply { contact, email, outcome: fate, changes, kept_because, still_shown, adopted }
}

data WantedLines is http.Query {
  outcome: Fate? = none,
  from: Text = "",
  limit: PageSize = paging.usual_size,
}

fn list_report(
  _: SignedIn<Text>,
  request: Request,
  id: Str,
  wanted: WantedLines,
) -> Page<LineReply> {
  database.read(request, state => {
    if error.found(state.imports.get(id)).undone is none {
      fail error.conflict("the import hasn't been undone", code: "not_undone")
    }

    lines = state.undo_lines.all().under(id)
    paging.reply(lines.page(wanted.from, wanted.limit, ((_, contact), line) => {
      line_reply(state, id, contact, line, wanted.outcome)
    }))
  })
}

data PreviewReply {
  items: List<LineReply>,
  next: Text?,
  counts: Totals,
  held_by: List<Holder>,
  token: Text,
}

PreviewReply is Json { writes_null = true }

// Each `?adopt=` has names with commas between them.
data FieldsToAdopt is http.Query { adopt: List<Text> = [] }

fn FieldsToAdopt.names(self) -> List<Text> {
  @adopt
    .filter(list => not list.is_empty())
    .flat_map(list => list.split(',').map(name => copy name))
}

fn preview_undo(
  _: SignedIn<Text>,
  request: Request,
  id: Str,
  wanted: WantedLines,
  to_adopt: FieldsToAdopt,
) -> PreviewReply {
  database.read(request, state => {
    _ = undo.undoable(state, id)
    adopt = adopting.read_fields(to_adopt.names())
    Summary { counts, held_by, token } = undo_preview.summarize(state, id, adopt)
    page = import_contacts.page(state, id, wanted.from, wanted.limit, contact => {
      line = undo_report.describe(state, id, contact, adopt)
      line_reply(state, id, contact, line, wanted.outcome)
    })

    PreviewReply { items: page.items, next: page.next, counts, held_by, token }
  })
}
