// The routes that take an import from its upload to its commit.
import error
import json { Json }
import server/http { Request, Response, SignedIn, Staff }
import server/jobs
import server/verbs { Verbs }
import ./imports
import ./mapped_rows { Mapping }
import ./paging { Page }
import ./room
import ./sheet { MultilineRow }
import ./state { database, DryRun, FileName, Import, Stamp, State, Status }
import ./undo_report { Totals }

const max_file_bytes = 10 << 20

pub fn add_routes(edit router: http.Router<Text>) {
  router.read("GET /imports", list)
  router.read("GET /imports/:id", show)
  router.write("DELETE /imports/:id", discard)
  router.write("PUT /imports/:id/mapping", map_columns)
  router.background(() => {
    jobs.when_due(
      database,
      s => s.imports.times(it => it.dry_runs),
      (state, _, id) => imports.finish_dry_run(edit state, id),
    )
  })

  router.with(http.Options { max_body: max_file_bytes }, group => {
    group.write("POST /imports", upload)
  })

  // The largest import takes about a second, which is all that a change usually gets.
  router.with(http.Options { cpu: 30s, time_limit: 120s }, group => {
    group.write("POST /imports/:id/commit", commit)
  })
}

pub data ImportReply {
  id: Text,
  name: Text,
  status: Status,
  uploaded: Stamp,
  columns: List<Text>,
  row_count: Int,
  multiline_rows: List<MultilineRow>?,
  dry_run: DryRun?,
  committed: Stamp?,
  undone: Stamp?,
  undo_counts: Totals?,
}

pub ImportReply is Json { writes_null = true }

pub fn import_reply(state: State, id: Str) -> ImportReply {
  record = error.found(state.imports.get(id))
  Import {
    name,
    uploaded,
    columns,
    row_count,
    separator: _,
    multiline_rows,
    dry_run,
    committed,
    undone,
    undo_counts,
  } = record

  ImportReply {
    id,
    name,
    status: record.status(),
    uploaded,
    columns,
    row_count,
    multiline_rows,
    dry_run,
    committed,
    undone,
    undo_counts,
  }
}

// The newest is first.
fn list(_: SignedIn<Text>, request: Request, wanted: paging.Wanted) -> Page<ImportReply> {
  database.read(request, state => {
    newest_first = state.imports.all().reversed()
    paging.reply(newest_first.page(wanted.from, wanted.limit, (id, _) => import_reply(state, id)))
  })
}

fn show(_: SignedIn<Text>, request: Request, id: Str) -> ImportReply {
  database.read(request, state => import_reply(state, id))
}

data Naming is http.Query { name: FileName = "" }

fn upload(caller: SignedIn<Text>, request: Request, naming: Naming, body: http.Body) -> Response {
  file = body.bytes.utf8() else fail sheet.bad_file("the file has to be CSV, saved as UTF-8")
  outline = request.compute(() => sheet.outline(file))
  room.in_turn(left => database.write(request, caller, (state, tx) => {
    id = imports.upload(edit state, edit tx, naming.name, file, outline)
    left.permit(state, :upload(file.size))
    http.json_of(201, import_reply(state, id))
  }))
}

data NewMapping is Json { columns: Mapping }

fn map_columns(caller: SignedIn<Text>, request: Request, id: Str, new: NewMapping) -> Response {
  room.in_turn(left => database.write(request, caller, (state, tx) => {
    imports.map_columns(edit state, tx, id, new.columns)
    reply = import_reply(state, id)
    left.permit(state, :mapping(reply.row_count))
    http.json_of(202, reply)
  }))
}

// The number of the dry run that the administrator has read.
data Approval is Json { dry_run: Int }

fn commit(caller: Staff<Text>, request: Request, id: Str, approval: Approval) -> Response {
  room.in_turn(left => database.write(request, caller, (state, tx) => {
    imports.commit(edit state, edit tx, id, approval.dry_run)
    left.permit(state, :commit(id))
    http.json_of(200, import_reply(state, id))
  }))
}

fn discard(caller: SignedIn<Text>, request: Request, id: Str) -> Response {
  database.write(request, caller, (state, tx) => {
    imports.discard(edit state, tx, id)
    http.empty(204)
  })
}
