// The routes that list what an import would do, or did, to each row, and likewise for its undo.
import error
import json { Json }
import server/http { Request, SignedIn }
import server/verbs { Verbs }
import ./fields { Field, Value }
import ./imports
import ./paging { Page, PageSize }
import ./plan { Change, Outcome, Verdict }
import ./sheet { Problem }
import ./state { database, State }
import ./undo
import ./undo_preview { Holder, Summary }
import ./undo_report { Fate, Line, Reason, StillShown, Totals }

pub fn add_routes(edit router: http.Router<Text>) {
  router.read("GET /imports/:id/rows", list_rows)
  router.read("GET /imports/:id/undo", list_undone)

  // Every page goes through the whole import, so it gets as long as an undo does.
  router.with(http.Options { cpu: 30s, time_limit: 120s }, group => {
    group.read("GET /imports/:id/undo-preview", preview_undo)
  })
}

data ProblemReply is Json { field: Field? = none, error: Text, message: Text }

fn problem_reply(problem: Problem) -> ProblemReply {
  match problem {
    :bad_cell(field, flaw) => ProblemReply { field, error: flaw.name, message: "{flaw.message}" }
    :wrong_cell_count => ProblemReply {
      error: "wrong_cell_count",
      message: "doesn't have one cell for each heading",
    }
    :same_email_as_row(first) => ProblemReply {
      field: :email,
      error: "duplicate",
      message: "is the same as in row {first}",
    }
  }
}

data RowReply is Json {
  row: Int,
  outcome: Outcome,
  values: Map<Field, Value>? = none,
  contact: Text? = none,
  changes: List<Change>? = none,
  problems: List<ProblemReply>? = none,
}

fn row_reply(row: Int, verdict: Verdict) -> RowReply {
  var reply = RowReply { row, outcome: verdict.outcome() }
  match verdict {
    :reject(problems) => reply.problems = problems.map(problem_reply)
    :accept(entry, effect) => {
      reply.values = Map.of_pairs(entry.values())
      if effect is :matches(contact, changes) {
        reply.contact = contact
        reply.changes = changes
      }
    }
  }

  reply
}

data WantedRows is http.Query {
  outcome: Outcome? = none,
  from: Text = "",
  limit: PageSize = paging.usual_size,
}

fn list_rows(_: SignedIn<Text>, request: Request, id: Str, wanted: WantedRows) -> Page<RowReply> {
  database.read(request, state => {
    // An empty list would look like a file with no errors.
    if error.found(state.imports.get(id)).dry_run?.counts is none { fail imports.not_ready() }

    rows = state.verdicts.all().under(id)
    paging.reply(rows.page(wanted.from, wanted.limit, ((_, row), verdict) => {
      if wanted.outcome is some(outcome) and verdict.outcome() != outcome { return none }
      some(row_reply(row, verdict))
    }))
  })
}

data Adopted is Json { field: Field, value: Value }

data UndoneReply {
  contact: Text,
  email: Text,
  outcome: Fate,
  changes: List<Change>,
  kept_because: List<Reason>,
  still_shown: List<StillShown>?,
  adopted: List<Adopted>,
}

UndoneReply is Json { writes_null = true }

// Returns none if the line doesn't have the outcome that's wanted.
fn undone_reply(state: State, id: Str, contact: Str, line: Line, wanted: Fate?) -> UndoneReply? {
  Line { email, fate, changes, kept_because, still_shown, adopted: adopted_fields } = line
  if wanted is some(outcome) and fate != outcome { return none }
  adopted = adopted_fields.map(field => {
    value = undo_report.adopted_value(state, id, contact, field.name)
    Adopted { field, value: value else panic("an adopted value is copied before it's erased") }
  })

  UndoneReply { contact, email, outcome: fate, changes, kept_because, still_shown, adopted }
}

data WantedLines is http.Query {
  outcome: Fate? = none,
  from: Text = "",
  limit: PageSize = paging.usual_size,
}

fn list_undone(
  _: SignedIn<Text>,
  request: Request,
  id: Str,
  wanted: WantedLines,
) -> Page<UndoneReply> {
  database.read(request, state => {
    if error.found(state.imports.get(id)).undone is none {
      fail error.conflict("the import hasn't been undone", code: "not_undone")
    }

    lines = state.undo_lines.all().under(id)
    paging.reply(lines.page(wanted.from, wanted.limit, ((_, contact), line) => {
      undone_reply(state, id, contact, line, wanted.outcome)
    }))
  })
}

data PreviewReply {
  items: List<UndoneReply>,
  next: Text?,
  counts: Totals,
  held_by: List<Holder>,
  token: Text,
}

PreviewReply is Json { writes_null = true }

// Each `?adopt=` has names with commas between them.
data Adopting is http.Query { adopt: List<Text> = [] }

fn Adopting.names(self) -> List<Text> {
  @adopt
    .filter(list => not list.is_empty())
    .flat_map(list => list.split(',').map(name => copy name))
}

fn preview_undo(
  _: SignedIn<Text>,
  request: Request,
  id: Str,
  wanted: WantedLines,
  adopting: Adopting,
) -> PreviewReply {
  database.read(request, state => {
    _ = undo.undoable(state, id)
    adopt = undo.read_adopt(adopting.names())
    Summary { counts, held_by, token } = undo_preview.summarize(state, id, adopt)

    // An import has one layer for the address of each of its contacts, in the report's order.
    layers = state.layers.all_with_key(it => it.of_import, id)
    page = layers.page(wanted.from, wanted.limit, ((contact, field, _), _) => {
      if field != Field.email.name { return none }
      line = undo_report.describe(state, id, contact, adopt)
      undone_reply(state, id, contact, line, wanted.outcome)
    })

    PreviewReply { items: page.items, next: page.next, counts, held_by, token }
  })
}
