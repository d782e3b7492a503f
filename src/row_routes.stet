// The route that lists what an import would do, or did, to each of its rows.
import error
import json { Json }
import server/http { Request, SignedIn }
import server/verbs { Verbs }
import ./fields { Field, Value }
import ./imports
import ./mapped_rows { Problem }
import ./paging { Page, PageSize }
import ./plan { Change, Outcome, Verdict }
import ./state { database }

pub fn add_routes(edit router: http.Router<Text>) {
  router.read("GET /imports/:id/rows", list_rows)
}

data ProblemReply is Json { field: Field? = none, error: Text, message: Text }

fn problem_reply(problem: Problem) -> ProblemReply {
  match problem {
    :bad_cell(field, flaw) => ProblemReply { field, error: flaw.name, message: "{flaw.message}" }
    :wrong_cell_count => ProblemReply {
      error: "wrong_cell_count",
      message: "doesn't have one cell for each heading",
    }
    :same_email_as_row(first) => ProblemReply {
      field: :email,
      error: "duplicate",
      message: "is the same as in row {first}",
    }
  }
}

data RowReply is Json {
  row: Int,
  outcome: Outcome,
  values: Map<Field, Value>? = none,
  contact: Text? = none,
  changes: List<Change>? = none,
  problems: List<ProblemReply>? = none,
}

fn row_reply(row: Int, verdict: Verdict) -> RowReply {
  var reply = RowReply { row, outcome: verdict.outcome() }
  match verdict {
    :reject(problems) => reply.problems = problems.map(problem_reply)
    :accept(entry, effect) => {
      reply.values = Map.of_pairs(entry.values())
      if effect is :matches(contact, changes) {
        reply.contact = contact
        reply.changes = changes
      }
    }
  }

  reply
}

data WantedRows is http.Query {
  outcome: Outcome? = none,
  from: Text = "",
  limit: PageSize = paging.usual_size,
}

fn list_rows(_: SignedIn<Text>, request: Request, id: Str, wanted: WantedRows) -> Page<RowReply> {
  database.read(request, state => {
    // An empty list would look like a file with no errors.
    if error.found(state.imports.get(id)).dry_run?.counts is none { fail imports.not_ready() }

    rows = state.verdicts.all().under(id)
    paging.reply(rows.page(wanted.from, wanted.limit, ((_, row), verdict) => {
      if wanted.outcome is some(outcome) and verdict.outcome() != outcome { return none }
      some(row_reply(row, verdict))
    }))
  })
}
