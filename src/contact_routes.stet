// The routes for contacts. Every member may use all of them.
import error
import json { Json }
import unicode
import server/http { Request, Response, SignedIn }
import server/verbs { Verbs }
import ./contacts
import ./fields { Field, Value }
import ./paging { Page, PageSize }
import ./state { database, Contact, Layer, Note, NoteText, Source, Stamp, stamp, State }
import ./take_back

pub fn add_routes(edit router: http.Router<Text>) {
  router.read("GET /contacts", list)
  router.write("POST /contacts", create)
  router.read("GET /contacts/:id", show)
  router.write("PATCH /contacts/:id", update)
  router.write("POST /contacts/:id/take-back", take_back_edit)
  router.read("GET /contacts/:id/history/:field", history)
  router.read("GET /contacts/:id/notes", list_notes)
  router.write("POST /contacts/:id/notes", add_note)
}

data ValueReply { value: Value?, source: Source, written_at: Moment }
ValueReply is Json { writes_null = true }

data ContactReply is Json {
  id: Text,
  created_by: Source,
  created_at: Moment,
  fields: Map<Field, ValueReply>,
}

fn value_reply(layer: Layer) -> ValueReply {
  ValueReply { value: layer.value, source: layer.source, written_at: layer.written_at }
}

fn contact_reply(state: State, id: Str) -> ContactReply {
  Contact { created_by, created_at, .. } = error.found(state.contacts.get(id))
  var shown = Map<Field, ValueReply>()
  for field in Field.all {
    if contacts.top_layer(state, id, field) is some(layer) { shown[field] = value_reply(layer) }
  }

  ContactReply { id, created_by, created_at, fields: shown }
}

fn show(_: SignedIn<Text>, request: Request, id: Str) -> ContactReply {
  database.read(request, state => contact_reply(state, id))
}

data Search is http.Query { email: Text = "", from: Text = "", limit: PageSize = paging.usual_size }

// Lists the contacts whose addresses begin with `email`, in the order of those addresses.
fn list(_: SignedIn<Text>, request: Request, search: Search) -> Page<ContactReply> {
  prefix = fields.address_key(unicode.lower(unicode.trim(search.email)))
  database.read(request, state => {
    found = state.contacts.all_by(it => it.email).with_prefix(prefix)
    paging.reply(found.page(search.from, search.limit, (id, _) => contact_reply(state, id)))
  })
}

// Lists one field's layers, from the top down.
fn history(
  _: SignedIn<Text>,
  request: Request,
  id: Str,
  field: Field,
  wanted: paging.Wanted,
) -> Page<ValueReply> {
  database.read(request, state => {
    _ = error.found(state.contacts.get(id))
    layers = state.layers.all().under((id, field.name)).reversed()
    paging.reply(layers.page(wanted.from, wanted.limit, (_, layer) => value_reply(layer)))
  })
}

// A null or a blank text clears its field.
data TypedFields is Json { fields: Map<Field, Text?> }

fn TypedFields.edits(self) -> contacts.Edits {
  error.check(not @fields.is_empty(), "send at least one field")
  var edits = Map<Field, Value?>()
  for field, typed in @fields {
    edits[field] = fields.read_value(field, typed else "") catch flaw {
      fail error.with_field(error.bad_request("{flaw.message}"), "fields.{field}")
    }
  }

  edits
}

fn create(caller: SignedIn<Text>, request: Request, typed: TypedFields) -> Response {
  edits = typed.edits()
  database.write(request, caller, (state, tx) => {
    id = contacts.create(edit state, edit tx, edits)
    http.json_of(201, contact_reply(state, id))
  })
}

fn update(caller: SignedIn<Text>, request: Request, id: Str, typed: TypedFields) -> Response {
  edits = typed.edits()
  database.write(request, caller, (state, tx) => {
    contacts.update(edit state, tx, id, edits)
    http.json_of(200, contact_reply(state, id))
  })
}

data NamedField is Json { field: Field }

fn take_back_edit(
  caller: SignedIn<Text>,
  request: Request,
  id: Str,
  named: NamedField,
) -> Response {
  database.write(request, caller, (state, tx) => {
    take_back.take_back(edit state, tx, id, named.field)
    http.json_of(200, contact_reply(state, id))
  })
}

data NewNote is Json { text: NoteText }
data NoteReply is Json { id: Text, text: Text, written: Stamp }

fn note_reply(id: Str, note: Note) -> NoteReply {
  NoteReply { id, text: note.text, written: note.written }
}

fn list_notes(
  _: SignedIn<Text>,
  request: Request,
  id: Str,
  wanted: paging.Wanted,
) -> Page<NoteReply> {
  database.read(request, state => {
    _ = error.found(state.contacts.get(id))
    notes = state.notes.all().under(id)
    paging.reply(
      notes.page(wanted.from, wanted.limit, ((_, note_id), note) => note_reply(note_id, note))
    )
  })
}

fn add_note(caller: SignedIn<Text>, request: Request, id: Str, new: NewNote) -> Response {
  database.write(request, caller, (state, tx) => {
    _ = error.found(state.contacts.get(id))
    (note_id, note) = (tx.new_id(), Note { text: new.text, written: stamp(tx) })
    state.notes.insert((id, note_id), note)
    http.json_of(201, note_reply(note_id, note))
  })
}
