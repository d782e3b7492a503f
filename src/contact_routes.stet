// The routes for contacts. Every member may use all of them.
import error
import json { Json }
import server/http { Created, Request, Response, SignedIn }
import server/verbs { Verbs }
import ./fields
import ./state { Contact, database }

pub fn add_routes(edit router: http.Router<Text>) { router.write("POST /contacts", create) }

data NewContact is Json { email: Text }
data ContactReply is Json { id: Text, email: Text }

fn create(caller: SignedIn<Text>, request: Request, new: NewContact) -> Response {
  email = error.check_field("email", fields.read_email(new.email), "isn't an email address")
  database.write(request, caller, (state, tx) => {
    id = tx.new_id()
    if state.contacts.has_conflict(id, Contact { email }) {
      fail error.conflict("another contact has that address", code: "email_taken")
    }

    state.contacts.insert(id, Contact { email })
    Created(ContactReply { id, email }).respond()
  })
}
